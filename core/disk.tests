test "sectors read back, and are counted" {
  var disk = Disk.new(4), buffer = [u8(0); 1024]
  expect disk.write(2, [u8(7); 512]) and disk.read(1, edit buffer)
  expect buffer[511] == 0 and buffer[512] == 7
  expect disk.sectors_written == 1 and disk.sectors_read == 2
  expect not disk.read(3, edit buffer) and not disk.write(3, buffer)
}

test "a disk that's unplugged during a write keeps the sectors that came first" {
  var disk = Disk.new(4), buffer = [u8(0); 512]
  disk.unplug_after(1)
  expect not disk.write(0, [u8(7); 1024])
  expect not disk.read(0, edit buffer)
  disk.plug_in()
  expect disk.image().count(byte => byte == 7) == 512
  expect disk.write(0, [u8(7); 2048])
}

test "writing an unreadable sector cures it" {
  var disk = Disk.new(4), buffer = [u8(0); 1024]
  disk.make_unreadable(1)
  expect not disk.read(0, edit buffer) and disk.read(2, edit buffer)
  expect disk.write(1, [u8(7); 512]) and disk.read(0, edit buffer)
}

test "corruption is silent, and is kept in the image" {
  var disk = Disk.new(2), buffer = [u8(0); 512]
  disk.corrupt(513, 0x10)
  var restored = Disk.from_image(copy disk.image()) else panic("an image is whole sectors")
  expect restored.read(1, edit buffer) and buffer[1] == 0x10
}

expect Disk.from_image(List.filled(513, u8(0))) is none
