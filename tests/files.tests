import stripefs { Disk, Usage }
import ./helpers/checks { contents_of, expect_survives_any_loss, sectors_read }
import ./helpers/pools { formatted, new_pool, noise, opened }

test "files of every width read back with any one disk missing" {
  var pool = new_pool(disks: each(3, 4, 5, 9), sectors: 100), files = Map<Text, List<u8>>()
  for size in [0, 1, 511, 512, 513, 2048, 2049, 4096, 4097, 20_000] {
    files["file {size}"] = noise(size)
    pool.write("file {size}", noise(size))
  }

  expect sectors_read(pool) == 0
  expect contents_of(edit pool) == files
  expect_survives_any_loss(pool, files)
}

test "so does one that's just over a record, on the most disks" {
  set_time_limit(120s)
  var pool = formatted(List.filled(255, Disk.new(8)))
  contents = noise(131_073)
  pool.write("photo", contents)
  expect pool.space().files == Usage { data: 131_073, parity: 1536, padding: 511 }
  expect_survives_any_loss(pool, Map.of_pairs([("photo", contents)]))
}

test "files are listed, replaced and removed" {
  var pool = new_pool()
  for name in ["rome/text", "oslo/text", "rome/photo", "é"] { pool.write(name, name) }
  pool.write("rome/text", "new")
  pool.remove("oslo/text")
  pool = opened(pool.close())
  expect pool.names() == ["rome/photo", "rome/text", "é"]
  expect pool.names("rome/t") == ["rome/text"]
  expect pool.read("rome/text") == "new".bytes and pool.size_of("rome/text") == 3
  expect pool.size_of("oslo/text") is none
  expect pool.read("oslo/text") fails :not_found("oslo/text")
  expect pool.remove("oslo/text") fails :not_found("oslo/text")
}

test "a range reads only the records that it touches" {
  var pool = new_pool(), buffer = [u8(0); 100]
  pool.write("photo", noise(20_000))
  expect pool.read_at("photo", 4050, edit buffer) == 100 and buffer[..] == noise(20_000)[4050..4150]
  expect sectors_read(pool) == 16
  expect pool.read_at("photo", 19_990, edit buffer) == 10
    and buffer[..10] == noise(20_000)[19_990..]
  expect pool.read_at("photo", 20_000, edit buffer) == 0
  expect pool.read_at("photo", 20_001, edit buffer) fails :past_end
}

test "with two disks missing, nothing changes and a read fails" {
  var pool = new_pool()
  pool.write("photo", noise(9000))
  for at in [1, 3] { pool.disk(at).unplug() }
  expect pool.read("photo") fails :offline(1)
  expect pool.write("photo", "new") fails :offline(1)
  expect opened(pool.close()) fails :offline(1)
  pool.disk(3).plug_in()
  pool.write("text", "new")
  expect pool.read("photo") == noise(9000)
}

test "disks that can't make a pool are refused" {
  expect formatted(List.filled(each(0, 2, 256), Disk.new(2))) fails :wrong_disk_count
  odd = each(Disk.new(1), Disk.new(8, 4096))
  expect formatted([Disk.new(8), odd, Disk.new(8)]) fails :unsuitable_disk(1)
  expect opened(List.filled(3, Disk.new(8))) fails :no_pool
  var disks = new_pool().close()
  disks[2] = new_pool().close()[2]
  expect opened(disks) fails :misplaced_disk(2)
}

test "the sizes of disks, sectors and records may be odd ones" {
  sector_size = each(512, 520, 4096)
  disks = [70, 61, 90].map(sectors => Disk.new(sectors, sector_size))
  var pool = formatted(disks, record_size: each(1, 5000, 0xffff_ffff))
  pool.write("photo", noise(15_000))
  expect_survives_any_loss(pool, Map.of_pairs([("photo", noise(15_000))]))
}

test "part of a file can be changed without reading anything, even with a disk missing" {
  var pool = new_pool(), expected = noise(10_000)
  pool.write("photo", expected)
  pool.disk(each(0..5)).unplug()
  for (offset, size) in [(100, 10), (4000, 200), (105, 1), (9990, 30), (0, 0)] {
    pool.write_at("photo", offset, noise(size))
    expected.replace_range(offset, min(offset + size, expected.size), noise(size))
  }

  pool.truncate("photo", 10_010)
  pool.append("photo", "end")
  expect sectors_read(pool) == 0
  expect pool.read("photo") == concat([expected[..10_010], "end"])
  pool = opened(pool.close())
  expect pool.read("photo") == concat([expected[..10_010], "end"])
}

test "a stripe that's split into many pieces is read once" {
  var pool = new_pool()
  pool.write("text", noise(4096))
  for at in 1..=10 { pool.write_at("text", at * 100, "!") }
  _ = pool.read("text")
  expect sectors_read(pool) == 8 + 10
}

test "a file can't be given a gap" {
  var pool = new_pool()
  pool.write("text", "abc")
  expect pool.write_at("text", 4, "e") fails :past_end
  expect pool.truncate("text", 4) fails :past_end
  expect pool.append("other", "e") fails :not_found("other")
}

test "a rename replaces its target, and a file can be renamed to itself" {
  var pool = new_pool()
  for name in ["old", "new"] { pool.write(name, name) }
  pool.rename("new", "old")
  pool.rename("old", "old")
  expect pool.rename("new", "old") fails :not_found("new")
  expect_survives_any_loss(pool, Map.of_pairs([("old", copy "new".bytes)]))
}
