import random

type Disks = Int where 3 <= it <= 7
type Start = Int where 0 <= it <= 15
type SmallRecord = Int where 1 <= it <= 9000

fn array_of(disks: Disks) -> Array {
  geometry = Geometry { disks, sectors_per_disk: 20, sector_size: 512 }
  Array.new(geometry, List.filled(disks, Member { disk: Disk.new(20) }))
}

fn noise(size: Size) -> List<u8> {
  var rng = random.new(size)
  rng.bytes(size)
}

fn Array.images(self) -> List<List<u8>> { @members.map(member => copy member.disk.image()) }
fn Array.sectors_read(self) -> Int { @members.sum(member => member.disk.sectors_read) }
fn Array.sectors_written(self) -> Int { @members.sum(member => member.disk.sectors_written) }

fn Array.reads_as(edit self, pointer: Pointer, record: [u8], depth: Depth = :data_only) -> Bool {
  var found = List<u8>()
  @read(pointer, depth, bytes => found.extend(bytes)) and found == record
}

test "the sectors land as the picture in layout.stet shows" {
  var array = array_of(4)
  _ = array.write(0, List.filled_by(5 * 512, at => u8(1) << (at / 512)))
  _ = array.write(8, [32])
  rows = [1, 2, 3].map(sector => array.members.map(member => member.disk.image()[sector * 512]))
  expect rows == [[1 ^ 4 ^ 16, 1, 4, 16], [2 ^ 8, 2, 8, 0], [32, 32, 0, 0]]
}

test "a write reads nothing, and a sound read skips the parity" (
  disks: Disks,
  start: Start,
  size: SmallRecord,
) {
  var array = array_of(disks)
  pointer = array.write(start, noise(size))
  data_sectors = size.ceil_div(512)
  expect array.sectors_read() == 0
  expect array.sectors_written() == data_sectors + data_sectors.ceil_div(disks - 1)
  expect array.reads_as(pointer, noise(size)) and array.sectors_read() == data_sectors
}

test "a record reads with any disk missing" (disks: Disks, start: Start, size: SmallRecord) {
  var array = array_of(disks)
  pointer = array.write(start, noise(size))
  for lost in 0..disks {
    array.members[lost].disk.unplug()
    expect array.reads_as(pointer, noise(size))
    array.members[lost].disk.plug_in()
  }

  expect array.members.all(member => member.health == Health {})
}

test "a disk that lies is named and mended" (disks: Disks, start: Start, size: SmallRecord) {
  var sound = array_of(disks)
  pointer = sound.write(start, noise(size))
  data_sectors = size.ceil_div(512)
  for address in start..start + data_sectors + data_sectors.ceil_div(disks - 1) {
    var array = copy sound
    array.members[address % disks].disk.corrupt((1 + address / disks) * 512 + 511)
    expect array.reads_as(pointer, noise(size), :with_parity)
    expect array.images() == sound.images()
    for at, member in array.members {
      blame = Int(at == address % disks)
      expect member.health == Health { checksum_errors: blame, repairs: blame }
    }
  }
}

test "every row can lose a sector on a different disk" {
  var array = array_of(4)
  pointer = array.write(0, noise(12 * 512))
  for at in 0..4 { array.members[at].disk.make_unreadable(1 + at) }
  expect array.reads_as(pointer, noise(12 * 512))
  expect array.reads_as(pointer, noise(12 * 512), :with_parity)
  expect array.members.all(member => member.health == Health { read_errors: 1, repairs: 1 })
}

test "nothing is written back when the reconstruction doesn't match" {
  var array = array_of(4)
  pointer = array.write(0, noise(3 * 512))
  written = array.sectors_written()
  array.members[1].disk.make_unreadable(1)
  array.members[0].disk.corrupt(512)
  expect not array.read(pointer, :data_only, _ => {})
  expect array.sectors_written() == written

  // Nothing was spoiled, so the record comes back once the parity stops lying.
  array.members[0].disk.corrupt(512)
  expect array.reads_as(pointer, noise(3 * 512))
}

test "a disk that missed a write is mended, and isn't blamed" {
  var array = array_of(3)
  array.members[1].disk.unplug()
  pointer = array.write(0, noise(2000))
  array.members[1].disk.plug_in()
  expect array.reads_as(pointer, noise(2000))
  expect array.members[1].health == Health { is_stale: true, repairs: 1 }
}

// Otherwise a walk over other stripes could cost a file that was readable before it.
test "whether a record can be read depends only on the disks" (
  disks: Disks,
  size: SmallRecord,
  unreadable: List<Start>,
) {
  var used = array_of(disks)
  pointer = used.write(0, noise(size))
  for address in unreadable {
    used.members[address % disks].disk.make_unreadable(1 + address / disks)
  }

  var fresh = Array.new(used.geometry, used.members)
  expect used.reads_as(pointer, noise(size)) == fresh.reads_as(pointer, noise(size))
}

test "a spare gets the right part, and the disk that it takes over from is blamed but not written" {
  var array = array_of(4)
  pointer = array.write(0, noise(6 * 512))
  sound = array.images()
  array.members[2].disk.corrupt(512)
  damaged = array.images()
  array.spare = Spare { position: 2, member: Member { disk: Disk.new(20) } }
  expect array.reads_as(pointer, noise(6 * 512), :with_parity)
  expect array.images() == damaged and array.members[2].health == Health { checksum_errors: 1 }
  spare = array.spare else panic("it was just set")
  expect spare.member.disk.image() == sound[2] and spare.member.health == Health { repairs: 1 }
}

fn array_of_ones(disks: Disks) -> Array {
  var array = array_of(disks)
  for edit member in array.members { expect member.disk.write(0, List.filled(20 * 512, u8(1))) }
  array
}

test "a wipe zeros just a stripe's addresses, with its padding" (
  disks: Disks,
  start: Start,
  size: SmallRecord,
) {
  var array = array_of_ones(disks), expected = array.images()
  pointer = array.write(start, noise(size))
  expect array.wipe([pointer]) is none and array.sectors_read() == 0
  data_sectors = size.ceil_div(512)
  for address in start..start + (data_sectors + data_sectors.ceil_div(disks - 1)).round_up(2) {
    expected[address % disks].chunk(1 + address / disks, 512).fill(0)
  }

  expect array.images() == expected
}

test "a wipe carries on past a disk that fails, and names it" {
  var array = array_of_ones(4)
  pointers = [array.write(0, noise(6 * 512)), array.write(8, noise(3 * 512))]
  var whole = copy array
  expect whole.wipe(pointers) is none

  // Each disk has three sectors of those.
  failing = each(0..4)
  taken = each(0..=3)
  array.members[failing].disk.unplug_after(taken)
  expect array.wipe(pointers) == if taken < 3 { some(failing) } else { none }
  for at in 0..4 {
    expect (array.images()[at] == whole.images()[at]) == (at != failing or taken == 3)
  }
}
