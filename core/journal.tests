import random
import ./array { Member }
import ./disk { Disk }
import ./layout { DiskCount }

type Disks = Int where 3 <= it <= 6
type Length = Int where 0 <= it <= 3000
type Lengths = List<Length> where it.size <= 5

test "what's appended loads again, and costs no more than the worst case" (
  disks: Disks,
  lengths: Lengths,
  seed: Int,
) {
  geometry = Geometry { disks, sectors_per_disk: 100, sector_size: 512 }
  var array = Array.new(geometry, List.filled(disks, Member { disk: Disk.new(100) }))
  var rng = random.new(seed)

  // These leave holes of every size, down to nothing but the smallest.
  gap = each(4, 6, 10, 1000)
  var obstacles = List<Pointer>()
  for start in 0..geometry.capacity() by gap {
    obstacles.push(Pointer { start, size: 1, checksum: 0 })
  }

  var ledger = Ledger.of(geometry, obstacles, []) else panic("they don't overlap")

  var journal = Journal.new(), all = List<u8>()
  for length in lengths {
    bytes = rng.bytes(length)
    free = ledger.free_sectors()
    journal.append(edit array, edit ledger, 2048, bytes)
    expect free - ledger.free_sectors() <= worst_case(geometry, length)
    all.extend(bytes)
  }

  array.members[rng.below(disks)].disk.unplug()
  (loaded, bytes) = load(edit array, journal.blocks.last()) else panic("only one disk is missing")
  expect bytes == all and loaded == journal
}

test "a journal with a lost block doesn't load" {
  geometry = Geometry { disks: 3, sectors_per_disk: 9, sector_size: 512 }
  var array = Array.new(geometry, List.filled(3, Member { disk: Disk.new(9) }))
  var ledger = Ledger.of(geometry, [], []) else panic("nothing is in use")
  var journal = Journal.new()
  for _ in 0..2 { journal.append(edit array, edit ledger, 512, "change") }
  for at in 0..2 { array.members[at].disk.make_unreadable(1) }
  expect load(edit array, journal.blocks.last()) is none
}

test "nor does one whose block is too short to point to another" {
  geometry = Geometry { disks: 3, sectors_per_disk: 9, sector_size: 512 }
  var array = Array.new(geometry, List.filled(3, Member { disk: Disk.new(9) }))
  head = array.write(0, List.filled(pointer_size - 1, u8(0)))
  expect load(edit array, head) is none
}
