// Sector 0 of each disk is a label, which points to the catalog. It's the only thing that's changed
// in place, and a change takes effect when the labels do.
import cursor
import ./array { Member, Pointer, only_took_a_label, states, still_have }
import ./disk { Disk }
import ./encoding { Malformed, decode_pointer, decode_size, encode_pointer }
import ./errors { Error }
import ./layout { DiskCount, Geometry, RecordSize, SectorSize }
import ./parity { checksum }

const magic = "stripe01"

// What all the disks' labels have in common.
pub data Label {
  pool_id: u64,
  generation: Int,
  geometry: Geometry,
  record_size: RecordSize,
  // The journal's last block.
  head: Pointer?,
}

data Stored { label: Label, position: Size, is_stale: List<Bool> }

pub type Recipients = every_disk | only(Size) | all_but(Size)

fn Recipients.has(self, position: Size) -> Bool {
  match self {
    :every_disk => true
    :only(at) => position == at
    :all_but(at) => position != at
  }
}

// A disk that's offline is about to miss this label, so the others' say that it's stale.
pub fn Label.write_to(self, edit members: [Member], recipients: Recipients = :every_disk) {
  require members.size == @geometry.disks

  claim before Disk.write(_, first, bytes) { first == 0 and bytes.size == @geometry.sector_size }
  claim every at, member in old members {
    if member.disk.is_online and not recipients.has(at) { identical(members[at], member) }
  }

  claim every pointer: Pointer {
    still_have(@geometry, states(members), states(old members), pointer)
  } by {
    array.labels_spare_every_stripe(@geometry, states(members), states(old members), pointer)
  }

  for edit member in members {
    if not member.disk.is_online { member.health.is_stale = true }
  }

  var sector = List<u8>()
  sector.reserve(@geometry.sector_size)
  sector.put_le64(0)  // The checksum of the rest of the sector.
  sector.push(0)      // The disk's position.
  sector.extend(magic)
  sector.put_le64(@pool_id)
  sector.put_le64(u64(@generation))
  sector.push(u8(@geometry.disks))
  sector.put_le64(u64(@geometry.sectors_per_disk))
  sector.put_le32(u32(@geometry.sector_size))
  sector.put_le32(u32(@record_size))
  encode_pointer(edit sector, @head)
  for member in members { sector.push(u8(Int(member.health.is_stale))) }
  sector.grow_to(@geometry.sector_size, 0)

  for position, edit member in members {
    invariant sector.size == @geometry.sector_size
    invariant every at in 0..members.size {
      if at < position and recipients.has(at) {
        only_took_a_label(@geometry, members[at].disk.state(), (old members)[at].disk.state())
      } else {
        identical(members[at].disk, (old members)[at].disk)
      }
    }

    if not recipients.has(position) { continue }
    sector[8] = u8(position)
    sector.store_le64(0, checksum(sector[8..]))
    member.write(0, sector)
  }

  // A disk that was left out took none of the label.
  prove every at, member in members {
    recipients.has(at) or member.disk.state().only_took((old members)[at].disk.state(), 0, sector)
  }
}

// Makes sure that a disk can't be taken for a member of any pool. Returns false if it's offline.
pub fn clear(edit member: Member) -> Bool {
  member.write(0, List.filled(member.disk.sector_size, u8(0)))
}

fn decode(sector: [u8]) -> Stored {
  var input = cursor.new(sector)
  if input.le64() != checksum(input.rest) { fail Malformed {} }
  position = Int(input.u8())
  if input.bytes(magic.size) != magic.bytes { fail Malformed {} }
  pool_id = input.le64()
  generation = decode_size(edit input)
  geometry = Geometry {
    disks: DiskCount.of(input.u8()) else fail Malformed {},
    sectors_per_disk: decode_size(edit input),
    sector_size: SectorSize.of(input.le32()) else fail Malformed {},
  }

  record_size = RecordSize.of(input.le32()) else fail Malformed {}
  if record_size % geometry.sector_size != 0 or geometry.sectors_per_disk < 2 { fail Malformed {} }
  label = Label { pool_id, generation, geometry, record_size, head: decode_pointer(edit input) }
  Stored { label, position, is_stale: input.bytes(geometry.disks).map(flag => flag != 0) }
}

fn read_label(edit disk: Disk) -> Stored? {
  var sector = List.filled(disk.sector_size, u8(0))
  if not disk.read(0, edit sector) { return none }
  decode(sector) catch _ { return none }
}

pub fn suits(disk: Disk, geometry: Geometry) -> Bool {
  disk.sector_size == geometry.sector_size and disk.sectors >= geometry.sectors_per_disk
}

// A disk whose label is one behind. A power failure among the labels leaves it so, with all of its
// stripes, but an image that was saved too early looks the same. If it didn't miss a change to the
// catalog, it may have missed a walk's repairs.
pub data Laggard { position: Size, missed_a_change: Bool }

// Returns the newest label and the laggards that aren't stale, and marks the disks that are.
pub fn read_newest(edit members: [Member]) -> (Label, List<Laggard>) fails Error {
  var labels = List<Stored?>()
  for edit member in members { labels.push(read_label(edit member.disk)) }

  // A change is on all the disks but one before it's reported as done, so one of any two has it.
  found = labels.filter_map(stored => stored)
  if found.size < 2 { fail :no_pool }
  newest = found.max_by(stored => {
    (found.count(other => other.label.pool_id == stored.label.pool_id), stored.label.generation)
  }) else panic("two labels were found")

  if members.size != newest.label.geometry.disks { fail :wrong_disk_count }
  var laggards = List<Laggard>()
  for position, edit member in members {
    if not suits(member.disk, newest.label.geometry) { fail :unsuitable_disk(position) }
    if labels[position] is some(own) {
      if own.label.pool_id != newest.label.pool_id or own.position != position {
        fail :misplaced_disk(position)
      }

      lag = newest.label.generation - own.label.generation

      // The newest label may be about a disk that replaced this one, so its own has a say too.
      was_stale = own.is_stale.get(position) == true
      member.health.is_stale = newest.is_stale[position] or lag > 1 or was_stale
      if lag == 1 and not member.health.is_stale {
        laggards.push(Laggard { position, missed_a_change: own.label.head != newest.label.head })
      }
    } else {
      member.health.is_stale = true
    }
  }

  (newest.label, laggards)
}
