// What holds of every stripe, on any disks and at any address. This file is only here for its
// proofs.
import ./array { Array, Depth, site_of, states }
import ./disk { Disk, State }
import ./layout { Geometry, Location, RecordSize }

// A row is a parity sector and the sectors that it protects, and has one sector of each column.
pub proof fn no_row_has_two_sectors_on_one_disk(
  geometry: Geometry,
  start: Size,
  size: RecordSize,
  left: Size,
  right: Size,
) {
  require left < right < geometry.shape(size).width, start + right <= Size.largest()

  claim geometry.locate_column(start, left).disk != geometry.locate_column(start, right).disk
}

// So a stripe can't touch a label, or a stripe that was given other addresses.
pub proof fn sectors_stay_in_their_stripe(
  geometry: Geometry,
  start: Size,
  size: RecordSize,
  column: Size,
  row: Size,
) {
  spec shape = geometry.shape(size)
  spec top = geometry.locate_column(start, column)

  require column < shape.width, row < shape.height(column), start + column <= Size.largest()

  claim 0 <= top.disk < geometry.disks and top.sector >= 1
  claim start <= (top.sector + row - 1) * geometry.disks + top.disk < start + shape.sectors()
}

// The columns hold each sector of the record and each row's parity, with nothing left over.
pub proof fn columns_cover_the_record(geometry: Geometry, size: RecordSize, column: Size) {
  spec shape = geometry.shape(size)

  require column < shape.width

  claim shape.sectors_before(0) == 0 and shape.height(0) == shape.rows
  claim shape.sectors_before(column + 1) == shape.sectors_before(column) + shape.height(column)
  claim shape.sectors_before(shape.width) == shape.rows + shape.data_sectors
}

// A stripe has the fewest sectors that hold its record, and the fewest rows that hold those.
pub proof fn a_stripe_is_just_wide_enough(geometry: Geometry, size: RecordSize) {
  spec shape = geometry.shape(size)
  spec sector = geometry.sector_size
  spec per_row = geometry.disks - 1

  claim (shape.data_sectors - 1) * sector < size <= shape.data_sectors * sector
  claim (shape.rows - 1) * per_row < shape.data_sectors <= shape.rows * per_row
  claim shape.sectors() - (shape.data_sectors + shape.rows) is 0 | 1
}

pub proof fn usage_is_exact(geometry: Geometry, size: RecordSize) {
  spec shape = geometry.shape(size)
  spec usage = geometry.usage(size)

  claim usage.data == size and usage.parity == shape.height(0) * geometry.sector_size
  claim usage.data + usage.parity + usage.padding == shape.sectors() * geometry.sector_size
}

// The disk's sectors that a stripe's part is written to are the stripe's own. So neither a write
// nor a repair can change a label, or a stripe that was given other addresses.
pub proof fn only_its_own_sectors_change(
  geometry: Geometry,
  start: Size,
  size: RecordSize,
  stripe: [u8],
  position: Size,
  before: State,
  after: State,
  byte: Size,
) {
  spec site = site_of(geometry, start, size)
  spec sector = byte / geometry.sector_size

  require position < geometry.disks, after.sector_size == geometry.sector_size
  require after.only_took(before, site.top(position), site.part(stripe, position))
  require after.bytes.get(byte) != before.bytes.get(byte)

  claim sector >= 1
  claim start <= (sector - 1) * geometry.disks + position < start + geometry.shape(size).sectors()

  array.a_part_is_in_its_stripe(geometry, start, size, position, byte)
}

// A record that all the disks but one took is read back, whatever that one holds or does by then.
// If it's offline, the bytes are exactly those that were written.
pub fn a_record_survives_one_disk(
  take array: Array,
  start: Size,
  record: [u8],
  faulty: Size,
  take in_its_place: Disk,
  depth: Depth,
) -> Bool {
  require faulty < array.members.size and array.members.size == array.geometry.disks
  require array.members.all(member => member.disk.sector_size == array.geometry.sector_size)
  require in_its_place.sector_size == array.geometry.sector_size

  claim result

  pointer = array.write(start, record)
  for at, member in array.members {
    if at != faulty and not member.disk.is_online { return true }
  }

  is_offline = not in_its_place.is_online
  array.members[faulty].disk = in_its_place
  spec site = array.site(pointer)
  spec disks = states(array.members)
  prove site.is_held_without(site.stripe_of(record), faulty, disks)
  prove if is_offline {
    site.is_honest(site.stripe_of(record), faulty, disks[faulty])
  }

  prove record.is_prefix_of(site.columns.data_of(site.stripe_of(record)))
  var found = List<u8>()
  array.read(pointer, depth, bytes => found.extend(bytes)) and (found == record or not is_offline)
}
