// What holds of every stripe, on any disks and at any address. This file is only here for its
// proofs.
import ./layout { Geometry, Location, RecordSize }

// A row is a parity sector and the sectors that it protects, and has one sector of each column.
pub proof fn no_row_has_two_sectors_on_one_disk(
  geometry: Geometry,
  start: Size,
  size: RecordSize,
  left: Size,
  right: Size,
) {
  require left < right < geometry.shape(size).width

  claim geometry.locate_column(start, left).disk != geometry.locate_column(start, right).disk
}

// So a stripe can't touch a label, or a stripe that was given other addresses.
pub proof fn sectors_stay_in_their_stripe(
  geometry: Geometry,
  start: Size,
  size: RecordSize,
  column: Size,
  row: Size,
) {
  spec shape = geometry.shape(size)
  spec top = geometry.locate_column(start, column)

  require column < shape.width, row < shape.height(column)

  claim 0 <= top.disk < geometry.disks and top.sector >= 1
  claim start <= (top.sector + row - 1) * geometry.disks + top.disk < start + shape.sectors()
}

// The columns hold each sector of the record and each row's parity, with nothing left over.
pub proof fn columns_cover_the_record(geometry: Geometry, size: RecordSize, column: Size) {
  spec shape = geometry.shape(size)

  require column < shape.width

  claim shape.sectors_before(0) == 0 and shape.height(0) == shape.rows
  claim shape.sectors_before(column + 1) == shape.sectors_before(column) + shape.height(column)
  claim shape.sectors_before(shape.width) == shape.rows + shape.data_sectors
}

// A stripe has the fewest sectors that hold its record, and the fewest rows that hold those.
pub proof fn a_stripe_is_just_wide_enough(geometry: Geometry, size: RecordSize) {
  spec shape = geometry.shape(size)
  spec sector = geometry.sector_size
  spec per_row = geometry.disks - 1

  claim (shape.data_sectors - 1) * sector < size <= shape.data_sectors * sector
  claim (shape.rows - 1) * per_row < shape.data_sectors <= shape.rows * per_row
  claim shape.sectors() - (shape.data_sectors + shape.rows) is 0 | 1
}

pub proof fn usage_is_exact(geometry: Geometry, size: RecordSize) {
  spec shape = geometry.shape(size)
  spec usage = geometry.usage(size)

  claim usage.data == size and usage.parity == shape.height(0) * geometry.sector_size
  claim usage.data + usage.parity + usage.padding == shape.sectors() * geometry.sector_size
}
