// Says where a stripe's sectors go, and what the stripe costs.
//
// Sector 0 of each disk holds its label. The rest are numbered across the disks and then down, so
// consecutive addresses are on different disks. A stripe is a run of addresses, seen as rows of one
// sector for each disk. Column 0 is the XOR of the others. The record fills the other columns one
// after another, so each disk transfers one contiguous part of it.
//
// With four disks, a record of five sectors and then a record of one look like this:
//
//     disk 0  disk 1  disk 2  disk 3
//     P       D0      D2      D4
//     P       D1      D3      (padding)
//     p       d0

// With two disks, each could run without the other, and neither could tell whose history is newer.
// A label has a byte for each disk, and has to fit in the smallest sector.
pub const min_disks = 3
pub const max_disks = 255

// A label holds the sector size in 32 bits, as a pointer does its record's size.
pub const min_sector_size = 512
pub const max_record_size = 0xffff_ffff

pub type DiskCount = Int where min_disks <= it <= max_disks
pub type SectorSize = Int where min_sector_size <= it <= max_record_size
pub type RecordSize = Int where 1 <= it <= max_record_size

// A stripe takes a multiple of this many sectors, so every hole has room for the smallest stripe.
pub const allocation_unit = 2

pub data Geometry { disks: DiskCount, sectors_per_disk: Size, sector_size: SectorSize }

// The number of addresses that stripes may use.
pub fn Geometry.capacity(self) -> Int {
  claim result == @addresses()

  sectors = @disks * (@sectors_per_disk - 1)
  sectors - sectors % allocation_unit
}

pub spec fn Geometry.addresses(self) -> Int {
  opaque

  claim result % allocation_unit == 0

  @disks * (@sectors_per_disk - 1) / allocation_unit * allocation_unit
}

pub data Location { disk: Int, sector: Int }

pub fn Geometry.locate(self, address: Size) -> Location {
  Location { disk: address % @disks, sector: 1 + address / @disks }
}

// The size of the largest record whose stripe fits in a hole of this many sectors.
pub fn Geometry.bytes_that_fit(self, sectors: Size) -> Int {
  (sectors - sectors.ceil_div(@disks)) * @sector_size
}

// How a record is cut into rows and columns. Only the last row can be narrower than `width`.
pub type Shape {
  pub readonly data_sectors: Size,
  pub readonly rows: Size,
  pub readonly width: Size,
  pub readonly last_row_width: Size,
}
  claim @rows >= 1 and 2 <= @last_row_width <= @width
  claim (@rows - 1) * @width + @last_row_width == @rows + @data_sectors

pub fn Geometry.shape(self, size: RecordSize) -> Shape {
  claim never panics

  data_sectors = size.ceil_div(@sector_size)
  rows = data_sectors.ceil_div(@disks - 1)
  Shape {
    data_sectors,
    rows,
    width: min(data_sectors + 1, @disks),
    last_row_width: data_sectors - (rows - 1) * (@disks - 1) + 1,
  }
}

// The sectors that the stripe takes, with its parity and padding.
pub fn Shape.sectors(self) -> Int { (@data_sectors + @rows).round_up(allocation_unit) }

pub spec fn Geometry.sectors_for(self, size: RecordSize) -> Int {
  opaque

  claim result >= allocation_unit and result % allocation_unit == 0

  @shape(size).sectors()
}

// Whether an address belongs to the stripe of this size at `start`.
pub spec fn Geometry.spans(self, start: Int, size: RecordSize, address: Int) -> Bool {
  start <= address < start + @sectors_for(size)
}

// Two stripes have no address in common.
pub spec fn Geometry.are_apart(
  self,
  start: Int,
  size: RecordSize,
  other: Int,
  other_size: RecordSize,
) -> Bool {
  start + @sectors_for(size) <= other or other + @sectors_for(other_size) <= start
}

// The number of sectors in a column.
pub fn Shape.height(self, column: Size) -> Int {
  if column < @last_row_width { @rows } else { @rows - 1 }
}

// The number of sectors in the columns before this one.
pub fn Shape.sectors_before(self, column: Size) -> Int {
  column * (@rows - 1) + min(column, @last_row_width)
}

// Where a column of the stripe at `start` begins. Its later rows follow on the same disk.
pub fn Geometry.locate_column(self, start: Size, column: Size) -> Location {
  claim 0 <= result.disk < @disks and result.sector == @top_of(start, column)
  claim if column < @disks {
    every disk in 0..@disks { (disk == result.disk) == (@column_on(start, disk) == column) }
  }

  @locate(start + column)
}

// The column that a disk has of the stripe at `start`, if the stripe is that wide.
pub spec fn Geometry.column_on(self, start: Int, disk: Int) -> Int {
  opaque

  claim if 0 <= disk < @disks { 0 <= result < @disks }

  first = start.floor_mod(@disks)
  if disk >= first { disk - first } else { disk + @disks - first }
}

// The disk that has a column.
pub spec fn Geometry.disk_of(self, start: Int, column: Int) -> Int {
  opaque

  claim if 0 <= column < @disks { 0 <= result < @disks and @column_on(start, result) == column }

  disk = start.floor_mod(@disks) + column
  if disk < @disks { disk } else { disk - @disks }
}

// The sector in which a column begins.
pub spec fn Geometry.top_of(self, start: Int, column: Int) -> Int {
  opaque
  1 + (start + column) / @disks
}

// The bytes that some stripes take up. Padding is the zeros after a record in its last sector, and
// the sector that rounds a stripe up to an even count.
pub data Usage { data: Int = 0, parity: Int = 0, padding: Int = 0 }

pub fn Usage.total(self) -> Int { @data + @parity + @padding }

pub fn Usage.plus(self, other: Usage) -> Usage {
  Usage {
    data: @data + other.data,
    parity: @parity + other.parity,
    padding: @padding + other.padding,
  }
}

pub fn Usage.minus(self, other: Usage) -> Usage {
  Usage {
    data: @data - other.data,
    parity: @parity - other.parity,
    padding: @padding - other.padding,
  }
}

// A stripe's parity is a sector for each row, and its padding is whatever else isn't data.
pub spec fn Geometry.parity_for(self, size: RecordSize) -> Int {
  opaque
  @shape(size).rows * @sector_size
}

pub spec fn Geometry.padding_for(self, size: RecordSize) -> Int {
  opaque
  @sectors_for(size) * @sector_size - size - @parity_for(size)
}

pub fn Geometry.usage(self, size: RecordSize) -> Usage {
  claim result.data == size and result.parity == @parity_for(size)
  claim result.padding == @padding_for(size)

  shape = @shape(size)
  tail = shape.data_sectors * @sector_size - size
  rounding = (shape.data_sectors + shape.rows) % allocation_unit * @sector_size
  Usage { data: size, parity: shape.rows * @sector_size, padding: tail + rounding }
}
