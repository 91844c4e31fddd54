// Works out a stripe's parity, and recovers a damaged stripe from it. Nothing here touches a disk.
import crc
import ./layout { SectorSize, Shape }

pub fn checksum(bytes: [u8]) -> u64 { crc.crc64(0, bytes) }

// A stripe in memory: its columns, one after another. So the parity comes first, and then the
// record, with zeros to fill its last sector.
pub data Columns { shape: Shape, sector_size: SectorSize }

pub fn Columns.start(self, column: Size) -> Int { @shape.sectors_before(column) * @sector_size }
pub fn Columns.size(self, column: Size) -> Int { @shape.height(column) * @sector_size }
pub fn Columns.parity_size(self) -> Int { @shape.rows * @sector_size }
pub fn Columns.total_size(self) -> Int { (@shape.rows + @shape.data_sectors) * @sector_size }

// One sector of a stripe.
pub data Cell { column: Size, row: Size }

pub fn Columns.start_of(self, cell: Cell) -> Int { @start(cell.column) + cell.row * @sector_size }

simd fn xor_into(edit target: [u8], source: [u8]) {
  require source.size == target.size

  for at in 0..target.size { target[at] ^= source[at] }
}

// Sets each sector of `parity` to the XOR of its row of `data`.
pub fn compute(columns: Columns, data: [u8], edit parity: [u8]) {
  parity.copy_from(data[..parity.size])
  for column in 2..columns.shape.width {
    at = columns.start(column) - parity.size
    size = columns.size(column)
    xor_into(edit parity[..size], data[at..at + size])
  }
}

// Tries to mend `stripe`, both its data and its parity, and returns true if its data then has the
// expected checksum. That works if no row has lost more than one sector, and all the sectors that
// hold wrong bytes are in one column. The column `suspect` is tried first.
pub fn recover(
  columns: Columns,
  edit stripe: [u8],
  missing: [Cell],
  expected: u64,
  suspect: Size,
) -> Bool {
  claim if result { checksum(stripe[columns.parity_size()..]) == expected }

  // The XOR of a whole row is zero if it's sound. If one sector is wrong, it's that sector's error.
  parity_size = columns.parity_size()
  var errors = List.filled(parity_size, u8(0))
  compute(columns, stripe[parity_size..], edit errors)
  xor_into(edit errors, stripe[..parity_size])

  // This uses up the row's parity, so a second missing sector in it stays wrong.
  for cell in missing {
    at = columns.start_of(cell)
    edit error = errors[cell.row * columns.sector_size..][..columns.sector_size]
    xor_into(edit stripe[at..at + columns.sector_size], error)
    error.fill(0)
  }

  // Parity can't say which column is wrong, so the checksum judges each in turn. Blaming column 0
  // leaves the data as it is.
  for turn in 0..columns.shape.width {
    column = (suspect + turn) % columns.shape.width
    at = columns.start(column)
    size = columns.size(column)
    xor_into(edit stripe[at..at + size], errors[..size])
    if checksum(stripe[parity_size..]) == expected {
      // A short column doesn't reach the last row, so only that row's parity can still be wrong.
      xor_into(edit stripe[size..parity_size], errors[size..])
      return true
    }

    xor_into(edit stripe[at..at + size], errors[..size])
  }

  false
}
