// Works out a stripe's parity, and recovers a damaged stripe from it. Nothing here touches a disk.
part terms/parity, proofs/parity

import crc
import ./layout { SectorSize, Shape }

pub fn checksum(bytes: [u8]) -> u64 { crc.crc64(0, bytes) }

// A stripe in memory: its columns, one after another. So the parity comes first, and then the
// record, with zeros to fill its last sector.
pub data Columns { shape: Shape, sector_size: SectorSize }

pub fn Columns.start(self, column: Size) -> Int {
  claim result == @offset(column) by { offset_in_sectors(self, column) }

  @shape.sectors_before(column) * @sector_size
}

pub fn Columns.size(self, column: Size) -> Int {
  claim result == @length(column)

  @shape.height(column) * @sector_size
}

pub fn Columns.parity_size(self) -> Int {
  claim result == @length(0) and result == @offset(1) and result == @length(1)

  @shape.rows * @sector_size
}

pub fn Columns.total_size(self) -> Int {
  claim result == @end() by { offset_in_sectors(self, @shape.width) }

  (@shape.rows + @shape.data_sectors) * @sector_size
}

// One sector of a stripe.
pub data Cell { column: Size, row: Size }

pub fn Columns.start_of(self, cell: Cell) -> Int { @start(cell.column) + cell.row * @sector_size }

simd fn xor_into(edit target: [u8], source: [u8]) {
  require source.size == target.size

  claim every at in 0..target.size { target[at] == (old target)[at] ^ source[at] }

  for at in 0..target.size { target[at] ^= source[at] }
}

// Sets each sector of `parity` to the XOR of its row of `data`.
pub fn compute(columns: Columns, data: [u8], edit parity: [u8]) {
  proved require parity.size == columns.length(0)
  proved require parity.size + data.size == columns.end()

  claim columns.has_parity(parity + data) and parity + data == columns.with_parity(data)

  spec blank = repeated_byte(0, parity.size) + data
  parity.copy_from(data[..parity.size])
  prove every depth in 0..parity.size { parity[depth] == columns.xor_across(blank, 2, depth) } by {
    unfold columns.xor_across(blank, 2, depth) 3
  }

  for column in 2..columns.shape.width {
    invariant every depth in 0..parity.size {
      parity[depth] == columns.xor_across(blank, column, depth)
    }

    at = columns.start(column) - parity.size
    size = columns.size(column)
    xor_into(edit parity[..size], data[at..at + size])
  }

  prove every depth in 0..parity.size {
    columns.xor_across(parity + data, columns.shape.width, depth) == 0
  } by {
    one_column_differs(columns, blank, parity + data, 0, columns.shape.width, depth)
  }
}

// Tries to mend `stripe`, both its data and its parity, and returns true if its data then has the
// expected checksum. That works if no row has lost more than one sector, and all the sectors that
// hold wrong bytes are in one column. The column `suspect` is tried first.
pub fn recover(
  columns: Columns,
  edit stripe: [u8],
  missing: [Cell],
  expected: u64,
  suspect: Size,
) -> Bool {
  proved require stripe.size == columns.end(), suspect < columns.shape.width
  proved require every cell in missing { columns.has_cell(cell) }

  claim if result { checksum(stripe[columns.parity_size()..]) == expected }
  claim if result { columns.is_sound(stripe, expected) }

  // Damage to one column is always mended. If it was all reported, no guess is involved, so the
  // stripe is exactly as it was written.
  claim every original: List<u8> {
    every column in 0..columns.shape.width {
      if columns.is_sound(original, expected)
          and columns.only_damages(original, old stripe, missing, column) {
        result
          and if columns.is_reported(original, old stripe, missing, column) { stripe == original }
      }
    }
  }

  // So is the data, if the damage is all in the suspect's column.
  claim every original: List<u8> {
    if columns.is_sound(original, expected)
        and columns.only_damages(original, old stripe, missing, suspect) {
      columns.data_of(stripe) == columns.data_of(original)
    }
  }

  spec found = stripe
  var errors = row_errors(columns, stripe)
  spec found_errors = errors
  fill_in(columns, edit stripe, edit errors, missing)
  prove every original: List<u8> {
    every column in 0..columns.shape.width {
      if columns.has_parity(original) and columns.only_damages(original, found, missing, column) {
        columns.flipped(stripe, column, errors) == original
          and if columns.is_reported(original, found, missing, column) { is_zero(errors) }
      }
    }
  } by {
    errors_undo_one_column(columns, original, stripe, errors, column)
    if columns.is_reported(original, found, missing, column) {
      reported_errors_are_used_up(columns, original, found, found_errors, errors, missing, column)
    }
  }

  find_liar(columns, edit stripe, errors, expected, suspect)
}

// The XOR of a whole row is zero if it's sound. If one sector is wrong, it's that sector's error.
fn row_errors(columns: Columns, stripe: [u8]) -> List<u8> {
  proved require stripe.size == columns.end()

  claim columns.has_errors(stripe, result)

  parity_size = columns.parity_size()
  var errors = List.filled(parity_size, u8(0))
  compute(columns, stripe[parity_size..], edit errors)
  spec computed = errors
  xor_into(edit errors, stripe[..parity_size])
  proof errors_are_the_change_in_parity(columns, stripe, computed, errors)
  errors
}

// Rebuilds each missing sector from the rest of its row. That uses up the row's parity, so a second
// missing sector in it stays wrong.
fn fill_in(columns: Columns, edit stripe: [u8], edit errors: [u8], missing: [Cell]) {
  proved require columns.has_errors(stripe, errors)
  proved require every cell in missing { columns.has_cell(cell) }

  claim columns.has_errors(stripe, errors)
  claim columns.clears(old errors, errors, missing)
  claim every column in 0..columns.shape.width {
    if every cell in missing { cell.column == column } {
      columns.agree_outside(old stripe, stripe, column)
    }
  }

  for cell in missing { fill_in_sector(columns, edit stripe, edit errors, cell) }
}

fn fill_in_sector(columns: Columns, edit stripe: [u8], edit errors: [u8], cell: Cell) {
  spec top = cell.row * columns.sector_size

  proved require columns.has_errors(stripe, errors), columns.has_cell(cell)

  claim columns.has_errors(stripe, errors)
  claim columns.agree_outside(old stripe, stripe, cell.column)
  claim every depth in 0..errors.size {
    errors[depth] == if top <= depth < top + columns.sector_size { 0 } else { (old errors)[depth] }
  }

  at = columns.start_of(cell)
  edit error = errors[cell.row * columns.sector_size..][..columns.sector_size]
  xor_into(edit stripe[at..at + columns.sector_size], error)
  error.fill(0)
  proof errors_can_move(columns, old stripe, old errors, stripe, errors, cell.column)
}

// Parity can't say which column is wrong, so the checksum judges each in turn. Blaming column 0
// leaves the data as it is.
fn find_liar(
  columns: Columns,
  edit stripe: [u8],
  errors: [u8],
  expected: u64,
  suspect: Size,
) -> Bool {
  spec width = columns.shape.width

  proved require columns.has_errors(stripe, errors), suspect < width

  claim if result { columns.is_sound(stripe, expected) }
  claim every column in 0..width {
    if columns.is_sound(columns.flipped(old stripe, column, errors), expected) {
      result and if is_zero(errors) { stripe == columns.flipped(old stripe, column, errors) }
    }
  }

  claim if columns.is_sound(columns.flipped(old stripe, suspect, errors), expected) {
    columns.data_of(stripe) == columns.data_of(columns.flipped(old stripe, suspect, errors))
  }

  parity_size = columns.parity_size()
  for turn in 0..columns.shape.width {
    invariant stripe == old stripe
    invariant every tried in 0..width {
      if suspect <= tried < suspect + turn or tried + width < suspect + turn {
        not columns.is_sound(columns.flipped(old stripe, tried, errors), expected)
      }
    }

    column = (suspect + turn) % columns.shape.width
    prove column == suspect + turn or column + width == suspect + turn
    flip(columns, edit stripe, column, errors)
    if checksum(stripe[parity_size..]) == expected {
      // A short column doesn't reach the last row, so only that row's parity can still be wrong.
      size = columns.size(column)
      spec guess = stripe
      xor_into(edit stripe[size..parity_size], errors[size..])
      proof parity_takes_the_rest(columns, old stripe, errors, column, stripe)
      prove stripe[parity_size..] == guess[parity_size..]
      return true
    }

    flip(columns, edit stripe, column, errors)
    proof flipping_twice_undoes(columns, old stripe, column, errors)
  }

  false
}

fn flip(columns: Columns, edit stripe: [u8], column: Size, errors: [u8]) {
  claim stripe == columns.flipped(old stripe, column, errors)

  at = columns.start(column)
  size = columns.size(column)
  xor_into(edit stripe[at..at + size], errors[..size])
}
