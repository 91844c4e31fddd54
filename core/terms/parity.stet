// Terms for claims: a stripe's columns and their damage.
part of parity

// How many bytes a column has, and where it begins if the columns are laid end to end.
pub spec fn Columns.length(self, column: Int) -> Int {
  claim 0 <= result <= @shape.rows * @sector_size

  (if column < @shape.last_row_width { @shape.rows } else { @shape.rows - 1 }) * @sector_size
}

pub spec fn Columns.offset(self, column: Int) -> Int {
  claim result >= 0

  if column <= 0 { 0 } else { @offset(column - 1) + @length(column - 1) }
}

pub spec fn Columns.end(self) -> Int { @offset(@shape.width) }

pub spec fn Columns.data_of(self, stripe: [u8]) -> [u8] { stripe[min(@length(0), stripe.size)..] }

// A column's byte at some depth. A short column counts as zeros below its end.
pub spec fn Columns.byte(self, stripe: [u8], column: Int, depth: Int) -> u8 {
  if 0 <= depth < @length(column) { stripe.get(@offset(column) + depth) else 0 } else { 0 }
}

// The XOR of the bytes at one depth in the first `count` columns.
pub spec fn Columns.xor_across(self, stripe: [u8], count: Int, depth: Int) -> u8 {
  if count <= 0 { return 0 }
  @xor_across(stripe, count - 1, depth) ^ @byte(stripe, count - 1, depth)
}

// Each byte of parity is the XOR of the data beside it.
pub spec fn Columns.has_parity(self, stripe: [u8]) -> Bool {
  opaque
  stripe.size == @end()
    and every depth in 0..@length(0) { @xor_across(stripe, @shape.width, depth) == 0 }
}

// The stripe that has this data. Its parity is what makes each row's XOR zero.
pub spec fn Columns.with_parity(self, data: [u8]) -> [u8] {
  opaque
  blank = repeated_byte(0, @length(0)) + data
  range_list(0, @length(0)).map(depth => @xor_across(blank, @shape.width, depth)) + data
}

// One column of a stripe. A column beyond its width is empty.
pub spec fn Columns.part(self, stripe: [u8], column: Int) -> [u8] {
  opaque

  claim result.size == if column < @shape.width { @length(column) } else { 0 }
  claim every depth in 0..result.size { result[depth] == @byte(stripe, column, depth) }

  if column >= @shape.width { return [] }
  range_list(0, @length(column)).map(depth => @byte(stripe, column, depth))
}

// Two stripes are the same, except perhaps in one column.
pub spec fn Columns.agree_outside(self, a: [u8], b: [u8], column: Int) -> Bool {
  opaque
  a.size == b.size and every at in 0..a.size {
    @offset(column) <= at < @offset(column) + @length(column) or a[at] == b[at]
  }
}

// A stripe as it was written, with this checksum.
pub spec fn Columns.is_sound(self, stripe: [u8], expected: u64) -> Bool {
  @has_parity(stripe) and crc.crc64_of(0, @data_of(stripe)) == expected
}

// One of these sectors is at this depth in its column.
pub spec fn Columns.is_missing(self, missing: [Cell], depth: Int) -> Bool {
  any cell in missing {
    cell.row * @sector_size <= depth < cell.row * @sector_size + @sector_size
  }
}

// All that's wrong or missing in `found` is in one column.
pub spec fn Columns.only_damages(
  self,
  original: [u8],
  found: [u8],
  missing: [Cell],
  column: Int,
) -> Bool {
  @agree_outside(original, found, column) and every cell in missing { cell.column == column }
}

// Every wrong byte of the column is in a sector that's known to be missing.
pub spec fn Columns.is_reported(
  self,
  original: [u8],
  found: [u8],
  missing: [Cell],
  column: Int,
) -> Bool {
  opaque
  every depth in 0..@length(column) {
    @byte(found, column, depth) == @byte(original, column, depth) or @is_missing(missing, depth)
  }
}

pub spec fn Columns.has_cell(self, cell: Cell) -> Bool {
  cell.column < @shape.width and cell.row * @sector_size + @sector_size <= @length(cell.column)
}
