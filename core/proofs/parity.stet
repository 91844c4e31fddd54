// Lemmas about columns and their XOR.
part of parity

proof fn offset_in_sectors(columns: Columns, column: Int) {
  spec shape = columns.shape

  require column >= 0

  claim columns.offset(column)
    == (column * (shape.rows - 1) + min(column, shape.last_row_width)) * columns.sector_size
}

pub proof fn columns_are_in_order(columns: Columns, left: Int, right: Int) {
  require 0 <= left < right

  claim columns.offset(left) + columns.length(left) <= columns.offset(right)
}

// What changes in one column changes the XOR by just as much.
proof fn one_column_differs(columns: Columns, a: [u8], b: [u8], odd: Int, count: Int, depth: Int) {
  require odd >= 0, count >= 0, columns.agree_outside(a, b, odd)

  claim columns.xor_across(b, count, depth)
    == if odd < count {
      columns.xor_across(a, count, depth)
        ^ columns.byte(a, odd, depth)
        ^ columns.byte(b, odd, depth)
    } else {
      columns.xor_across(a, count, depth)
    }

  if count > 0 {
    one_column_differs(columns, a, b, odd, count - 1, depth)
    if count - 1 < odd { columns_are_in_order(columns, count - 1, odd) }
    prove count - 1 == odd or columns.byte(a, count - 1, depth) == columns.byte(b, count - 1, depth)
    xor_regroups(
      columns.xor_across(a, count - 1, depth),
      columns.byte(a, odd, depth),
      columns.byte(b, odd, depth),
      columns.byte(a, count - 1, depth),
    )
  }
}

proof fn xor_regroups(rest: u8, was: u8, now: u8, next: u8) {
  claim rest ^ was ^ now ^ next == rest ^ next ^ was ^ now by bits
  claim rest ^ now == rest ^ was ^ was ^ now by bits
}

proof fn xor_cancels(error: u8, byte: u8) {
  claim error ^ byte ^ (byte ^ error) == 0, error ^ byte ^ byte == error by bits
}

// `errors` has the XOR of the stripe's bytes at each depth.
spec fn Columns.has_errors(self, stripe: [u8], errors: [u8]) -> Bool {
  stripe.size == @offset(@shape.width)
    and errors.size == @length(0)
    and every depth in 0..errors.size { errors[depth] == @xor_across(stripe, @shape.width, depth) }
}

spec fn is_zero(errors: [u8]) -> Bool {
  every depth in 0..errors.size { errors[depth] == 0 }
}

spec fn Columns.clears(self, before: [u8], after: [u8], missing: [Cell]) -> Bool {
  after.size == before.size and every depth in 0..after.size {
    after[depth] == if @is_missing(missing, depth) { 0 } else { before[depth] }
  }
}

// The stripe with `errors` XORed into one column.
spec fn Columns.flipped(self, stripe: [u8], column: Int, errors: [u8]) -> [u8] {
  claim result.size == stripe.size

  top = @offset(column)
  range_list(0, stripe.size).map(at => {
    byte = stripe.get(at) else 0
    if top <= at < top + @length(column) { byte ^ (errors.get(at - top) else 0) } else { byte }
  })
}

proof fn flipping_twice_undoes(columns: Columns, stripe: [u8], column: Int, errors: [u8]) {
  claim columns.flipped(columns.flipped(stripe, column, errors), column, errors) == stripe
}

proof fn errors_are_the_change_in_parity(
  columns: Columns,
  stripe: [u8],
  parity: [u8],
  errors: [u8],
) {
  require errors.size == parity.size == columns.length(0), parity.size <= stripe.size
  require columns.has_parity(parity + stripe[parity.size..])
  require every depth in 0..errors.size { errors[depth] == parity[depth] ^ stripe[depth] }

  claim columns.has_errors(stripe, errors)

  sound = parity + stripe[parity.size..]
  prove every depth in 0..errors.size {
    errors[depth] == columns.xor_across(stripe, columns.shape.width, depth)
  } by {
    one_column_differs(columns, sound, stripe, 0, columns.shape.width, depth)
  }
}

// An error that's XORed into one column is used up.
proof fn errors_can_move(
  columns: Columns,
  stripe: [u8],
  errors: [u8],
  moved: [u8],
  left: [u8],
  column: Int,
) {
  require columns.has_errors(stripe, errors), left.size == errors.size
  require 0 <= column < columns.shape.width, columns.agree_outside(stripe, moved, column)
  require every depth in 0..errors.size {
    was = columns.byte(stripe, column, depth)
    now = columns.byte(moved, column, depth)
    (now == was and left[depth] == errors[depth])
      or (now == was ^ errors[depth] and left[depth] == 0)
  }

  claim columns.has_errors(moved, left)

  prove every depth in 0..errors.size {
    left[depth] == columns.xor_across(moved, columns.shape.width, depth)
  } by {
    one_column_differs(columns, stripe, moved, column, columns.shape.width, depth)
    xor_cancels(errors[depth], columns.byte(stripe, column, depth))
  }
}

// If only one column is wrong, the errors are just what's wrong with it.
proof fn errors_undo_one_column(
  columns: Columns,
  original: [u8],
  stripe: [u8],
  errors: [u8],
  column: Int,
) {
  require columns.has_parity(original), columns.has_errors(stripe, errors)
  require 0 <= column < columns.shape.width, columns.agree_outside(original, stripe, column)

  claim every depth in 0..errors.size {
    errors[depth] == columns.byte(original, column, depth) ^ columns.byte(stripe, column, depth)
  } by {
    one_column_differs(columns, original, stripe, column, columns.shape.width, depth)
  }

  claim columns.flipped(stripe, column, errors) == original by {
    top = columns.offset(column)
    prove every at in 0..stripe.size {
      columns.flipped(stripe, column, errors)[at] == original[at]
    } by {
      if top <= at < top + columns.length(column) {
        one_column_differs(columns, original, stripe, column, columns.shape.width, at - top)
        prove errors[at - top] == original[at] ^ stripe[at]
      }
    }
  }
}

proof fn reported_errors_are_used_up(
  columns: Columns,
  original: [u8],
  found: [u8],
  errors: [u8],
  left: [u8],
  missing: [Cell],
  column: Int,
) {
  require columns.has_parity(original), columns.has_errors(found, errors)
  require 0 <= column < columns.shape.width, columns.agree_outside(original, found, column)
  require columns.is_reported(original, found, missing, column)
  require columns.clears(errors, left, missing)

  claim is_zero(left)

  errors_undo_one_column(columns, original, found, errors, column)
}

// With the errors flipped in one column, and in the parity below its end, none are left.
proof fn parity_takes_the_rest(
  columns: Columns,
  stripe: [u8],
  errors: [u8],
  column: Int,
  mended: [u8],
) {
  spec guess = columns.flipped(stripe, column, errors)
  spec width = columns.shape.width

  require columns.has_errors(stripe, errors), 0 <= column < width, mended.size == stripe.size
  require every at in 0..stripe.size {
    mended[at]
      == if columns.length(column) <= at < errors.size { guess[at] ^ errors[at] } else { guess[at] }
  }

  claim columns.has_parity(mended)

  columns_are_in_order(columns, column, width)
  prove every depth in 0..errors.size { columns.xor_across(mended, width, depth) == 0 } by {
    one_column_differs(columns, stripe, guess, column, width, depth)
    one_column_differs(columns, guess, mended, 0, width, depth)
    prove columns.byte(guess, 0, depth) == guess[depth]
    prove columns.byte(mended, 0, depth) == mended[depth]
    xor_cancels(errors[depth], guess[depth])
    if depth < columns.length(column) {
      xor_cancels(errors[depth], columns.byte(stripe, column, depth))
      prove columns.xor_across(guess, width, depth) == 0
      prove mended[depth] == guess[depth]
    } else {
      prove columns.xor_across(guess, width, depth) == errors[depth]
      prove mended[depth] == guess[depth] ^ errors[depth]
    }
  }
}

// Stripes whose columns are the same from `first` to `last`, except perhaps one, have the same
// bytes there.
pub proof fn columns_make_up_the_stripe(
  columns: Columns,
  a: [u8],
  b: [u8],
  first: Int,
  last: Int,
  odd: Int,
) {
  require 0 <= first <= last, a.size == b.size
  require every column in first..last { column == odd or columns.is_same_column(a, b, column) }

  claim every at in columns.offset(first)..columns.offset(last) {
    (odd >= 0 and columns.offset(odd) <= at < columns.offset(odd) + columns.length(odd))
      or a.get(at) == b.get(at)
  }

  if first < last {
    columns_make_up_the_stripe(columns, a, b, first, last - 1, odd)
  }
}

pub spec fn Columns.is_same_column(self, a: [u8], b: [u8], column: Int) -> Bool {
  opaque
  every depth in 0..@length(column) { @byte(a, column, depth) == @byte(b, column, depth) }
}

pub proof fn other_columns_are_the_same(columns: Columns, a: [u8], b: [u8], odd: Int, column: Int) {
  require odd >= 0, column >= 0, column != odd, columns.agree_outside(a, b, odd)

  claim columns.is_same_column(a, b, column)
}
