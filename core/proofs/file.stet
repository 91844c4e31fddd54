// Lemmas about cutting and joining pieces.
part of file

pub proof fn pieces_are_in_order(pieces: [Piece], offset: Int) {
  require run_from(pieces, offset)

  claim every at in 0..pieces.size { offset <= pieces[at].offset }
  claim every right in 0..pieces.size {
    every left in 0..right {
      pieces[left].offset + pieces[left].size <= pieces[right].offset
    }
  }
}

// The pieces from `first` to `last` are those that overlap the range.
spec fn overlap(pieces: [Piece], from: Int, to: Int, first: Int, last: Int) -> Bool {
  0 <= first <= last <= pieces.size and every at, piece in pieces {
    (at < first) == (piece.offset + piece.size <= from) and (at < last) == (piece.offset < to)
  }
}

proof fn the_edges_decide(pieces: [Piece], from: Int, to: Int, first: Int, last: Int) {
  require run_from(pieces, 0), from < to, 0 <= first <= pieces.size, 0 <= last <= pieces.size
  require first == 0 or pieces[first - 1].offset + pieces[first - 1].size <= from
  require first == pieces.size or pieces[first].offset + pieces[first].size > from
  require last == 0 or pieces[last - 1].offset < to
  require last == pieces.size or pieces[last].offset >= to

  claim overlap(pieces, from, to, first, last)

  pieces_are_in_order(pieces, 0)
}

// Which of the first `count` pieces has an offset.
spec fn place_of(pieces: [Piece], count: Int, offset: Int) -> Int {
  require 0 <= count <= pieces.size

  claim if run_from(pieces, 0) and 0 <= offset < end_of(pieces, count, 0) {
    0 <= result < count and pieces[result].has(offset)
  }

  if count == 0 or pieces[count - 1].offset <= offset {
    count - 1
  } else {
    place_of(pieces, count - 1, offset)
  }
}

spec fn is_clipped(part: Piece, whole: Piece, from: Int, to: Int) -> Bool {
  part.is_within(whole)
    and part.offset == max(from, whole.offset)
    and part.offset + part.size == min(to, whole.offset + whole.size)
}

// What's kept of the first and the last of the overlapping pieces.
spec fn are_ends(
  pieces: [Piece],
  from: Int,
  to: Int,
  first: Int,
  last: Int,
  head: [Piece],
  tail: [Piece],
) -> Bool {
  if not (0 <= first < last <= pieces.size) { return head.is_empty() and tail.is_empty() }
  end = end_of(pieces, last, 0)
  head.size == Int(pieces[first].offset < from)
    and tail.size == Int(end > to)
    and (head.is_empty() or is_clipped(head[0], pieces[first], 0, from))
    and (tail.is_empty() or is_clipped(tail[0], pieces[last - 1], to, end))
}

proof fn splicing_leaves_no_gap(
  file: [Piece],
  from: Int,
  to: Int,
  first: Int,
  last: Int,
  head: [Piece],
  pieces: [Piece],
  tail: [Piece],
) {
  require from >= 0, from < to, fits(file, from, to, pieces), overlap(file, from, to, first, last)
  require are_ends(file, from, to, first, last, head, tail)

  claim run_from(file[..first] + head + pieces + tail + file[last..], 0)
  claim is_spliced(file[..first] + head + pieces + tail + file[last..], file, from, to, pieces)
}

proof fn clipping_loses_nothing(
  file: [Piece],
  from: Int,
  to: Int,
  first: Int,
  last: Int,
  head: [Piece],
  dropped: [Piece],
  tail: [Piece],
  stripe: Pointer?,
) {
  require from < to, run_from(file, 0), overlap(file, from, to, first, last)
  require are_ends(file, from, to, first, last, head, tail), dropped.size == last - first
  require every at in 0..dropped.size { is_clipped(dropped[at], file[first + at], from, to) }

  claim bytes_in(head, stripe) + bytes_in(dropped, stripe) + bytes_in(tail, stripe)
    == bytes_in(file[first..last], stripe)
}
