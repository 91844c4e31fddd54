// A file is a list of pieces, each of which is part or all of one stripe's record. A write into the
// middle of a file trims the pieces that it covers, so it never has to read them.
part proofs/file

import ./array { Pointer }
import ./layout { RecordSize }

// The file's bytes from `offset` on are the record's bytes from `skip` on.
pub data Piece { offset: Size, skip: Size, size: RecordSize, pointer: Pointer }

pub fn Piece.end(self) -> Size { @offset + @size }

// The bytes that these pieces have in one stripe, or in all if `stripe` is none.
pub spec fn bytes_in(pieces: [Piece], stripe: Pointer?) -> Int {
  claim result >= 0

  pieces.sum(piece => piece.bytes_in(stripe))
}

pub spec fn Piece.bytes_in(self, stripe: Pointer?) -> Int {
  if stripe is none or stripe == some(@pointer) { @size } else { 0 }
}

pub spec fn Piece.has(self, offset: Int) -> Bool { @offset <= offset < @offset + @size }

// The piece is part of another, and finds each of its bytes in the same place.
pub spec fn Piece.is_within(self, whole: Piece) -> Bool {
  @pointer == whole.pointer
    and @offset - @skip == whole.offset - whole.skip
    and whole.offset <= @offset
    and @offset + @size <= whole.offset + whole.size
}

// The pieces follow each other from an offset, with no gaps.
pub spec fn run_from(pieces: [Piece], offset: Int) -> Bool {
  opaque
  every at in 0..pieces.size { pieces[at].offset == end_of(pieces, at, offset) }
}

// Where the first `count` pieces end, if they begin at an offset.
pub spec fn end_of(pieces: [Piece], count: Int, offset: Int) -> Int {
  if 0 < count <= pieces.size { pieces[count - 1].offset + pieces[count - 1].size } else { offset }
}

// The part of the piece that's between two offsets in the file, which have to overlap it.
pub fn Piece.clip(self, from: Size, to: Size) -> Piece {
  offset = max(from, @offset)
  Piece {
    offset,
    skip: @skip + offset - @offset,
    size: min(to, @end()) - offset,
    pointer: @pointer,
  }
}

// The pieces are in order, with no gaps.
pub data File { pieces: List<Piece> = [] }

pub fn File.size(self) -> Size {
  claim result == end_of(@pieces, @pieces.size, 0)
  claim if run_from(@pieces, 0) { result == bytes_in(@pieces, none) }

  @pieces.last()?.end() else 0
}

// The positions of the first piece that overlaps the range, and of the one after the last.
fn File.overlapping(self, from: Size, to: Size) -> (Int, Int) {
  require from < to

  claim 0 <= result.0 <= @pieces.size and 0 <= result.1 <= @pieces.size
  claim if run_from(@pieces, 0) { overlap(@pieces, from, to, result.0, result.1) }

  first = @pieces.partition_point(piece => piece.end() <= from)
  last = @pieces.partition_point(piece => piece.offset < to)
  proof if run_from(@pieces, 0) { the_edges_decide(@pieces, from, to, first, last) }
  (first, last)
}

// The pieces that hold a range of the file, clipped to it.
pub fn File.between(self, from: Size, to: Size) -> List<Piece> {
  claim every part in result {
    any whole in @pieces { part.is_within(whole) }
  }

  claim if run_from(@pieces, 0) and to <= end_of(@pieces, @pieces.size, 0) {
    every offset in from..to {
      any part in result { part.has(offset) }
    }
  }

  if to <= from { return [] }
  (first, last) = @overlapping(from, to)
  parts = clip_all(@pieces[first..last], from, to)
  prove every at in 0..parts.size { parts[at].is_within(@pieces[first + at]) }
  proof if run_from(@pieces, 0) and to <= end_of(@pieces, @pieces.size, 0) {
    prove every offset in from..to {
      any part in parts { part.has(offset) }
    } by {
      at = place_of(@pieces, @pieces.size, offset)
      prove first <= at < last and parts[at - first].has(offset)
    }
  }

  parts
}

fn clip_all(pieces: [Piece], from: Size, to: Size) -> List<Piece> {
  claim result.size == pieces.size
  claim every at in 0..pieces.size { is_clipped(result[at], pieces[at], from, to) }

  pieces.map(piece => piece.clip(from, to))
}

// Puts `pieces` in place of a range, and returns what was there.
pub fn File.splice(edit self, from: Size, to: Size, pieces: [Piece]) -> List<Piece> {
  // The file still has no gaps, and no byte of any stripe is lost or counted twice.
  claim if fits(old @pieces, from, to, pieces) {
    run_from(@pieces, 0) and every stripe: Pointer? {
      bytes_in(@pieces, stripe) + bytes_in(result, stripe)
        == bytes_in(old @pieces, stripe) + bytes_in(pieces, stripe)
    }
  }

  claim if fits(old @pieces, from, to, pieces) {
    is_spliced(@pieces, old @pieces, from, to, pieces)
  }

  if to <= from {
    proof if run_from(pieces, from) { pieces_are_in_order(pieces, from) }
    return []
  }

  (first, last) = @overlapping(from, to)
  dropped = clip_all(@pieces[first..last], from, to)
  var kept = List<Piece>()
  if first < last and @pieces[first].offset < from { kept.push(@pieces[first].clip(0, from)) }
  spec head = kept
  kept.extend(pieces)
  if first < last and @pieces[last - 1].end() > to {
    kept.push(@pieces[last - 1].clip(to, @pieces[last - 1].end()))
  }

  spec tail = kept[head.size + pieces.size..]
  proof if fits(@pieces, from, to, pieces) {
    splicing_leaves_no_gap(@pieces, from, to, first, last, head, pieces, tail)
    prove every stripe: Pointer? {
      bytes_in(head, stripe) + bytes_in(dropped, stripe) + bytes_in(tail, stripe)
        == bytes_in(@pieces[first..last], stripe)
    } by {
      clipping_loses_nothing(@pieces, from, to, first, last, head, dropped, tail, stripe)
    }
  }

  @pieces.replace_range(first, last, kept)
  prove @pieces == (old @pieces)[..first] + head + pieces + tail + (old @pieces)[last..]
  prove old @pieces == (old @pieces)[..first] + (old @pieces)[first..last] + (old @pieces)[last..]
  dropped
}

// The file has the new pieces, and outside of the range it has what it had before.
pub spec fn is_spliced(
  file: [Piece],
  before: [Piece],
  from: Int,
  to: Int,
  pieces: [Piece],
) -> Bool {
  opaque
  size = end_of(before, before.size, 0)
  end_of(file, file.size, 0) == (if to < size { size } else { end_of(pieces, pieces.size, from) })
    and every piece in file {
      pieces.has(piece)
        or (max(piece.offset, from) >= min(piece.offset + piece.size, to)
          and any whole in before { piece.is_within(whole) })
    }
}

// The new pieces fill the range, unless there are none and it reaches the file's end.
pub spec fn fits(file: [Piece], from: Int, to: Int, pieces: [Piece]) -> Bool {
  size = end_of(file, file.size, 0)
  run_from(file, 0)
    and run_from(pieces, from)
    and from <= size
    and (to == end_of(pieces, pieces.size, from) or (pieces.is_empty() and to >= size))
}

// A stripe, and how many bytes one or more files have in it. They may be live or a snapshot's.
pub data UsedStripe { pointer: Pointer, used_bytes: Size } where used_bytes > 0

pub spec fn used_in(stripes: [UsedStripe], which: Pointer?) -> Int {
  stripes.sum(stripe => if which is none or which == some(stripe.pointer) {
    stripe.used_bytes
  } else {
    0
  })
}

pub spec fn File.points_to(self, pointer: Pointer) -> Bool {
  any piece in @pieces { piece.pointer == pointer }
}

// Each stripe that the file uses, once, in order of address.
pub fn File.stripes(self) -> List<UsedStripe> {
  claim every stripe in result { @points_to(stripe.pointer) }
  claim every which: Pointer? { used_in(result, which) == bytes_in(@pieces, which) }
  claim every piece in @pieces {
    any stripe in result { stripe.pointer == piece.pointer }
  }

  // Most files are like this, and `open` and each walk ask it of them all.
  if @pieces is [only] { return [only.stripe()] }
  merged(stripes_of(@pieces))
}

fn Piece.stripe(self) -> UsedStripe { UsedStripe { pointer: @pointer, used_bytes: @size } }

// The stripe of each piece.
pub fn stripes_of(pieces: [Piece]) -> List<UsedStripe> {
  claim every which: Pointer? { used_in(result, which) == bytes_in(pieces, which) }

  pieces.map(piece => piece.stripe())
}

// Each of these stripes once, in order of address, with all the bytes that they have in it.
pub fn merged(take stripes: List<UsedStripe>) -> List<UsedStripe> {
  claim every which: Pointer? { used_in(result, which) == used_in(old stripes, which) }
  claim every stripe in result {
    any given in old stripes { given.pointer == stripe.pointer }
  }

  claim every given in old stripes {
    any stripe in result { stripe.pointer == given.pointer }
  }

  stripes.sort_by_int(stripe => stripe.pointer.start)
  var distinct = List<UsedStripe>()
  distinct.reserve(stripes.size)
  for done, stripe in stripes {
    invariant every which: Pointer? { used_in(distinct, which) == used_in(stripes[..done], which) }

    if edit distinct.last() is some(last) and last.pointer == stripe.pointer {
      last.used_bytes += stripe.used_bytes
    } else {
      distinct.push(stripe)
    }
  }

  distinct
}
