// A file is a list of pieces, each of which is part or all of one stripe's record. A write into the
// middle of a file trims the pieces that it covers, so it never has to read them.
import ./array { Pointer }
import ./layout { RecordSize }

// The file's bytes from `offset` on are the record's bytes from `skip` on.
pub data Piece { offset: Size, skip: Size, size: RecordSize, pointer: Pointer }

pub fn Piece.end(self) -> Size { @offset + @size }

// The part of the piece that's between two offsets in the file, which have to overlap it.
pub fn Piece.clip(self, from: Size, to: Size) -> Piece {
  offset = max(from, @offset)
  Piece {
    offset,
    skip: @skip + offset - @offset,
    size: min(to, @end()) - offset,
    pointer: @pointer,
  }
}

// The pieces are in order, with no gaps.
pub data File { pieces: List<Piece> = [] }

pub fn File.size(self) -> Size { @pieces.last()?.end() else 0 }

// The positions of the first piece that overlaps the range, and of the one after the last.
fn File.overlapping(self, from: Size, to: Size) -> (Int, Int) {
  require from < to

  first = @pieces.partition_point(piece => piece.end() <= from)
  (first, @pieces.partition_point(piece => piece.offset < to))
}

// The pieces that hold a range of the file, clipped to it.
pub fn File.between(self, from: Size, to: Size) -> List<Piece> {
  if to <= from { return [] }
  (first, last) = @overlapping(from, to)
  @pieces[first..last].map(piece => piece.clip(from, to))
}

// Puts `pieces` in place of a range, and returns what was there.
pub fn File.splice(edit self, from: Size, to: Size, pieces: [Piece]) -> List<Piece> {
  if to <= from { return [] }
  dropped = @between(from, to)
  (first, last) = @overlapping(from, to)
  var kept = List<Piece>()
  if first < last and @pieces[first].offset < from { kept.push(@pieces[first].clip(0, from)) }
  kept.extend(pieces)
  if first < last and @pieces[last - 1].end() > to {
    kept.push(@pieces[last - 1].clip(to, @size()))
  }

  @pieces.replace_range(first, last, kept)
  dropped
}

// A stripe, and how many bytes of its record are still part of the file.
pub data LiveStripe { pointer: Pointer, live_bytes: Size }

pub spec fn File.points_to(self, pointer: Pointer) -> Bool {
  any piece in @pieces { piece.pointer == pointer }
}

// Each stripe that the file uses, once, in order of address.
pub fn File.stripes(self) -> List<LiveStripe> {
  claim every stripe in result { @points_to(stripe.pointer) }
  claim every piece in @pieces {
    any stripe in result { stripe.pointer == piece.pointer }
  }

  var stripes = List<LiveStripe>()
  in_order = @pieces.sorted_by(piece => piece.pointer.start)
  for done, piece in in_order {
    invariant every stripe in stripes { @points_to(stripe.pointer) }
    invariant every earlier in in_order[..done] {
      any stripe in stripes { stripe.pointer == earlier.pointer }
    }

    if edit stripes.last() is some(stripe) and stripe.pointer == piece.pointer {
      stripe.live_bytes += piece.size
    } else {
      stripes.push(LiveStripe { pointer: piece.pointer, live_bytes: piece.size })
    }
  }

  stripes
}
