// Finds the bytes that several live files share, so that the space report can count each once.
//
// Only a restore makes files share a stripe, and only one that the history has. So a stripe isn't
// watched until the history keeps it, and a pool that never had a snapshot watches none.
import ./file { Piece }

pub type Overlaps {
  // The bytes that the live files have, less the distinct ones.
  pub readonly excess: Int = 0,
  // By address, each watched stripe that a live file uses.
  covers: Map<Size, Cover> = Map(),
}

pub fn Overlaps.new() -> Overlaps { Overlaps {} }

pub spec fn Overlaps.is_idle(self) -> Bool { @excess == 0 and @covers.is_empty() }

// Starts to watch these live pieces' stripes. For one that's new to it, they have to be all the
// live pieces that it has.
pub fn Overlaps.watch(edit self, pieces: [Piece]) {
  claim if pieces.is_empty() { identical(self, old self) }

  if pieces.is_empty() { return }
  @add(pieces.filter(piece => not @covers.has(piece.pointer.start)))
}

// Notes new live pieces of stripes that are watched, or that no live file uses.
pub fn Overlaps.add(edit self, pieces: [Piece]) {
  claim if pieces.is_empty() { identical(self, old self) }

  for piece in pieces {
    edit cover = @covers.get_or_insert_by(piece.pointer.start, () => Cover {})
    @excess += cover.count(piece, 1)
  }
}

pub fn Overlaps.drop(edit self, pieces: [Piece]) {
  claim if (old self).is_idle() { @is_idle() }

  // From the end, a file that's in many pieces leaves no spans to shift.
  for piece in reverse pieces {
    edit cover = @covers.get(piece.pointer.start) else continue
    @excess += cover.count(piece, -1)
    if cover.spans.size == 1 { _ = @covers.swap_remove(piece.pointer.start) }
  }
}

// The number of live files that use each byte of a record, from `start` to the next span's.
data Span { start: Size, users: Size }

// Neighbors have different numbers of users, and the last span has none.
type Cover { spans: List<Span> = [Span { start: 0, users: 0 }] }

// Adds a user to each of a piece's bytes, or takes one away. Returns the change in the excess.
fn Cover.count(edit self, piece: Piece, step: Int) -> Int {
  first = @split(piece.skip)
  last = @split(piece.skip + piece.size)
  var change = 0
  for at in first..last {
    was = @spans[at].users
    @spans[at].users += step
    if min(was, was + step) > 0 { change += step * (@spans[at + 1].start - @spans[at].start) }
  }

  for at in [last, first] {
    if at > 0 and @spans[at - 1].users == @spans[at].users { _ = @spans.remove(at) }
  }

  change
}

// Makes a span begin at an offset, and returns its position.
fn Cover.split(edit self, start: Size) -> Size {
  after = @spans.partition_point(span => span.start <= start)
  if @spans[after - 1].start == start { return after - 1 }
  @spans.insert(after, Span { start, users: @spans[after - 1].users })
  after
}
