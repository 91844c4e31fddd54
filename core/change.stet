// The changes that can be made to the catalog. Each is one entry in the journal.
import ./array { Pointer }
import ./file { Piece, run_from }
import ./history { Versions }

pub type Change =
  | put(Text, List<Piece>)
  | patch(Text, Size, List<Piece>)
  | truncate(Text, Size)
  | rename(Text, Text)
  | remove(Text)
  | take_snapshot(Text)
  | delete_snapshot(Text)
  // Gives each of these names its version.
  | restore(Versions)

// Gives a write the pieces that hold its bytes.
pub fn Change.with_pieces(take self, take pieces: List<Piece>) -> Change {
  match take self {
    :put(name, _) => :put(name, pieces)
    :patch(name, at, _) => :patch(name, at, pieces)
    else => panic("only a write has pieces")
  }
}

// The live files that the change may alter.
pub fn Change.file_names(self) -> List<Text> {
  claim every name: Text { result.has(name) == @names(name) }

  match self {
    :put(name, _) | :patch(name, _, _) | :truncate(name, _) | :remove(name) => [name]
    :rename(from, to) => [from, to]
    :restore(versions) => versions.by_name.keys()
    :take_snapshot(_) | :delete_snapshot(_) => []
  }
}

pub spec fn Change.names(self, name: Str) -> Bool {
  match self {
    :put(own, _) | :patch(own, _, _) | :truncate(own, _) | :remove(own) => name == own
    :rename(from, to) => name == from or name == to
    :take_snapshot(_) | :delete_snapshot(_) => false
    :restore(versions) => versions.by_name.has(name)
  }
}

pub spec fn Change.pieces(self) -> [Piece] {
  if self is :put(_, pieces) | :patch(_, _, pieces) { pieces } else { [] }
}

pub spec fn Change.restores(self, stripe: Pointer?) -> Int {
  if self is :restore(versions) { versions.bytes_in(stripe) } else { 0 }
}

pub spec fn Change.has_no_gap(self) -> Bool {
  match self {
    :put(_, pieces) => run_from(pieces, 0)
    :patch(_, at, pieces) => run_from(pieces, at)
    :truncate(_, _)
      | :rename(_, _)
      | :remove(_)
      | :take_snapshot(_)
      | :delete_snapshot(_)
      | :restore(_) => true
  }
}

// What a change did to the pieces in use, apart from adding those that it wrote.
pub data Turnover {
  // The live files now have these, and no longer have those.
  restored: List<Piece> = [],
  dropped: List<Piece> = [],
  // The history now has these, and no longer has those.
  kept: List<Piece> = [],
  released: List<Piece> = [],
}
