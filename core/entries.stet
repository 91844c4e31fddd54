// The saved format of the catalog, which is a series of entries that build it from nothing. Each is
// a byte for its kind, and then its fields in order. A name or a list follows its 64-bit length.
import cursor { Cursor }
import ./change { Change }
import ./encoding { Malformed, decode_pointer, decode_size, encode_pointer, pointer_size }
import ./file { File, Piece, end_of, run_from }
import ./history { Snapshot, Version, Versions }
import ./layout { RecordSize }

// A checkpoint puts each live file, and then has each snapshot with its versions.
pub type Entry = change(Change) | saved_snapshot(Snapshot)

pub const piece_size = 8 + pointer_size
pub const entry_overhead = 1 + 8 + 8  // The kind, and the lengths of the name and the pieces.

// The bytes of an entry that puts a file, or that removes it if there's none.
pub fn entry_size(name: Str, file: read File?) -> Size {
  found = file else return 1 + 8 + name.size
  entry_overhead + name.size + found.pieces.size * piece_size
}

table Kind {
  put
  patch
  truncate
  rename
  remove
  take_snapshot
  delete_snapshot
  restore
  saved_snapshot  // Only a checkpoint has these.
}

pub fn encode(change: Change) -> List<u8> {
  var out = List<u8>()
  match change {
    :put(name, pieces) => encode_put(edit out, name, pieces)
    :patch(name, at, pieces) => {
      encode_head(edit out, :patch, name)
      out.put_le64(u64(at))
      encode_pieces(edit out, pieces)
    }
    :truncate(name, size) => {
      encode_head(edit out, :truncate, name)
      out.put_le64(u64(size))
    }
    :rename(from, to) => {
      encode_head(edit out, :rename, from)
      encode_name(edit out, to)
    }
    :remove(name) => encode_head(edit out, :remove, name)
    :take_snapshot(name) => encode_head(edit out, :take_snapshot, name)
    :delete_snapshot(name) => encode_head(edit out, :delete_snapshot, name)
    :restore(versions) => {
      encode_head(edit out, :restore, "")
      encode_versions(edit out, versions)
    }
  }

  out
}

// The size of its encoding.
pub fn size_of(change: Change) -> Size {
  match change {
    :put(name, pieces) => entry_overhead + name.size + pieces.size * piece_size
    :patch(name, _, pieces) => entry_overhead + name.size + 8 + pieces.size * piece_size
    :truncate(name, _) => entry_size(name, none) + 8
    :rename(from, to) => entry_size(from, none) + 8 + to.size
    :remove(name) | :take_snapshot(name) | :delete_snapshot(name) => entry_size(name, none)
    :restore(versions) => entry_size("", none) + 8 + versions.size
  }
}

pub fn encode_put(edit out: List<u8>, name: Str, pieces: [Piece]) {
  encode_head(edit out, :put, name)
  encode_pieces(edit out, pieces)
}

pub fn encode_snapshot(edit out: List<u8>, snapshot: Snapshot) {
  encode_head(edit out, :saved_snapshot, snapshot.name)
  encode_versions(edit out, snapshot.earlier)
}

// A version takes just the room that it would as a live file, so that a removal needs none.
fn encode_versions(edit out: List<u8>, versions: Versions) {
  out.put_le64(u64(versions.by_name.size))
  for (name, version) in versions.by_name.pairs() {
    if version.file is some(file) {
      encode_put(edit out, name, file.pieces)
    } else {
      encode_head(edit out, :remove, name)
    }
  }
}

fn encode_head(edit out: List<u8>, kind: Kind, name: Str) {
  out.push(u8(Int(kind)))
  encode_name(edit out, name)
}

fn encode_name(edit out: List<u8>, name: Str) {
  out.put_le64(u64(name.size))
  out.extend(name)
}

// Offsets are left out, since each piece begins where the last one ended.
fn encode_pieces(edit out: List<u8>, pieces: [Piece]) {
  out.put_le64(u64(pieces.size))
  for piece in pieces {
    out.put_le32(u32(piece.skip))
    out.put_le32(u32(piece.size))
    encode_pointer(edit out, piece.pointer)
  }
}

pub fn decode(edit input: Cursor) -> Entry {
  claim if succeeds and result is :change(change) { change.has_no_gap() }

  kind = decode_kind(edit input)
  name = decode_name(edit input)
  change: Change = match kind {
    :put => :put(name, decode_pieces(edit input, 0))
    :patch => {
      at = decode_size(edit input)
      :patch(name, at, decode_pieces(edit input, at))
    }
    :truncate => :truncate(name, decode_size(edit input))
    :rename => :rename(name, decode_name(edit input))
    :remove => :remove(name)
    :take_snapshot => :take_snapshot(name)
    :delete_snapshot => :delete_snapshot(name)
    :restore => :restore(decode_versions(edit input))
    :saved_snapshot =>
      return :saved_snapshot(Snapshot { name, earlier: decode_versions(edit input) })
  }

  :change(change)
}

fn decode_kind(edit input: Cursor) -> Kind { Kind.all.get(input.u8()) else fail Malformed {} }

fn decode_versions(edit input: Cursor) -> Versions {
  var versions = Versions.new()
  for _ in 0..decode_size(edit input) {
    kind = decode_kind(edit input)
    name = decode_name(edit input)
    match kind {
      :put => versions.put(name, Version { file: File { pieces: decode_pieces(edit input, 0) } })
      :remove => versions.put(name, Version { file: none })
      else => fail Malformed {}
    }
  }

  versions
}

fn decode_name(edit input: Cursor) -> Text {
  input.bytes(decode_size(edit input)).utf8() else fail Malformed {}
}

fn decode_pieces(edit input: Cursor, from: Size) -> List<Piece> {
  claim if succeeds { run_from(result, from) }

  var pieces = List<Piece>(), offset = from
  for _ in 0..decode_size(edit input) {
    invariant run_from(pieces, from) and offset == end_of(pieces, pieces.size, from)

    skip = Int(input.le32())
    size = RecordSize.of(input.le32()) else fail Malformed {}
    pointer = decode_pointer(edit input) else fail Malformed {}
    if skip + size > pointer.size { fail Malformed {} }
    pieces.push(Piece { offset, skip, size, pointer })
    offset = Size.of(offset + size) else fail Malformed {}
  }

  pieces
}
