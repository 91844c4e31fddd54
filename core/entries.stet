// The saved format of the catalog, which is a series of entries that build it from nothing. Each is
// a byte for its kind, and then its fields in order. A name or a list follows its 64-bit length.
import cursor { Cursor }
import ./change { Change }
import ./encoding { Malformed, decode_pointer, decode_size, encode_pointer, pointer_size }
import ./file { File, Piece, end_of, run_from }
import ./history { Snapshot, Version, Versions }
import ./layout { RecordSize }

// A checkpoint puts each live file, and then has each snapshot with its versions.
pub type Entry = change(Change) | saved_snapshot(Snapshot)

table Kind {
  put
  patch
  truncate
  rename
  remove
  take_snapshot
  delete_snapshot
  restore
  saved_snapshot  // Only a checkpoint has these.
}

// Every entry's head is its kind and a name. A restore's names are in its versions, so it has this.
const no_name = ""

// Room is worked out from these sizes, so each has to agree with its encoder below. Every change
// adds up the snapshots', which is why those parts are plain Ints and need no check of their range.
const number_size = 8  // A length, a count or an offset.
pub const piece_size = 4 + 4 + pointer_size

fn name_size(name: Str) -> Int { number_size + name.size }
fn head_size(name: Str) -> Int { 1 + name_size(name) }
fn pieces_size(pieces: [Piece]) -> Int { number_size + pieces.size * piece_size }
fn versions_size(versions: Versions) -> Int { number_size + versions.size }

pub fn put_size(name: Str, pieces: [Piece]) -> Size { head_size(name) + pieces_size(pieces) }

// A version which says that a snapshot has no file of this name.
pub fn absence_size(name: Str) -> Size { head_size(name) }

pub fn version_size(name: Str, file: read File?) -> Size {
  if file is some(found) { put_size(name, found.pieces) } else { absence_size(name) }
}

pub fn snapshot_size(snapshot: Snapshot) -> Int {
  head_size(snapshot.name) + versions_size(snapshot.earlier)
}

pub fn size_of(change: Change) -> Size {
  match change {
    :put(name, pieces) => put_size(name, pieces)
    :patch(name, _, pieces) => head_size(name) + number_size + pieces_size(pieces)
    :truncate(name, _) => head_size(name) + number_size
    :rename(from, to) => head_size(from) + name_size(to)
    :remove(name) | :take_snapshot(name) | :delete_snapshot(name) => head_size(name)
    :restore(versions) => head_size(no_name) + versions_size(versions)
  }
}

pub fn encode(change: Change) -> List<u8> {
  var out = List<u8>()
  match change {
    :put(name, pieces) => encode_put(edit out, name, pieces)
    :patch(name, at, pieces) => {
      encode_head(edit out, :patch, name)
      out.put_le64(u64(at))
      encode_pieces(edit out, pieces)
    }
    :truncate(name, size) => {
      encode_head(edit out, :truncate, name)
      out.put_le64(u64(size))
    }
    :rename(from, to) => {
      encode_head(edit out, :rename, from)
      encode_name(edit out, to)
    }
    :remove(name) => encode_head(edit out, :remove, name)
    :take_snapshot(name) => encode_head(edit out, :take_snapshot, name)
    :delete_snapshot(name) => encode_head(edit out, :delete_snapshot, name)
    :restore(versions) => {
      encode_head(edit out, :restore, no_name)
      encode_versions(edit out, versions)
    }
  }

  out
}

pub fn encode_put(edit out: List<u8>, name: Str, pieces: [Piece]) {
  encode_head(edit out, :put, name)
  encode_pieces(edit out, pieces)
}

pub fn encode_snapshot(edit out: List<u8>, snapshot: Snapshot) {
  encode_head(edit out, :saved_snapshot, snapshot.name)
  encode_versions(edit out, snapshot.earlier)
}

// A version takes just the room that it would as a live file, so that a removal needs none.
fn encode_versions(edit out: List<u8>, versions: Versions) {
  out.put_le64(u64(versions.by_name.size))
  for (name, version) in versions.by_name.pairs() {
    if version.file is some(file) {
      encode_put(edit out, name, file.pieces)
    } else {
      encode_head(edit out, :remove, name)
    }
  }
}

fn encode_head(edit out: List<u8>, kind: Kind, name: Str) {
  out.push(u8(Int(kind)))
  encode_name(edit out, name)
}

fn encode_name(edit out: List<u8>, name: Str) {
  out.put_le64(u64(name.size))
  out.extend(name)
}

// Offsets are left out, since each piece begins where the last one ended.
fn encode_pieces(edit out: List<u8>, pieces: [Piece]) {
  out.put_le64(u64(pieces.size))
  for piece in pieces {
    out.put_le32(u32(piece.skip))
    out.put_le32(u32(piece.size))
    encode_pointer(edit out, piece.pointer)
  }
}

pub fn decode(edit input: Cursor) -> Entry {
  claim if succeeds and result is :change(change) { change.has_no_gap() }

  kind = decode_kind(edit input)
  name = decode_name(edit input)
  change: Change = match kind {
    :put => :put(name, decode_pieces(edit input, 0))
    :patch => {
      at = decode_size(edit input)
      :patch(name, at, decode_pieces(edit input, at))
    }
    :truncate => :truncate(name, decode_size(edit input))
    :rename => :rename(name, decode_name(edit input))
    :remove => :remove(name)
    :take_snapshot => :take_snapshot(name)
    :delete_snapshot => :delete_snapshot(name)
    :restore => :restore(decode_versions(edit input))
    :saved_snapshot =>
      return :saved_snapshot(Snapshot { name, earlier: decode_versions(edit input) })
  }

  :change(change)
}

fn decode_kind(edit input: Cursor) -> Kind { Kind.all.get(input.u8()) else fail Malformed {} }

fn decode_versions(edit input: Cursor) -> Versions {
  var versions = Versions.new()
  for _ in 0..decode_size(edit input) {
    kind = decode_kind(edit input)
    name = decode_name(edit input)
    match kind {
      :put => versions.put(name, Version { file: File { pieces: decode_pieces(edit input, 0) } })
      :remove => versions.put(name, Version { file: none })
      else => fail Malformed {}
    }
  }

  versions
}

fn decode_name(edit input: Cursor) -> Text {
  input.bytes(decode_size(edit input)).utf8() else fail Malformed {}
}

fn decode_pieces(edit input: Cursor, from: Size) -> List<Piece> {
  claim if succeeds { run_from(result, from) }

  var pieces = List<Piece>(), offset = from
  for _ in 0..decode_size(edit input) {
    invariant run_from(pieces, from) and offset == end_of(pieces, pieces.size, from)

    skip = Int(input.le32())
    size = RecordSize.of(input.le32()) else fail Malformed {}
    pointer = decode_pointer(edit input) else fail Malformed {}
    if skip + size > pointer.size { fail Malformed {} }
    pieces.push(Piece { offset, skip, size, pointer })
    offset = Size.of(offset + size) else fail Malformed {}
  }

  pieces
}
