// Terms for claims: what it means for a file to be stored.
part of contents

// The disks that are online have a sound stripe, in which the piece finds its part of `contents`.
pub spec fn has_piece(geometry: Geometry, disks: [State], piece: Piece, contents: [u8]) -> Bool {
  opaque
  site = site_of(geometry, piece.pointer.start, piece.pointer.size)
  any stripe: List<u8> {
    site.columns.is_sound(stripe, piece.pointer.checksum)
      and site.is_kept(stripe, disks)
      and is_found_in(site.columns.data_of(stripe), piece, contents)
  }
}

pub spec fn is_found_in(record: [u8], piece: Piece, contents: [u8]) -> Bool {
  every at in piece.offset..piece.offset + piece.size {
    record.get(piece.skip + at - piece.offset) == contents.get(at)
  }
}

// The disks that are online have these contents, where the file says.
pub spec fn has_file(geometry: Geometry, disks: [State], file: File, contents: [u8]) -> Bool {
  run_from(file.pieces, 0)
    and end_of(file.pieces, file.pieces.size, 0) == contents.size
    and every piece in file.pieces { has_piece(geometry, disks, piece, contents) }
}

pub spec fn stores(array: Array, files: Catalog, name: Str, contents: [u8]) -> Bool {
  files.files.get(name) is some(found)
    and has_file(array.geometry, states(array.members), found, contents)
}

pub spec fn stores_in(
  array: Array,
  files: Catalog,
  snapshot: Str,
  name: Text,
  contents: [u8],
) -> Bool {
  files.shown(snapshot, name) is some(found)
    and has_file(array.geometry, states(array.members), found, contents)
}

// A file would have these contents, if the catalog had this change.
pub spec fn would_store(
  array: Array,
  files: Catalog,
  change: Change,
  name: Str,
  contents: [u8],
) -> Bool {
  if not change.names(name) { return stores(array, files, name, contents) }
  (every piece in change.pieces() {
    has_piece(array.geometry, states(array.members), piece, contents)
  })
    and match change {
      :put(_, pieces) => contents.size == end_of(pieces, pieces.size, 0)
      :patch(_, at, pieces) => any was: List<u8> {
        end = end_of(pieces, pieces.size, at)
        stores(array, files, name, was)
          and contents.size == max(was.size, end)
          and agree_outside(contents, was, at, end)
      }
      :truncate(_, size) => any was: List<u8> {
        stores(array, files, name, was)
          and contents.size == size
          and agree_outside(contents, was, size, Size.largest())
      }
      :rename(from, to) => name == to and stores(array, files, from, contents)
      :remove(_) | :take_snapshot(_) | :delete_snapshot(_) => false
      :restore(versions) => versions.by_name.get(name)?.file is some(found)
        and has_file(array.geometry, states(array.members), found, contents)
    }
}

pub spec fn agree_outside(contents: [u8], was: [u8], from: Int, to: Int) -> Bool {
  every at in 0..contents.size { from <= at < to or contents.get(at) == was.get(at) }
}

// The pieces are on the disks, as they would be for any contents that have these bytes at an
// offset.
pub spec fn have_written(array: Array, pieces: [Piece], offset: Int, bytes: [u8]) -> Bool {
  every contents: List<u8> {
    if appears_at(contents, bytes, offset) {
      every piece in pieces {
        has_piece(array.geometry, states(array.members), piece, contents)
      }
    }
  }
}

// `into` has these pieces' bytes right.
spec fn is_filled(into: [u8], offset: Int, pieces: [Piece], contents: [u8]) -> Bool {
  every at in 0..into.size {
    if any piece in pieces { piece.has(offset + at) } {
      some(into[at]) == contents.get(offset + at)
    }
  }
}

spec fn is_copied(record: [u8], pieces: [Piece], offset: Int, into: [u8], before: [u8]) -> Bool {
  into.size == before.size and every at in 0..into.size {
    (into[at] == before[at] and every piece in pieces { not piece.has(offset + at) })
      or any piece in pieces {
        piece.has(offset + at)
          and record.get(piece.skip + offset + at - piece.offset) == some(into[at])
      }
  }
}
