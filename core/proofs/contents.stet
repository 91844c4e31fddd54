// Lemmas about what stays stored.
part of contents

proof fn a_part_is_there_too(
  geometry: Geometry,
  disks: [State],
  whole: Piece,
  part: Piece,
  contents: [u8],
) {
  claim if has_piece(geometry, disks, whole, contents) and part.is_within(whole) {
    has_piece(geometry, disks, part, contents)
  }
}

pub proof fn a_piece_stays(array: Array, before: Array, piece: Piece, contents: [u8]) {
  claim if array.geometry == before.geometry
      and array.still_has(before, piece.pointer)
      and has_piece(before.geometry, states(before.members), piece, contents) {
    has_piece(array.geometry, states(array.members), piece, contents)
  }
}

pub proof fn a_fresh_stripe_adds_a_piece(
  array: Array,
  before: Array,
  pieces: [Piece],
  piece: Piece,
  offset: Int,
  bytes: [u8],
) {
  spec site = array.site(piece.pointer)
  spec record = bytes[piece.offset - offset..piece.offset - offset + piece.size]

  require offset <= piece.offset, piece.offset + piece.size <= offset + bytes.size
  require piece.skip == 0, piece.size == piece.pointer.size, array.geometry == before.geometry
  require site.columns.is_sound(site.stripe_of(record), piece.pointer.checksum)
  require site.is_kept(site.stripe_of(record), states(array.members))
  require have_written(before, pieces, offset, bytes)
  require every earlier in pieces { array.still_has(before, earlier.pointer) }

  claim have_written(array, pieces + [piece], offset, bytes)

  prove record.is_prefix_of(site.columns.data_of(site.stripe_of(record)))
  prove every contents: List<u8> {
    if appears_at(contents, bytes, offset) {
      has_piece(array.geometry, states(array.members), piece, contents)
    }
  } by {
    prove is_found_in(site.columns.data_of(site.stripe_of(record)), piece, contents)
  }

  prove every contents: List<u8> {
    every earlier in pieces {
      if appears_at(contents, bytes, offset) {
        has_piece(array.geometry, states(array.members), earlier, contents)
      }
    }
  } by {
    a_piece_stays(array, before, earlier, contents)
  }
}

proof fn a_splice_stores(
  geometry: Geometry,
  disks: [State],
  now: File,
  before: File,
  contents: [u8],
  was: [u8],
  from: Int,
  to: Int,
  pieces: [Piece],
) {
  require run_from(now.pieces, 0), end_of(now.pieces, now.pieces.size, 0) == contents.size
  require is_spliced(now.pieces, before.pieces, from, to, pieces),
    has_file(geometry, disks, before, was)
  require agree_outside(contents, was, from, to)
  require every piece in pieces { has_piece(geometry, disks, piece, contents) }

  claim has_file(geometry, disks, now, contents)

  file.pieces_are_in_order(now.pieces, 0)
  prove every piece in now.pieces { has_piece(geometry, disks, piece, contents) } by {
    if not pieces.has(piece)
        and before.pieces.first_where(whole => piece.is_within(whole)) is some(whole) {
      a_part_is_there_too(geometry, disks, whole, piece, was)
      prove piece.offset + piece.size <= contents.size
      prove every at in piece.offset..piece.offset + piece.size { contents.get(at) == was.get(at) }
      only_its_bytes_matter(geometry, disks, piece, contents, was)
    }
  }
}

proof fn only_its_bytes_matter(
  geometry: Geometry,
  disks: [State],
  piece: Piece,
  contents: [u8],
  was: [u8],
) {
  require has_piece(geometry, disks, piece, was)
  require every at in piece.offset..piece.offset + piece.size { contents.get(at) == was.get(at) }

  claim has_piece(geometry, disks, piece, contents)
}

proof fn a_change_stores(
  array: Array,
  files: Catalog,
  before: Catalog,
  change: Change,
  name: Text,
  contents: [u8],
) {
  require files.has_no_gap(), files.follows(before, change), before.reaches(change)
  require would_store(array, before, change, name, contents)

  claim stores(array, files, name, contents)

  if change.names(name)
      and files.files.get(name) is some(now)
      and before.files.get(name) is some(earlier) {
    disks = states(array.members)
    if change is :patch(_, at, pieces) {
      end = end_of(pieces, pieces.size, at)
      prove every was: List<u8> {
        if has_file(array.geometry, disks, earlier, was)
            and contents.size == max(was.size, end)
            and agree_outside(contents, was, at, end) {
          has_file(array.geometry, disks, now, contents)
        }
      } by {
        a_splice_stores(array.geometry, disks, now, earlier, contents, was, at, end, pieces)
      }
    }

    if change is :truncate(_, size) {
      prove every was: List<u8> {
        if has_file(array.geometry, disks, earlier, was)
            and contents.size == size
            and agree_outside(contents, was, size, Size.largest()) {
          has_file(array.geometry, disks, now, contents)
        }
      } by {
        a_splice_stores(
          array.geometry,
          disks,
          now,
          earlier,
          contents,
          was,
          size,
          Size.largest(),
          [],
        )
      }
    }
  }
}

// A file stays stored, live or in a snapshot, for as long as the stripes that the ledger holds are
// intact.
pub proof fn files_stay(array: Array, before: Array, held: Ledger, files: Catalog) {
  require array.geometry == before.geometry, held.is_intact(array, before)
  require every stripe: Pointer {
    if files.uses(stripe) { held.holds(stripe) }
  }

  claim every name: Text {
    every contents: List<u8> {
      if stores(before, files, name, contents) { stores(array, files, name, contents) }
    }
  } by {
    if files.files.get(name) is some(found) {
      prove every piece in found.pieces {
        has_piece(array.geometry, states(array.members), piece, contents)
      } by {
        catalog.a_stripe_in_use_has_bytes(files, piece.pointer)
      }
    }
  }

  claim every snapshot: Text {
    every name: Text {
      every contents: List<u8> {
        if stores_in(before, files, snapshot, name, contents) {
          stores_in(array, files, snapshot, name, contents)
        }
      }
    }
  } by {
    if files.shown(snapshot, name) is some(found) {
      prove every piece in found.pieces {
        has_piece(array.geometry, states(array.members), piece, contents)
      } by {
        catalog.what_is_shown_is_in_use(files, snapshot, name, piece)
        a_piece_stays(array, before, piece, contents)
      }
    }
  }
}

// After a change, the disks have each file that they had the stripes for before it.
pub proof fn all_is_carried_over(
  array: Array,
  before: Array,
  held: Ledger,
  files: Catalog,
  earlier: Catalog,
  change: Change,
) {
  require array.geometry == before.geometry, held.is_intact(array, before)
  require every stripe: Pointer {
    if files.uses(stripe) { held.holds(stripe) }
  }

  require files.has_no_gap(), files.follows(earlier, change), earlier.reaches(change)

  claim every name: Text {
    every contents: List<u8> {
      if would_store(before, earlier, change, name, contents) {
        stores(array, files, name, contents)
      }
    }
  } by {
    a_change_stores(before, files, earlier, change, name, contents)
  }

  claim every snapshot: Text {
    every name: Text {
      every contents: List<u8> {
        if stores_in(before, files, snapshot, name, contents) {
          stores_in(array, files, snapshot, name, contents)
        }
      }
    }
  }

  files_stay(array, before, held, files)
}
