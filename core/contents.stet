// Gathers a file's bytes from its stripes.
import ./array { Array, Pointer, are_enough, site_of, states }
import ./catalog { Catalog, Change }
import ./disk { State }
import ./file { File, Piece, end_of, is_spliced, run_from }
import ./layout { Geometry }
import ./ledger { Ledger }

// The disks that are online have a sound stripe, in which the piece finds its part of `contents`.
pub spec fn has_piece(geometry: Geometry, disks: [State], piece: Piece, contents: [u8]) -> Bool {
  opaque
  site = site_of(geometry, piece.pointer.start, piece.pointer.size)
  any stripe: List<u8> {
    site.columns.is_sound(stripe, piece.pointer.checksum)
      and site.is_kept(stripe, disks)
      and is_found_in(site.columns.data_of(stripe), piece, contents)
  }
}

pub spec fn is_found_in(record: [u8], piece: Piece, contents: [u8]) -> Bool {
  every at in piece.offset..piece.offset + piece.size {
    record.get(piece.skip + at - piece.offset) == contents.get(at)
  }
}

// The disks that are online have these contents, where the file says.
pub spec fn has_file(geometry: Geometry, disks: [State], file: File, contents: [u8]) -> Bool {
  run_from(file.pieces, 0)
    and end_of(file.pieces, file.pieces.size, 0) == contents.size
    and every piece in file.pieces { has_piece(geometry, disks, piece, contents) }
}

pub spec fn stores(array: Array, files: Catalog, name: Str, contents: [u8]) -> Bool {
  files.files.get(name) is some(found)
    and has_file(array.geometry, states(array.members), found, contents)
}

// A file would have these contents, if the catalog had this change.
pub spec fn would_store(
  array: Array,
  files: Catalog,
  change: Change,
  name: Str,
  contents: [u8],
) -> Bool {
  if not change.names(name) { return stores(array, files, name, contents) }
  (every piece in change.pieces() {
    has_piece(array.geometry, states(array.members), piece, contents)
  })
    and match change {
      :put(_, pieces) => contents.size == end_of(pieces, pieces.size, 0)
      :patch(_, at, pieces) => any was: List<u8> {
        end = end_of(pieces, pieces.size, at)
        stores(array, files, name, was)
          and contents.size == max(was.size, end)
          and agree_outside(contents, was, at, end)
      }
      :truncate(_, size) => any was: List<u8> {
        stores(array, files, name, was)
          and contents.size == size
          and agree_outside(contents, was, size, Size.largest())
      }
      :rename(from, to) => name == to and stores(array, files, from, contents)
      :remove(_) => false
    }
}

pub spec fn agree_outside(contents: [u8], was: [u8], from: Int, to: Int) -> Bool {
  every at in 0..contents.size { from <= at < to or contents.get(at) == was.get(at) }
}

// The pieces are on the disks, as they would be for any contents that have these bytes at an
// offset.
pub spec fn have_written(array: Array, pieces: [Piece], offset: Int, bytes: [u8]) -> Bool {
  every contents: List<u8> {
    if appears_at(contents, bytes, offset) {
      every piece in pieces {
        has_piece(array.geometry, states(array.members), piece, contents)
      }
    }
  }
}

// Fills `into` from an offset in a file. Returns false if a stripe is too damaged to recover.
pub fn read_range(edit array: Array, file: File, offset: Size, edit into: [u8]) -> Bool {
  spec geometry = old array.geometry
  spec disks = states(old array.members)

  claim array.geometry == geometry
  claim every contents: List<u8> {
    if are_enough(geometry, disks)
        and has_file(geometry, disks, file, contents)
        and offset + into.size <= contents.size {
      result
        and into == contents[offset..offset + into.size]
        and identical(states(array.members), disks)
    }
  }

  // A stripe that holds several pieces is read only once.
  var pieces = file.between(offset, offset + into.size)
  pieces.sort_by(piece => piece.pointer.start)
  prove every contents: List<u8> {
    every piece in pieces {
      if has_file(geometry, disks, file, contents) { has_piece(geometry, disks, piece, contents) }
    }
  } by {
    if file.pieces.first_where(whole => piece.is_within(whole)) is some(whole) {
      a_part_is_there_too(geometry, disks, whole, piece, contents)
    }
  }

  var done = 0
  while done < pieces.size {
    decreases pieces.size - done
    invariant array.geometry == geometry and 0 <= done <= pieces.size
    invariant every contents: List<u8> {
      if are_enough(geometry, disks) and has_file(geometry, disks, file, contents) {
        identical(states(array.members), disks)
          and is_filled(into, offset, pieces[..done], contents)
      }
    }

    pointer = pieces[done].pointer
    count = pieces[done..].find_where(piece => piece.pointer != pointer) else pieces.size - done
    if not read_group(edit array, pieces[done..done + count], offset, edit into) { return false }
    done += count
  }

  true
}

// `into` has these pieces' bytes right.
spec fn is_filled(into: [u8], offset: Int, pieces: [Piece], contents: [u8]) -> Bool {
  every at in 0..into.size {
    if any piece in pieces { piece.has(offset + at) } {
      some(into[at]) == contents.get(offset + at)
    }
  }
}

// Reads one stripe, and copies out these pieces of it.
fn read_group(edit array: Array, pieces: [Piece], offset: Size, edit into: [u8]) -> Bool {
  spec geometry = old array.geometry
  spec disks = states(old array.members)

  proved require pieces.size > 0, every piece in pieces { piece.pointer == pieces[0].pointer }

  claim array.geometry == geometry
  claim every at in 0..into.size {
    into[at] == (old into)[at] or any piece in pieces { piece.has(offset + at) }
  }

  claim every contents: List<u8> {
    if are_enough(geometry, disks)
        and every piece in pieces { has_piece(geometry, disks, piece, contents) } {
      result
        and identical(states(array.members), disks)
        and is_filled(into, offset, pieces, contents)
    }
  }

  array.read(pieces[0].pointer, :data_only, record => copy_out(record, pieces, offset, edit into))
}

fn copy_out(record: [u8], pieces: [Piece], offset: Size, edit into: [u8]) {
  claim is_copied(record, pieces, offset, into, old into)

  for done, piece in pieces {
    invariant is_copied(record, pieces[..done], offset, into, old into)

    into[piece.offset - offset..][..piece.size].copy_from(record[piece.skip..][..piece.size])
  }
}

spec fn is_copied(record: [u8], pieces: [Piece], offset: Int, into: [u8], before: [u8]) -> Bool {
  into.size == before.size and every at in 0..into.size {
    (into[at] == before[at] and every piece in pieces { not piece.has(offset + at) })
      or any piece in pieces {
        piece.has(offset + at)
          and record.get(piece.skip + offset + at - piece.offset) == some(into[at])
      }
  }
}

proof fn a_part_is_there_too(
  geometry: Geometry,
  disks: [State],
  whole: Piece,
  part: Piece,
  contents: [u8],
) {
  claim if has_piece(geometry, disks, whole, contents) and part.is_within(whole) {
    has_piece(geometry, disks, part, contents)
  }
}

pub proof fn a_piece_stays(array: Array, before: Array, piece: Piece, contents: [u8]) {
  claim if array.geometry == before.geometry
      and array.still_has(before, piece.pointer)
      and has_piece(before.geometry, states(before.members), piece, contents) {
    has_piece(array.geometry, states(array.members), piece, contents)
  }
}

pub proof fn a_fresh_stripe_adds_a_piece(
  array: Array,
  before: Array,
  pieces: [Piece],
  piece: Piece,
  offset: Int,
  bytes: [u8],
) {
  spec site = array.site(piece.pointer)
  spec record = bytes[piece.offset - offset..piece.offset - offset + piece.size]

  require offset <= piece.offset, piece.offset + piece.size <= offset + bytes.size
  require piece.skip == 0, piece.size == piece.pointer.size, array.geometry == before.geometry
  require site.columns.is_sound(site.stripe_of(record), piece.pointer.checksum)
  require site.is_kept(site.stripe_of(record), states(array.members))
  require have_written(before, pieces, offset, bytes)
  require every earlier in pieces { array.still_has(before, earlier.pointer) }

  claim have_written(array, pieces + [piece], offset, bytes)

  prove record.is_prefix_of(site.columns.data_of(site.stripe_of(record)))
  prove every contents: List<u8> {
    if appears_at(contents, bytes, offset) {
      has_piece(array.geometry, states(array.members), piece, contents)
    }
  } by {
    prove is_found_in(site.columns.data_of(site.stripe_of(record)), piece, contents)
  }

  prove every contents: List<u8> {
    every earlier in pieces {
      if appears_at(contents, bytes, offset) {
        has_piece(array.geometry, states(array.members), earlier, contents)
      }
    }
  } by {
    a_piece_stays(array, before, earlier, contents)
  }
}

proof fn a_splice_stores(
  geometry: Geometry,
  disks: [State],
  now: File,
  before: File,
  contents: [u8],
  was: [u8],
  from: Int,
  to: Int,
  pieces: [Piece],
) {
  require run_from(now.pieces, 0), end_of(now.pieces, now.pieces.size, 0) == contents.size
  require is_spliced(now.pieces, before.pieces, from, to, pieces),
    has_file(geometry, disks, before, was)
  require agree_outside(contents, was, from, to)
  require every piece in pieces { has_piece(geometry, disks, piece, contents) }

  claim has_file(geometry, disks, now, contents)

  file.pieces_are_in_order(now.pieces, 0)
  prove every piece in now.pieces { has_piece(geometry, disks, piece, contents) } by {
    if not pieces.has(piece)
        and before.pieces.first_where(whole => piece.is_within(whole)) is some(whole) {
      a_part_is_there_too(geometry, disks, whole, piece, was)
      prove piece.offset + piece.size <= contents.size
      prove every at in piece.offset..piece.offset + piece.size { contents.get(at) == was.get(at) }
      only_its_bytes_matter(geometry, disks, piece, contents, was)
    }
  }
}

proof fn only_its_bytes_matter(
  geometry: Geometry,
  disks: [State],
  piece: Piece,
  contents: [u8],
  was: [u8],
) {
  require has_piece(geometry, disks, piece, was)
  require every at in piece.offset..piece.offset + piece.size { contents.get(at) == was.get(at) }

  claim has_piece(geometry, disks, piece, contents)
}

pub proof fn a_change_stores(
  array: Array,
  files: Catalog,
  before: Catalog,
  change: Change,
  name: Text,
  contents: [u8],
) {
  require files.has_no_gap(), files.follows(before, change), before.reaches(change)
  require would_store(array, before, change, name, contents)

  claim stores(array, files, name, contents)

  if change.names(name)
      and files.files.get(name) is some(now)
      and before.files.get(name) is some(earlier) {
    disks = states(array.members)
    prove run_from(now.pieces, 0)
    if change is :patch(_, at, pieces) {
      end = end_of(pieces, pieces.size, at)
      prove every was: List<u8> {
        if has_file(array.geometry, disks, earlier, was)
            and contents.size == max(was.size, end)
            and agree_outside(contents, was, at, end) {
          has_file(array.geometry, disks, now, contents)
        }
      } by {
        a_splice_stores(array.geometry, disks, now, earlier, contents, was, at, end, pieces)
      }
    }

    if change is :truncate(_, size) {
      prove every was: List<u8> {
        if has_file(array.geometry, disks, earlier, was)
            and contents.size == size
            and agree_outside(contents, was, size, Size.largest()) {
          has_file(array.geometry, disks, now, contents)
        }
      } by {
        a_splice_stores(
          array.geometry,
          disks,
          now,
          earlier,
          contents,
          was,
          size,
          Size.largest(),
          [],
        )
      }
    }
  }
}

// A file stays stored for as long as the stripes that the ledger holds are intact.
pub proof fn files_stay(array: Array, before: Array, held: Ledger, files: Catalog) {
  require array.geometry == before.geometry, held.is_intact(array, before)
  require every stripe: Pointer { files.bytes_in(stripe) <= held.live_bytes(stripe) }

  claim every name: Text {
    every contents: List<u8> {
      if stores(before, files, name, contents) { stores(array, files, name, contents) }
    }
  } by {
    if files.files.get(name) is some(found) {
      prove every piece in found.pieces {
        has_piece(array.geometry, states(array.members), piece, contents)
      } by {
        prove found.points_to(piece.pointer) and files.points_to(piece.pointer)
        catalog.a_stripe_in_use_has_bytes(files, piece.pointer)
        a_piece_stays(array, before, piece, contents)
      }
    }
  }
}
