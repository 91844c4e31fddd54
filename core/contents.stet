// Gathers a file's bytes from its stripes.
part terms/contents, proofs/contents

import ./array { Array, Pointer, are_enough, site_of, states }
import ./catalog { Catalog }
import ./change { Change }
import ./disk { State }
import ./file { File, Piece, end_of, is_spliced, run_from }
import ./layout { Geometry }
import ./ledger { Ledger }

// Fills `into` from an offset in a file. Returns false if a stripe is too damaged to recover.
pub fn read_range(edit array: Array, file: File, offset: Size, edit into: [u8]) -> Bool {
  spec geometry = old array.geometry
  spec disks = states(old array.members)

  claim array.geometry == geometry
  claim every contents: List<u8> {
    if are_enough(geometry, disks)
        and has_file(geometry, disks, file, contents)
        and offset + into.size <= contents.size {
      result
        and into == contents[offset..offset + into.size]
        and identical(states(array.members), disks)
    }
  }

  // A stripe that holds several pieces is read only once.
  var pieces = file.between(offset, offset + into.size)
  pieces.sort_by(piece => piece.pointer.start)
  prove every contents: List<u8> {
    every piece in pieces {
      if has_file(geometry, disks, file, contents) { has_piece(geometry, disks, piece, contents) }
    }
  } by {
    if file.pieces.first_where(whole => piece.is_within(whole)) is some(whole) {
      a_part_is_there_too(geometry, disks, whole, piece, contents)
    }
  }

  var done = 0
  while done < pieces.size {
    decreases pieces.size - done
    invariant every contents: List<u8> {
      if are_enough(geometry, disks) and has_file(geometry, disks, file, contents) {
        identical(states(array.members), disks)
          and is_filled(into, offset, pieces[..done], contents)
      }
    }

    pointer = pieces[done].pointer
    count = pieces[done..].find_where(piece => piece.pointer != pointer) else pieces.size - done
    if not read_group(edit array, pieces[done..done + count], offset, edit into) { return false }
    done += count
  }

  true
}

// Reads one stripe, and copies out these pieces of it.
fn read_group(edit array: Array, pieces: [Piece], offset: Size, edit into: [u8]) -> Bool {
  spec geometry = old array.geometry
  spec disks = states(old array.members)

  proved require pieces.size > 0, every piece in pieces { piece.pointer == pieces[0].pointer }

  claim array.geometry == geometry
  claim every at in 0..into.size {
    into[at] == (old into)[at] or any piece in pieces { piece.has(offset + at) }
  }

  claim every contents: List<u8> {
    if are_enough(geometry, disks)
        and every piece in pieces { has_piece(geometry, disks, piece, contents) } {
      result
        and identical(states(array.members), disks)
        and is_filled(into, offset, pieces, contents)
    }
  }

  array.read(pieces[0].pointer, :data_only, record => copy_out(record, pieces, offset, edit into))
}

fn copy_out(record: [u8], pieces: [Piece], offset: Size, edit into: [u8]) {
  claim is_copied(record, pieces, offset, into, old into)

  for piece in pieces {
    into[piece.offset - offset..][..piece.size].copy_from(record[piece.skip..][..piece.size])
  }
}
