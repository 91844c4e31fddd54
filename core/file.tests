type Length = Int where 1 <= it <= 12
type Step = write(u8, Length) | truncate(u8)

// The plain version remembers, for each byte, its stripe and its position in the record.
fn sources(pieces: [Piece]) -> List<(Int, Int)> {
  pieces.flat_map(
    piece => List.filled_by(piece.size, at => (Int(piece.pointer.start), piece.skip + at))
  )
}

test "a file's pieces agree with a list of where each byte came from" (steps: List<Step>) {
  var file = File {}, model = List<(Int, Int)>()
  for start, step in steps {
    match step {
      :write(pick, size) => {
        offset = Int(pick) % (model.size + 1)
        end = min(offset + size, model.size)
        piece = Piece { offset, skip: 0, size, pointer: Pointer { start, size, checksum: 0 } }
        expect sources(file.between(offset, offset + size)) == model[offset..end]
        expect sources(file.splice(offset, offset + size, [piece])) == model[offset..end]
        model.replace_range(offset, end, List.filled_by(size, at => (Int(start), at)))
      }
      :truncate(pick) => {
        size = Int(pick) % (model.size + 1)
        expect sources(file.splice(size, file.size(), [])) == model.split_off(size)
      }
    }

    expect sources(file.pieces) == model and file.size() == model.size
    for at, piece in file.pieces {
      expect piece.offset == file.pieces[..at].sum(each => Int(each.size))
    }

    stripes = file.stripes()
    expect stripes.sum(stripe => Int(stripe.used_bytes)) == model.size
    for stripe in stripes {
      expect stripe.used_bytes == model.count(source => source.0 == stripe.pointer.start)
    }
  }
}
