import ./array { Pointer }

type Stripe = Int where 0 <= it <= 1
type Offset = Int where 0 <= it < 12
type Step = add(Stripe, Offset, Offset) | cut(u8, Offset, Offset)

fn piece_of(stripe: Stripe, skip: Size, size: Size) -> Piece {
  Piece { offset: skip, skip, size, pointer: Pointer { start: 2 * stripe, size: 24, checksum: 0 } }
}

fn excess_of(pieces: [Piece]) -> Int {
  bytes = pieces.flat_map(piece => {
    List.filled_by(piece.size, at => (Int(piece.pointer.start), piece.skip + at))
  })

  bytes.size - Set.of(bytes).size
}

test "the excess agrees with a list of every byte, and nothing is left behind" (steps: List<Step>) {
  var overlaps = Overlaps.new(), pieces = List<Piece>()
  for step in steps {
    match step {
      :add(stripe, skip, more) => {
        pieces.push(piece_of(stripe, skip, 1 + more))
        overlaps.add(pieces.last_items(1))
      }
      :cut(pick, skip, more) => if not pieces.is_empty() {
        whole = pieces.swap_remove(Int(pick) % pieces.size)
        gone = whole.clip(whole.offset + skip % whole.size, whole.offset + skip + 1 + more)
        if gone.offset > whole.offset { pieces.push(whole.clip(0, gone.offset)) }
        if gone.end() < whole.end() { pieces.push(whole.clip(gone.end(), whole.end())) }
        overlaps.drop([gone])
      }
    }

    expect overlaps.excess == excess_of(pieces)
  }

  overlaps.drop(pieces)
  expect overlaps.excess == 0 and overlaps.covers.is_empty()
}

test "a stripe that's already watched isn't counted again, and others are ignored" {
  var overlaps = Overlaps.new()
  overlaps.watch([piece_of(0, 0, 4), piece_of(0, 8, 4)])
  overlaps.watch([piece_of(0, 0, 4)])
  overlaps.drop([piece_of(1, 0, 4)])
  expect overlaps.excess == 0
  overlaps.add([piece_of(0, 2, 8)])
  expect overlaps.excess == 4
}
