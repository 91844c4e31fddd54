type Name = a | bb | ccc
type Length = Int where 1 <= it <= 9
type Offset = Int where 0 <= it <= 9

type Step =
  | put(Name, List<Length>)
  | patch(Name, Offset, List<Length>)
  | truncate(Name, Offset)
  | rename(Name, Name)
  | remove(Name)

fn pieces_from(from: Size, sizes: [Length]) -> List<Piece> {
  var pieces = List<Piece>(), offset = from
  for size in sizes {
    pieces.push(Piece { offset, skip: 0, size, pointer: Pointer { start: 2, size, checksum: 7 } })
    offset += size
  }

  pieces
}

fn change_for(step: Step) -> Change {
  match step {
    :put(name, sizes) => :put(name.name, pieces_from(0, sizes))
    :patch(name, at, sizes) => :patch(name.name, at, pieces_from(at, sizes))
    :truncate(name, size) => :truncate(name.name, size)
    :rename(from, to) => :rename(from.name, to.name)
    :remove(name) => :remove(name.name)
  }
}

fn Catalog.equals(self, other: Catalog?) -> Bool {
  other is some(found)
    and found.files.keys() == @files.keys()
    and found.files.values() == @files.values()
}

test "a catalog comes back from its changes, and from its checkpoint" (steps: List<Step>) {
  var catalog = Catalog.new(), changes = List<u8>()
  for step in steps {
    change = change_for(step)
    catalog.check(change) catch _ { continue }
    changes.extend(change.encode())
    bound = catalog.checkpoint_size_after(change.encode().size)
    _ = catalog.apply(change)
    expect catalog.checkpoint().size == catalog.checkpoint_size and catalog.checkpoint_size <= bound
  }

  expect catalog.equals(Catalog.replay(changes)?.0)
  expect catalog.equals(Catalog.replay(catalog.checkpoint())?.0)
}

test "a change needs its file, and can't leave a gap in it" {
  var catalog = Catalog.new()
  _ = catalog.apply(change_for(:put(:a, [5])))
  expect catalog.check(change_for(:patch(:a, 5, [1]))) succeeds
  expect catalog.check(change_for(:patch(:a, 6, [1]))) fails :past_end
  expect catalog.check(change_for(:truncate(:a, 6))) fails :past_end
  expect catalog.check(change_for(:remove(:bb))) fails :not_found("bb")
}

test "damaged changes never cause a panic" {
  steps: List<Step> = [
    :put(:a, [5, 3]),
    :patch(:a, 2, [1]),
    :truncate(:a, 7),
    :rename(:a, :bb),
    :remove(:bb),
  ]
  changes = steps.flat_map(step => change_for(step).encode())
  expect Catalog.replay(changes[..changes.size - 1]) is none
  for at in 0..changes.size {
    for bits in [u8(0x01), 0x80, 0xff] {
      var damaged = copy changes
      damaged[at] ^= bits
      if Catalog.replay(damaged) is some((catalog, _)) {
        expect catalog.equals(Catalog.replay(catalog.checkpoint())?.0)
      }
    }
  }
}
