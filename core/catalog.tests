import random

type Name = a | bb | ccc
type Length = Int where 1 <= it <= 9
type Offset = Int where 0 <= it <= 9

type Step =
  | put(Name, List<Length>)
  | patch(Name, Offset, List<Length>)
  | truncate(Name, Offset)
  | rename(Name, Name)
  | remove(Name)
  | take_snapshot(Name)
  | delete_snapshot(Name)
  | restore(Name, Name?)

fn pieces_from(from: Size, sizes: [Length]) -> List<Piece> {
  var pieces = List<Piece>(), offset = from
  for size in sizes {
    pieces.push(Piece { offset, skip: 0, size, pointer: Pointer { start: 2, size, checksum: 7 } })
    offset += size
  }

  pieces
}

fn Catalog.change_for(self, step: Step) -> Change {
  match step {
    :put(name, sizes) => :put(name.name, pieces_from(0, sizes))
    :patch(name, at, sizes) => :patch(name.name, at, pieces_from(at, sizes))
    :truncate(name, size) => :truncate(name.name, size)
    :rename(from, to) => :rename(from.name, to.name)
    :remove(name) => :remove(name.name)
    :take_snapshot(name) => :take_snapshot(name.name)
    :delete_snapshot(name) => :delete_snapshot(name.name)
    :restore(snapshot, some(name)) => @restoring_file(snapshot.name, name.name)
    :restore(snapshot, none) => @restoring_prefix(snapshot.name, "")
  }
}

fn Catalog.equals(self, other: Catalog?) -> Bool {
  other is some(found)
    and found.files.keys() == @files.keys()
    and found.files.values() == @files.values()
    and found.checkpoint() == @checkpoint()
    and found.checkpoint_size() == @checkpoint_size()
}

test "a catalog comes back from its changes, and from its checkpoint" (steps: List<Step>) {
  var catalog = Catalog.new(), changes = List<u8>()
  for step in steps {
    change = catalog.change_for(step) catch _ { continue }
    catalog.check(change) catch _ { continue }
    changes.extend(entries.encode(change))
    expect entries.size_of(change) == entries.encode(change).size
    before = catalog.checkpoint_size()
    bound = catalog.checkpoint_size_after(change, entries.encode(change).size)
    _ = catalog.apply(change)
    expect catalog.checkpoint().size == catalog.checkpoint_size()
    expect catalog.checkpoint_size() <= bound

    // The pool relies on these to find room for a change that it can't refuse.
    if change is :restore(_) { expect bound == max(before, catalog.checkpoint_size()) }
    if change is :restore(_) | :remove(_) | :delete_snapshot(_) {
      expect entries.encode(change).size <= before
    }
  }

  expect catalog.equals(Catalog.replay(changes)?.0)
  expect catalog.equals(Catalog.replay(catalog.checkpoint())?.0)
}

type Files = Map<Text, File>

fn Catalog.live_files(self) -> Files { Map.of(@names(""), name => (name, copy @find(name))) }

fn Catalog.files_in(self, snapshot: Str) -> Files {
  Map.of(@names_in(snapshot, ""), name => (name, copy @find_in(snapshot, name)))
}

fn differences(left: Files, right: Files) -> List<Text> {
  Name.all.map(name => Text(name.name)).filter(name => left.get(name) != right.get(name))
}

fn Catalog.expect_like(self, copies: [(Text, Files)]) {
  expect @history.snapshots.size == copies.size
  for at, (name, files) in copies {
    expect @files_in(name) == files
    next = copies.get(at + 1)?.1 else @live_files()
    expect @history.snapshots[at].earlier.by_name.keys() == differences(files, next)
  }
}

test "each snapshot is like a copy of the files, but holds only what differs from the next" (
  steps: List<Step>,
) {
  var catalog = Catalog.new(), copies = List<(Text, Files)>()
  for step in steps {
    change = catalog.change_for(step) catch _ { continue }
    catalog.check(change) catch _ { continue }
    if change is :take_snapshot(name) { copies.push((name, catalog.live_files())) }
    if change is :delete_snapshot(name) { copies.retain(each => each.0 != name) }
    _ = catalog.apply(change)
    if step is :restore(snapshot, none) {
      expect catalog.live_files() == catalog.files_in(snapshot.name)
    }

    catalog.expect_like(copies)
  }
}

// Generated lists are short, and have three snapshots at most. Here files often change back.
test "so it is among many, and after replaying their deletions" (seed: Int) {
  var rng = random.new(seed), catalog = Catalog.new()
  var copies = List<(Text, Files)>(), changes = List<u8>()
  for number in 0..100 {
    name = Name.all[rng.below(3)]
    change: Change = match rng.below(10) {
      0..=3 => catalog.change_for(:put(name, [1 + rng.below(2)]))
      4 => if catalog.files.has(name.name) { :remove(name.name) } else { continue }
      5..=7 => {
        copies.push(("{number}", catalog.live_files()))
        :take_snapshot("{number}")
      }
      else => {
        if copies.is_empty() { continue }
        :delete_snapshot(copies.remove(rng.below(copies.size)).0)
      }
    }

    changes.extend(entries.encode(change))
    _ = catalog.apply(change)
    catalog.expect_like(copies)
    if number % 10 == 0 { expect catalog.equals(Catalog.replay(changes)?.0) }
  }

  for (snapshot, files) in copies {
    _ = catalog.apply(catalog.restoring_prefix(snapshot, ""))
    expect catalog.live_files() == files
  }
}

test "a snapshot forgets a long file only while it's the same" (seed: Int) {
  var rng = random.new(seed), catalog = Catalog.new()
  _ = catalog.apply(catalog.change_for(:put(:a, List.filled(300, Length(2)))))
  _ = catalog.apply(:take_snapshot("mon"))
  copies: List<(Text, Files)> = [("mon", catalog.live_files())]
  for _ in 0..40 {
    // Half of these put back the piece that the snapshot has.
    at = [0, 300, 598][rng.below(3)]
    pointer = Pointer { start: 2 + 2 * rng.below(2), size: 2, checksum: 7 }
    _ = catalog.apply(:patch("a", at, [Piece { offset: at, skip: 0, size: 2, pointer }]))
    catalog.expect_like(copies)
  }
}

test "a change needs its file, and can't leave a gap in it" {
  var catalog = Catalog.new()
  _ = catalog.apply(catalog.change_for(:put(:a, [5])))
  expect catalog.check(catalog.change_for(:patch(:a, 5, [1]))) succeeds
  expect catalog.check(catalog.change_for(:patch(:a, 6, [1]))) fails :past_end
  expect catalog.check(catalog.change_for(:truncate(:a, 6))) fails :past_end
  expect catalog.check(catalog.change_for(:remove(:bb))) fails :not_found("bb")
}

test "damaged changes never cause a panic" {
  steps: List<Step> = [
    :put(:a, [5, 3]),
    :patch(:a, 2, [1]),
    :take_snapshot(:a),
    :truncate(:a, 7),
    :rename(:a, :bb),
    :remove(:bb),
    :put(:ccc, [2]),
    :take_snapshot(:bb),
    :restore(:a, none),
    :delete_snapshot(:a),
  ]
  var built = Catalog.new(), changes = List<u8>()
  for step in steps {
    change = built.change_for(step)
    changes.extend(entries.encode(change))
    _ = built.apply(change)
  }

  if each(false, true) { changes = built.checkpoint() }
  expect Catalog.replay(changes[..changes.size - 1]) is none
  for at in 0..changes.size {
    for bits in [u8(0x01), 0x80, 0xff] {
      var damaged = copy changes
      damaged[at] ^= bits
      if Catalog.replay(damaged) is some((catalog, _)) {
        expect catalog.equals(Catalog.replay(catalog.checkpoint())?.0)
      }
    }
  }
}
