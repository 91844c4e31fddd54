// The names and pieces of all the files and snapshots, and what each change does to them.
// entries.stet has the format that they're saved in.
import cursor
import sorted { SortedMap }
import ./array { Pointer }
import ./change { Change, Turnover }
import ./differences { Differences }
import ./doubts { Doubts }
import ./entries { absence_size, piece_size, put_size, version_size }
import ./errors { Error, Losses }
import ./file { File, UsedStripe, Piece, bytes_in, end_of, fits, is_spliced, used_in, run_from }
import ./history { History, Snapshot, Version, Versions }

pub type Catalog {
  pub readonly files: SortedMap<Text, File> = SortedMap(),
  pub readonly history: History = History.new(),
  // The bytes that the live files take in a checkpoint.
  files_size: Size = 0,
  differences: Differences = Differences.new(),
}
  claim @files.is_valid()

pub spec fn Catalog.has_no_gap(self) -> Bool {
  every entry in @files.entries() { run_from(entry.value.pieces, 0) }
}

// The bytes that the files have in one stripe, or in all if `stripe` is none.
pub spec fn Catalog.bytes_in(self, stripe: Pointer?) -> Int {
  @files.entries().sum(entry => bytes_in(entry.value.pieces, stripe))
}

pub spec fn Catalog.points_to(self, stripe: Pointer) -> Bool {
  any entry in @files.entries() { entry.value.points_to(stripe) }
}

pub spec fn Catalog.has_live(self, found: File) -> Bool {
  any entry in @files.entries() { entry.value == found }
}

// A live file or a snapshot uses the stripe.
pub spec fn Catalog.uses(self, stripe: Pointer) -> Bool {
  @bytes_in(stripe) > 0 or @history.bytes_in(stripe) > 0
}

// A change only restores stripes that are still there.
pub spec fn Catalog.can_supply(self, change: Change) -> Bool {
  every stripe: Pointer {
    if change.restores(stripe) > 0 { @history.bytes_in(stripe) > 0 }
  }
}

// The file that a snapshot has under a name. This is none if either is missing.
pub spec fn Catalog.shown(self, snapshot: Str, name: Text) -> File? {
  at = @history.place_of(snapshot) else return none
  @history.shows(at, name, @files.get(name))
}

// A new snapshot shows the live files, and each other that wasn't deleted shows what it did.
pub spec fn Catalog.shows_as(self, before: Catalog, change: Change) -> Bool {
  every snapshot: Text {
    every name: Text {
      if change is :take_snapshot(taken) and taken == snapshot {
        @shown(snapshot, name) == before.files.get(name)
      } else {
        (change is :delete_snapshot(deleted) and deleted == snapshot)
          or @shown(snapshot, name) == before.shown(snapshot, name)
      }
    }
  }
}

// If the change removed a file, the live files have lost just its bytes. The history has gained
// none, unless a snapshot showed that file.
pub spec fn Catalog.has_let_go(self, before: Catalog, change: Change) -> Bool {
  opaque
  if change is :remove(name) and before.files.get(name) is some(found) {
    every stripe: Pointer {
      @bytes_in(stripe) + bytes_in(found.pieces, stripe) == before.bytes_in(stripe)
        and (before.history.shows_live(name)
          or @history.bytes_in(stripe) <= before.history.bytes_in(stripe))
    }
  }
}

pub proof fn a_stripe_in_use_has_bytes(catalog: Catalog, stripe: Pointer) {
  claim catalog.points_to(stripe) == (catalog.bytes_in(stripe) > 0)
}

pub proof fn what_is_shown_is_in_use(catalog: Catalog, snapshot: Str, name: Text, piece: Piece) {
  require catalog.shown(snapshot, name) is some(found) and found.pieces.has(piece)

  claim catalog.uses(piece.pointer)

  if catalog.history.place_of(snapshot) is some(at) {
    history.what_is_shown_is_kept(catalog.history, at, name, catalog.files.get(name))
    a_stripe_in_use_has_bytes(catalog, piece.pointer)
  }
}

// This is the catalog after a change.
pub spec fn Catalog.follows(self, before: Catalog, change: Change) -> Bool {
  (every other: Text {
    change.names(other) or @files.get(other) == before.files.get(other)
  })
    and match change {
      :put(name, pieces) => @files.get(name) is some(found) and found.pieces == pieces
      :patch(name, at, pieces) =>
        @has_spliced(before, name, at, end_of(pieces, pieces.size, at), pieces)
      :truncate(name, size) => @has_spliced(before, name, size, Size.largest(), [])
      :rename(from, to) =>
        @files.get(to) == before.files.get(from) and (from == to or not @files.has(from))
      :remove(name) => not @files.has(name)
      :take_snapshot(_) | :delete_snapshot(_) => true
      :restore(versions) => every name: Text {
        @files.get(name) == before.would_have(versions, name)
      }
    }
}

pub spec fn Catalog.has_spliced(
  self,
  before: Catalog,
  name: Str,
  from: Int,
  to: Int,
  pieces: [Piece],
) -> Bool {
  @files.get(name) is some(now)
    and before.files.get(name) is some(was)
    and is_spliced(now.pieces, was.pieces, from, to, pieces)
}

spec fn Catalog.only_changes(self, before: Catalog, name: Str) -> Bool {
  every other: Text {
    other == name or @files.get(other) == before.files.get(other)
  }
}

// The change doesn't begin beyond the end of its file, or take a snapshot's name.
pub spec fn Catalog.reaches(self, change: Change) -> Bool {
  if change is :take_snapshot(name) { return @history.place_of(name) is none }
  if change is :patch(name, at, _) | :truncate(name, at) {
    @files.get(name) is some(found)
      and at <= end_of(found.pieces, found.pieces.size, 0) <= Size.largest()
  } else {
    true
  }
}

pub fn Catalog.new() -> Catalog { Catalog {} }

pub fn Catalog.find(self, name: Str) -> read File fails Error {
  @files.get(name) else fail :not_found(name)
}

// Returns none if the snapshot has no such file.
pub fn Catalog.file_in(self, snapshot: Str, name: Str) -> read File? fails Error {
  claim if succeeds { result == @shown(snapshot, name) } else { @shown(snapshot, name) is none }

  @history.file_at(@history.position(snapshot), name, @files.get(name))
}

pub fn Catalog.find_in(self, snapshot: Str, name: Str) -> read File fails Error {
  @file_in(snapshot, name) else fail :not_found(name)
}

pub fn Catalog.names(self, prefix: Str) -> List<Text> {
  sorted.with_prefix(@files.iter(), prefix).map((name, _) => name)
}

pub fn Catalog.names_in(self, snapshot: Str, prefix: Str) -> List<Text> fails Error {
  holders = @history.changed_since(@history.position(snapshot), prefix)
  var names = @names(prefix)
  names.retain(name => not holders.has(name))
  for name, at in holders {
    if @history.file_at(at, name, none) is not none { names.push(name) }
  }

  names.sort()
  names
}

// The live file that a name would stand for after a restore.
pub spec fn Catalog.would_have(self, versions: Versions, name: Text) -> File? {
  if versions.by_name.get(name) is some(version) { version.file } else { @files.get(name) }
}

// The change that makes the file of each of these names the same as in the snapshot at its
// position. It leaves out those that already are.
fn Catalog.restoring(self, positions: Map<Text, Size>) -> Change {
  claim result is :restore(made) and @can_supply(result) and every name: Text {
    @would_have(made, name)
      == if positions.get(name) is some(at) {
        @history.shows(at, name, @files.get(name))
      } else {
        @files.get(name)
      }
  }

  var versions = Versions.new()
  for name, at in positions {
    invariant every stripe: Pointer {
      if versions.bytes_in(stripe) > 0 { @history.bytes_in(stripe) > 0 }
    }

    invariant every other: Text {
      @would_have(versions, other)
        == if positions.get(other) is some(from) and not _rest.has(other) {
          @history.shows(from, other, @files.get(other))
        } else {
          @files.get(other)
        }
    }

    proof history.what_is_shown_is_kept(@history, at, name, @files.get(name))
    file = @history.file_at(at, name, @files.get(name))
    if file != @files.get(name) { versions.put(name, Version { file }) }
  }

  :restore(versions)
}

pub fn Catalog.restoring_file(self, snapshot: Str, name: Str) -> Change fails Error {
  claim if succeeds {
    @shown(snapshot, name) is not none
      and @can_supply(result)
      and result is :restore(made)
      and every other: Text {
        @would_have(made, other)
          == if other == name { @shown(snapshot, name) } else { @files.get(other) }
      }
  }

  _ = @find_in(snapshot, name)
  @restoring(Map.of_pairs([(name, @history.position(snapshot))]))
}

pub fn Catalog.restoring_prefix(self, snapshot: Str, prefix: Str) -> Change fails Error {
  claim if succeeds {
    @can_supply(result) and result is :restore(made) and every name: Text {
      @would_have(made, name)
        == if name.starts_with(prefix) { @shown(snapshot, name) } else { @files.get(name) }
    }
  }

  @restoring(@history.changed_since(@history.position(snapshot), prefix))
}

// Fails if a change can't be applied.
pub fn Catalog.check(self, change: Change) fails Error {
  claim if succeeds { @reaches(change) }

  match change {
    :put(_, _) | :restore(_) => {}
    :patch(name, at, _) | :truncate(name, at) => if at > @find(name).size() { fail :past_end }
    :rename(name, _) | :remove(name) => _ = @find(name)
    :take_snapshot(name) => if @history.has(name) { fail :snapshot_exists(name) }
    :delete_snapshot(name) => _ = @history.position(name)
  }
}

// Applies a change that has been checked.
pub fn Catalog.apply(edit self, take change: Change) -> Turnover {
  proved require @has_no_gap(), @reaches(change), change.has_no_gap()

  claim @follows(old self, change) and @has_no_gap() and @shows_as(old self, change)
  claim @has_let_go(old self, change)

  // Each byte that was in use or is new is then either in use or returned.
  claim every stripe: Pointer? {
    @bytes_in(stripe) + bytes_in(result.dropped, stripe)
      == (old self).bytes_in(stripe) + bytes_in(change.pieces(), stripe) + change.restores(stripe)
  }

  claim every stripe: Pointer? {
    @history.bytes_in(stripe) + bytes_in(result.released, stripe)
      == (old @history).bytes_in(stripe) + bytes_in(result.kept, stripe)
  }

  claim every stripe: Pointer? { bytes_in(result.restored, stripe) == change.restores(stripe) }
  claim every stripe: Pointer {
    if bytes_in(result.kept, stripe) > 0 { (old self).bytes_in(stripe) > 0 }
  }

  claim if (old @history).is_empty() and change is not :restore(_) {
    result.kept.is_empty() and result.restored.is_empty()
  }

  if change is :take_snapshot(_) | :delete_snapshot(_) { @differences = Differences.new() }
  if change is :take_snapshot(name) {
    @history.push(Snapshot { name, earlier: Versions.new() })
    return Turnover {}
  }

  if change is :delete_snapshot(name) {
    at = @history.position(name) catch _ { panic("the change was checked") }
    released = @history.delete(at, @files)
    prove every snapshot: Text {
      every file: Text {
        if snapshot != name { @shown(snapshot, file) == (old self).shown(snapshot, file) }
      }
    } by {
      history.the_rest_are_found(@history, old @history, at, @files, snapshot)
    }

    return Turnover { released }
  }

  var turnover = Turnover {}
  if change is :restore(versions) { turnover.restored = versions.pieces() }
  names = if @history.is_empty() { List<Text>() } else { change.file_names() }
  turnover.kept = @keep(names)
  turnover.dropped = @change_files(change)
  turnover.released = @forget_unchanged(names)
  turnover
}

// Has the newest snapshot keep the live files of these names, and returns the pieces that it
// gained.
fn Catalog.keep(edit self, names: [Text]) -> List<Piece> {
  proved require @has_no_gap()

  claim identical(@files, old @files) and @history.has_same_names(old @history)
  claim every name: Text {
    every file: File? {
      @history.shows_as(
        file,
        name,
        old @history,
        if names.has(name) { @files.get(name) } else { file },
      )
    }
  }

  claim every stripe: Pointer? {
    @history.bytes_in(stripe) == (old @history).bytes_in(stripe) + bytes_in(result, stripe)
  }

  claim every stripe: Pointer {
    if bytes_in(result, stripe) > 0 { @bytes_in(stripe) > 0 }
  }

  claim if every name in names { not (old @history).shows_live(name) } { result.is_empty() }

  var kept = List<Piece>()
  for name in names { @history.keep(name, @files.get(name), edit kept) }

  kept
}

// Has the newest snapshot forget those of these names whose live files are the same as its own, and
// returns the pieces that it lost.
fn Catalog.forget_unchanged(edit self, names: [Text]) -> List<Piece> {
  claim identical(@files, old @files) and @history.has_same_names(old @history)
  claim every name: Text {
    @history.shows_as(@files.get(name), name, old @history, @files.get(name))
  }

  claim every stripe: Pointer? {
    @history.bytes_in(stripe) + bytes_in(result, stripe) == (old @history).bytes_in(stripe)
  }

  var released = List<Piece>()
  newest = @history.snapshots.size - 1
  for name in names {
    if @history.repeats(newest, name, @files.get(name), edit @differences) {
      @history.forget(newest, name, edit released)
    }
  }

  released
}

// Returns the pieces that the live files no longer have.
fn Catalog.change_files(edit self, take change: Change) -> List<Piece> {
  claim identical(@history, old @history)
  claim if change is :remove(name) { (old @files).get(name) == File { pieces: result } }
  claim if (old self).has_no_gap() and (old self).reaches(change) and change.has_no_gap() {
    @follows(old self, change) and @has_no_gap() and every stripe: Pointer? {
      @bytes_in(stripe) + bytes_in(result, stripe)
        == (old self).bytes_in(stripe) + bytes_in(change.pieces(), stripe) + change.restores(stripe)
    }
  }

  match take change {
    :put(name, pieces) => @put(name, File { pieces })
    :patch(name, at, pieces) => @splice(name, at, pieces.last()?.end() else at, pieces)
    :truncate(name, size) => @splice(name, size, Size.largest(), [])
    :rename(from, to) => @put(to, @remove(from))
    :remove(name) => @remove(name).pieces
    :restore(versions) => @restore(versions)
    :take_snapshot(_) | :delete_snapshot(_) => []
  }
}

fn Catalog.restore(edit self, versions: Versions) -> List<Piece> {
  spec all = versions.by_name.entries()

  claim every name: Text { @files.get(name) == (old self).would_have(versions, name) }
  claim if (old self).has_no_gap() { @has_no_gap() }
  claim every stripe: Pointer? {
    @bytes_in(stripe) + bytes_in(result, stripe)
      == (old self).bytes_in(stripe) + versions.bytes_in(stripe)
  }

  var dropped = List<Piece>()
  for entry in versions.by_name.iter() {
    invariant versions.ends_with(_rest.entries())
    invariant if (old self).has_no_gap() { @has_no_gap() }
    invariant every name: Text {
      versions.by_name.has(name) or @files.get(name) == (old @files).get(name)
    }

    invariant every done in all[..all.size - _rest.entries().size] {
      @files.get(done.key) == done.value.file
    }

    invariant every stripe: Pointer? {
      @bytes_in(stripe)
          + bytes_in(dropped, stripe)
          + _rest.entries().sum(each => each.value.bytes_in(stripe))
        == (old self).bytes_in(stripe) + versions.bytes_in(stripe)
    }

    proof history.a_version_is_found(versions, entry)
    if entry.value.file is some(file) {
      dropped.append(@put(entry.key, file))
    } else if @files.has(entry.key) {
      dropped.append(@remove(entry.key).pieces)
    }
  }

  dropped
}

fn Catalog.put(edit self, take name: Text, take file: File) -> List<Piece> {
  claim @only_changes(old self, name) and @files.get(name) == file
  claim if (old self).has_no_gap() and run_from(file.pieces, 0) { @has_no_gap() }
  claim every stripe: Pointer? {
    @bytes_in(stripe) + bytes_in(result, stripe)
      == (old self).bytes_in(stripe) + bytes_in(file.pieces, stripe)
  }

  (size, count) = (put_size(name, file.pieces), file.pieces.size)
  replaced = @files.put(name, file) else {
    @files_size += size
    return []
  }

  @files_size += (count - replaced.pieces.size) * piece_size
  replaced.pieces
}

fn Catalog.remove(edit self, name: Str) -> File {
  claim @only_changes(old self, name) and (old @files).get(name) == result and not @files.has(name)
  claim if (old self).has_no_gap() { @has_no_gap() and run_from(result.pieces, 0) }
  claim every stripe: Pointer? {
    @bytes_in(stripe) + bytes_in(result.pieces, stripe) == (old self).bytes_in(stripe)
  }

  file = @files.remove(name) else panic("the change was checked")
  @files_size -= put_size(name, file.pieces)
  file
}

fn Catalog.splice(edit self, name: Str, from: Size, to: Size, pieces: [Piece]) -> List<Piece> {
  claim if (old self).has_no_gap()
      and (old @files).get(name) is some(found)
      and fits(found.pieces, from, to, pieces) {
    @only_changes(old self, name)
      and @has_spliced(old self, name, from, to, pieces)
      and @has_no_gap()
      and every stripe: Pointer? {
        @bytes_in(stripe) + bytes_in(result, stripe)
          == (old self).bytes_in(stripe) + bytes_in(pieces, stripe)
      }
  }

  edit file = @files.get(name) else panic("the change was checked")
  before = file.pieces.size
  dropped = file.splice(from, to, pieces)
  @files_size += (file.pieces.size - before) * piece_size
  dropped
}

// Each stripe of each live file.
pub fn Catalog.stripes(self) -> List<UsedStripe> {
  claim every which: Pointer? { used_in(result, which) == @bytes_in(which) }

  var stripes = List<UsedStripe>()
  stripes.reserve(@files.size)
  for entry in @files.iter() {
    invariant every which: Pointer? {
      used_in(stripes, which) + _rest.entries().sum(each => bytes_in(each.value.pieces, which))
        == @bytes_in(which)
    }

    stripes.append(entry.value.stripes())
  }

  stripes
}

// The live files, and then the history's.
pub fn Catalog.all_files(self) -> List<read File> {
  claim every found in result { @has_live(found) or @history.keeps(found) }
  claim every entry in @files.entries() { result.has(entry.value) }
  claim every found: File {
    if @history.keeps(found) { result.has(found) }
  }

  var all = List<read File>()
  all.reserve(@files.size)
  for entry in @files.iter() { all.push(entry.value) }
  all.append(@history.files())
  all
}

// Each name that any of these files has, live or in a snapshot.
pub fn Catalog.names_of(self, wanted: Set<File>) -> Losses {
  claim every entry in @files.entries() {
    if wanted.has(entry.value) { result.files.has(entry.key) }
  }

  claim every snapshot in @history.snapshots { snapshot.is_named_in(result.in_snapshots, wanted) }

  var files = List<Text>()
  for entry in @files.iter() {
    if wanted.has(entry.value) { files.push(entry.key) }
  }

  Losses { in_snapshots: @history.names_of(files, wanted), files }
}

// The shortest series of entries that builds this catalog: the live files, and then each snapshot
// with its versions.
pub fn Catalog.checkpoint(self) -> List<u8> {
  var out = List<u8>()
  out.reserve(@checkpoint_size())
  for entry in @files.iter() { entries.encode_put(edit out, entry.key, entry.value.pieces) }
  for snapshot in @history.snapshots { entries.encode_snapshot(edit out, snapshot) }
  out
}

pub fn Catalog.checkpoint_size(self) -> Size { @files_size + @history.size() }

// The most that `checkpoint_size` can be after a change whose encoding has this size.
pub fn Catalog.checkpoint_size_after(self, change: Change, change_size: Size) -> Size {
  size = @checkpoint_size()

  // A patch can also split one piece in two.
  grown = size + change_size + piece_size
  if @history.is_empty() { return grown }
  match change {
    // A file that's replaced or removed only moves to the history, if it stays at all. If a name is
    // new, the newest snapshot notes that it had no such file.
    :put(name, _) => grown + absence_size(name)
    :remove(_) | :delete_snapshot(_) => size
    :patch(name, _, _) | :truncate(name, _) => grown + @size_to_keep(name)
    :rename(from, to) => grown + @size_to_keep(from) + absence_size(to)
    :take_snapshot(_) => grown
    :restore(versions) => size + max(@growth_by_restoring(versions), 0)
  }
}

// This is exact, so that undoing an update that filled the pool isn't refused for want of room.
fn Catalog.growth_by_restoring(self, versions: Versions) -> Int {
  var growth = 0
  for (name, version) in versions.by_name.pairs() {
    growth += @size_to_keep(name)
    if version.file is some(file) { growth += put_size(name, file.pieces) }
    if @files.get(name) is some(file) { growth -= put_size(name, file.pieces) }

    // The newest snapshot no longer needs a version of its own.
    if @history.snapshots.last()?.earlier.by_name.get(name) == version {
      growth -= version_size(name, version.file)
    }
  }

  growth
}

// What the history would grow by, if a live file were to change.
fn Catalog.size_to_keep(self, name: Str) -> Size {
  newest = @history.snapshots.last() else return 0
  if newest.earlier.by_name.has(name) { 0 } else { version_size(name, @files.get(name)) }
}

// Builds the catalog from a series of changes, and also returns the stripes that the last one
// added. Returns none if they aren't changes that a pool makes.
pub fn Catalog.replay(changes: [u8]) -> (Catalog, List<Pointer>)? {
  claim if result is some((built, _)) { built.has_no_gap() }

  var catalog = Catalog {}, added = List<Pointer>(), input = cursor.new(changes)
  var doubts = Doubts.new()
  while not input.is_at_end() {
    decreases input.remaining()

    entry = entries.decode(edit input) catch _ { return none }
    change = match take entry {
      :change(made) => made
      :saved_snapshot(snapshot) => {
        if catalog.history.has(snapshot.name) { return none }
        catalog.history.push(snapshot)
        continue
      }
    }

    // These are the two steps of `History.delete`. Settling after each merge would go through the
    // later snapshots again and again, so that's done once, at the end.
    if change is :delete_snapshot(name) {
      at = catalog.history.position(name) catch _ { return none }
      var released = List<Piece>()
      catalog.history.merge(at, edit doubts, edit released)
      continue
    }

    catalog.check(change) catch _ { return none }
    if input.is_at_end() and change is :put(_, pieces) | :patch(_, _, pieces) {
      added = File { pieces }.stripes().map(stripe => stripe.pointer)
    }

    _ = catalog.apply(change)
  }

  _ = catalog.history.settle(doubts, 0, catalog.files)
  (catalog, added)
}
