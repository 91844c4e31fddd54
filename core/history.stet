// The snapshots. Each has only the files that differ from the next one's, and the newest has only
// those that differ from the live files. So a new snapshot is empty, and a file that's removed just
// moves from the live files to the newest snapshot, which takes no more room.
part terms/history, proofs/history

import sorted { SortedMap }
import ./array { Pointer }
import ./differences { Differences }
import ./doubts { Doubts }
import ./entries { snapshot_size, version_size }
import ./errors { Error, SnapshotFile }
import ./file { File, Piece, bytes_in, run_from }

// What a name stood for at some time, which may be no file.
pub data Version { file: File? }

pub fn Version.pieces(self) -> [Piece] {
  if @file is some(found) { found.pieces } else { [] }
}

pub type Versions {
  pub readonly by_name: SortedMap<Text, Version> = SortedMap(),
  // The bytes that they take in the journal.
  pub readonly size: Size = 0,
}
  claim @by_name.is_valid()
  claim every entry in @by_name.entries() { entry.value.has_no_gap() }

pub fn Versions.new() -> Versions { Versions {} }

pub fn Versions.put(edit self, name: Text, take version: Version) {
  proved require version.has_no_gap()

  claim every other: Text {
    @by_name.get(other) == if other == name { some(version) } else { (old @by_name).get(other) }
  }

  claim every stripe: Pointer? {
    @bytes_in(stripe) + ((old @by_name).get(name)?.bytes_in(stripe) else 0)
      == (old self).bytes_in(stripe) + version.bytes_in(stripe)
  }

  @size += version_size(name, version.file)
  if @by_name.put(name, version) is some(replaced) { @size -= version_size(name, replaced.file) }
}

fn Versions.remove(edit self, name: Text) -> Version {
  claim (old @by_name).get(name) == result and not @by_name.has(name)
  claim every other: Text {
    other == name or @by_name.get(other) == (old @by_name).get(other)
  }

  claim every stripe: Pointer? {
    @bytes_in(stripe) + result.bytes_in(stripe) == (old self).bytes_in(stripe)
  }

  version = @by_name.remove(name) else panic("the caller found it")
  @size -= version_size(name, version.file)
  version
}

// Takes over the later versions of the names that it lacks. It adds the pieces of the others to
// `released`, and returns their names.
fn Versions.absorb(edit self, take later: Versions, edit released: List<Piece>) -> List<Text> {
  claim @is_union(old self, later)
  claim every stripe: Pointer? {
    @bytes_in(stripe) + bytes_in(released, stripe)
      == (old self).bytes_in(stripe) + bytes_in(old released, stripe) + later.bytes_in(stripe)
  }

  // Deleting snapshots from the newest would otherwise copy the same versions again and again.
  if later.by_name.size > 2 * @by_name.size {
    earlier = replace(edit self, later)
    return @add_all(earlier, edit released, is_preferred: true)
  }

  @add_all(later, edit released, is_preferred: false)
}

// Adds another's versions, and returns the names that both have. For those, it keeps the other's if
// that `is_preferred`, and adds the pieces of the one that it doesn't keep to `released`.
fn Versions.add_all(
  edit self,
  other: Versions,
  edit released: List<Piece>,
  is_preferred: Bool,
) -> List<Text> {
  spec all = other.by_name.entries()

  claim if is_preferred { @is_union(other, old self) } else { @is_union(old self, other) }
  claim every stripe: Pointer? {
    @bytes_in(stripe) + bytes_in(released, stripe)
      == (old self).bytes_in(stripe) + bytes_in(old released, stripe) + other.bytes_in(stripe)
  }

  var in_both = List<Text>()
  for entry in other.by_name.iter() {
    invariant other.ends_with(_rest.entries())
    invariant every name: Text {
      @by_name.get(name) == (old @by_name).get(name)
        or (other.by_name.has(name)
          and @by_name.get(name) == other.by_name.get(name)
          and (is_preferred or not (old @by_name).has(name)))
    }

    invariant every done in all[..all.size - _rest.entries().size] {
      @by_name.has(done.key) and if is_preferred { @by_name.get(done.key) == done.value }
    }

    invariant every stripe: Pointer? {
      @bytes_in(stripe)
          + bytes_in(released, stripe)
          + _rest.entries().sum(each => each.value.bytes_in(stripe))
        == (old self).bytes_in(stripe) + bytes_in(old released, stripe) + other.bytes_in(stripe)
    }

    if @by_name.get(entry.key) is some(own) {
      in_both.push(entry.key)
      released.extend(if is_preferred { own.pieces() } else { entry.value.pieces() })
      if not is_preferred { continue }
    }

    @put(entry.key, entry.value)
  }

  in_both
}

// Those of these names that it has a version of. It goes through whichever has fewer.
fn Versions.names_among(self, names: Map<Text, Size>) -> List<Text> {
  spec all = @by_name.entries()

  claim every name: Text { result.has(name) == (names.has(name) and @by_name.has(name)) }

  var found = List<Text>()
  if names.size < @by_name.size {
    for name, _ in names {
      if @by_name.has(name) { found.push(name) }
    }
  } else {
    for entry in @by_name.iter() {
      invariant @ends_with(_rest.entries())
      invariant every done in all[..all.size - _rest.entries().size] {
        if names.has(done.key) { found.has(done.key) }
      }

      if names.has(entry.key) { found.push(entry.key) }
    }
  }

  found
}

fn Versions.names(self, prefix: Str) -> List<Text> {
  claim every name: Text {
    result.has(name) == (@by_name.has(name) and name.starts_with(prefix))
  }

  proof a_prefix_picks_its_names(@by_name.entries(), prefix)
  sorted.with_prefix(@by_name.iter(), prefix).map((name, _) => name)
}

fn Versions.names_of(self, wanted: Set<File>) -> List<Text> {
  claim every entry in @by_name.entries() {
    if entry.value.file is some(found) and wanted.has(found) { result.has(entry.key) }
  }

  var names = List<Text>()
  for entry in @by_name.iter() {
    if entry.value.file is some(file) and wanted.has(file) { names.push(entry.key) }
  }

  names
}

fn Versions.files(self) -> List<read File> {
  claim every found in result {
    any entry in @by_name.entries() { entry.value.file == found }
  }

  claim every entry in @by_name.entries() {
    if entry.value.file is some(found) { result.has(found) }
  }

  var files = List<read File>()
  for entry in @by_name.iter() {
    if entry.value.file is some(file) { files.push(file) }
  }

  files
}

pub fn Versions.pieces(self) -> List<Piece> {
  claim every stripe: Pointer? { bytes_in(result, stripe) == @bytes_in(stripe) }

  var pieces = List<Piece>()
  for entry in @by_name.iter() {
    invariant every stripe: Pointer? {
      bytes_in(pieces, stripe) + _rest.entries().sum(each => each.value.bytes_in(stripe))
        == @bytes_in(stripe)
    }

    pieces.extend(entry.value.pieces())
  }

  pieces
}

// `earlier` has what each name stood for then, if that differs in the next snapshot or the live
// files.
pub data Snapshot { name: Text, earlier: Versions }

// The oldest snapshot is first.
pub type History { pub readonly snapshots: List<Snapshot> = [] }

pub fn History.new() -> History { History {} }

pub fn History.is_empty(self) -> Bool { @snapshots.is_empty() }

pub fn History.has(self, snapshot: Str) -> Bool { @snapshots.any(each => each.name == snapshot) }

pub fn History.position(self, snapshot: Str) -> Size fails Error {
  claim if succeeds { @place_of(snapshot) == result } else { @place_of(snapshot) is none }

  @snapshots.find_where(each => each.name == snapshot) else fail :no_snapshot(snapshot)
}

// The bytes that it takes in a checkpoint.
pub fn History.size(self) -> Size { @snapshots.sum(each => snapshot_size(each)) }

pub fn History.push(edit self, take snapshot: Snapshot) {
  claim identical(@snapshots, old @snapshots + [snapshot])
  claim if snapshot.earlier.by_name.entries().is_empty() {
    every name: Text {
      every live: File? {
        every at in 0..@snapshots.size {
          @shows(at, name, live) == (old self).shows(at, name, live)
        }
      }
    }
  }

  @snapshots.push(snapshot)
}

// Removes the snapshot at a position, and returns the pieces that the history no longer has.
pub fn History.delete(edit self, at: Size, live: SortedMap<Text, File>) -> List<Piece> {
  claim @lacks_only(at, old self, live)
  claim every stripe: Pointer? {
    @bytes_in(stripe) + bytes_in(result, stripe) == (old self).bytes_in(stripe)
  }

  var doubts = Doubts.new(), released = List<Piece>()
  @merge(at, edit doubts, edit released)
  proof the_rest_show_the_same(self, old self, at, live)
  released.append(@settle(doubts, max(at - 1, 0), live))
  released
}

// The first step of deleting a snapshot. The one before it takes over each version that they
// shared, and any doubts about those. Where both had a version, the file may have changed back, so
// the one that stays is in doubt too.
pub fn History.merge(edit self, at: Size, edit doubts: Doubts, edit released: List<Piece>) {
  claim @has_merged(at, old self)
  claim every stripe: Pointer? {
    @bytes_in(stripe) + bytes_in(released, stripe)
      == (old self).bytes_in(stripe) + bytes_in(old released, stripe)
  }

  deleted = @snapshots.remove(at)
  inherited = doubts.remove(deleted.name)
  if at == 0 { return released.append(deleted.earlier.pieces()) }
  in_both = @snapshots[at - 1].earlier.absorb(take deleted.earlier, edit released)
  doubts.add(@snapshots[at - 1].name, in_both)
  doubts.add(@snapshots[at - 1].name, inherited)
}

// The second step, which finishes any number of merges in one pass. It forgets each version in
// doubt that isn't needed, and returns their pieces. No snapshot before `from` may have any doubts.
pub fn History.settle(
  edit self,
  take doubts: Doubts,
  from: Size,
  live: SortedMap<Text, File>,
) -> List<Piece> {
  claim @shows_the_same(old self, live)
  claim every stripe: Pointer? {
    @bytes_in(stripe) + bytes_in(result, stripe) == (old self).bytes_in(stripe)
  }

  // A version in doubt waits here, with its snapshot's position, until a later snapshot has a
  // version of that name to compare it with.
  var waiting = Map<Text, Size>()
  var differences = Differences.new(), released = List<Piece>()
  for at in from..@snapshots.size {
    invariant @shows_the_same(old self, live)
    invariant every name, holder in waiting { (old self).is_followed_by(holder, at, name, live) }

    if waiting.is_empty() and doubts.is_empty() { break }
    spec before = self
    spec pending = waiting
    found = @snapshots[at].earlier.names_among(waiting)
    for done, name in found {
      invariant @shows_the_same(old self, live)
      invariant every other, holder in waiting {
        pending.get(other) == holder and not found[..done].has(other)
      }

      holder = waiting.swap_remove(name) else continue
      if @repeats(holder, name, @file_at(at, name, live.get(name)), edit differences) {
        @forget(holder, name, edit released)
      }
    }

    names = doubts.remove(@snapshots[at].name)
    waiting.reserve(names.size)
    for name in names { _ = waiting.get_or_insert(name, at) }
  }

  for name, holder in waiting {
    if @repeats(holder, name, live.get(name), edit differences) {
      @forget(holder, name, edit released)
    }
  }

  released
}

// The pieces of the versions that the snapshot at a position shares with no older one.
pub fn History.pieces_new_in(self, at: Size) -> List<Piece> {
  var pieces = List<Piece>()
  for (name, version) in @snapshots[at].earlier.by_name.pairs() {
    if at == 0 or @snapshots[at - 1].earlier.by_name.has(name) { pieces.extend(version.pieces()) }
  }

  pieces
}

// The file that a name stands for in the snapshot at a position, given the live one.
pub fn History.file_at(self, at: Size, name: Text, live: read File?) -> read File? {
  claim result == @shows(at, name, live)

  for later in at..@snapshots.size {
    invariant @shows(later, name, live) == @shows(at, name, live)

    if @snapshots[later].earlier.by_name.get(name) is some(version) { return version.file }
  }

  live
}

// Whether some snapshot has the live file of this name, and so no copy of its pieces.
pub fn History.shows_live(self, name: Str) -> Bool {
  @snapshots.last() is some(newest) and not newest.earlier.by_name.has(name)
}

// The names under a prefix that have changed since the snapshot at a position, though some may have
// changed back. Each comes with the first snapshot from there on that has a version of it, so that
// `file_at` needn't search for that.
pub fn History.changed_since(self, at: Size, prefix: Str) -> Map<Text, Size> {
  claim @leads_to(result, prefix, at, @snapshots.size)

  var holders = Map<Text, Size>()
  for later in at..@snapshots.size {
    // A name that hasn't turned up yet is the same in `later` as in the first.
    invariant @leads_to(holders, prefix, at, later)

    for name in @snapshots[later].earlier.names(prefix) { _ = holders.get_or_insert(name, later) }
  }

  holders
}

// Call this before a live file changes. It adds any pieces that it keeps to `kept`.
pub fn History.keep(edit self, name: Text, live: read File?, edit kept: List<Piece>) {
  proved require live is none or live is some(found) and run_from(found.pieces, 0)

  // No snapshot then depends on what that name stands for.
  claim @has_same_names(old self)
  claim every other: Text {
    every file: File? {
      @shows_as(file, other, old self, if other == name { live } else { file })
    }
  } by {
    if not @snapshots.is_empty() {
      alike_back_to(
        self,
        old self,
        0,
        @snapshots.size - 1,
        0,
        other,
        file,
        if other == name { live } else { file },
      )
    }
  }

  claim every stripe: Pointer? {
    added = bytes_in(kept, stripe) - bytes_in(old kept, stripe)
    @bytes_in(stripe) == (old self).bytes_in(stripe) + added
      and added <= Version { file: live }.bytes_in(stripe)
  }

  claim if not (old self).shows_live(name) { identical(self, old self) and kept == old kept }

  edit newest = @snapshots.last() else return
  if newest.earlier.by_name.has(name) { return }
  version = Version { file: live }
  kept.extend(version.pieces())
  newest.earlier.put(name, version)
}

// Whether the snapshot at a position has a version that it doesn't need, because the same file
// comes `next`: in the snapshot after it, or among the live files if it's the newest.
pub fn History.repeats(
  self,
  at: Size,
  name: Text,
  next: read File?,
  edit differences: Differences,
) -> Bool {
  claim result == (@version(at, name) is some(version) and version.file == next)

  version = @snapshots[at].earlier.by_name.get(name) else return false
  differences.are_same(name, version.file, next)
}

// Drops a version that the snapshot at a position `repeats`, and adds its pieces to `released`. So
// a file that comes and goes between two snapshots leaves nothing behind.
pub fn History.forget(edit self, at: Size, name: Text, edit released: List<Piece>) {
  proved require @version(at, name) is not none

  claim @has_same_names(old self)
  claim every other: Text {
    every file: File? {
      if other != name or (old self).shows(at, name, file) == (old self).shows(at + 1, name, file) {
        @shows_as(file, other, old self, file)
      }
    }
  } by {
    alike_back_to(self, old self, at + 1, @snapshots.size, 0, other, file, file)
    alike_back_to(self, old self, 0, at, 0, other, file, file)
  }

  claim every stripe: Pointer? {
    @bytes_in(stripe) + bytes_in(released, stripe)
      == (old self).bytes_in(stripe) + bytes_in(old released, stripe)
  }

  released.extend(@snapshots[at].earlier.remove(name).pieces())
}

// The file of each version that has one.
pub fn History.files(self) -> List<read File> {
  claim every found in result { @keeps(found) }
  claim every snapshot in @snapshots {
    every entry in snapshot.earlier.by_name.entries() {
      if entry.value.file is some(found) { result.has(found) }
    }
  }

  var files = List<read File>()
  for snapshot in @snapshots { files.append(snapshot.earlier.files()) }
  files
}

pub fn History.pieces(self) -> List<Piece> {
  claim every stripe: Pointer? { bytes_in(result, stripe) == @bytes_in(stripe) }

  var pieces = List<Piece>()
  for done, snapshot in @snapshots {
    invariant every stripe: Pointer? {
      bytes_in(pieces, stripe) == @snapshots[..done].sum(each => each.earlier.bytes_in(stripe))
    }

    pieces.append(snapshot.earlier.pieces())
  }

  pieces
}

// Names each of these files for each snapshot that has it, given the names of the live ones.
pub fn History.names_of(self, take names: List<Text>, wanted: Set<File>) -> List<SnapshotFile> {
  claim every snapshot in @snapshots { snapshot.is_named_in(result, wanted) }

  var named = List<SnapshotFile>()
  for at, snapshot in reverse @snapshots {
    invariant every newer in @snapshots[at..] { newer.is_named_in(named, wanted) }

    // It has the files of the one after it, apart from its own versions.
    names.retain(name => not snapshot.earlier.by_name.has(name))
    names.append(snapshot.earlier.names_of(wanted))
    names.sort()
    named.append(names.reversed().map(name => SnapshotFile { snapshot: snapshot.name, name }))
  }

  named.reverse()
  named
}
