// The snapshots. Each has only the files that differ from the next one's, and the newest has only
// those that differ from the live files. So a new snapshot is empty, and a file that's removed just
// moves from the live files to the newest snapshot, which takes no more room.
import sorted { SortedMap, SortedSet }
import ./catalog { entry_size }
import ./errors { Error, SnapshotFile }
import ./file { File, Piece }

// What a name stood for at some time, which may be no file.
pub data Version { file: File? }

pub fn Version.pieces(self) -> [Piece] {
  if @file is some(found) { found.pieces } else { [] }
}

pub type Versions {
  pub readonly by_name: SortedMap<Text, Version> = SortedMap(),
  // The bytes that they take in the journal.
  pub readonly size: Size = 0,
}

pub fn Versions.new() -> Versions { Versions {} }

pub fn Versions.put(edit self, name: Text, take version: Version) {
  @size += entry_size(name, version.file)
  if @by_name.put(name, version) is some(replaced) { @size -= entry_size(name, replaced.file) }
}

fn Versions.remove(edit self, name: Text) -> Version {
  version = @by_name.remove(name) else panic("the caller found it")
  @size -= entry_size(name, version.file)
  version
}

// Takes over the later versions of the names that it lacks. It adds the pieces of the others to
// `released`, and returns their names.
fn Versions.absorb(edit self, later: Versions, edit released: List<Piece>) -> List<Text> {
  var in_both = List<Text>()
  for entry in later.by_name.iter() {
    if @by_name.has(entry.key) {
      released.extend(entry.value.pieces())
      in_both.push(entry.key)
    } else {
      @put(entry.key, entry.value)
    }
  }

  in_both
}

pub fn Versions.pieces(self) -> List<Piece> {
  var pieces = List<Piece>()
  for entry in @by_name.iter() { pieces.extend(entry.value.pieces()) }
  pieces
}

pub data Snapshot { name: Text, earlier: Versions }

// The oldest snapshot is first.
pub type History { pub readonly snapshots: List<Snapshot> = [] }

pub fn History.new() -> History { History {} }

pub fn History.is_empty(self) -> Bool { @snapshots.is_empty() }

pub fn History.has(self, snapshot: Str) -> Bool { @snapshots.any(each => each.name == snapshot) }

pub fn History.position(self, snapshot: Str) -> Size fails Error {
  @snapshots.find_where(each => each.name == snapshot) else fail :no_snapshot(snapshot)
}

// The bytes that it takes in a checkpoint.
pub fn History.size(self) -> Size {
  @snapshots.sum(each => entry_size(each.name, File {}) + each.earlier.size)
}

pub fn History.push(edit self, take snapshot: Snapshot) { @snapshots.push(snapshot) }

// Removes the snapshot at a position, and returns the pieces that the history no longer has. The
// one before it takes over each version that they shared.
pub fn History.delete(edit self, at: Size, live: SortedMap<Text, File>) -> List<Piece> {
  deleted = @snapshots.remove(at)
  if at == 0 { return deleted.earlier.pieces() }
  var released = List<Piece>()
  for name in @snapshots[at - 1].earlier.absorb(deleted.earlier, edit released) {
    @forget_if_same(at - 1, name, live.get(name), edit released)
  }

  released
}

// The pieces of the versions that the snapshot at a position shares with no older one.
pub fn History.pieces_new_in(self, at: Size) -> List<Piece> {
  var pieces = List<Piece>()
  for (name, version) in @snapshots[at].earlier.by_name.pairs() {
    if at == 0 or @snapshots[at - 1].earlier.by_name.has(name) { pieces.extend(version.pieces()) }
  }

  pieces
}

// The file that a name stands for in the snapshot at a position, given the live one.
pub fn History.file_at(self, at: Size, name: Text, live: read File?) -> read File? {
  for later in at..@snapshots.size {
    if @snapshots[later].earlier.by_name.get(name) is some(version) { return version.file }
  }

  live
}

// The names under a prefix that have changed since the snapshot at a position, in order. Some may
// have changed back.
pub fn History.changed_since(self, at: Size, prefix: Str) -> List<Text> {
  var names = List<Text>()
  for later in at..@snapshots.size {
    versions = @snapshots[later].earlier.by_name
    names.append(sorted.with_prefix(versions.iter(), prefix).map((name, _) => name))
  }

  names.sort()
  names.dedup()
  names
}

// Call this before a live file changes. It adds any pieces that it keeps to `kept`.
pub fn History.keep(edit self, name: Text, live: read File?, edit kept: List<Piece>) {
  edit newest = @snapshots.last() else return
  if newest.earlier.by_name.has(name) { return }
  version = Version { file: live }
  kept.extend(version.pieces())
  newest.earlier.put(name, version)
}

// Forgets a snapshot's version of a file if the next has the same, and adds its pieces to
// `released`. So a file that comes and goes between two snapshots leaves nothing behind.
pub fn History.forget_if_same(
  edit self,
  at: Size,
  name: Text,
  live: read File?,
  edit released: List<Piece>,
) {
  version = @snapshots[at].earlier.by_name.get(name) else return
  if version.file != @file_at(at + 1, name, live) { return }
  released.extend(@snapshots[at].earlier.remove(name).pieces())
}

// The file of each version that has one.
pub fn History.files(self) -> List<read File> {
  var files = List<read File>()
  for snapshot in @snapshots {
    for entry in snapshot.earlier.by_name.iter() {
      if entry.value.file is some(file) { files.push(file) }
    }
  }

  files
}

pub fn History.pieces(self) -> List<Piece> {
  var pieces = List<Piece>()
  for snapshot in @snapshots { pieces.append(snapshot.earlier.pieces()) }
  pieces
}

// Names each lost file for each snapshot that has it, given the live files that are lost.
pub fn History.losses(self, live: [Text], is_lost: fn(File) -> Bool) -> List<SnapshotFile> {
  var names = SortedSet.of(live), losses = List<SnapshotFile>()
  for snapshot in reverse @snapshots {
    for (name, version) in snapshot.earlier.by_name.pairs() {
      if version.file is some(file) and is_lost(file) {
        _ = names.add(name)
      } else {
        _ = names.remove(name)
      }
    }

    for name in names.iter().descending() {
      losses.push(SnapshotFile { snapshot: snapshot.name, name })
    }
  }

  losses.reverse()
  losses
}
