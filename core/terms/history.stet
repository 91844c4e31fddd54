// Terms for claims: what a snapshot shows, and the bytes that are kept for it.
part of history

pub spec fn Version.has_no_gap(self) -> Bool {
  if @file is some(found) { run_from(found.pieces, 0) }
}

// The bytes that it has in one stripe, or in all if `stripe` is none.
pub spec fn Version.bytes_in(self, stripe: Pointer?) -> Int {
  claim result >= 0

  if @file is some(found) { bytes_in(found.pieces, stripe) } else { 0 }
}

pub spec fn Versions.bytes_in(self, stripe: Pointer?) -> Int {
  claim result >= 0

  @by_name.entries().sum(entry => entry.value.bytes_in(stripe))
}

// These are the entries that a loop over the versions has yet to visit.
pub spec fn Versions.ends_with(self, rest: [sorted.Entry<Text, Version>]) -> Bool {
  all = @by_name.entries()
  rest.size <= all.size and identical(rest, all[all.size - rest.size..])
}

// It has each of the first's versions, and the second's for the other names.
pub spec fn Versions.is_union(self, first: Versions, second: Versions) -> Bool {
  every name: Text {
    @by_name.get(name) == (first.by_name.get(name) else second.by_name.get(name))
  }
}

pub spec fn History.bytes_in(self, stripe: Pointer?) -> Int {
  claim result >= 0

  @snapshots.sum(snapshot => snapshot.earlier.bytes_in(stripe))
}

pub spec fn History.keeps(self, found: File) -> Bool {
  any snapshot in @snapshots {
    any entry in snapshot.earlier.by_name.entries() { entry.value.file == found }
  }
}

pub spec fn History.points_to(self, stripe: Pointer) -> Bool {
  any snapshot in @snapshots {
    any entry in snapshot.earlier.by_name.entries() {
      entry.value.file is some(found) and found.points_to(stripe)
    }
  }
}

// The version that the snapshot at a position has for itself, if any.
pub spec fn History.version(self, at: Int, name: Text) -> Version? {
  if 0 <= at < @snapshots.size { @snapshots[at].earlier.by_name.get(name) } else { none }
}

// The file that the snapshot at a position shows under a name, given the live one.
pub spec fn History.shows(self, at: Int, name: Text, live: File?) -> File? {
  decreases @snapshots.size - at

  if at >= @snapshots.size { return live }
  if @version(at, name) is some(version) { version.file } else { @shows(at + 1, name, live) }
}

// Under a prefix, the snapshot at `from` shows what the one that `holders` gives does, or else the
// one at `to`. It has no other names.
pub spec fn History.leads_to(
  self,
  holders: Map<Text, Size>,
  prefix: Str,
  from: Int,
  to: Int,
) -> Bool {
  every name: Text {
    every live: File? {
      if name.starts_with(prefix) {
        @shows(from, name, live) == @shows(holders.get(name) else to, name, live)
      } else {
        not holders.has(name)
      }
    }
  }
}

pub spec fn History.place_of(self, snapshot: Str) -> Int? {
  @snapshots.find_where(each => each.name == snapshot)
}

pub spec fn History.has_same_names(self, before: History) -> Bool {
  @snapshots.size == before.snapshots.size
    and every at in 0..@snapshots.size { @snapshots[at].name == before.snapshots[at].name }
}

// Each snapshot shows what it did under a name, though the live file may have changed.
pub spec fn History.shows_as(self, live: File?, name: Text, before: History, was: File?) -> Bool {
  every at in 0..@snapshots.size { @shows(at, name, live) == before.shows(at, name, was) }
}

// It has the same snapshots as before, and they show the same.
pub spec fn History.shows_the_same(self, before: History, live: SortedMap<Text, File>) -> Bool {
  @has_same_names(before)
    and every name: Text { @shows_as(live.get(name), name, before, live.get(name)) }
}

// Under a name, the snapshot after the one at `at` shows what the one at `later` does.
spec fn History.is_followed_by(
  self,
  at: Int,
  later: Int,
  name: Text,
  live: SortedMap<Text, File>,
) -> Bool {
  at < later and @shows(at + 1, name, live.get(name)) == @shows(later, name, live.get(name))
}

// A snapshot was removed, and the one before it took over the versions that it lacked.
pub spec fn History.has_merged(self, gone: Int, before: History) -> Bool {
  size = @snapshots.size
  0 <= gone <= size
    and size == before.snapshots.size - 1
    and (every at in 0..size {
      @snapshots[at].name == before.snapshots[at + Int(at >= gone)].name
    })
    and every name: Text {
      every at in 0..size {
        @version(at, name)
          == if at == gone - 1 {
            before.version(at, name) else before.version(gone, name)
          } else {
            before.version(at + Int(at >= gone), name)
          }
      }
    }
}

// It has all the snapshots but one that `before` had, and they show the same.
pub spec fn History.lacks_only(
  self,
  gone: Int,
  before: History,
  live: SortedMap<Text, File>,
) -> Bool {
  @snapshots.size == before.snapshots.size - 1
    and (every at in 0..@snapshots.size {
      @snapshots[at].name == before.snapshots[at + Int(at >= gone)].name
    })
    and every name: Text {
      every at in 0..@snapshots.size {
        @shows(at, name, live.get(name)) == before.shows(at + Int(at >= gone), name, live.get(name))
      }
    }
}

// Each wanted file that the snapshot has for itself is among these.
pub spec fn Snapshot.is_named_in(self, named: [SnapshotFile], wanted: Set<File>) -> Bool {
  every entry in @earlier.by_name.entries() {
    if entry.value.file is some(found) and wanted.has(found) {
      named.has(SnapshotFile { snapshot: @name, name: entry.key })
    }
  }
}
