// A walk goes through the files, the snapshots and the journal, and repairs their stripes. A scrub,
// a rebuild and a replacement are each a walk with another scope.
part of stripefs

// `files_on` is every stripe of each file that has a part on one disk, and the whole journal, since
// those files can't be found without it.
type Scope = stale_stripes | all_stripes | files_on(Size)

data Findings { walk: Walk, lost: Losses, is_journal_sound: Bool }

fn Findings.outcome(self) -> Walk fails Error {
  if not @lost.in_snapshots.is_empty() { fail :damaged_in_snapshots(@lost) }
  if not @lost.files.is_empty() { fail :damaged(@lost.files) }
  @walk
}

fn Pool.walk(edit self, scope: Scope) -> Walk fails Error {
  claim if fails :damaged(_) or fails :damaged_in_snapshots(_) { @are_all_online() }

  @require_usable()
  findings = @survey(scope)
  @require_usable()
  @settle(findings)

  // A file that can't be read may only need a disk to be plugged back in.
  if not findings.lost.is_empty() { require_all_online(@array.members) }
  findings.outcome()
}

// Repairs what it can of the files, the snapshots and the journal.
fn Pool.survey(edit self, scope: Scope) -> Findings {
  claim never uses simulated.Disk.write except [array.repair_column]
  claim never uses simulated.Disk.read except [Array.read]
  claim @array.keeps_outgoing(old @array)

  // It visits only stripes that are in use.
  claim before Array.read(_, pointer, _, _) { (old self).is_in_use(pointer) }

  // Each file that's in scope is named as lost, or all of its stripes were mended.
  claim every entry in old @catalog.files.entries() {
    if (old self).is_in_scope(entry.value, scope) {
      result.lost.files.has(entry.key) or was_mended(entry.value)
    }
  }

  // So is each file of each snapshot.
  claim every snapshot in old @catalog.history.snapshots {
    every entry in snapshot.earlier.by_name.entries() {
      if entry.value.file is some(found) and (old self).is_in_scope(found, scope) {
        result.lost.in_snapshots.has(SnapshotFile { snapshot: snapshot.name, name: entry.key })
          or was_mended(found)
      }
    }
  }

  repairs_before = @repairs()
  var stripes = 0
  lost = @users_of(scope, mend(edit @array, @stripes_for(scope), scope, edit stripes))
  is_journal_sound = mend(edit @array, @journal.blocks, scope, edit stripes).is_empty()
  Findings { walk: Walk { stripes, repairs: @repairs() - repairs_before }, lost, is_journal_sound }
}

// Names the files that a scope takes in and that have any of these stripes. Those are the ones that
// are lost if the stripes are broken, or that would be if they were erased.
fn Pool.users_of(self, scope: Scope, stripes: Set<Pointer>) -> Losses {
  claim every entry in @catalog.files.entries() {
    if @is_user(entry.value, scope, stripes) { result.files.has(entry.key) }
  }

  claim every snapshot in @catalog.history.snapshots {
    every entry in snapshot.earlier.by_name.entries() {
      if entry.value.file is some(found) and @is_user(found, scope, stripes) {
        result.in_snapshots.has(SnapshotFile { snapshot: snapshot.name, name: entry.key })
      }
    }
  }

  if stripes.is_empty() { return Losses {} }
  var users = Set<File>()
  all = @catalog.all_files()
  for done, found in all {
    invariant every earlier in all[..done] {
      if @is_user(earlier, scope, stripes) { users.has(earlier) }
    }

    if @takes_in(scope, found) and found.pieces.any(piece => stripes.has(piece.pointer)) {
      _ = users.add(found)
    }
  }

  @catalog.names_of(users)
}

fn Pool.takes_in(self, scope: Scope, found: File) -> Bool {
  claim if @is_in_scope(found, scope) { result }

  :files_on(at) = scope else return true
  found.pieces.any(piece => @array.touches(piece.pointer, at))
}

// The stripes of the files that a scope takes in, each once.
fn Pool.stripes_for(self, scope: Scope) -> List<Pointer> {
  claim every pointer in result { @is_in_use(pointer) }
  claim every found: File {
    if (@catalog.has_live(found) or @catalog.history.keeps(found)) and @is_in_scope(found, scope) {
      every piece in found.pieces { result.has(piece.pointer) }
    }
  }

  var pointers = List<Pointer>(), shared = Set<Pointer>()
  all = @catalog.all_files()
  pointers.reserve(all.size)
  for done, found in all {
    invariant every earlier in all[..done] {
      if @is_in_scope(earlier, scope) {
        every piece in earlier.pieces { pointers.has(piece.pointer) }
      }
    }

    if not @takes_in(scope, found) { continue }
    spec before = pointers
    stripes = found.stripes()
    for at, stripe in stripes {
      invariant every pointer in shared { pointers.has(pointer) }
      invariant every pointer in before { pointers.has(pointer) }
      invariant every earlier in stripes[..at] { pointers.has(earlier.pointer) }

      if @ledger.has_other_users(stripe) and not shared.add(stripe.pointer) { continue }
      pointers.push(stripe.pointer)
    }
  }

  pointers
}

// Repairs each stripe that's in scope, and returns those that are beyond repair.
fn mend(edit disks: Array, pointers: [Pointer], scope: Scope, edit visited: Int) -> Set<Pointer> {
  claim never uses simulated.Disk.write except [array.repair_column]
  claim disks.geometry == old disks.geometry and disks.keeps_outgoing(old disks)
  claim if scope is not :stale_stripes {
    every pointer in pointers {
      result.has(pointer) or Array.read(pointer: pointer, depth: :with_parity) returned true
    }
  }

  var broken = Set<Pointer>()
  for pointer in pointers {
    if scope is :stale_stripes and not disks.touches_stale_disk(pointer) { continue }
    visited += 1
    if not disks.read(pointer, :with_parity, _ => {}) { _ = broken.add(pointer) }
  }

  broken
}

fn Pool.repairs(self) -> Int { @array.members.sum(member => member.health.repairs) }

// Writes the labels after a survey. If no file was lost, the disks that are online aren't stale.
fn Pool.settle(edit self, findings: Findings, newcomer: Size? = none) fails Error {
  claim if fails {
    if @has_lost(newcomer) { fails :offline(_) } else { fails :interrupted }
  }

  claim if succeeds { @lacks_one_disk_at_most() and not @has_lost(newcomer) }

  // The catalog is all in memory, so it can be written again.
  if not findings.is_journal_sound { @compact(newcomer) }
  if findings.lost.is_empty() {
    for edit member in @array.members {
      if member.disk.is_online { member.health.is_stale = false }
    }
  }

  @write_labels(@label.generation + 1, newcomer)
}
