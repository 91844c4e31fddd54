// Which of a pool's disks can be used. Only `unplug_misfits` changes anything. Each `require_`
// function just fails if the disks aren't fit for what comes next.
part of stripefs

// `disk` can't see what its caller does, so each call that uses the disks begins with this.
fn Pool.unplug_misfits(edit self) {
  claim @has_no_misfit_online() and @spares(old self)
  claim @keeps_files(old self, []) by {
    contents.files_stay(@array, old @array, old @ledger, @catalog)
  }

  claim if (old self).has_no_misfit_online() {
    identical(states(@array.members), states(old @array.members))
  }

  for edit member in @array.members {
    if not label.suits(member.disk, @label.geometry) { member.disk.unplug() }
  }
}

fn first_offline(members: [Member]) -> Size? {
  members.find_where(member => not member.disk.is_online)
}

// Whether more disks are offline than parity can cover for.
fn has_two_offline(members: [Member]) -> Bool {
  members.count(member => not member.disk.is_online) > 1
}

fn has_stale_disk_online(members: [Member]) -> Bool {
  members.any(member => member.disk.is_online and member.health.is_stale)
}

// Whether the pool can't do without a disk, because some other one is offline or stale.
fn is_needed(members: [Member], at: Size) -> Bool {
  for other, member in members {
    if other != at and (member.health.is_stale or not member.disk.is_online) { return true }
  }

  false
}

fn require_all_online(members: [Member]) fails Error {
  if first_offline(members) is some(at) { fail :offline(at) }
}

fn require_one_offline_at_most(members: [Member]) fails Error {
  if has_two_offline(members) { require_all_online(members) }
}

// This is stricter, since it also counts a disk that's stale.
fn require_no_needed_disk_offline(members: [Member]) fails Error {
  if first_offline(members) is some(at) and is_needed(members, at) { fail :offline(at) }
}

// Fails if disks went offline during a write: a new one that was just put in, or any two.
fn require_redundancy(members: [Member], newcomer: Size? = none) fails Error {
  claim if succeeds { lack_one_at_most(members) }

  if newcomer is some(at) and not members[at].disk.is_online { fail :offline(at) }
  if has_two_offline(members) { fail :interrupted }
}

fn Pool.require_usable(self) fails Error {
  if @is_interrupted { fail :interrupted }
  require_one_offline_at_most(@array.members)
}
