// Turns a list of disks into an open pool: reads the labels, loads the catalog, and mends any disk
// that a power failure left behind.
part of stripefs

fn members_of(take disks: List<Disk>) -> List<Member> {
  claim identical(result, disks.map(disk => Member { disk }))

  var members = List<Member>()
  for disk in take disks { members.push(Member { disk }) }
  members
}

fn read_labels(edit members: [Member]) -> (Label, List<Laggard>) fails Error {
  (newest, laggards) = label.read_newest(edit members) catch :no_pool {
    // A disk that's away may have a label.
    require_all_online(members)
    fail :no_pool
  }

  require_one_offline_at_most(members)
  (newest, laggards)
}

fn empty_pool(newest: Label, take members: List<Member>) -> Pool {
  claim result.leaks_nothing()

  Pool {
    array: Array.new(newest.geometry, members),
    label: newest,
    journal: Journal.new(),
    catalog: Catalog.new(),
    ledger: Ledger.of(newest.geometry, [], []) else panic("no stripe is in use"),
  }
}

// Reads the catalog that the label points to.
fn Pool.load(edit self, laggards: [Laggard]) fails Error {
  proved require @leaks_nothing()

  // A disk that has no label is stale, and may be in the wrong place or from somewhere else.
  claim if fails
      and any member in old @array.members { member.disk.is_online and member.health.is_stale } {
    identical(states(@array.members), states(old @array.members))
  }

  // Until they're checked, laggards are the first suspects, unless a disk is known to be stale.
  if not has_stale_disk_online(@array.members) {
    for laggard in laggards { @array.members[laggard.position].health.is_stale = true }
  }

  is_in_doubt = has_stale_disk_online(@array.members)
  depth: Depth = if is_in_doubt { :without_repair } else { :data_only }
  (loaded, changes) = journal.load(edit @array, @label.head, depth) else {
    // A disk that's away may have what's missing.
    require_all_online(@array.members)
    fail :damaged_catalog
  }

  (catalog, added) = Catalog.replay(changes) else fail :damaged_catalog
  (counted, is_any_shared) =
    ledger_for(@label.geometry, loaded.blocks, catalog) else fail :damaged_catalog
  if is_any_shared { @overlaps = overlaps_in(catalog, counted) }
  @ledger = counted
  @journal = loaded
  @catalog = catalog
  if not Room.of(@ledger, @journal).can_keep_up(@catalog.checkpoint_size()) {
    fail :damaged_catalog
  }

  if not is_in_doubt { return }

  // Now the repairs can be made. That meets each unreadable sector again.
  for edit member in @array.members { member.health.read_errors = 0 }
  if not laggards.is_empty() { return @catch_up(laggards, added) }
  for block in @journal.blocks {
    _ = @array.read(block, :data_only, _ => {})
  }
}

// Also says whether any stripe is shared. Returns none if the stripes can't all exist.
fn ledger_for(geometry: Geometry, blocks: [Pointer], catalog: Catalog) -> (Ledger, Bool)? {
  claim if result is some((built, _)) {
    built.geometry == geometry
      and built.balances(blocks)
      and (every which: Pointer? { built.live_bytes(which) == catalog.bytes_in(which) })
      and every stripe: Pointer { built.kept_bytes(stripe) == catalog.history.bytes_in(stripe) }
  }

  // Every piece is counted as live at first, and then the history's are moved over.
  kept = catalog.history.pieces()
  var stripes = catalog.stripes()
  if stripes.any(stripe => stripe.used_bytes > stripe.pointer.size) { return none }
  stripes.append(file.stripes_of(kept))
  listed = stripes.size
  distinct = file.merged(stripes)
  var made = try Ledger.of(geometry, blocks, distinct)
  turnover = Turnover { kept, dropped: kept }
  prove made.allows(turnover)
  made.apply(turnover)
  (made, distinct.size < listed)
}

// Watches each stripe that a live file shares with another, or with the history.
fn overlaps_in(catalog: Catalog, counted: Ledger) -> Overlaps {
  var made = Overlaps.new()
  for entry in catalog.files.iter() {
    shared = entry.value.stripes().filter(stripe => counted.has_other_users(stripe))
    if shared.is_empty() { continue }
    pointers = Set.of(shared.map(stripe => stripe.pointer))
    made.add(entry.value.pieces.filter(piece => pointers.has(piece.pointer)))
  }

  made
}

// Mends whatever the laggards may have missed, before they get labels that hide it. Calling them
// stale would be simpler, but then a power failure could leave a pool with no disk to spare.
fn Pool.catch_up(edit self, laggards: [Laggard], added: [Pointer]) {
  if laggards.any(laggard => not laggard.missed_a_change) { _ = @survey(:all_stripes) }
  var lost = List<Pointer>()
  for pointer in @journal.blocks + added {
    if not @array.read(pointer, :with_parity, _ => {}) { lost.push(pointer) }
  }

  for laggard in laggards {
    at = laggard.position
    may_lack_part = laggard.missed_a_change and lost.any(pointer => @array.touches(pointer, at))
    @array.members[at].health.is_stale = may_lack_part or not @array.members[at].disk.is_online
  }
}
