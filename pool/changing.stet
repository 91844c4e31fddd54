// The path of a change.
part of stripefs

fn Pool.change_catalog(edit self, take change: Change) fails Error {
  proved require change.pieces().is_empty(), @catalog.can_supply(change)

  claim if (old self).is_plain() and change is not :restore(_) { @overlaps.is_idle() }
  claim if succeeds { @lacks_one_disk_at_most() }
  claim if succeeds {
    (old @catalog).reaches(change) and @has_made(change, old self)
  } else {
    identical(@catalog, old @catalog) and @keeps_files(old self, [])
  }

  claim if succeeds {
    @catalog.has_let_go(old @catalog, change) and @ledger.has_freed_the_rest(old @ledger)
  }

  @catalog.check(change)
  has_snapshots = not @catalog.history.is_empty() or change is :take_snapshot(_)
  @prepare(if has_snapshots { change } else { none })
  if not has_snapshots { @require_room(change) }
  spec made = change
  @commit(change)
  proof contents.all_is_carried_over(@array, old @array, old @ledger, @catalog, old @catalog, made)
}

// Every change begins here. One that's `planned` is refused before anything is written if it won't
// fit, and is otherwise sure of room for its entry.
fn Pool.prepare(edit self, planned: read Change? = none) fails Error {
  claim identical(@catalog, old @catalog) and @spares(old self)
  claim @keeps_files(old self, []) by {
    contents.files_stay(@array, old @array, old @ledger, @catalog)
  }

  @unplug_misfits()
  if @is_interrupted { fail :interrupted }

  // Otherwise the change would rest on a journal that may need two disks that it doesn't have.
  require_no_needed_disk_offline(@array.members)

  var needed = 0
  if planned is some(change) {
    @require_room(change)
    entry_size = change.size()
    needed =
      @worst_case(entry_size) + @worst_case(@catalog.checkpoint_size_after(change, entry_size))
  }

  is_journal_long = @journal_sectors() > 2 * @worst_case(@catalog.checkpoint_size())
  if is_journal_long or needed > @ledger.free_sectors() { @compact() }
}

// Writes bytes to fresh stripes, and returns them as the pieces of a file from `offset` on. `draft`
// is the change that will have those pieces. Nothing is written until there's sure to be room for
// both the stripes and that change.
fn Pool.store(edit self, draft: Change, offset: Size, bytes: [u8]) -> List<Piece> fails Error {
  claim identical(@catalog, old @catalog) and @spares(old self)
  claim @keeps_files(old self, []) by {
    contents.files_stay(@array, old @array, old @ledger, @catalog)
  }

  claim if fails {
    @has_same_surplus(old self) and identical(@array, old @array)
  }

  claim if succeeds {
    end_of(result, result.size, offset) == offset + bytes.size
      and have_written(@array, result, offset, bytes)
  }

  claim if succeeds {
    run_from(result, offset) and @has_surplus_of(result, old self)
  }

  claim before Array.write(_, start, record) { (old self).is_clear(start, record.size) }

  proof free_space_is_clear(self)
  geometry = @label.geometry
  journal_sectors = @journal_sectors()
  slots = @ledger.allocate_all(bytes.size, @label.record_size) else fail :full
  needed = room_needed(geometry, @catalog, draft, draft.size() + slots.size * piece_size)
  if needed > @ledger.free_sectors() + journal_sectors {
    @ledger.release_all(slots)
    fail :full
  }

  var pieces = List<Piece>(), done = 0
  for filled, slot in slots {
    invariant @ledger.is_short_by(slots[filled..], old @ledger)
    invariant done == slots[..filled].sum(each => each.size)
    invariant every stripe: Pointer {
      @ledger.kept_bytes(stripe) == (old @ledger).kept_bytes(stripe)
    }

    // The pieces so far are on the disks, and are held, so that the next stripe can't land on them.
    invariant every piece in pieces { @ledger.holds(piece.pointer) }
    invariant have_written(@array, pieces, offset, bytes)
    invariant (old @ledger).is_intact(@array, old @array)
    invariant run_from(pieces, offset) and end_of(pieces, pieces.size, offset) == offset + done
    invariant every which: Pointer? {
      @ledger.live_bytes(which) == (old @ledger).live_bytes(which) + bytes_in(pieces, which)
    }

    proof ledger.the_next_slot_is_lent(@ledger, slots[filled..], old @ledger)
    spec before = @array
    pointer = @array.write(slot.start, bytes[done..done + slot.size])
    @ledger.count_file_stripe(pointer, slot.size)
    piece = Piece { offset: offset + done, skip: 0, size: slot.size, pointer }
    proof contents.a_fresh_stripe_adds_a_piece(@array, before, pieces, piece, offset, bytes)
    pieces.push(piece)
    done += slot.size
  }

  pieces
}

// Makes a change that has been checked, and has room. What it replaces is freed only once the
// labels have moved on.
fn Pool.commit(edit self, take change: Change) fails Error {
  proved require change.has_no_gap(), @catalog.reaches(change), @catalog.can_supply(change)
  proved require every which: Pointer? { bytes_in(change.pieces(), which) <= @surplus(which) }

  claim (old self).has_surplus_of(change.pieces(), self)
  claim never fails :full
  claim before Catalog.apply(_, _) { Pool.record returned _ }
  claim if succeeds { @lacks_one_disk_at_most() }
  claim if fails { identical(@catalog, old @catalog) }
  claim if fails { @keeps_files(old self, []) } by {
    contents.files_stay(@array, old @array, old @ledger, @catalog)
  }

  claim @spares(old self)
  claim if (old self).is_plain() and change is not :restore(_) { @overlaps.is_idle() }
  claim every stripe: Pointer {
    if @catalog.uses(stripe) { (old @ledger).holds(stripe) }
  }

  claim if succeeds { @has_made(change, old self) } by {
    contents.all_is_carried_over(@array, old @array, old @ledger, @catalog, old @catalog, change)
  }

  claim if succeeds {
    @catalog.has_let_go(old @catalog, change) and @ledger.has_freed_the_rest(old @ledger)
  }

  @record(change) catch e {
    prove every stripe: Pointer {
      bytes_in(change.pieces(), stripe) <= @ledger.live_bytes(stripe)
    }

    if change is :put(_, pieces) | :patch(_, _, pieces) { @ledger.drop(:live, pieces) }
    fail e
  }

  turnover = @catalog.apply(change)
  prove @ledger.allows(turnover)
  spec before = @ledger
  @ledger.apply(turnover)
  proof ledger.what_is_let_go_is_free(@ledger, before)
  @overlaps.add(turnover.restored)
  @overlaps.watch(turnover.kept)
  @overlaps.drop(turnover.dropped)
}

fn Pool.record(edit self, change: Change) fails Error {
  claim identical(@catalog, old @catalog) and @spares(old self)
  claim before Array.write(_, start, record) { (old self).is_clear(start, record.size) }
  claim before Label.write_to(_, _) { Journal.append returned _ }
  claim if succeeds { @lacks_one_disk_at_most() }
  claim if succeeds {
    Label.write_to returned _ and @label.head == @journal.blocks.last()
  } else {
    @journal.blocks == old @journal.blocks
  }

  proof free_space_is_clear(self)
  blocks_before = @journal.blocks.size
  @journal.append(edit @array, edit @ledger, @label.record_size, change.encode())
  @write_labels(@label.generation + 1) catch e {
    @journal.cut_back(edit @ledger, blocks_before)
    fail e
  }
}

fn Pool.require_room(self, change: Change) fails Error {
  if change is :remove(_) | :delete_snapshot(_) { return }
  needed = room_needed(@label.geometry, @catalog, change, change.size())
  if needed > @ledger.free_sectors() + @journal_sectors() { fail :full }
}

// The sectors that have to be free or in the journal, for a change to be recorded.
fn room_needed(geometry: Geometry, files: Catalog, change: Change, entry_size: Size) -> Int {
  needed = held_back(geometry, files.checkpoint_size_after(change, entry_size))

  // A restore's entry is smaller than a checkpoint, so it fits in what's held back.
  if change is :restore(_) { needed } else { needed + journal.worst_case(geometry, entry_size) }
}

// The sectors that files may not have. The journal grows to twice the worst case of a checkpoint,
// and then needs room for a new one beside it. A removal's entry fits in the room that it takes off
// a checkpoint, apart from rounding, which the last term covers. If a snapshot keeps the file, it
// takes none off. But its entry is smaller than a checkpoint, so it fits once the journal has been
// compacted, which `prepare` sees to.
fn held_back(geometry: Geometry, checkpoint_size: Size) -> Int {
  3 * journal.worst_case(geometry, checkpoint_size) + allocation_unit
}

// Every change leaves this true, so that the next can compact the journal and remove a file.
fn Pool.has_room_for_journal(self) -> Bool {
  free = @ledger.free_sectors()
  free >= @worst_case(@catalog.checkpoint_size())
    and free + @journal_sectors() >= held_back(@label.geometry, @catalog.checkpoint_size())
}

fn Pool.journal_sectors(self) -> Int { @journal.usage.total() / @label.geometry.sector_size }

fn Pool.worst_case(self, size: Size) -> Int { journal.worst_case(@label.geometry, size) }
