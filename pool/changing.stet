// The path of a change. It's checked, the journal is compacted if that's due, any bytes are stored
// in fresh stripes, and then it's committed. `Room.judge` alone decides whether it fits.
part of stripefs

// Makes a change that writes bytes. It comes with no pieces, and gets those that hold the bytes.
fn Pool.change_contents(edit self, take change: Change, bytes: [u8]) fails Error {
  proved require change is :put(_, _) | :patch(_, _, _), change.pieces().is_empty()

  claim if (old self).is_plain() { @overlaps.is_idle() }
  claim if succeeds { @lacks_one_disk_at_most() }
  claim if succeeds and change is :put(name, _) { @stores(name, bytes) }
  claim if succeeds and change is :patch(name, at, _) {
    @has_overwritten(name, at, bytes, old self)
  }

  claim if change is :put(name, _) | :patch(name, _, _) {
    @keeps_files(old self, if succeeds { [name] } else { [] })
  }

  @prepare(change)

  // Whether it fits depends on where the holes are, so it's judged only after this has moved them.
  if @is_journal_long() { @compact() }
  offset = if change is :patch(_, at, _) { at } else { 0 }
  pieces = @store(change, offset, bytes)

  // An overwritten file is the new pieces, with its old bytes around them.
  spec made = change.with_pieces(pieces)
  prove if change is :patch(name, _, _) {
    every was: List<u8> {
      every now: List<u8> {
        if (old self).stores(name, was)
            and offset <= was.size
            and now == was[..offset] + bytes + was[min(offset + bytes.size, was.size)..] {
          would_store(@array, @catalog, made, name, now)
        }
      }
    }
  }

  @commit(change.with_pieces(pieces))
}

// Makes a change that writes no bytes of any file.
fn Pool.change_catalog(edit self, take change: Change) fails Error {
  proved require change.pieces().is_empty(), @catalog.can_supply(change)

  claim if (old self).is_plain() and change is not :restore(_) { @overlaps.is_idle() }
  claim if succeeds { @lacks_one_disk_at_most() }
  claim if succeeds {
    (old @catalog).reaches(change) and @has_made(change, old self)
  } else {
    identical(@catalog, old @catalog) and @keeps_files(old self, [])
  }

  claim if succeeds {
    @catalog.has_let_go(old @catalog, change) and @ledger.has_freed_the_rest(old @ledger)
  }

  @prepare(change)
  verdict = Room.of(@ledger, @journal).judge(@catalog, change)
  must_compact = match verdict {
    :fits => @is_journal_long()
    :fits_once_compacted => true
    // Compacting can't make it fit, and would show in `Space.catalog`, so a refusal writes nothing
    // once snapshots are involved. Without them a truncation or a rename compacts first, as a write
    // does. Nothing needs that, but it's what callers have always seen (NOTES.md).
    :full => @catalog.history.is_empty() and change is not :take_snapshot(_) and @is_journal_long()
  }

  if must_compact { @compact() }
  if verdict is :full { fail :full }
  spec made = change
  @commit(change)
  proof contents.all_is_carried_over(@array, old @array, old @ledger, @catalog, old @catalog, made)
}

// Every change begins here. It's refused if it makes no sense, or else if the disks can't take it.
fn Pool.prepare(edit self, change: Change) fails Error {
  claim if succeeds { @catalog.reaches(change) }
  claim identical(@catalog, old @catalog) and @spares(old self)
  claim @keeps_files(old self, [])

  @catalog.check(change)
  @unplug_misfits()
  if @is_interrupted { fail :interrupted }

  // Otherwise the change would rest on a journal that may need two disks that it doesn't have.
  require_no_needed_disk_offline(@array.members)
}

fn Pool.is_journal_long(self) -> Bool {
  Room.of(@ledger, @journal).is_journal_long(@catalog.checkpoint_size())
}

// Writes bytes to fresh stripes, and returns them as the pieces of a file from `offset` on. Nothing
// is written until there's sure to be room for both the stripes and the change that they're for.
fn Pool.store(edit self, change: Change, offset: Size, bytes: [u8]) -> List<Piece> fails Error {
  claim identical(@catalog, old @catalog) and @spares(old self)
  claim @keeps_files(old self, []) by {
    contents.files_stay(@array, old @array, old @ledger, @catalog)
  }

  claim if fails {
    @has_same_surplus(old self) and identical(@array, old @array)
  }

  claim if succeeds {
    end_of(result, result.size, offset) == offset + bytes.size
      and have_written(@array, result, offset, bytes)
  }

  claim if succeeds {
    run_from(result, offset) and @has_surplus_of(result, old self)
  }

  claim before Array.write(_, start, record) { (old self).is_clear(start, record.size) }

  proof free_space_is_clear(self)
  slots = @ledger.allocate_all(bytes.size, @label.record_size) else fail :full
  if Room.of(@ledger, @journal).judge(@catalog, change, slots.size) is :full {
    @ledger.release_all(slots)
    fail :full
  }

  var pieces = List<Piece>(), done = 0
  for filled, slot in slots {
    invariant @ledger.is_short_by(slots[filled..], old @ledger)
    invariant done == slots[..filled].sum(each => each.size)
    invariant every stripe: Pointer {
      @ledger.kept_bytes(stripe) == (old @ledger).kept_bytes(stripe)
    }

    // The pieces so far are on the disks, and are held, so that the next stripe can't land on them.
    invariant every piece in pieces { @ledger.holds(piece.pointer) }
    invariant have_written(@array, pieces, offset, bytes)
    invariant (old @ledger).is_intact(@array, old @array)
    invariant run_from(pieces, offset) and end_of(pieces, pieces.size, offset) == offset + done
    invariant every which: Pointer? {
      @ledger.live_bytes(which) == (old @ledger).live_bytes(which) + bytes_in(pieces, which)
    }

    proof ledger.the_next_slot_is_lent(@ledger, slots[filled..], old @ledger)
    spec before = @array
    pointer = @array.write(slot.start, bytes[done..done + slot.size])
    @ledger.count_file_stripe(pointer, slot.size)
    piece = Piece { offset: offset + done, skip: 0, size: slot.size, pointer }
    proof contents.a_fresh_stripe_adds_a_piece(@array, before, pieces, piece, offset, bytes)
    pieces.push(piece)
    done += slot.size
  }

  pieces
}

// Makes a change that has been checked, and has room. What it replaces is freed only once the
// labels have moved on.
fn Pool.commit(edit self, take change: Change) fails Error {
  proved require change.has_no_gap(), @catalog.reaches(change), @catalog.can_supply(change)
  proved require every which: Pointer? { bytes_in(change.pieces(), which) <= @surplus(which) }

  claim (old self).has_surplus_of(change.pieces(), self)
  claim never fails :full
  claim before Catalog.apply(_, _) { Pool.record returned _ }
  claim if succeeds { @lacks_one_disk_at_most() }
  claim if fails { identical(@catalog, old @catalog) }
  claim if fails { @keeps_files(old self, []) } by {
    contents.files_stay(@array, old @array, old @ledger, @catalog)
  }

  claim @spares(old self)
  claim if (old self).is_plain() and change is not :restore(_) { @overlaps.is_idle() }
  claim every stripe: Pointer {
    if @catalog.uses(stripe) { (old @ledger).holds(stripe) }
  }

  claim if succeeds { @has_made(change, old self) } by {
    contents.all_is_carried_over(@array, old @array, old @ledger, @catalog, old @catalog, change)
  }

  claim if succeeds {
    @catalog.has_let_go(old @catalog, change) and @ledger.has_freed_the_rest(old @ledger)
  }

  @record(change) catch e {
    prove every stripe: Pointer {
      bytes_in(change.pieces(), stripe) <= @ledger.live_bytes(stripe)
    }

    if change is :put(_, pieces) | :patch(_, _, pieces) { @ledger.drop(:live, pieces) }
    fail e
  }

  turnover = @catalog.apply(change)
  prove @ledger.allows(turnover)
  spec before = @ledger
  @ledger.apply(turnover)
  proof ledger.what_is_let_go_is_free(@ledger, before)
  @overlaps.add(turnover.restored)
  @overlaps.watch(turnover.kept)
  @overlaps.drop(turnover.dropped)
}

fn Pool.record(edit self, change: Change) fails Error {
  claim identical(@catalog, old @catalog) and @spares(old self)
  claim before Array.write(_, start, record) { (old self).is_clear(start, record.size) }
  claim before Label.write_to(_, _) { Journal.append returned _ }
  claim if succeeds { @lacks_one_disk_at_most() }
  claim if succeeds {
    Label.write_to returned _ and @label.head == @journal.blocks.last()
  } else {
    @journal.blocks == old @journal.blocks
  }

  proof free_space_is_clear(self)
  blocks_before = @journal.blocks.size
  @journal.append(edit @array, edit @ledger, @label.record_size, entries.encode(change))
  @write_labels(@label.generation + 1) catch e {
    @journal.cut_back(edit @ledger, blocks_before)
    fail e
  }
}
