// Lemmas about a whole pool, and its main rule from end to end.
part of stripefs

proof fn free_space_is_clear(pool: Pool) {
  claim every start: Size {
    every size: Size {
      if pool.ledger.is_clear(start, size) { pool.is_clear(start, size) }
    }
  }

  prove every used: Pointer {
    if pool.is_in_use(used) {
      pool.journal.blocks.has(used) or pool.ledger.stripes.has(used)
    }
  } by {
    catalog.a_stripe_in_use_has_bytes(pool.catalog, used)
    history.a_kept_stripe_has_bytes(pool.catalog.history, used)
  }

  geometry = pool.label.geometry
  prove every start: Size {
    every size: RecordSize {
      every used: Pointer {
        if pool.ledger.is_clear(start, size) and pool.is_in_use(used) {
          start + geometry.sectors_for(size) <= used.start
            or used.start + geometry.sectors_for(used.size) <= start
        }
      }
    }
  } by {
    ledger.a_stripe_is_not_free(pool.ledger, pool.journal.blocks, used, max(start, used.start))
  }
}

// `pool` is `before` without one file, which had these stripes.
proof fn an_unshared_stripe_is_freed(
  pool: Pool,
  before: Pool,
  name: Text,
  stripes: [UsedStripe],
  stripe: UsedStripe,
) {
  require before.catalog.files.get(name) is some(found)
    and file.used_in(stripes, stripe.pointer) == bytes_in(found.pieces, stripe.pointer)
  require stripes.has(stripe), not before.is_shared(name, stripe)
  require pool.catalog.has_let_go(before.catalog, :remove(name)), pool.has_same_surplus(before)
  require pool.ledger.has_freed_the_rest(before.ledger)

  claim pool.ledger.is_clear(stripe.pointer.start, stripe.pointer.size)

  prove stripe.used_bytes <= file.used_in(stripes, stripe.pointer)
}

// Whatever a pool holds, a file that's written to it reads back with any one disk missing. This
// returns none if the write fails, or if some other disk is offline or of the wrong kind.
fn reads_back_without(take pool: Pool, name: Str, written: [u8], lost: Size) -> Bool? {
  claim result != false

  pool.write(name, written) catch _ { return none }
  spec before = pool.array
  pool.disk(lost).unplug()
  for at, member in pool.array.members {
    if not label.suits(member.disk, pool.array.geometry) { return none }
    if at != lost and not member.disk.is_online { return none }
  }

  proof contents.files_stay(pool.array, before, pool.ledger, pool.catalog)
  prove pool.stores(name, written) and pool.has_enough_disks()
  found = pool.read(name) catch _ { return false }
  found == written
}

// Whatever a pool holds, a file that's written over after a snapshot reads back from it with any
// one disk missing. This returns none as `reads_back_without` does.
fn outlasts_an_update(take pool: Pool, name: Str, first: [u8], second: [u8], lost: Size) -> Bool? {
  claim result != false

  pool.write(name, first) catch _ { return none }
  pool.take_snapshot("before") catch _ { return none }
  pool.write(name, second) catch _ { return none }
  spec before = pool.array
  pool.disk(lost).unplug()
  for at, member in pool.array.members {
    if not label.suits(member.disk, pool.array.geometry) { return none }
    if at != lost and not member.disk.is_online { return none }
  }

  proof contents.files_stay(pool.array, before, pool.ledger, pool.catalog)
  prove pool.stores_in("before", name, first) and pool.has_enough_disks()
  found = pool.read_in("before", name) catch _ { return false }
  found == first
}
