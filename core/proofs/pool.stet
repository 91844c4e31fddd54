// Lemmas about a whole pool.
part of stripefs

proof fn two_offline_are_counted(members: [Member]) {
  claim every right in 0..members.size {
    every left in 0..right {
      members[left].disk.is_online
        or members[right].disk.is_online
        or members.count(member => not member.disk.is_online) > 1
    }
  }
}

proof fn free_space_is_clear(pool: Pool) {
  claim every start: Size {
    every size: Size {
      if pool.ledger.is_clear(start, size) { pool.is_clear(start, size) }
    }
  }

  prove every used: Pointer {
    if pool.is_in_use(used) {
      pool.journal.blocks.has(used) or pool.ledger.stripes.has(used)
    }
  } by {
    ledger.a_live_stripe_is_counted_once(pool.ledger, used)
    catalog.a_stripe_in_use_has_bytes(pool.catalog, used)
  }

  geometry = pool.label.geometry
  prove every start: Size {
    every size: RecordSize {
      every used: Pointer {
        if pool.ledger.is_clear(start, size) and pool.is_in_use(used) {
          start + geometry.sectors_for(size) <= used.start
            or used.start + geometry.sectors_for(used.size) <= start
        }
      }
    }
  } by {
    ledger.a_stripe_is_not_free(pool.ledger, pool.journal.blocks, used, max(start, used.start))
  }
}
