// Lemmas about counting addresses.
part of ledger

// Holes begin and end at even addresses.
spec fn are_in_pairs(allocator: Allocator) -> Bool {
  every address: Int {
    address % 2 != 0 or allocator.is_free(address) == allocator.is_free(address + 1)
  }
}

proof fn a_new_ledger_balances(ledger: Ledger, stripes: [Pointer]) {
  spec geometry = ledger.geometry

  require ledger.stripes.is_empty(), ledger.uses.is_empty(), ledger.held == Usage {}
  require ledger.snapshot_stripes.is_empty(), ledger.snapshots == Usage {}
  require ledger.allocator.is_valid(),
    every stripe in stripes { stripe.start % allocation_unit == 0 }
  require ledger.allocator.free + sectors_of(geometry, stripes) == geometry.addresses()
  require every address: Int {
    Int(ledger.is_free(address)) + users(geometry, stripes, address)
      == Int(0 <= address < geometry.addresses())
  }

  claim ledger.balances(stripes)

  prove every address: Int {
    address % 2 != 0 or ledger.is_free(address) == ledger.is_free(address + 1)
  }
}

pub proof fn a_block_is_lent(ledger: Ledger, blocks: [Pointer], at: Int) {
  require ledger.balances(blocks), 0 <= at < blocks.size

  claim ledger.has_lent(blocks[at].start, blocks[at].size)
}

pub proof fn counting_a_block_balances(before: Ledger, after: Ledger, blocks: [Pointer], at: Int) {
  require 0 <= at < blocks.size, before.balances(blocks), after.is_valid()
  require after.exceeds(before, blocks[at].start, blocks[at].size)

  claim after.balances(blocks.without(at))
}

proof fn a_run_is_in_pairs(before: Allocator, after: Allocator, run: Run, wanted: Int) {
  require are_in_pairs(before), run.sectors > 0, wanted % 2 == 0
  require every address: Int {
    Int(after.is_free(address)) + Int(run.has(address)) == Int(before.is_free(address))
  }

  require not before.is_free(run.start - 1)
  require run.sectors == wanted or not before.is_free(run.start + run.sectors)

  claim run.start % 2 == 0 and run.sectors % 2 == 0 and are_in_pairs(after)
}

// A record that's cut to fit a run takes all of it.
proof fn a_run_fits_its_record(geometry: Geometry, sectors: Size, size: RecordSize) {
  spec room = (sectors - sectors.ceil_div(geometry.disks)) * geometry.sector_size

  require 0 < sectors <= geometry.sectors_for(size), sectors % 2 == 0

  claim room > 0 and geometry.sectors_for(min(size, room)) == sectors
}

// No other stripe begins where a file's does, or has any of its addresses.
proof fn a_stripe_is_alone(ledger: Ledger, at: Int) {
  spec stripe = ledger.stripes[at]
  spec others = ledger.stripes.without(at)

  require ledger.is_valid(), 0 <= at < ledger.stripes.size

  claim every other in others { other.start != stripe.start }
  claim every other in ledger.stripes { other == stripe or others.has(other) }
  claim every address: Int {
    users(ledger.geometry, ledger.stripes, address)
      == users(ledger.geometry, others, address)
        + Int(ledger.geometry.spans(stripe.start, stripe.size, address))
  }

  prove ledger.counts(stripe.start) <= 1
}

proof fn one_less(geometry: Geometry, usage: Usage, stripes: [Pointer], stripe: Pointer) {
  spec rest = less(stripes, stripe)

  require is_usage_of(usage, geometry, stripes), stripes.has(stripe)

  claim usage.data - stripe.size == rest.sum(each => each.size)
  claim usage.parity - geometry.parity_for(stripe.size)
    == rest.sum(each => geometry.parity_for(each.size))
  claim usage.padding - geometry.padding_for(stripe.size)
    == rest.sum(each => geometry.padding_for(each.size))
  claim every other: Pointer {
    rest.count_of(other) == stripes.count_of(other) - Int(other == stripe)
  }
}

pub proof fn usage_fills_its_sectors(usage: Usage, geometry: Geometry, stripes: [Pointer]) {
  require is_usage_of(usage, geometry, stripes)

  claim usage.data + usage.parity + usage.padding
    == sectors_of(geometry, stripes) * geometry.sector_size

  each_stripe_fills_its_sectors(geometry, stripes)
}

proof fn each_stripe_fills_its_sectors(geometry: Geometry, stripes: [Pointer]) {
  claim stripes.sum(stripe => stripe.size)
      + stripes.sum(stripe => geometry.parity_for(stripe.size))
      + stripes.sum(stripe => geometry.padding_for(stripe.size))
    == sectors_of(geometry, stripes) * geometry.sector_size

  if stripes.last() is some(last) {
    earlier = stripes[..stripes.size - 1]
    each_stripe_fills_its_sectors(geometry, earlier)
  }
}

pub proof fn the_stripes_add_up(ledger: Ledger) {
  spec held = ledger.held

  require ledger.is_valid()

  claim is_usage_of(held, ledger.geometry, ledger.stripes)
  claim is_usage_of(ledger.snapshots, ledger.geometry, ledger.snapshot_stripes)
  claim held.data + held.parity + held.padding
    == sectors_of(ledger.geometry, ledger.stripes) * ledger.geometry.sector_size
  claim ledger.live_bytes(none) == ledger.live_size

  usage_fills_its_sectors(held, ledger.geometry, ledger.stripes)
}

pub proof fn a_held_stripe_is_counted_once(ledger: Ledger, stripe: Pointer) {
  require ledger.is_valid()

  claim ledger.stripes.count_of(stripe) == Int(ledger.holds(stripe))
  claim ledger.snapshot_stripes.count_of(stripe)
    == Int(ledger.holds(stripe) and ledger.live_bytes(stripe) == 0)

  if ledger.stripes.find(stripe) is some(at) { a_stripe_is_alone(ledger, at) }
}

pub proof fn a_stripe_is_not_free(
  ledger: Ledger,
  blocks: [Pointer],
  stripe: Pointer,
  address: Int,
) {
  require ledger.balances(blocks), blocks.has(stripe) or ledger.stripes.has(stripe)
  require 0 <= address <= Size.largest()

  claim not (ledger.geometry.spans(stripe.start, stripe.size, address) and ledger.is_free(address))
}

pub proof fn what_is_let_go_is_free(now: Ledger, before: Ledger) {
  require before.is_valid(), now.geometry == before.geometry, now.counts_as(before)
  require every stripe: Pointer {
    if now.holds(stripe) { before.holds(stripe) }
  }

  claim now.has_freed_the_rest(before)

  prove every stripe: Pointer { now.stripes.has(stripe) == now.holds(stripe) } by {
    a_held_stripe_is_counted_once(now, stripe)
  }

  prove every stripe: Pointer {
    every address: Int {
      if before.holds(stripe)
          and not now.holds(stripe)
          and now.geometry.spans(stripe.start, stripe.size, address) {
        now.is_free(address)
      }
    }
  } by {
    if before.stripes.find(stripe) is some(at) {
      a_stripe_is_alone(before, at)
      prove before.counts(address) == 1
      prove every other in now.stripes { before.stripes.without(at).has(other) }
      prove users(now.geometry, now.stripes, address) == 0
    }
  }
}

pub proof fn free_space_is_apart(ledger: Ledger, free: Pointer, held: Pointer) {
  require ledger.is_valid(), ledger.is_clear(free.start, free.size), ledger.holds(held)

  claim ledger.geometry.are_apart(free.start, free.size, held.start, held.size)

  prove ledger.counts(max(free.start, held.start)) <= 1
}

proof fn what_is_lent_is_apart(ledger: Ledger) {
  claim every slot: Slot {
    every stripe: Pointer {
      if ledger.is_valid() and ledger.has_lent(slot.start, slot.size) and ledger.holds(stripe) {
        ledger.geometry.are_apart(slot.start, slot.size, stripe.start, stripe.size)
      }
    }
  } by {
    prove ledger.counts(max(slot.start, stripe.start)) > 0
  }
}

pub proof fn the_next_slot_is_lent(ledger: Ledger, slots: [Slot], before: Ledger) {
  require slots.size > 0, before.is_valid(), ledger.is_short_by(slots, before)

  claim ledger.has_lent(slots[0].start, slots[0].size)
  claim every stripe: Pointer {
    if ledger.holds(stripe) {
      ledger.geometry.are_apart(slots[0].start, slots[0].size, stripe.start, stripe.size)
    }
  }

  what_is_lent_is_apart(ledger)
}
