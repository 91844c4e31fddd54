// Terms for claims: the addresses and bytes that are counted.
part of ledger

// How many of these stripes take up an address.
pub spec fn users(geometry: Geometry, stripes: [Pointer], address: Int) -> Int {
  stripes.count(stripe => geometry.spans(stripe.start, stripe.size, address))
}

pub spec fn sectors_of(geometry: Geometry, stripes: [Pointer]) -> Int {
  stripes.sum(stripe => geometry.sectors_for(stripe.size))
}

pub spec fn is_usage_of(usage: Usage, geometry: Geometry, stripes: [Pointer]) -> Bool {
  usage.data == stripes.sum(stripe => stripe.size)
    and usage.parity == stripes.sum(stripe => geometry.parity_for(stripe.size))
    and usage.padding == stripes.sum(stripe => geometry.padding_for(stripe.size))
}

pub spec fn Ledger.is_free(self, address: Int) -> Bool { @allocator.is_free(address) }

// All of a stripe for a record of this size would be in free space.
pub spec fn Ledger.is_clear(self, start: Int, size: Int) -> Bool {
  RecordSize.of(size) is some(record_size)
    and every address in start..start + @geometry.sectors_for(record_size) { @is_free(address) }
}

// How many times the ledger counts an address, as free or as held.
pub spec fn Ledger.counts(self, address: Int) -> Int {
  Int(@is_free(address)) + users(@geometry, @stripes, address)
}

pub spec fn Ledger.counted_sectors(self) -> Int {
  @allocator.free + sectors_of(@geometry, @stripes)
}

spec fn less(stripes: [Pointer], stripe: Pointer) -> [Pointer] {
  if stripes.find(stripe) is some(at) { stripes.without(at) } else { stripes }
}

spec fn Ledger.use_of(self, stripe: Pointer) -> Use {
  if not @stripes.has(stripe) { return Use { live: 0, kept: 0 } }
  @uses.get(stripe.start) else sole_use(stripe)
}

// The bytes that it takes the live files to have in one stripe, or in all if `which` is none.
pub spec fn Ledger.live_bytes(self, which: Pointer?) -> Int {
  opaque

  claim which is none or result >= 0

  stripe = which else return @live_size
  @use_of(stripe).live
}

pub spec fn Ledger.kept_bytes(self, stripe: Pointer) -> Int {
  opaque

  claim result >= 0

  @use_of(stripe).kept
}

pub spec fn Ledger.bytes_of(self, user: User, stripe: Pointer) -> Int {
  if user is :live { @live_bytes(stripe) } else { @kept_bytes(stripe) }
}

pub spec fn Ledger.holds(self, stripe: Pointer) -> Bool {
  @live_bytes(stripe) > 0 or @kept_bytes(stripe) > 0
}

// The disks that are online still have each of the held stripes that they had before.
pub spec fn Ledger.is_intact(self, array: Array, before: Array) -> Bool {
  every stripe: Pointer {
    if @holds(stripe) { array.still_has(before, stripe) }
  }
}

// Each stripe that was held either still is, or is all free space.
pub spec fn Ledger.has_freed_the_rest(self, before: Ledger) -> Bool {
  opaque
  every stripe: Pointer {
    if before.holds(stripe) { @holds(stripe) or @is_clear(stripe.start, stripe.size) }
  }
}

pub spec fn Ledger.is_valid(self) -> Bool {
  opaque
  @allocator.is_valid()
    and is_usage_of(@held, @geometry, @stripes)
    and is_usage_of(@snapshots, @geometry, @snapshot_stripes)
    and (every address: Int { @counts(address) <= 1 })
    and are_in_pairs(@allocator)
    and (every stripe in @stripes { stripe.start % allocation_unit == 0 })
    and (every start, use in @uses {
      use.live + use.kept > 0 and any stripe in @stripes { stripe.start == start }
    })
    and every stripe: Pointer {
      @snapshot_stripes.count_of(stripe) == Int(@stripes.has(stripe) and @use_of(stripe).live == 0)
    }
}

// Each address is counted exactly once: as free, as held, or as one of the journal's blocks.
pub spec fn Ledger.balances(self, blocks: [Pointer]) -> Bool {
  @is_valid()
    and (every block in blocks { block.start % allocation_unit == 0 })
    and @counted_sectors() + sectors_of(@geometry, blocks) == @geometry.addresses()
    and every address: Int {
      @counts(address) + users(@geometry, blocks, address)
        == Int(0 <= address < @geometry.addresses())
    }
}

// A stripe has been taken from the free space, and isn't counted as held.
pub spec fn Ledger.has_lent(self, start: Int, size: RecordSize) -> Bool {
  start % allocation_unit == 0
    and every address in start..start + @geometry.sectors_for(size) { @counts(address) == 0 }
}

// How many of these slots take up an address.
pub spec fn takers(geometry: Geometry, slots: [Slot], address: Int) -> Int {
  slots.count(slot => geometry.spans(slot.start, slot.size, address))
}

// It's valid, and counts what `other` does, apart from the addresses of these slots.
pub spec fn Ledger.is_short_by(self, slots: [Slot], other: Ledger) -> Bool {
  @is_valid()
    and @geometry == other.geometry
    and (every slot in slots { slot.start % allocation_unit == 0 })
    and @counted_sectors() + slots.sum(slot => @geometry.sectors_for(slot.size))
      == other.counted_sectors()
    and every address: Int {
      @counts(address) + takers(@geometry, slots, address) == other.counts(address)
    }
}

// It counts a stripe's addresses once more than `other` does, and all else the same.
pub spec fn Ledger.exceeds(self, other: Ledger, start: Int, size: RecordSize) -> Bool {
  @geometry == other.geometry
    and @counted_sectors() == other.counted_sectors() + @geometry.sectors_for(size)
    and every address: Int {
      @counts(address) == other.counts(address) + Int(@geometry.spans(start, size, address))
    }
}

pub spec fn Ledger.has_same_files(self, other: Ledger) -> Bool {
  @stripes == other.stripes
    and (every which: Pointer? { @live_bytes(which) == other.live_bytes(which) })
    and every stripe: Pointer { @kept_bytes(stripe) == other.kept_bytes(stripe) }
}

// It's valid, and counts the same addresses as before.
pub spec fn Ledger.counts_as(self, before: Ledger) -> Bool {
  @is_valid()
    and @counted_sectors() == before.counted_sectors()
    and every address: Int { @counts(address) == before.counts(address) }
}

// It has this many more bytes in use in one stripe, and as many as before in the rest.
pub spec fn Ledger.has_gained(
  self,
  before: Ledger,
  pointer: Pointer,
  live: Int,
  kept: Int,
) -> Bool {
  (every which: Pointer? {
    @live_bytes(which)
      == before.live_bytes(which) + if which is none or which == some(pointer) { live } else { 0 }
  })
    and every stripe: Pointer {
      @kept_bytes(stripe) == before.kept_bytes(stripe) + if stripe == pointer { kept } else { 0 }
    }
}

// It has more bytes in use than `other` by just these pieces.
pub spec fn Ledger.has_more(self, other: Ledger, user: User, pieces: [Piece]) -> Bool {
  (every which: Pointer? {
    @live_bytes(which)
      == other.live_bytes(which) + if user is :live { bytes_in(pieces, which) } else { 0 }
  })
    and every stripe: Pointer {
      @kept_bytes(stripe)
        == other.kept_bytes(stripe) + if user is :kept { bytes_in(pieces, stripe) } else { 0 }
    }
}

// The change only shares stripes that are held, and gives up no more than is in use.
pub spec fn Ledger.allows(self, turnover: Turnover) -> Bool {
  every stripe: Pointer {
    restored = bytes_in(turnover.restored, stripe)
    kept = bytes_in(turnover.kept, stripe)
    (@holds(stripe) or restored + kept == 0)
      and bytes_in(turnover.dropped, stripe) <= @live_bytes(stripe) + restored
      and bytes_in(turnover.released, stripe) <= @kept_bytes(stripe) + kept
  }
}
