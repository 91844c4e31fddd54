// Terms for claims: the addresses and bytes that are counted.
part of ledger

// How many of these stripes take up an address.
pub spec fn users(geometry: Geometry, stripes: [Pointer], address: Int) -> Int {
  stripes.count(stripe => geometry.spans(stripe.start, stripe.size, address))
}

pub spec fn sectors_of(geometry: Geometry, stripes: [Pointer]) -> Int {
  stripes.sum(stripe => geometry.sectors_for(stripe.size))
}

pub spec fn is_usage_of(usage: Usage, geometry: Geometry, stripes: [Pointer]) -> Bool {
  usage.data == stripes.sum(stripe => stripe.size)
    and usage.parity == stripes.sum(stripe => geometry.parity_for(stripe.size))
    and usage.padding == stripes.sum(stripe => geometry.padding_for(stripe.size))
}

pub spec fn Ledger.is_free(self, address: Int) -> Bool { @allocator.is_free(address) }

// All of a stripe for a record of this size would be in free space.
pub spec fn Ledger.is_clear(self, start: Int, size: Int) -> Bool {
  RecordSize.of(size) is some(record_size)
    and every address in start..start + @geometry.sectors_for(record_size) { @is_free(address) }
}

// How many times the ledger counts an address, as free or as a file's.
pub spec fn Ledger.counts(self, address: Int) -> Int {
  Int(@is_free(address)) + users(@geometry, @stripes, address)
}

pub spec fn Ledger.counted_sectors(self) -> Int {
  @allocator.free + sectors_of(@geometry, @stripes)
}

// The bytes that it takes to be in use in one stripe, or in all if `which` is none.
pub spec fn Ledger.live_bytes(self, which: Pointer?) -> Int {
  opaque
  stripe = which else return @files.data - @overwritten
  if @stripes.has(stripe) { stripe.size - (@overwritten_in.get(stripe.start) else 0) } else { 0 }
}

pub spec fn Ledger.holds(self, stripe: Pointer) -> Bool { @live_bytes(stripe) > 0 }

// The disks that are online still have each of the files' stripes that they had before.
pub spec fn Ledger.is_intact(self, array: Array, before: Array) -> Bool {
  every stripe: Pointer {
    if @holds(stripe) { array.still_has(before, stripe) }
  }
}

pub spec fn Ledger.is_valid(self) -> Bool {
  opaque
  @allocator.is_valid()
    and is_usage_of(@files, @geometry, @stripes)
    and (every address: Int { @counts(address) <= 1 })
    and are_in_pairs(@allocator)
    and (every stripe in @stripes { stripe.start % allocation_unit == 0 })
    and every start, unused in @overwritten_in {
      any stripe in @stripes { stripe.start == start and 0 < unused < stripe.size }
    }
}

// Each address is counted exactly once: as free, as a file's, or as one of the journal's blocks.
pub spec fn Ledger.balances(self, blocks: [Pointer]) -> Bool {
  @is_valid()
    and (every block in blocks { block.start % allocation_unit == 0 })
    and @counted_sectors() + sectors_of(@geometry, blocks) == @geometry.addresses()
    and every address: Int {
      @counts(address) + users(@geometry, blocks, address)
        == Int(0 <= address < @geometry.addresses())
    }
}

// A stripe has been taken from the free space, and isn't counted as a file's.
pub spec fn Ledger.has_lent(self, start: Int, size: RecordSize) -> Bool {
  start % allocation_unit == 0
    and every address in start..start + @geometry.sectors_for(size) { @counts(address) == 0 }
}

// It counts a stripe's addresses once more than `other` does, and all else the same.
pub spec fn Ledger.exceeds(self, other: Ledger, start: Int, size: RecordSize) -> Bool {
  @geometry == other.geometry
    and @counted_sectors() == other.counted_sectors() + @geometry.sectors_for(size)
    and every address: Int {
      @counts(address) == other.counts(address) + Int(@geometry.spans(start, size, address))
    }
}

pub spec fn Ledger.has_same_files(self, other: Ledger) -> Bool {
  @stripes == other.stripes
    and every which: Pointer? { @live_bytes(which) == other.live_bytes(which) }
}

// It counts the same addresses as before, and fewer bytes in use by just these pieces.
pub spec fn Ledger.has_dropped(self, before: Ledger, pieces: [Piece]) -> Bool {
  @is_valid()
    and @counted_sectors() == before.counted_sectors()
    and (every address: Int { @counts(address) == before.counts(address) })
    and every which: Pointer? {
      @live_bytes(which) == before.live_bytes(which) - bytes_in(pieces, which)
    }
}
