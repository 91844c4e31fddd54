// Hands out space for stripes, and counts what the files' stripes hold.
part terms/ledger, proofs/ledger

import ./allocator { Allocator, Run }
import ./array { Array, Pointer }
import ./file { LiveStripe, Piece, bytes_in, live_in }
import ./layout { Geometry, RecordSize, Usage, allocation_unit }

pub type Ledger {
  pub readonly geometry: Geometry,
  allocator: Allocator,
  // The files' stripes. Their data includes what's overwritten.
  pub readonly files: Usage = Usage {},
  pub readonly overwritten: Int = 0,
  // For each stripe that's only partly in use, by its address, how many of its bytes aren't.
  overwritten_in: Map<Size, Int> = Map(),
  // The stripes that `files` counts.
  pub readonly stripes: ProofOnly<List<Pointer>> = proof_only([]),
}

// Where a stripe can go, and the size of its record.
pub data Slot { start: Size, size: RecordSize }

fn run_of(geometry: Geometry, pointer: Pointer) -> Run {
  claim result.start == pointer.start and result.sectors == geometry.sectors_for(pointer.size)

  Run { start: pointer.start, sectors: geometry.shape(pointer.size).sectors() }
}

// Whether a pointer that was read from a disk is to somewhere that a stripe could be.
pub fn is_in_bounds(geometry: Geometry, pointer: Pointer) -> Bool {
  claim if result { pointer.start % allocation_unit == 0 }

  pointer.start % allocation_unit == 0
    and pointer.start + geometry.shape(pointer.size).sectors() <= geometry.capacity()
}

// Works out what's free from the stripes that are in use. Returns none if they can't all exist.
pub fn Ledger.of(geometry: Geometry, journal: [Pointer], files: [LiveStripe]) -> Ledger? {
  claim if result is some(made) {
    made.geometry == geometry
      and made.balances(journal)
      and every which: Pointer? { made.live_bytes(which) == live_in(files, which) }
  }

  pointers = journal + files.map(stripe => stripe.pointer)
  if not pointers.all(pointer => is_in_bounds(geometry, pointer)) { return none }
  used = pointers.map(pointer => run_of(geometry, pointer))
  var ledger = Ledger { geometry, allocator: try Allocator.around(geometry.capacity(), used) }
  proof a_new_ledger_balances(ledger, pointers)
  for done, stripe in files {
    invariant ledger.balances(pointers[..journal.size] + pointers[journal.size + done..])

    // The stripes so far are counted, each with its live bytes.
    invariant every which: Pointer? { ledger.live_bytes(which) == live_in(files[..done], which) }

    unused = try Size.of(stripe.pointer.size - stripe.live_bytes)
    spec others = pointers[..journal.size] + pointers[journal.size + done..]
    spec before = ledger
    proof a_block_is_lent(ledger, others, journal.size)
    ledger.count_file_stripe(stripe.pointer, unused)
    proof counting_a_block_balances(before, ledger, others, journal.size)
  }

  ledger
}

pub fn Ledger.free_sectors(self) -> Size { @allocator.free }

// Takes room for a record of this size, or for as much of it as the largest hole holds. So free
// space can all be used, however it's scattered. Returns none if nothing is free.
pub fn Ledger.allocate(edit self, size: RecordSize) -> Slot? {
  claim @geometry == old @geometry and @has_same_files(old self)
  claim if result is none { identical(self, old self) }
  claim if (old self).is_valid() {
    every address: Int {
      if @is_free(address) { (old self).is_free(address) }
    }
  }

  // The record's whole stripe was free, and it takes nothing more.
  claim if (old self).is_valid() and result is some(slot) {
    @is_valid()
      and slot.size <= size
      and @has_lent(slot.start, slot.size)
      and (old self).exceeds(self, slot.start, slot.size)
      and (old self).is_clear(slot.start, slot.size)
  }

  claim if (old self).is_valid() and result is some(slot) {
    every stripe: Pointer {
      if @holds(stripe) {
        @geometry.are_apart(slot.start, slot.size, stripe.start, stripe.size)
      }
    }
  } by {
    what_is_lent_is_apart(self)
  }

  run = try @allocator.allocate(@geometry.shape(size).sectors())
  proof if (old self).is_valid() {
    a_run_is_in_pairs(old @allocator, @allocator, run, @geometry.sectors_for(size))
    a_run_fits_its_record(@geometry, run.sectors, size)
  }

  Slot { start: run.start, size: min(size, @geometry.bytes_that_fit(run.sectors)) }
}

pub fn Ledger.release(edit self, pointer: Pointer) {
  claim @geometry == old @geometry and @has_same_files(old self)
  claim if (old self).is_valid() and (old self).has_lent(pointer.start, pointer.size) {
    @is_valid() and @exceeds(old self, pointer.start, pointer.size)
  }

  @allocator.release(run_of(@geometry, pointer))
}

// Counts a stripe as a file's. `unused` is how much of its record has been overwritten.
pub fn Ledger.count_file_stripe(edit self, pointer: Pointer, unused: Size = 0) {
  claim @geometry == old @geometry and identical(@allocator, old @allocator)
  claim if (old self).is_valid()
      and (old self).has_lent(pointer.start, pointer.size)
      and unused < pointer.size {
    @is_valid() and @exceeds(old self, pointer.start, pointer.size) and every which: Pointer? {
      @live_bytes(which)
        == (old self).live_bytes(which)
          + if which is none or which == some(pointer) { pointer.size - unused } else { 0 }
    }
  }

  prove if @has_lent(pointer.start, pointer.size) {
    @counts(pointer.start) == 0 and every stripe in @stripes { stripe.start != pointer.start }
  }

  @files = @files.plus(@geometry.usage(pointer.size))
  @overwritten += unused
  if unused > 0 { @overwritten_in[pointer.start] = unused }
  @stripes = proof_only(@stripes + [pointer])
}

// Notes that pieces are no longer in use, and frees each stripe that has nothing else in use.
pub fn Ledger.drop(edit self, pieces: [Piece]) {
  spec is_fair = (old self).is_valid()
    and every stripe: Pointer { bytes_in(pieces, stripe) <= (old self).live_bytes(stripe) }

  claim @geometry == old @geometry
  claim if is_fair { @has_dropped(old self, pieces) }

  for done, piece in pieces {
    invariant if is_fair { @has_dropped(old self, pieces[..done]) }

    prove pieces == pieces[..done] + [piece] + pieces[done + 1..]
    prove if is_fair { piece.size <= @live_bytes(piece.pointer) }
    @drop_piece(piece)
  }
}

fn Ledger.drop_piece(edit self, piece: Piece) {
  spec is_fair = (old self).is_valid() and piece.size <= (old self).live_bytes(piece.pointer)

  claim @geometry == old @geometry
  claim if is_fair { @has_dropped(old self, [piece]) }

  pointer = piece.pointer
  spec at = @stripes.find(pointer) else 0
  proof if is_fair { a_stripe_is_alone(self, at) }
  unused = (@overwritten_in.swap_remove(pointer.start) else 0) + piece.size
  @overwritten += piece.size
  if unused < pointer.size {
    @overwritten_in[pointer.start] = unused
  } else {
    @overwritten -= pointer.size
    @files = @files.minus(@geometry.usage(pointer.size))
    @stripes = proof_only(if at < @stripes.size { @stripes.without(at) } else { @stripes })
    prove if is_fair {
      @is_valid()
        and @has_lent(pointer.start, pointer.size)
        and (old self).exceeds(self, pointer.start, pointer.size)
    }

    @release(pointer)
  }
}
