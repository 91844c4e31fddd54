// Hands out space for stripes, and counts how much the live files and the snapshots use of each.
part terms/ledger, proofs/ledger

import ./allocator { Allocator, Run }
import ./array { Array, Pointer }
import ./change { Turnover }
import ./file { UsedStripe, Piece, bytes_in, used_in }
import ./layout { Geometry, RecordSize, Usage, allocation_unit }

pub type Ledger {
  pub readonly geometry: Geometry,
  allocator: Allocator,
  // Every stripe that a live file or a snapshot uses, whole.
  pub readonly held: Usage = Usage {},
  // Those of them that no live file uses.
  pub readonly snapshots: Usage = Usage {},
  // The sum of the live files' sizes.
  pub readonly live_size: Int = 0,
  // Each stripe's use by its address, unless that's `sole_use`, as it is for most.
  uses: Map<Size, Use> = Map(),
  // The stripes that `held` and `snapshots` count.
  pub readonly stripes: ProofOnly<List<Pointer>> = proof_only([]),
  pub readonly snapshot_stripes: ProofOnly<List<Pointer>> = proof_only([]),
}

// A piece belongs to a live file, or to an earlier version of one that's kept for a snapshot.
pub type User = live | kept

// The sizes of the pieces that point to a stripe. They can add up to more than its record's.
data Use { live: Size, kept: Size }

fn sole_use(pointer: Pointer) -> Use { Use { live: pointer.size, kept: 0 } }

// Where a stripe can go, and the size of its record.
pub data Slot { start: Size, size: RecordSize }

fn run_of(geometry: Geometry, pointer: Pointer) -> Run {
  claim result.start == pointer.start and result.sectors == geometry.sectors_for(pointer.size)

  Run { start: pointer.start, sectors: geometry.shape(pointer.size).sectors() }
}

// Whether a pointer that was read from a disk is to somewhere that a stripe could be.
pub fn is_in_bounds(geometry: Geometry, pointer: Pointer) -> Bool {
  claim if result { pointer.start % allocation_unit == 0 }

  pointer.start % allocation_unit == 0
    and pointer.start + geometry.shape(pointer.size).sectors() <= geometry.capacity()
}

// Works out what's free from the stripes that are in use, each of which is listed once. Returns
// none if they can't all exist.
pub fn Ledger.of(geometry: Geometry, journal: [Pointer], files: [UsedStripe]) -> Ledger? {
  claim if result is some(made) {
    made.geometry == geometry
      and made.balances(journal)
      and (every which: Pointer? { made.live_bytes(which) == used_in(files, which) })
      and every stripe: Pointer { made.kept_bytes(stripe) == 0 }
  }

  pointers = journal + files.map(stripe => stripe.pointer)
  if not pointers.all(pointer => is_in_bounds(geometry, pointer)) { return none }
  used = pointers.map(pointer => run_of(geometry, pointer))
  var ledger = Ledger { geometry, allocator: try Allocator.around(geometry.capacity(), used) }
  proof a_new_ledger_balances(ledger, pointers)
  for done, stripe in files {
    // The stripes that aren't counted yet have their room, just as the journal's blocks do.
    invariant ledger.balances(pointers[..journal.size] + pointers[journal.size + done..])

    // The stripes so far are counted, each with its bytes taken as live.
    invariant every which: Pointer? { ledger.live_bytes(which) == used_in(files[..done], which) }

    spec others = pointers[..journal.size] + pointers[journal.size + done..]
    spec before = ledger
    proof a_block_is_lent(ledger, others, journal.size)
    ledger.count_file_stripe(stripe.pointer, stripe.used_bytes)
    proof counting_a_block_balances(before, ledger, others, journal.size)
  }

  ledger
}

pub fn Ledger.free_sectors(self) -> Size { @allocator.free }

// Whether a stripe that's held has bytes in use besides these.
pub fn Ledger.has_other_users(self, stripe: UsedStripe) -> Bool {
  claim if @holds(stripe.pointer) {
    result == (@live_bytes(stripe.pointer) + @kept_bytes(stripe.pointer) > stripe.used_bytes)
  }

  use = @uses.get(stripe.pointer.start) else sole_use(stripe.pointer)
  use.live + use.kept > stripe.used_bytes
}

// Takes room for a record of this size, or for as much of it as the largest hole holds. So free
// space can all be used, however it's scattered. Returns none if nothing is free.
pub fn Ledger.allocate(edit self, size: RecordSize) -> Slot? {
  claim @geometry == old @geometry and @has_same_files(old self)
  claim if result is none { identical(self, old self) }
  claim if (old self).is_valid() {
    every address: Int {
      if @is_free(address) { (old self).is_free(address) }
    }
  }

  // The record's whole stripe was free, and it takes nothing more.
  claim if (old self).is_valid() and result is some(slot) {
    @is_valid()
      and slot.size <= size
      and @has_lent(slot.start, slot.size)
      and (old self).exceeds(self, slot.start, slot.size)
      and (old self).is_clear(slot.start, slot.size)
  }

  claim if (old self).is_valid() and result is some(slot) {
    every stripe: Pointer {
      if @holds(stripe) {
        @geometry.are_apart(slot.start, slot.size, stripe.start, stripe.size)
      }
    }
  } by {
    what_is_lent_is_apart(self)
  }

  run = try @allocator.allocate(@geometry.shape(size).sectors())
  proof if (old self).is_valid() {
    a_run_is_in_pairs(old @allocator, @allocator, run, @geometry.sectors_for(size))
    a_run_fits_its_record(@geometry, run.sectors, size)
  }

  Slot { start: run.start, size: min(size, @geometry.bytes_that_fit(run.sectors)) }
}

// Takes room for this many bytes, in records of at most `record_size`. Returns none, and takes
// nothing, if they don't all fit.
pub fn Ledger.allocate_all(edit self, size: Size, record_size: RecordSize) -> List<Slot>? {
  proved require @is_valid()

  claim @has_same_files(old self)
  claim if result is some(slots) {
    @is_short_by(slots, old self)
      and slots.sum(slot => slot.size) == size
      and every slot in slots { (old self).is_clear(slot.start, slot.size) }
  } else {
    @is_short_by([], old self)
  }

  if size > @free_sectors() * @geometry.sector_size { return none }
  var slots = List<Slot>(), left = size
  while left > 0 {
    decreases left
    invariant @has_same_files(old self) and @is_short_by(slots, old self)
    invariant slots.sum(slot => slot.size) == size - left

    // Nothing is freed meanwhile, so each slot was free from the start.
    invariant every slot in slots { (old self).is_clear(slot.start, slot.size) }

    slot = @allocate(min(left, record_size)) else {
      @release_all(slots)
      return none
    }

    slots.push(slot)
    left -= slot.size
  }

  slots
}

// Gives back slots that weren't used.
pub fn Ledger.release_all(edit self, slots: [Slot]) {
  proved require @is_valid(), every slot in slots { slot.start % allocation_unit == 0 }
  proved require every address: Int { @counts(address) + takers(@geometry, slots, address) <= 1 }

  claim @is_valid() and @has_same_files(old self) and (old self).is_short_by(slots, self)

  for done, slot in slots {
    invariant @is_valid()
      and @has_same_files(old self)
      and (old self).is_short_by(slots[..done], self)

    prove slots == slots[..done] + [slot] + slots[done + 1..]
    @release(Pointer { start: slot.start, size: slot.size, checksum: 0 })
  }
}

pub fn Ledger.release(edit self, pointer: Pointer) {
  claim @geometry == old @geometry and @has_same_files(old self)
  claim if (old self).is_valid() and (old self).has_lent(pointer.start, pointer.size) {
    @is_valid() and @exceeds(old self, pointer.start, pointer.size)
  }

  @allocator.release(run_of(@geometry, pointer))
}

// Counts a stripe as the live files', which have this many bytes in it.
pub fn Ledger.count_file_stripe(edit self, pointer: Pointer, live: Size) {
  claim @geometry == old @geometry and identical(@allocator, old @allocator)
  claim if (old self).is_valid() and (old self).has_lent(pointer.start, pointer.size) and live > 0 {
    @is_valid()
      and @exceeds(old self, pointer.start, pointer.size)
      and @has_gained(old self, pointer, live, 0)
  }

  @hold(pointer, Use { live, kept: 0 })
}

fn Ledger.hold(edit self, pointer: Pointer, use: Use) {
  spec is_fair = (old self).is_valid()
    and (old self).has_lent(pointer.start, pointer.size)
    and use.live + use.kept > 0

  claim @geometry == old @geometry and identical(@allocator, old @allocator)
  claim if is_fair {
    @is_valid() and @exceeds(old self, pointer.start, pointer.size)
  }

  claim if is_fair { @has_gained(old self, pointer, use.live, use.kept) }

  prove if @has_lent(pointer.start, pointer.size) {
    @counts(pointer.start) == 0 and every stripe in @stripes { stripe.start != pointer.start }
  }

  usage = @geometry.usage(pointer.size)
  @held = @held.plus(usage)
  @stripes = proof_only(@stripes + [pointer])
  @live_size += use.live
  if use != sole_use(pointer) { @uses[pointer.start] = use }
  if use.live == 0 {
    @snapshots = @snapshots.plus(usage)
    @snapshot_stripes = proof_only(@snapshot_stripes + [pointer])
  }
}

// Stops counting a stripe that's held, without freeing it.
fn Ledger.let_go(edit self, pointer: Pointer) -> Use {
  spec is_fair = (old self).is_valid() and (old self).holds(pointer)

  claim @geometry == old @geometry
  claim if is_fair { @is_valid() and @has_lent(pointer.start, pointer.size) }
  claim if is_fair { (old self).exceeds(self, pointer.start, pointer.size) }
  claim if is_fair {
    result.live == (old self).live_bytes(pointer) and result.kept == (old self).kept_bytes(pointer)
  }

  claim if is_fair {
    (old self).has_gained(self, pointer, result.live, result.kept)
  }

  proof if is_fair {
    a_stripe_is_alone(self, @stripes.find(pointer) else 0)
    one_less(@geometry, @held, @stripes, pointer)
    if @live_bytes(pointer) == 0 { one_less(@geometry, @snapshots, @snapshot_stripes, pointer) }
  }

  use = @uses.swap_remove(pointer.start) else sole_use(pointer)
  usage = @geometry.usage(pointer.size)
  @held = @held.minus(usage)
  @stripes = proof_only(less(@stripes, pointer))
  @live_size -= use.live
  if use.live == 0 {
    @snapshots = @snapshots.minus(usage)
    @snapshot_stripes = proof_only(less(@snapshot_stripes, pointer))
  }

  use
}

// Notes what a change did. What's gained comes first, so that no stripe is freed as it passes from
// one user to another.
pub fn Ledger.apply(edit self, turnover: Turnover) {
  spec is_fair = (old self).is_valid() and (old self).allows(turnover)

  claim @geometry == old @geometry
  claim if is_fair { @counts_as(old self) }
  claim if is_fair {
    every which: Pointer? {
      @live_bytes(which) + bytes_in(turnover.dropped, which)
        == (old self).live_bytes(which) + bytes_in(turnover.restored, which)
    }
  }

  claim if is_fair {
    every stripe: Pointer {
      @kept_bytes(stripe) + bytes_in(turnover.released, stripe)
        == (old self).kept_bytes(stripe) + bytes_in(turnover.kept, stripe)
    }
  }

  @share(:live, turnover.restored)
  prove if is_fair {
    every stripe: Pointer {
      if bytes_in(turnover.kept, stripe) > 0 { @holds(stripe) }
    }
  }

  @share(:kept, turnover.kept)
  prove if is_fair {
    every stripe: Pointer { bytes_in(turnover.dropped, stripe) <= @live_bytes(stripe) }
  }

  @drop(:live, turnover.dropped)
  prove if is_fair {
    every stripe: Pointer { bytes_in(turnover.released, stripe) <= @kept_bytes(stripe) }
  }

  @drop(:kept, turnover.released)
}

// Notes more pieces of stripes that are already held.
fn Ledger.share(edit self, user: User, pieces: [Piece]) {
  spec is_fair = (old self).is_valid() and every stripe: Pointer {
    if bytes_in(pieces, stripe) > 0 { (old self).holds(stripe) }
  }

  claim @geometry == old @geometry
  claim if is_fair { @counts_as(old self) and @has_more(old self, user, pieces) }

  for done, piece in pieces {
    invariant if is_fair {
      @counts_as(old self) and @has_more(old self, user, pieces[..done])
    }

    prove pieces == pieces[..done] + [piece] + pieces[done + 1..]
    prove if is_fair { (old self).holds(piece.pointer) }
    @recount(piece.pointer, user, piece.size)
  }
}

// Notes that pieces are no longer in use, and frees each stripe that has nothing else in use.
pub fn Ledger.drop(edit self, user: User, pieces: [Piece]) {
  spec is_fair = (old self).is_valid() and every stripe: Pointer {
    bytes_in(pieces, stripe) <= (old self).bytes_of(user, stripe)
  }

  claim @geometry == old @geometry
  claim if is_fair {
    @counts_as(old self) and (old self).has_more(self, user, pieces)
  }

  for done, piece in pieces {
    invariant if is_fair {
      @counts_as(old self) and (old self).has_more(self, user, pieces[..done])
    }

    prove pieces == pieces[..done] + [piece] + pieces[done + 1..]
    prove if is_fair { piece.size <= @bytes_of(user, piece.pointer) }
    @recount(piece.pointer, user, -piece.size)
  }
}

// Adds to the bytes that are in use in a stripe that's held, or takes some away.
fn Ledger.recount(edit self, pointer: Pointer, user: User, bytes: Int) {
  spec is_fair = (old self).is_valid()
    and (old self).holds(pointer)
    and (old self).bytes_of(user, pointer) + bytes >= 0

  claim @geometry == old @geometry
  claim if is_fair {
    @counts_as(old self)
      and if user is :live {
        @has_gained(old self, pointer, bytes, 0)
      } else {
        @has_gained(old self, pointer, 0, bytes)
      }
  }

  var use = @let_go(pointer)
  match user {
    :live => use.live += bytes
    :kept => use.kept += bytes
  }

  if use.live == 0 and use.kept == 0 { @release(pointer) } else { @hold(pointer, use) }
}
