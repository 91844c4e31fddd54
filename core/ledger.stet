// Hands out space for stripes, and counts what the files' stripes hold.
import ./allocator { Allocator, Run }
import ./array { Pointer }
import ./file { LiveStripe, Piece }
import ./layout { Geometry, RecordSize, Usage, allocation_unit }

pub type Ledger {
  geometry: Geometry,
  allocator: Allocator,
  // The files' stripes. Their data includes what's overwritten.
  pub readonly files: Usage = Usage {},
  pub readonly overwritten: Int = 0,
  // For each stripe that's only partly in use, by its address, how many of its bytes aren't.
  overwritten_in: Map<Size, Int> = Map(),
}

// Where a stripe can go, and the size of its record.
pub data Slot { start: Size, size: RecordSize }

fn run_of(geometry: Geometry, pointer: Pointer) -> Run {
  Run { start: pointer.start, sectors: geometry.shape(pointer.size).sectors() }
}

// Whether a pointer that was read from a disk is to somewhere that a stripe could be.
pub fn is_in_bounds(geometry: Geometry, pointer: Pointer) -> Bool {
  pointer.start % allocation_unit == 0
    and pointer.start + geometry.shape(pointer.size).sectors() <= geometry.capacity()
}

// Works out what's free from the stripes that are in use. Returns none if they can't all exist.
pub fn Ledger.of(geometry: Geometry, journal: [Pointer], files: [LiveStripe]) -> Ledger? {
  pointers = journal + files.map(stripe => stripe.pointer)
  if not pointers.all(pointer => is_in_bounds(geometry, pointer)) { return none }
  used = pointers.map(pointer => run_of(geometry, pointer))
  var ledger = Ledger { geometry, allocator: try Allocator.around(geometry.capacity(), used) }
  for stripe in files {
    unused = try Size.of(stripe.pointer.size - stripe.live_bytes)
    ledger.count_file_stripe(stripe.pointer)
    ledger.overwritten += unused
    if unused > 0 { ledger.overwritten_in[stripe.pointer.start] = unused }
  }

  ledger
}

pub fn Ledger.free_sectors(self) -> Size { @allocator.free }

// Takes room for a record of this size, or for as much of it as the largest hole holds. So free
// space can all be used, however it's scattered. Returns none if nothing is free.
pub fn Ledger.allocate(edit self, size: RecordSize) -> Slot? {
  run = try @allocator.allocate(@geometry.shape(size).sectors())
  Slot { start: run.start, size: min(size, @geometry.bytes_that_fit(run.sectors)) }
}

pub fn Ledger.release(edit self, pointer: Pointer) {
  @allocator.release(run_of(@geometry, pointer))
}

pub fn Ledger.count_file_stripe(edit self, pointer: Pointer) {
  @files = @files.plus(@geometry.usage(pointer.size))
}

// Notes that pieces are no longer in use, and frees each stripe that has nothing else in use.
pub fn Ledger.drop(edit self, pieces: [Piece]) {
  for piece in pieces {
    pointer = piece.pointer
    unused = (@overwritten_in.swap_remove(pointer.start) else 0) + piece.size
    @overwritten += piece.size
    if unused < pointer.size {
      @overwritten_in[pointer.start] = unused
    } else {
      @overwritten -= pointer.size
      @files = @files.minus(@geometry.usage(pointer.size))
      @release(pointer)
    }
  }
}
