// Keeps the holes between stripes. It takes the smallest hole that fits, so tiny records fill gaps
// and leave the long runs for large ones.
import sorted { SortedMap }

pub data Run { start: Size, sectors: Size }

pub fn Run.end(self) -> Size { @start + @sectors }

pub spec fn Run.has(self, address: Int) -> Bool { @start <= address < @start + @sectors }

pub type Allocator {
  pub readonly free: Size = 0,
  by_size: SortedMap<(Size, Size), ()> = SortedMap(),
  end_by_start: Map<Size, Size> = Map(),
  start_by_end: Map<Size, Size> = Map(),
}

pub spec fn Allocator.is_free(self, address: Int) -> Bool {
  opaque
  any start, end in @end_by_start { start <= address < end }
}

// Each hole is in all three collections, and no two touch.
pub spec fn Allocator.is_valid(self) -> Bool {
  opaque
  @by_size.is_valid()
    and (every start, end in @end_by_start {
      start < end and @start_by_end.get(end) == start and @is_clear_of_others(start, end)
    })
    and (every end, start in @start_by_end { @end_by_start.get(start) == end })
    and (every entry in @by_size.entries() {
      @end_by_start.get(entry.key.1) is some(end) and end - entry.key.1 == entry.key.0
    })
    and (every start, end in @end_by_start {
      end > start and @by_size.has((Size(end - start), start))
    })
}

spec fn Allocator.is_clear_of_others(self, start: Int, end: Int) -> Bool {
  every other_start, other_end in @end_by_start {
    other_start == start or other_end < start or end < other_start
  }
}

// Returns none if the runs that are in use overlap, or pass the capacity.
pub fn Allocator.around(capacity: Size, take used: List<Run>) -> Allocator? {
  // Each address is free or in one run, and never both.
  claim if result is some(made) {
    made.is_valid()
      and made.free + used.sum(run => run.sectors) == capacity
      and every address: Int {
        Int(made.is_free(address)) + used.count(run => run.has(address))
          == Int(0 <= address < capacity)
      }
  }

  used.sort_by_int(run => run.start)
  used.push(Run { start: capacity, sectors: 0 })
  var allocator = Allocator {}, next = 0
  for done, run in used {
    invariant allocator.is_valid()
      and allocator.free + used[..done].sum(each => each.sectors) == next
    invariant next >= 0 and (done == 0 or next == used[done - 1].start + used[done - 1].sectors)
    invariant every address: Int {
      Int(allocator.is_free(address)) + used[..done].count(each => each.has(address))
        == Int(0 <= address < next)
    }

    if run.start < next { return none }
    if run.start > next {
      allocator.release(Run { start: next, sectors: run.start - next })
    }

    next = run.end()
  }

  allocator
}

// Takes a run of this many sectors, or the whole of the largest hole if none is that long. Returns
// none if nothing is free.
pub fn Allocator.allocate(edit self, sectors: Size) -> Run? {
  require sectors > 0

  // It hands out only what was free, and that's then no longer free.
  claim if (old self).is_valid() and result is some(run) {
    @is_valid() and @free == old @free - run.sectors and every address: Int {
      Int(@is_free(address)) + Int(run.has(address)) == Int((old self).is_free(address))
    }
  }

  // The run begins a hole, and is only short if it fills it.
  claim if (old self).is_valid() and result is some(run) {
    0 < run.sectors <= sectors
      and not (old self).is_free(run.start - 1)
      and (run.sectors == sectors or not (old self).is_free(run.start + run.sectors))
  }

  claim if result is none {
    identical(self, old self)
      and if @is_valid() {
        every address: Int { not @is_free(address) }
      }
  }

  (size, start) = (@by_size.iter().at_least((sectors, 0)).first() else try @by_size.last()).key
  @remove_hole(start, start + size)
  if size > sectors { @add_hole(start + sectors, start + size) }
  Run { start, sectors: min(size, sectors) }
}

pub spec fn Allocator.is_in_use(self, run: Run) -> Bool {
  run.sectors > 0 and every address in run.start..run.start + run.sectors { not @is_free(address) }
}

pub fn Allocator.release(edit self, run: Run) {
  spec is_fair = (old self).is_valid() and (old self).is_in_use(run)

  claim if is_fair {
    @is_valid() and @free == old @free + run.sectors and every address: Int {
      @is_free(address) == ((old self).is_free(address) or run.has(address))
    }
  }

  start = @start_by_end.get(run.start) else run.start
  end = @end_by_start.get(run.end()) else run.end()
  proof if is_fair { neighbors_are_whole_holes(self, run, start, end) }
  if start < run.start { @remove_hole(start, run.start) }
  if end > run.end() { @remove_hole(run.end(), end) }
  @add_hole(start, end)
}

proof fn neighbors_are_whole_holes(allocator: Allocator, run: Run, start: Size, end: Size) {
  spec run_end = run.start + run.sectors

  require allocator.is_valid(), allocator.is_in_use(run)
  require start == (allocator.start_by_end.get(run.start) else run.start)
  require end == (allocator.end_by_start.get(run_end) else run_end)

  claim start <= run.start and run_end <= end
  claim start == run.start or allocator.end_by_start.get(start) == run.start
  claim not allocator.is_free(start - 1) and not allocator.is_free(end)
  claim every address in start..end { run.has(address) or allocator.is_free(address) }

  prove not allocator.is_free(run.start) and not allocator.is_free(run_end - 1)
}

fn Allocator.add_hole(edit self, start: Size, end: Size) {
  claim @free == old @free + end - start
  claim if (old self).is_valid()
      and start < end
      and (every address in start - 1..end + 1 { not (old self).is_free(address) }) {
    @is_valid() and every address: Int {
      @is_free(address) == ((old self).is_free(address) or start <= address < end)
    }
  }

  prove every other_start, other_end in @end_by_start {
    other_start >= other_end
      or other_end < start
      or end < other_start
      or start >= end
      or @is_free(max(other_start, start - 1))
  }

  _ = @by_size.put((end - start, start), ())
  @end_by_start[start] = end
  @start_by_end[end] = start
  @free += end - start
}

fn Allocator.remove_hole(edit self, start: Size, end: Size) {
  claim @free == old @free - (end - start)
  claim every other: Size {
    other == start or @end_by_start.get(other) == (old @end_by_start).get(other)
  }

  claim if (old self).is_valid() and (old @end_by_start).get(start) == end {
    @is_valid()
      and not (old self).is_free(start - 1)
      and not (old self).is_free(end)
      and start < end
      and every address: Int {
        Int(@is_free(address)) + Int(start <= address < end) == Int((old self).is_free(address))
      }
  }

  _ = @by_size.remove((Size(end - start), start))
  @end_by_start.swap_remove(start)
  @start_by_end.swap_remove(end)
  @free -= end - start
}
