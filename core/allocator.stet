// Keeps the holes between stripes. It takes the smallest hole that fits, so tiny records fill gaps
// and leave the long runs for large ones.
import sorted { SortedSet }

pub data Run { start: Size, sectors: Size }

pub fn Run.end(self) -> Size { @start + @sectors }

// No two holes touch. Each is in all three collections.
pub type Allocator {
  pub readonly free: Size = 0,
  by_size: SortedSet<(Size, Size)> = SortedSet(),
  end_by_start: Map<Size, Size> = Map(),
  start_by_end: Map<Size, Size> = Map(),
}

// Returns none if the runs that are in use overlap, or pass the capacity.
pub fn Allocator.around(capacity: Size, take used: List<Run>) -> Allocator? {
  used.sort_by_int(run => run.start)
  used.push(Run { start: capacity, sectors: 0 })
  var allocator = Allocator {}, next = 0
  for run in used {
    if run.start < next { return none }
    if run.start > next {
      allocator.release(Run { start: next, sectors: run.start - next })
    }

    next = run.end()
  }

  allocator
}

// Takes a run of this many sectors, or the whole of the largest hole if none is that long. Returns
// none if nothing is free.
pub fn Allocator.allocate(edit self, sectors: Size) -> Run? {
  require sectors > 0

  (size, start) = @by_size.iter().at_least((sectors, 0)).first() else try @by_size.last()
  @remove_hole(start, start + size)
  if size > sectors { @add_hole(start + sectors, start + size) }
  Run { start, sectors: min(size, sectors) }
}

pub fn Allocator.release(edit self, run: Run) {
  start = @start_by_end.get(run.start) else run.start
  end = @end_by_start.get(run.end()) else run.end()
  if start < run.start { @remove_hole(start, run.start) }
  if end > run.end() { @remove_hole(run.end(), end) }
  @add_hole(start, end)
}

fn Allocator.add_hole(edit self, start: Size, end: Size) {
  _ = @by_size.add((end - start, start))
  @end_by_start[start] = end
  @start_by_end[end] = start
  @free += end - start
}

fn Allocator.remove_hole(edit self, start: Size, end: Size) {
  _ = @by_size.remove((end - start, start))
  @end_by_start.swap_remove(start)
  @start_by_end.swap_remove(end)
  @free -= end - start
}
