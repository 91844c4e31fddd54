type Wanted = Int where 1 <= it <= 24
type Step = allocate(Wanted) | release(u8)

// The plain version has a flag for each sector, and scans them.
fn holes_in(is_used: [Bool]) -> List<Run> {
  var holes = List<Run>()
  for at, used in is_used {
    if used { continue }
    if at == 0 or is_used[at - 1] { holes.push(Run { start: at, sectors: 0 }) }
    holes[holes.size - 1].sectors += 1
  }

  holes
}

test "it agrees with a scan of every sector" (steps: List<Step>) {
  var allocator = Allocator.around(64, []) else panic("nothing is in use")
  var is_used = [false; 64], taken = List<Run>()
  for step in steps {
    match step {
      :allocate(wanted) => {
        holes = holes_in(is_used)
        best = holes.filter(hole => hole.sectors >= wanted).min_by(hole => hole.sectors)
          else holes.max_by(hole => (hole.sectors, hole.start))
        run = allocator.allocate(wanted)
        expect run == best.map(hole => Run { ..hole, sectors: min(hole.sectors, wanted) })
        if run is some(found) {
          is_used[found.start..found.end()].fill(true)
          taken.push(found)
        }
      }
      :release(pick) => if not taken.is_empty() {
        run = taken.remove(Int(pick) % taken.size)
        allocator.release(run)
        is_used[run.start..run.end()].fill(false)
      }
    }

    expect allocator.free == is_used.count(used => not used)
    expect Allocator.around(64, taken)?.end_by_start == allocator.end_by_start
  }
}

test "runs that overlap or don't fit are refused" {
  first = Run { start: 2, sectors: 4 }
  expect Allocator.around(8, [Run { start: 4, sectors: 2 }, first]) is none
  expect Allocator.around(8, [first, first]) is none
  expect Allocator.around(4, [first]) is none
  expect Allocator.around(6, [first])?.free == 2
}
