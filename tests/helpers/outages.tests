// Stops disks partway through a call, and brings them back.
import stripefs { Disk, Pool }
import ./checks { Views, accounts_for_every_byte, views_of }
import ./pools { opened }

pub fn powered(take disks: List<Disk>) -> List<Disk> {
  for edit disk in disks { disk.plug_in() }
  disks
}

pub fn offline(disks: [Disk]) -> List<Int> {
  List.filled_by(disks.size, at => Int(at)).filter(at => not disks[at].is_online)
}

// Each way to stop the disks before they have written all that they had by `after`, or just then.
pub fn cuts(before: [Disk], after: [Disk]) -> List<List<Disk>> {
  var all: List<List<Disk>> = [[]]
  for at, disk in before {
    all = all.flat_map(earlier => {
      List.filled_by(after[at].sectors_written - disk.sectors_written + 1, count => {
        var stopping = copy disk
        stopping.unplug_after(count)
        earlier + [stopping]
      })
    })
  }

  all
}

pub fn with_disks(pool: Pool, disks: [Disk]) -> Pool {
  var changed = copy pool
  for at, disk in disks { changed.disk(at) = disk }
  changed
}

pub fn stale_disks(disks: [Disk]) -> List<Int> {
  pool = opened(powered(copy disks))
  List.filled_by(disks.size, at => Int(at)).filter(at => pool.health(at).is_stale)
}

// The disks as they may be when the power is back: all there, or with one lost. One can only be
// lost if no other is faulty or has missed writes.
pub fn returns(disks: [Disk], faulty: [Int] = []) -> List<List<Disk>> {
  var all: List<List<Disk>> = [powered(copy disks)]
  needed = stale_disks(disks) + faulty
  for away in 0..disks.size {
    if needed.any(at => at != away) { continue }
    var fewer = powered(copy disks)
    fewer[away].unplug()
    all.push(fewer)
  }

  all
}

// Only a disk that stopped or was `suspect` before may be stale.
pub fn expect_recovers(disks: [Disk], allowed: [Views], faulty: [Int] = [], suspect: [Int] = []) {
  expect stale_disks(disks).all(at => (faulty + suspect).has(at) or not disks[at].is_online)
  for back in returns(disks, faulty) { expect_settled(opened(back), allowed, faulty) }
}

// Once a pool has opened, every file can be read, and what it showed has to last whichever disks
// come back. Only damage calls for a scrub. A rebuild is enough for a power failure.
pub fn expect_settled(pool: Pool, allowed: [Views], faulty: [Int] = []) {
  views = views_of(pool)
  expect views.all(view => view.files.size == view.names.size)
  expect allowed.has(views) and accounts_for_every_byte(pool)
  var again = opened(powered(pool.close()))
  expect views_of(again) == views
  if faulty.is_empty() { again.rebuild() } else { again.scrub() }
  for lost in 0..again.disk_count() {
    var degraded = copy again
    degraded.disk(lost).unplug()
    expect views_of(degraded) == views and views_of(opened(degraded.close())) == views
  }
}
