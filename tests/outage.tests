// Cuts the power during each call that writes. As in power.tests, that's every disk stopping after
// some number of sectors.
import stripefs { Disk, Pool }
import ./helpers { accounts_for_every_byte, contents_of, expect_survives_any_loss, formatted }
import ./helpers { new_pool, noise, opened }

const sectors = 24

pub type Files = Map<Text, List<u8>>
pub type Change = create | write | write_at | append | truncate | rename | remove

pub fn stocked_pool(disks: Size) -> Pool {
  var pool = new_pool(disks, sectors)
  pool.write("photo", noise(1100))
  pool.write("text", noise(200))
  pool
}

pub fn make(edit pool: Pool, change: Change) {
  match change {
    :create => pool.write("map", noise(600))
    :write => pool.write("text", noise(700))
    :write_at => pool.write_at("photo", 300, noise(400))
    :append => pool.append("text", noise(50))
    :truncate => pool.truncate("photo", 0)
    :rename => pool.rename("text", "photo")
    :remove => pool.remove("photo")
  }
}

pub fn files_of(pool: Pool) -> Files {
  var reader = copy pool
  contents_of(edit reader)
}

pub fn powered(take disks: List<Disk>) -> List<Disk> {
  for edit disk in disks { disk.plug_in() }
  disks
}

// Each way to stop the disks before they have written all that they had by `after`, or just then.
pub fn cuts(before: [Disk], after: [Disk]) -> List<List<Disk>> {
  var all: List<List<Disk>> = [[]]
  for at, disk in before {
    all = all.flat_map(earlier => {
      List.filled_by(after[at].sectors_written - disk.sectors_written + 1, count => {
        var stopping = copy disk
        stopping.unplug_after(count)
        earlier + [stopping]
      })
    })
  }

  all
}

pub fn with_disks(pool: Pool, disks: [Disk]) -> Pool {
  var changed = copy pool
  for at, disk in disks { changed.disk(at) = disk }
  changed
}

// Once a pool has opened, what it showed has to last, whichever disks come back. Only damage calls
// for a scrub. A rebuild is enough for a power failure.
fn expect_settled(pool: Pool, allowed: [Files], faulty: [Int]) {
  files = files_of(pool)
  expect allowed.has(files) and accounts_for_every_byte(pool)
  var again = opened(powered(pool.close()))
  expect files_of(again) == files
  if faulty.is_empty() { again.rebuild() } else { again.scrub() }
  expect_survives_any_loss(again, files)
}

// The disks as they may be when the power is back: all there, or with one lost. One can only be
// lost if no other is faulty or has missed writes.
pub fn returns(disks: [Disk], faulty: [Int] = []) -> List<List<Disk>> {
  var all: List<List<Disk>> = [powered(copy disks)]
  needed = stale_disks(disks) + faulty
  for away in 0..disks.size {
    if needed.any(at => at != away) { continue }
    var fewer = powered(copy disks)
    fewer[away].unplug()
    all.push(fewer)
  }

  all
}

pub fn stale_disks(disks: [Disk]) -> List<Int> {
  pool = opened(powered(copy disks))
  List.filled_by(disks.size, at => Int(at)).filter(at => pool.health(at).is_stale)
}

// Only a disk that stopped or was `suspect` before may be stale.
pub fn expect_recovers(disks: [Disk], allowed: [Files], faulty: [Int] = [], suspect: [Int] = []) {
  expect stale_disks(disks).all(at => (faulty + suspect).has(at) or not disks[at].is_online)
  for back in returns(disks, faulty) { expect_settled(opened(back), allowed, faulty) }
}

fn expect_whole_or_absent(pool: Pool, change: Change) {
  var done = copy pool
  make(edit done, change)
  for disks in cuts(pool.close(), done.close()) {
    var cut = with_disks(pool, disks), allowed: List<Files> = [files_of(done)]
    make(edit cut, change) catch :interrupted { allowed.push(files_of(pool)) }
    expect_recovers(cut.close(), allowed)
  }
}

test "every change that the power cuts short happens entirely or not at all" {
  set_time_limit(120s)
  expect_whole_or_absent(stocked_pool(each(3, 4, 5)), each(Change.all))
}

test "so does one that begins by compacting the journal" {
  set_time_limit(120s)
  var pool = stocked_pool(3)
  pool.append("photo", "!")
  change = each(Change.all)
  var done = copy pool
  make(edit done, change)
  expect done.space().catalog.total() < pool.space().catalog.total()
  expect_whole_or_absent(pool, change)
}

test "a format that the power cuts short fails, or gives a pool that opens" {
  set_time_limit(120s)
  count = each(3, 4)
  before = if each(false, true) {
    stocked_pool(count).close()
  } else {
    List.filled(count, Disk.new(sectors))
  }

  for disks in cuts(before, formatted(before).close()) {
    pool = formatted(disks) catch :interrupted | :offline(_) { continue }
    expect_recovers(pool.close(), [Map()])
  }
}

type Mending = read | scrub | rebuild

fn mend(edit pool: Pool, how: Mending) {
  match how {
    :read => _ = contents_of(edit pool)
    :scrub => pool.scrub()
    :rebuild => pool.rebuild()
  }
}

// Spoils each sector but the label.
fn spoil(edit disk: Disk, is_reported: Bool) {
  for sector in 1..sectors {
    if is_reported { disk.make_unreadable(sector) } else { disk.corrupt(sector * 512) }
  }
}

test "a repair that the power cuts short costs no file" {
  set_time_limit(120s)
  var pool = stocked_pool(each(3, 4))
  files = files_of(pool)
  faulty = each(0..3)
  how = each(Mending.all)
  spoil(edit pool.disk(faulty), is_reported: each(false, true))
  if how is :rebuild {
    pool.disk(faulty).corrupt(0)
    pool = opened(pool.close())
  }

  var done = copy pool
  mend(edit done, how)
  for disks in cuts(pool.close(), done.close()) {
    var cut = with_disks(pool, disks)
    mend(edit cut, how) catch :interrupted | :offline(_) { expect how is not :read }
    expect_recovers(cut.close(), [files], [faulty])
  }
}

test "a replacement that the power cuts short costs no file, whichever disk is there afterward" {
  set_time_limit(120s)
  var pool = stocked_pool(each(3, 4))
  files = files_of(pool)
  at = each(0..3)

  // The old disk may be stale, and may be offline.
  if each(false, true) {
    pool.disk(at).unplug()
    pool.write("text", noise(200, seed: 1))
    pool.write("text", noise(200))
    pool = opened(powered(pool.close()))
  }

  if each(false, true) { pool.disk(at).unplug() }
  var before = pool.close(), done = copy pool
  before[at] = Disk.new(sectors)
  done.replace_disk(at, before[at])
  for disks in cuts(before, done.close()) {
    var cut = with_disks(pool, disks)
    cut.disk(at) = pool.disk(at)
    _ = cut.replace_disk(at, disks[at]) catch :interrupted | :offline(_) {}
    expect_recovers(cut.close(), [files], suspect: [at])
    cut.disk(at) = pool.disk(at)
    expect_recovers(cut.close(), [files], suspect: [at])
  }
}
