// A power failure is every disk stopping after some number of sectors. Trying each combination
// covers every order in which the disks could have done their work. These tests cut the power in
// each change, in erasing, in formatting and repairing, and then several times in a row.
import random
import stripefs { Disk, Error, Pool }
import ./helpers/calls { Call, FileChange, SnapshotChange, make }
import ./helpers/checks { View, Views, accounts_for_every_byte, contents_of }
import ./helpers/checks { expect_survives_any_loss, sectors_read, views_of }
import ./helpers/outages { cuts, expect_recovers, offline, powered, returns, stale_disks }
import ./helpers/outages { with_disks }
import ./helpers/pools { formatted, new_pool, noise, opened, tiny_pool, tiny_pool_with_snapshots }
import ./helpers/pools { tiny_sectors }

fn expect_whole_or_absent(pool: Pool, change: Call) {
  var done = copy pool
  make(edit done, change)
  expect sectors_read(done) == 0
  for disks in cuts(pool.close(), done.close()) {
    var cut = with_disks(pool, disks), allowed: List<Views> = [views_of(done)]
    make(edit cut, change) catch :interrupted { allowed.push(views_of(pool)) }
    expect accounts_for_every_byte(cut)
    expect_recovers(cut.close(), allowed)
  }
}

test "every change that the power cuts short happens entirely or not at all" {
  set_time_limit(120s)
  expect_whole_or_absent(tiny_pool(each(3, 4, 5)), each(FileChange.all).call)
}

test "so does one that begins by compacting the journal" {
  set_time_limit(120s)
  var pool = tiny_pool(3)
  pool.append("photo", "!")
  change = each(FileChange.all).call
  var done = copy pool
  make(edit done, change)
  expect done.space().catalog.total() < pool.space().catalog.total()
  expect_whole_or_absent(pool, change)
}

// Some of these begin by compacting the journal.
test "taking, restoring and deleting happen entirely or not at all" {
  set_time_limit(120s)
  var pool = tiny_pool_with_snapshots(3)
  for _ in 0..each(0..3) { pool.rename("map", "map") }
  expect_whole_or_absent(pool, each(SnapshotChange.all).call)
}

test "a write that the power cuts short happens entirely or not at all" {
  set_time_limit(120s)

  // After three changes, the next one begins by compacting the journal.
  var pool = new_pool(disks: 3, sectors: 16)
  for _ in 0..each(1, 3) { pool.write("photo", noise(900)) }
  for at in 0..3 { pool.disk(at).unplug_after(each(0..=6)) }
  var is_done = true
  pool.write("photo", noise(1500)) catch :interrupted { is_done = false }
  expect accounts_for_every_byte(pool)

  // If one disk stopped early and the others went on to their labels, that one is stale.
  var recovered = opened(powered(pool.close()))
  stale = [0, 1, 2].filter(at => recovered.health(at).is_stale)
  expect stale.size <= 1 and stale.all(at => not pool.disk(at).is_online)

  for away in if stale.is_empty() { [0, 1, 2].list() } else { stale } {
    var disks = powered(pool.close())
    disks[away].unplug()
    var degraded = opened(disks)
    found = degraded.read("photo")
    expect found == noise(1500) or (not is_done and found == noise(900))
  }

  found = recovered.read("photo")
  expect found == noise(1500) or (not is_done and found == noise(900))
  recovered.rebuild()
  expect_survives_any_loss(recovered, Map.of_pairs([("photo", found)]))
}

test "an interrupted pool can be read but not changed" {
  var pool = new_pool()
  pool.write("text", "old")
  for at in 0..5 { pool.disk(at).unplug_after(0) }
  expect pool.write("text", "new") fails :interrupted
  for at in 0..5 { pool.disk(at).plug_in() }
  expect pool.read("text") == "old".bytes
  expect pool.remove("text") fails :interrupted
  expect pool.scrub() fails :interrupted
  expect pool.replace_disk(0, Disk.new(64)) fails :interrupted
}

test "an unfinished change on a disk that was away never comes back" {
  var pool = new_pool(disks: 3, sectors: 16)
  pool.write("text", "old")

  // Find how much each disk takes, and stop two of them just short of their labels.
  var trial = copy pool
  trial.write("text", "unfinished")
  for at in [1, 2] {
    pool.disk(at).unplug_after(trial.disk(at).sectors_written - pool.disk(at).sectors_written - 1)
  }

  expect pool.write("text", "unfinished") fails :interrupted
  var disks = powered(pool.close()), witness = opened(powered(pool.close()))
  expect witness.read("text") == "unfinished".bytes

  disks[0].unplug()
  pool = opened(disks)
  expect pool.read("text") == "old".bytes
  last = each("old", "newer")
  if last != "old" { pool.write("text", last) }
  pool = opened(powered(pool.close()))
  expect pool.read("text") == last.bytes and pool.health(0).is_stale
}

fn failure_of_erasing(edit pool: Pool, name: Str) -> Error? {
  pool.erase(name) catch e { return e }
  none
}

// If just one disk fails, the file is removed and the others are wiped, so that only their labels
// show the failure. The call names that disk if it had a part of the file.
fn expect_others_wiped(before: Pool, name: Str, cut: Pool, failed: Size, failure: Error?) {
  var erased = copy before, removed = copy before
  erased.erase(name)
  removed.remove(name)
  has_part = erased.disk(failed).sectors_written > removed.disk(failed).sectors_written
  expect failure == if has_part { some(Error.not_wiped(failed)) } else { none }
  expect cut.names() == removed.names() and cut.space() == removed.space()
  for at in 0..cut.disk_count() {
    expect at == failed or cut.disk(at).image()[512..] == erased.disk(at).image()[512..]
  }
}

fn expect_kept_or_removed(pool: Pool, name: Str) {
  var done = copy pool
  done.erase(name)
  for disks in cuts(pool.close(), done.close()) {
    var cut = with_disks(pool, disks), allowed: List<Views> = [views_of(done)]
    failure = failure_of_erasing(edit cut, name)
    expect sectors_read(cut) == 0 and accounts_for_every_byte(cut)
    match offline(cut.close()) {
      [] => expect failure is none
      [failed] => expect_others_wiped(pool, name, cut, failed, failure)
      else => {
        expect failure == Error.interrupted
        allowed.push(views_of(pool))
      }
    }

    expect_recovers(cut.close(), allowed)
  }
}

test "wherever the disks stop during an erase, the file is as it was or removed" {
  set_time_limit(120s)
  expect_kept_or_removed(tiny_pool(each(3, 4, 5)), each("photo", "text"))
}

test "so it is if erasing begins by compacting the journal" {
  set_time_limit(120s)
  var pool = tiny_pool(3)
  pool.append("photo", "!")
  var done = copy pool
  done.erase("photo")
  expect done.space().catalog.total() < pool.space().catalog.total()
  expect_kept_or_removed(pool, "photo")
}

test "a stale disk is wiped even if another fails meanwhile" {
  var pool = tiny_pool(4)
  stale = each(0..4)
  pool.disk(stale).unplug()
  for _ in 0..each(1..4) { pool.rename("text", "text") }
  pool.disk(stale).plug_in()
  var done = copy pool
  done.erase("photo")
  for failing in 0..4 {
    for count in 0..done.disk(failing).sectors_written - pool.disk(failing).sectors_written {
      var cut = copy pool
      cut.disk(failing).unplug_after(count)
      failure = failure_of_erasing(edit cut, "photo")
      expect_others_wiped(pool, "photo", cut, failing, failure)
    }
  }
}

test "a format that the power cuts short fails, or gives a pool that opens" {
  set_time_limit(120s)
  count = each(3, 4)
  before = if each(false, true) {
    tiny_pool(count).close()
  } else {
    List.filled(count, Disk.new(tiny_sectors))
  }

  for disks in cuts(before, formatted(before).close()) {
    pool = formatted(disks) catch :interrupted | :offline(_) { continue }
    expect_recovers(pool.close(), [[View {}]])
  }
}

type Mending = read | scrub | rebuild

fn mend(edit pool: Pool, how: Mending) {
  match how {
    :read => _ = contents_of(edit pool)
    :scrub => pool.scrub()
    :rebuild => pool.rebuild()
  }
}

// Spoils each sector but the label.
fn spoil(edit disk: Disk, is_reported: Bool) {
  for sector in 1..tiny_sectors {
    if is_reported { disk.make_unreadable(sector) } else { disk.corrupt(sector * 512) }
  }
}

test "a repair that the power cuts short costs no file" {
  set_time_limit(120s)
  var pool = tiny_pool(each(3, 4))
  views = views_of(pool)
  faulty = each(0..3)
  how = each(Mending.all)
  spoil(edit pool.disk(faulty), is_reported: each(false, true))
  if how is :rebuild {
    pool.disk(faulty).corrupt(0)
    pool = opened(pool.close())
  }

  var done = copy pool
  mend(edit done, how)
  for disks in cuts(pool.close(), done.close()) {
    var cut = with_disks(pool, disks)
    mend(edit cut, how) catch :interrupted | :offline(_) { expect how is not :read }
    expect_recovers(cut.close(), [views], [faulty])
  }
}

test "a replacement that the power cuts short costs no file, whichever disk is there afterward" {
  set_time_limit(120s)
  var pool = tiny_pool(each(3, 4))
  views = views_of(pool)
  at = each(0..3)

  // The old disk may be stale, and may be offline.
  if each(false, true) {
    pool.disk(at).unplug()
    pool.write("text", noise(200, seed: 1))
    pool.write("text", noise(200))
    pool = opened(powered(pool.close()))
  }

  if each(false, true) { pool.disk(at).unplug() }
  var before = pool.close(), done = copy pool
  before[at] = Disk.new(tiny_sectors)
  done.replace_disk(at, before[at])
  for disks in cuts(before, done.close()) {
    var cut = with_disks(pool, disks)
    cut.disk(at) = pool.disk(at)
    _ = cut.replace_disk(at, disks[at]) catch :interrupted | :offline(_) {}
    expect_recovers(cut.close(), [views], suspect: [at])
    cut.disk(at) = pool.disk(at)
    expect_recovers(cut.close(), [views], suspect: [at])
  }
}

test "a rebuild that the power cuts short can be run again" {
  var pool = new_pool(disks: 3, sectors: 16), spare = Disk.new(16)
  pool.write("photo", noise(3000))
  spare.unplug_after(each(0..=7))
  for at in [1, 2] { pool.disk(at).unplug_after(each(0, 1)) }
  _ = pool.replace_disk(0, spare) catch :offline(_) | :interrupted {}
  pool = opened(powered(pool.close()))
  pool.rebuild()
  expect_survives_any_loss(pool, Map.of_pairs([("photo", noise(3000))]))
}

fn disks_after_open(take disks: List<Disk>) -> List<Disk> {
  pool = Pool.open(edit disks) catch :interrupted { return disks }
  pool.close()
}

// The disks after each power failure in a change, and the files that they may hold.
fn cut_changes(pool: Pool, change: FileChange) -> List<(List<Disk>, List<Views>)> {
  var done = copy pool
  make(edit done, change.call)
  cuts(pool.close(), done.close()).map(disks => {
    var cut = with_disks(pool, disks), allowed: List<Views> = [views_of(done)]
    make(edit cut, change.call) catch :interrupted { allowed.push(views_of(pool)) }
    (cut.close(), allowed)
  })
}

test "the power can fail in a change, and again as the pool is opened" {
  set_time_limit(120s)
  for (first, allowed) in cut_changes(tiny_pool(3), each(:write, :remove)) {
    for back in returns(first) {
      for disks in cuts(back, disks_after_open(back)) {
        expect_recovers(disks_after_open(disks), allowed, suspect: offline(first))
      }
    }
  }
}

test "it can fail in a change, and again in the next" {
  set_time_limit(120s)
  for (first, _) in cut_changes(tiny_pool(3), each(:write, :remove)) {
    for back in returns(first) {
      for (second, allowed) in cut_changes(opened(back), :create) {
        expect_recovers(second, allowed, suspect: offline(first))
      }
    }
  }
}

type Disks = Int where 3 <= it <= 5

// A disk often lasts, since a pool that loses two at once does little.
fn stop_some_soon(edit rng: random.Rng, edit disks: [Disk]) {
  for edit disk in disks {
    if rng.chance(0.6) { disk.unplug_after(rng.below(4)) }
  }
}

fn fail_repeatedly(count: Disks, seed: Int) {
  var rng = random.new(seed), pool = tiny_pool(count)
  var disks = pool.close(), allowed: List<Views> = [views_of(pool)]
  for _ in 0..30 {
    var back = rng.choice(returns(disks)) else panic("all the disks may come back")
    if rng.chance(0.5) {
      stop_some_soon(edit rng, edit back)

      // A stale disk that stops as it's repaired may have the only copy of what another one missed.
      disks = disks_after_open(back) catch :offline(_) {
        expect stale_disks(disks).size >= 2
        continue
      }

      continue
    }

    pool = opened(back)
    expect allowed.has(views_of(pool))
    if offline(back).is_empty() and rng.chance(0.7) { pool.rebuild() }

    // An `open` that was cut short can leave only some labels saying that a disk is stale. So this
    // may come to light only now that another is away.
    if offline(back) is [away] and any at in 0..count { at != away and pool.health(at).is_stale } {
      expect pool.write("text", "refused") fails :offline(away)
      disks = pool.close()
      allowed = [views_of(pool)]
      continue
    }

    // Each change needs its files, and `write_at` needs 300 bytes.
    for name in ["photo", "text"] {
      if (pool.size_of(name) else 0) < 300 { pool.write(name, noise(400)) }
    }

    change = FileChange.all[rng.below(FileChange.all.size)]
    var done = copy pool, stopping = pool.close()
    make(edit done, change.call)
    allowed = [views_of(done)]
    stop_some_soon(edit rng, edit stopping)
    var cut = with_disks(pool, stopping)
    make(edit cut, change.call) catch :interrupted { allowed.push(views_of(pool)) }
    disks = cut.close()
  }

  expect_recovers(disks, allowed, suspect: List.filled_by(count, at => Int(at)))
}

test "the power can fail again and again, while disks come and go" (count: Disks, seed: Int) {
  set_time_limit(120s)
  fail_repeatedly(count, seed)
}

test "so it can in the runs that found labels that disagree, and two stale disks" {
  fail_repeatedly(4, 4_604_112)
  fail_repeatedly(3, -283_159_768_434_283_776)
}
