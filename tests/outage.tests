// Cuts the power during each call that writes. As in power.tests, that's every disk stopping after
// some number of sectors.
import stripefs { Disk, Pool }
import ./helpers/calls { Call, FileChange, SnapshotChange, make }
import ./helpers/checks { View, Views, accounts_for_every_byte, contents_of, sectors_read }
import ./helpers/checks { views_of }
import ./helpers/outages { cuts, expect_recovers, powered, with_disks }
import ./helpers/pools { formatted, noise, opened, tiny_pool, tiny_pool_with_snapshots }
import ./helpers/pools { tiny_sectors }

fn expect_whole_or_absent(pool: Pool, change: Call) {
  var done = copy pool
  make(edit done, change)
  expect sectors_read(done) == 0
  for disks in cuts(pool.close(), done.close()) {
    var cut = with_disks(pool, disks), allowed: List<Views> = [views_of(done)]
    make(edit cut, change) catch :interrupted { allowed.push(views_of(pool)) }
    expect accounts_for_every_byte(cut)
    expect_recovers(cut.close(), allowed)
  }
}

test "every change that the power cuts short happens entirely or not at all" {
  set_time_limit(120s)
  expect_whole_or_absent(tiny_pool(each(3, 4, 5)), each(FileChange.all).call)
}

test "so does one that begins by compacting the journal" {
  set_time_limit(120s)
  var pool = tiny_pool(3)
  pool.append("photo", "!")
  change = each(FileChange.all).call
  var done = copy pool
  make(edit done, change)
  expect done.space().catalog.total() < pool.space().catalog.total()
  expect_whole_or_absent(pool, change)
}

// Some of these begin by compacting the journal.
test "taking, restoring and deleting happen entirely or not at all" {
  set_time_limit(120s)
  var pool = tiny_pool_with_snapshots(3)
  for _ in 0..each(0..3) { pool.rename("map", "map") }
  expect_whole_or_absent(pool, each(SnapshotChange.all).call)
}

test "a format that the power cuts short fails, or gives a pool that opens" {
  set_time_limit(120s)
  count = each(3, 4)
  before = if each(false, true) {
    tiny_pool(count).close()
  } else {
    List.filled(count, Disk.new(tiny_sectors))
  }

  for disks in cuts(before, formatted(before).close()) {
    pool = formatted(disks) catch :interrupted | :offline(_) { continue }
    expect_recovers(pool.close(), [[View {}]])
  }
}

type Mending = read | scrub | rebuild

fn mend(edit pool: Pool, how: Mending) {
  match how {
    :read => _ = contents_of(edit pool)
    :scrub => pool.scrub()
    :rebuild => pool.rebuild()
  }
}

// Spoils each sector but the label.
fn spoil(edit disk: Disk, is_reported: Bool) {
  for sector in 1..tiny_sectors {
    if is_reported { disk.make_unreadable(sector) } else { disk.corrupt(sector * 512) }
  }
}

test "a repair that the power cuts short costs no file" {
  set_time_limit(120s)
  var pool = tiny_pool(each(3, 4))
  views = views_of(pool)
  faulty = each(0..3)
  how = each(Mending.all)
  spoil(edit pool.disk(faulty), is_reported: each(false, true))
  if how is :rebuild {
    pool.disk(faulty).corrupt(0)
    pool = opened(pool.close())
  }

  var done = copy pool
  mend(edit done, how)
  for disks in cuts(pool.close(), done.close()) {
    var cut = with_disks(pool, disks)
    mend(edit cut, how) catch :interrupted | :offline(_) { expect how is not :read }
    expect_recovers(cut.close(), [views], [faulty])
  }
}

test "a replacement that the power cuts short costs no file, whichever disk is there afterward" {
  set_time_limit(120s)
  var pool = tiny_pool(each(3, 4))
  views = views_of(pool)
  at = each(0..3)

  // The old disk may be stale, and may be offline.
  if each(false, true) {
    pool.disk(at).unplug()
    pool.write("text", noise(200, seed: 1))
    pool.write("text", noise(200))
    pool = opened(powered(pool.close()))
  }

  if each(false, true) { pool.disk(at).unplug() }
  var before = pool.close(), done = copy pool
  before[at] = Disk.new(tiny_sectors)
  done.replace_disk(at, before[at])
  for disks in cuts(before, done.close()) {
    var cut = with_disks(pool, disks)
    cut.disk(at) = pool.disk(at)
    _ = cut.replace_disk(at, disks[at]) catch :interrupted | :offline(_) {}
    expect_recovers(cut.close(), [views], suspect: [at])
    cut.disk(at) = pool.disk(at)
    expect_recovers(cut.close(), [views], suspect: [at])
  }
}
