// Cuts the power during each change that involves a snapshot, as outage.tests does for the others.
import stripefs { Pool }
import ./helpers/calls { SnapshotChange, make }
import ./helpers/checks { Files, accounts_for_every_byte, contents_in, contents_of, sectors_read }
import ./helpers/outages { cuts, powered, returns, with_disks }
import ./helpers/pools { opened, tiny_pool_with_snapshots }

// The live files, and then each snapshot's.
type Views = List<(Text, Files)>

fn views_of(pool: Pool) -> Views {
  var reader = copy pool, views: Views = [("", contents_of(edit reader))]
  for snapshot in pool.snapshots() { views.push((snapshot, contents_in(edit reader, snapshot))) }
  views
}

fn expect_settled(pool: Pool, allowed: [Views]) {
  views = views_of(pool)
  expect allowed.has(views) and accounts_for_every_byte(pool)
  var again = opened(powered(pool.close()))
  again.rebuild()
  for lost in 0..again.disk_count() {
    var degraded = copy again
    degraded.disk(lost).unplug()
    expect views_of(opened(degraded.close())) == views
  }
}

// Some of these begin by compacting the journal.
test "taking, restoring and deleting happen entirely or not at all" {
  set_time_limit(120s)
  var pool = tiny_pool_with_snapshots(3)
  for _ in 0..each(0..3) { pool.rename("map", "map") }
  change = each(SnapshotChange.all).call
  var done = copy pool
  make(edit done, change)
  expect sectors_read(done) == 0
  for disks in cuts(pool.close(), done.close()) {
    var cut = with_disks(pool, disks), allowed: List<Views> = [views_of(done)]
    make(edit cut, change) catch :interrupted { allowed.push(views_of(pool)) }
    expect accounts_for_every_byte(cut)
    for back in returns(cut.close()) { expect_settled(opened(back), allowed) }
  }
}

test "a disk that missed one of them is brought up to date" {
  var pool = tiny_pool_with_snapshots(each(3, 4, 5))
  at = each(0..3)
  older = copy pool.disk(at)
  make(edit pool, each(SnapshotChange.all).call)
  var disks = copy pool.close()
  disks[at] = older
  expect_settled(opened(disks), [views_of(pool)])
}
