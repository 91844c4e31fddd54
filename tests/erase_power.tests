// Stops the disks after every number of sectors while a file is erased, as outage.tests does for
// the other changes.
import stripefs { Error, Pool }
import ./helpers/checks { Views, accounts_for_every_byte, sectors_read, views_of }
import ./helpers/outages { cuts, expect_recovers, offline, with_disks }
import ./helpers/pools { tiny_pool }

fn failure_of_erasing(edit pool: Pool, name: Str) -> Error? {
  pool.erase(name) catch e { return e }
  none
}

// If just one disk fails, the file is removed and the others are wiped, so that only their labels
// show the failure. The call names that disk if it had a part of the file.
fn expect_others_wiped(before: Pool, name: Str, cut: Pool, failed: Size, failure: Error?) {
  var erased = copy before, removed = copy before
  erased.erase(name)
  removed.remove(name)
  has_part = erased.disk(failed).sectors_written > removed.disk(failed).sectors_written
  expect failure == if has_part { some(Error.not_wiped(failed)) } else { none }
  expect cut.names() == removed.names() and cut.space() == removed.space()
  for at in 0..cut.disk_count() {
    expect at == failed or cut.disk(at).image()[512..] == erased.disk(at).image()[512..]
  }
}

fn expect_kept_or_removed(pool: Pool, name: Str) {
  var done = copy pool
  done.erase(name)
  for disks in cuts(pool.close(), done.close()) {
    var cut = with_disks(pool, disks), allowed: List<Views> = [views_of(done)]
    failure = failure_of_erasing(edit cut, name)
    expect sectors_read(cut) == 0 and accounts_for_every_byte(cut)
    match offline(cut.close()) {
      [] => expect failure is none
      [failed] => expect_others_wiped(pool, name, cut, failed, failure)
      else => {
        expect failure == Error.interrupted
        allowed.push(views_of(pool))
      }
    }

    expect_recovers(cut.close(), allowed)
  }
}

test "wherever the disks stop, the file is as it was or removed" {
  set_time_limit(120s)
  expect_kept_or_removed(tiny_pool(each(3, 4, 5)), each("photo", "text"))
}

test "so it is if erasing begins by compacting the journal" {
  set_time_limit(120s)
  var pool = tiny_pool(3)
  pool.append("photo", "!")
  var done = copy pool
  done.erase("photo")
  expect done.space().catalog.total() < pool.space().catalog.total()
  expect_kept_or_removed(pool, "photo")
}

test "a stale disk is wiped even if another fails meanwhile" {
  var pool = tiny_pool(4)
  stale = each(0..4)
  pool.disk(stale).unplug()
  for _ in 0..each(1..4) { pool.rename("text", "text") }
  pool.disk(stale).plug_in()
  var done = copy pool
  done.erase("photo")
  for failing in 0..4 {
    for count in 0..done.disk(failing).sectors_written - pool.disk(failing).sectors_written {
      var cut = copy pool
      cut.disk(failing).unplug_after(count)
      failure = failure_of_erasing(edit cut, "photo")
      expect_others_wiped(pool, "photo", cut, failing, failure)
    }
  }
}
