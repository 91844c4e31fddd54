// A power failure is every disk stopping after some number of sectors. Trying each combination
// covers every order in which the disks could have done their work.
import stripefs { Disk }
import ./helpers/checks { accounts_for_every_byte, expect_survives_any_loss }
import ./helpers/outages { powered }
import ./helpers/pools { new_pool, noise, opened }

test "a write that the power cuts short happens entirely or not at all" {
  set_time_limit(120s)

  // After three changes, the next one begins by compacting the journal.
  var pool = new_pool(disks: 3, sectors: 16)
  for _ in 0..each(1, 3) { pool.write("photo", noise(900)) }
  for at in 0..3 { pool.disk(at).unplug_after(each(0..=6)) }
  var is_done = true
  pool.write("photo", noise(1500)) catch :interrupted { is_done = false }
  expect accounts_for_every_byte(pool)

  // If one disk stopped early and the others went on to their labels, that one is stale.
  var recovered = opened(powered(pool.close()))
  stale = [0, 1, 2].filter(at => recovered.health(at).is_stale)
  expect stale.size <= 1 and stale.all(at => not pool.disk(at).is_online)

  for away in if stale.is_empty() { [0, 1, 2].list() } else { stale } {
    var disks = powered(pool.close())
    disks[away].unplug()
    var degraded = opened(disks)
    found = degraded.read("photo")
    expect found == noise(1500) or (not is_done and found == noise(900))
  }

  found = recovered.read("photo")
  expect found == noise(1500) or (not is_done and found == noise(900))
  recovered.rebuild()
  expect_survives_any_loss(recovered, Map.of_pairs([("photo", found)]))
}

test "a rebuild that the power cuts short can be run again" {
  var pool = new_pool(disks: 3, sectors: 16), spare = Disk.new(16)
  pool.write("photo", noise(3000))
  spare.unplug_after(each(0..=7))
  for at in [1, 2] { pool.disk(at).unplug_after(each(0, 1)) }
  _ = pool.replace_disk(0, spare) catch :offline(_) | :interrupted {}
  pool = opened(powered(pool.close()))
  pool.rebuild()
  expect_survives_any_loss(pool, Map.of_pairs([("photo", noise(3000))]))
}

test "an interrupted pool can be read but not changed" {
  var pool = new_pool()
  pool.write("text", "old")
  for at in 0..5 { pool.disk(at).unplug_after(0) }
  expect pool.write("text", "new") fails :interrupted
  for at in 0..5 { pool.disk(at).plug_in() }
  expect pool.read("text") == "old".bytes
  expect pool.remove("text") fails :interrupted
  expect pool.scrub() fails :interrupted
  expect pool.replace_disk(0, Disk.new(64)) fails :interrupted
}

test "an unfinished change on a disk that was away never comes back" {
  var pool = new_pool(disks: 3, sectors: 16)
  pool.write("text", "old")

  // Find how much each disk takes, and stop two of them just short of their labels.
  var trial = copy pool
  trial.write("text", "unfinished")
  for at in [1, 2] {
    pool.disk(at).unplug_after(trial.disk(at).sectors_written - pool.disk(at).sectors_written - 1)
  }

  expect pool.write("text", "unfinished") fails :interrupted
  var disks = powered(pool.close()), witness = opened(powered(pool.close()))
  expect witness.read("text") == "unfinished".bytes

  disks[0].unplug()
  pool = opened(disks)
  expect pool.read("text") == "old".bytes
  last = each("old", "newer")
  if last != "old" { pool.write("text", last) }
  pool = opened(powered(pool.close()))
  expect pool.read("text") == last.bytes and pool.health(0).is_stale
}
