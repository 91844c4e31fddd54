// Disks die during a call, and are replaced without closing the pool. It then has to be like one
// whose disks died between calls.
import random
import stripefs { Disk, Error, Losses, Pool, SnapshotFile }
import ./helpers/calls { Call, failure_of_replacing, make }
import ./helpers/checks { Files, Views, accounts_for_every_byte, contents_of }
import ./helpers/checks { expect_survives_any_loss, readable, views_of }
import ./helpers/outages { offline, powered }
import ./helpers/pools { formatted, new_pool, noise, opened }

const large_sectors = 2000

fn pool_with_texts() -> Pool {
  var pool = formatted(List.filled(5, Disk.new(large_sectors)))
  for number in 0..1000 { pool.write("text/{number}", noise(300, number)) }
  pool
}

test "replacing two disks that died during a write keeps every text" {
  var pool = pool_with_texts(), files = contents_of(edit pool)
  for at in [1, 3] { pool.disk(at).unplug_after(0) }
  expect pool.write("new", noise(300, 1000)) fails :interrupted
  expect pool.replace_disk(1, Disk.new(large_sectors)) fails :offline(3)
  expect pool.disk(1).is_online
  pool.replace_disk(3, Disk.new(large_sectors))
  for at in 0..5 { expect not pool.health(at).is_stale }
  expect_survives_any_loss(pool, files)
  files["other"] = noise(300, 1001)
  pool.write("other", files["other"])
  expect_survives_any_loss(pool, files)
}

test "whichever two die, and whenever, just the texts that could still be read are kept" {
  set_time_limit(120s)
  var pool = pool_with_texts()
  pool.take_snapshot("mon")
  var done = copy pool
  done.write("new", noise(300, 1000))
  first = each(0..4)
  second = each(first + 1..5)
  for at in [first, second] {
    pool.disk(at)
      .unplug_after(each(0..done.disk(at).sectors_written - pool.disk(at).sectors_written))
  }

  expect pool.write("new", noise(300, 1000)) fails :interrupted
  files = readable(pool)
  if (first, second) == (1, 2) { expect files.size == 799 }
  lost = pool.names().filter(name => not files.has(name))
  expect pool.replace_disk(first, Disk.new(large_sectors)) fails :offline(second)
  if lost.is_empty() {
    pool.replace_disk(second, Disk.new(large_sectors))
  } else {
    in_snapshots = lost.map(name => SnapshotFile { snapshot: "mon", name })
    expect pool.replace_disk(second, Disk.new(large_sectors)) fails :damaged_in_snapshots(Losses {
      files: lost,
      in_snapshots,
    })
  }

  for view in [copy pool, opened(pool.close())] {
    expect readable(view) == files and readable(view, "mon") == files
  }

  pool.write("other", "Sea view")
  expect opened(pool.close()).read("other") == "Sea view".bytes
}

fn interrupted_pool(dead: [Size]) -> Pool {
  var pool = new_pool()
  pool.write("text", "Sea view")
  for at in dead { pool.disk(at).unplug_after(0) }
  expect pool.write("text", "Hill view") fails :interrupted
  pool
}

test "the other refusals remain until a replacement leaves every disk online" {
  var pool = interrupted_pool([1, 3])
  expect pool.replace_disk(0, Disk.new(64)) fails :interrupted
  expect pool.replace_disk(1, Disk.new(63)) fails :unsuitable_disk(1)
  expect pool.replace_disk(1, Disk.new(64)) fails :offline(3)
  var done = copy pool, spare = Disk.new(64)
  done.replace_disk(3, spare)
  spare.unplug_after(each(0..done.disk(3).sectors_written))
  expect pool.replace_disk(3, spare) fails :offline(3)
  expect pool.remove("text") fails :interrupted
  expect pool.scrub() fails :interrupted
  expect pool.replace_disk(1, Disk.new(64)) fails :interrupted
  pool.replace_disk(3, Disk.new(64))
  pool.append("text", "!")
  expect opened(pool.close()).read("text") == "Sea view!".bytes
}

test "plugging the last disk back in doesn't end the interruption, but opening does" {
  var pool = interrupted_pool([1, 3])
  expect pool.replace_disk(1, Disk.new(64)) fails :offline(3)
  pool.disk(3).plug_in()
  expect pool.rebuild() fails :interrupted
  pool = opened(pool.close())
  pool.rebuild()
  expect_survives_any_loss(pool, Map.of_pairs([("text", copy "Sea view".bytes)]))
}

// The text and the catalog are on disks 0 to 3, and the write's entry is on disks 1 and 2.
test "a disk that comes back without its part of the change costs no file" {
  var pool = new_pool(), files: Files = Map.of_pairs([("text", noise(300))])
  pool.write("text", files["text"])
  pool.disk(1).unplug_after(0)
  pool.disk(2).unplug_after(1)
  expect pool.write("text", "Hill view") fails :interrupted
  expect pool.replace_disk(2, Disk.new(64)) fails :offline(1)
  pool.disk(1).plug_in()
  pool = opened(pool.close())
  pool.rebuild()
  expect_survives_any_loss(pool, files)
}

test "more disks can die as the catalog is written again" {
  var pool = interrupted_pool([2, 3])
  expect pool.replace_disk(2, Disk.new(64)) fails :offline(3)
  var done = copy pool, spare = Disk.new(64)
  done.replace_disk(3, spare)
  spare.unplug_after(each(1..done.disk(3).sectors_written))
  pool.disk(4).unplug_after(each(0..done.disk(4).sectors_written - pool.disk(4).sectors_written))
  expect pool.replace_disk(3, spare) fails :offline(3) | :offline(4) | :interrupted

  // The call may have ended at the first failure, before the other disk had reached its own.
  for at in [3, 4] { pool.disk(at).unplug() }
  expect pool.replace_disk(3, Disk.new(64)) fails :offline(4)
  pool.replace_disk(4, Disk.new(64))
  expect_survives_any_loss(pool, Map.of_pairs([("text", copy "Sea view".bytes)]))
}

expect "{Error.interrupted}".contains("replace any dead disks before you close the pool")

// In the tests from here on, any disks die during any call, at any sector.
const small_sectors = 80

type Disks = Int where 3 <= it <= 6

// The calls that are made on `any_pool`.
const every_call: List<Call> = [
  :write("text/0", 3000),
  :write_at("photo", 300, 400),
  :append("text/1", 50),
  :truncate("photo", 10),
  :rename("text/2", "photo"),
  :remove("text/3"),
  :erase("scan"),
  :take_snapshot("tue"),
  :restore_prefix("mon", ""),
  :delete_snapshot("mon"),
  :scrub,
  :replace_disk(0),
]

// The last writes move the stripes across the disks, and may leave the journal due for compacting.
fn any_pool(edit rng: random.Rng, disks: Disks) -> Pool {
  var pool = new_pool(disks, small_sectors)
  for number in 0..6 { pool.write("text/{number}", noise(300, number)) }
  pool.write("photo", noise(2500))
  pool.take_snapshot("mon")
  pool.write("scan", noise(1800))
  for number in 0..rng.below(5) { pool.write("text/4", noise(200, number)) }
  pool
}

// Has some of the disks stop within the sectors that they had written by `done`.
fn stop_some(edit rng: random.Rng, edit pool: Pool, done: Pool) {
  for at in 0..pool.disk_count() {
    count = done.disk(at).sectors_written - pool.disk(at).sectors_written
    if count > 0 and rng.chance(0.6) { pool.disk(at).unplug_after(rng.below(count)) }
  }
}

// The pool before a call, after it, and after disks interrupted it.
data Attempt { before: Pool, done: Pool, cut: Pool }

fn any_attempt(edit rng: random.Rng, disks: Disks, call: Call) -> Attempt {
  loop {
    before = any_pool(edit rng, disks)
    var done = copy before, cut = copy before
    make(edit done, call)
    stop_some(edit rng, edit cut, done)
    make(edit cut, call) catch e {
      if e is :interrupted { return Attempt { before, done, cut } }
    }
  }
}

fn expect_as_if_they_died_earlier(edit rng: random.Rng, take attempt: Attempt) {
  Attempt { before, done, cut } = take attempt
  var pool = cut, twin = if pool.names() == before.names() { before } else { done }
  var dead = offline(pool.close())
  rng.shuffle(edit dead)

  // Some disks were only unplugged, and the others were never going to fail.
  dead.truncate(1 + rng.below(dead.size))
  for at in 0..pool.disk_count() {
    if dead.has(at) { twin.disk(at).unplug() } else { pool.disk(at).plug_in() }
  }

  for at in dead {
    expect pool.write("text/0", "refused") fails :interrupted
    blank = Disk.new(small_sectors)
    expect failure_of_replacing(edit pool, at, blank) == failure_of_replacing(edit twin, at, blank)
    expect views_of(pool) == views_of(twin) and accounts_for_every_byte(pool)
  }

  expect views_of(opened(pool.close())) == views_of(twin)
  for lost in 0..pool.disk_count() {
    var degraded = copy pool, other = copy twin
    degraded.disk(lost).unplug()
    other.disk(lost).unplug()
    expect views_of(degraded) == views_of(other)
  }

  pool.write("other", noise(5000))
  twin.write("other", noise(5000))
  expect views_of(opened(pool.close())) == views_of(twin)
}

test "disks that die during a call cost what they would have between calls" (
  disks: Disks,
  seed: Int,
) {
  set_time_limit(120s)
  var rng = random.new(seed)
  for call in every_call {
    expect_as_if_they_died_earlier(edit rng, any_attempt(edit rng, disks, call))
  }
}

// Returns none if the pool doesn't open.
fn views_after_opening(take disks: List<Disk>) -> Views? {
  views_of(opened(disks) catch :damaged_catalog { return none })
}

test "the power can fail during the replacement, if it could have just before" (
  disks: Disks,
  seed: Int,
) {
  set_time_limit(120s)
  var rng = random.new(seed)
  for call in every_call {
    attempt = any_attempt(edit rng, disks, call)
    allowed = [some(views_of(attempt.before)), views_of(attempt.done)]
    var pool = copy attempt.cut, reopened = powered(attempt.cut.close())
    dead = rng.choice(offline(pool.close())) else panic("disks failed")
    reopened[dead] = Disk.new(small_sectors)

    // A disk that stopped before the others may lack the change, and the dead one be a second loss.
    if not allowed.has(views_after_opening(reopened)) { continue }
    for at in 0..disks {
      if at != dead { pool.disk(at).plug_in() }
    }

    var done = copy pool, spare = Disk.new(small_sectors)
    done.replace_disk(dead, spare)
    stop_some(edit rng, edit pool, done)
    spare.unplug_after(1 + rng.below(done.disk(dead).sectors_written))
    _ = failure_of_replacing(edit pool, dead, spare)
    expect allowed.has(views_after_opening(powered(pool.close())))
  }
}

test "the change doesn't come back with a disk that had taken it" (disks: Disks, seed: Int) {
  set_time_limit(120s)
  var rng = random.new(seed)
  for call in every_call {
    var pool = any_attempt(edit rng, disks, call).cut
    for at in 0..disks { pool.disk(at).plug_in() }
    at = rng.below(disks)
    outgoing = copy pool.disk(at)
    pool.disk(at).unplug()
    pool.replace_disk(at, Disk.new(small_sectors))
    var back = copy pool.close()
    back[at] = outgoing
    expect views_of(opened(back)) == views_of(pool)
  }
}
