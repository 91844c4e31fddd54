// Disks die during any call, at any sector. Once they're replaced, the pool has to be like one
// whose disks died between calls.
import random
import stripefs { Disk, Pool }
import ./helpers/calls { Call, failure_of_replacing, make }
import ./helpers/checks { Views, accounts_for_every_byte, views_of }
import ./helpers/outages { offline, powered }
import ./helpers/pools { new_pool, noise, opened }

const sectors = 80

type Disks = Int where 3 <= it <= 6

// The calls that are made on `any_pool`.
const every_call: List<Call> = [
  :write("text/0", 3000),
  :write_at("photo", 300, 400),
  :append("text/1", 50),
  :truncate("photo", 10),
  :rename("text/2", "photo"),
  :remove("text/3"),
  :erase("scan"),
  :take_snapshot("tue"),
  :restore_prefix("mon", ""),
  :delete_snapshot("mon"),
  :scrub,
  :replace_disk(0),
]

// The last writes move the stripes across the disks, and may leave the journal due for compacting.
fn any_pool(edit rng: random.Rng, disks: Disks) -> Pool {
  var pool = new_pool(disks, sectors)
  for number in 0..6 { pool.write("text/{number}", noise(300, number)) }
  pool.write("photo", noise(2500))
  pool.take_snapshot("mon")
  pool.write("scan", noise(1800))
  for number in 0..rng.below(5) { pool.write("text/4", noise(200, number)) }
  pool
}

// Has some of the disks stop within the sectors that they had written by `done`.
fn stop_some(edit rng: random.Rng, edit pool: Pool, done: Pool) {
  for at in 0..pool.disk_count() {
    count = done.disk(at).sectors_written - pool.disk(at).sectors_written
    if count > 0 and rng.chance(0.6) { pool.disk(at).unplug_after(rng.below(count)) }
  }
}

// The pool before a call, after it, and after disks interrupted it.
data Attempt { before: Pool, done: Pool, cut: Pool }

fn any_attempt(edit rng: random.Rng, disks: Disks, call: Call) -> Attempt {
  loop {
    before = any_pool(edit rng, disks)
    var done = copy before, cut = copy before
    make(edit done, call)
    stop_some(edit rng, edit cut, done)
    make(edit cut, call) catch e {
      if e is :interrupted { return Attempt { before, done, cut } }
    }
  }
}

fn expect_as_if_they_died_earlier(edit rng: random.Rng, take attempt: Attempt) {
  Attempt { before, done, cut } = take attempt
  var pool = cut, twin = if pool.names() == before.names() { before } else { done }
  var dead = offline(pool.close())
  rng.shuffle(edit dead)

  // Some disks were only unplugged, and the others were never going to fail.
  dead.truncate(1 + rng.below(dead.size))
  for at in 0..pool.disk_count() {
    if dead.has(at) { twin.disk(at).unplug() } else { pool.disk(at).plug_in() }
  }

  for at in dead {
    expect pool.write("text/0", "refused") fails :interrupted
    blank = Disk.new(sectors)
    expect failure_of_replacing(edit pool, at, blank) == failure_of_replacing(edit twin, at, blank)
    expect views_of(pool) == views_of(twin) and accounts_for_every_byte(pool)
  }

  expect views_of(opened(pool.close())) == views_of(twin)
  for lost in 0..pool.disk_count() {
    var degraded = copy pool, other = copy twin
    degraded.disk(lost).unplug()
    other.disk(lost).unplug()
    expect views_of(degraded) == views_of(other)
  }

  pool.write("other", noise(5000))
  twin.write("other", noise(5000))
  expect views_of(opened(pool.close())) == views_of(twin)
}

test "disks that die during a call cost what they would have between calls" (
  disks: Disks,
  seed: Int,
) {
  set_time_limit(120s)
  var rng = random.new(seed)
  for call in every_call {
    expect_as_if_they_died_earlier(edit rng, any_attempt(edit rng, disks, call))
  }
}

// Returns none if the pool doesn't open.
fn views_after_opening(take disks: List<Disk>) -> Views? {
  views_of(opened(disks) catch :damaged_catalog { return none })
}

test "the power can fail during the replacement, if it could have just before" (
  disks: Disks,
  seed: Int,
) {
  set_time_limit(120s)
  var rng = random.new(seed)
  for call in every_call {
    attempt = any_attempt(edit rng, disks, call)
    allowed = [some(views_of(attempt.before)), views_of(attempt.done)]
    var pool = copy attempt.cut, reopened = powered(attempt.cut.close())
    dead = rng.choice(offline(pool.close())) else panic("disks failed")
    reopened[dead] = Disk.new(sectors)

    // A disk that stopped before the others may lack the change, and the dead one be a second loss.
    if not allowed.has(views_after_opening(reopened)) { continue }
    for at in 0..disks {
      if at != dead { pool.disk(at).plug_in() }
    }

    var done = copy pool, spare = Disk.new(sectors)
    done.replace_disk(dead, spare)
    stop_some(edit rng, edit pool, done)
    spare.unplug_after(1 + rng.below(done.disk(dead).sectors_written))
    _ = failure_of_replacing(edit pool, dead, spare)
    expect allowed.has(views_after_opening(powered(pool.close())))
  }
}

test "the change doesn't come back with a disk that had taken it" (disks: Disks, seed: Int) {
  set_time_limit(120s)
  var rng = random.new(seed)
  for call in every_call {
    var pool = any_attempt(edit rng, disks, call).cut
    for at in 0..disks { pool.disk(at).plug_in() }
    at = rng.below(disks)
    outgoing = copy pool.disk(at)
    pool.disk(at).unplug()
    pool.replace_disk(at, Disk.new(sectors))
    var back = copy pool.close()
    back[at] = outgoing
    expect views_of(opened(back)) == views_of(pool)
  }
}
