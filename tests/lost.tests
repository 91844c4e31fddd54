// Whoever is told that data is lost may remove it or format the disks, so it has to be true.
import random
import stripefs { Disk, Pool }
import ./helpers/checks { Files, expect_survives_any_loss, files_of }
import ./helpers/outages { powered }
import ./helpers/pools { new_pool, noise, opened, photo, pool_with_photo }

// Disk 1 is stale, and lacks its part of "second" and of the catalog.
fn pool_with_a_stale_disk() -> Pool {
  var pool = new_pool()
  pool.write("first", noise(4096))
  pool.disk(1).unplug()
  pool.write("second", noise(4096, seed: 1))
  pool.write("text", "Its entry is on disks 1 and 2")
  pool.disk(1).plug_in()
  pool
}

test "a scrub doesn't name a file that only needs a disk to be plugged in" {
  var pool = pool_with_a_stale_disk()
  pool.disk(2).unplug()
  expect pool.scrub() fails :offline(2)
  pool.disk(2).plug_in()
  pool.scrub()
  expect pool.read("second") == noise(4096, seed: 1)
}

test "nor does a rebuild during which another disk goes offline" {
  var pool = pool_with_a_stale_disk()
  pool.disk(2).corrupt(512)
  pool.disk(2).unplug_after(0)
  expect pool.rebuild() fails :offline(2)
  pool.disk(2).plug_in()
  pool.rebuild()
  expect pool.read("second") == noise(4096, seed: 1)
}

test "nor does `open` say so of the catalog" {
  var pool = pool_with_a_stale_disk()
  pool.disk(2).unplug()
  expect opened(pool.close()) fails :offline(2)
  pool.disk(2).plug_in()
  expect opened(pool.close()).names() == ["first", "second", "text"]
}

test "nor does a read" {
  var pool = pool_with_photo(), buffer = List.filled(100_000, u8(0))
  for at in [1, 3] { pool.disk(at).unplug() }
  expect pool.read("photo") fails :offline(1)
  expect pool.read_at("photo", 0, edit buffer) fails :offline(1)
  pool.disk(3).plug_in()
  expect pool.read("photo") == photo()
  expect pool.read_at("photo", 0, edit buffer) == 100_000 and buffer == photo()
}

test "a read only calls a file damaged while every disk is online" {
  var pool = pool_with_photo()
  pool.disk(2).corrupt(600)
  pool.disk(3).corrupt(700)
  expect pool.read("photo") fails :damaged(["photo"])
  pool.disk(4).unplug()
  expect pool.read("photo") fails :offline(4)
}

type Disks = Int where 3 <= it <= 6
type Step = write | read | unplug | unplug_soon | plug_in | rebuild | scrub | replace | reopen

// Only a disk that works is replaced, so none that's away is ever gone for good.
fn take_step(edit pool: Pool, edit rng: random.Rng, name: Str, contents: [u8]) -> Step {
  at = rng.below(pool.disk_count())
  step = Step.all[rng.below(Step.all.size)]
  match step {
    :write => pool.write(name, contents)
    :read => if pool.size_of(name) is not none { _ = pool.read(name) }
    :unplug => pool.disk(at).unplug()
    :unplug_soon => pool.disk(at).unplug_after(rng.below(6))
    :plug_in => for each_disk in 0..pool.disk_count() { pool.disk(each_disk).plug_in() }
    :rebuild => pool.rebuild()
    :scrub => pool.scrub()
    :replace => if pool.disk(at).is_online { pool.replace_disk(at, Disk.new(64)) }
    :reopen => pool = opened(copy pool.close())
  }

  step
}

test "however disks come and go, nothing is lost or said to be" (count: Disks, seed: Int) {
  set_time_limit(120s)
  var rng = random.new(seed), pool = new_pool(count), files: Files = Map()
  for number in 0..80 {
    name = "file {rng.below(3)}"
    var changed = copy files
    changed[name] = noise(rng.below(3000), number)
    {
      if take_step(edit pool, edit rng, name, changed[name]) is :write { files = changed }
    } catch e {
      expect e is :offline(_) | :still_needed(_) | :interrupted
      if e is :interrupted {
        pool = opened(powered(pool.close()))
        if files_of(pool) == changed { files = changed }
      }
    }
  }

  pool = opened(powered(pool.close()))
  pool.rebuild()
  expect_survives_any_loss(pool, files)
}
