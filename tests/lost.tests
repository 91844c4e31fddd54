// Whoever is told that data is lost may remove it or format the disks, so it has to be true.
import stripefs { Pool }
import ./helpers { new_pool, noise }

// Disk 1 is stale, and lacks its part of "second" and of the catalog.
fn pool_with_a_stale_disk() -> Pool {
  var pool = new_pool()
  pool.write("first", noise(4096))
  pool.disk(1).unplug()
  pool.write("second", noise(4096, seed: 1))
  pool.write("text", "Its entry is on disks 1 and 2")
  pool.disk(1).plug_in()
  pool
}

test "a scrub doesn't name a file that only needs a disk to be plugged in" {
  var pool = pool_with_a_stale_disk()
  pool.disk(2).unplug()
  expect pool.scrub() fails :offline(2)
  pool.disk(2).plug_in()
  pool.scrub()
  expect pool.read("second") == noise(4096, seed: 1)
}

test "nor does a rebuild during which another disk goes offline" {
  var pool = pool_with_a_stale_disk()
  pool.disk(2).corrupt(512)
  pool.disk(2).unplug_after(0)
  expect pool.rebuild() fails :offline(2)
  pool.disk(2).plug_in()
  pool.rebuild()
  expect pool.read("second") == noise(4096, seed: 1)
}

test "nor does `open` say so of the catalog" {
  var pool = pool_with_a_stale_disk()
  pool.disk(2).unplug()
  expect Pool.open(pool.close()) fails :offline(2)
  pool.disk(2).plug_in()
  expect Pool.open(pool.close()).names() == ["first", "second", "text"]
}
