import stripefs { Disk, Pool, Walk }
import ./helpers/checks { contents_of, expect_survives_any_loss, sectors_read, sectors_written }
import ./helpers/pools { new_pool, noise, opened }

fn site() -> Map<Text, List<u8>> {
  Map.of([1, 300, 700, 2500, 9000, 20_000], size => ("file {size}", noise(size)))
}

fn pool_with_site(disks: Size = 5, sectors: Size = 64) -> Pool {
  var pool = new_pool(disks, sectors)
  for name, contents in site() { pool.write(name, contents) }
  pool
}

fn garble(edit disk: Disk) {
  for sector in 0..disk.sectors { disk.corrupt(sector * 512 + sector % 512) }
}

test "each disk in turn can be lost and rebuilt" {
  var pool = pool_with_site(disks: each(3, 5))
  for at in 0..pool.disk_count() {
    pool.disk(at).unplug()
    pool.replace_disk(at, Disk.new(64))
    expect not pool.health(at).is_stale and pool.health(at).checksum_errors == 0
  }

  expect pool.scrub().repairs == 0
  expect_survives_any_loss(pool, site())
}

test "a rebuild visits only the stripes that are in use on the lost disk" {
  sectors = each(64, 1000)
  var pool = new_pool(disks: 5, sectors)
  pool.write("photo", noise(8192))        // Addresses 0 to 19, and then 20 and 21 for its entry.
  pool.write("text", "On disks 2 and 3")  // Its entry is on disks 4 and 0.
  pool.write("removed", noise(40_000))
  pool.remove("removed")
  pool.disk(1).unplug()
  read_before = sectors_read(pool)

  // Every sector of the new disk is marked, to see which of them are written.
  var spare = Disk.new(sectors)
  garble(edit spare)
  walk = pool.replace_disk(1, spare)
  changed = List.filled_by(
    sectors,
    at => pool.disk(1).image().chunk(at, 512) != spare.image().chunk(at, 512),
  )

  // The photo has two stripes of 10 sectors, with 2 on that disk. The journal has a stripe of 2.
  expect walk == Walk { stripes: 3, repairs: 3 }
  expect sectors_read(pool) - read_before == 2 * 10 + 2
  expect changed.count(is_changed => is_changed) == 1 + 2 * 2 + 1
}

test "a disk that lies is named, and a scrub mends all of it" {
  var pool = pool_with_site()
  liar = each(0..5)
  garble(edit pool.disk(liar))
  expect contents_of(edit pool) == site()
  pool.scrub()
  for at in 0..5 { expect (pool.health(at).checksum_errors > 0) == (at == liar) }
  expect pool.scrub().repairs == 0
  expect_survives_any_loss(pool, site())
}

test "a pool opens with a disk that lies, or that's blank" {
  var disks = pool_with_site().close()
  at = each(0..5)
  if each(true, false) { garble(edit disks[at]) } else { disks[at] = Disk.new(64) }
  var pool = opened(disks)
  expect pool.health(at).is_stale
  pool.rebuild()
  expect_survives_any_loss(pool, site())
}

test "a disk that was away is stale until it's rebuilt, even after opening the pool again" {
  var pool = pool_with_site(), files = site()
  pool.disk(2).unplug()
  files["late"] = noise(5000)
  pool.write("late", noise(5000))
  expect pool.rebuild() fails :offline(2)
  pool.disk(2).plug_in()
  pool = opened(pool.close())
  expect pool.health(2).is_stale
  expect pool.replace_disk(0, Disk.new(64)) fails :still_needed(0)
  pool.disk(0).unplug()
  expect pool.write("later", "text") fails :offline(0)
  pool.disk(0).plug_in()

  pool.rebuild()
  expect not opened(pool.close()).health(2).is_stale
  expect pool.rebuild() == Walk { stripes: 0, repairs: 0 }
  expect_survives_any_loss(pool, files)
}

test "reading a file that's lost writes nothing" {
  var pool = new_pool()
  pool.write("photo", noise(4096))
  pool.disk(1).make_unreadable(1)
  pool.disk(2).corrupt(512)
  written = sectors_written(pool)
  expect pool.read("photo") fails :damaged(["photo"])
  expect sectors_written(pool) == written
}

test "after two disks are lost, the files that they didn't share are kept" {
  var pool = new_pool()
  pool.write("photo", noise(8192))  // The entry is on disks 0 and 1.
  pool.write("text", "On disks 2 and 3")
  for at in [0, 1] { pool.disk(at).unplug() }
  expect pool.scrub() fails :offline(0)
  expect pool.replace_disk(0, Disk.new(64)) fails :offline(1)
  expect pool.replace_disk(1, Disk.new(64)) fails :damaged(["photo"])
  pool = opened(pool.close())
  expect pool.health(0).is_stale and pool.health(1).is_stale
  pool.remove("photo")
  pool.rebuild()
  expect_survives_any_loss(pool, Map.of_pairs([("text", copy "On disks 2 and 3".bytes)]))
}

test "a replacement that's too small, or that fails, isn't trusted" {
  var pool = pool_with_site(), spare = Disk.new(64)
  expect pool.replace_disk(3, Disk.new(63)) fails :unsuitable_disk(3)
  pool.disk(3).unplug()
  spare.unplug_after(5)
  expect pool.replace_disk(3, spare) fails :offline(3)
  pool.disk(3).plug_in()
  expect pool.health(3).is_stale and opened(pool.close()).health(3).is_stale
  pool.rebuild()
  expect_survives_any_loss(pool, site())
}

test "a stale disk that was replaced is still stale if it's put back" {
  var pool = pool_with_site(), files = site()
  pool.disk(2).unplug()
  files["late"] = noise(5000)
  pool.write("late", noise(5000))
  pool.disk(2).plug_in()
  pool = opened(pool.close())
  old_disk = copy pool.disk(2)
  if each(false, true) { pool.disk(2).unplug() }
  pool.replace_disk(2, Disk.new(64))

  var disks = pool.close()
  disks[2] = old_disk
  pool = opened(disks)
  expect pool.health(2).is_stale
  pool.rebuild()
  expect_survives_any_loss(pool, files)
}
