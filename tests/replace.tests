// Replacing a disk that still works, while there's damage that nobody has noticed.
import stripefs { Disk, Pool }
import ./helpers/checks { expect_survives_any_loss, expect_whole, sectors_read, sectors_written }
import ./helpers/pools { opened, photo, pool_with_photo }

// Each disk's read errors and checksum errors.
fn blame(pool: Pool) -> List<(Int, Int)> {
  List.filled_by(5, at => (pool.health(at).read_errors, pool.health(at).checksum_errors))
}

test "a wrong byte on another disk is mended and counted" {
  var pool = pool_with_photo()
  pool.disk(2).corrupt(600)
  pool.replace_disk(1, Disk.new(200))
  expect blame(pool) == [(0, 0), (0, 0), (0, 1), (0, 0), (0, 0)]
  expect_whole(pool)
}

test "so is an unreadable sector" {
  var pool = pool_with_photo()
  pool.disk(2).make_unreadable(1)
  pool.replace_disk(1, Disk.new(200))
  expect blame(pool) == [(0, 0), (0, 0), (1, 0), (0, 0), (0, 0)]
  expect_whole(pool)
}

test "so is wrong parity, which a read doesn't notice" {
  var pool = pool_with_photo()
  pool.disk(0).corrupt(600)
  expect pool.read("photo") == photo()
  pool.replace_disk(1, Disk.new(200))
  expect blame(pool) == [(0, 1), (0, 0), (0, 0), (0, 0), (0, 0)]
  expect_whole(pool)
}

test "the old disk's damage leaves with it" {
  var pool = pool_with_photo()
  pool.disk(1).corrupt(600)
  pool.replace_disk(1, Disk.new(200))
  expect pool.read("photo") == photo()
  expect blame(pool) == List.filled(5, (0, 0))
  expect_whole(pool)
}

test "a new disk that fails partway costs no file" {
  var pool = pool_with_photo(), spare = Disk.new(200)
  pool.disk(2).corrupt(600)
  spare.unplug_after(5)
  expect pool.replace_disk(1, spare) fails :offline(1)
  expect pool.read("photo") == photo()
  pool.replace_disk(1, Disk.new(200))
  expect_whole(pool)
}

test "nor does it cost the disk that it was to replace, wherever it fails" {
  set_time_limit(120s)
  var pool = pool_with_photo(), trial = copy pool
  trial.replace_disk(1, Disk.new(300))
  var spare = Disk.new(300)
  spare.unplug_after(each(0..trial.disk(1).sectors_written))
  expect pool.replace_disk(1, spare) fails :offline(1)
  for kept in [copy pool, opened(pool.close())] {
    expect kept.disk(1).sectors == 200 and kept.disk(1).is_online
    expect_whole(kept)
  }

  pool.replace_disk(1, Disk.new(300))
  expect pool.disk(1).sectors == 300
  expect_whole(pool)
}

test "only the file that was already lost is named" {
  var pool = pool_with_photo()
  pool.write("second", photo())
  for at in [600, 30_000] { pool.disk(2).corrupt(at) }
  pool.disk(3).corrupt(601)
  expect pool.replace_disk(1, Disk.new(200)) fails :damaged(["photo"])
  expect pool.health(1).is_stale and pool.read("second") == photo()
  pool.remove("photo")
  pool.rebuild()
  expect_survives_any_loss(pool, Map.of_pairs([("second", photo())]))
}

test "a disk that's offline can't cover for a wrong byte on another" {
  var pool = pool_with_photo()
  pool.disk(2).corrupt(600)
  pool.disk(1).unplug()
  expect pool.replace_disk(1, Disk.new(200)) fails :damaged(["photo"])
}

test "a replacement reads and writes no more on larger disks" {
  var counts = List<(Int, Int)>()
  for sectors in [200, 20_000] {
    var pool = pool_with_photo(sectors)
    pool.disk(2).corrupt(600)
    pool.replace_disk(1, Disk.new(sectors))
    counts.push((sectors_read(pool), sectors_written(pool)))
  }

  expect counts[0] == counts[1]
}

// "photo" is walked before "second", and has the disks' first 49 sectors after their labels.
test "if another disk fails a repair, the new disk goes in only if it's complete" {
  var pool = pool_with_photo()
  pool.write("second", photo())
  is_copied_first = each(true, false)
  pool.disk(1).corrupt(if is_copied_first { 600 } else { 30_000 })
  pool.disk(2).corrupt(if is_copied_first { 30_000 } else { 600 })
  pool.disk(2).unplug_after(0)
  expect pool.replace_disk(1, Disk.new(300)) fails :offline(2)
  expect pool.disk(1).sectors == if is_copied_first { 300 } else { 200 }
  if not is_copied_first { pool.disk(2).plug_in() }
  expect pool.read("photo") == photo() == pool.read("second")
}

test "a file that's named as lost couldn't be read just before" {
  var pool = pool_with_photo()
  pool.write("second", photo().reversed())
  for at in [1, 2] { pool.disk(at).make_unreadable(60) }
  var before = copy pool
  expect pool.replace_disk(1, Disk.new(200)) fails :damaged(["second"])
  expect before.read("second") fails :damaged(["second"])
}
