// Replacing disks that died during a call, without closing the pool.
import stripefs { Disk, Error, Losses, Pool, SnapshotFile }
import ./helpers/checks { Files, contents_of, expect_survives_any_loss, readable }
import ./helpers/pools { formatted, new_pool, noise, opened }

const sectors = 2000

fn pool_with_texts() -> Pool {
  var pool = formatted(List.filled(5, Disk.new(sectors)))
  for number in 0..1000 { pool.write("text/{number}", noise(300, number)) }
  pool
}

test "replacing two disks that died during a write keeps every text" {
  var pool = pool_with_texts(), files = contents_of(edit pool)
  for at in [1, 3] { pool.disk(at).unplug_after(0) }
  expect pool.write("new", noise(300, 1000)) fails :interrupted
  expect pool.replace_disk(1, Disk.new(sectors)) fails :offline(3)
  expect pool.disk(1).is_online
  pool.replace_disk(3, Disk.new(sectors))
  for at in 0..5 { expect not pool.health(at).is_stale }
  expect_survives_any_loss(pool, files)
  files["other"] = noise(300, 1001)
  pool.write("other", files["other"])
  expect_survives_any_loss(pool, files)
}

test "whichever two die, and whenever, just the texts that could still be read are kept" {
  set_time_limit(120s)
  var pool = pool_with_texts()
  pool.take_snapshot("mon")
  var done = copy pool
  done.write("new", noise(300, 1000))
  first = each(0..4)
  second = each(first + 1..5)
  for at in [first, second] {
    pool.disk(at)
      .unplug_after(each(0..done.disk(at).sectors_written - pool.disk(at).sectors_written))
  }

  expect pool.write("new", noise(300, 1000)) fails :interrupted
  files = readable(pool)
  if (first, second) == (1, 2) { expect files.size == 799 }
  lost = pool.names().filter(name => not files.has(name))
  expect pool.replace_disk(first, Disk.new(sectors)) fails :offline(second)
  if lost.is_empty() {
    pool.replace_disk(second, Disk.new(sectors))
  } else {
    in_snapshots = lost.map(name => SnapshotFile { snapshot: "mon", name })
    expect pool.replace_disk(second, Disk.new(sectors)) fails :damaged_in_snapshots(Losses {
      files: lost,
      in_snapshots,
    })
  }

  for view in [copy pool, opened(pool.close())] {
    expect readable(view) == files and readable(view, "mon") == files
  }

  pool.write("other", "Sea view")
  expect opened(pool.close()).read("other") == "Sea view".bytes
}

fn interrupted_pool(dead: [Size]) -> Pool {
  var pool = new_pool()
  pool.write("text", "Sea view")
  for at in dead { pool.disk(at).unplug_after(0) }
  expect pool.write("text", "Hill view") fails :interrupted
  pool
}

test "the other refusals remain until a replacement leaves every disk online" {
  var pool = interrupted_pool([1, 3])
  expect pool.replace_disk(0, Disk.new(64)) fails :interrupted
  expect pool.replace_disk(1, Disk.new(63)) fails :unsuitable_disk(1)
  expect pool.replace_disk(1, Disk.new(64)) fails :offline(3)
  var done = copy pool, spare = Disk.new(64)
  done.replace_disk(3, spare)
  spare.unplug_after(each(0..done.disk(3).sectors_written))
  expect pool.replace_disk(3, spare) fails :offline(3)
  expect pool.remove("text") fails :interrupted
  expect pool.scrub() fails :interrupted
  expect pool.replace_disk(1, Disk.new(64)) fails :interrupted
  pool.replace_disk(3, Disk.new(64))
  pool.append("text", "!")
  expect opened(pool.close()).read("text") == "Sea view!".bytes
}

test "plugging the last disk back in doesn't end the interruption, but opening does" {
  var pool = interrupted_pool([1, 3])
  expect pool.replace_disk(1, Disk.new(64)) fails :offline(3)
  pool.disk(3).plug_in()
  expect pool.rebuild() fails :interrupted
  pool = opened(pool.close())
  pool.rebuild()
  expect_survives_any_loss(pool, Map.of_pairs([("text", copy "Sea view".bytes)]))
}

// The text and the catalog are on disks 0 to 3, and the write's entry is on disks 1 and 2.
test "a disk that comes back without its part of the change costs no file" {
  var pool = new_pool(), files: Files = Map.of_pairs([("text", noise(300))])
  pool.write("text", files["text"])
  pool.disk(1).unplug_after(0)
  pool.disk(2).unplug_after(1)
  expect pool.write("text", "Hill view") fails :interrupted
  expect pool.replace_disk(2, Disk.new(64)) fails :offline(1)
  pool.disk(1).plug_in()
  pool = opened(pool.close())
  pool.rebuild()
  expect_survives_any_loss(pool, files)
}

test "more disks can die as the catalog is written again" {
  var pool = interrupted_pool([2, 3])
  expect pool.replace_disk(2, Disk.new(64)) fails :offline(3)
  var done = copy pool, spare = Disk.new(64)
  done.replace_disk(3, spare)
  spare.unplug_after(each(1..done.disk(3).sectors_written))
  pool.disk(4).unplug_after(each(0..done.disk(4).sectors_written - pool.disk(4).sectors_written))
  expect pool.replace_disk(3, spare) fails :offline(3) | :offline(4) | :interrupted

  // The call may have ended at the first failure, before the other disk had reached its own.
  for at in [3, 4] { pool.disk(at).unplug() }
  expect pool.replace_disk(3, Disk.new(64)) fails :offline(4)
  pool.replace_disk(4, Disk.new(64))
  expect_survives_any_loss(pool, Map.of_pairs([("text", copy "Sea view".bytes)]))
}

expect "{Error.interrupted}".contains("replace any dead disks before you close the pool")
