// A snapshot's files are as safe as live ones.
import stripefs { Disk, Losses, Pool, SnapshotFile }
import ./helpers/checks { contents_in, expect_snapshot_survives_any_loss, sectors_read }
import ./helpers/pools { inn, inn_files, noise, opened, photo }

fn photo_in(snapshot: Str) -> SnapshotFile { SnapshotFile { snapshot, name: "inn/photo" } }

fn ruin_the_photo(edit pool: Pool) {
  pool.disk(2).corrupt(600)
  pool.disk(3).corrupt(700)
}

test "walks cover a stripe that only snapshots use, and visit it once" {
  var pool = inn()
  for number in 0..9 { pool.take_snapshot("day {number}") }
  pool.remove("inn/photo")
  pool.scrub()
  expect 245 < sectors_read(pool) < 400
  pool.disk(1).unplug()
  pool.replace_disk(1, Disk.new(400))
  pool.replace_disk(2, Disk.new(400))

  // Disk 1 has 49 sectors of the photo, and has been through two walks.
  expect pool.disk(1).sectors_read < 3 * 49 and pool.disk(2).sectors_written < 2 * 49
  expect pool.snapshots().size == 10
  for snapshot in pool.snapshots() {
    expect_snapshot_survives_any_loss(pool, snapshot, inn_files())
  }
}

test "a stripe that live files and several versions share is visited once" {
  var pool = inn()
  for number in 0..5 {
    pool.write_at("inn/photo", number * 10, "!")
    pool.take_snapshot("day {number}")
  }

  journal = pool.space().catalog.parity / 512
  expect pool.scrub().stripes == 2 + 5 + journal
}

test "a lost file is named for the live files and for each snapshot that has it" {
  var pool = inn()
  ruin_the_photo(edit pool)
  in_snapshots: List<SnapshotFile> = [photo_in("mon")]
  expect pool.scrub() fails :damaged_in_snapshots(Losses { files: ["inn/photo"], in_snapshots })
  expect pool.read("inn/photo") fails :damaged(["inn/photo"])
  pool.write("inn/photo", photo())
  expect pool.scrub() fails :damaged_in_snapshots(Losses { files: [], in_snapshots })
  expect pool.read_in("mon", "inn/photo") fails :damaged_in_snapshots(Losses {
    files: [],
    in_snapshots,
  })

  expect pool.read_in("mon", "inn/text") == noise(300)
  pool.delete_snapshot("mon")
  pool.scrub()
}

test "it goes by the name that it has in each, and those that lack it aren't named" {
  var pool = inn()
  pool.take_snapshot("tue")
  pool.rename("inn/photo", "inn/old")
  pool.write("inn/photo", "A new one")
  pool.take_snapshot("wed")
  pool.remove("inn/old")
  pool.take_snapshot("thu")
  ruin_the_photo(edit pool)
  old_one = SnapshotFile { snapshot: "wed", name: "inn/old" }
  lost = Losses { in_snapshots: [photo_in("mon"), photo_in("tue"), old_one] }
  expect pool.scrub() fails :damaged_in_snapshots(lost)
}

test "a lost file is restored without a check, and is then named under each of its names" {
  var pool = inn()
  pool.rename("inn/photo", "inn/old")
  ruin_the_photo(edit pool)
  pool.restore("mon", "inn/photo")
  pool.delete_snapshot("mon")
  before = sectors_read(pool)
  expect pool.scrub() fails :damaged(["inn/old", "inn/photo"])
  expect sectors_read(pool) - before < 400
}

test "a live file that no snapshot has is lost just as it would be without them" {
  var pool = inn()
  pool.write("new", noise(100_000))
  for at in [2, 3] { pool.disk(at).corrupt(80 * 512 + at) }
  expect pool.scrub() fails :damaged(["new"])
}

test "a snapshot's file is only called damaged while every disk is online" {
  var pool = inn()
  pool.remove("inn/photo")
  ruin_the_photo(edit pool)
  pool.disk(4).unplug()
  expect pool.read_in("mon", "inn/photo") fails :offline(4)
  expect pool.scrub() fails :offline(4)
}

test "a new disk stays stale until the snapshot that has a lost file is deleted" {
  var pool = inn()
  pool.remove("inn/photo")
  ruin_the_photo(edit pool)
  if each(false, true) { pool.disk(1).unplug() }
  lost = Losses { in_snapshots: [photo_in("mon")] }
  expect pool.replace_disk(1, Disk.new(400)) fails :damaged_in_snapshots(lost)
  pool = opened(pool.close())
  expect pool.rebuild() fails :damaged_in_snapshots(lost)
  expect pool.health(1).is_stale
  pool.delete_snapshot("mon")
  pool.rebuild()
  expect not pool.health(1).is_stale
}

test "replacing a working disk keeps a snapshot's file that's damaged on another" {
  var pool = inn(), spare = Disk.new(400)
  pool.remove("inn/photo")
  pool.disk(3).corrupt(700)
  fails_after = each(none, some(1), some(30))
  if fails_after is some(sectors) { spare.unplug_after(sectors) }
  _ = pool.replace_disk(2, spare) catch :offline(2) { expect fails_after is not none }
  expect_snapshot_survives_any_loss(pool, "mon", inn_files())
}

test "a catalog that's lost is written again with its snapshots" {
  var pool = inn()
  pool.remove("inn/photo")
  for at in 0..5 {
    for sector in 51..400 { pool.disk(at).make_unreadable(sector) }
  }

  expect opened(pool.close()) fails :damaged_catalog
  pool.scrub()
  pool = opened(pool.close())
  expect contents_in(edit pool, "mon") == inn_files()
}
