import stripefs { Disk, Pool, Usage }
import ./helpers/checks { accounts_for_every_byte, contents_in, contents_of }
import ./helpers/checks { expect_snapshot_survives_any_loss, expect_survives_any_loss }
import ./helpers/checks { sectors_read, sectors_written }
import ./helpers/pools { formatted, inn, inn_files, noise, opened, photo, pool_with_a_long_name }
import ./helpers/pools { pool_with_photo }

fn usage(data: Int, parity: Int, padding: Int) -> Usage { Usage { data, parity, padding } }

// The report has to be the same when it's worked out from the disks.
fn expect_space(pool: Pool, files: Usage, overwritten: Int, snapshots: Usage) {
  space = pool.space()
  expect (space.files, space.overwritten, space.snapshots) == (files, overwritten, snapshots)
  expect accounts_for_every_byte(pool) and opened(pool.close()).space() == space
}

test "a snapshot needs a name that no other has, and is listed by its age" {
  var pool = inn()
  expect_space(pool, usage(100_300, 25_600, 1076), 0, Usage {})
  expect pool.take_snapshot("mon") fails :snapshot_exists("mon")
  pool.write("mon", "A file can have a snapshot's name")
  for name in ["a", "", "inn/text"] { pool.take_snapshot(name) }
  expect pool.snapshots() == ["mon", "a", "", "inn/text"]
  expect opened(pool.close()).snapshots() == pool.snapshots()
}

test "a missing snapshot isn't a missing file" {
  var pool = inn(), buffer = [u8(0); 10]
  expect pool.read_in("tue", "inn/text") fails :no_snapshot("tue")
  expect pool.read_at_in("tue", "inn/text", 0, edit buffer) fails :no_snapshot("tue")
  expect pool.names_in("tue") fails :no_snapshot("tue")
  expect pool.size_in("tue", "inn/text") fails :no_snapshot("tue")
  expect pool.restore("tue", "inn/text") fails :no_snapshot("tue")
  expect pool.restore_prefix("tue", "") fails :no_snapshot("tue")
  expect pool.delete_snapshot("tue") fails :no_snapshot("tue")
  expect pool.freed_by_deleting("tue") fails :no_snapshot("tue")
  expect pool.read_in("mon", "inn/menu") fails :not_found("inn/menu")
  expect pool.size_in("mon", "inn/menu") is none
  expect pool.restore("mon", "inn/menu") fails :not_found("inn/menu")
  pool.write("inn/menu", "Soup")
  expect pool.restore("mon", "inn/menu") fails :not_found("inn/menu")
}

test "a snapshot keeps a file that's overwritten and then removed" {
  var pool = inn()
  pool.write_at("inn/photo", 0, noise(300, seed: 1))
  expect_space(pool, usage(100_300, 26_112, 1288), 300, Usage {})
  pool.remove("inn/photo")
  expect_space(pool, usage(300, 512, 212), 0, usage(100_000, 25_088, 864))
  expect pool.freed_by_deleting("mon") == 125_952
  expect_snapshot_survives_any_loss(pool, "mon", inn_files())
}

test "a stripe that two snapshots share is freed with the second, in either order" {
  var pool = inn()
  (first, second) = each(("mon", "tue"), ("tue", "mon"))
  pool.take_snapshot("tue")
  pool.remove("inn/photo")
  expect_space(pool, usage(300, 512, 212), 0, usage(100_000, 25_088, 864))
  expect pool.freed_by_deleting("mon") == 0 and pool.freed_by_deleting("tue") == 0
  pool.delete_snapshot(first)
  expect_space(pool, usage(300, 512, 212), 0, usage(100_000, 25_088, 864))
  expect pool.freed_by_deleting(second) == 125_952
  expect_snapshot_survives_any_loss(pool, second, inn_files())
  pool.delete_snapshot(second)
  expect_space(pool, usage(300, 512, 212), 0, Usage {})
  expect pool.snapshots().is_empty()
}

test "deleting a snapshot between two that have the same file leaves nothing of it" {
  var pool = pool_with_a_long_name()
  pool.write("a", noise(300))
  pool.take_snapshot("mon")
  pool.write("a", noise(300, seed: 1))
  pool.take_snapshot("tue")
  pool.restore("mon", "a")
  pool.take_snapshot("wed")
  expect pool.freed_by_deleting("tue") == 1024
  pool.delete_snapshot("tue")
  expect_space(pool, usage(300, 512, 212), 0, Usage {})
  expect pool.read("a") == noise(300)
  for snapshot in ["mon", "wed"] { expect pool.read_in(snapshot, "a") == noise(300) }
}

// A file of 256 pieces or more is compared in another way.
test "a long file that changes back gives back the room of its kept pointers" {
  var pool = formatted(List.filled(5, Disk.new(2000)))
  count = each(255, 256)
  pool.write("log", "")
  for number in 0..count { pool.append("log", noise(300, number)) }
  pool.take_snapshot("mon")
  available = pool.space().available
  pool.append("log", noise(300, count))
  expect pool.space().available < available - 20_000
  pool.truncate("log", count * 300)
  expect pool.space().available == available
  pool.write_at("log", (count - 1) * 300, noise(300, count))
  expect pool.space().available < available - 20_000
  pool.restore("mon", "log")
  expect pool.space().available == available
}

test "a snapshot's files are listed, measured and read in part, as live ones are" {
  var pool = inn(), buffer = [u8(0); 100]
  pool.rename("inn/photo", "inn/old")
  pool.write("spa/text", "Sauna")
  pool.take_snapshot("tue")
  pool.truncate("inn/text", 5)
  expect pool.names_in("mon") == ["inn/photo", "inn/text"]
  expect pool.names_in("mon", "inn/p") == ["inn/photo"] and pool.names_in("mon", "s").is_empty()
  expect pool.names_in("tue", "inn/") == ["inn/old", "inn/text"]
  expect pool.size_in("mon", "inn/text") == 300 and pool.size_in("mon", "spa/text") is none
  expect pool.read_at_in("mon", "inn/text", 250, edit buffer) == 50
    and buffer[..50] == noise(300)[250..]
  expect pool.read_at_in("mon", "inn/text", 300, edit buffer) == 0
  expect pool.read_at_in("mon", "inn/text", 301, edit buffer) fails :past_end
}

test "taking a snapshot reads nothing, and writes one entry and the labels" {
  var pool = pool_with_photo()
  before = sectors_written(pool)
  pool.take_snapshot("mon")
  expect sectors_read(pool) == 0 and sectors_written(pool) == before + 2 + 5
}

test "reading a snapshot repairs a disk that lies" {
  var pool = inn()
  pool.remove("inn/photo")
  pool.disk(2).corrupt(600)
  expect contents_in(edit pool, "mon") == inn_files()
  expect pool.health(2).checksum_errors == 1 and pool.health(2).repairs == 1
  expect_snapshot_survives_any_loss(pool, "mon", inn_files())
}

test "a prefix and then a file are restored, and two live files share a stripe" {
  var pool = inn(), files = inn_files()
  pool.write("inn/text", noise(300, seed: 1))
  pool.rename("inn/photo", "inn/old")
  pool.write("spa/text", noise(300, seed: 2))
  pool.take_snapshot("tue")
  pool.restore_prefix("mon", "inn/")
  expect sectors_read(pool) == 0
  files["spa/text"] = noise(300, seed: 2)
  expect contents_of(edit pool) == files and pool.snapshots() == ["mon", "tue"]
  expect_space(pool, usage(100_600, 26_112, 1288), 0, usage(300, 512, 212))

  pool.restore("tue", "inn/old")
  expect_space(pool, usage(100_600, 26_112, 1288), 0, usage(300, 512, 212))
  if each(false, true) { pool = opened(pool.close()) }
  pool.write_at("inn/old", 0, noise(300, seed: 3))
  expect pool.read("inn/photo") == photo()
  expect_space(pool, usage(100_900, 26_624, 1500), 0, usage(300, 512, 212))
  pool.remove("inn/photo")
  expect_space(pool, usage(100_600, 26_624, 1500), 300, usage(300, 512, 212))

  for snapshot in ["mon", "tue"] { pool.delete_snapshot(snapshot) }
  pool.write("new", noise(100_000))
  expect pool.read("inn/old") == noise(300, seed: 3) + photo()[300..]
}

test "files go on sharing a stripe once the snapshots are gone, even each its own part" {
  var pool = inn()
  pool.rename("inn/photo", "inn/old")
  pool.restore("mon", "inn/photo")
  pool.delete_snapshot("mon")
  pool.truncate("inn/old", 40_000)
  pool.write_at("inn/photo", 0, photo()[..40_000])
  expect pool.space().files.data == 140_300 and pool.space().overwritten == 0
  if each(false, true) { pool = opened(pool.close()) }
  pool.take_snapshot("tue")
  pool.rename("inn/old", "inn/older")
  pool.restore("tue", "inn/old")
  expect pool.space().files.data == 140_300 and pool.space().overwritten == 0
  pool.remove("inn/photo")
  expect pool.space().files.data == 40_300 and pool.space().overwritten == 60_000
}

test "the empty prefix rolls back the whole pool, and can be undone from a later snapshot" {
  var pool = inn()
  pool.remove("inn/photo")
  pool.append("inn/text", "!")
  pool.write("", "No name")
  later = contents_of(edit pool)
  pool.take_snapshot("tue")
  pool.restore_prefix("mon", "")
  expect_survives_any_loss(pool, inn_files())
  expect_snapshot_survives_any_loss(pool, "tue", later)
  pool.restore_prefix("tue", "")
  expect_survives_any_loss(pool, later)
  expect_snapshot_survives_any_loss(pool, "mon", inn_files())
}

test "taking, restoring and deleting are refused for the same disk failures as a write" {
  var pool = inn()
  pool.disk(1).unplug()
  pool.write("inn/text", "Disk 1 misses this")
  if each(false, true) { pool.disk(1).plug_in() }
  pool.disk(3).unplug()
  at = if pool.disk(1).is_online { 3 } else { 1 }
  expect pool.write("inn/text", "") fails :offline(at)
  expect pool.take_snapshot("tue") fails :offline(at)
  expect pool.restore("mon", "inn/photo") fails :offline(at)
  expect pool.restore_prefix("mon", "") fails :offline(at)
  expect pool.delete_snapshot("mon") fails :offline(at)
}
