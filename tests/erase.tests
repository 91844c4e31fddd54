// Erasing a file, on five disks of 400 sectors.
import stripefs { Disk, Error, Losses, Pool, SnapshotFile, Usage }
import ./helpers/checks { Files, contents_of, expect_snapshot_survives_any_loss }
import ./helpers/checks { expect_survives_any_loss, has_any_of, images, sectors_read }
import ./helpers/checks { sectors_written }
import ./helpers/pools { empty_pool, noise, opened }

fn letters(letter: u8) -> List<u8> { List.filled(300, letter) }

fn pool_with(name: Str, contents: [u8]) -> Pool {
  var pool = empty_pool()
  pool.write(name, contents)
  pool
}

fn disks_with_card(pool: Pool) -> Int {
  images(pool).count(image => image.contains("C".repeat(16)))
}

fn dirty_in(image: [u8]) -> Int {
  image.chunks(512).list().count(sector => sector.any(b => b != 0))
}

fn dirty(pool: Pool) -> Int { images(pool).sum(image => dirty_in(image)) }

// Expects the pool and its disks to be left as they were.
fn expect_refused(edit pool: Pool, name: Str, failure: Error) {
  before = copy pool
  expect pool.erase(name) fails (failure)
  expect sectors_written(pool) == sectors_written(before)
  expect sectors_read(pool) == sectors_read(before)
  expect pool.names() == before.names() and pool.space() == before.space()
}

test "an erased file leaves no copy, and its neighbors are unharmed" {
  var pool = pool_with("inn/text", letters('T'))
  pool.write("guest/card", letters('C'))
  pool.write("spa/text", letters('S'))
  expect disks_with_card(pool) == 2
  pool.erase("guest/card")
  expect sectors_read(pool) == 0 and disks_with_card(pool) == 0
  expect pool.names() == ["inn/text", "spa/text"]
  expect pool.space().files == Usage { data: 600, parity: 1024, padding: 424 }
  texts: Map<Text, List<u8>> =
    Map.of_pairs([("inn/text", letters('T')), ("spa/text", letters('S'))])
  expect_survives_any_loss(pool, texts)
  expect pool.scrub().repairs == 0
}

test "a removal leaves a large file's sectors, and erasing doesn't" {
  var erased = pool_with("guest/scan", noise(300_000)), removed = copy erased
  removed.remove("guest/scan")
  erased.erase("guest/scan")
  expect dirty(removed) > 700 and dirty(erased) < 20 and erased.space() == removed.space()
}

test "parts that were overwritten or cut off are wiped too" {
  var pool = pool_with("guest/scan", noise(100_000))
  pool.truncate("guest/scan", 50_000)
  pool.write_at("guest/scan", 0, noise(300, 1))
  pool.append("guest/scan", noise(300, 2))
  pool.rename("guest/scan", "guest/old")
  expect pool.space().overwritten == 50_300
  pool.erase("guest/old")
  expect dirty(pool) < 30 and pool.space().files == Usage {} and pool.space().overwritten == 0
}

test "erasing needs every disk, and wipes one that's stale" {
  var pool = pool_with("guest/card", letters('C'))
  pool.write("empty", "")
  away = each(0..5)
  pool.disk(away).unplug()
  expect_refused(edit pool, "nobody", :not_found("nobody"))
  expect_refused(edit pool, "guest/card", :offline(away))
  expect_refused(edit pool, "empty", :offline(away))
  expect pool.read("guest/card") == letters('C') and pool.read("empty").is_empty()

  pool.write("note", "")
  pool.disk(away).plug_in()
  expect pool.health(away).is_stale
  pool.erase("guest/card")
  pool.erase("empty")
  expect disks_with_card(pool) == 0 and pool.names() == ["note"] and pool.health(away).is_stale
}

test "the first disk that's offline or doesn't fit is named" {
  var pool = pool_with("guest/card", letters('C'))
  pool.disk(4).unplug()
  if each(false, true) { pool.disk(2).unplug() } else { pool.disk(2) = Disk.new(399) }
  expect_refused(edit pool, "guest/card", :offline(2))
}

test "every file of a full pool can be erased" {
  prefix = "x".repeat(each(0, 1, 6, 11, 20, 50, 200, 600))
  var pool = empty_pool(), count = 0
  loop {
    pool.write("{prefix}{count}", letters('C')) catch :full { break }
    count += 1
  }

  for number in 0..count { pool.erase("{prefix}{number}") }
  expect count > 50 and pool.names().is_empty() and disks_with_card(pool) == 0
}

test "so can a file that's damaged beyond repair" {
  var pool = pool_with("guest/scan", noise(100_000))
  pool.disk(2).corrupt(600)
  pool.disk(3).corrupt(700)
  expect pool.read("guest/scan") fails :damaged(["guest/scan"])
  pool.erase("guest/scan")
  expect dirty(pool) < 20
  pool.scrub()
}

test "a disk that fails before it has its zeros is named, and the others are wiped" {
  var pool = pool_with("guest/scan", noise(100_000))
  pool.disk(2).unplug_after(10)
  expect pool.erase("guest/scan") fails :not_wiped(2)
  expect pool.names().is_empty() and opened(pool.close()).names().is_empty()
  expect dirty(pool) - dirty_in(pool.disk(2).image()) < 20
}

test "one that fails with nothing to wipe isn't" {
  var pool = pool_with("guest/card", letters('C'))
  pool.disk(4).unplug_after(0)
  pool.erase("guest/card")
  expect disks_with_card(pool) == 0 and not pool.disk(4).is_online and pool.health(4).is_stale
}

test "if two disks miss their zeros, neither is named as the only one" {
  var pool = pool_with("guest/scan", noise(100_000))
  pool.write("guest/card", letters('C'))
  for at in [1, 3] { pool.disk(at).unplug_after(10) }
  expect pool.erase("guest/scan") fails :interrupted
  expect_refused(edit pool, "guest/card", :offline(1))
  for at in [1, 3] { pool.disk(at).plug_in() }
  expect_refused(edit pool, "guest/card", :interrupted)
  expect opened(pool.close()).names() == ["guest/card"]
}

test "replacing both of them leaves none of the file in the pool" {
  set_time_limit(120s)
  var pool = pool_with("scan", noise(100_000))
  pool.write("card", noise(300))
  for at in [1, 3] { pool.disk(at).unplug_after(10) }
  expect pool.erase("scan") fails :interrupted
  expect pool.replace_disk(1, Disk.new(400)) fails :offline(3)
  pool.replace_disk(3, Disk.new(400))
  expect not has_any_of(pool, noise(100_000))
  pool = opened(pool.close())
  expect pool.names() == ["card"] and pool.read("card") == noise(300)
}

test "a disk that wasn't wiped can leave once a stale one has been rebuilt" {
  var pool = pool_with("scan", noise(100_000))
  texts: Files = Map.of_pairs([("a", noise(300, 1)), ("b", noise(300, 2))])
  pool.disk(3).unplug()
  for name, text in texts { pool.write(name, text) }
  pool.disk(3).plug_in()
  pool.disk(2).unplug_after(10)
  expect pool.erase("scan") fails :not_wiped(2)
  expect pool.rebuild() fails :offline(2)
  pool.disk(2).plug_in()
  pool.rebuild()
  pool.replace_disk(2, Disk.new(400))
  expect_survives_any_loss(pool, texts)
}

fn in_snapshots(snapshots: [Str], name: Str) -> Error {
  :shared_with(Losses { in_snapshots: snapshots.map(snapshot => SnapshotFile { snapshot, name }) })
}

test "a file that's in a snapshot is refused until the snapshot is deleted" {
  var pool = pool_with("guest/card", letters('C'))
  for day in ["mon", "tue"] { pool.take_snapshot(day) }
  name = each("guest/card", "guest/old")
  pool.rename("guest/card", name)
  if each(false, true) { pool.append(name, "signed") }
  if each(false, true) { pool = opened(pool.close()) }
  expect_refused(edit pool, name, in_snapshots(["mon", "tue"], "guest/card"))
  pool.delete_snapshot("tue")
  expect_refused(edit pool, name, in_snapshots(["mon"], "guest/card"))
  expect_snapshot_survives_any_loss(pool, "mon", Map.of_pairs([("guest/card", letters('C'))]))
  pool.delete_snapshot("mon")
  pool.erase(name)
  expect disks_with_card(pool) == 0
}

test "so is one that shares a stripe with a restored file, even if they share no byte" {
  var pool = pool_with("guest/card", letters('C'))
  pool.take_snapshot("mon")
  pool.rename("guest/card", "guest/old")
  pool.restore("mon", "guest/card")
  pool.delete_snapshot("mon")
  if each(false, true) {
    pool.truncate("guest/card", 100)
    pool.write_at("guest/old", 0, noise(200))
  }

  files = contents_of(edit pool)
  expect_refused(edit pool, "guest/card", :shared_with(Losses { files: ["guest/old"] }))
  expect_refused(edit pool, "guest/old", :shared_with(Losses { files: ["guest/card"] }))
  expect_survives_any_loss(pool, files)
  pool.remove("guest/old")
  pool.erase("guest/card")
  expect disks_with_card(pool) == 0
}

test "a snapshot doesn't hold up a file that it shares no stripe with" {
  var pool = pool_with("guest/card", letters('T'))
  pool.write("empty", "")
  files = contents_of(edit pool)
  pool.take_snapshot("mon")
  for name in ["guest/card", "guest/new"] { pool.write(name, letters('C')) }
  for name in pool.names() { pool.erase(name) }
  expect disks_with_card(pool) == 0 and pool.names().is_empty()
  expect_snapshot_survives_any_loss(pool, "mon", files)
}

expect "{Error.not_wiped(2)}"
  == "the file is removed, but disk 2 failed and may still hold some of it"

expect "{in_snapshots(["mon"], "a")}" == "erasing the file would also destroy a in the snapshot mon"
