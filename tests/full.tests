// A removal frees nothing if a snapshot has the file, and still has to work on a full pool.
import stripefs { Disk, Pool, Usage }
import ./helpers/checks { accounts_for_every_byte, contents_in, contents_of }
import ./helpers/checks { expect_snapshot_survives_any_loss }
import ./helpers/pools { empty_pool, fill, new_pool, opened }

// Removes the newest files until the snapshot can be taken.
fn make_room_and_take(edit pool: Pool, take names: List<Text>, snapshot: Str) {
  loop {
    before = pool.space()
    pool.take_snapshot(snapshot) catch :full {
      expect pool.space() == before and not pool.snapshots().has(snapshot)
      pool.remove(names.pop() else panic("an empty pool has room for a snapshot"))
      continue
    }

    return
  }
}

test "a full pool with a snapshot can be emptied" {
  var pool = empty_pool()
  make_room_and_take(edit pool, fill(edit pool, "old/", 300), "mon")
  files = contents_of(edit pool)
  _ = fill(edit pool, "new/", 300)
  for name in pool.names() { pool.remove(name) }
  expect contents_in(edit pool, "mon") == files
  pool.delete_snapshot("mon")
  expect pool.space().files == Usage {} and pool.space().snapshots == Usage {}
}

test "so can one with long names and several snapshots, and it opens at every step" {
  set_time_limit(120s)
  var pool = new_pool(disks: each(3, 4), sectors: 80)
  empty = pool.space()
  size = each(0, 1, 1500)
  name_size = each(3, 480, 1200)
  for day in ["mon", "tue"] {
    names = fill(edit pool, day, size, name_size)
    for name in names[names.size / 2..] { pool.remove(name) }
    make_room_and_take(edit pool, pool.names(), day.pad_end(name_size, '.'))
  }

  _ = fill(edit pool, "wed", size, name_size)
  _ = fill(edit pool, "thu", 0)
  are_snapshots_first = each(false, true)
  loop {
    if pool.snapshots().last() is some(snapshot)
        and (are_snapshots_first or pool.names().is_empty()) {
      pool.delete_snapshot(snapshot)
    } else {
      pool.remove(pool.names().first() else break)
    }

    expect accounts_for_every_byte(pool) and opened(pool.close()).space() == pool.space()
  }

  expect pool.space().snapshots == Usage {} and pool.space().available == empty.available
}

test "a removal that frees nothing leaves room to rewrite the catalog, however long its entry" {
  set_time_limit(120s)
  var pool = new_pool(disks: 3, sectors: 200, record_size: 512)
  names = List.filled_by(each(2..6), number => "{number}".pad_end(4000, '.'))
  for name in names { pool.write(name, "") }
  pool.take_snapshot("mon")
  _ = fill(edit pool, "text/", each(1, 1000))
  for name in names {
    pool.remove(name)
    expect opened(pool.close()).space() == pool.space()
  }
}

test "an update that removed every file and filled the pool can be undone" {
  var pool = new_pool(sectors: 200)
  names = fill(edit pool, "old/", 300, name_size: each(0, 600))
  for name in names[names.size * 9 / 10..] { pool.remove(name) }
  make_room_and_take(edit pool, pool.names(), "mon")
  files = contents_of(edit pool)
  for name in pool.names() { pool.remove(name) }
  _ = fill(edit pool, "new/", 1)
  pool.restore_prefix("mon", "")
  expect contents_of(edit pool) == files and opened(pool.close()).space() == pool.space()
}

test "a restore that needs more room than there is changes nothing" {
  var pool = new_pool(sectors: 100)
  for number in 0..5 { pool.write("{number}".pad_end(600, '.'), "Sea view") }
  pool.take_snapshot("mon")
  for name in pool.names() { pool.remove(name) }
  pool.take_snapshot("tue")
  names = fill(edit pool, "new/", 1)
  pool.remove(names[0])
  (space, files) = (pool.space(), contents_of(edit pool))
  expect pool.restore_prefix("mon", "0") fails :full
  expect pool.space() == space and contents_of(edit pool) == files
}

test "a snapshot that's refused doesn't even compact the journal" {
  var pool = new_pool(sectors: 20)
  for round in 0..each(1..8) { pool.write("price", "{round}") }
  before = pool.space()
  expect pool.take_snapshot("mon".repeat(5000)) fails :full
  expect pool.space() == before
}

// Three disks, which were filled and saved by the last version that had no snapshots.
const before_snapshots: [u8] = embed "before_snapshots.pool"

test "a full pool from before snapshots opens, and takes one once it has room" {
  var pool = opened(before_snapshots.chunks(12 * 512).map(image => {
    Disk.from_image(copy image) else panic("an image is whole sectors")
  }))

  expect pool.read("photo") == "Bay view{"Sea view".repeat(99)}".bytes[..700]
  expect pool.read("text/0") == "Room 0".bytes
  expect pool.write("text/new", "Room") fails :full
  make_room_and_take(edit pool, pool.names(), "mon")
  files = contents_of(edit pool)
  pool.remove("photo")
  expect_snapshot_survives_any_loss(pool, "mon", files)
}
