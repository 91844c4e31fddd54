// Deletes and lists old snapshots of 100,000 texts, with thousands of later ones.
import stripefs { Pool }
import ../test/checking { check }
import ./helpers { new_pool, reopen, text, within, write_texts }

const count = 100_000

fn take_snapshots(edit pool: Pool, snapshots: Int, rewrites: Int, version: Int) {
  for hour in 0..snapshots {
    pool.take_snapshot("{hour}")
    write_texts(edit pool, hour * rewrites, (hour + 1) * rewrites, version)
  }
}

fn check_others(edit pool: Pool) {
  for number in 0..count {
    check(pool.read_in("a", "text/{number}") == text(number, 0), "the first reads as before")
  }

  for hour in [0, 4000, 8759] {
    for number in 0..count by 199 {
      expected = text(number, if number < hour * 10 { 3 } else { 2 })
      check(pool.read_in("{hour}", "text/{number}") == expected, "so do the later ones")
    }
  }
}

fn delete_an_old_one() {
  var pool = new_pool(320_000)
  for version, snapshot in ["a", "b"] {
    write_texts(edit pool, 0, count, version)
    pool.take_snapshot(snapshot)
  }

  write_texts(edit pool, 0, count, 2)
  take_snapshots(edit pool, 8760, 10, 3)
  held = pool.space().snapshots.total()
  within(1s, "deleting an old snapshot", () => pool.delete_snapshot("b"))
  check(held - pool.space().snapshots.total() == 102_400_000, "that frees its stripes")
  check_others(edit pool)
  space = pool.space()
  within(1s, "opening after that", () => reopen(edit pool))
  check(pool.space() == space, "the report is the same after opening")
  check_others(edit pool)
}

fn delete_newest_first() {
  var pool = new_pool(220_000)
  write_texts(edit pool, 0, count, 0)
  take_snapshots(edit pool, 1095, 91, 1)
  for snapshot in pool.snapshots().reversed() { pool.delete_snapshot(snapshot) }
  within(1s, "opening after deleting the newest first", () => reopen(edit pool))
  for number in 0..count {
    expected = text(number, Int(number < 1095 * 91))
    check(pool.read("text/{number}") == expected, "each text is as last written")
  }
}

fn list_the_first() {
  var pool = new_pool(220_000), listed = List<Text>()
  write_texts(edit pool, 0, count, 0)
  take_snapshots(edit pool, 8760, 10, 1)
  pool.remove("text/7")
  pool.write("text/new", text(count, 0))
  within(1s, "listing the first snapshot", () => { listed = pool.names_in("0") })
  check(
    listed == List.filled_by(count, number => "text/{number}").sorted(),
    "it has the first names",
  )
}

pub fn run() {
  delete_an_old_one()
  delete_newest_first()
  list_the_first()
}
