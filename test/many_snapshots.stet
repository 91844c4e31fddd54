// Keeps a hundred snapshots of 100,000 files, and then rolls back a change to every one of them.
import stripefs { Disk, Pool, Usage }
import ./checking { check }

const file_count = 100_000

fn text(number: Int, version: Int) -> Text { "{number} {version}".pad_end(300, '.') }

fn main() {
  var disks = List.filled_by(5, _ => Disk.new(100_000))
  var pool = Pool.format(edit disks)
  for number in 0..file_count { pool.write("text/{number}", text(number, 0)) }
  before = pool.space()
  for day in 0..100 {
    pool.take_snapshot("day {day}")
    pool.write("text/{day * 997}", text(day * 997, 1))
  }

  after = pool.space()
  check(before.available - after.available < 1_000_000, "snapshots take little room")
  check(
    after.snapshots == Usage { data: 30_000, parity: 51_200, padding: 21_200 },
    "they hold a hundred stripes",
  )

  disks = pool.close()
  pool = Pool.open(edit disks)
  check(pool.space() == after, "the report is the same after opening")
  check(pool.names_in("day 0") == pool.names(), "the first snapshot has every name")
  for number in 0..file_count {
    check(pool.read_in("day 0", "text/{number}") == text(number, 0).bytes, "it has the first bytes")
  }

  for name in pool.names() { pool.remove(name) }
  check(pool.scrub().stripes < 2 * file_count, "a scrub visits each stripe once")
  pool.restore_prefix("day 0", "")
  for snapshot in pool.snapshots() { pool.delete_snapshot(snapshot) }
  check(pool.space().available == before.available, "all of the room comes back")
  for number in 0..file_count {
    check(pool.read("text/{number}") == text(number, 0).bytes, "the rollback has the first bytes")
  }
}
