// Erases 100,000 small files and one of 100 MB that's in many pieces, and looks at every sector.
import stripefs { Disk, Pool, Usage }
import ./checking { check }

const file_count = 100_000
const scan_size = 100_000_000

fn has_run_of(pool: Pool, letter: Str) -> Bool {
  run = letter.repeat(16)
  any at in 0..pool.disk_count() { pool.disk(at).image().contains(run) }
}

fn main() {
  var disks = List.filled_by(5, _ => Disk.new(120_000))
  var pool = Pool.format(edit disks)
  text = "T".repeat(300)
  card = "C".repeat(300)
  pool.write("inn/text", text)
  pool.take_snapshot("before the guests")
  pool.write("guest/scan", "C".repeat(scan_size))
  for at in 0..scan_size by 10_000 { pool.write_at("guest/scan", at, card) }
  for number in 0..file_count { pool.write("guest/{number}", card) }
  check(has_run_of(pool, "C"), "the disks hold the guests' files")

  for name in pool.names("guest/") { pool.erase(name) }
  check(not has_run_of(pool, "C"), "no disk has any of them")
  check(pool.space().files == Usage { data: 300, parity: 512, padding: 212 }, "one file is left")
  disks = pool.close()
  check(disks.all(disk => disk.sectors_read == 0), "no sector was read")
  pool = Pool.open(edit disks)
  check(pool.scrub().repairs == 0 and pool.read("inn/text") == text.bytes, "that file is unharmed")
}
