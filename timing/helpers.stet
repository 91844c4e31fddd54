// Helpers for timing a pool of texts.
import random
import stripefs { Disk, Error, Pool }
import ../test/checking { check }

pub fn time(work: fn() fails Error) -> Duration {
  start = Clock.monotonic()
  work()
  Clock.monotonic() - start
}

pub fn within(limit: Duration, job: Str, work: fn() fails Error) {
  taken = time(work)
  Console.print("{job}: {taken.ms()} ms")
  check(taken < limit, "{job} takes under {limit}, since it took {taken}")
}

pub fn new_pool(sectors: Size) -> Pool {
  var disks = List.filled_by(5, _ => Disk.new(sectors))
  Pool.format(edit disks)
}

pub fn reopen(edit pool: Pool) {
  var disks = replace(edit pool, new_pool(16)).close()
  pool = Pool.open(edit disks)
}

pub fn text(number: Int, version: Int) -> List<u8> {
  var rng = random.stream(number, version)
  rng.bytes(300)
}

pub fn write_texts(edit pool: Pool, from: Int, to: Int, version: Int) {
  for number in from..to { pool.write("text/{number}", text(number, version)) }
}
