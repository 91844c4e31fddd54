// Times a pool on five disks. The arguments are how many descriptions of 300 bytes and how many
// photographs of 4 MB to store.
import random
import stripefs { Disk, Pool }

const photo_size = 4_000_000

fn time(job: Str, work: fn() fails stripefs.Error) {
  start = Clock.monotonic()
  work()
  Console.print("{job.pad_end(36)}{(Clock.monotonic() - start).ms()} ms")
}

fn read_all(edit pool: Pool, prefix: Str, expected: [u8]) {
  var buffer = List.filled(expected.size, u8(0))
  for name in pool.names(prefix) {
    size = pool.read_at(name, 0, edit buffer)
    if buffer[..size] != expected { panic("a file read back wrong") }
  }
}

fn main() -> u8 {
  [some(texts), some(photos)] = Env.args().map(arg => Size.of(try arg.to_int())) else {
    Log.line("usage: bench DESCRIPTIONS PHOTOGRAPHS")
    return 2
  }

  var rng = random.new(1)
  text = rng.bytes(300)
  photo = rng.bytes(photo_size)
  sectors = 1000 + texts + photos * photo_size / 512 * 3 / 10
  var disks = List.filled_by(5, _ => Disk.new(sectors))
  var pool = Pool.format(edit disks)

  time("write descriptions", () => {
    for n in 0..texts { pool.write("text/{n}", text) }
  })

  time("write photographs", () => {
    for n in 0..photos { pool.write("photo/{n}", photo) }
  })

  time("write photographs again", () => {
    for n in 0..photos { pool.write("photo/{n}", photo) }
  })

  time("read descriptions", () => read_all(edit pool, "text/", text))
  time("read photographs", () => read_all(edit pool, "photo/", photo))
  time("scrub", () => { _ = pool.scrub() })
  time("replace a working disk", () => { _ = pool.replace_disk(1, Disk.new(sectors)) })
  pool.disk(2).unplug()
  time("read photographs without a disk", () => read_all(edit pool, "photo/", photo))
  time("rebuild", () => { _ = pool.replace_disk(2, Disk.new(sectors)) })

  disks = pool.close()
  disks[0].unplug()
  start = Clock.monotonic()
  pool = Pool.open(edit disks)
  Console.print("{"open without another disk".pad_end(36)}{(Clock.monotonic() - start).ms()} ms")
  read_all(edit pool, "text/", text)
  read_all(edit pool, "photo/", photo)
  time("remove everything", () => {
    for name in pool.names() { pool.remove(name) }
  })

  0
}
