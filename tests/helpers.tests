import random
import stripefs { Disk, Pool }

// These are for tests that don't need the disks back after a failure.
pub fn formatted(take disks: List<Disk>, record_size: Int = stripefs.default_record_size) -> Pool {
  Pool.format(edit disks, record_size)
}

pub fn opened(take disks: List<Disk>) -> Pool { Pool.open(edit disks) }

pub fn new_pool(disks: Size = 5, sectors: Size = 64, record_size: Int = 4096) -> Pool {
  formatted(List.filled(disks, Disk.new(sectors)), record_size)
}

pub fn photo() -> List<u8> { List.filled_by(100_000, at => u8(at % 251)) }

pub fn pool_with_photo(sectors: Size = 200) -> Pool {
  var pool = formatted(List.filled(5, Disk.new(sectors)))
  pool.write("photo", photo())
  pool
}

// Bytes that are the same each time, and unlike those of another size or seed.
pub fn noise(size: Size, seed: Int = 0) -> List<u8> {
  var rng = random.stream(seed, size)
  rng.bytes(size)
}

pub fn contents_of(edit pool: Pool) -> Map<Text, List<u8>> {
  var files = Map<Text, List<u8>>()
  for name in pool.names() { files[name] = pool.read(name) }
  files
}

pub fn contents_in(edit pool: Pool, snapshot: Str) -> Map<Text, List<u8>> {
  var files = Map<Text, List<u8>>()
  for name in pool.names_in(snapshot) { files[name] = pool.read_in(snapshot, name) }
  files
}

// Expects a snapshot to have these files with each disk missing in turn, both at once and after
// opening the pool again.
pub fn expect_snapshot_survives_any_loss(pool: Pool, snapshot: Str, files: Map<Text, List<u8>>) {
  for lost in 0..pool.disk_count() {
    var degraded = copy pool
    degraded.disk(lost).unplug()
    expect contents_in(edit degraded, snapshot) == files
    degraded = opened(degraded.close())
    expect contents_in(edit degraded, snapshot) == files
  }
}

pub fn sectors_read(pool: Pool) -> Int { pool.close().sum(disk => disk.sectors_read) }
pub fn sectors_written(pool: Pool) -> Int { pool.close().sum(disk => disk.sectors_written) }

pub fn images(pool: Pool) -> List<List<u8>> { pool.close().map(disk => copy disk.image()) }

// Expects these files with each disk missing in turn, both at once and after opening the pool
// again.
pub fn expect_survives_any_loss(pool: Pool, files: Map<Text, List<u8>>) {
  for lost in 0..pool.disk_count() {
    var degraded = copy pool
    degraded.disk(lost).unplug()
    expect contents_of(edit degraded) == files
    degraded = opened(degraded.close())
    expect contents_of(edit degraded) == files
  }
}

// Expects just the photo, and no disk to be stale.
pub fn expect_whole(pool: Pool) {
  for at in 0..5 { expect not pool.health(at).is_stale }
  expect_survives_any_loss(pool, Map.of_pairs([("photo", photo())]))
}

pub fn accounts_for_every_byte(pool: Pool) -> Bool {
  space = pool.space()
  used = space.files.total() + space.overwritten + space.snapshots.total() + space.catalog.total()
  used + space.labels + space.unusable + space.free == space.total
    and 0 <= space.available <= space.free + space.catalog.total()
}
