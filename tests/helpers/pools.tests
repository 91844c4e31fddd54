// The pools and the bytes that tests start from.
import crc
import random
import stripefs { Disk, Pool }

// These are for tests that don't need the disks back after a failure.
pub fn formatted(take disks: List<Disk>, record_size: Int = stripefs.default_record_size) -> Pool {
  Pool.format(edit disks, record_size)
}

pub fn opened(take disks: List<Disk>) -> Pool { Pool.open(edit disks) }

pub fn new_pool(disks: Size = 5, sectors: Size = 64, record_size: Int = 4096) -> Pool {
  formatted(List.filled(disks, Disk.new(sectors)), record_size)
}

// Five disks of 400 sectors, with the default record size.
pub fn empty_pool() -> Pool { formatted(List.filled(5, Disk.new(400))) }

// Bytes that are the same each time, and unlike those of another size or seed.
pub fn noise(size: Size, seed: Int = 0) -> List<u8> {
  var rng = random.stream(seed, size)
  rng.bytes(size)
}

pub fn photo() -> List<u8> { List.filled_by(100_000, at => u8(at % 251)) }

// A sector that ends in its own CRC-64, as a database's page might. All of these have the same CRC.
pub fn page(seed: Int) -> List<u8> {
  var bytes = noise(504, seed)
  bytes.put_le64(crc.crc64(0, bytes))
  bytes
}

pub fn pool_with_photo(sectors: Size = 200) -> Pool {
  var pool = formatted(List.filled(5, Disk.new(sectors)))
  pool.write("photo", photo())
  pool
}

// An empty file, whose name is so long that a few small changes don't compact the journal.
pub fn pool_with_a_long_name() -> Pool {
  var pool = empty_pool()
  pool.write("x".repeat(5000), "")
  pool
}

pub const tiny_sectors = 24

// A photo and a text, on disks so small that the power can be cut after every sector.
pub fn tiny_pool(disks: Size) -> Pool {
  var pool = new_pool(disks, tiny_sectors)
  pool.write("photo", noise(1100))
  pool.write("text", noise(200))
  pool
}

pub fn tiny_pool_with_snapshots(disks: Size) -> Pool {
  var pool = tiny_pool(disks)
  pool.take_snapshot("mon")
  pool.write("text", noise(100))
  pool.take_snapshot("tue")
  pool.rename("photo", "map")
  pool
}

// An inn's photograph and description, and a snapshot of them.
pub fn inn() -> Pool {
  var pool = empty_pool()
  pool.write("inn/photo", photo())
  pool.write("inn/text", noise(300))
  pool.take_snapshot("mon")
  pool
}

pub fn inn_files() -> Map<Text, List<u8>> {
  Map.of_pairs([("inn/photo", photo()), ("inn/text", noise(300))])
}

// Adds files until one is refused, and returns their names.
pub fn fill(edit pool: Pool, prefix: Str, size: Size, name_size: Size = 0) -> List<Text> {
  var names = List<Text>()
  loop {
    name = "{prefix}{names.size}".pad_end(name_size, '.')
    pool.write(name, noise(size, names.size)) catch :full { return names }
    names.push(name)
  }
}
