// A CRC-64 can't notice every wrong byte. These tests mark the limit that README.md gives.
import crc
import stripefs { Disk, Pool }
import ./helpers { new_pool, noise }

// The checksum's polynomial, which is one bit longer than the checksum.
const polynomial: [u8; 9] = [0x85, 0x1e, 0x0e, 0xaf, 0x2b, 0xaf, 0xd8, 0x92, 0x01]

fn pool_with_flipped(disk: Size, at: Size, pattern: [u8]) -> Pool {
  var pool = new_pool(disks: 5, sectors: 200, record_size: stripefs.default_record_size)
  pool.write("photo", noise(100_000))
  for offset, bits in pattern { pool.disk(disk).corrupt(at + offset, bits) }
  pool
}

fn blame(pool: Pool) -> List<Int> { List.filled_by(5, at => pool.health(at).checksum_errors) }

test "wrong bytes that keep the checksum are read as right, and a scrub blames the parity" {
  var pool = pool_with_flipped(1, 600, polynomial), wrong = noise(100_000)
  for offset, bits in polynomial { wrong[600 - 512 + offset] ^= bits }
  expect pool.read("photo") == wrong
  pool.scrub()
  expect blame(pool) == [1, 0, 0, 0, 0] and pool.read("photo") == wrong
}

test "eight wrong bytes in a row are noticed and mended" (pattern: u64) {
  disk = each(1, 4)
  var pool = pool_with_flipped(disk, 600, pattern.le_bytes())
  expect pool.read("photo") == noise(100_000)
  expect blame(pool) == List.filled_by(5, at => Int(at == disk and pattern != 0))
}

// A sector that ends in its own CRC-64, as a database's page might. All of these have the same CRC.
fn page(seed: Int) -> List<u8> {
  var bytes = noise(504, seed)
  bytes.put_le64(crc.crc64(0, bytes))
  bytes
}

test "a disk that was away doesn't bring back an old page that has the same checksum" {
  var pool = new_pool(disks: 3)
  for version in 0..8 { pool.write("page", page(version)) }
  away = each(0..3)
  pool.disk(away).unplug()
  pool.write("page", page(8))
  pool.disk(away).plug_in()
  expect pool.read("page") == page(8)
}

test "a blank disk doesn't turn a file into zeros that have the same checksum" {
  var pool = new_pool(disks: 3)
  pool.write("upload", polynomial)
  var disks = pool.close()
  disks[each(0..3)] = Disk.new(64)
  pool = Pool.open(disks)
  expect pool.read("upload") == polynomial[..]
}
