// A CRC-64 can't notice every wrong byte. These tests mark the limit that README.md gives.
import stripefs { Disk, Pool }
import ./helpers/checks { contents_of, expect_survives_any_loss }
import ./helpers/pools { new_pool, noise, opened, page }

// The checksum's polynomial, which is one bit longer than the checksum.
const polynomial: [u8; 9] = [0x85, 0x1e, 0x0e, 0xaf, 0x2b, 0xaf, 0xd8, 0x92, 0x01]

fn pool_with_flipped(disk: Size, at: Size, pattern: [u8]) -> Pool {
  var pool = new_pool(disks: 5, sectors: 200, record_size: stripefs.default_record_size)
  pool.write("photo", noise(100_000))
  for offset, bits in pattern { pool.disk(disk).corrupt(at + offset, bits) }
  pool
}

fn blame(pool: Pool) -> List<Int> { List.filled_by(5, at => pool.health(at).checksum_errors) }

test "wrong bytes that keep the checksum are read as right, and a scrub blames the parity" {
  var pool = pool_with_flipped(1, 600, polynomial), wrong = noise(100_000)
  for offset, bits in polynomial { wrong[600 - 512 + offset] ^= bits }
  expect pool.read("photo") == wrong
  pool.scrub()
  expect blame(pool) == [1, 0, 0, 0, 0] and pool.read("photo") == wrong
}

test "eight wrong bytes in a row are noticed and mended" (pattern: u64) {
  disk = each(1, 4)
  var pool = pool_with_flipped(disk, 600, pattern.le_bytes())
  expect pool.read("photo") == noise(100_000)
  expect blame(pool) == List.filled_by(5, at => Int(at == disk and pattern != 0))
}

// This is the polynomial divided by x^2 + 1. It changes the checksum, but not if it's in two
// columns.
test "eight bytes that are chosen to fool the guess are noticed, and mended wrongly" {
  var pool = pool_with_flipped(4, 600, [0x81, 0xac, 0xfc, 0xdc, 0x08, 0x23, 0x38, 0x7a])
  expect pool.read("photo") != noise(100_000)
  expect blame(pool) == [0, 1, 0, 0, 0]
}

test "a disk that was away doesn't bring back an old page that has the same checksum" {
  var pool = new_pool(disks: 3)
  for version in 0..8 { pool.write("page", page(version)) }
  away = each(0..3)
  pool.disk(away).unplug()
  pool.write("page", page(8))
  pool.disk(away).plug_in()
  expect pool.read("page") == page(8)
}

test "a blank disk doesn't turn a file into zeros that have the same checksum" {
  var pool = new_pool(disks: 3)
  pool.write("upload", polynomial)
  var disks = pool.close()
  disks[each(0..3)] = Disk.new(64)
  pool = opened(disks)
  expect pool.read("upload") == polynomial[..]
}

// Sectors that a CRC-64 can't tell from each other, or from zeros.
fn lookalikes(sectors: Size, seed: Int) -> List<u8> {
  var bytes = List<u8>()
  for sector in 0..sectors {
    (left, right) = (page(seed * 16 + sector), page(-1))
    bytes.append(List.filled_by(512, at => left[at] ^ right[at]))
  }

  bytes
}

type Disks = Int where 3 <= it <= 6
type Sectors = Int where 1 <= it <= 9
type Name = rooms | prices
type Absence = unplugged | blank | fails_after(Sectors)
type Cure = rebuild | scrub | replace
type Writes = List<(Name, Sectors)> where it.size <= 5
data Episode { disk: Sectors, absence: Absence, writes: Writes, is_reopened: Bool, cure: Cure }
type Episodes = List<Episode> where it.size <= 4

test "a disk that goes missing and comes back changes no file, with no help from the checksum" (
  count: Disks,
  episodes: Episodes,
) {
  set_time_limit(120s)
  var pool = new_pool(count), files = Map<Text, List<u8>>(), seed = 0
  for episode in episodes {
    at = episode.disk % count
    match episode.absence {
      :unplugged => pool.disk(at).unplug()
      :fails_after(sectors) => pool.disk(at).unplug_after(sectors)
      :blank => {
        var disks = pool.close()
        disks[at] = Disk.new(64)
        pool = opened(disks)
      }
    }

    for (name, sectors) in episode.writes {
      seed += 1
      files[name.name] = lookalikes(sectors, seed)
      pool.write(name.name, files[name.name])
    }

    pool.disk(at).plug_in()
    if episode.is_reopened { pool = opened(pool.close()) }

    // Reading repairs, so it's done on a copy.
    var reader = copy pool
    expect contents_of(edit reader) == files
    match episode.cure {
      :rebuild => pool.rebuild()
      :scrub => pool.scrub()
      :replace => pool.replace_disk(at, Disk.new(64))
    }

    expect_survives_any_loss(pool, files)
  }
}
