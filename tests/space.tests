import stripefs { Space, Usage }
import ./helpers/checks { accounts_for_every_byte, expect_survives_any_loss, sectors_written }
import ./helpers/pools { fill, new_pool, noise, opened }

test "a tiny file and a large one, counted by hand" {
  var pool = new_pool(disks: 5, sectors: 100, record_size: 4096)
  pool.write("text", noise(300))    // 1 data sector, and 1 of parity.
  pool.write("photo", noise(9000))  // Twice 8 and 2, and then 2, 1 and 1 of padding.
  catalog = (20 + 17 + 4 + 28) + (20 + 17 + 5 + 3 * 28)
  expect pool.space() == Space {
    total: 500 * 512,
    files: Usage { data: 9300, parity: 6 * 512, padding: 212 + 216 + 512 },
    overwritten: 0,
    catalog: Usage { data: catalog, parity: 2 * 512, padding: 2 * 512 - catalog },
    labels: 5 * 512,
    unusable: 512,
    free: (494 - 26 - 4) * 512,
    available: (494 - 26 - 8) * 512,
  }

  // The disks agree: five rounds of labels, and every sector that's counted but the one of padding.
  expect sectors_written(pool) == 5 * 5 + 25 + 4
}

test "a stripe is held until all of its record has been written over" {
  var pool = new_pool()
  pool.write("text", noise(1024))
  pool.write_at("text", 0, noise(512))
  expect pool.space().files == Usage { data: 1024, parity: 1024, padding: 512 }
  expect pool.space().overwritten == 512
  expect opened(pool.close()).space() == pool.space()
  pool.truncate("text", 512)
  expect pool.space().files == Usage { data: 512, parity: 512, padding: 0 }
  expect pool.space().overwritten == 0
}

test "a full pool can always be emptied, and gets all of its space back" {
  var pool = new_pool(disks: each(3, 4), sectors: 30)
  empty = pool.space()
  names = fill(edit pool, "", size: each(0, 1, 1500), name_size: each(3, 480, 1200))
  expect not names.is_empty()
  for name in names {
    pool.remove(name)
    expect accounts_for_every_byte(pool) and opened(pool.close()).space() == pool.space()
  }

  expect pool.space().files == Usage {} and pool.space().available == empty.available
}

test "a write that doesn't fit changes nothing" {
  var pool = new_pool(sectors: 20)
  pool.write("photo", noise(9000))
  before = pool.space()
  size = each(before.available * 4 / 5, before.free, before.total)
  expect pool.write("photo", noise(size)) fails :full
  expect pool.append("photo", noise(size)) fails :full
  expect pool.space() == before
  expect_survives_any_loss(pool, Map.of_pairs([("photo", noise(9000))]))
}

test "a large file can use space that's scattered in the smallest holes" {
  var pool = new_pool(sectors: 100), files = Map<Text, List<u8>>()
  for at, name in fill(edit pool, "", size: 1, name_size: 3) {
    if at % 2 == 0 { pool.remove(name) } else { files[name] = noise(1, at) }
  }

  // Half of each such hole goes to parity, and each needs a pointer.
  files["photo"] = noise(pool.space().available / 3)
  pool.write("photo", files["photo"])
  expect accounts_for_every_byte(pool)
  expect_survives_any_loss(pool, files)
}

test "the journal doesn't grow with the number of changes" {
  var pool = new_pool(sectors: 10)
  for round in 0..200 { pool.write("price", "{round}") }
  expect pool.space().catalog.total() <= 6 * 512
}
