// What a change that's refused as full leaves on the disks.
import stripefs { Disk, Pool }
import ./helpers { expect_survives_any_loss, formatted, images, noise }
import ./outage { Files }

fn empty_pool() -> Pool { formatted(List.filled(5, Disk.new(400))) }

// Whether any image has 16 of these bytes in a row.
fn has_any_of(pool: Pool, bytes: [u8]) -> Bool {
  var runs = Set<(u64, u64)>()
  for at in 0..=bytes.size - 16 { runs.add((bytes.load_le64(at), bytes.load_le64(at + 8))) }
  images(pool).any(image => any at in 0..=image.size - 16 {
    runs.has((image.load_le64(at), image.load_le64(at + 8)))
  })
}

test "a scan that was refused, stored and erased is on no disk" {
  set_time_limit(120s)
  var pool = empty_pool()
  (photo, scan) = (noise(600_000), noise(239_616))
  pool.write("photo", photo)
  expect pool.write("scan", scan) fails :full
  expect not has_any_of(pool, scan)
  expect_survives_any_loss(pool, Map.of_pairs([("photo", photo)]))
  pool.remove("photo")
  pool.write("scan", scan)
  expect has_any_of(pool, scan)
  pool.erase("scan")
  expect not has_any_of(pool, scan)
}

test "nor is one that was refused as an append or an overwrite" {
  set_time_limit(120s)
  var pool = empty_pool()
  scan = noise(239_616)
  pool.write("photo", noise(600_000))
  pool.write("scan", "")
  if each(false, true) {
    expect pool.append("scan", scan) fails :full
  } else {
    expect pool.write_at("scan", 0, scan) fails :full
  }

  expect not has_any_of(pool, scan) and pool.size_of("scan") == 0
}

test "nor is a text that had room for its stripe, but not for its name" {
  set_time_limit(120s)
  var pool = empty_pool(), files: Files = Map()
  loop {
    (name, text) = ("text/{files.size}", noise(300, files.size))
    pool.write(name, text) catch :full {
      expect not has_any_of(pool, text)
      break
    }

    files[name] = text
  }

  expect_survives_any_loss(pool, files)
  expect pool.scrub().repairs == 0
}
