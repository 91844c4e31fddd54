// Which refusal a change gets, and what one that's refused as full leaves on the disks.
import codec
import random
import stripefs { Pool }
import ./helpers/calls { Call, make }
import ./helpers/checks { Files, accounts_for_every_byte, expect_survives_any_loss, has_any_of }
import ./helpers/checks { images }
import ./helpers/pools { empty_pool, new_pool, noise }

test "a mistake is reported before disks that are offline, and those before a lack of room" {
  var pool = empty_pool()
  pool.write("a", noise(300))
  pool.take_snapshot("mon")
  for at in [1, 3] { pool.disk(at).unplug() }
  expect pool.remove("b") fails :not_found("b")
  expect pool.delete_snapshot("tue") fails :no_snapshot("tue")
  expect pool.take_snapshot("mon") fails :snapshot_exists("mon")
  expect pool.truncate("a", 301) fails :past_end
  expect pool.write_at("a", 301, "!") fails :past_end
  too_large = each(Call.write("b", 2_000_000), Call.rename("a", "x".repeat(500_000)))
  expect make(edit pool, too_large) fails :offline(1)
  for at in [1, 3] { pool.disk(at).plug_in() }
  expect make(edit pool, too_large) fails :full
}

test "a rename that's refused compacts a long journal only if there's no snapshot" {
  var pool = empty_pool()
  has_snapshot = each(false, true)
  for seed in 0..2 { pool.write("a", noise(300, seed)) }
  if has_snapshot { pool.take_snapshot("mon") } else { pool.write("a", noise(300, 2)) }
  before = pool.space()
  expect before.catalog.total() == 3072
  expect pool.rename("a", "x".repeat(500_000)) fails :full
  expect pool.space().catalog.total() == if has_snapshot { 3072 } else { 1024 }
  expect pool.space().available == before.available
}

test "a scan that was refused, stored and erased is on no disk" {
  set_time_limit(120s)
  var pool = empty_pool()
  (photo, scan) = (noise(600_000), noise(239_616))
  pool.write("photo", photo)
  expect pool.write("scan", scan) fails :full
  expect not has_any_of(pool, scan)
  expect_survives_any_loss(pool, Map.of_pairs([("photo", photo)]))
  pool.remove("photo")
  pool.write("scan", scan)
  expect has_any_of(pool, scan)
  pool.erase("scan")
  expect not has_any_of(pool, scan)
}

test "nor is one that was refused as an append or an overwrite" {
  set_time_limit(120s)
  var pool = empty_pool()
  scan = noise(239_616)
  pool.write("photo", noise(600_000))
  pool.write("scan", "")
  if each(false, true) {
    expect pool.append("scan", scan) fails :full
  } else {
    expect pool.write_at("scan", 0, scan) fails :full
  }

  expect not has_any_of(pool, scan) and pool.size_of("scan") == 0
}

test "nor is a text that had room for its stripe, but not for its name" {
  set_time_limit(120s)
  var pool = empty_pool(), files: Files = Map()
  loop {
    (name, text) = ("text/{files.size}", noise(300, files.size))
    pool.write(name, text) catch :full {
      expect not has_any_of(pool, text)
      break
    }

    files[name] = text
  }

  expect_survives_any_loss(pool, files)
  expect pool.scrub().repairs == 0
}

type Disks = Int where 3 <= it <= 6
type Attempt = write | append | write_at | rename

fn is_refused(edit pool: Pool, call: Attempt, name: Str, offset: Size, bytes: [u8]) -> Bool {
  {
    match call {
      :write => pool.write(name, bytes)
      :append => pool.append(name, bytes)
      :write_at => pool.write_at(name, offset, bytes)
      :rename => pool.rename(name, codec.hex(bytes))
    }
  } catch :full {
    return true
  }

  false
}

// This also rules out parity and checksums, which a search for the bytes wouldn't find.
test "the disks are the same after a refusal, whatever was refused" (disks: Disks, seed: Int) {
  set_time_limit(120s)
  var rng = random.new(seed), pool = new_pool(disks, 200 / disks, 512 << rng.below(5))
  for step in 0..120 {
    name = "file {rng.below(16)}"
    size = pool.size_of(name) else {
      _ = is_refused(edit pool, :write, name, 0, noise(rng.below(600), step))
      continue
    }

    match rng.below(12) {
      0..=1 => pool.remove(name)
      2 => if pool.snapshots().first() is some(oldest) { pool.delete_snapshot(oldest) }
      3 => pool.take_snapshot("{step}") catch :full {}
      4 => if step > 80 { pool.disk(0).unplug() }
      else => {
        call = Attempt.all[rng.below(Attempt.all.size)]
        offset = rng.below(size + 1)
        bytes = rng.bytes(rng.below(1 + (pool.space().free >> rng.below(4))))
        var other = copy pool
        if not is_refused(edit pool, call, name, offset, bytes) { continue }
        expect is_refused(edit other, call, name, offset, rng.bytes(bytes.size))
        is_same = images(pool) == images(other)
        expect is_same and accounts_for_every_byte(pool)
      }
    }
  }
}
