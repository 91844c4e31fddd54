// Replacing a disk that still works never costs a file, even with damage that nobody has noticed.
import stripefs { Disk, Error, Pool }
import ./helpers/calls { failure_of_replacing }
import ./helpers/checks { contents_of, expect_survives_any_loss, expect_whole, sectors_read }
import ./helpers/checks { sectors_written }
import ./helpers/outages { powered }
import ./helpers/pools { new_pool, noise, opened, photo, pool_with_photo }

// Each disk's read errors and checksum errors.
fn blame(pool: Pool) -> List<(Int, Int)> {
  List.filled_by(5, at => (pool.health(at).read_errors, pool.health(at).checksum_errors))
}

test "a wrong byte on another disk is mended and counted" {
  var pool = pool_with_photo()
  pool.disk(2).corrupt(600)
  pool.replace_disk(1, Disk.new(200))
  expect blame(pool) == [(0, 0), (0, 0), (0, 1), (0, 0), (0, 0)]
  expect_whole(pool)
}

test "so is an unreadable sector" {
  var pool = pool_with_photo()
  pool.disk(2).make_unreadable(1)
  pool.replace_disk(1, Disk.new(200))
  expect blame(pool) == [(0, 0), (0, 0), (1, 0), (0, 0), (0, 0)]
  expect_whole(pool)
}

test "so is wrong parity, which a read doesn't notice" {
  var pool = pool_with_photo()
  pool.disk(0).corrupt(600)
  expect pool.read("photo") == photo()
  pool.replace_disk(1, Disk.new(200))
  expect blame(pool) == [(0, 1), (0, 0), (0, 0), (0, 0), (0, 0)]
  expect_whole(pool)
}

test "the old disk's damage leaves with it" {
  var pool = pool_with_photo()
  pool.disk(1).corrupt(600)
  pool.replace_disk(1, Disk.new(200))
  expect pool.read("photo") == photo()
  expect blame(pool) == List.filled(5, (0, 0))
  expect_whole(pool)
}

test "a new disk that fails partway costs no file" {
  var pool = pool_with_photo(), spare = Disk.new(200)
  pool.disk(2).corrupt(600)
  spare.unplug_after(5)
  expect pool.replace_disk(1, spare) fails :offline(1)
  expect pool.read("photo") == photo()
  pool.replace_disk(1, Disk.new(200))
  expect_whole(pool)
}

test "nor does it cost the disk that it was to replace, wherever it fails" {
  set_time_limit(120s)
  var pool = pool_with_photo(), trial = copy pool
  trial.replace_disk(1, Disk.new(300))
  var spare = Disk.new(300)
  spare.unplug_after(each(0..trial.disk(1).sectors_written))
  expect pool.replace_disk(1, spare) fails :offline(1)
  for kept in [copy pool, opened(pool.close())] {
    expect kept.disk(1).sectors == 200 and kept.disk(1).is_online
    expect_whole(kept)
  }

  pool.replace_disk(1, Disk.new(300))
  expect pool.disk(1).sectors == 300
  expect_whole(pool)
}

test "only the file that was already lost is named" {
  var pool = pool_with_photo()
  pool.write("second", photo())
  for at in [600, 30_000] { pool.disk(2).corrupt(at) }
  pool.disk(3).corrupt(601)
  expect pool.replace_disk(1, Disk.new(200)) fails :damaged(["photo"])
  expect pool.health(1).is_stale and pool.read("second") == photo()
  pool.remove("photo")
  pool.rebuild()
  expect_survives_any_loss(pool, Map.of_pairs([("second", photo())]))
}

test "a disk that's offline can't cover for a wrong byte on another" {
  var pool = pool_with_photo()
  pool.disk(2).corrupt(600)
  pool.disk(1).unplug()
  expect pool.replace_disk(1, Disk.new(200)) fails :damaged(["photo"])
}

test "a replacement reads and writes no more on larger disks" {
  var counts = List<(Int, Int)>()
  for sectors in [200, 20_000] {
    var pool = pool_with_photo(sectors)
    pool.disk(2).corrupt(600)
    pool.replace_disk(1, Disk.new(sectors))
    counts.push((sectors_read(pool), sectors_written(pool)))
  }

  expect counts[0] == counts[1]
}

// "photo" is walked before "second", and has the disks' first 49 sectors after their labels.
test "if another disk fails a repair, the new disk goes in only if it's complete" {
  var pool = pool_with_photo()
  pool.write("second", photo())
  is_copied_first = each(true, false)
  pool.disk(1).corrupt(if is_copied_first { 600 } else { 30_000 })
  pool.disk(2).corrupt(if is_copied_first { 30_000 } else { 600 })
  pool.disk(2).unplug_after(0)
  expect pool.replace_disk(1, Disk.new(300)) fails :offline(2)
  expect pool.disk(1).sectors == if is_copied_first { 300 } else { 200 }
  if not is_copied_first { pool.disk(2).plug_in() }
  expect pool.read("photo") == photo() == pool.read("second")
}

test "a file that's named as lost couldn't be read just before" {
  var pool = pool_with_photo()
  pool.write("second", photo().reversed())
  for at in [1, 2] { pool.disk(at).make_unreadable(60) }
  var before = copy pool
  expect pool.replace_disk(1, Disk.new(200)) fails :damaged(["second"])
  expect before.read("second") fails :damaged(["second"])
}

// The tests from here on choose the pool, the damage and the disks that fail, and learn what to
// expect from what could be read just before.
const drawn_sectors = 40

type Disks = Int where 3 <= it <= 6
type Pick = Int where 0 <= it < 1000
type Hundreds = Int where 1 <= it <= 45
type Sizes = List<Hundreds> where 1 <= it.size <= 4
data Damage { disk: Pick, sector: Pick, is_reported: Bool }
type Damages = List<Damage> where it.size <= 8
type OldDisk = sound | stale | fails_when_written

data Scenario {
  disks: Disks,
  at: Pick,
  sizes: Sizes,
  damages: Damages,
  old_disk: OldDisk,
  // How far the new disk gets, if it fails.
  new_disk_fails: Pick?,
}

// Records are short, so a file often has a narrow last stripe that misses the old disk.
fn pool_before(scenario: Scenario, at: Size) -> Pool {
  var pool = new_pool(scenario.disks, drawn_sectors, record_size: 2048)
  for number, size in scenario.sizes {
    if scenario.old_disk is :stale and number == scenario.sizes.size - 1 { pool.disk(at).unplug() }
    pool.write("file {number}", noise(size * 100, number))
  }

  pool.disk(at).plug_in()
  opened(pool.close())
}

// Only the rows of sectors that have been written are hit, including the labels.
fn damage(edit pool: Pool, damages: [Damage]) {
  last_byte = pool.close().filter_map(disk => disk.image().find_last_where(byte => byte != 0)).max()
  rows = (last_byte else panic("the disks have labels")) / 512 + 1
  for number, hit in damages {
    edit disk = pool.disk(hit.disk % pool.disk_count())
    sector = hit.sector % rows
    if hit.is_reported { disk.make_unreadable(sector) } else { disk.corrupt(sector * 512 + number) }
  }
}

// Reading repairs, so this reads a copy.
fn peek(pool: Pool, name: Str) -> List<u8>? {
  var reader = copy pool
  reader.read(name) catch _ { return none }
}

// A file has a part on a disk if that disk and some other can spoil it between them.
fn has_part_on(sound: Pool, name: Str, at: Size) -> Bool {
  for other in 0..sound.disk_count() {
    if other == at { continue }
    var pool = copy sound
    for sector in 1..drawn_sectors {
      pool.disk(at).corrupt(sector * 512 + 100)
      pool.disk(other).corrupt(sector * 512 + 200)
    }

    if peek(pool, name) is none { return true }
  }

  false
}

// What a scrub of a copy has to add to each disk's health.
fn errors_after_scrub(pool: Pool) -> List<(Int, Int)> {
  var scrubbed = copy pool
  _ = scrubbed.scrub() catch :damaged(_) {}
  List.filled_by(
    pool.disk_count(),
    at => (scrubbed.health(at).read_errors, scrubbed.health(at).checksum_errors),
  )
}

// The labels may be damaged too, so this puts sound ones in their place.
fn is_catalog_lost(pool: Pool, sound: Pool) -> Bool {
  var disks = copy pool.close()
  for at, edit disk in disks { expect disk.write(0, sound.disk(at).image()[..512]) }
  _ = Pool.open(edit disks) catch :damaged_catalog { return true }
  false
}

fn check(scenario: Scenario) {
  at = scenario.at % scenario.disks
  var sound = pool_before(scenario, at), pool = copy sound
  files = contents_of(edit sound)
  _ = sound.scrub()
  damage(edit pool, scenario.damages)
  readable = pool.names().filter(name => peek(pool, name) is not none)
  on_old_disk = pool.names().filter(name => has_part_on(sound, name, at))
  lost = on_old_disk.filter(name => not readable.has(name))
  var errors = errors_after_scrub(pool)
  errors[at] = (0, 0)

  var spare = Disk.new(drawn_sectors + 1)
  if scenario.new_disk_fails is some(pick) {
    var trial = copy pool
    _ = failure_of_replacing(edit trial, at, spare)
    spare.unplug_after(1 + pick % (trial.disk(at).sectors_written - 1))
  }

  before = copy pool
  if scenario.old_disk is :fails_when_written { pool.disk(at).unplug_after(0) }
  failure = failure_of_replacing(edit pool, at, spare)
  reopened = opened(pool.close())
  for name in readable {
    expect peek(pool, name) == files[name] == peek(reopened, name)
  }

  if scenario.new_disk_fails is not none {
    expect failure == Error.offline(at) and pool.disk(at).sectors == drawn_sectors

    // The old disk is only written if the catalog has to be written again.
    if is_catalog_lost(before, sound) {
      expect pool.disk(at).is_online == (scenario.old_disk is not :fails_when_written)
      expect pool.health(at).is_stale == (scenario.old_disk is not :sound)
    } else {
      expect pool.disk(at).is_online and pool.disk(at).image() == before.disk(at).image()
      expect pool.health(at).is_stale == before.health(at).is_stale
    }
  } else if not lost.is_empty() {
    expect failure == Error.damaged(lost) and pool.health(at).is_stale
  } else {
    expect failure is none and errors_after_scrub(pool) == errors
    for disk in 0..scenario.disks { expect not pool.health(disk).is_stale }
    for away in 0..scenario.disks {
      var degraded = copy pool
      degraded.disk(away).unplug()
      restarted = opened(degraded.close())
      for name in on_old_disk {
        expect peek(degraded, name) == files[name] == peek(restarted, name)
      }
    }
  }
}

test "replacing a working disk keeps every file that could be read" (scenario: Scenario) {
  set_time_limit(120s)
  check(scenario)
}

test "so it does with one fault in any sector, whichever disk is replaced" {
  set_time_limit(120s)
  fault = Damage { disk: each(0..4), sector: each(0..5), is_reported: each(false, true) }
  check(Scenario {
    disks: 4,
    at: each(0..4),
    sizes: [22, 3],
    damages: [fault],
    old_disk: :sound,
    new_disk_fails: none,
  })
}

test "a new disk that fails doesn't leave the others' labels damaged" {
  var pool = new_pool(disks: 3), spare = Disk.new(64)
  for at in [0, 1] { pool.disk(at).corrupt(0) }
  spare.unplug_after(1)
  expect pool.replace_disk(0, spare) fails :offline(0)
  expect not opened(pool.close()).health(1).is_stale
}

test "the old disk stays as it was, however many new ones fail and wherever they do" {
  set_time_limit(120s)
  var pool = new_pool(disks: 3, sectors: 16)
  is_stale = each(false, true)
  if is_stale { pool.disk(0).unplug() }
  pool.write("photo", noise(3000))  // Its entry is in sector 4, on disks 1 and 2.
  pool.disk(0).plug_in()
  if each(false, true) {
    for at in [1, 2] { pool.disk(at).make_unreadable(4) }
  }

  var trial = copy pool, spare = Disk.new(17)
  trial.replace_disk(0, spare)
  spare.unplug_after(each(0..trial.disk(0).sectors_written))
  expect pool.replace_disk(0, spare) fails :offline(0)
  for _ in 0..2 {
    trial = copy pool
    trial.replace_disk(0, Disk.new(17))
    spare.unplug_after(trial.disk(0).sectors_written - 1)
    expect pool.replace_disk(0, spare) fails :offline(0)
  }

  pool.write("text", "Sea view")
  for kept in [copy pool, opened(pool.close())] {
    expect kept.disk(0).sectors == 16 and kept.disk(0).is_online
    expect kept.health(0).is_stale == is_stale
  }

  pool.rebuild()
  expect_survives_any_loss(pool, Map.of_pairs([
    ("photo", noise(3000)),
    ("text", copy "Sea view".bytes),
  ]))
}

// Disk 2 may fail as it's repaired, or at any of its labels.
test "so it does if the new disk and another fail at any point" {
  set_time_limit(120s)
  var pool = new_pool(disks: 3, sectors: 16), spare = Disk.new(16)
  pool.write("photo", noise(3000))
  if each(false, true) { pool.disk(2).corrupt(600) }
  pool.disk(2).unplug_after(each(0..=5))
  spare.unplug_after(each(0..=7))
  failure = failure_of_replacing(edit pool, 0, spare)
  expect pool.read("photo") == noise(3000)
  expect pool.disk(0).is_online and not pool.health(0).is_stale
  expect failure is none | some(:offline(_))

  // A disk that lasted through the replacement isn't to fail as the pool is opened.
  for at in [0, 2] {
    if pool.disk(at).is_online { pool.disk(at).plug_in() }
  }

  expect peek(opened(pool.close()), "photo") == noise(3000)
}

test "a stale disk that's being replaced is never taken for a fresh one" {
  set_time_limit(120s)
  var pool = new_pool(disks: 3, sectors: 16), spare = Disk.new(16)
  pool.disk(0).unplug()
  pool.write("photo", noise(3000))
  pool.disk(0).plug_in()
  pool = opened(pool.close())
  pool.disk(2).unplug_after(each(0..=2))
  spare.unplug_after(each(0..=8))
  _ = failure_of_replacing(edit pool, 0, spare)

  pool = opened(powered(pool.close()))
  pool.rebuild()
  expect_survives_any_loss(pool, Map.of_pairs([("photo", noise(3000))]))
}
