// Ways to look at a pool, and what tests often expect of one.
import stripefs { Pool }
import ./pools { opened, photo }

pub type Files = Map<Text, List<u8>>

pub fn contents_of(edit pool: Pool) -> Files {
  var files = Map<Text, List<u8>>()
  for name in pool.names() { files[name] = pool.read(name) }
  files
}

pub fn contents_in(edit pool: Pool, snapshot: Str) -> Files {
  var files = Map<Text, List<u8>>()
  for name in pool.names_in(snapshot) { files[name] = pool.read_in(snapshot, name) }
  files
}

pub fn files_of(pool: Pool) -> Files {
  var reader = copy pool
  contents_of(edit reader)
}

// The files that can be read, live or in a snapshot.
pub fn readable(pool: Pool, snapshot: Str? = none) -> Files {
  var reader = copy pool, files: Files = Map()
  for name in if snapshot is some(own) { pool.names_in(own) } else { pool.names() } {
    bytes = if snapshot is some(own) {
      reader.read_in(own, name) catch _ { continue }
    } else {
      reader.read(name) catch _ { continue }
    }

    files[name] = bytes
  }

  files
}

// The names of the live files or of one snapshot's, and the files among them that can be read.
pub data View { snapshot: Text? = none, names: List<Text> = [], files: Files = Map() }

// The live files, and then each snapshot's.
pub type Views = List<View>

pub fn views_of(pool: Pool) -> Views {
  var views: Views = [View { names: pool.names(), files: readable(pool) }]
  for snapshot in pool.snapshots() {
    views.push(View { snapshot, names: pool.names_in(snapshot), files: readable(pool, snapshot) })
  }

  views
}

pub fn sectors_read(pool: Pool) -> Int { pool.close().sum(disk => disk.sectors_read) }
pub fn sectors_written(pool: Pool) -> Int { pool.close().sum(disk => disk.sectors_written) }

pub fn images(pool: Pool) -> List<List<u8>> { pool.close().map(disk => copy disk.image()) }

// Whether any image has 16 of these bytes in a row.
pub fn has_any_of(pool: Pool, bytes: [u8]) -> Bool {
  var runs = Set<(u64, u64)>()
  for at in 0..=bytes.size - 16 { runs.add((bytes.load_le64(at), bytes.load_le64(at + 8))) }
  images(pool).any(image => any at in 0..=image.size - 16 {
    runs.has((image.load_le64(at), image.load_le64(at + 8)))
  })
}

pub fn accounts_for_every_byte(pool: Pool) -> Bool {
  space = pool.space()
  used = space.files.total() + space.overwritten + space.snapshots.total() + space.catalog.total()
  used + space.labels + space.unusable + space.free == space.total
    and 0 <= space.available <= space.free + space.catalog.total()
}

// Expects these files with each disk missing in turn, both at once and after opening the pool
// again.
pub fn expect_survives_any_loss(pool: Pool, files: Files) {
  for lost in 0..pool.disk_count() {
    var degraded = copy pool
    degraded.disk(lost).unplug()
    expect contents_of(edit degraded) == files
    degraded = opened(degraded.close())
    expect contents_of(edit degraded) == files
  }
}

// Expects a snapshot to have these files with each disk missing in turn, both at once and after
// opening the pool again.
pub fn expect_snapshot_survives_any_loss(pool: Pool, snapshot: Str, files: Files) {
  for lost in 0..pool.disk_count() {
    var degraded = copy pool
    degraded.disk(lost).unplug()
    expect contents_in(edit degraded, snapshot) == files
    degraded = opened(degraded.close())
    expect contents_in(edit degraded, snapshot) == files
  }
}

// Expects just the photo, and no disk to be stale.
pub fn expect_whole(pool: Pool) {
  for at in 0..5 { expect not pool.health(at).is_stale }
  expect_survives_any_loss(pool, Map.of_pairs([("photo", photo())]))
}
