// The saved format, which has to stay as it is so that older images open.
import stripefs { Disk }
import ./helpers/calls { Call, make }
import ./helpers/pools { noise, opened, pool_with_a_long_name }

// Each kind of change, and the bytes that it adds to the catalog.
const changes: List<(Call, Int)> = [
  (:write("a", 300), 66),
  (:take_snapshot("s"), 30),
  (:append("a", 300), 74),
  (:truncate("a", 100), 38),
  (:rename("a", "b"), 39),
  (:remove("b"), 30),
  (:restore("s", "a"), 83),
  (:delete_snapshot("s"), 30),
]

test "each kind of entry has its size" {
  var pool = pool_with_a_long_name()
  for (change, size) in changes {
    before = pool.space().catalog.data
    make(edit pool, change)
    expect pool.space().catalog.data - before == size
  }
}

// The first eight sectors of five disks, which an earlier version saved after such changes. Their
// other sectors were blank.
const after_changes: [u8] = embed "after_changes.pool"

test "images that have each kind of entry still open" {
  var saved = opened(after_changes.chunks(8 * 512).map(start => {
    Disk.from_image(start + List.filled(392 * 512, u8(0))) else panic("an image is whole sectors")
  }))

  var pool = pool_with_a_long_name()
  for (change, _) in changes { make(edit pool, change) }
  expect saved.space() == pool.space() and saved.space().catalog.data == 5427
  expect saved.snapshots().is_empty() and saved.read("a") == noise(300)
}
