// `disk(at)` lets a caller assign any disk at all.
import stripefs { Disk, Pool }
import ./helpers { expect_survives_any_loss, noise, photo, pool_with_photo }

test "a disk with larger sectors counts as offline, whichever call comes first" {
  var pool = pool_with_photo()
  pool.disk(3) = Disk.new(200, 4096)
  for call in each([0, 1, 2], [0, 2, 1], [1, 0, 2], [1, 2, 0], [2, 0, 1], [2, 1, 0]) {
    match call {
      0 => expect pool.read("photo") == photo()
      1 => pool.write("second", noise(300))
      else => expect pool.rebuild() fails :offline(3)
    }
  }

  pool.replace_disk(3, Disk.new(200))
  expect_survives_any_loss(pool, Map.of_pairs([("photo", photo()), ("second", noise(300))]))
}
