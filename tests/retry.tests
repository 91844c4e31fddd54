// An `open` or a `format` that fails leaves the caller with the disks, to try again.
import stripefs { Disk, Pool }
import ./helpers { expect_whole, pool_with_photo }

test "disks that were mixed up can be put in order" {
  var disks = pool_with_photo().close()
  disks.swap(0, 3)
  expect Pool.open(edit disks) fails :misplaced_disk(0)
  expect disks.size == 5
  disks.swap(0, 3)
  expect_whole(Pool.open(edit disks))
  expect disks.is_empty()
}

test "disks that were unplugged can be plugged in" {
  var disks = pool_with_photo().close()
  for at in [1, 3] { disks[at].unplug() }
  expect Pool.open(edit disks) fails :offline(1)
  expect disks.size == 5
  for at in [1, 3] { disks[at].plug_in() }
  expect_whole(Pool.open(edit disks))
}

test "a format that's refused leaves the pool that the disks had" {
  var disks = pool_with_photo().close()
  disks.push(Disk.new(200, 4096))
  expect Pool.format(edit disks) fails :unsuitable_disk(5)
  expect disks.size == 6 and disks.pop()?.sector_size == 4096
  expect_whole(Pool.open(edit disks))
}
