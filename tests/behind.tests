// A disk whose label is one behind may have lost its power among the labels, and have every stripe.
// Or it may be an image that was saved before the last change.
import stripefs { Disk, Pool }
import ./helpers { expect_survives_any_loss, opened, photo, pool_with_photo }

fn saved(disk: Disk) -> Disk {
  Disk.from_image(copy disk.image()) else panic("an image is whole sectors")
}

fn opened_with(pool: Pool, at: Size, take disk: Disk) -> Pool {
  var disks = copy pool.close()
  disks[at] = disk
  opened(disks)
}

test "a disk that missed the last write has its part after a rebuild" {
  var pool = pool_with_photo()
  at = each(0..5)
  older = saved(pool.disk(at))
  pool.write("second", photo().reversed())
  pool = opened_with(pool, at, older)
  pool.rebuild()
  expect_survives_any_loss(pool, Map.of_pairs([("photo", photo()), ("second", photo().reversed())]))
}
