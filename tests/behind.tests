// A disk whose label is one behind may have lost its power among the labels, and have every stripe.
// Or it may be an image that was saved before the last change.
import stripefs { Disk, Pool }
import ./helpers/calls { FileChange, SnapshotChange, make }
import ./helpers/checks { expect_survives_any_loss, files_of, sectors_read, views_of }
import ./helpers/outages { expect_settled, powered }
import ./helpers/pools { new_pool, noise, opened, page, photo, pool_with_photo, tiny_pool }
import ./helpers/pools { tiny_pool_with_snapshots }

fn saved(disk: Disk) -> Disk {
  Disk.from_image(copy disk.image()) else panic("an image is whole sectors")
}

fn opened_with(pool: Pool, at: Size, take disk: Disk) -> Pool {
  var disks = copy pool.close()
  disks[at] = disk
  opened(disks)
}

test "a disk that missed the last write has its part after a rebuild" {
  var pool = pool_with_photo()
  at = each(0..5)
  older = saved(pool.disk(at))
  pool.write("second", photo().reversed())
  pool = opened_with(pool, at, older)
  pool.rebuild()
  expect_survives_any_loss(pool, Map.of_pairs([("photo", photo()), ("second", photo().reversed())]))
}

type Disks = Int where 3 <= it <= 6
type Pick = Int where 0 <= it < 60
type Step = change(FileChange) | scrub | replace | reopen

// Earlier changes move the stripes across the disks, and some make the last one compact the
// journal.
data History { disks: Disks, at: Pick, earlier: Pick, last: Step, away: Pick? }

test "so has one that missed any call, even if another is away as the pool opens" (
  history: History,
) {
  set_time_limit(120s)
  var pool = tiny_pool(history.disks)
  at = history.at % history.disks
  for number in 0..history.earlier % 7 { pool.write("text", noise(200, number)) }
  if history.last is :scrub | :replace {
    for sector in 1..pool.disk(at).sectors { pool.disk(at).corrupt(sector * 512) }
  }

  older = saved(pool.disk(at))
  match history.last {
    :change(change) => make(edit pool, change.call)
    :scrub => pool.scrub()
    :replace => pool.replace_disk(at, Disk.new(older.sectors))
    :reopen => pool = opened(pool.close())
  }

  files = files_of(pool)
  var disks = pool.close()
  disks[at] = older
  if history.away is some(pick) {
    disks[pick % disks.size].unplug()
    disks = Pool.open(edit disks).close() catch :offline(_) { copy disks }
  }

  pool = opened(powered(disks))
  pool.rebuild()
  expect_survives_any_loss(pool, files)
  expect pool.scrub().repairs == 0
}

test "so has one that missed a change that involves a snapshot" {
  var pool = tiny_pool_with_snapshots(each(3, 4, 5))
  at = each(0..3)
  older = copy pool.disk(at)
  make(edit pool, each(SnapshotChange.all).call)
  expect_settled(opened_with(pool, at, older), [views_of(pool)])
}

test "it doesn't bring back an old page that has the same checksum, and isn't blamed" {
  var pool = new_pool(disks: 3)
  for version in 0..each(6..10) { pool.write("page", page(version)) }
  at = each(0..3)
  older = saved(pool.disk(at))
  pool.write("page", page(10))
  pool = opened_with(pool, at, older)
  pool.rebuild()
  expect pool.health(at).checksum_errors == 0
  expect_survives_any_loss(pool, Map.of_pairs([("page", page(10))]))
}

test "it's stale if its part can't be worked out" {
  var pool = pool_with_photo()
  older = saved(pool.disk(1))
  pool.write("second", photo().reversed())
  pool.disk(3).corrupt(60 * 512)
  pool = opened_with(pool, 1, older)
  expect pool.health(1).is_stale and opened(pool.close()).health(1).is_stale
  expect pool.rebuild() fails :damaged(["second"])
}

// The power fails as a write gets to the labels, and only disk 0 takes its own.
fn cut_among_the_labels(pool: Pool) -> List<Disk> {
  var cut = copy pool, done = copy pool
  done.write("text", "Sea view")
  for at in 1..5 {
    cut.disk(at).unplug_after(done.disk(at).sectors_written - pool.disk(at).sectors_written - 1)
  }

  expect cut.write("text", "Sea view") fails :interrupted
  powered(cut.close())
}

test "a power failure leaves no disk stale, even if an older file is lost" {
  var pool = pool_with_photo()
  for at in [2, 3] { pool.disk(at).corrupt(600 + at) }
  pool = opened(cut_among_the_labels(pool))
  for at in 0..5 { expect not pool.health(at).is_stale }
  expect pool.read("text") == "Sea view".bytes
}

test "`open` reads only labels and the catalog, and after a power failure the last change" {
  pool = pool_with_photo()
  expect sectors_read(opened(pool.close())) == 5 + 1

  // The labels, two readings of the journal's two stripes, and the text's stripe.
  expect sectors_read(opened(cut_among_the_labels(pool))) == 5 + 2 * 2 * 2 + 2
}
