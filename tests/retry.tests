// An `open` or a `format` that fails leaves the caller with the disks, to try again.
import stripefs { Disk, Health, Pool }
import ./helpers/checks { contents_of, expect_survives_any_loss, expect_whole }
import ./helpers/outages { powered }
import ./helpers/pools { formatted, new_pool, noise, opened, pool_with_photo }

test "disks that were mixed up can be put in order" {
  var disks = pool_with_photo().close()
  disks.swap(0, 3)
  expect Pool.open(edit disks) fails :misplaced_disk(0)
  expect disks.size == 5
  disks.swap(0, 3)
  expect_whole(Pool.open(edit disks))
  expect disks.is_empty()
}

test "disks that were unplugged can be plugged in" {
  var disks = pool_with_photo().close()
  for at in [1, 3] { disks[at].unplug() }
  expect Pool.open(edit disks) fails :offline(1)
  expect disks.size == 5
  for at in [1, 3] { disks[at].plug_in() }
  expect_whole(Pool.open(edit disks))
}

test "a format that's refused leaves the pool that the disks had" {
  var disks = pool_with_photo().close()
  disks.push(Disk.new(200, 4096))
  expect Pool.format(edit disks) fails :unsuitable_disk(5)
  expect disks.size == 6 and disks.pop()?.sector_size == 4096
  expect_whole(Pool.open(edit disks))
}

// Disk 4 is lost. Disk 0 has no label to show that it's in the wrong place.
test "a failed `open` doesn't repair a disk that may be misplaced" {
  var pool = new_pool()
  for size in [700, 200] { pool.write("file {size}", noise(size)) }
  var disks = copy pool.close()
  disks[0].corrupt(0)
  disks[4].unplug()
  disks.swap(0, 4)
  expect Pool.open(edit disks) fails :offline(0)
  disks.swap(0, 4)
  var retried = Pool.open(edit disks)
  expect contents_of(edit retried) == contents_of(edit pool)
}

type Disks = Int where 3 <= it <= 5
type Pick = Int where 0 <= it < 60
type Stranger = blank | too_small | other_sectors | from_another_pool
type Mishap = exchange(Pick) | unplug | unplug_after(Pick) | stand_in(Stranger) | leave_out
type Mishaps = List<(Pick, Mishap)> where 1 <= it.size <= 4

// The disks are told apart by their sizes, which start here.
const least = 24

fn stranger(kind: Stranger, count: Disks) -> Disk {
  match kind {
    :blank => Disk.new(least + count)
    :too_small => Disk.new(1)
    :other_sectors => Disk.new(least + count, 1024)
    :from_another_pool => new_pool(count, least + count).close()[0]
  }
}

fn stocked_disks(count: Disks) -> List<Disk> {
  var pool = formatted(List.filled_by(count, at => Disk.new(least + at)))
  for size in [200, 3000, 700] { pool.write("file {size}", noise(size)) }
  pool.close()
}

// Returns the disks that were set aside.
fn muddle(edit disks: List<Disk>, count: Disks, mishaps: Mishaps) -> List<Disk> {
  var aside = List<Disk>()
  for (pick, mishap) in mishaps {
    at = pick % disks.size
    match mishap {
      :exchange(other) => disks.swap(at, other % disks.size)
      :unplug => disks[at].unplug()
      :unplug_after(sectors) => disks[at].unplug_after(sectors % 4)
      :stand_in(kind) => aside.push(replace(edit disks[at], stranger(kind, count)))
      :leave_out => if disks.size > 1 { aside.push(disks.remove(at)) }
    }
  }

  aside
}

fn sizes(disks: [Disk]) -> List<(Int, Int)> {
  disks.map(disk => (Int(disk.sectors), Int(disk.sector_size)))
}

fn expect_retry_works(count: Disks, mishaps: Mishaps) {
  var disks = stocked_disks(count), sound = opened(disks)
  aside = muddle(edit disks, count, mishaps)
  given = sizes(disks)
  _ = Pool.open(edit disks) catch _ {
    expect sizes(disks) == given
    own = (disks + aside).filter(disk => least <= disk.sectors < least + count)
    var pool = opened(powered(own.sorted_by(disk => disk.sectors)))
    pool.rebuild()
    expect_survives_any_loss(pool, contents_of(edit sound))
  }
}

test "whatever makes an `open` fail, it costs no disk and no file" (
  count: Disks,
  mishaps: Mishaps,
) {
  set_time_limit(120s)
  expect_retry_works(count, mishaps)
}

test "whatever makes a `format` fail, it costs no disk" (count: Disks, mishaps: Mishaps) {
  var disks = stocked_disks(count)
  _ = muddle(edit disks, count, mishaps)
  given = sizes(disks)
  _ = Pool.format(edit disks) catch _ { expect sizes(disks) == given }
}

type Absence = unplugged | unlabeled | blank
type Hundreds = Int where 1 <= it <= 20
type Sizes = List<Hundreds> where it.size <= 5

test "an `open` that's refused writes nothing, wherever two disks without labels are" (
  count: Disks,
  file_sizes: Sizes,
  absence: Absence,
) {
  set_time_limit(120s)
  var pool = new_pool(count, least)
  for number, size in file_sizes { pool.write("file {number}", noise(size * 100)) }
  for left in 0..count {
    for step in 1..count {
      right = (left + step) % count
      var disks = copy pool.close()
      disks[left].corrupt(0)
      match absence {
        :unplugged => disks[right].unplug()
        :unlabeled => disks[right].corrupt(0)
        :blank => disks[right] = Disk.new(least)
      }

      disks.swap(left, right)
      before = disks.map(disk => disk.sectors_written)
      _ = Pool.open(edit disks) catch _ { expect disks.map(disk => disk.sectors_written) == before }
    }
  }
}

test "an `open` that succeeds repairs the catalog, and counts its damage once" {
  var disks = pool_with_photo().close()  // The entry is in sector 50, on disks 1 and 2.
  disks[2].make_unreadable(50)
  if each(false, true) { disks[4] = Disk.new(200) }
  expect Pool.open(edit disks).health(2) == Health { read_errors: 1, repairs: 1 }
}
