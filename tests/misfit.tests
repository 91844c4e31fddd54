// `disk(at)` lets a caller assign any disk at all.
import stripefs { Disk, Pool }
import ./helpers/calls { FileChange, make }
import ./helpers/checks { expect_survives_any_loss }
import ./helpers/pools { noise, photo, pool_with_photo, tiny_pool }

test "a disk with larger sectors counts as offline, whichever call comes first" {
  var pool = pool_with_photo()
  pool.disk(3) = Disk.new(200, 4096)
  for call in each([0, 1, 2], [0, 2, 1], [1, 0, 2], [1, 2, 0], [2, 0, 1], [2, 1, 0]) {
    match call {
      0 => expect pool.read("photo") == photo()
      1 => pool.write("second", noise(300))
      else => expect pool.rebuild() fails :offline(3)
    }
  }

  pool.replace_disk(3, Disk.new(200))
  expect_survives_any_loss(pool, Map.of_pairs([("photo", photo()), ("second", noise(300))]))
}

type Disks = Int where 3 <= it <= 5
type Pick = Int where 0 <= it < 60
type Misfit = larger_sectors | odd_sectors | one_sector_short | no_sectors
type Step = read | change(FileChange) | scrub | rebuild | replace(Pick) | unplug(Pick)
type Steps = List<Step> where 1 <= it.size <= 6

// A pool of these has 24 sectors on each disk.
fn misfit(kind: Misfit) -> Disk {
  match kind {
    :larger_sectors => Disk.new(24, 1024)
    :odd_sectors => Disk.new(24, 520)
    :one_sector_short => Disk.new(23)
    :no_sectors => Disk.new(0)
  }
}

fn outcome(edit pool: Pool, call: Step) -> Text {
  {
    match call {
      :read => return "{pool.read("photo").map(byte => Int(byte))}"
      :change(change) => make(edit pool, change.call)
      :scrub => return "{pool.scrub()}"
      :rebuild => return "{pool.rebuild()}"
      :replace(pick) => return "{pool.replace_disk(pick % pool.disk_count(), Disk.new(24))}"
      :unplug(pick) => pool.disk(pick % pool.disk_count()).unplug()
    }
  } catch e {
    return "{e}"
  }

  "done"
}

test "every call treats a disk that doesn't fit just as it does one that's unplugged" (
  count: Disks,
  pick: Pick,
  kind: Misfit,
  calls: Steps,
) {
  at = pick % count
  var pool = tiny_pool(count), twin = copy pool
  twin.disk(at).unplug()
  for call in calls {
    // It's put in afresh each time, so that each call is the first to meet it.
    if not twin.disk(at).is_online { pool.disk(at) = misfit(kind) }
    expect outcome(edit pool, call) == outcome(edit twin, call)
    for disk in 0..count {
      expect pool.health(disk) == twin.health(disk)
      expect pool.disk(disk).image() == twin.disk(disk).image()
        or pool.disk(disk).sectors_written == 0
    }
  }
}
