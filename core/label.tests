fn label_at(generation: Int, pool_id: u64 = 7, disks: DiskCount = 4) -> Label {
  Label {
    pool_id,
    generation,
    geometry: Geometry { disks, sectors_per_disk: 2, sector_size: 512 },
    record_size: 1024,
    head: Pointer { start: 2, size: 3, checksum: 4 },
  }
}

fn labeled(label: Label) -> List<Member> {
  var members = List.filled(label.geometry.disks, Member { disk: Disk.new(2) })
  label.write_to(edit members)
  members
}

fn stale_after_reading(members: [Member]) -> List<Bool> {
  var fresh = members.map(member => Member { disk: member.disk })
  _ = read_newest(edit fresh)
  fresh.map(member => member.health.is_stale)
}

test "a label reads back, even with the most disks" {
  label = label_at(9, disks: each(3, 255))
  var members = labeled(label)
  expect read_newest(edit members) == (label, [])
}

test "the newest label wins, and a disk that's one behind isn't stale" {
  var members = labeled(label_at(8))
  members[2] = labeled(label_at(9))[2]
  members[3] = labeled(label_at(7))[3]
  expect read_newest(edit members)
    == (label_at(9), [0, 1].map(position => Laggard { position, missed_a_change: false }))
  expect stale_after_reading(members) == [false, false, false, true]
}

test "a disk that was away, or whose label is damaged, is stale" {
  var members = labeled(label_at(8))
  members[0].disk.unplug()
  label_at(9).write_to(edit members)
  members[0].disk.plug_in()
  members[2].disk.corrupt(each(0, 8, 30, 511))
  expect stale_after_reading(members) == [true, false, true, false]
}

test "disks that don't make up a pool are refused" {
  var members = labeled(label_at(8))
  expect read_newest(edit members[..3]) fails :wrong_disk_count
  members[0] = labeled(label_at(99, pool_id: 1))[0]
  expect read_newest(edit members) fails :misplaced_disk(0)
  members[0] = members[1]
  expect read_newest(edit members) fails :misplaced_disk(0)
  members[0].disk = each(Disk.new(1), Disk.new(2, 4096))
  expect read_newest(edit members) fails :unsuitable_disk(0)
  expect read_newest(edit members[..2]) fails :no_pool
}
