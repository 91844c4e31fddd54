// Terms for claims: where a stripe is, and what the disks have of it.
part of array

// A disk was sent one write. If it's still online, it has all of it.
pub spec fn was_given(disk: State, before: State, sector: Int, bytes: [u8]) -> Bool {
  disk.only_took(before, sector, bytes) and (not disk.is_online or disk.has(sector, bytes))
}

// Where a stripe is, and how it's cut into columns.
pub spec data Site { geometry: Geometry, start: Int, columns: Columns }

pub spec fn site_of(geometry: Geometry, start: Int, size: RecordSize) -> Site {
  Site { geometry, start, columns: columns_of(geometry, size) }
}

pub spec fn Site.column(self, position: Int) -> Int { @geometry.column_on(@start, position) }

pub spec fn Site.top(self, position: Int) -> Int { @geometry.top_of(@start, @column(position)) }

pub spec fn Site.touches(self, position: Int) -> Bool { @column(position) < @columns.shape.width }

spec fn Site.has_data_on(self, position: Int) -> Bool {
  @touches(position) and @column(position) != 0
}

// What the disk at a position should have of a stripe, from the sector `top` on.
pub spec fn Site.part(self, stripe: [u8], position: Int) -> [u8] {
  @columns.part(stripe, @column(position))
}

// A record's stripe: its parity, the record, and zeros to fill its last sector.
pub spec fn Site.stripe_of(self, record: [u8]) -> [u8] {
  data_size = @columns.end() - @columns.length(0)
  @columns.with_parity(record + repeated_byte(0, max(data_size - record.size, 0)))
}

// The disk at a position was sent its part of a stripe, or was left alone if it has none.
pub spec fn Site.was_sent(self, stripe: [u8], position: Int, disk: State, before: State) -> Bool {
  if not @touches(position) { return identical(disk, before) }
  was_given(disk, before, @top(position), @part(stripe, position))
}

// The disk at a position can read its part of a stripe, and has it right.
pub spec fn Site.is_held(self, stripe: [u8], position: Int, disk: State) -> Bool {
  not @touches(position)
    or (disk.sector_size == @geometry.sector_size
      and disk.has(@top(position), @part(stripe, position)))
}

pub spec fn Site.is_held_without(self, stripe: [u8], faulty: Int, disks: [State]) -> Bool {
  every at, disk in disks { at == faulty or @is_held(stripe, at, disk) }
}

// The disk may be offline or have unreadable sectors, but returns no wrong byte of this stripe.
pub spec fn Site.is_honest(self, stripe: [u8], position: Int, disk: State) -> Bool {
  disk.sector_size == @geometry.sector_size and every depth, byte in @part(stripe, position) {
    disk.gives(@top(position), depth) is none or disk.gives(@top(position), depth) == some(byte)
  }
}

// A disk that had its part of the stripe right is left alone. Any other is sent that part and
// nothing else, and has it right if it's still online.
pub spec fn Site.was_mended(self, stripe: [u8], position: Int, disk: State, before: State) -> Bool {
  opaque
  is_left_alone = identical(disk, before)
  (is_left_alone
      or (before.is_online
        and not @is_held(stripe, position, before)
        and @was_sent(stripe, position, disk, before)))
    and if disk.is_online and disk.sector_size == @geometry.sector_size {
      @is_held(stripe, position, disk)
    }
}

// Every disk of the right kind that's online has its part.
pub spec fn Site.is_kept(self, stripe: [u8], disks: [State]) -> Bool {
  opaque
  every at, disk in disks {
    if disk.is_online and disk.sector_size == @geometry.sector_size { @is_held(stripe, at, disk) }
  }
}

// If the disks had a pointer's stripe before, those that are online still do.
pub spec fn still_have(
  geometry: Geometry,
  disks: [State],
  before: [State],
  pointer: Pointer,
) -> Bool {
  site = site_of(geometry, pointer.start, pointer.size)
  every stripe: List<u8> {
    if site.is_kept(stripe, before) { site.is_kept(stripe, disks) }
  }
}

pub spec fn Array.still_has(self, before: Array, pointer: Pointer) -> Bool {
  still_have(before.geometry, states(@members), states(before.members), pointer)
}

// If the disk at a position is of the right kind and has this address, it has only zeros there.
spec fn is_blank_at(geometry: Geometry, position: Int, disk: State, address: Int) -> Bool {
  address % geometry.disks != position
    or disk.sector_size != geometry.sector_size
    or disk.is_blank(1 + address / geometry.disks)
}

// The disk at a position has only zeros at this stripe's addresses.
pub spec fn is_wiped(geometry: Geometry, position: Int, disk: State, pointer: Pointer) -> Bool {
  every address in pointer.start..pointer.start + geometry.sectors_for(pointer.size) {
    is_blank_at(geometry, position, disk, address)
  }
}

// The disks are of the right kind, and at most one is missing.
pub spec fn are_enough(geometry: Geometry, disks: [State]) -> Bool {
  opaque
  every at, disk in disks {
    disk.sector_size == geometry.sector_size
      and (disk.is_online or every other in 0..disks.size { other == at or disks[other].is_online })
  }
}

// The disk at this position is stale, and no other is.
pub spec fn is_only_stale(members: [Member], position: Int) -> Bool {
  every at, member in members { member.health.is_stale == (at == position) }
}

spec fn are_as_stale(members: [Member], before: [Member]) -> Bool {
  members.size == before.size
    and every at, member in members { member.health.is_stale == before[at].health.is_stale }
}

pub spec fn covers(spare: Spare?, position: Int) -> Bool {
  spare is some(heir) and heir.position == position
}

// The disk that a spare takes over from is as stale as it was.
spec fn is_outgoing_as_stale(members: [Member], before: [Member], spare: Spare?) -> Bool {
  members.size == before.size and every at, member in members {
    if covers(spare, at) { member.health.is_stale == before[at].health.is_stale }
  }
}

// A spare is sent the part of the disk that it takes over from, if that disk is online.
pub spec fn Site.was_copied(
  self,
  stripe: [u8],
  disks: [State],
  spare: Spare?,
  before: Spare?,
) -> Bool {
  opaque
  if before is some(was) and was.position < disks.size and disks[was.position].is_online {
    spare is some(now)
      and now.position == was.position
      and @was_sent(stripe, was.position, now.member.disk.state(), was.member.disk.state())
  } else {
    identical(spare, before)
  }
}

// Each disk was mended, except that one with a spare was left alone.
pub spec fn Site.was_repaired(
  self,
  stripe: [u8],
  disks: [State],
  before: [State],
  spare: Spare?,
) -> Bool {
  disks.size == before.size and every at, disk in disks {
    if covers(spare, at) {
      identical(disk, before[at])
    } else {
      @was_mended(stripe, at, disk, before[at])
    }
  }
}

pub spec fn states(members: [Member]) -> [State] { members.map(member => member.disk.state()) }

pub spec fn Array.site(self, pointer: Pointer) -> Site {
  site_of(@geometry, pointer.start, pointer.size)
}

// These stripes are wiped on every disk, or else `missed` is offline and they are on those that
// aren't.
pub spec fn Array.has_wiped(self, pointers: [Pointer], missed: Size?) -> Bool {
  (if missed is some(at) { at < @members.size and not @members[at].disk.is_online })
    and every at, member in @members {
      if missed is none or member.disk.is_online {
        every pointer in pointers { is_wiped(@geometry, at, member.disk.state(), pointer) }
      }
    }
}

pub spec fn Array.are_all_apart(self, pointers: [Pointer], other: Pointer) -> Bool {
  every pointer in pointers {
    @geometry.are_apart(pointer.start, pointer.size, other.start, other.size)
  }
}

// If there was a spare, it's still there, and the disk that it takes over from was only read.
pub spec fn Array.keeps_outgoing(self, before: Array) -> Bool {
  @members.size == before.members.size and every at, member in @members {
    if covers(before.spare, at) {
      covers(@spare, at)
        and @spare?.member.disk.sectors == before.spare?.member.disk.sectors
        and identical(member.disk.state(), before.members[at].disk.state())
        and member.health.is_stale == before.members[at].health.is_stale
    }
  }
}
