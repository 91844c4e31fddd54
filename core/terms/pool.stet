// The terms that a pool's claims use.
part of stripefs

// The bytes that the ledger holds in a stripe, or in all of them, and that no file has.
spec fn Pool.surplus(self, which: Pointer?) -> Int {
  @ledger.live_bytes(which) - @catalog.bytes_in(which)
}

spec fn Pool.leaks_nothing(self) -> Bool {
  every which: Pointer? { @surplus(which) == 0 }
}

// It has no snapshot, and nothing that one has left behind.
spec fn Pool.is_plain(self) -> Bool { @catalog.history.is_empty() and @overlaps.is_idle() }

spec fn Pool.has_same_surplus(self, before: Pool) -> Bool {
  every which: Pointer? { @surplus(which) == before.surplus(which) }
}

// The disks that are online have this file, with these contents.
spec fn Pool.stores(self, name: Str, contents: [u8]) -> Bool {
  stores(@array, @catalog, name, contents)
}

spec fn Pool.stores_in(self, snapshot: Str, name: Text, contents: [u8]) -> Bool {
  stores_in(@array, @catalog, snapshot, name, contents)
}

// Each file that was stored still is, unless it's one of these live ones.
spec fn Pool.keeps_files(self, before: Pool, changed: [Str]) -> Bool {
  @keeps_live_files(before, changed) and @keeps_snapshots(before, [])
}

spec fn Pool.keeps_live_files(self, before: Pool, changed: [Str]) -> Bool {
  every name: Text {
    every stored: List<u8> {
      if before.stores(name, stored) and not changed.has(name) { @stores(name, stored) }
    }
  }
}

// Each snapshot but these has the same files as before, and those that were stored still are.
spec fn Pool.keeps_snapshots(self, before: Pool, changed: [Str]) -> Bool {
  every snapshot: Text {
    every name: Text {
      if not changed.has(snapshot) {
        @catalog.shown(snapshot, name) == before.catalog.shown(snapshot, name)
          and every stored: List<u8> {
            if before.stores_in(snapshot, name, stored) { @stores_in(snapshot, name, stored) }
          }
      }
    }
  }
}

// No stripe of a file or a snapshot was harmed, unless its disk went offline.
spec fn Pool.spares(self, before: Pool) -> Bool {
  @array.geometry == before.array.geometry and before.ledger.is_intact(@array, before.array)
}

spec fn Pool.has_enough_disks(self) -> Bool {
  are_enough(@array.geometry, states(@array.members)) and @has_no_misfit_online()
}

spec fn Pool.has_overwritten(self, name: Str, offset: Int, bytes: [u8], before: Pool) -> Bool {
  every was: List<u8> {
    every now: List<u8> {
      if before.stores(name, was)
          and 0 <= offset <= was.size
          and now == was[..offset] + bytes + was[min(offset + bytes.size, was.size)..] {
        @stores(name, now)
      }
    }
  }
}

spec fn sum_of(usage: Usage) -> Int { usage.data + usage.parity + usage.padding }

// A disk's size is all that a write can't change, so it's how claims tell one disk from another.
spec fn are_same_sizes(disks: [Disk], before: [Disk]) -> Bool {
  disks.size == before.size and every at, disk in disks {
    disk.sectors == before[at].sectors and disk.sector_size == before[at].sector_size
  }
}

spec fn Pool.has_disk(self, at: Int, disk: Disk) -> Bool {
  0 <= at < @array.members.size and identical(@array.members[at].disk.state(), disk.state())
}

spec fn Pool.is_online(self, at: Int) -> Bool {
  0 <= at < @array.members.size and @array.members[at].disk.is_online
}

spec fn Pool.is_working(self, at: Int) -> Bool {
  @is_online(at) and label.suits(@array.members[at].disk, @label.geometry)
}

spec fn Pool.has_lost(self, newcomer: Size?) -> Bool { newcomer is some(at) and not @is_online(at) }

spec fn Pool.has_no_misfit_online(self) -> Bool {
  every member in @array.members {
    not member.disk.is_online or label.suits(member.disk, @label.geometry)
  }
}

spec fn Pool.are_all_online(self) -> Bool {
  every member in @array.members { member.disk.is_online }
}

spec fn Pool.lacks_one_disk_at_most(self) -> Bool { lack_one_at_most(@array.members) }

spec fn lack_one_at_most(members: [Member]) -> Bool {
  every at, member in members {
    member.disk.is_online or every other, peer in members { other == at or peer.disk.is_online }
  }
}

spec fn Pool.are_others_online(self, at: Int) -> Bool {
  every other, member in @array.members { other == at or member.disk.is_online }
}

spec fn Pool.is_in_use(self, pointer: Pointer) -> Bool {
  @journal.blocks.has(pointer) or @catalog.points_to(pointer) or @catalog.history.points_to(pointer)
}

// Whether a walk owes a visit to all of a file's stripes.
spec fn Pool.is_in_scope(self, found: File, scope: Scope) -> Bool {
  match scope {
    :stale_stripes => false
    :all_stripes => true
    :files_on(at) => at < @array.geometry.disks
      and any piece in found.pieces { @array.site(piece.pointer).touches(at) }
  }
}

spec fn Pool.is_user(self, found: File, scope: Scope, stripes: Set<Pointer>) -> Bool {
  @is_in_scope(found, scope) and any piece in found.pieces { stripes.has(piece.pointer) }
}

spec fn was_mended(found: File) -> Bool {
  every piece in found.pieces {
    Array.read(pointer: piece.pointer, depth: :with_parity) returned true
  }
}

// The pool holds these pieces, and `other` doesn't.
spec fn Pool.has_surplus_of(self, pieces: [Piece], other: Pool) -> Bool {
  every which: Pointer? {
    @surplus(which) == other.surplus(which) + bytes_in(pieces, which)
  }
}

// A stripe for a record of this size would share no address with one that's in use.
spec fn Pool.is_clear(self, start: Int, size: Int) -> Bool {
  geometry = @label.geometry
  RecordSize.of(size) is some(record_size) and every used: Pointer {
    if @is_in_use(used) {
      start + geometry.sectors_for(record_size) <= used.start
        or used.start + geometry.sectors_for(used.size) <= start
    }
  }
}

spec fn Pool.has_made(self, change: Change, before: Pool) -> Bool {
  @catalog.follows(before.catalog, change)
    and (every name: Text {
      every stored: List<u8> {
        if would_store(before.array, before.catalog, change, name, stored) { @stores(name, stored) }
      }
    })
    and @catalog.shows_as(before.catalog, change)
    and every snapshot: Text {
      every name: Text {
        every stored: List<u8> {
          if stores_in(before.array, @catalog, snapshot, name, stored) {
            @stores_in(snapshot, name, stored)
          }
        }
      }
    }
}

// The disk at a position has only zeros in every stripe of a file that `before` had.
spec fn Pool.has_wiped(self, at: Int, name: Str, before: Pool) -> Bool {
  0 <= at < @array.members.size
    and before.catalog.files.get(name) is some(found)
    and every piece in found.pieces {
      array.is_wiped(@label.geometry, at, @array.members[at].disk.state(), piece.pointer)
    }
}

// The live file is the one that the snapshot had, or is missing as that one was.
spec fn Pool.has_restored(self, name: Text, snapshot: Str, before: Pool) -> Bool {
  @catalog.files.get(name) == before.catalog.shown(snapshot, name) and every stored: List<u8> {
    if before.stores_in(snapshot, name, stored) { @stores(name, stored) }
  }
}

// The live file is the same as before, or is still missing.
spec fn Pool.has_left(self, name: Text, before: Pool) -> Bool {
  @catalog.files.get(name) == before.catalog.files.get(name) and every stored: List<u8> {
    if before.stores(name, stored) { @stores(name, stored) }
  }
}
