// The sums that decide whether a change fits, and when the journal has to be compacted.
//
// The journal may grow to twice the worst case of a checkpoint, and then needs room for a new one
// beside it. All of that is held back from the files.
import ./catalog { Catalog }
import ./change { Change }
import ./entries { piece_size }
import ./journal { Journal, worst_case }
import ./layout { Geometry, allocation_unit }
import ./ledger { Ledger }

// The sectors that are free, and those that the journal has. Compacting doesn't change their sum.
pub type Room { geometry: Geometry, free: Int, in_journal: Int }

pub fn Room.of(space: Ledger, chain: Journal) -> Room {
  geometry = space.geometry
  in_journal = chain.usage.total() / geometry.sector_size
  Room { geometry, free: space.free_sectors(), in_journal }
}

// The sectors that are left after holding back room for a checkpoint of this size.
pub fn Room.available(self, checkpoint_size: Size) -> Int {
  held_back = 3 * worst_case(@geometry, checkpoint_size) + allocation_unit
  @free + @in_journal - held_back
}

pub fn Room.is_journal_long(self, checkpoint_size: Size) -> Bool {
  @in_journal > 2 * worst_case(@geometry, checkpoint_size)
}

// Every change leaves this true, so that the next can compact the journal and remove a file.
pub fn Room.can_keep_up(self, checkpoint_size: Size) -> Bool {
  @free >= worst_case(@geometry, checkpoint_size) and @available(checkpoint_size) >= 0
}

pub type Verdict = fits | fits_once_compacted | full

// Says whether there's room to record a change, given that a long journal is compacted first. A
// write is judged once its stripes have been taken from the free space, but before it has their
// pieces, so `new_pieces` says how many it will have.
pub fn Room.judge(self, catalog: Catalog, change: Change, new_pieces: Size = 0) -> Verdict {
  // So a full pool can always be emptied.
  claim if change is :remove(_) | :delete_snapshot(_) { result is not :full }

  entry_size = entries.size_of(change) + new_pieces * piece_size
  checkpoint_size = catalog.checkpoint_size_after(change, entry_size)
  entry = worst_case(@geometry, entry_size)
  spare = @available(checkpoint_size)
  match change {
    :put(_, _) | :patch(_, _, _) | :truncate(_, _) | :rename(_, _) | :take_snapshot(_) => {
      if entry <= spare { :fits } else { :full }
    }
    // This entry fits in the room that it takes off a checkpoint, apart from rounding, for which
    // one more allocation unit is held back. If a snapshot keeps the file, it takes none off.
    :remove(_) if catalog.history.is_empty() => :fits
    :restore(_) if spare < 0 => :full
    // These entries are smaller than a checkpoint, so they can use the room that's held back for
    // the journal to grow. It's compacted early if they would leave none for the next checkpoint.
    :remove(_) | :restore(_) | :delete_snapshot(_) => {
      needed = entry + worst_case(@geometry, checkpoint_size)
      if needed <= @free { :fits } else { :fits_once_compacted }
    }
  }
}
