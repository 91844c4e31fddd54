// Deleting a snapshot gives the one before it a new neighbor, which may have some of the same
// files. This lists the versions that may no longer be needed, until `History.settle` checks them.

// For a snapshot's name, the names of those files. One may be listed twice, or be gone already.
pub type Doubts { by_snapshot: Map<Text, List<Text>> = Map() }

pub fn Doubts.new() -> Doubts { Doubts {} }

pub fn Doubts.is_empty(self) -> Bool { @by_snapshot.is_empty() }

pub fn Doubts.add(edit self, snapshot: Text, take names: List<Text>) {
  if names.is_empty() { return }
  edit listed = @by_snapshot.get_or_insert(snapshot, [])

  // Deleting snapshots from the newest would otherwise move the same names again and again.
  if names.size > listed.size { swap(edit names, edit listed) }
  listed.append(names)
}

pub fn Doubts.remove(edit self, snapshot: Text) -> List<Text> {
  @by_snapshot.swap_remove(snapshot) else []
}
