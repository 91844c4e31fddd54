// Why a call was refused.

pub data SnapshotFile { snapshot: Text, name: Text }

// The live files and the snapshots' files that have more damage than parity can undo, or that would
// have if some file were erased.
pub data Losses { files: List<Text> = [], in_snapshots: List<SnapshotFile> = [] }

pub fn Losses.is_empty(self) -> Bool { @files.is_empty() and @in_snapshots.is_empty() }

fn Losses.list(self) -> Text {
  kept = @in_snapshots.map(file => "{file.name} in the snapshot {file.snapshot}")
  (@files + kept).join(", ")
}

pub type Error =
  // No file has this name.
  | not_found(Text)
  // No snapshot has this name.
  | no_snapshot(Text)
  // A snapshot already has this name.
  | snapshot_exists(Text)
  // The offset is beyond the end of the file.
  | past_end
  // There isn't room. No file has changed.
  | full
  // These live files have more damage than parity can undo, though every disk is online.
  | damaged(List<Text>)
  // Like `damaged`, when at least one of the files is a snapshot's.
  | damaged_in_snapshots(Losses)
  // The list of files has more damage than parity can undo.
  | damaged_catalog
  // The disk at this position is offline, and the pool can't do this without it. No file has
  // changed.
  | offline(Size)
  // The disk at this position works, and can't be replaced while another is offline or stale.
  | still_needed(Size)
  // Disks went offline during this change or an earlier one, which may or may not have been made.
  // Files can still be read. Replace any dead disks before you close the pool, since it may have
  // the only whole catalog. If none is dead, as after a power failure, close the pool and open it.
  | interrupted
  // The disk at this position is too small, or has another sector size.
  | unsuitable_disk(Size)
  // The disk at this position belongs to another pool, or to another position.
  | misplaced_disk(Size)
  // There are too few disks, too many, or not as many as the pool was made with.
  | wrong_disk_count
  // All the disks are online, and fewer than two have a label that can be read.
  | no_pool
  // The file can't be erased, since these others use some of its stripes. No file has changed.
  | shared_with(Losses)
  // The file that was being erased is removed, but the disk at this position failed before it had
  // taken its zeros, and may still hold some of it. The other disks are wiped.
  | not_wiped(Size)

Error is Shown {
  fn text(self) -> Text {
    match self {
      :not_found(name) => "there's no file named {name}"
      :no_snapshot(name) => "there's no snapshot named {name}"
      :snapshot_exists(name) => "there's already a snapshot named {name}"
      :past_end => "that's beyond the end of the file"
      :full => "the pool is full"
      :damaged(names) => "too damaged to recover: {names.join(", ")}"
      :damaged_in_snapshots(lost) => "too damaged to recover: {lost.list()}"
      :damaged_catalog => "the list of files is too damaged to recover"
      :offline(at) => "disk {at} is offline, and the pool can't do this without it"
      :still_needed(at) => "disk {at} is needed until the other disks have been rebuilt"
      :interrupted =>
        "disks failed during a change: replace any dead disks before you close the pool, "
          + "or if none is dead, close it and open it again"
      :unsuitable_disk(at) => "disk {at} is too small, or has another sector size"
      :misplaced_disk(at) => "disk {at} belongs to another pool, or to another position"
      :wrong_disk_count => "a pool has from 3 to 255 disks, and always the same number"
      :no_pool => "fewer than two of the disks have a pool's label"
      :shared_with(others) => "erasing the file would also destroy {others.list()}"
      :not_wiped(at) => "the file is removed, but disk {at} failed and may still hold some of it"
    }
  }
}
