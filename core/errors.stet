// Why a call was refused.

pub type Error =
  // No file has this name.
  | not_found(Text)
  // The offset is beyond the end of the file.
  | past_end
  // The disk at this position is too small, or has another sector size.
  | unsuitable_disk(Size)
  // The disk at this position belongs to another pool, or to another position.
  | misplaced_disk(Size)
  // There are too few disks, too many, or not as many as the pool was made with.
  | wrong_disk_count
  // Fewer than two of the disks have a label that can be read.
  | no_pool

Error is Shown {
  fn text(self) -> Text {
    match self {
      :not_found(name) => "there's no file named {name}"
      :past_end => "that's beyond the end of the file"
      :unsuitable_disk(at) => "disk {at} is too small, or has another sector size"
      :misplaced_disk(at) => "disk {at} belongs to another pool, or to another position"
      :wrong_disk_count => "a pool has from 3 to 255 disks, and always the same number"
      :no_pool => "fewer than two of the disks have a pool's label"
    }
  }
}
