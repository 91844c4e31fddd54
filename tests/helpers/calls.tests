// Calls that a test can choose among.
import stripefs { Disk, Error, Pool }
import ./pools { noise }

// Each has the call's arguments, with a size in place of any bytes.
pub type Call =
  | write(Text, Size)
  | write_at(Text, Size, Size)
  | append(Text, Size)
  | truncate(Text, Size)
  | rename(Text, Text)
  | remove(Text)
  | erase(Text)
  | take_snapshot(Text)
  | restore(Text, Text)
  | restore_prefix(Text, Text)
  | delete_snapshot(Text)
  | scrub
  | replace_disk(Size)

pub fn make(edit pool: Pool, call: Call) {
  match call {
    :write(name, size) => pool.write(name, noise(size))
    :write_at(name, offset, size) => pool.write_at(name, offset, noise(size))
    :append(name, size) => pool.append(name, noise(size))
    :truncate(name, size) => pool.truncate(name, size)
    :rename(from, to) => pool.rename(from, to)
    :remove(name) => pool.remove(name)
    :erase(name) => pool.erase(name)
    :take_snapshot(snapshot) => pool.take_snapshot(snapshot)
    :restore(snapshot, name) => pool.restore(snapshot, name)
    :restore_prefix(snapshot, prefix) => pool.restore_prefix(snapshot, prefix)
    :delete_snapshot(snapshot) => pool.delete_snapshot(snapshot)
    :scrub => pool.scrub()
    :replace_disk(at) => pool.replace_disk(at, Disk.new(pool.disk(at).sectors))
  }
}

// The changes that tests make to the files of `tiny_pool`.
pub table FileChange | call: Call {
  create             | :write("map", 600)
  write              | :write("text", 700)
  write_at           | :write_at("photo", 300, 400)
  append             | :append("text", 50)
  truncate           | :truncate("photo", 0)
  rename             | :rename("text", "photo")
  remove             | :remove("photo")
}

// Those that they make to `tiny_pool_with_snapshots`.
pub table SnapshotChange | call: Call {
  take_snapshot          | :take_snapshot("wed")
  restore                | :restore("mon", "text")
  restore_prefix         | :restore_prefix("mon", "")
  delete_oldest          | :delete_snapshot("mon")
  delete_newest          | :delete_snapshot("tue")
  remove                 | :remove("text")
}

pub fn failure_of_replacing(edit pool: Pool, at: Size, take disk: Disk) -> Error? {
  _ = pool.replace_disk(at, disk) catch e { return e }
  none
}
