// Calls that a test can choose among.
import stripefs { Disk, Error, Pool }
import ./pools { noise }

pub type Change = create | write | write_at | append | truncate | rename | remove

pub fn make(edit pool: Pool, change: Change) {
  match change {
    :create => pool.write("map", noise(600))
    :write => pool.write("text", noise(700))
    :write_at => pool.write_at("photo", 300, noise(400))
    :append => pool.append("text", noise(50))
    :truncate => pool.truncate("photo", 0)
    :rename => pool.rename("text", "photo")
    :remove => pool.remove("photo")
  }
}

pub fn failure_of_replacing(edit pool: Pool, at: Size, take disk: Disk) -> Error? {
  _ = pool.replace_disk(at, disk) catch e { return e }
  none
}
