// After each change, the newest snapshot has to know whether the file has changed back. Comparing
// all of a long one would make every small update slow, so this remembers a piece that differed,
// and tries that first. It goes on differing until the file is restored or replaced.
import ./file { File }
import ./history { History }

// A file with fewer pieces is compared too quickly to be worth the memory.
const long_file = 256

// A position is only a hint, and is checked each time.
pub type Differences { positions: Map<Text, Size> = Map() }

pub fn Differences.new() -> Differences { Differences {} }

// Returns true if a live file is long, and isn't the same as the newest snapshot's version of it.
pub fn Differences.find(edit self, name: Text, live: read File?, past: History) -> Bool {
  // So no version is kept that could have been forgotten.
  claim if result {
    past.version(past.snapshots.size - 1, name) is some(version) and version.file != live
  }

  file = live else return false
  if file.pieces.size < long_file { return false }
  kept = past.snapshots.last()?.earlier.by_name.get(name)?.file else return false
  if kept.pieces.size != file.pieces.size { return true }
  if @positions.get(name) is some(at) and kept.pieces.get(at) != file.pieces.get(at) { return true }
  for at, piece in file.pieces {
    if piece != kept.pieces[at] {
      @positions[name] = at
      return true
    }
  }

  false
}
