// Compares two versions of a file. The newest snapshot's is compared after each change, and going
// through all of a long one would make every small update slow. So this remembers a piece that
// differed, and tries that first. It goes on differing until the file is restored or replaced.
import ./file { File }

// A file with fewer pieces is compared too quickly to be worth the memory.
const long_file = 256

// By name, the position of a piece. It's only a hint, and is checked each time.
pub type Differences { positions: Map<Text, Size> = Map() }

pub fn Differences.new() -> Differences { Differences {} }

pub fn Differences.are_same(edit self, name: Text, left: read File?, right: read File?) -> Bool {
  claim result == (left == right)

  if left is some(one)
      and right is some(other)
      and long_file <= one.pieces.size == other.pieces.size {
    return @have_same_pieces(name, one, other)
  }

  left == right
}

fn Differences.have_same_pieces(edit self, name: Text, one: File, other: File) -> Bool {
  proved require one.pieces.size == other.pieces.size

  claim result == (one == other)

  if @positions.get(name) is some(at) and one.pieces.get(at) != other.pieces.get(at) {
    return false
  }

  for at, piece in one.pieces {
    if piece != other.pieces[at] {
      @positions[name] = at
      return false
    }
  }

  true
}
