// A simulated disk, and the ways that it can go wrong. It writes each sector entirely or not at
// all.
import ./layout { SectorSize }

pub type Disk {
  pub readonly sectors: Size,
  pub readonly sector_size: SectorSize,
  pub readonly is_online: Bool = true,
  pub readonly sectors_read: Int = 0,
  pub readonly sectors_written: Int = 0,
  bytes: List<u8>,
  unreadable: Set<Int> = Set(),
  writes_until_unplugged: Size? = none,
}
  claim @bytes.size == @sectors * @sector_size

// What claims see of a disk. Reading it changes none of this.
pub spec data State {
  sector_size: SectorSize,
  is_online: Bool,
  bytes: List<u8>,
  unreadable: Set<Int>,
  sectors_written: Int,
}

pub spec fn Disk.state(self) -> State {
  State {
    sector_size: @sector_size,
    is_online: @is_online,
    bytes: @bytes,
    unreadable: @unreadable,
    sectors_written: @sectors_written,
  }
}

// What a read would give for the byte that's `depth` on from the start of a sector, if anything.
pub spec fn State.gives(self, first: Int, depth: Int) -> u8? {
  opaque
  if not @is_online or @unreadable.has(first + depth / @sector_size) { return none }
  @bytes.get(first * @sector_size + depth)
}

// These bytes can be read from this sector on.
pub spec fn State.has(self, first: Int, bytes: [u8]) -> Bool {
  every depth in 0..bytes.size { @gives(first, depth) == some(bytes[depth]) }
}

// The image has only zeros in this sector.
pub spec fn State.is_blank(self, sector: Int) -> Bool {
  opaque
  every depth in 0..@sector_size { @bytes.get(sector * @sector_size + depth) == some(0) }
}

// Since `before`, the disk has taken some, all or none of one write, and nothing else.
pub spec fn State.only_took(self, before: State, first: Int, bytes: [u8]) -> Bool {
  opaque
  @sector_size == before.sector_size
    and @bytes.size == before.bytes.size
    and (before.is_online or not @is_online)
    and (every sector in @unreadable { before.unreadable.has(sector) })
    and every at in 0..@bytes.size {
      @bytes[at] == before.bytes[at] or bytes.get(at - first * @sector_size) == some(@bytes[at])
    }
}

pub fn Disk.new(sectors: Size, sector_size: SectorSize = 512) -> Disk {
  Disk { sectors, sector_size, bytes: List.filled(sectors * sector_size, u8(0)) }
}

// Returns none if the image isn't a whole number of sectors.
pub fn Disk.from_image(take image: List<u8>, sector_size: SectorSize = 512) -> Disk? {
  if image.size % sector_size != 0 { return none }
  Disk { sectors: image.size / sector_size, sector_size, bytes: image }
}

// All that's stored on the disk. Looking at it isn't counted as a read.
pub fn Disk.image(self) -> [u8] { @bytes }

// Fills `into` from whole sectors. Returns false if one of them can't be read.
pub fn Disk.read(edit self, first: Size, edit into: [u8]) -> Bool {
  require not @is_online or into.size % @sector_size == 0

  claim identical(@state(), (old self).state())
  claim if result { @state().has(first, into) }
  claim if not result and into.size > 0 {
    any depth in 0..into.size { @state().gives(first, depth) is none }
  }

  count = into.size / @sector_size
  if not @can_reach(first, count) { return false }
  @sectors_read += count
  if not @unreadable.is_empty() {
    for sector in first..first + count {
      invariant every earlier in first..sector { not @unreadable.has(earlier) }

      if @unreadable.has(sector) {
        prove @state().gives(first, (sector - first) * @sector_size) is none
        return false
      }
    }
  }

  at = first * @sector_size
  into.copy_from(@bytes[at..at + into.size])
  true
}

// Writes whole sectors, in order. Returns false unless all of them were written.
pub fn Disk.write(edit self, first: Size, from: [u8]) -> Bool {
  require not @is_online or from.size % @sector_size == 0

  claim @state().only_took((old self).state(), first, from)
  claim if result { @state().has(first, from) and @is_online }
  claim if not old @is_online { identical(@state(), (old self).state()) }

  wanted = from.size / @sector_size
  if not @can_reach(first, wanted) { return false }
  var count = wanted
  if @writes_until_unplugged is some(left) {
    count = min(wanted, left)
    @writes_until_unplugged = left - count
    if count < wanted { @unplug() }
  }

  at = first * @sector_size
  size = count * @sector_size
  @bytes[at..at + size].copy_from(from[..size])
  @sectors_written += count
  if not @unreadable.is_empty() {
    for sector in first..first + count {
      invariant every earlier in first..sector { not @unreadable.has(earlier) }

      _ = @unreadable.swap_remove(sector)
    }
  }

  count == wanted
}

fn Disk.can_reach(self, first: Size, count: Size) -> Bool {
  @is_online and first + count <= @sectors
}

pub fn Disk.unplug(edit self) { @is_online = false }

// Lets this many more sectors be written. The next write after those finds the disk unplugged.
pub fn Disk.unplug_after(edit self, sectors: Size) { @writes_until_unplugged = sectors }

// Brings the disk back with what it held, and cancels `unplug_after`.
pub fn Disk.plug_in(edit self) {
  @is_online = true
  @writes_until_unplugged = none
}

// Makes reads of a sector fail until it's written again.
pub fn Disk.make_unreadable(edit self, sector: Size) {
  require sector < @sectors

  _ = @unreadable.add(sector)
}

// Flips bits in one byte of the image. Reads return the wrong byte, and report nothing.
pub fn Disk.corrupt(edit self, at: Size, bits: u8 = 0xff) {
  require at < @image().size

  @bytes[at] ^= bits
}
