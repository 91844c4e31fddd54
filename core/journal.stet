// The catalog's changes, kept in a chain of stripes. Each block begins with a pointer to the one
// before it, so the label's checksum vouches for the whole chain, and so for every file.
import cursor
import ./array { Array, Depth, Pointer, states }
import ./encoding { decode_pointer, encode_pointer, pointer_size }
import ./layout { Geometry, RecordSize, Usage, allocation_unit }
import ./ledger { Ledger, is_in_bounds, is_usage_of, sectors_of, users }

pub type Journal { pub readonly blocks: List<Pointer> = [], pub readonly usage: Usage = Usage {} }

pub fn Journal.new() -> Journal { Journal {} }

pub spec fn Journal.is_counted(self, geometry: Geometry) -> Bool {
  is_usage_of(@usage, geometry, @blocks)
    and every block in @blocks { block.start % allocation_unit == 0 }
}

// The ledger gave up just the addresses that the journal gained.
pub spec fn Journal.took_blocks_from(self, now: Ledger, before: Journal, was: Ledger) -> Bool {
  geometry = was.geometry
  now.geometry == geometry
    and now.is_valid()
    and now.has_same_files(was)
    and now.counted_sectors() + sectors_of(geometry, @blocks)
      == was.counted_sectors() + sectors_of(geometry, before.blocks)
    and every address: Int {
      now.counts(address) + users(geometry, @blocks, address)
        == was.counts(address) + users(geometry, before.blocks, address)
    }
}

// The most sectors that appending this many bytes can take, which is when every hole is as small as
// it can be.
pub fn worst_case(geometry: Geometry, size: Size) -> Int {
  size.ceil_div(geometry.sector_size - pointer_size) * allocation_unit
}

// The caller makes sure that `worst_case` sectors are free.
pub fn Journal.append(
  edit self,
  edit array: Array,
  edit ledger: Ledger,
  record_size: RecordSize,
  bytes: [u8],
) {
  proved require ledger.is_valid(), ledger.geometry == array.geometry, @is_counted(array.geometry)

  claim array.geometry == old array.geometry and @is_counted(array.geometry)
  claim @took_blocks_from(ledger, old self, old ledger) and (old ledger).is_intact(array, old array)
  claim (old @blocks).is_prefix_of(@blocks)
  claim before Array.write(_, start, record) { (old ledger).is_clear(start, record.size) }

  var block = List<u8>(), done = 0
  while done < bytes.size {
    decreases bytes.size - done
    invariant array.geometry == old array.geometry and @is_counted(array.geometry)
    invariant @took_blocks_from(ledger, old self, old ledger)
    invariant (old ledger).is_intact(array, old array)
    invariant every address: Int { ledger.counts(address) <= (old ledger).counts(address) }

    slot = ledger.allocate(min(pointer_size + bytes.size - done, record_size))
      else panic("room is held back for the journal")
    size = slot.size - pointer_size
    block.clear()
    encode_pointer(edit block, @blocks.last())
    block.extend(bytes[done..done + size])
    @blocks.push(array.write(slot.start, block))
    @usage = @usage.plus(array.geometry.usage(slot.size))
    done += size
  }
}

// Keeps the first `size` blocks, and frees the rest.
pub fn Journal.cut_back(edit self, edit ledger: Ledger, size: Size) {
  proved require ledger.is_valid(), @is_counted(ledger.geometry), size <= @blocks.size
  proved require every address: Int {
    ledger.counts(address) + users(ledger.geometry, @blocks, address) <= 1
  }

  claim @blocks == (old @blocks)[..size] and @is_counted(ledger.geometry)
  claim @took_blocks_from(ledger, old self, old ledger)

  while @blocks.size > size {
    decreases @blocks.size
    invariant size <= @blocks.size and @blocks.is_prefix_of(old @blocks)
    invariant @is_counted(ledger.geometry) and @took_blocks_from(ledger, old self, old ledger)

    block = @blocks.remove(@blocks.size - 1)
    @usage = @usage.minus(ledger.geometry.usage(block.size))
    ledger.release(block)
  }
}

// Returns the journal that ends at `head`, and all that was appended to it. Returns none if a block
// is lost.
pub fn load(edit array: Array, head: Pointer?, depth: Depth = :data_only) -> (Journal, List<u8>)? {
  claim array.geometry == old array.geometry
  claim if depth is :without_repair { identical(states(array.members), states(old array.members)) }
  claim if result is some((loaded, _)) { loaded.is_counted(array.geometry) }

  geometry = array.geometry
  var journal = Journal {}, parts = List<List<u8>>(), next = head
  while next is some(pointer) {
    invariant array.geometry == geometry and journal.is_counted(geometry)

    if not is_in_bounds(geometry, pointer) { return none }
    journal.blocks.push(pointer)
    journal.usage = journal.usage.plus(geometry.usage(pointer.size))

    // Only a chain that loops can be larger than the disks.
    if journal.usage.total() > geometry.capacity() * geometry.sector_size { return none }
    var block = List<u8>()
    if not array.read(pointer, depth, bytes => block.extend(bytes)) { return none }
    var input = cursor.new(block)
    next = decode_pointer(edit input) catch _ { return none }
    parts.push(copy input.rest)
  }

  journal.blocks.reverse()
  parts.reverse()
  (journal, parts.flatten())
}
