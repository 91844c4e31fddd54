// The catalog's changes, kept in a chain of stripes. Each block begins with a pointer to the one
// before it, so the label's checksum vouches for the whole chain, and so for every file.
import cursor
import ./array { Array, Pointer }
import ./catalog { decode_pointer, encode_pointer, pointer_size }
import ./layout { Geometry, RecordSize, Usage, allocation_unit }
import ./ledger { Ledger, is_in_bounds }

pub type Journal { pub readonly blocks: List<Pointer> = [], pub readonly usage: Usage = Usage {} }

pub fn Journal.new() -> Journal { Journal {} }

// The most sectors that appending this many bytes can take, which is when every hole is as small as
// it can be.
pub fn worst_case(geometry: Geometry, size: Size) -> Int {
  size.ceil_div(geometry.sector_size - pointer_size) * allocation_unit
}

// The caller makes sure that `worst_case` sectors are free.
pub fn Journal.append(
  edit self,
  edit array: Array,
  edit ledger: Ledger,
  record_size: RecordSize,
  bytes: [u8],
) {
  var block = List<u8>(), done = 0
  while done < bytes.size {
    decreases bytes.size - done

    slot = ledger.allocate(min(pointer_size + bytes.size - done, record_size))
      else panic("room is held back for the journal")
    size = slot.size - pointer_size
    block.clear()
    encode_pointer(edit block, @blocks.last())
    block.extend(bytes[done..done + size])
    @blocks.push(array.write(slot.start, block))
    @usage = @usage.plus(array.geometry.usage(slot.size))
    done += size
  }
}

// Returns the journal that ends at `head`, and all that was appended to it. Returns none if a block
// is lost.
pub fn load(edit array: Array, head: Pointer?) -> (Journal, List<u8>)? {
  geometry = array.geometry
  var journal = Journal {}, parts = List<List<u8>>(), next = head
  while next is some(pointer) {
    if not is_in_bounds(geometry, pointer) { return none }
    journal.blocks.push(pointer)
    journal.usage = journal.usage.plus(geometry.usage(pointer.size))

    // Only a chain that loops can be larger than the disks.
    if journal.usage.total() > geometry.capacity() * geometry.sector_size { return none }
    var block = List<u8>()
    if not array.read(pointer, :data_only, bytes => block.extend(bytes)) { return none }
    var input = cursor.new(block)
    next = decode_pointer(edit input) catch _ { return none }
    parts.push(copy input.rest)
  }

  journal.blocks.reverse()
  parts.reverse()
  (journal, parts.flatten())
}
