// The fields that labels, the journal's blocks and the catalog's entries are all saved with.
// Numbers are little-endian.
import cursor { Cursor }
import ./array { Pointer }
import ./layout { RecordSize }

pub const pointer_size = 20

// No record is empty, so a size of zero stands for none.
pub fn encode_pointer(edit out: List<u8>, pointer: Pointer?) {
  out.put_le64(u64(pointer?.start else 0))
  out.put_le32(u32(pointer?.size else 0))
  out.put_le64(pointer?.checksum else 0)
}

pub data Malformed {}

pub fn decode_size(edit input: Cursor) -> Size { Size.of(input.le64()) else fail Malformed {} }

pub fn decode_pointer(edit input: Cursor) -> Pointer? {
  start = decode_size(edit input)
  size = input.le32()
  checksum = input.le64()
  Pointer { start, size: try RecordSize.of(size), checksum }
}
