// What a user holds in place of an object's address, and its form as bytes.

part of heap

// Refers to an object wherever it moves. Nothing ties it to one heap, so use it only with the heap
// that it came from. No two objects get the same index and serial number.
pub type Handle { index: u32, serial: Serial } where u64(serial) != 0

pub Handle is Equal

// A handle's bytes can be written into an object, to link it to another.
pub fn Handle.to_bytes(self) -> [u8; 12] {
  claim never panics
  claim Handle.from_bytes(result) == self

  var bytes = [u8(0); 12]
  bytes.store_le32(0, @index)
  bytes.store_le64(4, u64(@serial))
  bytes
}

// Returns none for twelve zeros, which can stand for a missing link. Any other length fails, so
// that it can't be taken for one.
pub fn Handle.from_bytes(bytes: [u8]) -> Handle? fails HandleError {
  claim never panics
  claim fails == (bytes.size != 12)

  if bytes.size != 12 { fail :wrong_length }
  serial = bytes.load_le64(4)
  if serial == 0 { none } else { Handle { index: bytes.load_le32(0), serial: Serial(serial) } }
}
