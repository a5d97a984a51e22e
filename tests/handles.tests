// Reading a handle from an object's bytes, as a user sees it.

import compactfit { Handle }
import ./reserves { new_heap }

test "a link is read from exactly its twelve bytes, and any others are refused" {
  var heap = new_heap(pages: 4)
  target = heap.allocate(4)
  holder = heap.allocate(16)
  heap.write(holder, 4, target.to_bytes())
  bytes = heap.bytes(holder)

  for part in [bytes, bytes[..11], bytes[3..], bytes[..0]] {
    expect Handle.from_bytes(part) fails :wrong_length
  }

  expect Handle.from_bytes(bytes[4..]) == target
}

test "only twelve zeros are a missing link" {
  expect Handle.from_bytes([u8(0); 12]) is none
  expect Handle.from_bytes(List.filled(each(11, 16), u8(0))) fails :wrong_length
}
