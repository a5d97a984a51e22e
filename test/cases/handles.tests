// Storing a handle in an object as a link, and reading it back, as a user sees it.

import compactfit { Handle }
import ../support/helpers { allocate, large, new_heap, pattern, small, start_move }

test "a link is read from exactly its twelve bytes, and any others are refused" {
  var heap = new_heap(pages: 4)
  target = heap.allocate(4)
  holder = heap.allocate(16)
  heap.write(holder, 4, target.to_bytes())
  bytes = heap.bytes(holder)

  for part in [bytes, bytes[..11], bytes[3..], bytes[..0]] {
    expect Handle.from_bytes(part) fails :wrong_length
  }

  expect Handle.from_bytes(bytes[4..]) == target
}

test "only twelve zeros are a missing link" {
  expect Handle.from_bytes([u8(0); 12]) is none
  expect Handle.from_bytes(List.filled(each(11, 16), u8(0))) fails :wrong_length
}

// The zeros at the end take every case past twelve bytes, and often make those a missing link.
test "any bytes read as a handle, a missing link or the error" (start: List<u8>) {
  bytes = start + List.filled(13, u8(0))
  for size in 0..=bytes.size {
    part = bytes[..size]
    if size != 12 {
      expect Handle.from_bytes(part) fails :wrong_length
    } else if part[4..].all(byte => byte == 0) {
      expect Handle.from_bytes(part) is none
    } else {
      expect Handle.from_bytes(part) is some(handle) and handle.to_bytes()[..] == part
    }
  }
}

test "a link that's stored in an object survives the move of what it points to" {
  var heap = new_heap(pages: 8)
  handles = allocate(edit heap, small, 5)
  heap.write(handles[1], 0, handles[4].to_bytes())
  heap.free(handles[0])
  expect Handle.from_bytes(heap.bytes(handles[1])[..12]) is some(link)
    and heap.bytes(link) == pattern(4)
  expect Handle.from_bytes([u8(0); 12]) is none
}

test "a link can be written across the edge of a move, and goes stale with its target" {
  var heap = new_heap(pages: 4)
  target = heap.allocate(4)
  holder = start_move(edit heap, large)[2]
  heap.write(holder, 10, target.to_bytes())
  expect Handle.from_bytes(heap.bytes(holder)[10..22]) == target
  heap.step()
  expect heap.pending_moves() == 0
  expect Handle.from_bytes(heap.bytes(holder)[10..22]) == target

  heap.free(target)
  successor = heap.allocate(4)
  heap.write(successor, 0, "next")
  link = Handle.from_bytes(heap.bytes(holder)[10..22]) else panic("a stale link isn't missing")
  expect not heap.has(link)
  expect heap.write(link, each(0, 99), "x") fails :stale_handle
  expect heap.bytes(successor) == "next".bytes
}

test "made-up handles reach nothing in a heap whose objects were all freed" (bytes: [u8; 12]) {
  var heap = new_heap(pages: 8)
  for handle in allocate(edit heap, small, 5) { heap.free(handle) }
  if Handle.from_bytes(bytes) is some(forged) { expect heap.free(forged) fails :stale_handle }
}
