// Caps, as a user sees them.

import compactfit { Heap, Layout, Limits, SizeClass, Usage }
import /src/heap { are_same }
import ../support/helpers { allocate, large, new_heap, pattern, small, start_move }

test "a cap refuses its own class while there's room, and leaves that room to the others" {
  var heap = new_heap(pages: 4)
  expect heap.cap_of(small) is none and heap.cap_of(large) is none
  heap.set_cap(small, 5)
  expect heap.cap_of(small) == 5 and heap.cap_of(large) is none
  expect heap.spare_pages() == 4 and heap.spare_objects() == 100
  expect heap.room(small) == 5 and heap.room(large) == 8

  expect allocate(edit heap, small, 5) succeeds
  before = copy heap
  expect allocate(edit heap, small) fails :at_cap
  expect heap.free_pages() == 2
  expect heap.allocate(0) fails :at_cap
  expect heap.allocate(33) fails :too_large
  expect are_same(heap, before)

  expect allocate(edit heap, large, 4) succeeds
  expect allocate(edit heap, large) fails :out_of_pages
}

test "a class that's over its new cap keeps its objects, and can allocate once enough are freed" {
  var heap = new_heap(pages: 4)
  handles = allocate(edit heap, small, 6)
  for number, handle in handles { heap.write(handle, 0, "small object no{number}") }
  heap.set_cap(small, 4)
  expect heap.usage(small) is Usage { objects: 6, pages: 2, .. } and heap.room(small) == 0
  for number, handle in handles { expect heap.bytes(handle) == "small object no{number}".bytes }

  for handle in handles[..2] { heap.free(handle) }
  expect allocate(edit heap, small) fails :at_cap
  heap.free(handles[2])
  expect allocate(edit heap, small) succeeds
  expect allocate(edit heap, small) fails :at_cap
}

test "a class is at its cap before the heap has too many objects" {
  var heap = new_heap(pages: 1, objects: 4)
  heap.set_cap(small, 4)
  _ = allocate(edit heap, small, 4)
  expect allocate(edit heap, small) fails :at_cap
  heap.set_cap(small, 5)
  expect allocate(edit heap, small) fails :too_many_objects
}

test "a cap can be zero, taken off, or more than any heap could hold" {
  var heap = new_heap(pages: 4)
  heap.set_cap(large, 0)
  expect allocate(edit heap, large) fails :at_cap
  expect heap.allocate(33) fails :too_large
  expect allocate(edit heap, small) succeeds

  heap.remove_cap(large)
  expect heap.cap_of(large) is none
  expect allocate(edit heap, large) succeeds

  huge = each(1 << 32, 1 << 56, Int.max_value())
  heap.set_cap(large, huge)
  expect heap.cap_of(large) == huge and heap.room(large) == 5
  expect allocate(edit heap, large, 5) succeeds
  expect allocate(edit heap, large) fails :out_of_pages
}

test "a cap that's set during a move leaves the move to finish" {
  var heap = new_heap(pages: 2)
  handles = start_move(edit heap, large)
  heap.set_cap(large, 2)
  expect allocate(edit heap, large) fails :at_cap
  expect allocate(edit heap, small) fails :pages_draining
  expect heap.pending_moves() == 1

  heap.step()
  expect allocate(edit heap, small) succeeds
  expect heap.bytes(handles[2]) == pattern(2, size: 32)
}

test "a class at its cap isn't told that steps would help" {
  var heap = new_heap(pages: 2)
  _ = start_move(edit heap, large)
  heap.set_cap(small, 0)
  expect allocate(edit heap, small) fails :at_cap
}

test "a class can fill a reserve that's above its cap, whichever was set first" {
  var heap = new_heap(pages: 4)
  is_cap_first = each(false, true)
  if is_cap_first { heap.set_cap(small, 3) }
  heap.set_reserve(small, 5)
  if not is_cap_first { heap.set_cap(small, 3) }
  expect heap.cap_of(small) == 3 and heap.reserve_of(small) == 5
  expect heap.spare_pages() == 2 and heap.spare_objects() == 95 and heap.room(small) == 5

  handles = allocate(edit heap, small, 5)
  expect allocate(edit heap, small) fails :at_cap

  // Without the reserve, the cap applies as it was set.
  heap.set_reserve(small, 0)
  for handle in handles[..2] { heap.free(handle) }
  expect allocate(edit heap, small) fails :at_cap
  heap.free(handles[2])
  expect allocate(edit heap, small) succeeds
}

test "a cap stays on until it's taken off, which can be done twice" {
  var heap = new_heap(pages: 4)
  heap.set_cap(small, 3)
  expect allocate(edit heap, small, 3) succeeds
  expect allocate(edit heap, small) fails :at_cap

  heap.remove_cap(small)
  before = copy heap
  heap.remove_cap(small)
  expect heap.cap_of(small) is none and are_same(heap, before)
  expect allocate(edit heap, small, 13) succeeds
  expect allocate(edit heap, small) fails :out_of_pages
}

test "taking a cap off leaves the class its reserve" {
  var heap = new_heap(pages: 4)
  is_cap_first = each(false, true)
  if is_cap_first { heap.set_cap(small, 0) }
  heap.set_reserve(small, 5)
  if not is_cap_first { heap.set_cap(small, 0) }
  expect allocate(edit heap, small, 5) succeeds
  expect allocate(edit heap, small) fails :at_cap

  heap.remove_cap(small)
  expect heap.reserve_of(small) == 5
  expect allocate(edit heap, small, 11) succeeds
  expect allocate(edit heap, small) fails :out_of_pages
}

test "taking a cap off during a move only gives its class room" {
  var heap = new_heap(pages: 4)
  handles = allocate(edit heap, large, 3)
  heap.write(handles[2], 0, "still here")
  heap.set_cap(large, 2)
  heap.free(handles[0])
  expect heap.pending_moves() == 1 and heap.spare_pages() == 2 and heap.spare_objects() == 98
  expect heap.room(large) == 0

  heap.remove_cap(large)
  expect heap.pending_moves() == 1 and heap.spare_pages() == 2 and heap.spare_objects() == 98
  expect heap.room(large) == 6
  expect heap.bytes(handles[2]).starts_with("still here")
}

test "a burst of messages stops at its cap, and leaves spare room for frames" {
  layout = Layout.new(4096, [SizeClass { size: 128 }, SizeClass { size: 2048 }])
  (messages, frames) = (0, 1)
  var heap = Heap.new(layout, Limits { pages: 248, objects: 1900, slice_size: 256 })
  heap.set_reserve(messages, 1000)
  heap.set_reserve(frames, 400)
  heap.set_cap(messages, 1200)

  expect allocate(edit heap, messages, 1200) succeeds
  expect allocate(edit heap, messages) fails :at_cap
  expect heap.spare_pages() == 10 and heap.spare_objects() == 300
  expect allocate(edit heap, frames, 420) succeeds
  expect allocate(edit heap, frames) fails :out_of_pages
}
