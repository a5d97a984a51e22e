// Allocating, writing and freeing objects, as a user sees it.

import compactfit { Heap, Usage }
import /src/heap { are_same }
import ../support/helpers { allocate, new_heap, pattern, small, three_sizes }

test "an object has exactly the size that was asked for, and holds what's written" {
  var heap = new_heap(pages: 8)
  handle = heap.allocate(5)
  heap.write(handle, 0, "hello")
  heap.write(handle, 3, "p!")
  expect heap.bytes(handle) == "help!".bytes
  empty = heap.allocate(0)
  expect heap.bytes(empty).is_empty()
}

type Controller { heap: Heap }

test "a heap can be returned from a function, kept in a record and used there" {
  var heap = new_heap(pages: 4)
  var controller = Controller { heap }
  handle = controller.heap.allocate(4)
  controller.heap.write(handle, 0, "mine")
  expect controller.heap.bytes(handle) == "mine".bytes
}

test "a write can't leave its object, even where its slot has room" {
  var heap = new_heap(pages: 8)
  handle = heap.allocate(5)
  heap.write(handle, 0, "hello")
  expect heap.write(
    handle,
    each(-1, 4, 6, Int.min_value(), Int.max_value()),
    "ab",
  ) fails :out_of_bounds
  expect heap.write(handle, 5, "") succeeds
  expect heap.bytes(handle) == "hello".bytes
}

test "a freed object's handle doesn't reach the one that takes its place" {
  var heap = new_heap(pages: 8, objects: 1)
  freed = heap.allocate(4)
  heap.free(freed)
  expect not heap.has(freed)

  successor = heap.allocate(4)
  expect heap.bytes(freed) fails :stale_handle
  expect heap.write(freed, 0, "x") fails :stale_handle
  expect heap.free(freed) fails :stale_handle
  expect heap.has(successor)
}

test "an allocation that's refused says why" {
  var heap = new_heap(pages: 1, objects: 2, sizes: three_sizes)
  expect heap.allocate(65) fails :too_large
  _ = heap.allocate(16)
  expect heap.allocate(17) fails :out_of_pages
  _ = heap.allocate(16)
  expect heap.allocate(16) fails :too_many_objects
}

test "a page that one class has emptied can go to another" {
  var heap = new_heap(pages: 2, sizes: three_sizes)
  handles = allocate(edit heap, small, 5)
  expect heap.usage(small).pages == 2
    and heap.usage(small).partial_pages == 1
    and heap.free_pages() == 0

  heap.free(handles[4])
  large = heap.allocate(64)
  heap.write(large, 0, [u8(0); 64])
  for number in 0..4 { expect heap.bytes(handles[number]) == pattern(number) }
}

test "a class can need every page of its budget" {
  var heap = new_heap(pages: 8, small_tolerance: 3)
  handles = allocate(edit heap, small, 16)
  for number in 0..12 {
    if number % 4 > 0 { heap.free(handles[number]) }
  }

  expect heap.usage(small) is Usage { objects: 7, pages: 4, .. }
  expect heap.layout.max_pages(small, 7) == 4
}

test "a heap with no pages has nothing to step, and no room" {
  var heap = new_heap(pages: 0)
  before = copy heap
  heap.step()
  expect are_same(heap, before) and heap.room(small) == 0
  expect heap.allocate(1) fails :out_of_pages
  expect heap.set_reserve(small, 1) fails :out_of_pages
  expect heap.set_reserve(small, 0) succeeds
}

test "a heap with no pages and no objects gives the first reason that fits" {
  var heap = new_heap(pages: 0, objects: 0)
  expect heap.allocate(1) fails :too_many_objects
  expect heap.set_reserve(small, 1) fails :too_many_objects
  expect heap.allocate(33) fails :too_large
}

test "an object of no bytes takes a slot, and moves like any other" {
  var heap = new_heap(pages: 4)
  handles = List.filled_by(5, _ => heap.allocate(0))
  expect heap.usage(small) is Usage { objects: 5, pages: 2, .. }
  expect heap.write(handles[4], 0, "") succeeds
  expect heap.write(handles[4], 0, "x") fails :out_of_bounds

  heap.free(handles[0])
  expect heap.usage(small) is Usage { pages: 1, pending_moves: 0, moves_begun: 1, .. }
  expect heap.has(handles[4]) and heap.bytes(handles[4]).is_empty()
}
