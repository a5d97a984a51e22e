// Reserves, as a user sees them.

import compactfit { Heap, Layout, Limits, SizeClass, Tolerance, Usage }
import random
import /src/heap { are_same }
import ../support/helpers { allocate, large, new_heap, new_layout, pattern, small, start_move }

test "a reserve keeps pages from other classes, and isn't a cap" {
  var heap = new_heap(pages: 4)
  heap.set_reserve(large, 3)
  expect heap.reserve_of(large) == 3 and heap.reserve_of(small) == 0
  expect heap.free_pages() == 4 and heap.spare_pages() == 2 and heap.spare_objects() == 97
  expect heap.room(small) == 8 and heap.room(large) == 8

  expect allocate(edit heap, small, 8) succeeds
  expect allocate(edit heap, small) fails :out_of_pages
  expect heap.free_pages() == 2 and heap.spare_pages() == 0
  expect allocate(edit heap, large, 4) succeeds
  expect allocate(edit heap, large) fails :out_of_pages
}

test "a reserve keeps objects from other classes, and gets back what its class frees" {
  var heap = new_heap(pages: 4, objects: 5)
  heap.set_reserve(large, 3)
  expect allocate(edit heap, small, 2) succeeds
  expect allocate(edit heap, small) fails :too_many_objects

  handles = allocate(edit heap, large, 3)
  heap.free(handles[2])
  expect allocate(edit heap, small) fails :too_many_objects
  expect allocate(edit heap, large) succeeds
}

test "a reserve that's refused says why, and changes nothing" {
  var heap = new_heap(pages: 4)
  _ = allocate(edit heap, small, 9)
  before = copy heap
  expect heap.set_reserve(large, each(3, 91)) fails :out_of_pages
  expect heap.reserve_of(large) == 0
  expect heap.set_reserve(
    large,
    each(92, 1 << 32, 1 << 56, Int.max_value()),
  ) fails :too_many_objects
  expect heap.reserve_of(large) == 0 and are_same(heap, before)
}

test "lowering a reserve gives its room back" {
  var heap = new_heap(pages: 4)
  _ = allocate(edit heap, small, 9)
  heap.set_reserve(large, 2)
  expect heap.spare_pages() == 0 and heap.room(small) == 3
  heap.set_reserve(large, 0)
  expect heap.spare_pages() == 1 and heap.room(small) == 7
}

test "a call is told when steps would let it succeed" {
  var heap = new_heap(pages: 2)
  heap.set_reserve(large, 2)
  _ = start_move(edit heap, large)
  expect allocate(edit heap, small) fails :pages_draining
  expect heap.set_reserve(small, 1) fails :pages_draining
  expect heap.set_reserve(small, 5) fails :out_of_pages

  heap.step()
  expect heap.spare_pages() == 1
  expect heap.set_reserve(small, 1) succeeds
  expect allocate(edit heap, small) succeeds
}

test "a draining page that will go back to a reserve is no use to another class" {
  var heap = new_heap(pages: 2)
  heap.set_reserve(large, 3)
  _ = start_move(edit heap, large)
  expect allocate(edit heap, small) fails :out_of_pages
  heap.step()
  expect allocate(edit heap, small) fails :out_of_pages
  expect heap.free_pages() == 1 and heap.spare_pages() == 0
}

test "a class can use its reserve with or without a step" {
  var heap = new_heap(pages: 2)
  heap.set_reserve(large, 3)
  handles = start_move(edit heap, large)
  if each(false, true) { heap.step() }
  expect heap.room(large) == 2
  expect allocate(edit heap, large) succeeds
  expect heap.bytes(handles[2]) == pattern(2, size: 32)
}

test "a reserve that's set during a move decides where the draining page will go" {
  var heap = new_heap(pages: 2)
  _ = start_move(edit heap, large)
  usage = heap.usage(large)
  expect heap.set_reserve(large, 5) fails :out_of_pages  // Its own draining page counts only once.
  heap.set_reserve(large, 4)
  expect allocate(edit heap, small) fails :out_of_pages
  heap.set_reserve(large, 1)
  expect allocate(edit heap, small) fails :pages_draining
  expect heap.usage(large) == usage
}

test "a class ties up its partly used pages, and no reserve makes it give them up" {
  var heap = new_heap(pages: 4, small_tolerance: 3)
  heap.set_reserve(small, 4)
  for number, handle in allocate(edit heap, small, 12) {
    if number % 4 > 0 { heap.free(handle) }
  }

  expect heap.usage(small).pages == 3 and heap.spare_pages() == 1 and heap.spare_objects() == 96
  expect heap.set_reserve(large, 3) fails :out_of_pages
  expect heap.usage(small) is Usage { pages: 3, moves_begun: 0, .. }
  expect heap.set_reserve(large, 2) succeeds
  expect heap.room(small) == 9
}

test "the pages that a layout gives for some reserves hold them in any order" (seed: u32) {
  layout = new_layout(small_tolerance: 3)
  expect layout.pages_to_reserve([8, 3]) == 4 and layout.page_budget([8, 3]) == 6

  var heap = new_heap(pages: 4, objects: 11, small_tolerance: 3)
  heap.set_reserve(small, 8)
  heap.set_reserve(large, 3)
  expect heap.spare_pages() == 0 and heap.spare_objects() == 0

  var order = List.filled(8, small) + List.filled(3, large), rng = random.new(seed)
  rng.shuffle(edit order)
  for class in order { expect allocate(edit heap, class) succeeds }
}

test "no fewer pages can grant those reserves" (
  smalls: u8,
  larges: u8,
  small_tolerance: Tolerance,
) {
  fewest = new_layout(small_tolerance).pages_to_reserve([smalls, larges])
  pages = each(max(fewest - 1, 0), fewest)
  var heap = new_heap(pages, objects: 510, small_tolerance: small_tolerance)
  are_granted = {
    heap.set_reserve(small, smalls)
    heap.set_reserve(large, larges)
    true
  } catch :out_of_pages {
    false
  }

  expect are_granted == (pages == fewest)
}

test "a burst of log messages can't take the room that's reserved for frames" {
  layout = Layout.new(16_384, [32, 128, 512, 2048, 8192].map(size => SizeClass { size }))
  (messages, frames) = (1, 4)
  counts: [Size; 5] = [100_000, 40_000, 8_000, 2_000, 400]
  limits = Limits { pages: layout.page_budget(counts), objects: counts.sum(), slice_size: 256 }
  var heap = Heap.new(layout, limits)
  heap.set_reserve(frames, 400)
  _ = allocate(edit heap, frames, 200)

  expect allocate(edit heap, messages, limits.objects) fails :out_of_pages
  expect allocate(edit heap, frames, 200) succeeds
}
