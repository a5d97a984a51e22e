// A page holds four objects of class 0, two of class 1 or one of class 2.
fn small_heap(pages: Capacity = 8, objects: Capacity = 100, tolerance: Tolerance = 1) -> Heap {
  classes = [16, 30, 64].map(size => SizeClass { size, tolerance })
  Heap.new(Layout.new(64, classes), Limits { pages, objects })
}

// Every byte depends on its position and on the object's number.
fn pattern(number: Int) -> List<u8> { List.filled_by(16, at => u8.wrap(number * 17 + at)) }

// Allocates objects of class 0, and writes each one's pattern to it.
fn populate(edit target: Heap, count: Size) -> List<Handle> {
  List.filled_by(count, number => {
    handle = target.allocate(16)
    target.write(handle, 0, pattern(number))
    handle
  })
}

test "an object has exactly the size that was asked for, and holds what's written" {
  var heap = small_heap()
  handle = heap.allocate(5)
  heap.write(handle, 0, "hello")
  heap.write(handle, 3, "p!")
  expect heap.bytes(handle) == "help!".bytes
  empty = heap.allocate(0)
  expect heap.bytes(empty).is_empty()
}

test "a write can't leave its object, even where its slot has room" {
  var heap = small_heap()
  handle = heap.allocate(5)
  heap.write(handle, 0, "hello")
  expect heap.write(
    handle,
    each(-1, 4, 6, Int.min_value(), Int.max_value()),
    "ab",
  ) fails :out_of_bounds
  expect heap.write(handle, 5, "") succeeds
  expect heap.bytes(handle) == "hello".bytes
}

test "a freed object's handle doesn't reach the one that takes its place" {
  var heap = small_heap(objects: 1)
  freed = heap.allocate(4)
  heap.free(freed)
  expect not heap.has(freed)

  successor = heap.allocate(4)
  expect heap.bytes(freed) fails :stale_handle
  expect heap.write(freed, 0, "x") fails :stale_handle
  expect heap.free(freed) fails :stale_handle
  expect heap.has(successor)
}

test "an allocation that's refused says why" {
  var heap = small_heap(pages: 1, objects: 2)
  expect heap.allocate(65) fails :too_large
  _ = heap.allocate(16)
  expect heap.allocate(17) fails :out_of_pages
  _ = heap.allocate(16)
  expect heap.allocate(16) fails :too_many_objects
}

test "a page that one class has emptied can go to another" {
  var heap = small_heap(pages: 2)
  handles = populate(edit heap, 5)
  expect heap.usage(0).pages == 2 and heap.usage(0).partial_pages == 1 and heap.free_pages() == 0

  heap.free(handles[4])
  large = heap.allocate(64)
  heap.write(large, 0, [u8(0); 64])
  for number in 0..4 { expect heap.bytes(handles[number]) == pattern(number) }
}

test "a hole that would make a second partly used page is filled from the first" {
  var heap = small_heap()
  handles = populate(edit heap, 5)
  heap.free(handles[0])
  expect heap.usage(0) is Usage { pages: 1, partial_pages: 0, moves_begun: 1, .. }
  for number in 1..5 { expect heap.bytes(handles[number]) == pattern(number) }
}

test "nothing moves until a class would exceed its tolerance" {
  var heap = small_heap(tolerance: 3)
  handles = populate(edit heap, 16)
  for number in [0, 4, 8, 9] { heap.free(handles[number]) }
  expect heap.usage(0) is Usage { partial_pages: 3, moves_begun: 0, .. }

  heap.free(handles[12])
  expect heap.usage(0) is Usage { partial_pages: 3, moves_begun: 1, .. }
}

test "a class can need every page of its budget" {
  var heap = small_heap(tolerance: 3)
  handles = populate(edit heap, 16)
  for number in 0..12 {
    if number % 4 > 0 { heap.free(handles[number]) }
  }

  expect heap.usage(0) is Usage { objects: 7, pages: 4, .. }
  expect heap.layout.max_pages(0, 7) == 4
}
