// What the tests share: a small heap, ways to fill it, and a way to see why a call was refused.

import compactfit { Capacity, Handle, Heap, Layout, Limits, SizeClass, SliceSize, Tolerance, Usage }

// With the usual sizes, a page holds four objects of the small class, or two of the large one.
pub const small = 0
pub const large = 1

const usual_sizes: [Int] = [16, 32]

// With these, there's also a class whose objects each take a whole page.
pub const three_sizes: [Int] = [16, 30, 64]

pub fn new_heap(
  pages: Capacity,
  objects: Capacity = 100,
  small_tolerance: Tolerance = 1,
  slice_size: SliceSize = 16,
  sizes: [Int] = usual_sizes,
) -> Heap {
  Heap.new(new_layout(small_tolerance, sizes), Limits { pages, objects, slice_size })
}

pub fn new_layout(small_tolerance: Tolerance, sizes: [Int] = usual_sizes) -> Layout {
  var classes = sizes.map(size => SizeClass { size })
  classes[small].tolerance = small_tolerance
  Layout.new(64, classes)
}

// Every byte depends on its position and on the object's number.
pub fn pattern(number: Int, size: Size = 16) -> List<u8> {
  List.filled_by(size, at => u8.wrap(number * 17 + at))
}

// Allocates objects of a class's full size, numbers them from zero, and writes each one's pattern.
pub fn allocate(edit heap: Heap, class: Size, count: Size = 1) -> List<Handle> {
  size = heap.layout.classes[class].size
  List.filled_by(count, number => {
    handle = heap.allocate(size)
    heap.write(handle, 0, pattern(number, size))
    handle
  })
}

// Allocates a page of objects and one more, and frees the first. That leaves the last one moving
// into the hole, with one slice copied, and its own page draining.
pub fn start_move(edit heap: Heap, class: Size) -> List<Handle> {
  handles = allocate(edit heap, class, heap.layout.objects_per_page(class) + 1)
  heap.free(handles[0])
  if heap.usage(class) is not Usage { pending_moves: 1, draining_pages: 1, .. } {
    panic("the last object should be moving")
  }

  handles
}

// Makes a call, and returns why it was refused, or none if it wasn't.
pub fn refusal<E>(call: fn() fails E) -> E? {
  call() catch error { return error }
  none
}
