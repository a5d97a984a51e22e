// Times the same calls in a tiny heap and in heaps that are thousands of times larger in one way or
// another. A call whose work grew with any of those would take around a thousand times as long.

import compactfit { Handle, Heap, Layout, Limits, SizeClass }

// Cache misses alone make a large heap up to ten times as slow.
const max_slowdown = 100

const slice_size = 16
const batch_size = 64

// `backlog` objects are freed at the start, which leaves that many holes or pending moves.
type Shape {
  name: Str,
  size: Size,
  per_page: Size,
  pages: Size,
  tolerance: Size = 1,
  backlog: Size = 0,
}

const tiny = Shape { name: "a tiny heap", size: 32, per_page: 8, pages: 64 }

const large: [Shape] = [
  Shape { name: "many pages", size: 16, per_page: 8, pages: 100_000 },
  Shape { name: "many slots in a page", size: 16, per_page: 200_000, pages: 4 },
  Shape {
    name: "many partly used pages",
    size: 16,
    per_page: 8,
    pages: 100_000,
    tolerance: 50_000,
    backlog: 50_000,
  },
  Shape { name: "many pending moves", size: 32, per_page: 8, pages: 100_000, backlog: 50_000 },
  Shape { name: "large objects", size: 500_000, per_page: 4, pages: 64 },
]

// The objects are kept oldest first.
type Load { heap: Heap, size: Size, handles: Deque<Handle> }

fn Load.new(shape: Shape) -> Load {
  class = SizeClass { size: shape.size, tolerance: shape.tolerance }
  objects = shape.pages * shape.per_page
  limits = Limits { pages: shape.pages, objects, slice_size }
  var heap = Heap.new(Layout.new(shape.size * shape.per_page, [class]), limits)
  var handles = Deque<Handle>()
  all = List.filled_by(objects, _ => heap.allocate(shape.size))

  // Objects that are freed in turn come from different pages, so that most frees move another.
  for slot in 0..shape.per_page {
    for page in 0..shape.pages { handles.push_back(all[page * shape.per_page + slot]) }
  }

  for _ in 0..shape.backlog {
    heap.free(handles.pop_front() else panic("the backlog is too large"))
  }

  Load { heap, size: shape.size, handles }
}

fn Load.time_batch(edit self) -> Duration {
  start = Clock.monotonic()
  for _ in 0..16 {
    for turn in 0..batch_size {
      @heap.free(@handles.pop_front() else panic("a heap has more objects than a batch"))
      if turn % 2 == 0 { @heap.step() }
    }

    for turn in 0..batch_size {
      other = @handles[turn]
      @heap.write(other, 0, "data")
      if not @heap.bytes(other).starts_with("data") { panic("a write was lost") }
      @handles.push_back(@heap.allocate(@size))
    }
  }

  Clock.monotonic() - start
}

// Other programs can only slow a batch down, so each heap is judged by its fastest.
fn main() {
  for shape in large {
    var small_load = Load.new(tiny), large_load = Load.new(shape), usual = 1h, best = 1h
    for _ in 0..20 {
      usual = min(usual, small_load.time_batch())
      best = min(best, large_load.time_batch())
    }

    Console.print("{shape.name}: {best}, against {usual} for {tiny.name}")
    if large_load.heap.usage(0).moves_begun == 0 { panic("no object moved") }
    if best > usual * max_slowdown { panic("the work of a call grows with {shape.name}") }
  }
}
