// Times the same calls in a tiny heap and in heaps that are thousands of times larger in one way or
// another. A call whose work grew with any of those would take around a thousand times as long.

import compactfit { Handle, Heap, Layout, Limits, SizeClass }

// Cache misses alone make a large heap up to ten times as slow.
const max_slowdown = 100

const slice_size = 16
const batch_size = 64

// `backlog` objects are freed at the start, which leaves that many holes or pending moves. The
// objects are all in the last class, and each of the `idle_classes` before it has a reserve and a
// cap of one.
type Shape {
  name: Str,
  size: Size,
  per_page: Size,
  pages: Size,
  tolerance: Size = 1,
  backlog: Size = 0,
  idle_classes: Size = 0,
}

const tiny = Shape { name: "a tiny heap", size: 32, per_page: 8, pages: 64 }

const large: [Shape] = [
  Shape { name: "many pages", size: 16, per_page: 8, pages: 100_000 },
  Shape { name: "many slots in a page", size: 16, per_page: 200_000, pages: 4 },
  Shape {
    name: "many partly used pages",
    size: 16,
    per_page: 8,
    pages: 100_000,
    tolerance: 50_000,
    backlog: 50_000,
  },
  Shape { name: "many pending moves", size: 32, per_page: 8, pages: 100_000, backlog: 50_000 },
  Shape { name: "large objects", size: 500_000, per_page: 4, pages: 64 },
  Shape {
    name: "many reserves and caps",
    size: 8_004,
    per_page: 2,
    pages: 256,
    idle_classes: 8_000,
  },
]

// The objects are kept oldest first.
type Load { heap: Heap, class: Size, size: Size, handles: Deque<Handle> }

fn Load.new(shape: Shape) -> Load {
  idle = shape.idle_classes
  var classes = List.filled_by(idle, class => SizeClass { size: class + 4 })
  classes.push(SizeClass { size: shape.size, tolerance: shape.tolerance })
  objects = shape.pages * shape.per_page
  limits = Limits { pages: shape.pages + idle, objects: objects + idle, slice_size }
  var heap = Heap.new(Layout.new(shape.size * shape.per_page, classes), limits)
  for class in 0..idle {
    heap.set_reserve(class, 1)
    heap.set_cap(class, 1)
  }

  var handles = Deque<Handle>()
  all = List.filled_by(objects, _ => heap.allocate(shape.size))

  // Objects that are freed in turn come from different pages, so that most frees move another.
  for slot in 0..shape.per_page {
    for page in 0..shape.pages { handles.push_back(all[page * shape.per_page + slot]) }
  }

  for _ in 0..shape.backlog {
    heap.free(handles.pop_front() else panic("the backlog is too large"))
  }

  Load { heap, class: idle, size: shape.size, handles }
}

fn Load.time_batch(edit self) -> Duration {
  start = Clock.monotonic()
  for _ in 0..16 {
    for turn in 0..batch_size {
      @heap.free(@handles.pop_front() else panic("a heap has more objects than a batch"))
      if turn % 2 == 0 { @heap.step() }
    }

    for turn in 0..batch_size {
      other = @handles[turn]
      @heap.write(other, 0, "data")
      if not @heap.bytes(other).starts_with("data") { panic("a write was lost") }
      @handles.push_back(@heap.allocate(@size))
    }
  }

  Clock.monotonic() - start
}

fn Load.time_reserves(edit self) -> Duration {
  start = Clock.monotonic()
  for _ in 0..16 * batch_size {
    @reserve_all_room()
    @heap.set_reserve(@class, 0)
  }

  Clock.monotonic() - start
}

fn Load.reserve_all_room(edit self) {
  @heap.set_reserve(@class, @handles.size + @heap.room(@class))
  if @heap.spare_objects() + @heap.spare_pages() > 0 { panic("some room wasn't reserved") }
  @heap.set_reserve(@class, @heap.reserve_of(@class) + 1) catch :too_many_objects { return }
  panic("a reserve was granted without room")
}

fn Load.time_caps(edit self) -> Duration {
  start = Clock.monotonic()
  for _ in 0..16 * batch_size {
    @allocate_over_cap()
    @heap.remove_cap(@class)
  }

  Clock.monotonic() - start
}

fn Load.allocate_over_cap(edit self) {
  @heap.set_cap(@class, 0)
  if @heap.cap_of(@class) != 0 or @heap.room(@class) > 0 { panic("the cap wasn't set") }
  _ = @heap.allocate(@size) catch :at_cap { return }
  panic("a class went past its cap")
}

// Other programs can only slow a batch down, so each heap is judged by its fastest.
fn compare<E>(name: Str, edit load: Load, time: fn(edit Load) -> Duration fails E) {
  var tiny_load = Load.new(tiny), usual = 1h, best = 1h
  for _ in 0..20 {
    usual = min(usual, time(edit tiny_load))
    best = min(best, time(edit load))
  }

  Console.print("{name}: {best}, against {usual} for {tiny.name}")
  if best > usual * max_slowdown { panic("the work of a call grows with {name}") }
}

fn main() {
  for shape in large {
    var load = Load.new(shape)
    compare(shape.name, edit load, timed => timed.time_batch())
    compare("{shape.name}, when reserving", edit load, timed => timed.time_reserves())
    compare("{shape.name}, when capping", edit load, timed => timed.time_caps())
    if load.heap.usage(load.class).moves_begun == 0 { panic("no object moved") }
  }
}
