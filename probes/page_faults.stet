// Draws a heap from the seed that it's given, and fails if its calls take a page fault. Each one is
// a stall while the system maps memory that should have been touched at startup.
// test/page_faults.sh runs it.

import compactfit { Handle, Heap, Layout, Limits, SizeClass }
import io
import random

const bytes_of_pages = 3_000_000

type Shape { page_size: Size, classes: List<SizeClass>, slice_size: Size }

// Seed zero gets this one.
const one_odd_class = Shape {
  page_size: 1_000_001,
  classes: [SizeClass { size: 1_000_001 }],
  slice_size: 256,
}

// Each order of magnitude is as likely, so that any of a heap's lists can be its largest.
fn any_shape(edit rng: random.Rng) -> Shape {
  var sizes: List<Int> = [4 + rng.below(4 << rng.below(18))]
  for _ in 0..rng.below(4) {
    sizes.push(sizes[sizes.size - 1] + 1 + rng.below(1 << rng.below(19)))
  }

  Shape {
    page_size: sizes[sizes.size - 1] * (1 + rng.below(4)),
    classes: sizes.map(size => SizeClass { size, tolerance: 1 + rng.below(3) }),
    slice_size: 1 << rng.below(12),
  }
}

// The count of minor faults is the eighth field after the program's name.
fn faults_so_far() -> Int {
  fields = io.read("/proc/self/stat").cut_last(')').1 else panic("the name is in parentheses")
  fields.words().get(7)?.to_int() else panic("the count of faults is a number")
}

fn faults_in<E>(work: fn() fails E) -> Int {
  _ = faults_so_far()  // Reading the count may take a fault of its own the first time.
  before = faults_so_far()
  work()
  faults_so_far() - before
}

// Asks for sizes from all over the layout, and then fills and empties the heap with each class.
fn use_all_of(edit heap: Heap, edit handles: [Handle?]) {
  classes = heap.layout.classes.size
  largest = heap.layout.classes[classes - 1].size
  for size in 0..largest by 256 { heap.free(heap.allocate(size)) }

  for class in 0..classes {
    size = heap.layout.classes[class].size
    count = (heap.free_pages() - 1) * heap.layout.objects_per_page(class)
    heap.set_reserve(class, count)
    heap.set_cap(class, count)
    for edit handle in handles[..count] {
      // A page is left over for this, so that every record gets to hold the largest object too.
      heap.free(heap.allocate(largest))
      fresh = heap.allocate(size)
      for offset in 0..size by 1024 { heap.write(fresh, offset, "x") }
      handle = fresh
    }

    // Every other object goes first, which leaves as many moves pending as it can.
    for first in 0..2 {
      for at in first..count by 2 {
        handle = handles[at] else panic("each of these was allocated")
        if not heap.bytes(handle).starts_with("x") { panic("a write was lost") }
        heap.free(handle)
      }

      while heap.pending_moves() > 0 { heap.step() }
    }

    heap.set_reserve(class, 0)
    heap.remove_cap(class)
  }
}

fn Shape.new_heap(self) -> Heap {
  layout = Layout.new(@page_size, @classes)
  pages = bytes_of_pages / @page_size + 1
  objects = pages * layout.objects_per_page(0)
  Heap.new(layout, Limits { pages, objects, slice_size: @slice_size })
}

fn main() -> u8 {
  seed = Env.args().first()?.to_int() else panic("the argument is a seed")
  var rng = random.new(seed)
  shape = if seed == 0 { one_odd_class } else { any_shape(edit rng) }

  // The program's own code and stack take faults when they're first used, so the first heap is only
  // a rehearsal. It isn't dropped, which would leave touched memory for the second.
  var heaps = List.filled_by(2, _ => shape.new_heap()), faults = 0
  var handles = List.filled(bytes_of_pages / 4, Handle.from_bytes([u8(1); 12]))
  for edit heap in heaps {
    faults = faults_in(() => use_all_of(edit heap, edit handles))
  }

  if faults == 0 { return 0 }
  Console.print(
    "seed {seed}: {faults} faults with classes of {shape.classes.map(each => each.size)}"
  )
  1
}
