// Swings a large heap between small and large objects, with exactly the pages that its counts of
// objects are said to need. An allocation that's refused fails this script.

import compactfit { Handle, Heap, Layout, Limits, SizeClass }
import random

const mixes: [[Size; 3]; 2] = [[300_000, 5_000, 10], [1_000, 20_000, 1_500]]

// Each object has its own handle at both ends, which a bad move or an overlap would spoil.
fn allocate_marked(edit heap: Heap, size: Size) -> Handle {
  handle = heap.allocate(size)
  heap.write(handle, 0, handle.to_bytes())
  heap.write(handle, size - 12, handle.to_bytes())
  handle
}

fn free_marked(edit heap: Heap, handle: Handle) {
  bytes = heap.bytes(handle)
  mark = handle.to_bytes()
  if not (bytes.starts_with(mark) and bytes.ends_with(mark)) { panic("an object was damaged") }
  heap.free(handle)
}

fn main() {
  layout = Layout.new(65_536, [
    SizeClass { size: 24 },
    SizeClass { size: 300, tolerance: 5 },
    SizeClass { size: 5_000 },
  ])

  pages = max(layout.page_budget(mixes[0]), layout.page_budget(mixes[1]))
  var heap = Heap.new(layout, Limits { pages, objects: mixes[0].sum(), slice_size: 128 })
  var live = List.filled(3, List<Handle>()), rng = random.new(1)

  for round in 0..8 {
    counts = mixes[round % 2]
    for class, edit handles in live {
      while handles.size > counts[class] {
        free_marked(edit heap, handles.swap_remove(rng.below(handles.size)))
      }
    }

    while heap.pending_moves() > 0 { heap.step() }
    for class, edit handles in live {
      while handles.size < counts[class] {
        handles.push(allocate_marked(edit heap, layout.classes[class].size))
      }

      if heap.usage(class).pages > layout.max_pages(class, counts[class]) {
        panic("a class is over its budget")
      }
    }
  }

  for handles in live {
    for handle in handles { free_marked(edit heap, handle) }
  }

  if heap.free_pages() != pages { panic("a page was lost") }
}
