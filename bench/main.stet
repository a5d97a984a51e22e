// Times a steady turnover of objects, in heaps from a thousand objects to millions.

import compactfit { Handle, Heap, Layout, Limits, SizeClass }
import random

const slice_size = 256
const batch_size = 200
const batches = 10_000

fn measure(class: SizeClass, objects: Size) {
  layout = Layout.new(16_384, [class])
  var heap = Heap.new(layout, Limits { pages: layout.page_budget([objects]), objects, slice_size })
  var handles = List.filled_by(objects, _ => heap.allocate(class.size)), rng = random.new(1)
  var freeing = 0s, stepping = 0s, allocating = 0s, steps = 0

  for _ in 0..batches {
    for at in 0..batch_size { handles.swap(at, at + rng.below(objects - at)) }

    start = Clock.monotonic()
    for handle in handles[..batch_size] { heap.free(handle) }
    freed = Clock.monotonic()
    while heap.pending_moves() > 0 {
      heap.step()
      steps += 1
    }

    settled = Clock.monotonic()
    for edit handle in handles[..batch_size] { handle = heap.allocate(class.size) }
    allocating += Clock.monotonic() - settled
    stepping += settled - freed
    freeing += freed - start
  }

  calls = batches * batch_size
  print_row([
    "{objects}",
    "{class.size}",
    "{class.tolerance}",
    "{heap.usage(0).moves_begun * 100 / calls}%",
    mean(allocating, calls),
    mean(freeing, calls),
    mean(stepping, steps),
  ])
}

fn mean(total: Duration, calls: Int) -> Text {
  if calls == 0 { "-" } else { "{total.micros() * 1000 / calls} ns" }
}

fn print_row(cells: [Text]) {
  Console.print(cells.map(cell => cell.pad_start(11)).join(""))
}

fn main() {
  print_row(["objects", "size", "tolerance", "moved", "allocate", "free", "step"])
  for objects in [1_000, 100_000, 4_000_000] {
    for tolerance in [1, 64] { measure(SizeClass { size: 64, tolerance }, objects) }
  }

  for objects in [1_000, 100_000] { measure(SizeClass { size: 4096 }, objects) }
}
