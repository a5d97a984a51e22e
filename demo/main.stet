// A controller that keeps small alarms and large traces, and drops them in no particular order. It
// sizes its heap from counts of objects alone, and gives the heap a few steps in each tick.

import compactfit { Handle, Heap, Layout, Limits, SizeClass }
import random

const max_alarms = 500
const max_traces = 40
const alarm_size = 32
const trace_size = 1024
const slice_size = 256

// A free copies a move's first slice, so this is enough to finish one trace's move.
const steps_per_tick = trace_size / slice_size - 1

fn keep(edit heap: Heap, edit handles: List<Handle>, bytes: [u8]) {
  handle = heap.allocate(bytes.size)
  heap.write(handle, 0, bytes)
  handles.push(handle)
}

fn drop_any(edit heap: Heap, edit handles: List<Handle>, edit rng: random.Rng) {
  heap.free(handles.swap_remove(rng.below(handles.size)))
}

fn report(title: Str, heap: Heap) {
  Console.print("{title}: {heap.free_pages().with_noun("free page", "free pages")}")
  for class, name in ["alarms", "traces"] {
    usage = heap.usage(class)
    budget = heap.layout.max_pages(class, usage.objects)
    Console.print("  {usage.objects} {name} in {usage.pages} pages (at most {budget})")
  }
}

fn main() {
  layout = Layout.new(4096, [
    SizeClass { size: alarm_size, tolerance: 2 },
    SizeClass { size: trace_size, tolerance: 1 },
  ])

  pages = layout.page_budget([max_alarms, max_traces])
  var heap = Heap.new(layout, Limits { pages, objects: max_alarms + max_traces, slice_size })
  var alarms = List<Handle>(), traces = List<Handle>(), rng = random.new(1)

  for valve in 0..max_alarms { keep(edit heap, edit alarms, "valve {valve} is stuck") }
  for _ in 0..max_traces { keep(edit heap, edit traces, rng.bytes(trace_size)) }
  report("At the peak", heap)

  for _ in 0..30 {
    for _ in 0..14 { drop_any(edit heap, edit alarms, edit rng) }
    drop_any(edit heap, edit traces, edit rng)
    for _ in 0..steps_per_tick { heap.step() }
  }

  report("30 ticks later", heap)
  Console.print("Still open: {heap.bytes(alarms[0]).utf8_lossy()}")
}
