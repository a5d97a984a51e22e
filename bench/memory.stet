// Makes the heap with the number that it's given, and fails if the program's peak of memory isn't
// what the README's figures give. slow/memory.sh runs it.

import compactfit { Heap, Layout, Limits, SizeClass }
import io

// The README leaves out what the program itself takes, and that the system may round each large
// list up to 2 MiB.
const allowance = 6 << 20

// The classes' sizes are the first multiples of `step`, and the largest is the size of a page.
data Shape {
  classes: Size,
  step: Size,
  limits: Limits = Limits { pages: 1, objects: 1, slice_size: 256 },
  uses_own_layout: Bool = false,
}

const examples: [Shape] = [
  Shape { classes: 1, step: 100_000_001 },
  Shape { classes: 1, step: 100_000_001, uses_own_layout: true },
  Shape { classes: 1_000_000, step: 4 },
]

fn Shape.page_size(self) -> Int { @classes * @step }

// The least and the most that "How much memory it takes" gives.
fn Shape.figures(self) -> (Int, Int) {
  Limits { pages, objects, slice_size } = @limits
  largest = @page_size()
  table = 4 * (largest >> u64(@step).trailing_zeros())
  per_object = 24 + if largest >= 65_534 { 4 } else { 0 }
  least = pages * (@page_size() + 44) + objects * per_object + table
  (least, least + if largest > slice_size { 48 * objects } else { 0 })
}

fn Shape.run(self) {
  classes = List.filled_by(@classes, class => SizeClass { size: (class + 1) * @step })
  layout = Layout.new(@page_size(), classes)
  if @uses_own_layout {
    var heap = Heap.new(layout, @limits)
    _ = heap.allocate(1)
    if layout.class_of(1) != 0 { panic("the smallest class holds a byte") }
  } else {
    var heap = Heap.new(layout, @limits)
    _ = heap.allocate(1)
    if heap.layout.class_of(1) != 0 { panic("the smallest class holds a byte") }
  }
}

fn peak_bytes() -> Int {
  status = io.read("/proc/self/status").cut_bytes("VmHWM:").1 else panic("the peak is listed")
  1024 * (status.words().first()?.to_int() else panic("the peak is a number of kibibytes"))
}

fn main() -> u8 {
  number = Env.args().first()?.to_int() else panic("the argument is a number")
  shape = examples[number]
  shape.run()

  (least, most) = shape.figures()
  peak = peak_bytes()
  Console.print("heap {number} took {peak >> 20} MiB, for figures of {least >> 20} to {most >> 20}")
  if least - allowance <= peak <= most + allowance { return 0 }
  Console.print("  The figures are wrong for {shape}")
  1
}
