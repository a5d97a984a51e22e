// Makes one of the examples below, or draws a heap from any higher number that it's given. It fails
// if the program's peak of memory isn't what the README's figures give. slow/memory.sh runs it.

import compactfit { Heap, Layout, Limits, SizeClass }
import io
import random

// The README leaves out what the program itself takes, and that the system may round each large
// list up to 2 MiB.
const allowance = 6 << 20

// The classes' sizes are the first multiples of `step`, and the largest is the size of a page.
data Shape {
  classes: Size,
  step: Size,
  limits: Limits = Limits { pages: 1, objects: 1, slice_size: 256 },
  uses_own_layout: Bool = false,
}

const examples: [Shape] = [
  Shape { classes: 1, step: 100_000_001 },
  Shape { classes: 1, step: 100_000_001, uses_own_layout: true },
  Shape { classes: 1_000_000, step: 4 },
]

// Each order of magnitude is as likely, so that any one part of a heap can take most of its memory.
fn any_shape(edit rng: random.Rng) -> Shape {
  classes = any_up_to(edit rng, 2_000_000)
  step = 3 + any_up_to(edit rng, 40_000_000 / classes)
  Shape {
    classes,
    step,
    limits: Limits {
      pages: any_up_to(edit rng, min(200_000_000 / (classes * step), 4_000_000)),
      objects: any_up_to(edit rng, 4_000_000),
      slice_size: any_up_to(edit rng, 1 << 32),
    },
    uses_own_layout: rng.chance(0.5),
  }
}

fn any_up_to(edit rng: random.Rng, most: Int) -> Int {
  1 + rng.below(max(most >> rng.below(most.to_radix(2).size), 1))
}

fn Shape.page_size(self) -> Int { @classes * @step }

// The least and the most that "How much memory it takes" gives.
fn Shape.figures(self) -> (Int, Int) {
  Limits { pages, objects, slice_size } = @limits
  largest = @page_size()
  table = 4 * (largest >> u64(@step).trailing_zeros())
  layouts = (table + 16 * @classes) * if @uses_own_layout { 2 } else { 1 }
  per_object = 24 + if largest >= 65_534 { 4 } else { 0 }
  least = pages * (@page_size() + 44) + objects * per_object + 80 * @classes + layouts
  (least, least + if largest > slice_size { 48 * objects } else { 0 })
}

// Each branch makes its own heap, since what follows `Heap.new` decides whether it gets a copy.
fn Shape.run(self) {
  classes = List.filled_by(@classes, class => SizeClass { size: (class + 1) * @step })
  layout = Layout.new(@page_size(), classes)
  if @uses_own_layout {
    var heap = Heap.new(layout, @limits)
    _ = heap.allocate(1)
    if layout.class_of(1) != 0 { panic("the smallest class holds a byte") }
  } else {
    var heap = Heap.new(layout, @limits)
    _ = heap.allocate(1)
    if heap.layout.class_of(1) != 0 { panic("the smallest class holds a byte") }
  }
}

fn peak_bytes() -> Int {
  status = io.read("/proc/self/status").cut_bytes("VmHWM:").1 else panic("the peak is listed")
  1024 * (status.words().first()?.to_int() else panic("the peak is a number of kibibytes"))
}

fn main() -> u8 {
  number = Env.args().first()?.to_int() else panic("the argument is a number")
  var rng = random.new(number)
  shape = examples.get(number) else any_shape(edit rng)
  shape.run()

  (least, most) = shape.figures()
  peak = peak_bytes()
  Console.print("heap {number} took {peak >> 20} MiB, for figures of {least >> 20} to {most >> 20}")
  if least - allowance <= peak <= most + allowance { return 0 }
  Console.print("  The figures are wrong for {shape}")
  1
}
