// Counts the page faults that a new heap's calls take. There should be none, since each is a stall
// while the system maps memory that should have been touched at startup.

import compactfit { Heap, Layout, Limits, SizeClass }
import io

// The count of minor faults is the eighth field after the program's name.
fn faults_so_far() -> Int {
  fields = io.read("/proc/self/stat").cut_last(')').1 else panic("the name is in parentheses")
  fields.words().get(7)?.to_int() else panic("the count of faults is a number")
}

fn faults_in_calls(edit heap: Heap, largest: Size) -> Int {
  _ = faults_so_far()  // Reading the count may take a fault of its own the first time.
  before = faults_so_far()
  for size in 0..largest by 256 { heap.free(heap.allocate(size)) }
  faults_so_far() - before
}

// The program's own code takes faults when it's first run, and the system can cause one at any
// time, so this is the best of three heaps. They're all kept, since one that was dropped would
// leave touched memory for the next.
fn fewest_faults(edit kept: List<Heap>, largest: Size) -> Int {
  var fewest = Int.max_value()
  for _ in 0..3 {
    layout = Layout.new(largest, [SizeClass { size: largest }])
    var heap = Heap.new(layout, Limits { pages: 1, objects: 1, slice_size: 256 })
    fewest = min(fewest, faults_in_calls(edit heap, largest))
    kept.push(heap)
  }

  fewest
}

fn main() {
  var kept = List<Heap>()
  faults = fewest_faults(edit kept, 1_000_001)
  if faults > 0 { panic("a new heap's calls took {faults} page faults") }
}
