// Times a controller's steady turnover of objects, in a heap of exactly their page budget.
//
// Usage: controller [CALLS [SCALE]], where SCALE is a percentage of the usual peak counts. It logs
// the time, and prints a checksum and the heap's counts, so that two builds can be compared.

import compactfit { Handle, Heap, Layout, Limits, SizeClass }
import random

const classes: [SizeClass] = [
  SizeClass { size: 32, tolerance: 4 },
  SizeClass { size: 128, tolerance: 4 },
  SizeClass { size: 512 },
  SizeClass { size: 2048 },
  SizeClass { size: 8192 },
]

const usual_peaks: [Size] = [100_000, 40_000, 8_000, 2_000, 400]
const calls_per_tick = 100
const max_steps_per_tick = 64

type Kept { handle: Handle, size: u32 }

// The live objects of one class. Their count swings between half and all of its peak.
type Group { sizes_from: Size, sizes_to: Size, peak: Size, kept: List<Kept>, is_growing: Bool }

type Controller {
  heap: Heap,
  groups: List<Group>,
  // Each group's number, once for every 400 of its usual peak. So all objects live about as long.
  lottery: List<u8>,
  payload: List<u8>,
  rng: random.Rng,
  calls: Int = 0,
  checksum: u64 = 0,
}

fn Controller.new(scale: Size) -> Controller {
  layout = Layout.new(16_384, classes)
  peaks = usual_peaks.map(peak => Size(max(peak * scale / 100, 4)))
  limits = Limits { pages: layout.page_budget(peaks), objects: peaks.sum(), slice_size: 256 }

  var groups = List<Group>(), lottery = List<u8>(), rng = random.new(1)
  for index, class in classes {
    var kept = List<Kept>()
    kept.reserve_exact(peaks[index])
    sizes_from = if index == 0 { 1 } else { classes[index - 1].size + 1 }
    groups.push(Group {
      sizes_from,
      sizes_to: class.size,
      peak: peaks[index],
      kept,
      is_growing: true,
    })

    lottery.grow_by(usual_peaks[index] / 400, u8(index))
  }

  payload = rng.bytes(8192 + 256)
  Controller { heap: Heap.new(layout, limits), groups, lottery, payload, rng }
}

// On average, an object is read three times and partly overwritten three times.
fn Controller.tick(edit self) {
  end = @calls + calls_per_tick
  while @calls < end {
    group = @lottery[@rng.below(@lottery.size)]
    match @rng.below(8) {
      0..=1 => @turn_over(group)
      2..=4 => @read_any(group)
      else => @overwrite_any(group)
    }
  }

  for _ in 0..max_steps_per_tick {
    if @heap.pending_moves() == 0 { break }
    @heap.step()
    @calls += 1
  }
}

// Three changes in four go the way that the count is swinging.
fn Controller.turn_over(edit self, index: Size) {
  edit group = @groups[index]
  at_peak = group.kept.size == group.peak
  at_trough = group.kept.size <= group.peak / 2
  if at_peak or at_trough { group.is_growing = at_trough }
  if at_trough or (not at_peak and group.is_growing == (@rng.below(4) > 0)) {
    @make(index)
  } else {
    @heap.free(group.kept.swap_remove(@rng.below(group.kept.size)).handle)
    @calls += 1
  }
}

fn Controller.make(edit self, index: Size) {
  edit group = @groups[index]
  size = group.sizes_from + @rng.below(group.sizes_to - group.sizes_from + 1)
  handle = @heap.allocate(size)
  from = @calls % 256
  @heap.write(handle, 0, @payload[from..from + size])
  group.kept.push(Kept { handle, size: u32(size) })
  @calls += 2
}

fn Controller.read_any(edit self, index: Size) {
  kept = @groups[index].kept
  bytes = @heap.bytes(kept[@rng.below(kept.size)].handle)
  @checksum = @checksum *% 31 +% u64(bytes[0]) +% u64(bytes[@rng.below(bytes.size)])
  @calls += 1
}

fn Controller.overwrite_any(edit self, index: Size) {
  kept = @groups[index].kept
  Kept { handle, size } = kept[@rng.below(kept.size)]
  offset = @rng.below(size)
  from = @calls % 256
  @heap.write(handle, offset, @payload[from..from + 1 + @rng.below(size - offset)])
  @calls += 1
}

fn number_argument(position: Size, usual: Size) -> Size {
  argument = Env.args().get(position) else return usual
  Size(argument.to_int() else panic("the arguments are numbers"))
}

fn main() {
  calls = number_argument(0, 100_000_000)
  start = Clock.monotonic()
  var controller = Controller.new(number_argument(1, 100))
  for index in 0..classes.size {
    while controller.groups[index].kept.size < controller.groups[index].peak {
      controller.make(index)
    }
  }

  while controller.calls < calls { controller.tick() }

  Log.line("took {Clock.monotonic() - start}")
  Console.print("{controller.calls} calls, checksum {controller.checksum}")
  for index, class in classes {
    Console.print("{class.size} bytes: {controller.heap.usage(index)}")
  }
}
