// Makes each call on both a heap and the plain one, and expects the same answers. That covers which
// object moves, since it decides what later calls do.

import compactfit { Cap, Handle, Heap, Layout, Limits, SizeClass }
import random
import ../support/helpers { refusal }
import ../support/plain_heap { PlainHeap }

// One object's names in the two heaps.
type Names { handle: Handle, number: Int }

type Twins {
  heap: Heap,
  plain: PlainHeap,
  live: List<Names> = [],
  freed: List<Names> = [],
  rng: random.Rng,
}

fn Twins.new(layout: Layout, limits: Limits, seed: Int) -> Twins {
  Twins {
    heap: Heap.new(layout, limits),
    plain: PlainHeap.new(layout, limits),
    rng: random.new(seed),
  }
}

// Every class is as likely, and a size is often at the edge of its class.
fn Twins.any_size(edit self) -> Size {
  classes = @heap.layout.classes
  class = @rng.below(classes.size)
  smallest = if class == 0 { 0 } else { classes[class - 1].size + 1 }
  if @rng.chance(0.3) { return classes[class].size + 1 - @rng.below(4) }
  smallest + @rng.below(classes[class].size + 1 - smallest)
}

fn Twins.allocate(edit self, size: Size) {
  bytes = @rng.bytes(min(size, 251)).repeat(size / 251 + 1)[..size].list()
  var number = 0
  if refusal(() => { number = @plain.allocate(bytes) }) is some(reason) {
    expect refusal(() => { _ = @heap.allocate(size) }) == reason
    return
  }

  handle = @heap.allocate(size)
  @heap.write(handle, 0, bytes)
  @live.push(Names { handle, number })
}

fn Twins.free_any(edit self) {
  if @live.is_empty() { return }
  names = @live.swap_remove(@rng.below(@live.size))
  @expect_same_bytes(names)
  @heap.free(names.handle)
  @plain.free(names.number)
  @freed.push(names)
}

// Some of these writes start or end one byte outside their object.
fn Twins.write_any(edit self) {
  names = @rng.choice(@live) else return
  size = @plain.bytes(names.number).size
  offset = @rng.below(size + 2) - 1
  bytes = @rng.bytes(@rng.below(min(size - offset + 2, 600)))
  expect refusal(() => @heap.write(names.handle, offset, bytes))
    == refusal(() => @plain.write(names.number, offset, bytes))
  @expect_same_bytes(names)
}

fn Twins.use_freed(edit self) {
  names = @rng.choice(@freed) else return
  expect not @heap.has(names.handle)
  expect @heap.bytes(names.handle) fails :stale_handle
  expect @heap.write(names.handle, 0, "") fails :stale_handle
  expect @heap.free(names.handle) fails :stale_handle
}

// A count is often at the edge of what the class has, or of what it can have.
fn Twins.reserve_any(edit self) {
  class = @rng.below(@heap.layout.classes.size)
  objects = @heap.usage(class).objects
  most = objects + @heap.room(class)
  count = match @rng.below(6) {
    0 => 0
    1 => objects + @rng.below(2)
    2 => most + @rng.below(2)
    3 => most + @rng.below(3 * @heap.layout.objects_per_page(class))
    else => @rng.below(most + 1)
  }

  expect refusal(() => @heap.set_reserve(class, count))
    == refusal(() => @plain.set_reserve(class, count))
}

// A cap is often at the edge of what the class has, has reserved or can have.
fn Twins.cap_any(edit self) {
  class = @rng.below(@heap.layout.classes.size)
  objects = @heap.usage(class).objects
  count: Cap? = match @rng.below(6) {
    0 => @rng.below(objects + 1)
    1 => objects + @rng.below(3)
    2 => @rng.below(@heap.reserve_of(class) + 2)
    3 => objects + @heap.room(class) + @rng.below(2)
    else => none
  }

  if count is some(cap) {
    @heap.set_cap(class, cap)
    @plain.set_cap(class, cap)
  } else {
    @heap.remove_cap(class)
    @plain.remove_cap(class)
  }
}

// The calls that a swing can mix in among its allocations, frees and writes.
type Aside = step | reserve | cap

// Fills and empties the heaps twice. In each turn, each aside in order has its chance to be made
// instead.
fn Twins.swing(edit self, turns: Int, asides: [(Aside, F64)]) {
  for turn in 0..turns {
    match @pick_aside(asides) {
      some(:step) => @step()
      some(:reserve) => @reserve_any()
      some(:cap) => @cap_any()
      none => @use_objects(is_filling: turn % (turns / 2) < turns / 4)
    }

    @expect_same_counts()
  }

  for names in @live { @expect_same_bytes(names) }
}

fn Twins.pick_aside(edit self, asides: [(Aside, F64)]) -> Aside? {
  for (aside, chance) in asides {
    if @rng.chance(chance) { return aside }
  }

  none
}

fn Twins.step(edit self) {
  @heap.step()
  @plain.step()
}

fn Twins.use_objects(edit self, is_filling: Bool) {
  if @rng.chance(0.2) {
    @write_any()
    @use_freed()
  } else if @rng.chance(if is_filling { 0.85 } else { 0.25 }) {
    @allocate(@any_size())
  } else {
    @free_any()
  }
}

fn Twins.expect_same_bytes(self, names: Names) {
  expect @heap.bytes(names.handle) == @plain.bytes(names.number)
}

fn Twins.expect_same_counts(self) {
  for class in 0..@heap.layout.classes.size {
    expect @heap.usage(class) == @plain.usage(class)
    expect @heap.reserve_of(class) == @plain.reserve_of(class)
    expect @heap.cap_of(class) == @plain.cap_of(class)
  }

  expect @heap.pending_moves() == @plain.pending_moves()
  expect @heap.free_pages() == @plain.free_pages()
  expect @heap.spare_pages() == @plain.spare_pages()
  expect @heap.spare_objects() == @plain.spare_objects()
}

type Extra = Int where 0 <= it <= 20
type SmallTolerance = Int where 1 <= it <= 4

test "any small heap gives the plain one's answers" (
  classes: [(Extra, SmallTolerance); 3],
  spare_bytes: Extra,
  pages: Extra,
  slice_size: Extra,
  objects: u8,
  seed: u32,
) {
  var size = 3
  size_classes = classes.map(((extra, tolerance)) => {
    size += extra + 1
    SizeClass { size, tolerance }
  })

  layout = Layout.new(size + spare_bytes, size_classes)
  var twins = Twins.new(layout, Limits { pages, objects, slice_size: slice_size + 1 }, seed)
  step_chance = F64(seed % 3) / 4.0
  twins.swing(400, [(:step, step_chance)])
  twins.swing(400, [(:step, step_chance), (:reserve, 0.1)])
  twins.swing(400, [(:step, step_chance), (:reserve, 0.1), (:cap, 0.1)])
}

test "a controller's heap gives the plain one's answers" {
  sizes = [32, 128, 512, 2048, 8192]
  layout = Layout.new(16_384, sizes.map(size => SizeClass {
    size,
    tolerance: if size <= 128 { 4 } else { 1 },
  }))

  peaks: [Size; 5] = [3000, 1200, 240, 60, 12]
  var twins = Twins.new(
    layout,
    Limits { pages: layout.page_budget(peaks), objects: peaks.sum(), slice_size: 256 },
    1,
  )
  for class, peak in peaks {
    for at in 0..peak { twins.allocate(sizes[class] - at % 30) }
  }

  // Enough frees in a row that the classes with a tolerance of four have to move objects too.
  for _ in 0..600 { twins.free_any() }
  twins.swing(1000, [(:step, each(0.0, 0.3))])
  for class in 0..5 { expect twins.heap.usage(class).moves_begun > 0 }
}

test "objects of around 64 KiB and over give the plain heap's answers" {
  layout = Layout.new(210_001, [8, 65_533, 65_536, 100_000].map(size => SizeClass { size }))
  var twins =
    Twins.new(layout, Limits { pages: 20, objects: 100, slice_size: each(30_000, 1 << 40) }, 1)
  twins.swing(400, [(:step, 0.1)])
  for class in 1..4 { expect twins.heap.usage(class).moves_begun > 0 }
}

test "more classes than a handle can name give the plain heap's answers" {
  layout = Layout.new(90, List.filled_by(40, class => SizeClass { size: class + 4 }))
  var twins = Twins.new(layout, Limits { pages: 200, objects: 500, slice_size: 16 }, 1)
  twins.swing(1600, [(:step, 0.1)])
  for class in 30..=32 { expect twins.heap.usage(class).moves_begun > 0 }
  twins.swing(800, [(:step, 0.1), (:reserve, 0.1)])
  twins.swing(800, [(:step, 0.1), (:cap, 0.1)])
}
