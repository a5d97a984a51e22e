// Runs a heap beside a Map of byte lists, and checks the spec's rules after every call. This model
// sees where each object is, and works out classes, partly used pages and moves for itself. So it
// accepts any choice of page or mover that keeps the rules, which same_answers.tests doesn't.

import compactfit { AllocateError, Handle, Heap, Layout, Limits, SizeClass }
import random
import /src/heap { Location, are_same, audit, bytes_left_to_copy, location_of }
import ../support/helpers { refusal }

const page_size = 48
const class_sizes = [4, 11, 16, 24, 48]  // That's 12, 4, 3, 2 and 1 to a page.

type SmallTolerance = Int where 1 <= it <= 3

data Setup {
  tolerances: [SmallTolerance; 5],
  pages: Int where 0 <= it <= 16,
  objects: Int where 0 <= it <= 60,
  slice_size: Int where 1 <= it <= page_size,
}

type Request = Int where 0 <= it <= page_size + 1
type ClassIndex = Int where 0 <= it < 5
type Count = Int where 0 <= it <= 61

// A u8 picks one of the live objects, or a position in one.
type Call =
  | allocate(Request)
  | free(u8)
  | write(u8, u8, u8)
  | step
  | reserve(ClassIndex, Count)
  | cap(ClassIndex, Count?)

type Share { reserve: Int, objects: Int, pages: Int, settled_pages: Int }

type Trial {
  setup: Setup,
  heap: Heap,
  contents: Map<Handle, List<u8>> = Map(),
  freed: Set<Handle> = Set(),
  peak_counts: [Int; 5] = [0; 5],
  reserves: [Int; 5] = [0; 5],
  caps: [Int?; 5] = [none; 5],
  rng: random.Rng = random.new(1),
}

fn Trial.new(setup: Setup) -> Trial {
  classes =
    List.filled_by(5, at => SizeClass { size: class_sizes[at], tolerance: setup.tolerances[at] })
  limits = Limits { pages: setup.pages, objects: setup.objects, slice_size: setup.slice_size }
  Trial { setup, heap: Heap.new(Layout.new(page_size, classes), limits) }
}

fn Trial.make(edit self, call: Call) {
  match call {
    :allocate(size) => @allocate(size)
    :free(pick) => if @picked(pick) is some(handle) { @free(handle) }
    :write(pick, from, to) => if @picked(pick) is some(handle) { @write(handle, from, to) }
    :step => @step()
    :reserve(class, count) => @set_reserve(class, count)
    :cap(class, count) => @set_cap(class, count)
  }

  @check_rules()
}

fn Trial.picked(self, pick: u8) -> Handle? {
  if @contents.is_empty() { none } else { @contents.keys()[Int(pick) % @contents.size] }
}

fn Trial.allocate(edit self, size: Request) {
  if @expected_refusal(size) is some(reason) {
    before = copy @heap
    expect refusal(() => { _ = @heap.allocate(size) }) == reason and are_same(@heap, before)
    return
  }

  handle = @heap.allocate(size)
  expect not @contents.has(handle) and not @freed.has(handle)
  bytes = @rng.bytes(size)
  @heap.write(handle, 0, bytes)
  @contents[handle] = bytes
  for class in 0..5 {
    @peak_counts[class] = max(@peak_counts[class], @fills(class).sum())
  }
}

fn Trial.expected_refusal(self, size: Request) -> AllocateError? {
  class = class_of(size) else return :too_large
  var shares = @shares()
  edit share = shares[class]
  if @caps[class] is some(cap) and share.objects >= cap and share.objects >= share.reserve {
    return :at_cap
  }

  share.objects += 1
  share.pages = max(share.pages, share.objects.ceil_div(per_page(class)))
  share.settled_pages = max(share.settled_pages, share.objects.ceil_div(per_page(class)))
  @refusal_of(shares)
}

// Why the classes can't have these shares, if they can't.
fn Trial.refusal_of(self, shares: [Share]) -> AllocateError? {
  var objects = 0, pages = 0, settled_pages = 0
  for class, share in shares {
    objects += max(share.reserve, share.objects)
    pages += max(share.reserve.ceil_div(per_page(class)), share.pages)
    settled_pages += max(share.reserve.ceil_div(per_page(class)), share.settled_pages)
  }

  if objects > @setup.objects { return :too_many_objects }
  if pages <= @setup.pages { return none }
  if settled_pages <= @setup.pages { :pages_draining } else { :out_of_pages }
}

fn Trial.shares(self) -> List<Share> {
  List.filled_by(5, class => Share {
    reserve: @reserves[class],
    objects: @fills(class).sum(),
    pages: @heap.usage(class).pages,
    settled_pages: @fills(class).size,
  })
}

fn Trial.set_reserve(edit self, class: ClassIndex, count: Count) {
  before = copy self
  var shares = @shares()
  shares[class].reserve = count
  reason = refusal(() => @heap.set_reserve(class, count))
  expect reason == @refusal_of(shares)
  if reason is not none {
    expect are_same(@heap, before.heap) and count > @reserves[class]
    return
  }

  @reserves[class] = count
  @expect_same_objects(before)
}

fn Trial.set_cap(edit self, class: ClassIndex, count: Count?) {
  before = copy self
  if count is some(cap) { @heap.set_cap(class, cap) } else { @heap.remove_cap(class) }
  @caps[class] = count

  @expect_same_objects(before)
  expect @heap.spare_pages() == before.heap.spare_pages()
  expect @heap.spare_objects() == before.heap.spare_objects()
  for other in 0..5 {
    expect other == class or @heap.room(other) == before.heap.room(other)
  }
}

fn Trial.expect_same_objects(self, before: Trial) {
  expect @locations() == before.locations() and @left_to_copy() == before.left_to_copy()
  for class in 0..5 { expect @heap.usage(class) == before.heap.usage(class) }
}

fn Trial.free(edit self, handle: Handle) {
  size = @contents.get(handle)?.size else panic("only live objects are picked")
  class = class_of(size) else panic("a live object has a class")
  before = @locations()
  page = location_of(@heap, handle).page
  fill = before.count((_, location) => location.page == page)
  partial = @fills(class).count(each => each < per_page(class))
  would_exceed = fill == per_page(class) and fill > 1 and partial + 1 > @setup.tolerances[class]
  moves_before = @heap.usage(class).moves_begun
  left_before = @left_to_copy()

  @heap.free(handle)
  _ = @contents.swap_remove(handle)
  @freed.add(handle)

  expect @locations().count((other, location) => before.get(other) != location) == Int(would_exceed)
  expect @heap.usage(class).moves_begun == moves_before + Int(would_exceed)
  expect not @heap.has(handle)

  // The object that moves gets one slice, and no other move gets any.
  for other, content in @contents {
    is_mover = before.get(other) != location_of(@heap, other)
    left = if is_mover { max(content.size - @setup.slice_size, 0) } else { left_before.get(other) }
    expect left == bytes_left_to_copy(@heap, other)
  }
}

fn Trial.write(edit self, handle: Handle, from: u8, to: u8) {
  edit content = @contents.get(handle) else panic("only live objects are picked")
  start = Int(from) % (content.size + 1)
  bytes = @rng.bytes(Int(to) % (content.size - start + 1))
  @heap.write(handle, start, bytes)
  content[start..start + bytes.size].copy_from(bytes)
}

fn Trial.step(edit self) {
  before = @locations()
  left = @left_to_copy().values().sum()
  @heap.step()
  copied = left - @left_to_copy().values().sum()
  expect min(left, 1) <= copied <= @setup.slice_size
  expect @locations() == before
}

fn Trial.check_rules(self) {
  audit(@heap)
  for handle, content in @contents { expect @heap.bytes(handle) == content }

  var pages = @heap.free_pages()
  for class, tolerance in @setup.tolerances {
    fills = @fills(class)
    usage = @heap.usage(class)
    expect usage.objects == fills.sum()
    expect usage.partial_pages == fills.count(fill => fill < per_page(class))
    expect usage.partial_pages <= tolerance
    expect usage.pages == fills.size + usage.draining_pages
    expect usage.draining_pages <= usage.pending_moves
    expect fills.size <= @heap.layout.max_pages(class, usage.objects)
    if tolerance == 1 { expect fills.size == fills.sum().ceil_div(per_page(class)) }
    expect usage.pages <= @peak_counts[class].ceil_div(per_page(class))
    expect @heap.reserve_of(class) == @reserves[class]
    expect @heap.cap_of(class) == @caps[class]
    expect @heap.room(class) == allocations_in_a_row(copy @heap, class)
    expect usage.objects + @heap.room(class) >= @reserves[class]
    pages += usage.pages
  }

  expect pages == @setup.pages
}

fn allocations_in_a_row(take scratch: Heap, class: Size) -> Int {
  var count = 0
  loop {
    _ = scratch.allocate(class_sizes[class]) catch _ { return count }
    count += 1
  }
}

fn Trial.locations(self) -> Map<Handle, Location> {
  Map.of(@contents.keys(), handle => (handle, location_of(@heap, handle)))
}

fn Trial.left_to_copy(self) -> Map<Handle, Int> {
  Map.of(@contents.keys(), handle => (handle, bytes_left_to_copy(@heap, handle)))
}

// The number of objects in each page that has some of a class's objects.
fn Trial.fills(self, class: Size) -> List<Int> {
  var by_page = Map<Int, Int>()
  for handle, content in @contents {
    if class_of(content.size) == class { by_page.increment(location_of(@heap, handle).page) }
  }

  by_page.values()
}

fn class_of(size: Int) -> Size? { class_sizes.find_where(limit => size <= limit) }

fn per_page(class: Size) -> Int { page_size / class_sizes[class] }

test "any calls keep the rules" (setup: Setup, calls: List<Call>) {
  var trial = Trial.new(setup)
  for call in calls { trial.make(call) }
}

// Generated lists are too short to fill several pages of one class, and few objects move until
// then.
test "the rules hold while a heap fills and empties in waves" {
  favorite = each(0..4)
  tolerances: [SmallTolerance; 5] = each([1, 1, 1, 1, 1], [2, 3, 2, 3, 2])
  slice_size = each(1, 3, 10, 48)
  var trial = Trial.new(Setup { tolerances, pages: 14, objects: 60, slice_size })
  var rng = random.new(favorite * 100 + slice_size)
  for turn in 0..600 {
    trial.make(random_call(edit rng, class_sizes[favorite], is_filling: turn % 200 < 110))
  }

  expect trial.heap.usage(favorite).moves_begun > 0
  while not trial.contents.is_empty() { trial.make(:free(0)) }
  expect trial.heap.free_pages() == 14
  expect not trial.freed.any(handle => trial.heap.has(handle))
}

test "the rules hold while classes compete for a few pages, and their reserves change" {
  tolerances: [SmallTolerance; 5] = each([1, 1, 1, 1, 1], [2, 3, 2, 3, 2])
  objects = each(18, 60)
  slice_size = each(3, 10)
  var trial = Trial.new(Setup { tolerances, pages: 8, objects, slice_size })
  var rng = random.new(objects + slice_size)
  for turn in 0..1500 {
    if rng.chance(0.3) {
      class = rng.below(5)
      trial.make(:reserve(class, if rng.chance(0.5) { 0 } else { rng.below(4 * per_page(class)) }))
    } else {
      trial.make(random_call(edit rng, class_sizes[1 + turn / 500], is_filling: turn % 100 < 50))
    }
  }
}

test "the rules hold while caps come and go, above and below the reserves" {
  tolerances: [SmallTolerance; 5] = each([1, 1, 1, 1, 1], [2, 3, 2, 3, 2])
  objects = each(18, 60)
  var trial = Trial.new(Setup { tolerances, pages: 8, objects, slice_size: 3 })
  var rng = random.new(objects)
  for turn in 0..1500 {
    favorite = 1 + turn / 500
    class = if rng.chance(0.7) { favorite } else { rng.below(5) }
    count = rng.below(6 * per_page(favorite))
    trial.make(match rng.below(20) {
      0..=1 => :cap(class, count)
      2 => :cap(class, none)
      3 => :reserve(class, count)
      4 => :reserve(class, 0)
      else => random_call(edit rng, class_sizes[favorite], is_filling: turn % 100 < 60)
    })
  }
}

fn random_call(edit rng: random.Rng, usual_size: Request, is_filling: Bool) -> Call {
  if rng.chance(0.15) { return :step }
  pick = u8(rng.below(256))
  if rng.chance(0.2) { return :write(pick, u8(rng.below(256)), u8(rng.below(256))) }
  if rng.chance(if is_filling { 0.2 } else { 0.75 }) { return :free(pick) }
  :allocate(if rng.chance(0.9) { usual_size } else { rng.below(page_size + 2) })
}
