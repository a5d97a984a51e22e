// The calls that users make, and what each one promises.

part handle, errors, terms, theorems, state, moves, reserves, caps
part proofs/sound, proofs/balanced, proofs/counts, proofs/usage, proofs/spare, proofs/move_pool

import ./layout { Layout, Tolerance, max_pages_is_enough }
import ./links { Capacity, Chain, Id, Links, no_chain }
import ./memory { Memory, no_page, overwritten }
import ./place { Address, Place, is_large }
import ./pool { Pool, vacant }
import ./serial { Serial, counter_is_full }
import ./slots { FreeSlots }
import ./touched { touched_list }

pub type SliceSize = Int where it >= 1

// A count of objects that a class is sure to have room for.
pub type Reserve = Int where it >= 0

// A count of objects at which a class's allocations are refused.
pub type Cap = Int where it >= 0

pub data Limits {
  pages: Capacity,
  // The most objects that can be live at once, in all classes.
  objects: Capacity,
  // The most bytes that one `free` or `step` copies. An object that's larger moves in slices.
  slice_size: SliceSize,
}

// What one class holds now, and how many moves it has ever begun.
pub data Usage {
  objects: Size,
  // All of its pages: full, partly used and draining.
  pages: Size,
  partial_pages: Size,
  // Pages whose objects are all moving out.
  draining_pages: Size,
  pending_moves: Size,
  moves_begun: Int,
}

// A heap is unique because a copy would take all of its memory again, and would give out and accept
// the same handles.
pub unique type Heap {
  pub readonly layout: Layout,
  pub readonly slice_size: SliceSize,
  state: State,
}
  claim @state.is_balanced()
  claim identical(@state.layout, @layout) and @state.slice_size == @slice_size
  claim every pub method {
    identical(@layout, old @layout) and @limits() == (old self).limits()
  }
  // Only `write` stores a caller's bytes, and only `free` and `step` copy an object's.
  claim every pub method except [write] { Memory.store never called }
  claim every pub method except [free, step] { Memory.copy_part never called }
  // Only `allocate` gives a class a page, and only `free` begins a move.
  claim every pub method except [allocate] { @state.has_no_new_page((old self).state) }
  claim every pub method except [free] { @state.has_moves_begun_of((old self).state) }
  claim every pub method except [free] { @pending_moves() <= (old self).pending_moves() }
  claim every pub method except [set_reserve] {
    every class in 0..@layout.classes.size { @reserve_of(class) == (old self).reserve_of(class) }
  }
  claim every pub method except [set_cap, remove_cap] {
    every class in 0..@layout.classes.size { @cap_of(class) == (old self).cap_of(class) }
  }
  // A cap never comes off as the side effect of a call that's for something else.
  claim every pub method except [remove_cap] {
    every class in 0..@layout.classes.size {
      if (old self).cap_of(class) is not none { @cap_of(class) is not none }
    }
  }
  // A freed handle never refers to anything again.
  claim every pub method {
    every handle: Handle {
      if (old self).has_expired(handle) { @has_expired(handle) }
    }
  }

// Takes and touches all the memory that the heap will ever use, so call it at startup.
pub fn Heap.new(take layout: Layout, limits: Limits) -> Heap {
  claim identical(result.layout, layout)
  claim result.limits() == limits and result.free_pages() == limits.pages
  claim every handle: Handle { result.contents(handle) is none }
  claim every class in 0..layout.classes.size { result.reserve_of(class) == 0 }
  claim every class in 0..layout.classes.size { result.cap_of(class) is none }
  claim result.spare_pages() == limits.pages and result.spare_objects() == limits.objects

  state = State.new(layout, limits)
  Heap { layout, slice_size: limits.slice_size, state }
}

// Makes an object of exactly `size` bytes. They aren't cleared, since that would take longer for a
// larger object, so until they're written they may hold what an earlier object left.
pub fn Heap.allocate(edit self, size: Size) -> Handle fails AllocateError {
  claim never panics except [counter_is_full]
  claim terminates
  claim never allocates
  claim if fails { identical(self, old self) }
  claim if succeeds { @has(result) and not (old self).has_expired(result) }
  claim if succeeds {
    not (old self).has(result) and @keeps_others(old self, result)
  }

  claim if succeeds { @contents(result) is some(bytes) and bytes.size == size }

  // It only changes where an object is going when it calls off a move.
  claim every other: Handle {
    if @has_moved(old self, other) { @pending_moves() == (old self).pending_moves() - 1 }
  }

  // It's only refused at a cap or for want of room, and a class only takes a page when all of its
  // own are full.
  claim (fails :too_large) == every class in @layout.classes { size > class.size }
  claim every class in 0..@layout.classes.size {
    if @layout.is_class_of(size, class) {
      if (old self).refusal(class) is some(reason) { fails reason } else { succeeds }
    }
  }

  claim if succeeds {
    every class in 0..@layout.classes.size {
      was = (old self).usage(class)
      is_chosen = @layout.is_class_of(size, class)
      @usage(class).objects == was.objects + Int(is_chosen)
        and @usage(class).pages == was.pages + Int(is_chosen and (old self).is_full(class))
    }
  }

  // Neither a cap nor another class can starve one that's short of its reserve.
  claim every class in 0..@layout.classes.size {
    is_short = (old self).usage(class).objects < (old self).reserve_of(class)
    if @layout.is_class_of(size, class) and is_short { succeeds }
  }

  // No burst takes a class past its cap, except to fill its reserve.
  claim every class in 0..@layout.classes.size {
    if succeeds and @layout.is_class_of(size, class) and @cap_of(class) is some(cap) {
      @usage(class).objects <= max(cap, @reserve_of(class))
    }
  }

  // A class's room counts down to its first refusal.
  claim every class in 0..@layout.classes.size {
    if @layout.is_class_of(size, class) {
      (old self).room(class) == if succeeds { @room(class) + 1 } else { 0 }
    }
  }

  class_index = @layout.class_of(size) else fail :too_large
  proof {
    @state.classes_and_vacancies_add_up()
    @state.room_is_in_unfilled_pages(class_index)
    @layout.pages_to_hold_is_fewest(class_index, @reserve_of(class_index))
    prove every class in 0..@layout.classes.size {
      @layout.is_class_of(size, class) == (class == class_index)
    }
  }

  @state.allocate(class_index, size)
}

// Frees an object. If its hole would give the class more partly used pages than it tolerates, one
// other object moves into the hole. If that one is larger than a slice, `step` has to finish the
// move.
pub fn Heap.free(edit self, handle: Handle) fails AccessError {
  spec would_exceed = (old self).would_exceed_tolerance(handle)

  claim never panics except [counter_is_full]
  claim terminates
  claim never allocates
  claim Memory.copy_part.calls.size <= 1
  claim before Memory.copy_part(size: size) { size <= old @slice_size }
  claim fails == not (old self).has(handle)
  claim if fails { fails :stale_handle and identical(self, old self) }
  claim not @has(handle)
  claim if succeeds { @has_expired(handle) }
  claim @keeps_others(old self, handle)
  claim every class in 0..@layout.classes.size {
    @usage(class).objects == (old self).usage(class).objects - Int((old self).is_in(handle, class))
  }

  // An object moves just if the class would otherwise exceed its tolerance, and only one does.
  claim State.fill_hole.calls.size <= 1
  claim every class in 0..@layout.classes.size {
    @usage(class).moves_begun
      == (old self).usage(class).moves_begun + Int(would_exceed and (old self).is_in(handle, class))
  }

  claim every other: Handle {
    if @has_moved(old self, other) { would_exceed }
  }

  claim every a: Handle {
    every b: Handle {
      if @has_moved(old self, a) and @has_moved(old self, b) { a == b }
    }
  }

  proof if @has(handle) { @state.must_move_is_real(handle.index) }
  @state.free(@state.find(handle) else fail :stale_handle, handle.serial)
}

// Copies one slice of the oldest pending move, if there is one.
pub fn Heap.step(edit self) {
  claim never panics
  claim terminates
  claim never allocates
  claim Memory.copy_part.calls.size <= 1
  claim before Memory.copy_part(size: size) { size <= old @slice_size }
  claim every handle: Handle { @contents(handle) == (old self).contents(handle) }
  claim every handle: Handle { not @has_moved(old self, handle) }
  claim @settles_like(old self)

  // Each step gets a whole slice further, so enough of them finish every move.
  claim if (old self).bytes_left_in_oldest_move() > @slice_size {
    @pending_moves() == (old self).pending_moves()
      and @bytes_left_in_oldest_move() == (old self).bytes_left_in_oldest_move() - @slice_size
  } else {
    @pending_moves() == max((old self).pending_moves() - 1, 0)
  }

  @state.step()
}

// The number of moves, in all classes, that are waiting for more calls of `step`.
pub fn Heap.pending_moves(self) -> Size {
  claim never panics

  @state.queue.size
}

pub fn Heap.has(self, handle: Handle) -> Bool {
  claim never panics
  claim result == (@contents(handle) is not none)

  @state.find(handle) is not none
}

// Borrows all of an object's bytes, without copying them.
pub fn Heap.bytes(self, handle: Handle) -> [u8] fails AccessError {
  claim never panics
  claim terminates
  claim never allocates
  claim if @contents(handle) is some(bytes) {
    succeeds and result == bytes
  } else {
    fails :stale_handle
  }

  // This way the bytes are usually loaded while the record is, and not after it.
  @state.memory.bytes.prefetch(handle.serial.likely_address())
  Extent { address, size } = @state.extent(@state.find(handle) else fail :stale_handle)
  @state.memory.load(address, size)
}

// Overwrites part of an object, starting `offset` bytes into it.
pub fn Heap.write(edit self, handle: Handle, offset: Int, bytes: [u8]) fails AccessError {
  claim never panics
  claim terminates
  claim never allocates
  claim if fails { identical(self, old self) }
  claim Memory.store.calls.size <= 2
  claim before Memory.store(bytes: stored) { stored.size <= bytes.size }
  claim @keeps_others(old self, handle)
  claim match (old self).contents(handle) {
    none => fails :stale_handle
    some(was) if offset < 0 or offset + bytes.size > was.size => fails :out_of_bounds
    some(was) =>
      succeeds and @contents(handle) == was[..offset] + bytes + was[offset + bytes.size..]
  }

  // No object moves, and no amount of writing can keep a move from finishing.
  claim every other: Handle { not @has_moved(old self, other) }
  claim @pending_moves() == (old self).pending_moves()
    and @bytes_left_in_oldest_move() == (old self).bytes_left_in_oldest_move()

  @state.write(@state.find(handle) else fail :stale_handle, offset, bytes)
}

pub fn Heap.usage(self, class: Size) -> Usage {
  require class < @layout.classes.size

  spec fills = @fills(class)
  spec per_page = @layout.objects_per_page(class)
  spec tolerance = @layout.classes[class].tolerance

  claim never panics

  // The counts are those of the real objects and pages.
  claim result.objects == @state.objects_of(class) and result.objects == fills.sum()
  claim result.pages == fills.size + result.draining_pages
  claim result.partial_pages == fills.count(fill => fill < per_page)

  // They're within the class's tolerance and its budget.
  claim result.partial_pages <= tolerance
  claim result.draining_pages <= result.pending_moves <= @pending_moves()
  claim result.pages - result.draining_pages <= @layout.max_pages(class, result.objects)
  claim if tolerance == 1 and result.pending_moves == 0 {
    (result.pages - 1) * per_page < result.objects <= result.pages * per_page
  }

  claim if result.objects == 0 { result.pages == 0 }

  proof {
    @state.objects_are_real(class)
    @state.class_counters_are_real(class)
    max_pages_is_enough(@layout, class, @state.classes[class].object_count, fills)
  }

  state = @state.classes[class]
  Usage {
    objects: state.object_count,
    pages: state.page_count,
    partial_pages: state.partial.size,
    draining_pages: state.draining.size,
    pending_moves: state.pending_moves,
    moves_begun: state.moves_begun,
  }
}

// The number of pages that belong to no class.
pub fn Heap.free_pages(self) -> Size {
  claim never panics
  claim result + @state.classes.sum(class => Int(class.page_count)) == @limits().pages

  proof @state.classes_and_vacancies_add_up()
  @state.pages.vacancies
}

// Guarantees a class room for this many objects, counting those that it has, in place of its last
// reserve. It may still go past that, while there's spare room and it's below any cap.
pub fn Heap.set_reserve(edit self, class: Size, count: Reserve) fails AllocateError {
  require class < @layout.classes.size

  claim never panics
  claim terminates
  claim never allocates
  claim if (old self).reserve_refusal(class, count) is some(reason) {
    fails reason
  } else {
    succeeds
  }

  claim if fails { identical(self, old self) }
  claim every other in 0..@layout.classes.size {
    @reserve_of(other)
      == if succeeds and other == class { count } else { (old self).reserve_of(other) }
  }

  // A class can reserve exactly what it has or could allocate with no cap, and can always reserve
  // less.
  claim succeeds == (count <= (old self).usage(class).objects + (old self).uncapped_room(class))
  claim if count <= (old self).reserve_of(class) { succeeds }

  // Nothing changes but the reserve and what's spare.
  claim every other in 0..@layout.classes.size { @usage(other) == (old self).usage(other) }
  claim @free_pages() == (old self).free_pages()
  claim every handle: Handle { @contents(handle) == (old self).contents(handle) }
  claim every handle: Handle { not @has_moved(old self, handle) }

  @state.set_reserve(class, count)
}

pub fn Heap.reserve_of(self, class: Size) -> Size {
  require class < @layout.classes.size

  claim never panics

  @state.classes[class].reserve
}

// Refuses a class's allocations while it has this many objects or more. The class keeps the objects
// that it has, and can still fill a reserve that's above its cap.
pub fn Heap.set_cap(edit self, class: Size, count: Cap) {
  require class < @layout.classes.size

  claim never panics
  claim terminates
  claim never allocates
  claim @cap_of(class) == count and @keeps_all_but_cap(old self, class)

  @state.set_cap(class, count)
}

// Takes a class's cap off, if it has one.
pub fn Heap.remove_cap(edit self, class: Size) {
  require class < @layout.classes.size

  claim never panics
  claim terminates
  claim never allocates
  claim @cap_of(class) is none and @keeps_all_but_cap(old self, class)
  claim if (old self).cap_of(class) is none { identical(self, old self) }

  @state.set_cap(class, none)
}

pub fn Heap.cap_of(self, class: Size) -> Cap? {
  require class < @layout.classes.size

  claim never panics

  @state.classes[class].cap
}

// The number of free pages that no reserve needs.
pub fn Heap.spare_pages(self) -> Size {
  claim never panics
  claim result + range_list(0, @layout.classes.size).sum(class => @tied_pages(class))
    == @limits().pages

  proof @tied_sums_agree()
  @state.spare.pages
}

// How much of the limit on objects is neither in use nor reserved.
pub fn Heap.spare_objects(self) -> Size {
  claim never panics
  claim result + range_list(0, @layout.classes.size).sum(class => @tied_objects(class))
    == @limits().objects

  proof @tied_sums_agree()
  @state.spare.objects
}

// Returns exactly how many allocations in this class would now succeed in a row.
pub fn Heap.room(self, class: Size) -> Size {
  require class < @layout.classes.size

  claim never panics
  claim (result > 0) == (@refusal(class) is none)
  claim @usage(class).objects + result >= @reserve_of(class)
  claim if @cap_of(class) is none { result == @uncapped_room(class) }

  proof @layout.pages_to_hold_is_fewest(class, @reserve_of(class))
  proof @state.spare_is_bounded(class)
  proof @state.room_is_in_unfilled_pages(class)
  state = @state.classes[class]
  objects = @spare_objects() + state.tied_objects()
  slots = (@spare_pages() + state.tied_pages()) * state.slots_per_page

  // A pending move holds two slots, but gives one up to an allocation that needs it.
  room = min(objects, slots) - state.object_count
  if state.room_under_cap() is some(allowed) { min(room, allowed) } else { room }
}
