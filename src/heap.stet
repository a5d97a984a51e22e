// The heap: its records, and the calls that users make.
//
// A handle names an object's record, which says where its bytes are. Each page chains its objects,
// and each class chains its partly used pages, so no call has to search for anything. Only `new`
// may have a loop, since that's what puts a ceiling on the work of the others.

part moves

import ./layout { Layout, Tolerance }
import ./links { Capacity, Chain, Id, Links }
import ./memory { Memory }
import ./place { Address, Place, is_large }
import ./pool { Pool }
import ./serial { Serial }
import ./slots { FreeSlots }
import ./touched { touched_list }

pub type SliceSize = Int where it >= 1

pub data Limits {
  pages: Capacity,
  // The most objects that can be live at once, in all classes.
  objects: Capacity,
  // The most bytes that one `free` or `step` copies. An object that's larger moves in slices.
  slice_size: SliceSize,
}

// Refers to an object wherever it moves. Nothing ties it to one heap, so use it only with the heap
// that it came from. No two objects get the same index and serial number.
pub type Handle { index: u32, serial: Serial } where u64(serial) != 0

pub Handle is Equal

// A handle's bytes can be written into an object, to link it to another.
pub fn Handle.to_bytes(self) -> [u8; 12] {
  claim Handle.from_bytes(result) == self

  var bytes = [u8(0); 12]
  bytes.store_le32(0, @index)
  bytes.store_le64(4, u64(@serial))
  bytes
}

// Returns none for twelve zeros, which can stand for a missing link.
pub fn Handle.from_bytes(bytes: [u8]) -> Handle? {
  require bytes.size == 12

  serial = bytes.load_le64(4)
  if serial == 0 { none } else { Handle { index: bytes.load_le32(0), serial: Serial(serial) } }
}

pub table AllocateError | reason: Str {
  too_large             | "the object is larger than the largest size class"
  too_many_objects      | "the heap has as many objects as its limits allow"
  out_of_pages          | "the object's class is full, and the heap has no free page"
  pages_draining        | "the heap has no free page until more of its pending moves finish"
}

pub AllocateError is Shown {
  fn text(self) -> Text { @reason }
}

pub table AccessError | reason: Str {
  stale_handle        | "the handle refers to no object"
  out_of_bounds       | "the bytes aren't all inside the object"
}

pub AccessError is Shown {
  fn text(self) -> Text { @reason }
}

// What one class holds now, and how many moves it has ever begun.
pub data Usage {
  objects: Size,
  // All of its pages: full, partly used and draining.
  pages: Size,
  partial_pages: Size,
  // Pages whose objects are all moving out.
  draining_pages: Size,
  pending_moves: Size,
  moves_begun: Int,
}

type Slot { page: Id<Page>, address: Address }
type Extent { address: Address, size: u32 }

// Every read and write waits for one of these, so it's kept small.
type Object { serial: Serial, place: Place }

type Page {
  class: u32,
  residents: Chain<Object> = Chain.new(),
  // The pending moves whose source slots are here.
  departures: Chain<Move> = Chain.new(),
  free_slots: FreeSlots = FreeSlots.new(),
}

type Class {
  slot_size: u32,
  slots_per_page: u32,
  tolerance: Tolerance,
  // A page joins the front of this chain when it stops being full, and new objects go there. The
  // page at the back has had the longest to empty, so it's designated to fill holes.
  partial: Chain<Page> = Chain.new(),
  // Pages that have departures and no residents.
  draining: Chain<Page> = Chain.new(),
  object_count: u32 = 0,
  page_count: u32 = 0,
  pending_moves: u32 = 0,
  moves_begun: Int = 0,
}

pub type Heap {
  pub readonly layout: Layout,
  pub readonly slice_size: SliceSize,
  memory: Memory,
  classes: List<Class>,
  pages: Pool<Page>,
  objects: Pool<Object>,
  // The sizes that don't fit in a Place, by their objects' ids. It's empty if no class is that
  // large.
  large_sizes: List<u32>,
  moves: Pool<Move>,
  // The pending moves, oldest first. Their pool's own links are for their pages' departures.
  queue: Chain<Move> = Chain.new(),
  queue_links: Links<Move>,
  draining_pages: u32 = 0,
}
  claim every pub method {
    if (old self).is_within_tolerance() { @is_within_tolerance() }
  }
  claim every pub method {
    every handle: Handle {
      if (old self).has_expired(handle) { @has_expired(handle) }
    }
  }

// Takes and touches all the memory that the heap will ever use, so call it at startup.
pub fn Heap.new(take layout: Layout, limits: Limits) -> Heap {
  claim result.is_within_tolerance()

  classes = List.filled_by(layout.classes.size, class => Class {
    slot_size: u32(layout.classes[class].size),
    slots_per_page: u32(layout.objects_per_page(class)),
    tolerance: layout.classes[class].tolerance,
  })

  memory = Memory.new(limits.pages, layout.page_size)
  max_moves = max_pending_moves(classes, limits)
  has_large = layout.classes.any(class => is_large(class.size))
  Heap {
    layout,
    slice_size: limits.slice_size,
    memory,
    classes,
    pages: Pool.new(limits.pages, 2 * classes.size, Page { class: 0 }),
    objects: Pool.new(limits.objects, limits.pages, Object {
      serial: Serial(0),
      place: Place.at(0, 0),
    }),
    large_sizes: touched_list(if has_large { limits.objects + 1 } else { 0 }, u32(0)),
    moves: Pool.new(max_moves, limits.pages, Move {
      object: Id<Object>(0),
      size: 0,
      source: 0,
      target: 0,
    }),
    queue_links: Links.new(max_moves, 1),
  }
}

// Makes an object of exactly `size` bytes. They aren't cleared, since that would take longer for a
// larger object, so until they're written they may hold what an earlier object left.
pub fn Heap.allocate(edit self, size: Size) -> Handle fails AllocateError {
  claim terminates
  claim never allocates
  claim if fails { identical(self, old self) }
  claim if succeeds { @has(result) and not (old self).has_expired(result) }

  class_index = @layout.class_of(size) else fail :too_large
  if @objects.vacancies == 0 { fail :too_many_objects }
  if @classes[class_index].partial.size == 0 { @open_page(class_index) }

  page = @classes[class_index].partial.first() else panic("the class has a page with room")
  slot = match @pages.at(page).departures.first() {
    some(move) => @undo_move(move)
    none => @take_slot(page)
  }

  id = @objects.acquire(proof_only(class_index))
  serial = @objects.at(id).serial.on_allocate(slot.address, class_index)
  @objects.at(id) = Object { serial, place: Place.at(slot.address, size) }
  if is_large(size) { @large_sizes[u32(id)] = u32(size) }
  @objects.push_front(edit @pages.at(slot.page).residents, id, proof_only(Int(slot.page)))

  edit class = @classes[class_index]
  class.object_count += 1
  if @pages.at(page).residents.size == class.slots_per_page {
    @pages.unlink(edit class.partial, page)
  }

  Handle { index: u32(id), serial }
}

// Frees an object. If its hole would give the class more partly used pages than it tolerates, one
// other object moves into the hole. If that one is larger than a slice, `step` has to finish the
// move.
pub fn Heap.free(edit self, handle: Handle) fails AccessError {
  claim terminates
  claim never allocates
  claim Memory.copy_part.calls.size <= 1
  claim before Memory.copy_part(size: size) { size <= old @slice_size }
  claim fails == not (old self).has(handle)
  claim if fails { identical(self, old self) }
  claim not @has(handle)
  claim if succeeds { @has_expired(handle) }
  claim every other: Handle { other == handle or @has(other) == (old self).has(other) }

  // At most one object moves, and none in a class that's below its tolerance.
  claim Heap.fill_hole.calls.size <= 1
  claim every index, was in old @classes {
    @classes[index].moves_begun <= was.moves_begun + Int(was.partial.size >= was.tolerance)
  }

  id = @find(handle) else fail :stale_handle
  hole = @remove_object(id)

  // The handle is here long before the record, so the choice below needn't wait for the record.
  class_index = handle.serial.class() else @pages.at(hole.page).class
  edit class = @classes[class_index]
  class.object_count -= 1
  was_full = @pages.at(hole.page).residents.size + 1 == class.slots_per_page
  if was_full and class.partial.size >= class.tolerance {
    @fill_hole(class_index, hole)
  } else {
    if was_full {
      @pages.push_front(edit class.partial, hole.page, proof_only(partial_chain(class_index)))
    }

    @release_slot(hole)
    @close_if_empty(hole.page)
  }
}

pub fn Heap.has(self, handle: Handle) -> Bool { @find(handle) is not none }

// Borrows all of an object's bytes, without copying them.
pub fn Heap.bytes(self, handle: Handle) -> [u8] fails AccessError {
  claim terminates
  claim never allocates

  // This way the bytes are usually loaded while the record is, and not after it.
  @memory.bytes.prefetch(handle.serial.likely_address())
  Extent { address, size } = @extent(@find(handle) else fail :stale_handle)
  @memory.load(address, size)
}

// Overwrites part of an object, starting `offset` bytes into it.
pub fn Heap.write(edit self, handle: Handle, offset: Int, bytes: [u8]) fails AccessError {
  claim terminates
  claim never allocates
  claim if fails { identical(self, old self) }
  claim Memory.store.calls.size <= 2
  claim before Memory.store(bytes: stored) { stored.size <= bytes.size }

  id = @find(handle) else fail :stale_handle
  place = @objects.at(id).place
  size = place.size() else return @write_large_or_moving(id, offset, bytes)
  if not 0 <= offset <= Int(size) - bytes.size { fail :out_of_bounds }
  @memory.store(place.address(), offset, bytes)
}

pub fn Heap.usage(self, class: Size) -> Usage {
  require class < @layout.classes.size

  state = @classes[class]
  Usage {
    objects: state.object_count,
    pages: state.page_count,
    partial_pages: state.partial.size,
    draining_pages: state.draining.size,
    pending_moves: state.pending_moves,
    moves_begun: state.moves_begun,
  }
}

// The number of pages that belong to no class.
pub fn Heap.free_pages(self) -> Size { @pages.vacancies }

fn Heap.find(self, handle: Handle) -> Id<Object>? {
  id = try @objects.id_at(handle.index)
  if @objects.at(id).serial == handle.serial and handle.serial.is_in_use() { id } else { none }
}

// A moving object's bytes are in its source slot.
inline fn Heap.extent(self, id: Id<Object>) -> Extent {
  place = @objects.at(id).place
  if place.size() is some(size) { return Extent { address: place.address(), size } }

  move = @move_of(id) else return Extent { address: place.address(), size: @large_sizes[u32(id)] }
  Extent { address: @moves.at(move).source, size: @moves.at(move).size }
}

fn Heap.write_large_or_moving(edit self, id: Id<Object>, offset: Int, bytes: [u8])
    fails AccessError {
  Extent { address, size } = @extent(id)
  if not 0 <= offset <= size - bytes.size { fail :out_of_bounds }
  @memory.store(address, offset, bytes)
  if @move_of(id) is some(move) { @mirror_write(move, offset, bytes) }
}

// Returns the hole that the object leaves, which the caller has to fill or release.
fn Heap.remove_object(edit self, id: Id<Object>) -> Slot {
  if @move_of(id) is some(move) { @finish_move(move) }
  hole = @slot_at(@objects.at(id).place.address())
  @objects.at(id).serial = @objects.at(id).serial.on_free()
  @objects.unlink(edit @pages.at(hole.page).residents, id)
  @objects.release(id)
  hole
}

// Adds a page with no residents to a class's partly used ones.
fn Heap.open_page(edit self, class_index: Size) fails AllocateError {
  edit class = @classes[class_index]
  page = if class.draining.first() is some(draining) {
    @pages.unlink(edit class.draining, draining)
    @draining_pages -= 1
    draining
  } else {
    if @pages.vacancies == 0 {
      fail if @draining_pages > 0 { :pages_draining } else { :out_of_pages }
    }

    class.page_count += 1
    vacant = @pages.acquire(proof_only(class_index))
    free_slots = @memory.format(u32(vacant), class.slot_size, class.slots_per_page)
    @pages.at(vacant) = Page { class: u32(class_index), free_slots }
    vacant
  }

  @pages.push_front(edit class.partial, page, proof_only(partial_chain(class_index)))
}

// Gives up a partly used page, if it has lost its last resident.
fn Heap.close_if_empty(edit self, page: Id<Page>) {
  if @pages.at(page).residents.size > 0 { return }

  edit class = @classes[@pages.at(page).class]
  @pages.unlink(edit class.partial, page)
  @pages.push_front(edit class.draining, page, proof_only(draining_chain(@pages.at(page).class)))
  @draining_pages += 1
  @release_if_drained(page)
}

fn Heap.release_if_drained(edit self, page: Id<Page>) {
  if @pages.at(page).residents.size > 0 or @pages.at(page).departures.size > 0 { return }

  edit class = @classes[@pages.at(page).class]
  @pages.unlink(edit class.draining, page)
  @draining_pages -= 1
  class.page_count -= 1
  @pages.release(page)
}

fn Heap.take_slot(edit self, id: Id<Page>) -> Slot {
  edit page = @pages.at(id)
  address = @memory.take_slot(edit page.free_slots, u32(id), @classes[page.class].slot_size)
  Slot { page: id, address }
}

fn Heap.release_slot(edit self, slot: Slot) {
  @memory.release_slot(edit @pages.at(slot.page).free_slots, u32(slot.page), slot.address)
}

fn Heap.page_at(self, address: Address) -> Id<Page> { Id<Page>(@memory.page_at(address)) }

fn Heap.slot_at(self, address: Address) -> Slot { Slot { page: @page_at(address), address } }

// The numbers of the chains. A page's residents and its departures have the page's own number.
spec fn partial_chain(class: Int) -> Int { 2 * class + 1 }

spec fn draining_chain(class: Int) -> Int { 2 * class + 2 }

const queue_chain = 1

pub spec fn Heap.is_within_tolerance(self) -> Bool {
  @classes.size == @layout.classes.size and every index, class in @classes {
    class.partial.size <= class.tolerance and class.tolerance == @layout.classes[index].tolerance
  }
}

// Whether a handle refers to nothing, and can't be given out from now on.
pub spec fn Heap.has_expired(self, handle: Handle) -> Bool {
  id = @objects.id_at(handle.index) else return true
  u64(handle.serial) <= u64(@objects.at(id).serial) and not @has(handle)
}
