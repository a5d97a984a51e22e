// The heap's records of its objects, pages and classes, and how a call changes them.
//
// A handle names an object's record, which says where its bytes are. Each page chains its objects,
// and each class chains its partly used pages, so no call has to search for anything. Only `new`
// may have a loop, which puts a ceiling on the others' work. test/no_loops.tests checks that.

part of heap

type Slot { page: Id<Page>, address: Address }
type Extent { address: Address, size: u32 }

// Every read and write waits for one of these, so it's kept small.
type Object { serial: Serial, place: Place }

type Page {
  class: u32,
  residents: Chain<Object> = Chain.new(),
  // The pending moves whose source slots are here.
  departures: Chain<Move> = Chain.new(),
  free_slots: FreeSlots = FreeSlots.new(),
}

type Class {
  slot_size: u32,
  slots_per_page: u32,
  tolerance: Tolerance,
  // A page joins the front of this chain when it stops being full, and new objects go there. The
  // page at the back has had the longest to empty, so it's designated to fill holes.
  partial: Chain<Page> = Chain.new(),
  // Pages that have departures and no residents.
  draining: Chain<Page> = Chain.new(),
  object_count: u32 = 0,
  page_count: u32 = 0,
  pending_moves: u32 = 0,
  moves_begun: Int = 0,
  reserve: u32 = 0,
  // The fewest pages that hold `reserve` objects.
  reserved_pages: u32 = 0,
  cap: Cap? = none,
}

// This is apart from the Heap, whose claims have to hold whenever it's passed to a helper.
type State {
  slice_size: SliceSize,
  memory: Memory,
  classes: List<Class>,
  pages: Pool<Page>,
  objects: Pool<Object>,
  // The sizes that don't fit in a Place, by their objects' ids. It's empty if no class is that
  // large.
  large_sizes: List<u32>,
  moves: Pool<Move>,
  // The pending moves, oldest first. Their pool's own links are for their pages' departures.
  queue: Chain<Move> = Chain.new(),
  queue_links: Links<Move>,
  spare: Spare,
  layout: ProofOnly<Layout>,
  // Each class's reserve and cap, kept apart so that a helper needn't claim to leave them alone.
  reserves: ProofOnly<List<Int>>,
  caps: ProofOnly<List<Cap?>>,
  // By each object's id, what it should hold, and the address where it is or where it's going.
  contents: ProofOnly<List<List<u8>>>,
  homes: ProofOnly<List<Int>>,
  // The id of the object that has the slot at each address.
  holders: ProofOnly<List<Int>>,
}

// The numbers of the chains. A page's residents and its departures have the page's own number.
spec fn partial_chain(class: Int) -> Int { 2 * class + 1 }

spec fn draining_chain(class: Int) -> Int { 2 * class + 2 }

const queue_chain = 1

fn State.new(layout: Layout, limits: Limits) -> State {
  claim result.is_balanced()
  claim identical(result.layout, layout) and result.slice_size == limits.slice_size
  claim result.pages.values.size == limits.pages + 1 and result.pages.vacancies == limits.pages
  claim result.objects.values.size == limits.objects + 1
    and result.objects.vacancies == limits.objects
  claim every class in result.objects.class_of { class == vacant }
  claim every class in result.classes { class.reserve == 0 and class.cap is none }
  claim result.spare.objects == limits.objects and result.spare.pages == limits.pages

  classes = List.filled_by(layout.classes.size, class => Class {
    slot_size: u32(layout.classes[class].size),
    slots_per_page: u32(layout.objects_per_page(class)),
    tolerance: layout.classes[class].tolerance,
  })

  max_moves = max_pending_moves(layout, limits)
  has_large = layout.classes.any(class => is_large(class.size))
  no_object = Object { serial: Serial(0), place: Place.at(0, 0) }
  no_move = Move { object: Id<Object>(0), size: 0, source: 0, target: 0 }
  state = State {
    slice_size: limits.slice_size,
    memory: Memory.new(limits.pages, layout.page_size),
    classes,
    pages: Pool.new(limits.pages, 2 * classes.size, Page { class: 0 }),
    objects: Pool.new(limits.objects, limits.pages, no_object),
    large_sizes: touched_list(if has_large { limits.objects + 1 } else { 0 }, u32(0)),
    moves: Pool.new(max_moves, limits.pages, no_move),
    queue_links: Links.new(max_moves, 1),
    spare: Spare { objects: limits.objects, pages: limits.pages, settled_pages: limits.pages },
    layout: proof_only(layout),
    reserves: proof_only(range_list(0, layout.classes.size).map(_ => 0)),
    caps: proof_only(classes.map(class => class.cap)),
    contents: proof_only(range_list(0, limits.objects + 1).map(_ => List<u8>())),
    homes: proof_only(range_list(0, limits.objects + 1).map(_ => 0)),
    holders: proof_only(range_list(0, limits.pages * layout.page_size).map(_ => nobody)),
  }

  prove state.classes_are_sound()
  prove state.pages_are_sound()
  prove state.is_sound()
  state
}

inline fn State.allocate(edit self, class_index: Size, size: Size) -> Handle fails AllocateError {
  spec was = (old @classes)[class_index]
  spec is_full = was.partial.size == 0 and was.draining.size == 0
  spec is_at_cap = was.cap is some(cap) and was.object_count >= max(cap, Int(was.reserve))
  spec lacks_object = was.object_count >= was.reserve and old @spare.objects == 0
  spec lacks_page = is_full and was.page_count >= was.reserved_pages and old @spare.pages == 0

  proved require @is_balanced() and @layout.is_class_of(size, class_index)
  claim never panics except [counter_is_full]
  claim @is_balanced() and @has_moves_begun_of(old self)
  claim if succeeds { @has_added(old self, result, class_index, size) }
  claim if succeeds {
    every index, class in @classes {
      class.page_count == (old @classes)[index].page_count + Int(index == class_index and is_full)
    }
  }

  claim if succeeds {
    @queue.size == old @queue.size - 1
      or (@queue.size == old @queue.size
        and @homes == (old @homes).with_item_at(result.index, @homes[result.index]))
  }

  claim if fails { identical(self, old self) }
  claim @spare.objects + objects_tied_by(@classes[class_index])
    == old @spare.objects + objects_tied_by(was)
  claim @spare.pages + pages_tied_by(@classes[class_index]) == old @spare.pages + pages_tied_by(was)
  claim (fails :at_cap) == is_at_cap
  claim (fails :too_many_objects) == (lacks_object and not is_at_cap)
  claim if not is_at_cap and not lacks_object { fails == lacks_page }
  claim if fails :pages_draining { old @spare.settled_pages > 0 }
  claim if fails :out_of_pages { old @spare.settled_pages == 0 }
  claim never fails :too_large

  proof @room_is_vacant(class_index)
  proof @pages.links.describe(partial_chain(class_index))
  proof @pages.links.describe(draining_chain(class_index))

  // All of a class's refusals are here, in their order, and come before any change.
  if @classes[class_index].room_under_cap() == 0 { fail :at_cap }
  if @is_out_of_objects(class_index) { fail :too_many_objects }
  page = @classes[class_index].partial.first() else {
    if @classes[class_index].draining.first() is none and @is_out_of_pages(class_index) {
      fail if @spare.settled_pages > 0 { :pages_draining } else { :out_of_pages }
    }

    @open_page(class_index)
  }

  prove @is_balanced_but(Int(page), 0) and @is_open(Int(page), class_index)
  proof @moves.links.describe(Int(page))
  spec was_open = self
  slot = match @pages.at(page).departures.first() {
    some(move) => @undo_move(move)
    none => @take_slot(page)
  }

  handle = @add_object(class_index, size, slot)
  prove @tallies().residents == was_open.tallies().add_residents(Int(page), 1).residents
  prove @is_balanced_but(Int(page), 0)
  prove @pages.at(page).residents.size == @tallies().residents[Int(page)]
  prove @classes[class_index].slots_per_page == @layout.objects_per_page(class_index)
  edit class = @classes[class_index]
  if @pages.at(page).residents.size == class.slots_per_page {
    @pages.unlink(edit class.partial, page)
  }

  handle
}

inline fn State.free(edit self, id: Id<Object>, serial: Serial) {
  spec freed_class = (old @objects.class_of)[Int(id)]
  spec must_move = (old self).must_move_for(Int(id))

  proved require @is_balanced() and @objects.has(Int(id)) and @objects.at(id).serial == serial
  claim never panics except [counter_is_full]
  claim Memory.copy_part.calls.size <= 1
  claim before Memory.copy_part(size: copied) { copied <= old @slice_size }
  claim @is_balanced() and @has_no_new_page(old self)
  claim @has_removed(old self, id)
  claim @has_contents_of(old self, except: Int(id))
  claim @has_begun(old self, freed_class, Int(must_move))
  claim if must_move { @has_moved_one(old self, freed_class) } else { @homes == old @homes }

  if @move_of(id) is some(move) { @finish_move(move) }
  prove @is_balanced() and @is_at_rest(id) and @must_move_for(Int(id)) == must_move
  prove @has_serials_of(old self, except: nobody) and @objects.class_of == old @objects.class_of
  prove @has_contents_of(old self, except: Int(id))
  hole = @slot_at(@objects.at(id).place.address())

  // The handle is here long before the record, so the choice below needn't wait for the record.
  class_index = serial.class() else @pages.at(hole.page).class
  prove class_index == freed_class and @objects.links.chain_of[Int(id)] == Int(hole.page)
  proof @objects.links.describe(Int(hole.page))
  proof @pages.links.describe(partial_chain(class_index))
  proof @partial_needs_two_slots(class_index)
  @remove_object(class_index, id, hole.page)
  prove @is_balanced_but(Int(hole.page), 1) and @is_hole(hole, class_index)
  prove @has_removed(old self, id) and @has_contents_of(old self, except: Int(id))
  prove @pages.at(hole.page).residents.size < @classes[class_index].slots_per_page

  edit class = @classes[class_index]
  was_full = @pages.at(hole.page).residents.size + 1 == class.slots_per_page
  if was_full and class.partial.size >= class.tolerance {
    @fill_hole(class_index, hole)
  } else {
    if was_full {
      @pages.push_front(edit class.partial, hole.page, proof_only(partial_chain(class_index)))
    }

    @release_slot(hole)
    @close_if_empty(hole.page)
  }
}

inline fn State.write(edit self, id: Id<Object>, offset: Int, bytes: [u8]) fails AccessError {
  proved require @is_sound() and @objects.has(Int(id))
  claim never panics
  claim @has_written(old self, id, offset, bytes, succeeds)
  claim if fails { fails :out_of_bounds and identical(self, old self) }

  place = @objects.at(id).place
  size = place.size() else return @write_large_or_moving(id, offset, bytes)
  if not 0 <= offset <= Int(size) - bytes.size { fail :out_of_bounds }
  @memory.store(place.address(), offset, bytes)
  @contents = proof_only(@contents_after(id, offset, bytes))
}

fn State.find(self, handle: Handle) -> Id<Object>? {
  id = try @objects.id_at(handle.index)
  if @objects.at(id).serial == handle.serial and handle.serial.is_in_use() { id } else { none }
}

// A moving object's bytes are in its source slot.
inline fn State.extent(self, id: Id<Object>) -> Extent {
  proved require @is_sound() and @objects.has(Int(id))
  claim never panics
  claim result.size == @contents[Int(id)].size and @has_bytes(Int(id), result.address, result.size)
  claim @holders[result.address] == Int(id) and @memory.is_taken(result.address)
  claim if @is_at_rest(id) {
    result.address == @homes[Int(id)]
  } else {
    result.address == @moves.values[@objects.at(id).place.address()].source
  }

  place = @objects.at(id).place
  if place.size() is some(size) { return Extent { address: place.address(), size } }

  move = @move_of(id) else return Extent { address: place.address(), size: @large_sizes[u32(id)] }
  Extent { address: @moves.at(move).source, size: @moves.at(move).size }
}

fn State.write_large_or_moving(edit self, id: Id<Object>, offset: Int, bytes: [u8])
    fails AccessError {
  proved require @is_sound() and @objects.has(Int(id))
  claim never panics
  claim @has_written(old self, id, offset, bytes, succeeds)
  claim if fails { fails :out_of_bounds and identical(self, old self) }

  Extent { address, size } = @extent(id)
  if not 0 <= offset <= size - bytes.size { fail :out_of_bounds }
  @memory.store(address, offset, bytes)
  if @move_of(id) is some(move) { @mirror_write(move, offset, bytes) }
  @contents = proof_only(@contents_after(id, offset, bytes))
}

inline fn State.add_object(edit self, class_index: Size, size: Size, slot: Slot) -> Handle {
  proved require @is_sound() and @is_hole(slot, class_index) and @objects.vacancies > 0
  proved require @layout.is_class_of(size, class_index)
  proved require @spare.objects > 0
    or @objects.class_of.count_of(class_index) < @reserves[class_index]
  claim never panics except [counter_is_full]
  claim @is_sound()
    and @has_moves_begun_of(old self)
    and @has_added(old self, result, class_index, size)
  claim @tallies() == (old self).tallies().add_residents(Int(slot.page), 1)
  claim @homes == (old @homes).with_item_at(result.index, slot.address)
  claim @spare.objects + objects_tied_by(@classes[class_index])
    == old @spare.objects + objects_tied_by((old @classes)[class_index])

  id = @objects.acquire(proof_only(class_index))
  serial = @objects.at(id).serial.on_allocate(slot.address, class_index)
  @objects.at(id) = Object { serial, place: Place.at(slot.address, size) }
  if is_large(size) { @large_sizes[u32(id)] = u32(size) }
  @objects.push_front(edit @pages.at(slot.page).residents, id, proof_only(Int(slot.page)))
  proof count_is_below_size(@objects.class_of, class_index)
  @gain_object(class_index)
  proof @memory.describe(slot.address)
  @contents = proof_only(@contents.with_item_at(Int(id), @memory.contents[slot.address][..size]))
  @homes = proof_only(@homes.with_item_at(Int(id), slot.address))
  @holders = proof_only(@holders.with_item_at(slot.address, Int(id)))
  Handle { index: u32(id), serial }
}

// The object's slot becomes a hole, which the caller has to fill or release.
inline fn State.remove_object(edit self, class_index: Size, id: Id<Object>, page: Id<Page>) {
  proved require @is_sound() and @is_at_rest(id) and @objects.class_of[Int(id)] == class_index
  proved require @objects.links.chain_of[Int(id)] == Int(page)
  claim never panics except [counter_is_full]
  claim @is_sound() and @has_moves_begun_of(old self) and @has_removed(old self, id)
  claim @tallies() == (old self).tallies().add_residents(Int(page), -1)
  claim @holders == (old @holders).with_item_at(@homes[Int(id)], nobody)

  proof @spare_is_bounded(class_index)
  @holders = proof_only(@holders.with_item_at(@homes[Int(id)], nobody))
  @objects.at(id).serial = @objects.at(id).serial.on_free()
  @objects.unlink(edit @pages.at(page).residents, id)
  @objects.release(id)
  @lose_object(class_index)
}

// Gives a class that has no partly used page an empty one to fill. That's one of its own draining
// pages if it has any, and otherwise a new one.
fn State.open_page(edit self, class_index: Size) -> Id<Page> {
  spec was = (old @classes)[class_index]
  spec is_full = was.draining.size == 0

  proved require @is_balanced()
    and class_index < @classes.size
    and @classes[class_index].partial.size == 0
  proved require not is_full or was.page_count < was.reserved_pages or @spare.pages > 0
  claim never panics
  claim @spare.objects == old @spare.objects
  claim @spare.pages + pages_tied_by(@classes[class_index]) == old @spare.pages + pages_tied_by(was)
  claim result == @classes[class_index].partial.front
  claim @is_balanced_but(Int(result), 0) and @is_open(Int(result), class_index)
  claim @has_moves_begun_of(old self)
  claim every index, class in @classes {
    class.page_count == (old @classes)[index].page_count + Int(index == class_index and is_full)
  }

  proof @room_is_vacant(class_index)
  proof @spare_is_bounded(class_index)
  proof @pages.links.describe(draining_chain(class_index))
  page = if @classes[class_index].draining.first() is some(draining) {
    @stop_draining(class_index, draining)
    draining
  } else {
    @new_page(class_index)
  }

  edit class = @classes[class_index]
  @pages.push_front(edit class.partial, page, proof_only(partial_chain(class_index)))
  proof @pages.links.describe(partial_chain(class_index))
  prove @classes[class_index].partial.front == page
  proof @one_class_changed(old self, class_index)
  prove @classes_are_sound()
  prove @pages_are_sound()
  prove @objects_are_sound()
  prove @moves_are_sound()
  prove @is_open(Int(page), class_index)
  page
}

// Gives a free page to a class, divided into its slots. The caller puts it in a chain.
inline fn State.new_page(edit self, class_index: Size) -> Id<Page> {
  proved require @is_balanced() and class_index < @classes.size and @pages.vacancies > 0

  page = @pages.acquire(proof_only(class_index))
  @gain_page(class_index)
  class = @classes[class_index]
  free_slots = @memory.format(u32(page), class.slot_size, class.slots_per_page)
  @pages.at(page) = Page { class: u32(class_index), free_slots }
  page
}

// Gives up a partly used page, if it has lost its last resident.
fn State.close_if_empty(edit self, page: Id<Page>) {
  proved require @is_balanced_but(Int(page), 0) and @pages.has(Int(page))
  proved require @is_open(Int(page), @pages.class_of[Int(page)])
  claim never panics
  claim @is_balanced() and @has_moves_begun_of(old self) and @has_no_new_page(old self)

  if @pages.at(page).residents.size > 0 { return }

  class_index = @pages.at(page).class
  proof @spare_is_bounded(class_index)
  @pages.unlink(edit @classes[class_index].partial, page)
  @start_draining(class_index, page)
  proof @one_class_changed(old self, class_index)
  @release_if_drained(page)
}

fn State.release_if_drained(edit self, page: Id<Page>) {
  proved require @is_balanced_but(Int(page), 0) and @pages.has(Int(page))
  proved require @pages.links.chain_of[Int(page)]
    == chain_for(@layout, @pages.class_of[Int(page)], @tallies().residents[Int(page)])
  claim never panics
  claim @is_balanced() and @has_moves_begun_of(old self) and @has_no_new_page(old self)
  claim every index, class in @classes { class.partial == (old @classes)[index].partial }
  claim @has_settled_counts_of(old self)

  if @pages.at(page).residents.size > 0 or @pages.at(page).departures.size > 0 { return }

  proof @spare_is_bounded(@pages.at(page).class)
  @lose_drained_page(@pages.at(page).class, page)
  proof @objects.links.describe(Int(page))
  proof @moves.links.describe(Int(page))
  @pages.release(page)
}

fn State.take_slot(edit self, id: Id<Page>) -> Slot {
  proved require @is_sound() and @pages.has(Int(id))
  proved require @memory.formats[Int(id)].taken < @memory.formats[Int(id)].slots
  claim never panics
  claim @follows(old self) and result.page == id and @is_hole(result, @pages.class_of[Int(id)])
  claim @tallies() == (old self).tallies().add_taken(Int(id), 1)

  edit page = @pages.at(id)
  address = @memory.take_slot(edit page.free_slots, u32(id), @classes[page.class].slot_size)
  @holders = proof_only(@holders.with_item_at(address, nobody))
  Slot { page: id, address }
}

fn State.release_slot(edit self, slot: Slot) {
  proved require @is_sound() and @is_hole(slot, @pages.class_of.get(Int(slot.page)) else vacant)
  claim never panics
  claim @follows(old self) and @tallies() == (old self).tallies().add_taken(Int(slot.page), -1)
  claim @memory.page_of == (old @memory.page_of).with_item_at(slot.address, no_page)

  @memory.release_slot(edit @pages.at(slot.page).free_slots, u32(slot.page), slot.address)
}

inline fn State.slot_at(self, address: Address) -> Slot {
  proved require @memory.is_taken(address)

  Slot { page: Id<Page>(@memory.page_at(address)), address }
}
