// Filling a hole by moving an object into it, at once or in slices.
//
// A moving object is a resident of its target's page from the start, so pages fill and empty just
// as if the move were instant. But its source slot keeps all of its bytes until the last slice is
// copied. So a read never has to join two halves, and a move can be dropped at any point.
//
// A source slot is room that no other object can have yet. So when an allocation picks its page,
// the move is undone, and the new object takes the target instead. That's why a full page has no
// departures, and why a class with a move pending never needs another page.

part of heap

// The first `copied` bytes of the target are the same as the object's.
type Move { object: Id<Object>, size: u32, source: Address, target: Address, copied: u32 = 0 }

inline fn State.step(edit self) {
  proved require @is_balanced()
  claim never panics
  claim Memory.copy_part.calls.size <= 1
  claim before Memory.copy_part(size: copied) { copied <= old @slice_size }
  claim @is_balanced() and @follows(old self) and @has_no_new_page(old self)
  claim @contents == old @contents
  claim @has_settled_counts_of(old self)
  claim if (old self).bytes_left_in_oldest_move() > @slice_size {
    @queue == old @queue
      and @bytes_left_in_oldest_move() == (old self).bytes_left_in_oldest_move() - @slice_size
  } else {
    @queue.size == max(old @queue.size - 1, 0)
  }

  move = @queue.first() else return
  @copy_slice(move)
  if @moves.at(move).copied == @moves.at(move).size { @finish_move(move) }
}

// Only an object that's larger than a slice can be left pending, and then it holds two slots.
fn max_pending_moves(layout: Layout, limits: Limits) -> Capacity {
  claim result == min(limits.objects, limits.pages * most_sliced(layout, limits.slice_size) / 2)

  smallest = layout.classes.find_where(class => class.size > limits.slice_size) else return 0
  min(limits.objects, limits.pages * layout.objects_per_page(smallest) / 2)
}

inline fn State.move_of(self, object: Id<Object>) -> Id<Move>? {
  Id<Move>(try @objects.at(object).place.move_number())
}

// Moves one object from the class's designated page, so that the hole's page stays full.
inline fn State.fill_hole(edit self, class_index: Size, hole: Slot) {
  proved require @has_hole_to_fill(class_index, hole) and @classes[class_index].partial.size > 0
  claim never panics except [counter_is_full]
  claim Memory.copy_part.calls.size <= 1
  claim before Memory.copy_part(size: copied) { copied <= old @slice_size }
  claim @is_balanced() and @has_serials_of(old self, except: nobody) and @has_no_new_page(old self)
  claim @has_begun(old self, class_index, 1) and @has_moved_one(old self, class_index)

  @record_move_begun(class_index)
  proof @pages.links.describe(partial_chain(class_index))
  designated = @classes[class_index].partial.last()
    else panic("a class at its tolerance has a partly used page")
  prove @is_open(Int(designated), class_index) and designated != hole.page

  proof @objects.links.describe(Int(designated))
  mover = @pages.at(designated).residents.first() else panic("a partly used page has a resident")
  @send(mover, designated, hole)
  @prefetch_next_mover(designated)
  @close_if_empty(designated)
}

inline fn State.send(edit self, mover: Id<Object>, from: Id<Page>, hole: Slot) {
  spec was = (old self).tallies()

  proved require @is_sound()
    and has_holes(@tallies(), Int(hole.page), 1)
    and @objects.has(Int(mover))
  proved require @objects.links.chain_of[Int(mover)] == Int(from)
    and @is_hole(hole, @objects.class_of[Int(mover)])
  claim never panics
  claim Memory.copy_part.calls.size <= 1
  claim before Memory.copy_part(size: copied) { copied <= old @slice_size }
  claim @follows(old self) and @homes == (old @homes).with_item_at(Int(mover), hole.address)
  claim has_holes(@tallies(), no_page, 0)
  claim @tallies().residents
    == was.add_residents(Int(from), -1).add_residents(Int(hole.page), 1).residents
  claim every page, taken in @tallies().taken { page == Int(from) or taken == was.taken[page] }

  // If it's still on its way to that page, it starts again and goes straight to the hole.
  if @move_of(mover) is some(earlier) {
    spec source = @moves.links.chain_of[Int(earlier)]
    target = @undo_move(earlier)
    prove target.page == from and @objects.links.chain_of[Int(mover)] == source
    @release_slot(target)
  }

  prove @is_at_rest(mover) and @is_hole(hole, @objects.class_of[Int(mover)])
  prove has_holes(@tallies(), Int(hole.page), 1)

  Extent { address, size } = @extent(mover)
  if size <= @slice_size {
    // An object this small has never been left moving, so its slot is in that page.
    @move_at_once(mover, size, Slot { page: from, address }, hole)
  } else {
    proof @has_room_to_move(mover, hole)
    @begin_move(mover, size, @slot_at(address), hole)
  }
}

inline fn State.record_move_begun(edit self, class_index: Size) {
  proved require @is_sound() and class_index < @classes.size
  claim never panics except [counter_is_full]
  claim @is_sound() and @has_begun(old self, class_index, 1)

  edit class = @classes[class_index]
  class.moves_begun = class.moves_begun.checked_add(1) else counter_is_full()
}

// A designated page gives up its residents in order, so each move can load what the next two need.
inline fn State.prefetch_next_mover(self, designated: Id<Page>) {
  proved require @is_sound() and @pages.has(Int(designated))
  claim never panics

  proof @objects.links.describe(Int(designated))
  next = @pages.at(designated).residents.first() else return
  @memory.bytes.prefetch(@objects.at(next).place.address())
  @objects.prefetch_after(next)
}

inline fn State.move_at_once(edit self, object: Id<Object>, size: u32, source: Slot, target: Slot) {
  proved require @is_sound() and @can_move(object, size, source, target) and size <= @slice_size
  claim never panics
  claim Memory.copy_part.calls.size <= 1
  claim before Memory.copy_part(size: copied) { copied <= old @slice_size }
  claim @follows(old self) and @homes == (old @homes).with_item_at(Int(object), target.address)
  claim @tallies()
    == (old self).tallies()
      .add_residents(Int(source.page), -1)
      .add_residents(Int(target.page), 1)
      .add_taken(Int(source.page), -1)

  @change_home(object, source.page, target)
  @memory.copy_part(source.address, target.address, 0, size)
  @objects.at(object).place = Place.at(target.address, size)
  @holders = proof_only(@holders.with_item_at(source.address, nobody))
  @release_slot(source)
}

// Copies the move's first slice, and leaves the rest pending.
fn State.begin_move(edit self, object: Id<Object>, size: u32, source: Slot, target: Slot) {
  proved require @is_sound() and @can_move(object, size, source, target)
  proved require size > @slice_size and @moves.vacancies > 0
  claim never panics
  claim Memory.copy_part.calls.size <= 1
  claim before Memory.copy_part(size: copied) { copied <= old @slice_size }
  claim @follows(old self) and @homes == (old @homes).with_item_at(Int(object), target.address)
  claim @tallies()
    == (old self).tallies()
      .add_residents(Int(source.page), -1)
      .add_departures(Int(source.page), 1)
      .add_residents(Int(target.page), 1)

  @change_home(object, source.page, target)
  id = @moves.acquire(proof_only(@objects.class_of[Int(object)]))
  @moves.at(id) = Move { object, size, source: source.address, target: target.address }
  @queue_links.push_back(edit @queue, id, proof_only(queue_chain))
  @objects.at(object).place = Place.moving(u32(id))

  edit page = @pages.at(source.page)
  @moves.push_front(edit page.departures, id, proof_only(Int(source.page)))
  proof count_is_below_size(@moves.class_of, page.class)
  @classes[page.class].pending_moves += 1
  @copy_slice(id)
}

fn State.copy_slice(edit self, id: Id<Move>) {
  spec was = (old @moves.values)[Int(id)]

  proved require @is_sound() and @moves.has(Int(id))
  claim never panics
  claim Memory.copy_part.calls.size <= 1
  claim before Memory.copy_part(size: copied) { copied <= old @slice_size }
  claim @is_sound() and @memory.formats == old @memory.formats
  claim @moves.at(id).size == was.size
    and @moves.at(id).copied == min(was.copied + @slice_size, was.size)

  move = @moves.at(id)
  size = min(Int(move.size - move.copied), @slice_size)
  @memory.copy_part(move.source, move.target, move.copied, size)
  @moves.at(id).copied += u32(size)
}

// Repeats a write in the part of the target that has been copied, which no later slice will cover.
inline fn State.mirror_write(edit self, id: Id<Move>, offset: Int, bytes: [u8]) {
  proved require @moves.values.get(Int(id)) is some(move)
    and @memory.has_room(move.target, offset, bytes.size)

  move = @moves.at(id)
  if offset < move.copied {
    @memory.store(move.target, offset, bytes.first_items(move.copied - offset))
  }
}

fn State.finish_move(edit self, id: Id<Move>) {
  spec was = (old @moves.values)[Int(id)]

  proved require @is_balanced() and @moves.has(Int(id))
  claim never panics
  claim @is_balanced() and @follows(old self) and @has_no_new_page(old self)
  claim every index, class in @classes { class.partial == (old @classes)[index].partial }
  claim @has_settled_counts_of(old self)
  claim @is_at_rest(was.object) and @has_contents_of(old self, except: Int(was.object))
  claim if was.copied == was.size { @contents == old @contents }
  claim @queue.size == old @queue.size - 1

  source = @arrive(id)
  @release_slot(source)
  @release_if_drained(source.page)
}

// Leaves the object in its target slot, whether or not all of its bytes have got there, and returns
// the hole at its source.
inline fn State.arrive(edit self, id: Id<Move>) -> Slot {
  spec was = (old @moves.values)[Int(id)]

  proved require @is_sound() and @moves.has(Int(id))
  claim never panics
  claim @follows(old self) and @is_hole(result, (old @moves.class_of)[Int(id)])
  claim @tallies() == (old self).tallies().add_departures(Int(result.page), -1)
  claim @is_at_rest(was.object) and @has_contents_of(old self, except: Int(was.object))
  claim if was.copied == was.size { @contents == old @contents }
  claim @queue.size == old @queue.size - 1

  move = @moves.at(id)
  source = @slot_at(move.source)
  @forget_move(id, source.page)
  @objects.at(move.object).place = Place.at(move.target, move.size)
  @holders = proof_only(@holders.with_item_at(move.source, nobody))
  proof @memory.describe(move.target)
  @contents =
    proof_only(@contents.with_item_at(Int(move.object), @memory.contents[move.target][..move.size]))
  source
}

// Leaves the object in its source slot, and returns the hole that it was to fill.
fn State.undo_move(edit self, id: Id<Move>) -> Slot {
  spec was = (old @moves.values)[Int(id)]
  spec from = (old @moves.links.chain_of)[Int(id)]

  proved require @is_sound() and @moves.has(Int(id))
  claim never panics
  claim @follows(old self) and @is_hole(result, (old @moves.class_of)[Int(id)])
  claim result.address == was.target and @is_at_rest(was.object)
  claim @queue.size == old @queue.size - 1
  claim @tallies()
    == (old self).tallies()
      .add_residents(from, 1)
      .add_departures(from, -1)
      .add_residents(Int(result.page), -1)
  claim @homes == (old @homes).with_item_at(Int(was.object), was.source)
  claim @holders == (old @holders).with_item_at(was.target, nobody)

  move = @moves.at(id)
  source = @slot_at(move.source)
  hole = @slot_at(move.target)
  @forget_move(id, source.page)
  @change_home(move.object, hole.page, source)
  @objects.at(move.object).place = Place.at(move.source, move.size)
  @holders = proof_only(@holders.with_item_at(move.target, nobody))
  hole
}

// The caller decides what becomes of the move's object and its two slots.
inline fn State.forget_move(edit self, id: Id<Move>, source: Id<Page>) {
  proved require @is_sound() and @moves.has(Int(id))
  proved require @moves.links.chain_of[Int(id)] == Int(source)
  claim never panics
  claim @classes_are_sound() and @pages_are_sound() and @has_moves_begun_of(old self)
  claim @spare_is_sound()
  claim @tallies() == (old self).tallies().add_departures(Int(source), -1)
  claim @moves.class_of == (old @moves.class_of).with_item_at(Int(id), vacant)
  claim @moves.links.chain_of == (old @moves.links.chain_of).with_item_at(Int(id), no_chain)
  claim @queue_links.chain_of == (old @queue_links.chain_of).with_item_at(Int(id), no_chain)
  claim @queue.size == old @queue.size - 1 and identical(@moves.values, old @moves.values)

  edit page = @pages.at(source)
  @moves.unlink(edit page.departures, id)
  @classes[page.class].pending_moves -= 1
  @queue_links.unlink(edit @queue, id)
  @moves.release(id)
}

// The caller gives the object its new place.
inline fn State.change_home(edit self, object: Id<Object>, from: Id<Page>, to: Slot) {
  proved require @pages_are_sound() and @objects.has(Int(object)) and to.address < @holders.size
  proved require @objects.links.chain_of[Int(object)] == Int(from)
  proved require @pages.has(Int(from)) and @pages.has(Int(to.page))
  claim never panics
  claim @pages_are_sound()
  claim @tallies()
    == (old self).tallies().add_residents(Int(from), -1).add_residents(Int(to.page), 1)
  claim @objects.links.chain_of
    == (old @objects.links.chain_of).with_item_at(Int(object), Int(to.page))
  claim @homes == (old @homes).with_item_at(Int(object), to.address)
  claim @holders == (old @holders).with_item_at(to.address, Int(object))

  @objects.unlink(edit @pages.at(from).residents, object)
  @objects.push_back(edit @pages.at(to.page).residents, object, proof_only(Int(to.page)))
  @homes = proof_only(@homes.with_item_at(Int(object), to.address))
  @holders = proof_only(@holders.with_item_at(to.address, Int(object)))
}
