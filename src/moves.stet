// Filling a hole by moving an object into it, at once or in slices.
//
// A moving object is a resident of its target's page from the start, so pages fill and empty just
// as if the move were instant. But its source slot keeps all of its bytes until the last slice is
// copied. So a read never has to join two halves, and a move can be dropped at any point.
//
// A source slot is room that no other object can have yet. So when an allocation picks its page,
// the move is undone, and the new object takes the target instead. That's why a full page has no
// departures, and why a class with a move pending never needs another page.

part of heap

// The first `copied` bytes of the target are the same as the object's.
type Move { object: Id<Object>, size: u32, source: Address, target: Address, copied: u32 = 0 }

inline fn State.step(edit self) {
  move = @queue.first() else return
  @copy_slice(move)
  if @moves.at(move).copied == @moves.at(move).size { @finish_move(move) }
}

// Only an object that's larger than a slice can be left pending, and then it holds two slots.
fn max_pending_moves(classes: [Class], limits: Limits) -> Capacity {
  smallest = classes.first_where(class => class.slot_size > limits.slice_size) else return 0
  min(limits.objects, limits.pages * Int(smallest.slots_per_page) / 2)
}

inline fn State.move_of(self, object: Id<Object>) -> Id<Move>? {
  Id<Move>(try @objects.at(object).place.move_number())
}

// Moves one object from the class's designated page, so that the hole's page stays full.
inline fn State.fill_hole(edit self, class_index: Size, hole: Slot) {
  edit class = @classes[class_index]
  designated = class.partial.last() else panic("a class at its tolerance has a partly used page")
  class.moves_begun += 1

  mover = @pages.at(designated).residents.first() else panic("a partly used page has a resident")

  // If it's still on its way to the designated page, it starts again and goes straight to the hole.
  if @move_of(mover) is some(earlier) { @release_slot(@undo_move(earlier)) }

  Extent { address, size } = @extent(mover)
  if size <= @slice_size {
    // An object this small has never been left moving, so its slot is in the designated page.
    @move_at_once(mover, size, Slot { page: designated, address }, hole)
  } else {
    @begin_move(mover, size, @slot_at(address), hole)
  }

  @prefetch_next_mover(designated)
  @close_if_empty(designated)
}

// A designated page gives up its residents in order, so each move can load what the next two need.
inline fn State.prefetch_next_mover(self, designated: Id<Page>) {
  next = @pages.at(designated).residents.first() else return
  @memory.bytes.prefetch(@objects.at(next).place.address())
  @objects.prefetch_after(next)
}

inline fn State.move_at_once(edit self, object: Id<Object>, size: u32, source: Slot, target: Slot) {
  proved require @is_sound() and @can_move(object, size, source, target)
  claim never panics
  claim @follows(old self) and @homes == (old @homes).with_item_at(Int(object), target.address)
  claim @tallies()
    == (old self).tallies()
      .add_residents(Int(source.page), -1)
      .add_residents(Int(target.page), 1)
      .add_taken(Int(source.page), -1)

  @change_home(object, source.page, target)
  @memory.copy_part(source.address, target.address, 0, size)
  @objects.at(object).place = Place.at(target.address, size)
  @holders = proof_only(@holders.with_item_at(source.address, nobody))
  @release_slot(source)
}

// Copies the move's first slice, and leaves the rest pending.
fn State.begin_move(edit self, object: Id<Object>, size: u32, source: Slot, target: Slot) {
  proved require @is_sound() and @can_move(object, size, source, target)
  proved require size > @slice_size and @moves.vacancies > 0
  claim never panics
  claim @follows(old self) and @homes == (old @homes).with_item_at(Int(object), target.address)
  claim @tallies()
    == (old self).tallies()
      .add_residents(Int(source.page), -1)
      .add_departures(Int(source.page), 1)
      .add_residents(Int(target.page), 1)

  @change_home(object, source.page, target)
  id = @moves.acquire(proof_only(@objects.class_of[Int(object)]))
  @moves.at(id) = Move { object, size, source: source.address, target: target.address }
  @queue_links.push_back(edit @queue, id, proof_only(queue_chain))
  @objects.at(object).place = Place.moving(u32(id))

  edit page = @pages.at(source.page)
  @moves.push_front(edit page.departures, id, proof_only(Int(source.page)))
  proof count_fits(@moves.class_of, page.class)
  @classes[page.class].pending_moves += 1
  @copy_slice(id)
}

fn State.copy_slice(edit self, id: Id<Move>) {
  proved require @is_sound() and @moves.has(Int(id))
  claim never panics
  claim @is_sound() and @memory.formats == old @memory.formats

  move = @moves.at(id)
  size = min(Int(move.size - move.copied), @slice_size)
  @memory.copy_part(move.source, move.target, move.copied, size)
  @moves.at(id).copied += u32(size)
}

// Repeats a write in the part of the target that has been copied, which no later slice will cover.
fn State.mirror_write(edit self, id: Id<Move>, offset: Int, bytes: [u8]) {
  move = @moves.at(id)
  if offset < move.copied {
    @memory.store(move.target, offset, bytes.first_items(move.copied - offset))
  }
}

fn State.finish_move(edit self, id: Id<Move>) {
  source = @arrive(id)
  @release_slot(source)
  @release_if_drained(source.page)
}

// Leaves the object in its target slot, whether or not all of its bytes have got there, and returns
// the hole at its source.
inline fn State.arrive(edit self, id: Id<Move>) -> Slot {
  spec was = (old @moves.values)[Int(id)]

  proved require @is_sound() and @moves.has(Int(id))
  claim never panics
  claim @follows(old self) and @is_hole(result, (old @moves.class_of)[Int(id)])
  claim @tallies() == (old self).tallies().add_departures(Int(result.page), -1)
  claim @is_at_rest(was.object) and @has_contents_of(old self, except: Int(was.object))
  claim if was.copied == was.size { @contents == old @contents }

  move = @moves.at(id)
  source = @slot_at(move.source)
  @forget_move(id, source.page)
  @objects.at(move.object).place = Place.at(move.target, move.size)
  @holders = proof_only(@holders.with_item_at(move.source, nobody))
  proof @memory.describe(move.target)
  @contents =
    proof_only(@contents.with_item_at(Int(move.object), @memory.contents[move.target][..move.size]))
  source
}

// Leaves the object in its source slot, and returns the hole that it was to fill.
fn State.undo_move(edit self, id: Id<Move>) -> Slot {
  spec was = (old @moves.values)[Int(id)]
  spec from = (old @moves.links.chain_of)[Int(id)]

  proved require @is_sound() and @moves.has(Int(id))
  claim never panics
  claim @follows(old self) and @is_hole(result, (old @moves.class_of)[Int(id)])
  claim result.address == was.target and @is_at_rest(was.object)
  claim @tallies()
    == (old self).tallies()
      .add_residents(from, 1)
      .add_departures(from, -1)
      .add_residents(Int(result.page), -1)
  claim @homes == (old @homes).with_item_at(Int(was.object), was.source)
  claim @holders == (old @holders).with_item_at(was.target, nobody)

  move = @moves.at(id)
  source = @slot_at(move.source)
  hole = @slot_at(move.target)
  @forget_move(id, source.page)
  @change_home(move.object, hole.page, source)
  @objects.at(move.object).place = Place.at(move.source, move.size)
  @holders = proof_only(@holders.with_item_at(move.target, nobody))
  hole
}

// The caller decides what becomes of the move's object and its two slots.
inline fn State.forget_move(edit self, id: Id<Move>, source: Id<Page>) {
  edit page = @pages.at(source)
  @moves.unlink(edit page.departures, id)
  @classes[page.class].pending_moves -= 1
  @queue_links.unlink(edit @queue, id)
  @moves.release(id)
}

// The caller gives the object its new place.
inline fn State.change_home(edit self, object: Id<Object>, from: Id<Page>, to: Slot) {
  @objects.unlink(edit @pages.at(from).residents, object)
  @objects.push_back(edit @pages.at(to.page).residents, object, proof_only(Int(to.page)))
  @homes = proof_only(@homes.with_item_at(Int(object), to.address))
  @holders = proof_only(@holders.with_item_at(to.address, Int(object)))
}
