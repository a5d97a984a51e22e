// Filling a hole by moving an object into it, at once or in slices.
//
// A moving object is a resident of its target's page from the start, so pages fill and empty just
// as if the move were instant. But its source slot keeps all of its bytes until the last slice is
// copied. So a read never has to join two halves, and a move can be dropped at any point.
//
// A source slot is room that no other object can have yet. So when an allocation picks its page,
// the move is undone, and the new object takes the target instead. That's why a full page has no
// departures, and why a class with a move pending never needs another page.

part of heap

// The first `copied` bytes of the target are the same as the object's.
type Move { object: Id<Object>, size: u32, source: Address, target: Address, copied: u32 = 0 }

inline fn State.step(edit self) {
  move = @queue.first() else return
  @copy_slice(move)
  if @moves.at(move).copied == @moves.at(move).size { @finish_move(move) }
}

// Only an object that's larger than a slice can be left pending, and then it holds two slots.
fn max_pending_moves(classes: [Class], limits: Limits) -> Capacity {
  smallest = classes.first_where(class => class.slot_size > limits.slice_size) else return 0
  min(limits.objects, limits.pages * Int(smallest.slots_per_page) / 2)
}

inline fn State.move_of(self, object: Id<Object>) -> Id<Move>? {
  Id<Move>(try @objects.at(object).place.move_number())
}

// Moves one object from the class's designated page, so that the hole's page stays full.
inline fn State.fill_hole(edit self, class_index: Size, hole: Slot) {
  edit class = @classes[class_index]
  designated = class.partial.last() else panic("a class at its tolerance has a partly used page")
  class.moves_begun += 1

  mover = @pages.at(designated).residents.first() else panic("a partly used page has a resident")
  @change_residence(mover, designated, hole.page)

  // If it's still on its way to the designated page, it starts again and goes straight to the hole.
  if @move_of(mover) is some(earlier) { @release_slot(@slot_at(@end_move(earlier).target)) }

  Extent { address, size } = @extent(mover)
  if size <= @slice_size {
    // An object this small has never been left moving, so its slot is in the designated page.
    @memory.copy_part(address, hole.address, 0, size)
    @release_slot(Slot { page: designated, address })
    @objects.at(mover).place = Place.at(hole.address, size)
  } else {
    @begin_move(Move { object: mover, size, source: address, target: hole.address })
  }

  @prefetch_next_mover(designated)
  @close_if_empty(designated)
}

// A designated page gives up its residents in order, so each move can load what the next two need.
inline fn State.prefetch_next_mover(self, designated: Id<Page>) {
  next = @pages.at(designated).residents.first() else return
  @memory.bytes.prefetch(@objects.at(next).place.address())
  @objects.prefetch_after(next)
}

// Copies the move's first slice, and leaves the rest pending.
fn State.begin_move(edit self, move: Move) {
  id = @moves.acquire(proof_only(Int(@pages.at(@page_at(move.source)).class)))
  @moves.at(id) = move
  @queue_links.push_back(edit @queue, id, proof_only(queue_chain))
  @objects.at(move.object).place = Place.moving(u32(id))

  edit source = @pages.at(@page_at(move.source))
  @moves.push_front(edit source.departures, id, proof_only(Int(@page_at(move.source))))
  @classes[source.class].pending_moves += 1
  @copy_slice(id)
}

fn State.copy_slice(edit self, id: Id<Move>) {
  move = @moves.at(id)
  size = min(Int(move.size - move.copied), @slice_size)
  @memory.copy_part(move.source, move.target, move.copied, size)
  @moves.at(id).copied += u32(size)
}

// Repeats a write in the part of the target that has been copied, which no later slice will cover.
fn State.mirror_write(edit self, id: Id<Move>, offset: Int, bytes: [u8]) {
  move = @moves.at(id)
  if offset < move.copied {
    @memory.store(move.target, offset, bytes.first_items(move.copied - offset))
  }
}

// Leaves the object in its target slot, whether or not all of its bytes have got there.
fn State.finish_move(edit self, id: Id<Move>) {
  move = @end_move(id)
  source = @slot_at(move.source)
  @release_slot(source)
  @objects.at(move.object).place = Place.at(move.target, move.size)
  @release_if_drained(source.page)
}

// Leaves the object in its source slot, and returns the hole that it was to fill.
fn State.undo_move(edit self, id: Id<Move>) -> Slot {
  move = @end_move(id)
  hole = @slot_at(move.target)
  @change_residence(move.object, hole.page, @page_at(move.source))
  hole
}

// Removes a move from the heap's records, and gives the object its source's address again. The
// caller decides what becomes of its two slots.
fn State.end_move(edit self, id: Id<Move>) -> Move {
  move = @moves.at(id)
  edit source = @pages.at(@page_at(move.source))
  @moves.unlink(edit source.departures, id)
  @classes[source.class].pending_moves -= 1

  @objects.at(move.object).place = Place.at(move.source, move.size)
  @queue_links.unlink(edit @queue, id)
  @moves.release(id)
  move
}

fn State.change_residence(edit self, object: Id<Object>, from: Id<Page>, to: Id<Page>) {
  @objects.unlink(edit @pages.at(from).residents, object)
  @objects.push_back(edit @pages.at(to).residents, object, proof_only(Int(to)))
}
