// Slow views of a heap's insides, for any test.

// An object's page, and its offset there. For a moving object, that's where it's going.
pub data Location { page: Int, offset: Int }

pub fn location_of(heap: Heap, handle: Handle) -> Location {
  slot = heap.state.slot_of(heap.state.find(handle) else panic("the object is missing"))
  Location { page: Int(slot.page), offset: slot.address - heap.state.page_start(slot.page) }
}

pub fn bytes_left_to_copy(heap: Heap, handle: Handle) -> Int {
  move =
    heap.state.move_of(heap.state.find(handle) else panic("the object is missing")) else return 0
  heap.state.moves.at(move).size - heap.state.moves.at(move).copied
}

fn State.page_start(self, page: Id<Page>) -> Int { (Int(page) - 1) * @memory.page_size }

fn State.slot_of(self, id: Id<Object>) -> Slot {
  @slot_at(if @move_of(id) is some(move) { @moves.at(move).target } else { @extent(id).address })
}

// Compares all the fields that a call can change.
pub fn are_same(heap: Heap, other: Heap) -> Bool {
  a = heap.state
  b = other.state
  a.memory.bytes == b.memory.bytes
    and a.classes == b.classes
    and a.large_sizes == b.large_sizes
    and a.queue == b.queue
    and a.queue_links.by_id == b.queue_links.by_id
    and a.spare == b.spare
    and pool.are_same(a.pages, b.pages)
    and pool.are_same(a.objects, b.objects)
    and pool.are_same(a.moves, b.moves)
}

// Recounts all that a heap keeps track of.
pub fn audit(heap: Heap) {
  state = heap.state
  pages = pool.in_use(state.pages)
  for page in pages { audit_page(state, page) }
  expect pages.sum(id => Int(state.pages.at(id).residents.size)) == pool.in_use(state.objects).size

  moves = pool.in_use(state.moves)
  queued = pool.members(state.queue_links, state.queue).map(move => state.moves.at(move).object)
  expect queued.size == moves.size
  expect Set.of(queued.filter_map(object => state.move_of(object))) == Set.of(moves)

  for index, class in state.classes {
    owned = pages.filter(id => state.pages.at(id).class == index)
    partial = owned.filter(id => 0 < state.pages.at(id).residents.size < class.slots_per_page)
    draining = owned.filter(id => state.pages.at(id).residents.size == 0)
    expect class.page_count == owned.size
    expect class.pending_moves == owned.sum(id => Int(state.pages.at(id).departures.size))
    expect Set.of(pool.members(state.pages.links, class.draining)) == Set.of(draining)
    expect Set.of(pool.members(state.pages.links, class.partial)) == Set.of(partial)
  }
}

// Each of a page's slots has exactly one use.
fn audit_page(state: State, id: Id<Page>) {
  page = state.pages.at(id)
  class = state.classes[page.class]
  resident_slots =
    pool.members(state.objects.links, page.residents).map(object => state.slot_of(object))
  leavers =
    pool.members(state.moves.links, page.departures).map(move => state.moves.at(move).object)
  taken = resident_slots + leavers.map(object => state.slot_at(state.extent(object).address))
  expect not taken.is_empty() and taken.all(slot => slot.page == id)

  var offsets = taken.map(slot => slot.address - state.page_start(id))
  var free_slots = copy page.free_slots
  for _ in taken.size..class.slots_per_page {
    offsets.push(free_slots.pop(state.memory.bytes[state.page_start(id)..], class.slot_size))
  }

  expect offsets.sorted() == List.filled_by(class.slots_per_page, slot => slot * class.slot_size)
}
