// What's true of a State between any two of its helpers: its records agree with one another, and
// each object has its bytes in slots of its own.

part of heap

// What `holders` has for a slot that no object has.
const nobody = 0

spec fn State.is_sound(self) -> Bool {
  @has_its_shape()
    and @classes_are_sound()
    and @pages_are_sound()
    and @objects_are_sound()
    and @moves_are_sound()
    and @queue.size == @objects.values.count(object => object.place.is_moving())
    and has_enough_moves(
      @layout,
      @slice_size,
      @pages.values.size - 1,
      @objects.values.size - 1,
      @moves.values.size - 1,
    )
    and @spare_is_sound()
}

spec fn State.spare_is_sound(self) -> Bool {
  is_left_by(@spare, @classes, @objects.values.size - 1, @pages.values.size - 1)
}

spec fn State.has_its_shape(self) -> Bool {
  pages = @pages.values.size
  objects = @objects.values.size
  @memory.formats.size == pages
    and @objects.links.chains.size == pages
    and @moves.links.chains.size == pages
    and @pages.links.chains.size == 2 * @classes.size + 1
    and @classes.size == @layout.classes.size
    and @memory.page_size == @layout.page_size
    and @queue_links.by_id.size == @moves.values.size
    and @queue_links.chains.size == 2
    and @queue_links.chains[queue_chain] == @queue
    and @queue.size + @moves.vacancies + 1 == @moves.values.size
    and @holders.size == @memory.page_of.size
    and @reserves.size == @classes.size
    and @caps.size == @classes.size
    and @homes.size == objects
    and @contents.size == objects
}

spec fn State.classes_are_sound(self) -> Bool {
  opaque

  @has_its_shape() and every index, class in @classes {
    class.slot_size == @layout.classes[index].size
      and class.slots_per_page == @layout.objects_per_page(index)
      and class.slots_per_page >= 1
      and class.tolerance == @layout.classes[index].tolerance
      and (not is_large(class.slot_size) or @large_sizes.size == @objects.values.size)
      and class.partial == @pages.links.chains[partial_chain(index)]
      and class.draining == @pages.links.chains[draining_chain(index)]
      and class.object_count == @objects.class_of.count_of(index)
      and class.page_count == @pages.class_of.count_of(index)
      and class.pending_moves == @moves.class_of.count_of(index)
      and class.reserve == @reserves[index]
      and class.reserved_pages == @layout.pages_to_hold(index, @reserves[index])
      and class.cap == @caps[index]
  }
}

spec fn State.pages_are_sound(self) -> Bool {
  opaque

  @has_its_shape() and every id in 1..@pages.values.size {
    page = @pages.values[id]
    format = @memory.formats[id]
    page.residents == @objects.links.chains[id]
      and page.departures == @moves.links.chains[id]
      and format.taken <= format.slots
      and (not @pages.has(id)
        or (page.class == @pages.class_of[id]
          and page.class < @classes.size
          and format.slot_size == @layout.classes[page.class].size
          and format.slots == @layout.objects_per_page(page.class)
          and format.free_slots == page.free_slots))
  }
}

spec fn State.objects_are_sound(self) -> Bool {
  opaque

  @has_its_shape() and every id, object in @objects.values {
    if @objects.has(id) {
      @is_live_object(id)
    } else {
      not object.serial.is_in_use() and not object.place.is_moving()
    }
  }
}

// An object's home is where it is, or if it's moving, where it's going.
spec fn State.is_live_object(self, id: Int) -> Bool {
  require @has_its_shape() and @objects.has(id)

  Object { serial, place } = @objects.values[id]
  class = @objects.class_of[id]
  size = @contents[id].size
  serial.is_in_use()
    and (serial.class() is none or serial.class() == class)
    and @layout.is_class_of(size, class)
    and (not is_large(size) or @large_sizes.get(id) == size)
    and @holds(id, @homes[id], @objects.links.chain_of[id])
    and if place.is_moving() {
      @moves.has(place.address()) and u32(@moves.values[place.address()].object) == id
    } else {
      place.address() == @homes[id] and place.has_size(size) and @has_bytes(id, @homes[id], size)
    }
}

spec fn State.moves_are_sound(self) -> Bool {
  opaque

  @has_its_shape() and every id in 0..@moves.values.size {
    if @moves.has(id) { @is_pending_move(id) } else { @queue_links.chain_of[id] == no_chain }
  }
}

// The source has all of the object's bytes, and the target has those that were copied.
spec fn State.is_pending_move(self, id: Int) -> Bool {
  require @has_its_shape() and @moves.has(id)

  move = @moves.values[id]
  object = u32(move.object)
  @objects.has(object)
    and @objects.class_of[object] == @moves.class_of[id]
    and @objects.values[object].place.is_moving()
    and @objects.values[object].place.address() == id
    and @queue_links.chain_of[id] == queue_chain
    and move.size == @contents[object].size
    and move.size > @slice_size
    and move.copied <= move.size
    and move.target == @homes[object]
    and move.source != move.target
    and @holds(object, move.source, @moves.links.chain_of[id])
    and @has_bytes(object, move.source, move.size)
    and @has_bytes(object, move.target, move.copied)
}

// The slot is this object's alone, and is in a page of its class.
spec fn State.holds(self, object: Int, slot: Int, page: Int) -> Bool {
  @holders.get(slot) == object
    and @memory.page_of.get(slot) == page
    and @pages.has(page)
    and @objects.class_of.get(object) == @pages.class_of[page]
}

// The slot starts with the object's first bytes.
spec fn State.has_bytes(self, object: Int, slot: Int, size: Int) -> Bool {
  0 <= object < @contents.size
    and 0 <= slot < @memory.contents.size
    and start_alike(@contents[object], @memory.contents[slot], size)
}

spec fn start_alike(a: [u8], b: [u8], size: Int) -> Bool {
  size <= a.size and size <= b.size and every at in 0..size { a[at] == b[at] }
}

// A slot that's taken, but that no object has.
spec fn State.is_hole(self, slot: Slot, class: Int) -> Bool {
  @holders.get(slot.address) == nobody
    and @memory.page_of.get(slot.address) == Int(slot.page)
    and @pages.has(Int(slot.page))
    and @pages.class_of[Int(slot.page)] == class
}

spec fn State.is_at_rest(self, id: Id<Object>) -> Bool {
  @objects.has(Int(id)) and not @objects.at(id).place.is_moving()
}

spec fn State.can_move(self, object: Id<Object>, size: Int, source: Slot, target: Slot) -> Bool {
  id = Int(object)
  @has_its_shape()
    and @is_at_rest(object)
    and @contents[id].size == size
    and @homes[id] == source.address
    and @objects.links.chain_of[id] == Int(source.page)
    and @is_hole(target, @objects.class_of[id])
}

// For each page, how many slots its residents and its departures have, and how many are taken.
spec data Tallies { residents: List<Int>, departures: List<Int>, taken: List<Int> }

spec fn State.tallies(self) -> Tallies {
  Tallies {
    residents: @objects.links.chains.map(chain => Int(chain.size)),
    departures: @moves.links.chains.map(chain => Int(chain.size)),
    taken: @memory.formats.map(format => format.taken),
  }
}

spec fn Tallies.add_residents(self, page: Int, change: Int) -> Tallies {
  Tallies { ..self, residents: added(@residents, page, change) }
}

spec fn Tallies.add_departures(self, page: Int, change: Int) -> Tallies {
  Tallies { ..self, departures: added(@departures, page, change) }
}

spec fn Tallies.add_taken(self, page: Int, change: Int) -> Tallies {
  Tallies { ..self, taken: added(@taken, page, change) }
}

spec fn added(counts: [Int], page: Int, change: Int) -> [Int] {
  if 0 <= page < counts.size { counts.with_item_at(page, counts[page] + change) } else { counts }
}

// No object has come or gone, apart from one.
spec fn State.has_serials_of(self, was: State, except: Int) -> Bool {
  @objects.values.size == was.objects.values.size and every id, object in @objects.values {
    (id == except and id != nobody) or object.serial == was.objects.values[id].serial
  }
}

spec fn State.has_moves_begun_of(self, was: State) -> Bool {
  @classes.size == was.classes.size
    and every index, class in @classes { class.moves_begun == was.classes[index].moves_begun }
}

// What most helpers claim.
spec fn State.follows(self, was: State) -> Bool {
  @is_sound() and @has_serials_of(was, except: nobody) and @has_moves_begun_of(was)
}

// A record that was vacant now has this handle's object, and no other object has changed.
spec fn State.has_added(self, was: State, handle: Handle, class: Int, size: Int) -> Bool {
  id = Int(handle.index)
  id != 0
    and was.objects.class_of.get(id) == vacant
    and @has_serials_of(was, except: id)
    and @objects.class_of == was.objects.class_of.with_item_at(id, class)
    and @objects.values[id].serial == handle.serial
    and u64(handle.serial) > u64(was.objects.values[id].serial)
    and @has_contents_of(was, except: id)
    and @contents[id].size == size
}

spec fn State.has_removed(self, was: State, object: Id<Object>) -> Bool {
  id = Int(object)
  was.objects.has(id)
    and @has_serials_of(was, except: id)
    and @objects.class_of == was.objects.class_of.with_item_at(id, vacant)
    and u64(@objects.values[id].serial) > u64(was.objects.values[id].serial)
}

spec fn State.has_contents_of(self, was: State, except: Int) -> Bool {
  0 <= except < @contents.size == was.contents.size
    and @contents == was.contents.with_item_at(except, @contents[except])
}

spec fn State.contents_after(self, id: Id<Object>, offset: Int, bytes: [u8]) -> [List<u8>] {
  was = @contents.get(Int(id)) else return @contents
  @contents.with_item_at(Int(id), overwritten(was, offset, bytes))
}

spec fn State.has_written(
  self,
  was: State,
  id: Id<Object>,
  offset: Int,
  bytes: [u8],
  is_accepted: Bool,
) -> Bool {
  @is_sound()
    and Int(id) < was.contents.size
    and @memory.formats == was.memory.formats
    and is_accepted == (0 <= offset <= was.contents[Int(id)].size - bytes.size)
    and (not is_accepted or @contents == was.contents_after(id, offset, bytes))
}
