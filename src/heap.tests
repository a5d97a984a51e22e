// Looks inside a heap, for the model tests in tests/.

// An object's page, and its offset there.
pub data Home { page: Int, offset: Int }

pub fn home_of(heap: Heap, handle: Handle) -> Home {
  slot = heap.home(heap.find(handle) else panic("the object is missing"))
  Home { page: Int(slot.page), offset: slot.offset }
}

fn Heap.home(self, id: Id<Object>) -> Slot { @objects.at(id).slot }

// Recounts all that a heap keeps track of.
pub fn audit(heap: Heap) {
  pages = pool.in_use(heap.pages)
  for page in pages { audit_page(heap, page) }
  expect pages.sum(id => Int(heap.pages.at(id).residents.size)) == pool.in_use(heap.objects).size

  for index, class in heap.classes {
    owned = pages.filter(id => heap.pages.at(id).class == index)
    partial = owned.filter(id => 0 < heap.pages.at(id).residents.size < class.slots_per_page)
    expect class.page_count == owned.size
    expect Set.of(pool.members(heap.pages, class.partial)) == Set.of(partial)
  }
}

// Each of a page's slots has exactly one use.
fn audit_page(heap: Heap, id: Id<Page>) {
  page = heap.pages.at(id)
  class = heap.classes[page.class]
  taken = pool.members(heap.objects, page.residents).map(object => heap.home(object))
  expect not taken.is_empty() and taken.all(slot => slot.page == id)

  var offsets = taken.map(slot => Int(slot.offset)), free_slots = copy page.free_slots
  for _ in taken.size..class.slots_per_page {
    offsets.push(free_slots.pop(heap.memory[heap.page_start(id)..], class.slot_size))
  }

  expect offsets.sorted() == List.filled_by(class.slots_per_page, slot => slot * class.slot_size)
}
