// Filling a hole by moving an object into it.

part of heap

// Moves one object from the class's designated page, so that the hole's page stays full.
fn Heap.fill_hole(edit self, hole: Slot) {
  edit class = @classes[@pages.at(hole.page).class]
  designated = class.partial.last else panic("a class at its tolerance has a partly used page")
  class.moves_begun += 1

  mover = @pages.at(designated).residents.first else panic("a partly used page has a resident")
  @change_residence(mover, designated, hole.page)

  object = @objects.at(mover)
  @memory.copy_items(@address(object.slot), @address(hole), object.size)
  @release_slot(object.slot)
  @objects.at(mover).slot = hole
  @close_if_empty(designated)
}

fn Heap.change_residence(edit self, object: Id<Object>, from: Id<Page>, to: Id<Page>) {
  @objects.unlink(edit @pages.at(from).residents, object)
  @objects.push_back(edit @pages.at(to).residents, object)
}
