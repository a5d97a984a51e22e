// Keeping room for a class, which no other class can take.
//
// A reserve is only a count: no particular page or record is set aside. A class ties up the larger
// of what it has reserved and what it has, and the rest of the heap is spare. The spare counts are
// kept up to date wherever a class's own counts change, so no call has to add up the classes.

part of heap

// What no class ties up.
type Spare {
  objects: Size,
  pages: Size,
  // What `pages` will be once every pending move has finished.
  settled_pages: Size,
}

fn Class.tied_objects(self) -> Int { max(@reserve, @object_count) }

fn Class.tied_pages(self) -> Int { max(@reserved_pages, @page_count) }

fn Class.tied_settled_pages(self) -> Int { max(Int(@reserved_pages), @settled_pages()) }

// The pages that the class will still have once its pending moves have finished.
fn Class.settled_pages(self) -> Int { Int(@page_count) - @draining.size }

fn State.set_reserve(edit self, class_index: Size, count: Reserve) fails AllocateError {
  spec was = (old @classes)[class_index]
  spec needed = (old @layout).pages_to_hold(class_index, count)

  proved require @is_balanced() and class_index < @classes.size
  claim never panics
  claim @is_balanced()
  claim if fails { identical(self, old self) }
  claim if succeeds {
    @reserves == (old @reserves).with_item_at(class_index, count)
  }

  claim @has_moves_begun_of(old self)
  claim if count > old @spare.objects + objects_tied_by(was) {
    fails :too_many_objects
  } else if needed <= old @spare.pages + pages_tied_by(was) {
    succeeds
  } else if needed <= old @spare.settled_pages + settled_pages_tied_by(was) {
    fails :pages_draining
  } else {
    fails :out_of_pages
  }

  proof @spare_is_bounded(class_index)
  edit class = @classes[class_index]

  // These are what the other classes leave for this one.
  objects = @spare.objects + class.tied_objects()
  pages = @spare.pages + class.tied_pages()
  settled_pages = @spare.settled_pages + class.tied_settled_pages()

  if count > objects { fail :too_many_objects }
  reserved_pages = count.ceil_div(class.slots_per_page)
  prove reserved_pages == needed by { @layout.pages_to_hold_is_fewest(class_index, count) }
  if reserved_pages > pages {
    fail if reserved_pages <= settled_pages { :pages_draining } else { :out_of_pages }
  }

  @reserves = proof_only(@reserves.with_item_at(class_index, count))
  class.reserve = u32(count)
  class.reserved_pages = u32(reserved_pages)
  @spare = Spare {
    objects: objects - class.tied_objects(),
    pages: pages - class.tied_pages(),
    settled_pages: settled_pages - class.tied_settled_pages(),
  }

  proof @one_class_changed(old self, class_index)
}
