// Keeping room for a class, which no other class can take.
//
// A reserve is only a count: no particular page or record is set aside. A class ties up the larger
// of what it has reserved and what it has, and the rest of the heap is spare. A class's counts of
// objects, pages and draining pages only change in this file, together with the spare counts, so no
// call has to add up the classes.

part of heap

// What no class ties up.
type Spare {
  objects: Size,
  pages: Size,
  // What `pages` will be once every pending move has finished.
  settled_pages: Size,
}

fn Class.tied_objects(self) -> Int { max(@reserve, @object_count) }

fn Class.tied_pages(self) -> Int { max(@reserved_pages, @page_count) }

fn Class.tied_settled_pages(self) -> Int { max(Int(@reserved_pages), @settled_pages()) }

// The pages that the class will still have once its pending moves have finished.
fn Class.settled_pages(self) -> Int { Int(@page_count) - @draining.size }

// Whether a class's next object or page would come from what's spare, because it has all that it
// reserved. So a gain asks before the count goes up, and a loss asks after it has gone down, when
// what was lost would be the next.
fn Class.next_object_is_spare(self) -> Bool { @object_count >= @reserve }

fn Class.next_page_is_spare(self) -> Bool { @page_count >= @reserved_pages }

fn Class.next_settled_page_is_spare(self) -> Bool { @settled_pages() >= @reserved_pages }

// Whether neither a class's reserve nor what's spare has another object, or another page, for it.
inline fn State.is_out_of_objects(self, class_index: Size) -> Bool {
  @spare.objects == 0 and @classes[class_index].next_object_is_spare()
}

inline fn State.is_out_of_pages(self, class_index: Size) -> Bool {
  @classes[class_index].next_page_is_spare() and @spare.pages == 0
}

inline fn State.gain_object(edit self, class_index: Size) {
  edit class = @classes[class_index]
  @spare.objects -= Int(class.next_object_is_spare())
  class.object_count += 1
}

inline fn State.lose_object(edit self, class_index: Size) {
  edit class = @classes[class_index]
  class.object_count -= 1
  @spare.objects += Int(class.next_object_is_spare())
}

// A class only gains a page when none of its own is draining, so its two counts of pages are equal.
inline fn State.gain_page(edit self, class_index: Size) {
  edit class = @classes[class_index]
  if class.next_page_is_spare() {
    @spare.pages -= 1
    @spare.settled_pages -= 1
  }

  class.page_count += 1
}

// The class keeps the page for now, but loses it as a settled one.
inline fn State.start_draining(edit self, class_index: Size, page: Id<Page>) {
  proved require class_index < @classes.size and @pages.has(Int(page))
  proved require @pages.links.can_join(
    @classes[class_index].draining,
    page,
    draining_chain(class_index),
  )

  edit class = @classes[class_index]
  @pages.push_front(edit class.draining, page, proof_only(draining_chain(class_index)))
  if class.next_settled_page_is_spare() { @spare.settled_pages += 1 }
}

// The class will keep the page after all, so it gains a settled one.
inline fn State.stop_draining(edit self, class_index: Size, page: Id<Page>) {
  edit class = @classes[class_index]
  if class.next_settled_page_is_spare() { @spare.settled_pages -= 1 }
  @pages.unlink(edit class.draining, page)
}

// The settled counts already left this page out, when it started to drain.
inline fn State.lose_drained_page(edit self, class_index: Size, page: Id<Page>) {
  edit class = @classes[class_index]
  @pages.unlink(edit class.draining, page)
  class.page_count -= 1
  if class.next_page_is_spare() { @spare.pages += 1 }
}

fn State.set_reserve(edit self, class_index: Size, count: Reserve) fails AllocateError {
  spec was = (old @classes)[class_index]
  spec needed = (old @layout).pages_to_hold(class_index, count)

  proved require @is_balanced() and class_index < @classes.size
  claim never panics
  claim @is_balanced()
  claim if fails { identical(self, old self) }
  claim if succeeds {
    @reserves == (old @reserves).with_item_at(class_index, count)
  }

  claim @has_moves_begun_of(old self)
  claim if count > old @spare.objects + objects_tied_by(was) {
    fails :too_many_objects
  } else if needed <= old @spare.pages + pages_tied_by(was) {
    succeeds
  } else if needed <= old @spare.settled_pages + settled_pages_tied_by(was) {
    fails :pages_draining
  } else {
    fails :out_of_pages
  }

  proof @spare_is_bounded(class_index)
  edit class = @classes[class_index]

  // These are what the other classes leave for this one.
  objects = @spare.objects + class.tied_objects()
  pages = @spare.pages + class.tied_pages()
  settled_pages = @spare.settled_pages + class.tied_settled_pages()

  if count > objects { fail :too_many_objects }
  reserved_pages = count.ceil_div(class.slots_per_page)
  prove reserved_pages == needed by { @layout.pages_to_hold_is_fewest(class_index, count) }
  if reserved_pages > pages {
    fail if reserved_pages <= settled_pages { :pages_draining } else { :out_of_pages }
  }

  @reserves = proof_only(@reserves.with_item_at(class_index, count))
  class.reserve = u32(count)
  class.reserved_pages = u32(reserved_pages)
  @spare = Spare {
    objects: objects - class.tied_objects(),
    pages: pages - class.tied_pages(),
    settled_pages: settled_pages - class.tied_settled_pages(),
  }

  proof @one_class_changed(old self, class_index)
}
