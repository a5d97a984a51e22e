// Why the spare counts are what the classes leave, and why reserved room is really there.

part of heap

// The running totals agree with the classes' own counts.
spec fn is_left_by(spare: Spare, classes: [Class], objects: Int, pages: Int) -> Bool {
  opaque

  spare.objects + classes.sum(objects_tied_by) == objects
    and spare.pages + classes.sum(pages_tied_by) == pages
    and spare.settled_pages + classes.sum(settled_pages_tied_by) == pages
}

spec fn objects_tied_by(class: Class) -> Int { max(class.reserve, class.object_count) }

spec fn pages_tied_by(class: Class) -> Int { max(class.reserved_pages, class.page_count) }

spec fn settled_pages_tied_by(class: Class) -> Int {
  max(Int(class.reserved_pages), Int(class.page_count) - class.draining.size)
}

// Whatever one class has tied up or let go has come from what's spare, or gone back to it.
proof fn State.one_class_changed(self, was: State, index: Int) {
  require was.spare_is_sound() and 0 <= index < was.classes.size == @classes.size
  require @objects.values.size == was.objects.values.size
  require @pages.values.size == was.pages.values.size

  spec before = was.classes[index]
  spec after = @classes[index]

  require @classes == was.classes.with_item_at(index, after)
  require @spare.objects + objects_tied_by(after) == was.spare.objects + objects_tied_by(before)
  require @spare.pages + pages_tied_by(after) == was.spare.pages + pages_tied_by(before)
  require @spare.settled_pages + settled_pages_tied_by(after)
    == was.spare.settled_pages + settled_pages_tied_by(before)

  claim @spare_is_sound()
}

// What's spare, and what's left of a class's reserve, is vacant in the pools.
proof fn State.room_is_vacant(self, index: Int) {
  require @is_sound() and 0 <= index < @classes.size

  spec class = @classes[index]

  claim @spare.objects + objects_tied_by(class) - class.object_count <= @objects.vacancies
  claim @spare.pages + pages_tied_by(class) - class.page_count <= @pages.vacancies

  @classes_and_vacancies_add_up()
  sums_differ(@classes, other => Int(other.object_count), objects_tied_by, index)
  sums_differ(@classes, other => Int(other.page_count), pages_tied_by, index)
}

// No class can have more than the whole heap, and finishing moves leaves no fewer pages spare.
proof fn State.spare_is_bounded(self, index: Int) {
  require @is_sound() and 0 <= index < @classes.size

  spec class = @classes[index]

  claim @spare.objects + objects_tied_by(class) < @objects.values.size
  claim @spare.pages + pages_tied_by(class) < @pages.values.size
  claim @spare.settled_pages + settled_pages_tied_by(class) < @pages.values.size
  claim @spare.pages + pages_tied_by(class) <= @spare.settled_pages + settled_pages_tied_by(class)

  sums_differ(@classes, _ => 0, objects_tied_by, index)
  sums_differ(@classes, settled_pages_tied_by, pages_tied_by, index)
}

// No class has gained or lost an object, or a page that isn't draining.
spec fn State.has_settled_counts_of(self, was: State) -> Bool {
  @classes.size == was.classes.size and every index, class in @classes {
    before = was.classes[index]
    class.object_count == before.object_count
      and class.page_count + before.draining.size == before.page_count + class.draining.size
  }
}

proof fn State.none_drain(self) {
  require @is_balanced() and @queue.size == 0

  claim @spare.pages == @spare.settled_pages

  prove every index, class in @classes { class.draining.size == 0 } by {
    @class_counters_are_real(index)
  }

  sum_same(@classes, pages_tied_by, settled_pages_tied_by)
}

// With no reserves, each class ties up just what it has.
proof fn State.only_usage_is_tied_up(self) {
  require @is_balanced() and every class in @classes { class.reserve == 0 }

  claim @classes.sum(objects_tied_by) == @classes.sum(class => Int(class.object_count))
  claim @classes.sum(pages_tied_by) == @classes.sum(class => Int(class.page_count))
  claim (@spare.settled_pages > @spare.pages) == any class in @classes { class.draining.size > 0 }

  prove every class in @classes { class.reserved_pages == 0 }

  sum_same(@classes, objects_tied_by, class => Int(class.object_count))
  sum_same(@classes, pages_tied_by, class => Int(class.page_count))
  if @classes.find_where(class => class.draining.size > 0) is some(index) {
    @class_counters_are_real(index)
    sums_differ(@classes, settled_pages_tied_by, pages_tied_by, index)
  } else {
    sum_same(@classes, pages_tied_by, settled_pages_tied_by)
  }
}

// If no class has more of `low` than of `high`, the totals differ by at least as much as one does.
proof fn sums_differ(classes: [Class], low: fn(Class) -> Int, high: fn(Class) -> Int, index: Int) {
  require 0 <= index < classes.size and every class in classes { low(class) <= high(class) }

  claim classes.sum(high) - classes.sum(low) >= high(classes[index]) - low(classes[index])
}

// The heap's terms add up the same counts that the running totals follow.
proof fn Heap.tied_sums_agree(self) {
  spec all = range_list(0, @layout.classes.size)

  claim all.sum(class => @tied_objects(class)) == @state.classes.sum(objects_tied_by)
  claim all.sum(class => @tied_pages(class)) == @state.classes.sum(pages_tied_by)
  claim all.sum(class => @tied_settled_pages(class)) == @state.classes.sum(settled_pages_tied_by)

  prove all.map(class => @tied_objects(class)) == @state.classes.map(objects_tied_by)
  prove all.map(class => @tied_pages(class)) == @state.classes.map(pages_tied_by)
  prove all.map(class => @tied_settled_pages(class)) == @state.classes.map(settled_pages_tied_by)
}
