// Why the pool of moves never runs out, so that a free can always begin one.

part of heap

// The first class whose objects can be larger than a slice.
spec fn first_sliced(layout: Layout, slice_size: Int) -> Int {
  layout.classes.find_where(class => class.size > slice_size) else layout.classes.size
}

// The most slots that a page has, in such a class.
spec fn most_sliced(layout: Layout, slice_size: Int) -> Int {
  first = first_sliced(layout, slice_size)
  if first < layout.classes.size { layout.objects_per_page(first) } else { 0 }
}

spec fn has_enough_moves(
  layout: Layout,
  slice_size: Int,
  pages: Int,
  objects: Int,
  moves: Int,
) -> Bool {
  opaque

  moves >= objects or 2 * moves + 1 >= pages * most_sliced(layout, slice_size)
}

// Each pending move has an object of its own and two slots, and so will the next one.
proof fn State.has_room_to_move(self, mover: Id<Object>, hole: Slot) {
  require @is_sound() and @is_at_rest(mover) and @contents[Int(mover)].size > @slice_size
  require @is_hole(hole, @objects.class_of[Int(mover)]) and has_holes(@tallies(), Int(hole.page), 1)

  claim @moves.vacancies > 0

  first = first_sliced(@layout, @slice_size)
  most = most_sliced(@layout, @slice_size)
  prove every class in first..@classes.size { @layout.objects_per_page(class) <= most } by {
    @layout.larger_is_fewer(first, class)
  }

  prove every id, class in @objects.class_of {
    class == vacant or @contents[id].size <= @slice_size or first <= class < @classes.size
  }

  prove every class in @moves.class_of { class == vacant or first <= class < @classes.size }
  prove owned(@moves.class_of, first, @classes.size) == @queue.size by {
    all_are_owned(@moves.class_of, first, @classes.size)
  }

  prove @queue.size < owned(@objects.class_of, first, @classes.size) by {
    movers_are_owned(
      @objects.values,
      @objects.class_of.with_item_at(Int(mover), vacant),
      first,
      @classes.size,
    )
  }

  prove owned(@objects.class_of, first, @classes.size) < @objects.values.size
  @all_are_chained(first, @classes.size)
  @slots_are_few(first, most, Int(hole.page), @pages.values.size)
}

proof fn movers_are_owned(objects: [Object], class_of: [Int], from: Int, to: Int) {
  require objects.size == class_of.size
  require every id, object in objects { not object.place.is_moving() or from <= class_of[id] < to }

  claim objects.count(object => object.place.is_moving()) <= owned(class_of, from, to)

  if objects.size > 0 {
    movers_are_owned(objects[..objects.size - 1], class_of[..class_of.size - 1], from, to)
  }
}

proof fn State.slots_are_few(self, first: Int, most: Int, holed: Int, pages: Int) {
  require @is_sound() and has_holes(@tallies(), holed, 1) and 1 <= pages <= @pages.values.size
  require 0 <= first and @pages.has(holed) and first <= @pages.class_of[holed]
  require every class in first..@classes.size { @layout.objects_per_page(class) <= most }
  decreases pages

  claim chained(@objects.links.chain_of, @pages.class_of, first, @classes.size, pages)
      + chained(@moves.links.chain_of, @pages.class_of, first, @classes.size, pages)
      + Int(holed < pages)
    <= (pages - 1) * most

  if pages > 1 {
    @slots_are_few(first, most, holed, pages - 1)
    chained_step(@objects.links.chain_of, @pages.class_of, first, @classes.size, pages - 1)
    chained_step(@moves.links.chain_of, @pages.class_of, first, @classes.size, pages - 1)
    @objects.links.describe(pages - 1)
    @moves.links.describe(pages - 1)
  }
}
