// What's also true of a State between calls: it has no holes, each page is in the chain that suits
// its residents, and each class keeps its tolerance.

part of heap

spec fn State.is_balanced(self) -> Bool { @is_balanced_but(no_page, 0) }

// One page may have holes, and may be in the wrong chain.
spec fn State.is_balanced_but(self, page: Int, holes: Int) -> Bool {
  @is_sound()
    and @keeps_tolerances()
    and has_holes(@tallies(), page, holes)
    and are_filed(@tallies(), @pages.class_of, @pages.links.chain_of, @layout, page)
}

spec fn State.keeps_tolerances(self) -> Bool {
  @has_its_shape() and every index, class in @layout.classes {
    @pages.links.chains[partial_chain(index)].size <= class.tolerance
  }
}

// Each slot that's taken belongs to a resident or a departure, apart from some in one page.
spec fn has_holes(tallies: Tallies, holed: Int, holes: Int) -> Bool {
  Tallies { residents, departures, taken } = tallies
  residents.size == departures.size == taken.size and every page in 1..taken.size {
    taken[page] == residents[page] + departures[page] + if page == holed { holes } else { 0 }
  }
}

// A page is in use just if it has a slot that's taken, and it's in the right chain.
spec fn are_filed(
  tallies: Tallies,
  class_of: [Int],
  chain_of: [Int],
  layout: Layout,
  except: Int,
) -> Bool {
  tallies.residents.size == tallies.taken.size == class_of.size == chain_of.size
    and every page in 1..class_of.size {
      page == except
        or ((class_of[page] == vacant) == (tallies.taken[page] == 0)
          and chain_of[page] == chain_for(layout, class_of[page], tallies.residents[page]))
    }
}

spec fn chain_for(layout: Layout, class: Int, residents: Int) -> Int {
  if not 0 <= class < layout.classes.size { return no_chain }
  if residents == 0 { return draining_chain(class) }
  if residents < layout.objects_per_page(class) { partial_chain(class) } else { no_chain }
}

// The page is in its class's chain of partly used ones, and has room for another resident.
spec fn State.is_open(self, page: Int, class: Int) -> Bool {
  @has_its_shape()
    and @pages.has(page)
    and @pages.class_of[page] == class
    and 0 <= class < @classes.size
    and @pages.links.chain_of[page] == partial_chain(class)
    and @tallies().residents[page] < @layout.objects_per_page(class)
}

// No page has joined a class.
spec fn State.has_no_new_page(self, was: State) -> Bool {
  @classes.size == was.classes.size
    and every index, class in @classes { class.page_count <= was.classes[index].page_count }
}

// A free has left a hole in a page that was full.
spec fn State.has_hole_to_fill(self, class: Int, hole: Slot) -> Bool {
  page = Int(hole.page)
  @is_balanced_but(page, 1)
    and @is_hole(hole, class)
    and 0 <= class < @classes.size
    and @pages.links.chain_of[page] == no_chain
    and @tallies().residents[page] + 1 == @layout.objects_per_page(class)
}

// Freeing this object would give its class one more partly used page than it tolerates.
spec fn State.must_move_for(self, id: Int) -> Bool {
  require @has_its_shape()

  class = @objects.class_of.get(id) else return false
  page = @objects.links.chain_of[id]
  0 <= class < @classes.size
    and @tallies().residents.get(page) == @layout.objects_per_page(class)
    and @layout.objects_per_page(class) > 1
    and @classes[class].partial.size + 1 > @layout.classes[class].tolerance
}

spec fn State.has_begun(self, was: State, class_index: Int, moves: Int) -> Bool {
  @classes.size == was.classes.size and every index, class in @classes {
    class.moves_begun
      == was.classes[index].moves_begun + if index == class_index { moves } else { 0 }
  }
}

// At most one object has a new home, and it's of this class.
spec fn State.has_moved_one(self, was: State, class: Int) -> Bool {
  @homes.size == was.homes.size and any mover in 0..@homes.size {
    @objects.class_of.get(mover) == class and @homes == was.homes.with_item_at(mover, @homes[mover])
  }
}

// A page with one slot is never partly used.
proof fn State.partial_needs_two_slots(self, class: Int) {
  require @is_balanced() and 0 <= class < @classes.size

  claim @classes[class].partial.size == 0 or @layout.objects_per_page(class) > 1

  @pages.links.describe(partial_chain(class))
}
