// Adds up what a class has in each of its pages, to show that its counters are those of its real
// objects and pages, and within its budget.

part of heap

proof fn State.must_move_is_real(self, id: Int) {
  require @is_sound() and @objects.has(id)

  spec page = @objects.links.chain_of[id]

  claim page == @page_of(@objects.values[id]) and @objects_in(page) == @tallies().residents[page]
  claim every class in 0..@classes.size {
    @layout.is_class_of(@contents[id].size, class) == (class == @objects.class_of[id])
  }

  @page_is_chain(id)
  @residents_are_real(page)
}

proof fn State.page_is_chain(self, id: Int) {
  require @is_sound() and 0 <= id < @objects.values.size

  spec object = @objects.values[id]

  claim object.serial.is_in_use() == @objects.has(id)
  claim if @objects.has(id) { @home_of(object) == @homes[id] }
  claim @objects.links.chain_of[id] == if @objects.has(id) { @page_of(object) } else { no_chain }

  if @objects.has(id) { @memory.describe(@homes[id]) }
}

proof fn State.residents_are_real(self, page: Int) {
  require @is_sound() and 0 < page < @pages.values.size

  claim @objects_in(page) == @tallies().residents[page]

  prove every id, object in @objects.values {
    (object.serial.is_in_use() and @page_of(object) == page)
      == (@objects.links.chain_of[id] == page)
  } by {
    @page_is_chain(id)
  }

  counts_agree(
    @objects.values,
    object => object.serial.is_in_use() and @page_of(object) == page,
    @objects.links.chain_of,
    page,
  )
}

proof fn State.objects_are_real(self, class: Int) {
  require @is_sound() and 0 <= class < @classes.size

  claim @objects_of(class) == @classes[class].object_count

  counts_agree(range_list(0, @contents.size), id => {
    @objects.values.get(id) is some(object)
      and object.serial.is_in_use()
      and @contents.get(id) is some(bytes)
      and @layout.is_class_of(bytes.size, class)
  }, @objects.class_of, class)
}

// What one page adds to its class's counts.
proof fn State.page_is_filed_by_fill(self, class: Int, page: Int) {
  require @is_balanced() and 0 <= class < @classes.size and 0 < page < @pages.values.size

  spec fill = @objects_in(page)
  spec is_owned = @pages.class_of[page] == class
  spec chain = @pages.links.chain_of[page]

  claim fill == @objects.links.chain_of.count_of(page)
  claim if is_owned { 0 <= fill <= @layout.objects_per_page(class) }
  claim (chain == partial_chain(class)) == (is_owned and 0 < fill < @layout.objects_per_page(class))
  claim (chain == draining_chain(class)) == (is_owned and fill == 0)
  claim if is_owned and fill == 0 { @moves.links.chain_of.count_of(page) > 0 }

  @residents_are_real(page)
}

proof fn State.first_pages_add_up(self, class: Int, pages: Int) {
  require @is_balanced() and 0 <= class < @classes.size and 1 <= pages <= @pages.values.size
  decreases pages

  spec fills = @fills(class, pages)
  spec per_page = @layout.objects_per_page(class)
  spec draining = @pages.links.chain_of[..pages].count_of(draining_chain(class))

  claim every fill in fills { 1 <= fill <= per_page }
  claim fills.sum() == chained(@objects.links.chain_of, @pages.class_of, class, class + 1, pages)
  claim fills.count(fill => fill < per_page)
    == @pages.links.chain_of[..pages].count_of(partial_chain(class))
  claim fills.size + draining == @pages.class_of[..pages].count_of(class)
  claim draining <= chained(@moves.links.chain_of, @pages.class_of, class, class + 1, pages)

  if pages > 1 {
    @first_pages_add_up(class, pages - 1)
    @page_is_filed_by_fill(class, pages - 1)
    chained_step(@objects.links.chain_of, @pages.class_of, class, class + 1, pages - 1)
    chained_step(@moves.links.chain_of, @pages.class_of, class, class + 1, pages - 1)
  }
}

proof fn State.class_counters_are_real(self, index: Int) {
  require @is_balanced() and 0 <= index < @classes.size

  spec class = @classes[index]
  spec fills = @fills(index, @pages.values.size)
  spec per_page = @layout.objects_per_page(index)

  claim every fill in fills { 1 <= fill <= per_page }
  claim class.object_count == fills.sum() and class.page_count == fills.size + class.draining.size
  claim class.partial.size == fills.count(fill => fill < per_page)
  claim class.partial.size <= @layout.classes[index].tolerance
  claim class.draining.size <= class.pending_moves <= @queue.size
  claim if class.object_count == 0 { class.pending_moves == 0 }

  @first_pages_add_up(index, @pages.values.size)
  @all_are_chained(index, index + 1)
  @pages.links.describe(partial_chain(index))
  @pages.links.describe(draining_chain(index))
  owned_by_one_class(@objects.class_of, index)
  owned_by_one_class(@moves.class_of, index)
  prove every id, owner in @moves.class_of {
    owner == vacant or @objects.class_of.get(u32(@moves.values[id].object)) == owner
  }
}

// A class has room for another object just if it has a page that's partly used or draining.
proof fn State.room_is_in_unfilled_pages(self, index: Int) {
  require @is_balanced() and 0 <= index < @classes.size

  spec class = @classes[index]
  spec slots = class.page_count * @layout.objects_per_page(index)

  claim class.object_count <= slots
  claim (class.object_count == slots) == (class.partial.size == 0 and class.draining.size == 0)

  @class_counters_are_real(index)
  most_objects(@fills(index, @pages.values.size), @layout.objects_per_page(index))
}

proof fn most_objects(fills: [Int], per_page: Int) {
  require every fill in fills { 1 <= fill <= per_page }

  spec partial = fills.count(fill => fill < per_page)

  claim fills.sum() + partial <= fills.size * per_page
  claim if partial == 0 { fills.sum() == fills.size * per_page }

  if fills.size > 0 { most_objects(fills[..fills.size - 1], per_page) }
}

// Each page and each object is either vacant or counted by one class.
proof fn State.classes_and_vacancies_add_up(self) {
  require @is_sound()

  claim @classes.sum(class => Int(class.page_count)) + @pages.vacancies + 1 == @pages.values.size
  claim @classes.sum(class => Int(class.object_count)) + @objects.vacancies + 1
    == @objects.values.size

  prove @classes.map(class => Int(class.object_count))
    == range_list(0, @classes.size).map(class => @objects.class_of.count_of(class))

  classes_add_up(@pages.class_of, @classes.size)
  classes_add_up(@objects.class_of, @classes.size)
  all_are_owned(@pages.class_of, 0, @classes.size)
  all_are_owned(@objects.class_of, 0, @classes.size)
}

// Each of the first classes is within its own budget, and one is short of its count of objects.
proof fn Heap.sums_are_within(self, counts: [Size], short: Size, classes: Int) {
  require counts.size == @layout.classes.size
    and short < counts.size
    and 0 <= classes <= counts.size
  require @pending_moves() == 0
  require every index, count in counts { @usage(index).objects + Int(index == short) <= count }
  require every index, count in counts { @reserve_of(index) <= count }
  decreases classes

  spec first = @state.classes[..classes]
  spec asker = @state.classes[short]
  spec needs_object = asker.object_count >= asker.reserve
  spec needs_page = @is_full(short) and asker.page_count >= asker.reserved_pages

  claim first.sum(objects_tied_by) + Int(short < classes and needs_object)
    <= counts[..classes].sum()
  claim first.sum(pages_tied_by) + Int(short < classes and needs_page)
    <= @layout.budget_of_first(counts, classes)

  if classes > 0 {
    last = classes - 1
    @sums_are_within(counts, short, last)
    @layout.max_pages_grows(last, @usage(last).objects, counts[last])
    @layout.pages_to_hold_is_fewest(last, @reserve_of(last))
    prove @state.classes[last].reserved_pages <= @layout.max_pages(last, counts[last])
    prove @usage(last).pages + Int(last == short and @is_full(short))
      <= @layout.max_pages(last, counts[last])
  }
}
