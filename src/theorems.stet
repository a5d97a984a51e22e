// What the heap promises beyond the claims of any one call.

part of heap

// A call is refused as `:pages_draining` just if steps alone would let it succeed. By the claims of
// `step`, `later` can be the same heap once its moves have finished.
pub proof fn draining_is_exact(heap: Heap, later: Heap, class: Size, reserve: Reserve) {
  require class < heap.layout.classes.size
  require later.settles_like(heap) and later.pending_moves() == 0

  claim later.refusal(class) == once_drained(heap.refusal(class))
  claim later.reserve_refusal(class, reserve) == once_drained(heap.reserve_refusal(class, reserve))

  heap.state.spare_is_bounded(class)
  heap.state.room_is_in_unfilled_pages(class)
  later.state.none_drain()
}

// With no reserves, refusals go by a class's own cap and by what's free.
pub proof fn no_reserves_hold_nothing_back(heap: Heap, class: Size) {
  require class < heap.layout.classes.size
  require every other in 0..heap.layout.classes.size { heap.reserve_of(other) == 0 }

  claim heap.spare_pages() == heap.free_pages()
  claim heap.spare_objects() == heap.limits().objects - heap.object_count()
  claim if heap.is_at_cap(class) {
    heap.refusal(class) == :at_cap
  } else if heap.object_count() == heap.limits().objects {
    heap.refusal(class) == :too_many_objects
  } else if not heap.is_full(class) or heap.free_pages() > 0 {
    heap.refusal(class) is none
  } else if heap.has_draining_page() {
    heap.refusal(class) == :pages_draining
  } else {
    heap.refusal(class) == :out_of_pages
  }

  heap.state.classes_and_vacancies_add_up()
  heap.state.room_is_in_unfilled_pages(class)
  heap.state.only_usage_is_tied_up()
}

// In a heap with the pages that `page_budget` gives for some counts of objects, no reserve above
// them and no move pending, an allocation that stays within those counts is only refused at a cap.
pub proof fn budget_is_enough(heap: Heap, counts: [Size], class: Size) {
  require counts.size == heap.layout.classes.size and class < counts.size
  require heap.limits().pages >= heap.layout.page_budget(counts)
    and heap.limits().objects >= counts.sum()
  require heap.pending_moves() == 0
  require every index, count in counts { heap.usage(index).objects + Int(index == class) <= count }
  require every index, count in counts { heap.reserve_of(index) <= count }

  claim heap.is_at_cap(class) or heap.refusal(class) is none

  heap.sums_are_within(counts, class, counts.size)
}
