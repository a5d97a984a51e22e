// Ways to count a pool's records, by their classes or by their pages, and why they agree. The other
// proofs build on these.

part of heap

// The number of ids that are chained to one of the first pages, of a class in `from..to`.
spec fn chained(chain_of: [Int], class_of: [Int], from: Int, to: Int, pages: Int) -> Int {
  opaque

  chain_of.count(page => 0 < page < min(pages, class_of.size) and from <= class_of[page] < to)
}

proof fn chained_step(chain_of: [Int], class_of: [Int], from: Int, to: Int, page: Int) {
  require 0 < page < class_of.size

  claim chained(chain_of, class_of, from, to, page + 1)
    == chained(chain_of, class_of, from, to, page)
      + if from <= class_of[page] < to { chain_of.count_of(page) } else { 0 }
}

// The number of records that belong to a class in `from..to`.
spec fn owned(class_of: [Int], from: Int, to: Int) -> Int {
  class_of.count(class => from <= class < to)
}

// Each object of those classes is a resident of one of their pages, and each move departs from one.
proof fn State.all_are_chained(self, from: Int, to: Int) {
  require @is_sound() and 0 <= from

  spec pages = @pages.class_of

  claim owned(@objects.class_of, from, to)
    == chained(@objects.links.chain_of, pages, from, to, pages.size)
  claim owned(@moves.class_of, from, to)
    == chained(@moves.links.chain_of, pages, from, to, pages.size)

  owned_are_chained(@objects.class_of, @objects.links.chain_of, pages, from, to)
  owned_are_chained(@moves.class_of, @moves.links.chain_of, pages, from, to)
}

proof fn owned_are_chained(class_of: [Int], chain_of: [Int], pages: [Int], from: Int, to: Int) {
  require class_of.size == chain_of.size and 0 <= from
  require every id, page in chain_of {
    if class_of[id] == vacant {
      page == no_chain
    } else {
      page > 0 and pages.get(page) == class_of[id]
    }
  }

  claim owned(class_of, from, to) == chained(chain_of, pages, from, to, pages.size)

  if class_of.size > 0 {
    owned_are_chained(class_of[..class_of.size - 1], chain_of[..chain_of.size - 1], pages, from, to)
  }
}

proof fn all_are_owned(class_of: [Int], from: Int, to: Int) {
  require 0 <= from and every class in class_of { class == vacant or from <= class < to }

  claim owned(class_of, from, to) + class_of.count_of(vacant) == class_of.size
}

proof fn owned_by_one_class(class_of: [Int], class: Int) {
  require class >= 0

  claim owned(class_of, class, class + 1) == class_of.count_of(class)
  claim class_of.count_of(class) + class_of.count_of(vacant) <= class_of.size
  claim (class_of.count_of(class) > 0) == class_of.has(class)
}

proof fn classes_add_up(class_of: [Int], classes: Int) {
  require classes >= 0
  decreases classes

  claim range_list(0, classes).sum(class => class_of.count_of(class)) == owned(class_of, 0, classes)

  if classes > 0 { classes_add_up(class_of, classes - 1) }
}

proof fn counts_agree<T: Exact>(items: [T], is_counted: fn(T) -> Bool, marks: [Int], mark: Int) {
  require items.size == marks.size
    and every at, item in items { is_counted(item) == (marks[at] == mark) }

  claim items.count(is_counted) == marks.count_of(mark)

  if items.size > 0 {
    counts_agree(items[..items.size - 1], is_counted, marks[..marks.size - 1], mark)
  }
}

// Id zero is never in use, so a u32 can count all the others.
proof fn count_is_below_size(class_of: [Int], class: Int) {
  require class_of.get(0) == vacant and class != vacant

  claim class_of.count_of(class) < class_of.size
}
