// How pages are divided among size classes, and how many pages a number of objects can take.

import ./touched { touched_list }

// A free slot holds the four-byte offset of the next one, which sets both ends of this range.
pub type ByteSize = Int where 4 <= it < 1 << 32

// Zero can't be kept, since objects seldom fill a whole number of pages.
pub type Tolerance = Int where it >= 1

// A class holds the objects of up to `size` bytes that are too large for the class before it. At
// most `tolerance` of its pages are partly used.
pub data SizeClass { size: ByteSize, tolerance: Tolerance = 1 }

// The numbers are positions in the list of classes.
pub type LayoutError = no_classes | not_ascending(Size) | larger_than_page(Size)

LayoutError is Shown {
  fn text(self) -> Text {
    match self {
      :no_classes => "a layout needs at least one size class"
      :not_ascending(class) => "size class {class} isn't larger than the one before it"
      :larger_than_page(class) => "size class {class} is larger than a page"
    }
  }
}

pub type Layout {
  pub readonly page_size: ByteSize,
  pub readonly classes: List<SizeClass>,
  // A granule is the largest power of two that divides every class's size, so all the sizes that
  // round up to the same number of granules have the same class.
  granule_bits: Int where 0 <= it < 32,
  class_by_granules: List<u32>,
}
  claim every class in @classes { class.size <= @page_size }
  claim 1 <= @classes.size <= 1 << 32 and are_ascending(@classes)
  claim is_table_of(@class_by_granules, @classes, @granule_bits)

spec fn are_ascending(classes: [SizeClass]) -> Bool {
  opaque

  every index, class in classes {
    every earlier in 0..index { classes[earlier].size < class.size }
  }
}

// The table ends at the largest class, and has the right class for each whole number of granules.
spec fn is_table_of(table: [u32], classes: [SizeClass], granule_bits: Int) -> Bool {
  opaque

  0 <= granule_bits < 32
    and (every class in classes { class.size % (1 << granule_bits) == 0 })
    and table.size
      == (if classes.last() is some(last) { (last.size >> granule_bits) + 1 } else { 0 })
    and every granules, class in table {
      class < classes.size
        and granules <= classes[class].size >> granule_bits
        and (class == 0 or granules > classes[class - 1].size >> granule_bits)
    }
}

// The classes go from smallest to largest, and other calls name one by its position in this list.
pub fn Layout.new(page_size: ByteSize, classes: [SizeClass]) -> Layout fails LayoutError {
  claim succeeds
    == (classes.size > 0
      and are_ascending(classes)
      and every class in classes { class.size <= page_size })
  claim if succeeds { result.page_size == page_size and result.classes == classes }

  if classes.is_empty() { fail :no_classes }
  for index, class in classes {
    invariant are_ascending(classes[..index])
    invariant index == 0 or classes[index - 1].size >= index

    if class.size > page_size { fail :larger_than_page(index) }
    if index > 0 and class.size <= classes[index - 1].size { fail :not_ascending(index) }
  }

  var granule_bits = 31
  for class in classes {
    granule_bits = min(granule_bits, u32(class.size).trailing_zeros())
  }

  prove every class in classes { class.size % (1 << granule_bits) == 0 }

  // The first class's entries are zeros, which `grow_to` may leave unmapped.
  var class_by_granules = touched_list((classes[0].size >> granule_bits) + 1, u32(0))
  for index, class in classes {
    // The table is complete for the classes so far, and always for the first.
    invariant is_table_of(class_by_granules, classes[..max(index, 1)], granule_bits)

    class_by_granules.grow_to((class.size >> granule_bits) + 1, u32(index))
  }

  Layout { page_size, classes, granule_bits, class_by_granules }
}

// Returns the smallest class that holds an object of this size, or none if it's too large for all.
pub fn Layout.class_of(self, size: Size) -> Size? {
  claim never panics
  claim (result is none) == (size > @classes[@classes.size - 1].size)
  claim if result is some(class) { @is_class_of(size, class) }

  granules = ((size - 1) >> @granule_bits) + 1
  Size(try @class_by_granules.get(granules))
}

// An object of this size fits in the class, and not in the one before it.
pub spec fn Layout.is_class_of(self, size: Int, class: Int) -> Bool {
  0 <= class < @classes.size
    and size <= @classes[class].size
    and (class == 0 or size > @classes[class - 1].size)
}

pub fn Layout.objects_per_page(self, class: Size) -> Size {
  require class < @classes.size

  claim result >= 1
  claim result * @classes[class].size <= @page_size < (result + 1) * @classes[class].size

  @page_size / @classes[class].size
}

// Returns the most pages that a class uses for this many objects, when it has no move pending.
pub fn Layout.max_pages(self, class: Size, objects: Size) -> Size {
  require class < @classes.size

  spec per_page = @objects_per_page(class)

  claim never panics

  // With tolerance one, the objects fit in that many pages and in no fewer.
  claim if @classes[class].tolerance == 1 { (result - 1) * per_page < objects <= result * per_page }

  // With any tolerance, it's the most pages that there are enough objects for.
  claim @objects_to_occupy(class, result) <= objects < @objects_to_occupy(class, result + 1)

  // At worst, each partly used page has a single object.
  partial = min(@classes[class].tolerance, objects)
  partial + (objects - partial) / @objects_per_page(class)
}

// The fewest objects that can keep this many of a class's pages in use: one in each page that may
// be partly used, and enough to fill the rest.
pub spec fn Layout.objects_to_occupy(self, class: Size, pages: Int) -> Int {
  require class < @classes.size

  full = max(pages - @classes[class].tolerance, 0)
  pages - full + full * @objects_per_page(class)
}

// Returns the most pages that a whole heap uses when no move is pending, given a count of objects
// for each class.
pub fn Layout.page_budget(self, counts: [Size]) -> Int {
  require counts.size == @classes.size

  claim result == @budget_of_first(counts, counts.size)

  var pages = 0
  for class, count in counts { pages += @max_pages(class, count) }

  pages
}

pub spec fn Layout.budget_of_first(self, counts: [Size], classes: Int) -> Int {
  require classes <= counts.size == @classes.size
  decreases classes

  if classes <= 0 {
    0
  } else {
    @budget_of_first(counts, classes - 1) + @max_pages(classes - 1, counts[classes - 1])
  }
}

// Returns the fewest pages with which a new heap can grant all of these reserves, one for each
// class. Tolerances don't matter, since a class fills its own pages before it takes another.
pub fn Layout.pages_to_reserve(self, reserves: [Size]) -> Int {
  require reserves.size == @classes.size

  claim result == range_list(0, reserves.size).sum(class => @pages_to_hold(class, reserves[class]))

  var pages = 0
  for class, reserve in reserves { pages += reserve.ceil_div(@objects_per_page(class)) }

  pages
}

// The fewest pages that have a slot for each of this many of a class's objects.
pub spec fn Layout.pages_to_hold(self, class: Int, objects: Int) -> Int {
  opaque

  if 0 <= class < @classes.size {
    (objects + @objects_per_page(class) - 1) / @objects_per_page(class)
  } else {
    0
  }
}

pub proof fn Layout.pages_to_hold_is_fewest(self, class: Size, objects: Int) {
  require class < @classes.size and objects >= 0

  spec pages = @pages_to_hold(class, objects)

  claim (pages - 1) * @objects_per_page(class) < objects <= pages * @objects_per_page(class)
}

// More objects never have a smaller budget, and the budget has a slot for each.
pub proof fn Layout.max_pages_grows(self, class: Size, fewer: Size, more: Size) {
  require class < @classes.size and fewer <= more

  claim @max_pages(class, fewer) <= @max_pages(class, more)
  claim more <= @max_pages(class, more) * @objects_per_page(class)
}

// However a class's objects are spread over its pages, they're within `max_pages` as long as no
// page is empty and the tolerance is kept. `fills` has the number of objects in each page.
pub proof fn max_pages_is_enough(layout: Layout, class: Size, objects: Size, fills: [Int]) {
  require class < layout.classes.size

  spec per_page = layout.objects_per_page(class)

  require objects == fills.sum(), every fill in fills { 1 <= fill <= per_page }
  require fills.count(fill => fill < per_page) <= layout.classes[class].tolerance

  claim fills.size <= layout.max_pages(class, objects)

  fewest_objects(fills, per_page)
}

proof fn fewest_objects(fills: [Int], per_page: Size) {
  require every fill in fills { 1 <= fill <= per_page }

  spec partial = fills.count(fill => fill < per_page)

  claim fills.sum() >= partial + (fills.size - partial) * per_page

  if fills.size > 0 { fewest_objects(fills[..fills.size - 1], per_page) }
}

pub proof fn Layout.larger_is_fewer(self, smaller: Size, larger: Size) {
  require smaller <= larger < @classes.size

  claim @objects_per_page(larger) <= @objects_per_page(smaller)
}
