// The terms that the heap's claims use.

part of heap

// The limits that the heap was made with.
pub spec fn Heap.limits(self) -> Limits {
  Limits {
    pages: @state.pages.values.size - 1,
    objects: @state.objects.values.size - 1,
    slice_size: @slice_size,
  }
}

// The number of objects in each of a class's pages that has any.
pub spec fn Heap.fills(self, class: Int) -> [Int] { @state.fills(class, @state.pages.values.size) }

// What an object holds, or none if the handle refers to nothing. It's what `bytes` returns.
pub spec fn Heap.contents(self, handle: Handle) -> [u8]? {
  id = @state.find(handle) else return none
  @state.contents.get(Int(id))
}

// No other object has come, gone or changed.
pub spec fn Heap.keeps_others(self, was: Heap, handle: Handle) -> Bool {
  every other: Handle { other == handle or @contents(other) == was.contents(other) }
}

// Nothing has changed but one class's cap, and so perhaps its own room and refusals.
pub spec fn Heap.keeps_all_but_cap(self, was: Heap, class: Size) -> Bool {
  identical(@layout, was.layout)
    // No object or byte is lost, and the moves are as they were.
    and (every handle: Handle { @contents(handle) == was.contents(handle) })
    and (every handle: Handle { not @has_moved(was, handle) })
    and (every other in 0..@layout.classes.size { @usage(other) == was.usage(other) })
    and @pending_moves() == was.pending_moves()
    and @bytes_left_in_oldest_move() == was.bytes_left_in_oldest_move()
    // No room is tied up, and no other class is limited.
    and @free_pages() == was.free_pages()
    and @spare_pages() == was.spare_pages()
    and @spare_objects() == was.spare_objects()
    and every other in 0..@layout.classes.size {
      other == class
        or (@cap_of(other) == was.cap_of(other)
          and @room(other) == was.room(other)
          and @refusal(other) == was.refusal(other))
    }
}

// Why an object of this class can't be allocated now, if it can't.
pub spec fn Heap.refusal(self, class: Size) -> AllocateError? {
  require class < @layout.classes.size

  if @is_at_cap(class) { return :at_cap }
  @shortage(class, @reserve_of(class), 1, Int(@is_full(class)))
}

// Whether a class has as many objects as its cap or more, and isn't short of its reserve.
pub spec fn Heap.is_at_cap(self, class: Size) -> Bool {
  require class < @layout.classes.size

  objects = @usage(class).objects
  @cap_of(class) is some(cap) and objects >= cap and objects >= @reserve_of(class)
}

// The room that a class would have with no cap.
pub spec fn Heap.uncapped_room(self, class: Size) -> Int {
  require class < @layout.classes.size

  slots = (@spare_pages() + @tied_pages(class)) * @layout.objects_per_page(class)
  min(@spare_objects() + @tied_objects(class), slots) - @usage(class).objects
}

// Why a class can't have this reserve now, if it can't.
pub spec fn Heap.reserve_refusal(self, class: Size, reserve: Int) -> AllocateError? {
  require class < @layout.classes.size

  @shortage(class, reserve, 0, 0)
}

// Which spare count would go below zero, if a class had this reserve and so many more objects and
// pages.
pub spec fn Heap.shortage(
  self,
  class: Size,
  reserve: Int,
  objects: Int,
  pages: Int,
) -> AllocateError? {
  require class < @layout.classes.size

  usage = @usage(class)
  reserved_pages = @layout.pages_to_hold(class, reserve)
  more_objects = max(reserve, usage.objects + objects) - @tied_objects(class)
  more_pages = max(reserved_pages, usage.pages + pages) - @tied_pages(class)
  more_settled_pages =
    max(reserved_pages, usage.pages - usage.draining_pages + pages) - @tied_settled_pages(class)

  if more_objects > @spare_objects() { return :too_many_objects }
  if more_pages <= @spare_pages() { return none }
  if more_settled_pages <= @spare_settled_pages() { :pages_draining } else { :out_of_pages }
}

// How much of the heap's limit on objects a class ties up.
pub spec fn Heap.tied_objects(self, class: Int) -> Int {
  if not 0 <= class < @layout.classes.size { return 0 }
  max(@reserve_of(class), @usage(class).objects)
}

pub spec fn Heap.tied_pages(self, class: Int) -> Int {
  if not 0 <= class < @layout.classes.size { return 0 }
  max(@layout.pages_to_hold(class, @reserve_of(class)), @usage(class).pages)
}

// The pages that a class would tie up without its draining ones.
pub spec fn Heap.tied_settled_pages(self, class: Int) -> Int {
  if not 0 <= class < @layout.classes.size { return 0 }
  usage = @usage(class)
  max(@layout.pages_to_hold(class, @reserve_of(class)), usage.pages - usage.draining_pages)
}

pub spec fn Heap.spare_settled_pages(self) -> Int { @state.spare.settled_pages }

// The two heaps' classes have the same reserves, caps, objects and pages, apart from draining ones.
pub spec fn Heap.settles_like(self, other: Heap) -> Bool {
  identical(@layout, other.layout)
    and @spare_objects() == other.spare_objects()
    and @spare_settled_pages() == other.spare_settled_pages()
    and every class in 0..@layout.classes.size {
      ours = @usage(class)
      theirs = other.usage(class)
      @reserve_of(class) == other.reserve_of(class)
        and @cap_of(class) == other.cap_of(class)
        and ours.objects == theirs.objects
        and ours.pages - ours.draining_pages == theirs.pages - theirs.draining_pages
    }
}

// The answer that a refusal promises, for the same call once every move has finished.
pub spec fn once_drained(refusal: AllocateError?) -> AllocateError? {
  if refusal == :pages_draining { none } else { refusal }
}

pub spec fn Heap.object_count(self) -> Int { @state.classes.sum(class => Int(class.object_count)) }

pub spec fn Heap.has_draining_page(self) -> Bool {
  any class in @state.classes { class.draining.size > 0 }
}

// Whether a class has an object for each slot of each of its pages.
pub spec fn Heap.is_full(self, class: Size) -> Bool {
  require class < @layout.classes.size

  @usage(class).objects == @usage(class).pages * @layout.objects_per_page(class)
}

// Whether a handle refers to an object whose size belongs in this class.
pub spec fn Heap.is_in(self, handle: Handle, class: Int) -> Bool {
  @contents(handle) is some(bytes) and @layout.is_class_of(bytes.size, class)
}

// Whether freeing this object would leave its page partly used, and make that one too many.
pub spec fn Heap.would_exceed_tolerance(self, handle: Handle) -> Bool {
  id = @state.find(handle) else return false
  class = @state.objects.class_of[Int(id)]
  fill = @state.objects_in(@state.page_of(@state.objects.at(id)))
  fill == @layout.objects_per_page(class)
    and fill > 1
    and @usage(class).partial_pages + 1 > @layout.classes[class].tolerance
}

// Whether an object that's in both heaps is at another address, or is on its way to one.
pub spec fn Heap.has_moved(self, was: Heap, handle: Handle) -> Bool {
  @home(handle) is some(now) and was.home(handle) is some(before) and now != before
}

// The address where an object's record says that it is, or that it's going.
spec fn Heap.home(self, handle: Handle) -> Int? {
  opaque

  claim result
      == if @state.find(handle) is some(id) { @state.homes.get(Int(id)) } else { none } by {
    if @state.find(handle) is some(id) { @state.page_is_chain(Int(id)) }
  }

  id = @state.find(handle) else return none
  @state.home_of(@state.objects.at(id))
}

pub spec fn Heap.bytes_left_in_oldest_move(self) -> Int { @state.bytes_left_in_oldest_move() }

// Whether a handle refers to nothing, and can't be given out from now on.
pub spec fn Heap.has_expired(self, handle: Handle) -> Bool {
  id = @state.objects.id_at(handle.index) else return true
  u64(handle.serial) <= u64(@state.objects.at(id).serial) and not @has(handle)
}

// The page that an object's record says it's in, or is going to.
spec fn State.page_of(self, object: Object) -> Int { @home_of(object) / @memory.page_size + 1 }

spec fn State.home_of(self, object: Object) -> Int {
  address = object.place.address()
  if object.place.is_moving() and @moves.values.get(address) is some(move) {
    move.target
  } else {
    address
  }
}

// This is counted from the objects' own addresses, and not from any chain or counter.
spec fn State.objects_in(self, page: Int) -> Int {
  opaque

  @objects.values.count(object => object.serial.is_in_use() and @page_of(object) == page)
}

// The number of objects whose sizes belong in this class.
spec fn State.objects_of(self, class: Int) -> Int {
  opaque

  range_list(0, @contents.size).count(id => {
    @objects.values.get(id) is some(object)
      and object.serial.is_in_use()
      and @contents.get(id) is some(bytes)
      and @layout.is_class_of(bytes.size, class)
  })
}

// The number of objects in each of a class's pages that has any, among the first pages.
spec fn State.fills(self, class: Int, pages: Int) -> [Int] {
  decreases pages

  if pages <= 1 { return [] }
  fill = @objects_in(pages - 1)
  @fills(class, pages - 1)
    + if @pages.class_of.get(pages - 1) == class and fill > 0 { [fill] } else { [] }
}

spec fn State.bytes_left_in_oldest_move(self) -> Int {
  move = @moves.values.get(u32(@queue.front)) else return 0
  if @queue.size == 0 { 0 } else { move.size - move.copied }
}
