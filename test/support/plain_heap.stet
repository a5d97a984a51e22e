// A plain heap, which makes the same choices as the real one but keeps everything in lists that it
// searches. It has no memory: each object simply owns its bytes. test/models/same_answers.tests
// compares the two.

import compactfit { AccessError, AllocateError, Layout, Limits, Usage }

// `page` is where the object is, or where it's going. The object at the front of a page's residents
// is the next to move.
type Object { class: Size, page: Int, bytes: List<u8> }
type Page { class: Size, residents: List<Int> = [] }
type Move { object: Int, source: Int, copied: Int }

// Pages join both lists at the front.
type Class {
  partial: List<Int> = [],
  draining: List<Int> = [],
  moves_begun: Int = 0,
  reserve: Int = 0,
  cap: Int? = none,
}

// What a call asks for one class.
type Request = nothing | one_more | reserve(Int)
type Spare { objects: Int, pages: Int }

// Objects and pages are named by numbers that are never used again.
pub type PlainHeap {
  layout: Layout,
  limits: Limits,
  classes: List<Class>,
  objects: Map<Int, Object> = Map(),
  pages: Map<Int, Page> = Map(),
  // The oldest is first.
  moves: List<Move> = [],
  last_number: Int = 0,
}

pub fn PlainHeap.new(layout: Layout, limits: Limits) -> PlainHeap {
  PlainHeap { layout, limits, classes: List.filled(layout.classes.size, Class {}) }
}

pub fn PlainHeap.allocate(edit self, bytes: [u8]) -> Int fails AllocateError {
  class = @layout.classes.find_where(each => bytes.size <= each.size) else fail :too_large
  objects = @objects.count((_, object) => object.class == class)
  is_reserved = objects < @classes[class].reserve
  if @classes[class].cap is some(cap) and objects >= cap and not is_reserved { fail :at_cap }
  @check_room(class, :one_more)
  if @classes[class].partial.is_empty() { @open_page(class) }

  // If objects are moving out of the page, the latest stays, and the new one takes its hole.
  with_room = @classes[class].partial[0]
  var page = with_room
  if @moves.find_last_where(move => move.source == with_room) is some(at) {
    stayer = @moves.remove(at).object
    page = @object(stayer).page
    @rehome(stayer, with_room)
  }

  @last_number += 1
  @objects[@last_number] = Object { class, page, bytes }
  @page(page).residents.insert(0, @last_number)
  if @is_full(with_room) { @classes[class].partial.remove(0) }
  @last_number
}

pub fn PlainHeap.free(edit self, number: Int) fails AccessError {
  if not @objects.has(number) { fail :stale_handle }
  @end_move(number)
  class = @object(number).class
  page = @object(number).page
  was_full = @is_full(page)
  @page(page).residents.retain(other => other != number)
  _ = @objects.swap_remove(number)

  if was_full and @classes[class].partial.size >= @layout.classes[class].tolerance {
    @fill_hole(class, page)
  } else {
    if was_full { @classes[class].partial.insert(0, page) }
    @close_if_empty(page)
  }
}

pub fn PlainHeap.step(edit self) {
  if @moves.is_empty() { return }
  @moves[0].copied += @limits.slice_size
  mover = @moves[0].object
  if @moves[0].copied >= @object(mover).bytes.size { @end_move(mover) }
}

pub fn PlainHeap.bytes(self, number: Int) -> [u8] fails AccessError {
  @objects.get(number)?.bytes else fail :stale_handle
}

pub fn PlainHeap.write(edit self, number: Int, offset: Int, bytes: [u8]) fails AccessError {
  edit object = @objects.get(number) else fail :stale_handle
  if offset < 0 or offset + bytes.size > object.bytes.size { fail :out_of_bounds }
  object.bytes[offset..offset + bytes.size].copy_from(bytes)
}

pub fn PlainHeap.usage(self, class: Size) -> Usage {
  Usage {
    objects: @objects.count((_, object) => object.class == class),
    pages: @pages.count((_, page) => page.class == class),
    partial_pages: @classes[class].partial.size,
    draining_pages: @classes[class].draining.size,
    pending_moves: @moves.count(move => @object(move.object).class == class),
    moves_begun: @classes[class].moves_begun,
  }
}

pub fn PlainHeap.pending_moves(self) -> Size { @moves.size }

pub fn PlainHeap.free_pages(self) -> Size { @limits.pages - @pages.size }

pub fn PlainHeap.set_reserve(edit self, class: Size, count: Size) fails AllocateError {
  @check_room(class, :reserve(count))
  @classes[class].reserve = count
}

pub fn PlainHeap.reserve_of(self, class: Size) -> Int { @classes[class].reserve }

pub fn PlainHeap.set_cap(edit self, class: Size, count: Int) { @classes[class].cap = count }

pub fn PlainHeap.remove_cap(edit self, class: Size) { @classes[class].cap = none }

pub fn PlainHeap.cap_of(self, class: Size) -> Int? { @classes[class].cap }

pub fn PlainHeap.spare_objects(self) -> Int { @spare_after(0, :nothing).objects }

pub fn PlainHeap.spare_pages(self) -> Int { @spare_after(0, :nothing).pages }

// To learn whether steps would help, this really takes them, in a copy.
fn PlainHeap.check_room(self, class: Size, request: Request) fails AllocateError {
  spare = @spare_after(class, request)
  if spare.objects < 0 { fail :too_many_objects }
  if spare.pages >= 0 { return }

  var settled = copy self
  while settled.pending_moves() > 0 { settled.step() }
  fail if settled.spare_after(class, request).pages >= 0 { :pages_draining } else { :out_of_pages }
}

// What would be spare if a class got what it asks for, which may be less than nothing.
fn PlainHeap.spare_after(self, asker: Size, request: Request) -> Spare {
  var spare = Spare { objects: @limits.objects, pages: @limits.pages }
  for class in 0..@classes.size {
    per_page = @layout.page_size / @layout.classes[class].size
    var reserve = @classes[class].reserve, objects = 0, pages = 0
    for _, page in @pages {
      if page.class != class { continue }
      objects += page.residents.size
      pages += 1
    }

    match if class == asker { request } else { Request.nothing } {
      :nothing => {}
      :reserve(count) => reserve = count
      :one_more => {
        objects += 1
        pages = max(pages, objects.ceil_div(per_page))
      }
    }

    spare.objects -= max(reserve, objects)
    spare.pages -= max(reserve.ceil_div(per_page), pages)
  }

  spare
}

fn PlainHeap.fill_hole(edit self, class: Size, page: Int) {
  designated = @classes[class].partial.last() else panic("a class at its tolerance has a page")
  mover = @page(designated).residents[0]
  @classes[class].moves_begun += 1
  @rehome(mover, page)

  // An object that's already moving starts again, from the same source.
  var source = designated
  if @moves.find_where(move => move.object == mover) is some(at) {
    source = @moves.remove(at).source
  }

  if @object(mover).bytes.size > @limits.slice_size {
    @moves.push(Move { object: mover, source, copied: @limits.slice_size })
  }

  @close_if_empty(designated)
}

fn PlainHeap.end_move(edit self, number: Int) {
  at = @moves.find_where(move => move.object == number) else return
  @release_if_drained(@moves.remove(at).source)
}

fn PlainHeap.rehome(edit self, number: Int, page: Int) {
  @page(@object(number).page).residents.retain(other => other != number)
  @page(page).residents.push(number)
  @object(number).page = page
}

fn PlainHeap.open_page(edit self, class: Size) {
  if not @classes[class].draining.is_empty() {
    page = @classes[class].draining.remove(0)
    @classes[class].partial.insert(0, page)
  } else {
    @last_number += 1
    @pages[@last_number] = Page { class }
    @classes[class].partial.insert(0, @last_number)
  }
}

fn PlainHeap.close_if_empty(edit self, page: Int) {
  if not @page(page).residents.is_empty() { return }
  edit class = @classes[@page(page).class]
  class.partial.retain(other => other != page)
  class.draining.insert(0, page)
  @release_if_drained(page)
}

fn PlainHeap.release_if_drained(edit self, page: Int) {
  if not @page(page).residents.is_empty() or @moves.any(move => move.source == page) { return }
  @classes[@page(page).class].draining.retain(other => other != page)
  _ = @pages.swap_remove(page)
}

fn PlainHeap.is_full(self, page: Int) -> Bool {
  @page(page).residents.size == @layout.page_size / @layout.classes[@page(page).class].size
}

fn PlainHeap.object(self, number: Int) -> edit Object {
  @objects.get(number) else panic("the object is live")
}

fn PlainHeap.page(self, number: Int) -> edit Page {
  @pages.get(number) else panic("the page is in use")
}
