// A fixed number of records, which can be linked into chains. Every call but `new` takes constant
// time.

import ./links { Capacity, Id, Links }
import ./touched { touched_list }

// The links are kept apart from the values, so that more of the values fit in the processor's
// cache. The vacant records form a stack, by their `next` links.
pub type Pool<T: Plain> {
  values: List<T>,
  pub links: Links<T>,
  first_vacant: Id<T>,
  pub readonly vacancies: Size,
}

// A record holds `blank` until it's first used.
pub fn Pool.new(capacity: Capacity, chain_count: Size, blank: T) -> Pool<T> {
  values = touched_list(capacity + 1, blank)
  var pool = Pool {
    values,
    links: Links<T>.new(capacity, chain_count),
    first_vacant: Id<T>(0),
    vacancies: 0,
  }

  for number in reverse 1..capacity + 1 { pool.release(Id<T>(u32(number))) }
  pool
}

// Returns the id with this number, whether or not its record is in use. Zero's is always blank.
pub fn Pool.id_at(self, index: u32) -> Id<T>? {
  if index < @values.size { Id<T>(index) } else { none }
}

pub fn Pool.at(self, id: Id<T>) -> edit T { @values[u32(id)] }

// Returns a vacant record, which is in no chain and still has its last value.
pub inline fn Pool.acquire(edit self) -> Id<T> {
  if @vacancies == 0 { panic("a caller makes sure that the pool has a vacancy") }
  id = @first_vacant
  @first_vacant = @links.by_id[u32(id)].next
  @vacancies -= 1
  id
}

// The record mustn't be in a chain.
pub inline fn Pool.release(edit self, id: Id<T>) {
  @links.set_next(id, @first_vacant)
  @first_vacant = id
  @vacancies += 1
}

// Starts loading the record that follows this one in its chain.
pub inline fn Pool.prefetch_after(self, id: Id<T>) {
  next = u32(@links.by_id[u32(id)].next)
  @values.prefetch(next)
  @links.by_id.prefetch(next)
}
