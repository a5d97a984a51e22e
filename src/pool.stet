// A fixed number of records, which can be linked into chains. Every call but `new` takes constant
// time.
//
// Ids start at one, and zero stands for the end of a chain. It has a record and a link that nothing
// relies on, so a link can be written without asking whether there's a neighbor.

pub type Id<T> = distinct u32
pub type Capacity = Int where 0 <= it < 1 << 32

type Link<T> { previous: Id<T>, next: Id<T> }

// One link for each of a pool's ids. A pool has its own, and a second lets a record be in two
// chains at once.
pub type Links<T> { by_id: List<Link<T>> }

// The links are kept apart from the values, so that more of the values fit in the processor's
// cache. The vacant records form a stack, by their `next` links.
pub type Pool<T: Plain> {
  values: List<T>,
  pub links: Links<T>,
  first_vacant: Id<T>,
  pub readonly vacancies: Size,
}

// A doubly linked list of a pool's records.
pub type Chain<T> { front: Id<T>, back: Id<T>, pub readonly size: u32 }

pub fn Chain.new() -> Chain<T> { Chain { front: Id<T>(0), back: Id<T>(0), size: 0 } }

pub fn Chain.first(self) -> Id<T>? {
  if u32(@front) == 0 { none } else { @front }
}

pub fn Chain.last(self) -> Id<T>? {
  if u32(@back) == 0 { none } else { @back }
}

// A record holds `blank` until it's first used.
pub fn Pool.new(capacity: Capacity, blank: T) -> Pool<T> {
  values = touched_list(capacity + 1, blank)
  var pool = Pool { values, links: Links<T>.new(capacity), first_vacant: Id<T>(0), vacancies: 0 }
  for number in reverse 1..capacity + 1 { pool.release(Id<T>(u32(number))) }
  pool
}

// Returns the id with this number, whether or not its record is in use. Zero's is always blank.
pub fn Pool.id_at(self, index: u32) -> Id<T>? {
  if index < @values.size { Id<T>(index) } else { none }
}

pub fn Pool.at(self, id: Id<T>) -> edit T { @values[u32(id)] }

// Returns a vacant record, which is in no chain and still has its last value.
pub inline fn Pool.acquire(edit self) -> Id<T> {
  if @vacancies == 0 { panic("a caller makes sure that the pool has a vacancy") }
  id = @first_vacant
  @first_vacant = @links.of(id).next
  @vacancies -= 1
  id
}

// The record mustn't be in a chain.
pub inline fn Pool.release(edit self, id: Id<T>) {
  @links.of(id).next = @first_vacant
  @first_vacant = id
  @vacancies += 1
}

// Starts loading the record that follows this one in its chain.
pub inline fn Pool.prefetch_after(self, id: Id<T>) {
  next = u32(@links.of(id).next)
  @values.prefetch(next)
  @links.by_id.prefetch(next)
}

pub fn Links.new(capacity: Capacity) -> Links<T> {
  Links { by_id: touched_list(capacity + 1, Link<T> { previous: Id<T>(0), next: Id<T>(0) }) }
}

pub inline fn Links.push_front(edit self, edit chain: Chain<T>, id: Id<T>) {
  @of(id) = Link { previous: Id<T>(0), next: chain.front }
  @of(chain.front).previous = id
  chain.back = if chain.size == 0 { id } else { chain.back }
  chain.front = id
  chain.size += 1
}

pub inline fn Links.push_back(edit self, edit chain: Chain<T>, id: Id<T>) {
  @of(id) = Link { previous: chain.back, next: Id<T>(0) }
  @of(chain.back).next = id
  chain.front = if chain.size == 0 { id } else { chain.front }
  chain.back = id
  chain.size += 1
}

// The record has to be in this chain.
pub inline fn Links.unlink(edit self, edit chain: Chain<T>, id: Id<T>) {
  Link { previous, next } = @of(id)
  @of(previous).next = next
  @of(next).previous = previous
  chain.front = if u32(previous) == 0 { next } else { chain.front }
  chain.back = if u32(next) == 0 { previous } else { chain.back }
  chain.size -= 1
}

fn Links.of(self, id: Id<T>) -> edit Link<T> { @by_id[u32(id)] }

// `List.filled` may leave zeros unmapped until they're first used, which would stall that call.
pub fn touched_list<T: Plain>(size: Size, value: T) -> List<T> { List.filled_by(size, _ => value) }
