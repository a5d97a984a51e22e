// A fixed number of records, which can be linked into chains. Every call but `new` takes constant
// time.

pub type Id<T> = distinct u32
pub type Capacity = Int where 0 <= it < 1 << 32

type Node<T: Plain> { value: T, previous: Id<T>?, next: Id<T>? }

// The vacant nodes form a stack, by their `next` links.
pub type Pool<T: Plain> { nodes: List<Node<T>>, first_vacant: Id<T>?, pub readonly vacancies: Size }

// A doubly linked list of a pool's records. A record can be in one chain at a time.
pub type Chain<T> { pub readonly first: Id<T>?, pub readonly last: Id<T>?, pub readonly size: u32 }

pub fn Chain.new() -> Chain<T> { Chain { first: none, last: none, size: 0 } }

// A record holds `blank` until it's first used.
pub fn Pool.new(capacity: Capacity, blank: T) -> Pool<T> {
  nodes = List.filled(capacity, Node<T> { value: blank, previous: none, next: none })
  var pool = Pool { nodes, first_vacant: none, vacancies: 0 }
  for index in reverse 0..capacity { pool.release(Id<T>(u32(index))) }
  pool
}

// Returns the id with this number, whether or not its record is in use.
pub fn Pool.id_at(self, index: u32) -> Id<T>? {
  if index < @nodes.size { Id<T>(index) } else { none }
}

pub fn Pool.at(self, id: Id<T>) -> edit T { @nodes[u32(id)].value }

// Stores a value in a vacant record, which is in no chain.
pub fn Pool.acquire(edit self, value: T) -> Id<T> {
  id = @first_vacant else panic("a caller makes sure that the pool has a vacancy")
  edit node = @nodes[u32(id)]
  @first_vacant = node.next
  @vacancies -= 1
  node.value = value
  id
}

// The record mustn't be in a chain. It keeps its value until it's acquired again.
pub fn Pool.release(edit self, id: Id<T>) {
  @nodes[u32(id)].next = @first_vacant
  @first_vacant = id
  @vacancies += 1
}

pub fn Pool.push_front(edit self, edit chain: Chain<T>, id: Id<T>) {
  @join(edit chain, id, chain.first)
  @join(edit chain, none, id)
  chain.size += 1
}

pub fn Pool.push_back(edit self, edit chain: Chain<T>, id: Id<T>) {
  @join(edit chain, chain.last, id)
  @join(edit chain, id, none)
  chain.size += 1
}

// The record has to be in this chain.
pub fn Pool.unlink(edit self, edit chain: Chain<T>, id: Id<T>) {
  @join(edit chain, @nodes[u32(id)].previous, @nodes[u32(id)].next)
  chain.size -= 1
}

// Makes two records neighbors, where none stands for that end of the chain.
inline fn Pool.join(edit self, edit chain: Chain<T>, left: Id<T>?, right: Id<T>?) {
  if left is some(id) { @nodes[u32(id)].next = right } else { chain.first = right }
  if right is some(id) { @nodes[u32(id)].previous = left } else { chain.last = left }
}
