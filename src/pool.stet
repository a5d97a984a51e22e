// A fixed number of records, which can be linked into chains. Every call but `new` takes constant
// time.
//
// For proofs, a record that's in use belongs to a size class, which `class_of` gives.

import ./links { Capacity, Chain, Id, Links, no_chain }
import ./touched { touched_list }

// What `class_of` has for a record that isn't in use. Id zero's never is.
pub const vacant = -1

// The links are kept apart from the values, so that more of the values fit in the processor's
// cache. The vacant records form a stack, by their `next` links.
pub type Pool<T: Plain> {
  pub readonly values: List<T>,
  pub readonly links: Links<T>,
  first_vacant: Id<T>,
  pub readonly vacancies: Size,
  pub readonly class_of: ProofOnly<List<Int>>,
  // The stack of vacant records, from the bottom. It starts with id zero.
  stack: ProofOnly<List<Int>>,
}
  claim @values.size == @links.by_id.size and @class_of.size == @values.size
  claim @class_of[0] == vacant and @vacancies + 1 == @class_of.count_of(vacant)
  claim @stack.size == @vacancies + 1 and @stack[@vacancies] == u32(@first_vacant)
  claim is_stacked(@stack, @links, @class_of)

// A record holds `blank` until it's first used.
pub fn Pool.new(capacity: Capacity, chain_count: Size, blank: T) -> Pool<T> {
  claim result.values.size == capacity + 1 and result.vacancies == capacity
  claim every value in result.values { identical(value, blank) }
  claim every class in result.class_of { class == vacant }
  claim result.links.are_empty(chain_count)

  var links = Links<T>.new(capacity, chain_count)
  for number in 1..capacity {
    invariant every id in 1..capacity + 1 {
      u32(links.by_id[id].next) == if id < number { id + 1 } else { 0 }
    }

    links.set_next(Id<T>(u32(number)), Id<T>(u32(number + 1)))
  }

  Pool {
    values: touched_list(capacity + 1, blank),
    links,
    first_vacant: Id<T>(u32(min(capacity, 1))),
    vacancies: capacity,
    class_of: proof_only(range_list(0, capacity + 1).map(_ => vacant)),
    stack: proof_only(
      range_list(0, capacity + 1).map(depth => if depth == 0 { 0 } else { capacity + 1 - depth })
    ),
  }
}

// Returns the id with this number, whether or not its record is in use. Zero's is always blank.
pub fn Pool.id_at(self, index: u32) -> Id<T>? {
  if index < @values.size { Id<T>(index) } else { none }
}

pub fn Pool.at(self, id: Id<T>) -> edit T { @values[u32(id)] }

// Returns a vacant record, which is in no chain and still has its last value.
pub inline fn Pool.acquire(edit self, class: ProofOnly<Int>) -> Id<T> {
  proved require @vacancies > 0 and class != vacant
  claim never panics
  claim u32(result) != 0 and (old @class_of).get(u32(result)) == vacant
  claim @class_of == (old @class_of).with_item_at(u32(result), class)
  claim @vacancies == old @vacancies - 1
  claim identical(@values, old @values) and identical(@links, old @links)

  // This can't happen, but a build without proofs doesn't know that. The test here costs it less
  // than the guard on `@vacancies -= 1` that it removes.
  if @vacancies == 0 { panic("a caller makes sure that the pool has a vacancy") }
  id = @first_vacant
  @first_vacant = @links.by_id[u32(id)].next
  @vacancies -= 1
  @class_of = proof_only(@class_of.with_item_at(u32(id), class))
  @stack = proof_only(@stack[..@vacancies + 1])
  id
}

pub inline fn Pool.release(edit self, id: Id<T>) {
  proved require @has(u32(id)) and @links.chain_of[u32(id)] == no_chain
  claim never panics
  claim @class_of == (old @class_of).with_item_at(u32(id), vacant)
  claim @vacancies == old @vacancies + 1 and identical(@values, old @values)
  claim @links.chains == old @links.chains and @links.chain_of == old @links.chain_of

  @links.set_next(id, @first_vacant)
  @first_vacant = id
  @vacancies += 1
  @class_of = proof_only(@class_of.with_item_at(u32(id), vacant))
  @stack = proof_only(@stack + [Int(id)])
}

// Only a record that's in use can be in a chain, since the others' links are taken.
pub inline fn Pool.push_front(edit self, edit chain: Chain<T>, id: Id<T>, number: ProofOnly<Int>) {
  proved require @has(u32(id)) and @links.can_join(chain, id, number)
  claim never panics
  claim chain.size == old chain.size + 1 and @has_relinked(old self, id, number, number, chain)

  @links.push_front(edit chain, id, number)
}

pub inline fn Pool.push_back(edit self, edit chain: Chain<T>, id: Id<T>, number: ProofOnly<Int>) {
  proved require @has(u32(id)) and @links.can_join(chain, id, number)
  claim never panics
  claim chain.size == old chain.size + 1 and @has_relinked(old self, id, number, number, chain)

  @links.push_back(edit chain, id, number)
}

pub inline fn Pool.unlink(edit self, edit chain: Chain<T>, id: Id<T>) {
  proved require @links.can_leave(chain, id)
  claim never panics
  claim chain.size == old chain.size - 1
  claim @has_relinked(old self, id, no_chain, (old @links.chain_of)[u32(id)], chain)

  @links.unlink(edit chain, id)
}

// Starts loading the record that follows this one in its chain.
pub inline fn Pool.prefetch_after(self, id: Id<T>) {
  next = u32(@links.by_id[u32(id)].next)
  @values.prefetch(next)
  @links.by_id.prefetch(next)
}

// Whether a record is in use.
pub spec fn Pool.has(self, id: Int) -> Bool { 0 <= id < @class_of.size and @class_of[id] != vacant }

// All that has changed is which chain one id is in, and the ends of the chain that it joined or
// left.
pub spec fn Pool.has_relinked(
  self,
  was: Pool<T>,
  id: Id<T>,
  now_in: Int,
  changed: Int,
  chain: Chain<T>,
) -> Bool {
  u32(id) < was.values.size
    and 0 <= changed < was.links.chains.size
    and @links.chain_of == was.links.chain_of.with_item_at(u32(id), now_in)
    and @links.chains == was.links.chains.with_item_at(changed, chain)
    and identical(@values, was.values)
    and @class_of == was.class_of
    and @vacancies == was.vacancies
}

spec fn is_stacked<T>(stack: [Int], links: Links<T>, class_of: [Int]) -> Bool {
  opaque

  class_of.size == links.by_id.size
    and stack.get(0) == 0
    and (every id, class in class_of {
      if class == vacant { links.chain_of[id] == no_chain }
    })
    and (every id in stack { class_of.get(id) == vacant })
    and (every depth in 1..stack.size { u32(links.by_id[stack[depth]].next) == stack[depth - 1] })
    and every upper in 0..stack.size {
      every lower in 0..upper { stack[lower] != stack[upper] }
    }
}
