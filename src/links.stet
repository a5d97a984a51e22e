// Doubly linked chains of ids. Every call but `new` takes constant time.
//
// Ids start at one, and zero stands for the end of a chain. It has a link that nothing relies on,
// so a link can be written without asking whether there's a neighbor.
//
// For proofs, each chain has a number, and `chain_of` says which chain each id is in. Callers
// reason about that, and not about the links.

import ./touched { touched_list }

pub type Id<T> = distinct u32
pub type Capacity = Int where 0 <= it < 1 << 32

// Chains are numbered from one.
pub const no_chain = 0

pub data Link<T> { previous: Id<T>, next: Id<T> }

// The ends of one chain, which its owner keeps.
pub type Chain<T> { pub readonly front: Id<T>, pub readonly back: Id<T>, pub readonly size: u32 }

pub fn Chain.new() -> Chain<T> { Chain { front: Id<T>(0), back: Id<T>(0), size: 0 } }

pub fn Chain.first(self) -> Id<T>? {
  if u32(@front) == 0 { none } else { @front }
}

pub fn Chain.last(self) -> Id<T>? {
  if u32(@back) == 0 { none } else { @back }
}

// One link for each id, so an id is in at most one of these chains.
pub type Links<T> {
  pub readonly by_id: List<Link<T>>,
  // A copy of what each chain's owner keeps, by the chain's number.
  pub readonly chains: ProofOnly<List<Chain<T>>>,
  pub readonly chain_of: ProofOnly<List<Int>>,
  // How far each id is from the front of its chain.
  positions: ProofOnly<List<Int>>,
}
  claim 1 <= @by_id.size <= 1 << 32 and @chain_of.size == @by_id.size and @chain_of[0] == no_chain
  claim are_linked(@by_id, @chains, @chain_of, @positions)
  claim are_counted(@chains, @chain_of)

pub fn Links.new(capacity: Capacity, chain_count: Size) -> Links<T> {
  claim result.by_id.size == capacity + 1 and result.are_empty(chain_count)
  claim every link in result.by_id { u32(link.next) == 0 }

  Links {
    by_id: touched_list(capacity + 1, Link<T> { previous: Id<T>(0), next: Id<T>(0) }),
    chains: proof_only(range_list(0, chain_count + 1).map(_ => Chain<T>.new())),
    chain_of: proof_only(range_list(0, capacity + 1).map(_ => no_chain)),
    positions: proof_only(range_list(0, capacity + 1).map(_ => 0)),
  }
}

pub inline fn Links.push_front(edit self, edit chain: Chain<T>, id: Id<T>, number: ProofOnly<Int>) {
  proved require @can_join(chain, id, number)
  claim never panics
  claim chain.size == old chain.size + 1
  claim @has_relinked(old self, id, number) and @chains == (old @chains).with_item_at(number, chain)

  proof @chain_has_room(id, number)
  @positions = proof_only(@shifted(number, 0, 1).with_item_at(u32(id), 0))
  @by_id[u32(id)] = Link { previous: Id<T>(0), next: chain.front }
  @by_id[u32(chain.front)].previous = id
  chain.back = if chain.size == 0 { id } else { chain.back }
  chain.front = id
  chain.size += 1
  @chains = proof_only(@chains.with_item_at(number, chain))
  @chain_of = proof_only(@chain_of.with_item_at(u32(id), number))
}

pub inline fn Links.push_back(edit self, edit chain: Chain<T>, id: Id<T>, number: ProofOnly<Int>) {
  proved require @can_join(chain, id, number)
  claim never panics
  claim chain.size == old chain.size + 1
  claim @has_relinked(old self, id, number) and @chains == (old @chains).with_item_at(number, chain)

  proof @chain_has_room(id, number)
  @positions = proof_only(@positions.with_item_at(u32(id), Int(chain.size)))
  @by_id[u32(id)] = Link { previous: chain.back, next: Id<T>(0) }
  @by_id[u32(chain.back)].next = id
  chain.front = if chain.size == 0 { id } else { chain.front }
  chain.back = id
  chain.size += 1
  @chains = proof_only(@chains.with_item_at(number, chain))
  @chain_of = proof_only(@chain_of.with_item_at(u32(id), number))
}

pub inline fn Links.unlink(edit self, edit chain: Chain<T>, id: Id<T>) {
  spec number = (old @chain_of)[u32(id)]

  proved require @can_leave(chain, id)
  claim never panics
  claim chain.size == old chain.size - 1
  claim @has_relinked(old self, id, no_chain)
    and @chains == (old @chains).with_item_at(number, chain)

  @positions = proof_only(@shifted(number, @positions[u32(id)] + 1, -1))
  Link { previous, next } = @by_id[u32(id)]
  @by_id[u32(previous)].next = next
  @by_id[u32(next)].previous = previous
  chain.front = if u32(previous) == 0 { next } else { chain.front }
  chain.back = if u32(next) == 0 { previous } else { chain.back }
  chain.size -= 1
  @chains = proof_only(@chains.with_item_at(number, chain))
  @chain_of = proof_only(@chain_of.with_item_at(u32(id), no_chain))
}

// An id that's in no chain has no use for its link, so its owner can keep another id there.
pub inline fn Links.set_next(edit self, id: Id<T>, next: Id<T>) {
  proved require @chain_of.get(u32(id)) == no_chain
  claim never panics
  claim @by_id[u32(id)].next == next
  claim @has_relinked(old self, id, no_chain)
    and @chain_of == old @chain_of
    and @chains == old @chains

  @by_id[u32(id)].next = next
}

pub spec fn Links.are_empty(self, chain_count: Int) -> Bool {
  @chains.size == chain_count + 1
    and (every chain in @chains { chain == Chain<T>.new() })
    and every number in @chain_of { number == no_chain }
}

pub spec fn Links.can_join(self, chain: Chain<T>, id: Id<T>, number: Int) -> Bool {
  u32(id) != 0
    and @chain_of.get(u32(id)) == no_chain
    and number != no_chain
    and @chains.get(number) == chain
}

pub spec fn Links.can_leave(self, chain: Chain<T>, id: Id<T>) -> Bool {
  @chain_of.get(u32(id)) is some(number) and number != no_chain and @chains.get(number) == chain
}

// Only this id has changed chains, and the others that are in none still have their links.
pub spec fn Links.has_relinked(self, was: Links<T>, id: Id<T>, number: Int) -> Bool {
  u32(id) < was.by_id.size
    and @by_id.size == was.by_id.size
    and @chain_of == was.chain_of.with_item_at(u32(id), number)
    and every other in 1..@by_id.size {
      if other != u32(id) and was.chain_of[other] == no_chain { @by_id[other] == was.by_id[other] }
    }
}

// A chain's size and ends are those of the ids that are in it.
pub proof fn Links.describe(self, number: Int) {
  require 0 < number < @chains.size

  spec chain = @chains[number]

  claim chain.size == @chain_of.count_of(number)
  claim if chain.size == 0 {
    u32(chain.front) == 0 and u32(chain.back) == 0 and not @chain_of.has(number)
  } else {
    @chain_of.get(u32(chain.front)) == number and @chain_of.get(u32(chain.back)) == number
  }
}

// Id zero is in no chain either, so a u32 can always count one more.
proof fn Links.chain_has_room(self, id: Id<T>, number: Int) {
  require 0 < number < @chains.size and u32(id) != 0 and @chain_of.get(u32(id)) == no_chain

  claim @chains[number].size + 2 <= @by_id.size

  prove @chain_of.with_item_at(0, number).with_item_at(u32(id), number).count_of(number)
    <= @by_id.size
}

// The positions, after those of one chain from `from` on have changed by `change`.
spec fn Links.shifted(self, number: Int, from: Int, change: Int) -> [Int] {
  range_list(0, @by_id.size).map(id => {
    position = @positions.get(id) else 0
    if @chain_of.get(id) == number and position >= from { position + change } else { position }
  })
}

// Each chain has one id at each position, which is linked to those on either side.
spec fn are_linked<T>(
  by_id: [Link<T>],
  chains: [Chain<T>],
  chain_of: [Int],
  positions: [Int],
) -> Bool {
  opaque

  chain_of.size == by_id.size
    and positions.size == by_id.size
    and (every number in chain_of { 0 <= number < chains.size })
    and (every id, number in chain_of {
      if number != no_chain {
        0 <= positions[id] < chains[number].size
          and is_at(
            by_id[id].previous,
            positions[id] - 1,
            number,
            chains[number],
            chain_of,
            positions,
          )
          and is_at(by_id[id].next, positions[id] + 1, number, chains[number], chain_of, positions)
      }
    })
    and (every a, number in chain_of {
      every b in 0..chain_of.size {
        if number != no_chain and chain_of[b] == number and positions[a] == positions[b] { a == b }
      }
    })
    and every number in 1..chains.size {
      chain = chains[number]
      is_at(chain.front, 0, number, chain, chain_of, positions)
        and is_at(chain.back, chain.size - 1, number, chain, chain_of, positions)
    }
}

// Beyond either end of a chain is id zero.
spec fn is_at<T>(
  id: Id<T>,
  position: Int,
  number: Int,
  chain: Chain<T>,
  chain_of: [Int],
  positions: [Int],
) -> Bool {
  if 0 <= position < chain.size {
    chain_of.get(u32(id)) == number and positions.get(u32(id)) == position
  } else {
    u32(id) == 0
  }
}

spec fn are_counted<T>(chains: [Chain<T>], chain_of: [Int]) -> Bool {
  opaque

  every number in 1..chains.size { chains[number].size == chain_of.count_of(number) }
}
