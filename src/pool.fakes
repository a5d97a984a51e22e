// Slow views of a pool, for tests.

// Lists a chain's records, and panics if its links, its ends and its size don't agree.
pub fn members<T: Plain>(pool: Pool<T>, chain: Chain<T>) -> List<Id<T>> {
  ids = follow(pool, chain.first)
  if ids.size != chain.size or ids.last() != chain.last { panic("a chain's end is wrong") }
  for index, id in ids {
    if pool.nodes[u32(id)].previous != ids.get(index - 1) { panic("a backward link is wrong") }
  }

  ids
}

// Lists the records that aren't vacant, and panics if the count of vacancies is wrong.
pub fn in_use<T: Plain>(pool: Pool<T>) -> List<Id<T>> {
  vacant = Set.of(follow(pool, pool.first_vacant))
  if vacant.size != pool.vacancies { panic("the count of vacancies is wrong") }
  List.filled_by(pool.nodes.size, index => Id<T>(u32(index))).filter(id => not vacant.has(id))
}

fn follow<T: Plain>(pool: Pool<T>, first: Id<T>?) -> List<Id<T>> {
  var ids = List<Id<T>>(), next = first
  while next is some(id) {
    if ids.size == pool.nodes.size { panic("the links form a loop") }
    ids.push(id)
    next = pool.nodes[u32(id)].next
  }

  ids
}
