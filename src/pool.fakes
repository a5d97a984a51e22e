// Slow views of a pool, for tests.

import ./links { Chain }

// Lists a chain's records, and panics if its links, its ends and its size don't agree.
pub fn members<T: Plain>(links: Links<T>, chain: Chain<T>) -> List<Id<T>> {
  ids = follow(links, chain.front)
  if ids.size != chain.size or ids.last() != chain.last() { panic("a chain's end is wrong") }
  for index, id in ids {
    previous = ids.get(index - 1) else Id<T>(0)
    if links.by_id[u32(id)].previous != previous { panic("a backward link is wrong") }
  }

  ids
}

// Lists the records that aren't vacant, and panics if the count of vacancies is wrong.
pub fn in_use<T: Plain>(pool: Pool<T>) -> List<Id<T>> {
  vacant = Set.of(follow(pool.links, pool.first_vacant))
  if vacant.size != pool.vacancies { panic("the count of vacancies is wrong") }
  ids = List.filled_by(pool.values.size - 1, index => Id<T>(u32(index + 1)))
  ids.filter(id => not vacant.has(id))
}

// A pool has no `==`, because of the fields that only proofs can read.
pub fn are_same<T: Plain + Equal>(a: Pool<T>, b: Pool<T>) -> Bool {
  a.values == b.values
    and a.links.by_id == b.links.by_id
    and a.first_vacant == b.first_vacant
    and a.vacancies == b.vacancies
}

fn follow<T: Plain>(links: Links<T>, first: Id<T>) -> List<Id<T>> {
  var ids = List<Id<T>>(), id = first
  while u32(id) != 0 {
    if ids.size == links.by_id.size { panic("the links form a loop") }
    ids.push(id)
    id = links.by_id[u32(id)].next
  }

  ids
}
