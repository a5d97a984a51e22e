import ./links { Chain }

type Step = push_front(u8) | push_back(u8) | remove(u8)

test "two chains in one pool behave like two lists" (steps: List<(Bool, Step)>) {
  var pool = Pool<u8>.new(6, 2, 0), chains = [Chain<u8>.new(); 2]
  var models = List.filled(2, List<u8>())
  for (side, step) in steps {
    edit chain = chains[Int(side)]
    edit model = models[Int(side)]
    match step {
      :push_front(value) => if pool.vacancies > 0 {
        id = pool.acquire(proof_only(0))
        pool.at(id) = value
        pool.push_front(edit chain, id, proof_only(Int(side) + 1))
        model.insert(0, value)
      }
      :push_back(value) => if pool.vacancies > 0 {
        id = pool.acquire(proof_only(0))
        pool.at(id) = value
        pool.push_back(edit chain, id, proof_only(Int(side) + 1))
        model.push(value)
      }
      :remove(pick) => if not model.is_empty() {
        at = Int(pick) % model.size
        id = members(pool.links, chain)[at]
        pool.unlink(edit chain, id)
        pool.release(id)
        model.remove(at)
      }
    }

    expect chains.map(each => members(pool.links, each).map(id => pool.at(id))) == models
    expect in_use(pool).size == models[0].size + models[1].size
  }
}

test "a pool has an id for each of its records, and no others" {
  pool = Pool<u8>.new(2, 1, 7)
  expect pool.id_at(each(1, 2)) is some(id) and pool.at(id) == 7
  expect pool.id_at(each(3, 0xffff_ffff)) is none
  expect Pool<u8>.new(0, 1, 7).vacancies == 0
}
