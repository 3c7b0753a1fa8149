// Defines a sum over every unordered pair of ids, and proves how it changes. Nothing here is
// compiled.

import ./pairs { Id, is_same_pair }

// The ids below `count`, in order.
pub spec fn ids(count: Int) -> [Id] {
  decreases count
  claim result.size == count.clamp(0, 1 << 32)
  claim every at, id in result { id == at }

  if count <= 0 { return [] }
  if count > 1 << 32 { ids(count - 1) } else { ids(count - 1) + [Id(count - 1)] }
}

pub proof fn ids_are_listed_once(count: Int) {
  claim every id: Id { ids(count).has(id) == (id < count) }
  claim ids(count).all_distinct(id => id)

  prove every id: Id { id >= count or ids(count)[id] == id }
}

// Adds up `f` once for each unordered pair of ids below `count`, including an id with itself.
pub spec fn pair_sum(count: Int, f: fn(Id, Id) -> Int) -> Int {
  opaque
  ids(count).sum(a => row_sum(count, a, f))
}

spec fn row_sum(count: Int, a: Id, f: fn(Id, Id) -> Int) -> Int {
  opaque
  ids(count).sum(b => if a <= b { f(a, b) } else { 0 })
}

// A sum stays the same if its terms do, and those of any new ids are 0.
pub proof fn pair_sum_same(count: Int, f: fn(Id, Id) -> Int, new_count: Int, g: fn(Id, Id) -> Int) {
  require count <= new_count
  require every a: Id {
    every b: Id {
      a > b or b >= new_count or g(a, b) == if b < count { f(a, b) } else { 0 }
    }
  }

  claim pair_sum(new_count, g) == pair_sum(count, f)

  prove every a in ids(new_count) {
    row_sum(new_count, a, g) == if a < count { row_sum(count, a, f) } else { 0 }
  } by {
    sum_same_up_to(count, b => if a <= b { f(a, b) } else { 0 }, new_count, b => if a <= b {
      g(a, b)
    } else {
      0
    })
  }

  sum_same_up_to(count, a => row_sum(count, a, f), new_count, a => row_sum(new_count, a, g))
}

proof fn sum_same_up_to(count: Int, f: fn(Id) -> Int, new_count: Int, g: fn(Id) -> Int) {
  require count <= new_count
  require every id in ids(new_count) {
    g(id) == if id < count { f(id) } else { 0 }
  }

  claim ids(new_count).sum(g) == ids(count).sum(f)

  rest = ids(new_count)[ids(count).size..]
  prove ids(new_count) == ids(count) + rest
  prove rest.sum(g) == 0
  sum_same(ids(count), f, g)
}

// Changing the term of one pair changes the sum by as much.
pub proof fn pair_sum_changed(
  count: Int,
  f: fn(Id, Id) -> Int,
  g: fn(Id, Id) -> Int,
  x: Id,
  y: Id,
  change: Int,
) {
  require x < count, y < count
  require every a: Id {
    every b: Id {
      a > b or b >= count or g(a, b) == f(a, b) + if is_same_pair(a, b, x, y) { change } else { 0 }
    }
  }

  claim pair_sum(count, g) == pair_sum(count, f) + change

  (low, high) = (min(x, y), max(x, y))
  prove every a in ids(count) {
    row_sum(count, a, g) == row_sum(count, a, f) + if a == low { change } else { 0 }
  } by {
    sum_differs_at(
      ids(count),
      high,
      b => if a <= b { f(a, b) } else { 0 },
      b => if a <= b { g(a, b) } else { 0 },
    )
  }

  sum_differs_at(ids(count), low, a => row_sum(count, a, f), a => row_sum(count, a, g))
}

// A list that has each pair once, with its lower id first, is as long as their count.
pub proof fn size_of_listing(count: Int, pairs: [(Id, Id)]) {
  require pairs.all_distinct(pair => pair), every (a, b) in pairs { a <= b < count }
  claim pairs.size == pair_sum(count, (a, b) => Int(pairs.has((a, b))))

  if pairs.last() is some((x, y)) {
    rest = pairs[..pairs.size - 1]
    size_of_listing(count, rest)
    pair_sum_changed(
      count,
      (a, b) => Int(rest.has((a, b))),
      (a, b) => Int(pairs.has((a, b))),
      x,
      y,
      1,
    )
  }
}
