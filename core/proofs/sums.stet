// Defines a sum over every unordered pair of ids, and proves how it changes. Nothing here is
// compiled.

import ../pairs { Id, is_same_pair }

// The ids below `count`, in order.
pub spec fn ids(count: Int) -> [Id] {
  decreases count
  claim result.size == count.clamp(0, 1 << 32)
  claim every at, id in result { id == at }

  if count <= 0 { return [] }
  if count > 1 << 32 { ids(count - 1) } else { ids(count - 1) + [Id(count - 1)] }
}

// Adds up `f` once for each unordered pair of ids below `count`, including an id with itself.
pub spec fn pair_sum(count: Int, f: fn(Id, Id) -> Int) -> Int {
  opaque
  ids(count).sum(a => row_sum(count, a, f))
}

spec fn row_sum(count: Int, a: Id, f: fn(Id, Id) -> Int) -> Int {
  opaque
  ids(count).sum(b => if a <= b { f(a, b) } else { 0 })
}

// A sum stays the same if its terms do, and those of any new ids are 0.
pub proof fn pair_sum_same(count: Int, f: fn(Id, Id) -> Int, new_count: Int, g: fn(Id, Id) -> Int) {
  require count <= new_count
  require every a: Id {
    every b: Id {
      a > b or b >= new_count or g(a, b) == if b < count { f(a, b) } else { 0 }
    }
  }

  claim pair_sum(new_count, g) == pair_sum(count, f)

  prove every a in ids(new_count) {
    row_sum(new_count, a, g) == if a < count { row_sum(count, a, f) } else { 0 }
  } by {
    sum_same_up_to(count, b => if a <= b { f(a, b) } else { 0 }, new_count, b => if a <= b {
      g(a, b)
    } else {
      0
    })
  }

  sum_same_up_to(count, a => row_sum(count, a, f), new_count, a => row_sum(new_count, a, g))
}

proof fn sum_same_up_to(count: Int, f: fn(Id) -> Int, new_count: Int, g: fn(Id) -> Int) {
  require count <= new_count
  require every id in ids(new_count) {
    g(id) == if id < count { f(id) } else { 0 }
  }

  claim ids(new_count).sum(g) == ids(count).sum(f)
}

pub proof fn pair_sum_le(count: Int, f: fn(Id, Id) -> Int, g: fn(Id, Id) -> Int) {
  require every a in ids(count) {
    every b in ids(count) { f(a, b) <= g(a, b) }
  }

  claim pair_sum(count, f) <= pair_sum(count, g)

  prove every a in ids(count) { row_sum(count, a, f) <= row_sum(count, a, g) }
}

pub proof fn pair_sum_of_both(
  count: Int,
  f: fn(Id, Id) -> Int,
  g: fn(Id, Id) -> Int,
  both: fn(Id, Id) -> Int,
) {
  require every a in ids(count) {
    every b in ids(count) { both(a, b) == f(a, b) + g(a, b) }
  }

  claim pair_sum(count, both) == pair_sum(count, f) + pair_sum(count, g)

  prove every a in ids(count) {
    row_sum(count, a, both) == row_sum(count, a, f) + row_sum(count, a, g)
  }
}

// Changing the term of one pair changes the sum by as much.
pub proof fn pair_sum_changed(
  count: Int,
  f: fn(Id, Id) -> Int,
  g: fn(Id, Id) -> Int,
  x: Id,
  y: Id,
  change: Int,
) {
  require x < count, y < count
  require every a: Id {
    every b: Id {
      a > b or b >= count or g(a, b) == f(a, b) + if is_same_pair(a, b, x, y) { change } else { 0 }
    }
  }

  claim pair_sum(count, g) == pair_sum(count, f) + change

  (low, high) = (min(x, y), max(x, y))
  prove every a in ids(count) {
    row_sum(count, a, g) == row_sum(count, a, f) + if a == low { change } else { 0 }
  } by {
    sum_differs_at(
      ids(count),
      high,
      b => if a <= b { f(a, b) } else { 0 },
      b => if a <= b { g(a, b) } else { 0 },
    )
  }

  sum_differs_at(ids(count), low, a => row_sum(count, a, f), a => row_sum(count, a, g))
}

// If only the pairs that have this id count, their sum is one over its partners.
pub proof fn pair_sum_of_one(count: Int, id: Id, f: fn(Id, Id) -> Int) {
  require id < count
  require every a in ids(count) {
    every b in ids(count) { f(a, b) == f(b, a) and (a == id or b == id or f(a, b) == 0) }
  }

  claim pair_sum(count, f) == ids(count).sum(other => f(id, other))

  all = ids(count)
  prove every a in all {
    a == id or row_sum(count, a, f) == if a < id { f(id, a) } else { 0 }
  } by {
    if a != id {
      sum_of_subset(count, [id], b => if a <= b { f(a, b) } else { 0 })
    }
  }

  sum_differs_at(all, id, a => row_sum(count, a, f), a => if a < id { f(id, a) } else { 0 })
  sum_of_both(
    all,
    a => if a < id { f(id, a) } else { 0 },
    b => if id <= b { f(id, b) } else { 0 },
    other => f(id, other),
  )
}

// If only the pairs that have x or y count, they're the three among those two and those with each
// other id, whose terms `outside` adds together.
pub proof fn pair_sum_of_two(
  count: Int,
  x: Id,
  y: Id,
  f: fn(Id, Id) -> Int,
  outside: fn(Id) -> Int,
) {
  require x != y, max(x, y) < count
  require every a in ids(count) {
    every b in ids(count) {
      f(a, b) == f(b, a) and (a == x or a == y or b == x or b == y or f(a, b) == 0)
    }
  }

  require every id in ids(count) {
    outside(id) == if id == x or id == y { 0 } else { f(x, id) + f(y, id) }
  }

  claim pair_sum(count, f) == f(x, x) + f(x, y) + f(y, y) + ids(count).sum(outside)

  all = ids(count)
  pair_sum_of_both(
    count,
    (a, b) => if a == x or b == x { f(a, b) } else { 0 },
    (a, b) => if a == x or b == x { 0 } else { f(a, b) },
    f,
  )
  pair_sum_of_one(count, x, (a, b) => if a == x or b == x { f(a, b) } else { 0 })
  pair_sum_of_one(count, y, (a, b) => if a == x or b == x { 0 } else { f(a, b) })
  sum_of_both(
    all,
    id => f(x, id),
    id => if id == x { 0 } else { f(y, id) },
    id => f(x, id) + if id == x { 0 } else { f(y, id) },
  )
  sum_of_both(
    all,
    outside,
    id => if id == x { f(x, x) } else if id == y { f(x, y) + f(y, y) } else { 0 },
    id => f(x, id) + if id == x { 0 } else { f(y, id) },
  )
  sum_of_subset(count, [x, y], id => if id == x {
    f(x, x)
  } else if id == y {
    f(x, y) + f(y, y)
  } else {
    0
  })
}

// A list that has each pair once, with its lower id first, is as long as their count.
pub proof fn size_of_listing(count: Int, pairs: [(Id, Id)]) {
  require pairs.all_distinct(pair => pair), every (a, b) in pairs { a <= b < count }
  claim pairs.size == pair_sum(count, (a, b) => Int(pairs.has((a, b))))

  if pairs.last() is some((x, y)) {
    rest = pairs[..pairs.size - 1]
    size_of_listing(count, rest)
    pair_sum_changed(
      count,
      (a, b) => Int(rest.has((a, b))),
      (a, b) => Int(pairs.has((a, b))),
      x,
      y,
      1,
    )
  }
}

// A sum can leave out the ids whose terms are 0.
pub proof fn sum_of_subset(count: Int, subset: [Id], f: fn(Id) -> Int) {
  require subset.all_distinct(id => id), every id in subset { id < count }
  require every id in ids(count) { subset.has(id) or f(id) == 0 }
  claim ids(count).sum(f) == subset.sum(f)

  sum_of_listed(count, subset, f)
}

// A list's sum is the whole sum if the terms that it leaves out are 0, and no less if they're
// below.
pub proof fn sum_of_most(count: Int, listed: [Id], f: fn(Id) -> Int) {
  require listed.all_distinct(id => id), every id in listed { id < count or f(id) == 0 }
  claim if every id in ids(count) { listed.has(id) or f(id) <= 0 } {
    ids(count).sum(f) <= listed.sum(f)
  }

  claim if every id in ids(count) { listed.has(id) or f(id) == 0 } {
    ids(count).sum(f) == listed.sum(f)
  }

  within = listed.filter(id => id < count)
  sum_of_listed(count, within, f)
  if every id in ids(count) { listed.has(id) or f(id) <= 0 } {
    sum_le(ids(count), f, id => if within.has(id) { f(id) } else { 0 })
  }

  if every id in ids(count) { listed.has(id) or f(id) == 0 } { sum_of_subset(count, within, f) }
}

// Whether each id of the whole is in just one of its two parts, in any order.
pub spec fn is_divided(whole: [Id], first: [Id], second: [Id]) -> Bool {
  whole.all_distinct(id => id)
    and first.all_distinct(id => id)
    and second.all_distinct(id => id)
    and every id: Id {
      Int(whole.has(id)) == Int(first.has(id)) + Int(second.has(id))
    }
}

pub proof fn sum_of_parts(whole: [Id], first: [Id], second: [Id], f: fn(Id) -> Int) {
  require is_divided(whole, first, second)
  claim whole.sum(f) == first.sum(f) + second.sum(f)

  count = 1 << 32
  sum_of_listed(count, whole, f)
  sum_of_listed(count, first, f)
  sum_of_listed(count, second, f)
}

// It makes no difference which of two lists is searched for the other's ids.
pub proof fn count_of_shared(first: [Id], second: [Id]) {
  require first.all_distinct(id => id), second.all_distinct(id => id)
  claim first.sum(id => Int(second.has(id))) == second.sum(id => Int(first.has(id)))

  count = 1 << 32
  sum_of_subset(count, first, id => Int(first.has(id) and second.has(id)))
  sum_of_subset(count, second, id => Int(first.has(id) and second.has(id)))
}

proof fn sum_of_listed(count: Int, listed: [Id], f: fn(Id) -> Int) {
  require listed.all_distinct(id => id), every id in listed { id < count }
  claim listed.sum(f) == ids(count).sum(id => if listed.has(id) { f(id) } else { 0 })

  if listed.last() is some(last) {
    rest = listed[..listed.size - 1]
    sum_of_listed(count, rest, f)
    sum_differs_at(
      ids(count),
      last,
      id => if rest.has(id) { f(id) } else { 0 },
      id => if listed.has(id) { f(id) } else { 0 },
    )
  }
}

// Adds up `f` over every way to choose one id from each list.
pub spec fn cross_sum(left: [Id], right: [Id], f: fn(Id, Id) -> Int) -> Int {
  opaque
  left.sum(a => right.sum(b => f(a, b)))
}

// Taking each pair in both directions doubles a sum, if an id's pair with itself is doubled too.
pub proof fn pair_sum_doubled(count: Int, f: fn(Id, Id) -> Int, directed: fn(Id, Id) -> Int) {
  spec all = ids(count)

  require every a in all {
    every b in all {
      f(a, b) == f(b, a) and directed(a, b) == if a == b { 2 * f(a, b) } else { f(a, b) }
    }
  }

  claim cross_sum(all, all, directed) == 2 * pair_sum(count, f)

  sum_by_rows_or_columns(
    all,
    all,
    (a, b) => if a <= b { f(a, b) } else { 0 },
    a => row_sum(count, a, f),
    b => column_sum(count, b, f),
  )
  prove every a in all {
    all.sum(b => directed(a, b)) == row_sum(count, a, f) + column_sum(count, a, f)
  } by {
    sum_of_both(
      all,
      b => if a <= b { f(a, b) } else { 0 },
      b => if b <= a { f(b, a) } else { 0 },
      b => directed(a, b),
    )
  }

  sum_of_both(
    all,
    a => row_sum(count, a, f),
    a => column_sum(count, a, f),
    a => all.sum(b => directed(a, b)),
  )
}

spec fn column_sum(count: Int, b: Id, f: fn(Id, Id) -> Int) -> Int {
  opaque
  ids(count).sum(a => if a <= b { f(a, b) } else { 0 })
}

pub proof fn sum_of_both(list: [Id], f: fn(Id) -> Int, g: fn(Id) -> Int, both: fn(Id) -> Int) {
  require every id in list { both(id) == f(id) + g(id) }
  claim list.sum(both) == list.sum(f) + list.sum(g)
}
