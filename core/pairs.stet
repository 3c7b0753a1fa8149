// A set of unordered pairs of ids, which can list the partners of any id.

import ./proofs/sums { pair_sum, pair_sum_changed, pair_sum_same, size_of_listing }

// Nodes and groups are numbered from 0. A Map holds fewer than 2^32 keys, so every node fits.
pub type Id = u32

// A pair is kept in the rows of both its ids, and counts once in `size`.
pub type Pairs { pub readonly rows: List<Set<Id>>, pub readonly size: Int }
  claim every a: Id {
    every b: Id { is_in_row(@rows, a, b) == is_in_row(@rows, b, a) }
  }
  claim @size == count_in(@rows)

spec fn count_in(rows: [Set<Id>]) -> Int {
  opaque
  pair_sum(rows.size, (a, b) => Int(is_in_row(rows, a, b)))
}

spec fn is_in_row(rows: [Set<Id>], a: Id, b: Id) -> Bool { a < rows.size and rows[a].has(b) }

pub spec fn is_same_pair(x: Id, y: Id, a: Id, b: Id) -> Bool {
  (x == a and y == b) or (x == b and y == a)
}

// Whether the list has this pair, in either direction.
pub spec fn has_pair<T: Exact + Equal>(pairs: [(T, T)], a: T, b: T) -> Bool {
  pairs.has((a, b)) or pairs.has((b, a))
}

// Whether no pair is in the list twice, in either direction.
pub spec fn has_no_repeats<T: Exact + Equal>(pairs: [(T, T)]) -> Bool {
  every at, (a, b) in pairs {
    every earlier in 0..at { pairs[earlier] != (a, b) and pairs[earlier] != (b, a) }
  }
}

pub fn Pairs.new() -> Pairs { Pairs { rows: [], size: 0 } }

pub fn Pairs.has(self, a: Id, b: Id) -> Bool {
  claim result == is_in_row(@rows, a, b)

  a < @rows.size and @rows[a].has(b)
}

// Returns each pair once, as the positions of its ids in `order`, sorted and with the lower first.
pub fn Pairs.positions_in(self, order: Set<Id>) -> List<(Int, Int)> {
  proved require @is_within(order)
  claim result.all_distinct(pair => pair) and result.size == @size
  claim every i: Int {
    every j: Int { result.has((i, j)) == @has_at(order, i, j) }
  }

  var pairs = List<(Int, Int)>()
  for first in 0..order.size {
    invariant pairs.all_distinct(pair => pair)
    invariant every i: Int {
      every j: Int { pairs.has((i, j)) == (i < first and @has_at(order, i, j)) }
    }

    partners = @rows[order.key_at(first)]
    for partner in partners {
      invariant pairs.all_distinct(pair => pair)
      invariant every i: Int {
        every j: Int {
          pairs.has((i, j))
            == (@has_at(order, i, j)
              and (i < first or (i == first and not _rest.has(order.key_at(j)))))
        }
      }

      second = order.position(partner) else panic("the order has every id that's in a pair")
      if first <= second { pairs.push((first, second)) }
    }
  }

  pairs.sort()
  proof positions_have_size(self, order, pairs)
  pairs
}

// Returns each pair once, sorted by the positions of its ids in `order`.
pub fn Pairs.sorted_by(self, order: Set<Id>) -> List<(Id, Id)> {
  proved require @is_within(order)
  claim has_no_repeats(result) and result.size == @size
  claim every a: Id {
    every b: Id { has_pair(result, a, b) == @has(a, b) }
  }

  positions = @positions_in(order)
  prove every (i, j) in positions { @has_at(order, i, j) } by { prove positions.has((i, j)) }
  pairs = positions.map(((i, j)) => (order.key_at(i), order.key_at(j)))
  prove every a: Id {
    every b: Id { has_pair(pairs, a, b) == @has(a, b) }
  } by {
    if order.position(a) is some(i) and order.position(b) is some(j) {
      prove positions.has((min(i, j), max(i, j))) == @has(a, b)
    }
  }

  pairs
}

// Whether the set has every id that's in a pair.
pub spec fn Pairs.is_within(self, order: Set<Id>) -> Bool {
  every a: Id {
    every b: Id { not @has(a, b) or order.has(a) }
  }
}

// Whether the ids at these positions are a pair, with the lower position first.
pub spec fn Pairs.has_at(self, order: Set<Id>, i: Int, j: Int) -> Bool {
  0 <= i <= j < order.size and @has(order.key_at(i), order.key_at(j))
}

// Makes room for the next id, which has no partners yet.
pub fn Pairs.add_id(edit self) {
  claim @rows.size == old @rows.size + 1 and @size == old @size
  claim every x: Id {
    every y: Id { @has(x, y) == (old self).has(x, y) }
  }

  @rows.push(Set())
  proof same_rows_keep_count(old @rows, @rows)
}

// Adds the pair if it's absent, and removes it if it's present.
pub fn Pairs.toggle(edit self, a: Id, b: Id) {
  require a < @rows.size, b < @rows.size
  claim @rows.size == old @rows.size
  claim @size == old @size + if @has(a, b) { 1 } else { -1 }
  claim every x: Id {
    every y: Id {
      @has(x, y) == ((old self).has(x, y) != is_same_pair(x, y, a, b))
    }
  }

  if @rows[a].swap_remove(b) {
    @rows[b].swap_remove(a)
    @size -= 1
  } else {
    @rows[a].add(b)
    @rows[b].add(a)
    @size += 1
  }

  proof toggle_changes_count(old @rows, @rows, a, b)
}

// Toggles every pair that has one id from each list.
pub fn Pairs.toggle_between(edit self, left: [Id], right: [Id]) {
  proved require left.all_distinct(id => id) and right.all_distinct(id => id)
  proved require every id in left { not right.has(id) }
  claim @rows.size == old @rows.size
  claim every x: Id {
    every y: Id {
      @has(x, y) == ((old self).has(x, y) != is_between(x, y, left, right))
    }
  }

  for a in left { @toggle_each(a, right) }
}

// Toggles every pair of two different ids from the list.
pub fn Pairs.toggle_within(edit self, ids: [Id]) {
  proved require ids.all_distinct(id => id)
  claim @rows.size == old @rows.size
  claim every x: Id {
    every y: Id {
      @has(x, y) == ((old self).has(x, y) != is_between(x, y, ids, ids))
    }
  }

  for at, a in ids { @toggle_each(a, ids[..at]) }
}

fn Pairs.toggle_each(edit self, a: Id, partners: [Id]) {
  proved require partners.all_distinct(id => id) and not partners.has(a)
  claim @rows.size == old @rows.size
  claim every x: Id {
    every y: Id {
      @has(x, y) == ((old self).has(x, y) != is_between(x, y, [a], partners))
    }
  }

  for b in partners { @toggle(a, b) }
}

spec fn is_between(x: Id, y: Id, left: [Id], right: [Id]) -> Bool {
  x != y and ((left.has(x) and right.has(y)) or (left.has(y) and right.has(x)))
}

// Removes every pair that has this id, and frees its row.
pub fn Pairs.remove_all(edit self, id: Id) {
  require id < @rows.size
  claim @rows.size == old @rows.size
  claim every x: Id {
    every y: Id { @has(x, y) == ((old self).has(x, y) and x != id and y != id) }
  }

  while not @rows[id].is_empty() {
    decreases @rows[id].size
    invariant every x: Id {
      every y: Id { x == id or y == id or @has(x, y) == (old self).has(x, y) }
    }

    @toggle(id, @rows[id].key_at(0))
  }

  spec emptied = @rows
  @rows[id].shrink_to_fit()
  proof same_rows_keep_count(emptied, @rows)
}

pub fn Pairs.shrink_to_fit(edit self) {
  claim @rows.size == old @rows.size and @size == old @size
  claim every x: Id {
    every y: Id { @has(x, y) == (old self).has(x, y) }
  }

  for edit row in @rows { row.shrink_to_fit() }
  proof same_rows_keep_count(old @rows, @rows)
}

pub proof fn size_is_count(pairs: Pairs) {
  claim pairs.size == pair_sum(pairs.rows.size, (a, b) => Int(pairs.has(a, b))) and pairs.size >= 0

  pair_sum_same(
    pairs.rows.size,
    (a, b) => Int(is_in_row(pairs.rows, a, b)),
    pairs.rows.size,
    (a, b) => Int(pairs.has(a, b)),
  )
  pair_sum_same(0, (_, _) => 0, pairs.rows.size, (_, _) => 0)
}

proof fn same_rows_keep_count(before: [Set<Id>], after: [Set<Id>]) {
  require before.size <= after.size
  require every a: Id {
    every b: Id {
      is_in_row(after, a, b) == is_in_row(before, a, b)
        and is_in_row(before, a, b) == is_in_row(before, b, a)
    }
  }

  claim count_in(after) == count_in(before)

  pair_sum_same(
    before.size,
    (a, b) => Int(is_in_row(before, a, b)),
    after.size,
    (a, b) => Int(is_in_row(after, a, b)),
  )
}

proof fn toggle_changes_count(before: [Set<Id>], after: [Set<Id>], x: Id, y: Id) {
  require max(x, y) < before.size == after.size, is_in_row(before, x, y) == is_in_row(before, y, x)
  require every a: Id {
    every b: Id {
      is_in_row(after, a, b) == (is_in_row(before, a, b) != is_same_pair(a, b, x, y))
    }
  }

  spec change = if is_in_row(after, x, y) { 1 } else { -1 }
  claim count_in(after) == count_in(before) + change

  pair_sum_changed(
    before.size,
    (a, b) => Int(is_in_row(before, a, b)),
    (a, b) => Int(is_in_row(after, a, b)),
    x,
    y,
    change,
  )
}

proof fn positions_have_size(pairs: Pairs, order: Set<Id>, positions: [(Int, Int)]) {
  require pairs.is_within(order), positions.all_distinct(pair => pair)
  require every i: Int {
    every j: Int { positions.has((i, j)) == pairs.has_at(order, i, j) }
  }

  claim positions.size == pairs.size

  prove every (i, j) in positions { pairs.has_at(order, i, j) } by { prove positions.has((i, j)) }

  listed = positions.map(((i, j)) => lower_first(id_at(order, i), id_at(order, j)))
  prove every a: Id {
    every b: Id { listed.has((a, b)) == (a <= b and pairs.has(a, b)) }
  } by {
    if order.position(a) is some(i) and order.position(b) is some(j) {
      prove positions.has((min(i, j), max(i, j))) == pairs.has(a, b)
    }
  }

  count = pairs.rows.size
  size_is_count(pairs)
  size_of_listing(count, listed)
  pair_sum_same(count, (a, b) => Int(listed.has((a, b))), count, (a, b) => Int(pairs.has(a, b)))
}

spec fn id_at(order: Set<Id>, at: Int) -> Id {
  if 0 <= at < order.size { order.key_at(at) } else { 0 }
}

spec fn lower_first(a: Id, b: Id) -> (Id, Id) { (min(a, b), max(a, b)) }
