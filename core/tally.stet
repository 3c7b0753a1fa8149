// The number of edges between each pair of groups.

import ./pairs { Id, is_same_pair }
import ./tiers { Tiers, floor_of }

// A count is kept in the rows of both its groups. A pair with no edges has no entry.
pub type Tally { pub readonly rows: List<Map<Id, Int>>, tiers: Tiers }
  claim every g: Id {
    every h: Id { count_in(@rows, g, h) == count_in(@rows, h, g) }
  }
  claim are_filed(@rows, @tiers)

spec fn are_filed(rows: [Map<Id, Int>], tiers: Tiers) -> Bool {
  opaque
  every g: Id {
    every h: Id { tiers.has_filed(g, h, count_in(rows, g, h)) }
  }
}

spec fn count_in(rows: [Map<Id, Int>], g: Id, h: Id) -> Int {
  if g < rows.size { rows[g].get(h) else 0 } else { 0 }
}

pub spec fn Tally.count(self, g: Id, h: Id) -> Int { count_in(@rows, g, h) }

pub spec fn Tally.partners(self, group: Id) -> [Id] {
  if group < @rows.size { @rows[group].keys() } else { [] }
}

pub fn Tally.new() -> Tally { Tally { rows: [], tiers: Tiers() } }

pub fn Tally.get(self, g: Id, h: Id) -> Int {
  claim result == @count(g, h)

  @rows[g].get(h) else 0
}

// The partners that have at least this many edges with a group. It reads none that has an eighth as
// many or fewer.
pub fn Tally.partners_with(self, group: Id, least: Int) -> List<Id> {
  proved require least > 0
  claim result.all_distinct(other => other)
  claim every other: Id { result.has(other) == (@count(group, other) >= least) }

  row = @rows[group]
  floor = floor_of(least)
    else return row.filter_map((other, edges) => if edges >= least { some(other) } else { none })

  tier = @tiers.get(group, floor) else return []
  tier.keys().filter(other => row[other] >= least)
}

// The number of partners that `partners_with` would read.
pub fn Tally.partners_read(self, group: Id, least: Int) -> Size {
  floor = floor_of(least) else return @rows[group].size
  @tiers.get(group, floor)?.size else 0
}

pub fn Tally.add_group(edit self) {
  claim @has_same_counts(old self)

  @rows.push(Map())
}

pub fn Tally.add(edit self, g: Id, h: Id, change: Int) {
  claim every x: Id {
    every y: Id {
      @count(x, y) == (old self).count(x, y) + if is_same_pair(x, y, g, h) { change } else { 0 }
    }
  }

  before = @get(g, h)
  edges = before + change
  @tiers.refile(g, h, before, edges)
  if g != h { @tiers.refile(h, g, before, edges) }
  if edges == 0 {
    @rows[g].swap_remove(h)
    @rows[h].swap_remove(g)
  } else {
    @rows[g][h] = edges
    @rows[h][g] = edges
  }
}

// Counts the edges of `gone` as edges of `kept`.
pub fn Tally.merge(edit self, kept: Id, gone: Id) {
  require kept != gone
  claim @has_merged(old self, kept, gone, [])

  others = @rows[gone].keys()
  for at, other in others {
    invariant @has_merged(old self, kept, gone, others[at..])

    edges = @get(gone, other)
    @add(gone, other, -edges)
    @add(kept, if other == gone { kept } else { other }, edges)
  }
}

// Counts some edges of `group` as edges of `fresh`: those with each other group or with what's left
// of `group`, and those inside `fresh`.
pub fn Tally.split(edit self, group: Id, fresh: Id, outside: Map<Id, Int>, inside: Int) {
  claim @has_split(old self, group, fresh, other => outside.get(other) else 0, inside)

  @add(group, group, -inside)
  @add(fresh, fresh, inside)
  for other, edges in outside {
    invariant @has_split(
      old self,
      group,
      fresh,
      g => if _rest.has(g) { 0 } else { outside.get(g) else 0 },
      inside,
    )

    @add(group, other, -edges)
    @add(fresh, other, edges)
  }
}

// Forgets all of a group's edges, and returns how many it had.
pub fn Tally.remove_all(edit self, group: Id) -> Int {
  claim result == (old self).partners(group).sum(other => (old self).count(group, other))
  claim every g: Id {
    every h: Id {
      @count(g, h) == if g == group or h == group { 0 } else { (old self).count(g, h) }
    }
  }

  var total = 0
  others = @rows[group].keys()
  for at, other in others {
    invariant total == others[..at].sum(g => (old self).count(group, g))
    invariant every g: Id {
      every h: Id {
        @count(g, h)
          == if (g == group and others[..at].has(h)) or (h == group and others[..at].has(g)) {
            0
          } else {
            (old self).count(g, h)
          }
      }
    }

    edges = @get(group, other)
    @add(group, other, -edges)
    total += edges
  }

  @rows[group].shrink_to_fit()
  total
}

pub fn Tally.shrink_to_fit(edit self) {
  claim @has_same_counts(old self)

  for edit row in @rows { row.shrink_to_fit() }
}

pub spec fn Tally.has_same_counts(self, other: Tally) -> Bool {
  every g: Id {
    every h: Id { @count(g, h) == other.count(g, h) }
  }
}

// Whether `kept` has taken over the counts of `gone`, apart from those with the `pending` groups.
pub spec fn Tally.has_merged(self, before: Tally, kept: Id, gone: Id, pending: [Id]) -> Bool {
  (every g: Id {
    @count(gone, g) == if pending.has(g) { before.count(gone, g) } else { 0 }
  })
    and @count_inside(kept, gone) == before.count_inside(kept, gone)
    and (every g: Id {
      g == kept
        or g == gone
        or @count(kept, g) + @count(gone, g) == before.count(kept, g) + before.count(gone, g)
    })
    and every g: Id {
      every h: Id {
        g == kept or g == gone or h == kept or h == gone or @count(g, h) == before.count(g, h)
      }
    }
}

pub spec fn Tally.count_inside(self, g: Id, h: Id) -> Int {
  @count(g, g) + @count(g, h) + @count(h, h)
}

pub spec fn Tally.has_split(
  self,
  before: Tally,
  group: Id,
  fresh: Id,
  outside: fn(Id) -> Int,
  inside: Int,
) -> Bool {
  every g: Id {
    every h: Id {
      @count(g, h)
        == before.count(g, h)
          + share(g, h, fresh, outside, inside)
          - share(g, h, group, outside, inside)
    }
  }
}

// How many of the edges that change hands are between g and h, while `owner` has them.
spec fn share(g: Id, h: Id, owner: Id, outside: fn(Id) -> Int, inside: Int) -> Int {
  if g == owner and h == owner {
    inside + outside(owner)
  } else if g == owner {
    outside(h)
  } else if h == owner {
    outside(g)
  } else {
    0
  }
}
