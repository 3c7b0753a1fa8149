// Proves that a sum over pairs of nodes can be added up one pair of groups at a time. Nothing here
// is compiled.

import ../pairs { Id }
import ../partition { Partition }
import ./sums { cross_sum, ids, pair_sum, pair_sum_doubled, sum_of_subset }

// `of_groups` has to be the sum of `of_nodes` between two groups, or inside one.
pub proof fn pair_sum_by_groups(
  groups: Partition,
  of_nodes: fn(Id, Id) -> Int,
  of_groups: fn(Id, Id) -> Int,
) {
  spec count = groups.group_of.size

  require every a in ids(count) {
    every b in ids(count) {
      of_nodes(a, a) == 0
        and of_nodes(a, b) == of_nodes(b, a)
        and of_groups(a, b) == of_groups(b, a)
    }
  }

  require every g in ids(count) {
    every h in ids(count) {
      cross_sum(groups.members_of(g), groups.members_of(h), of_nodes)
        == if g == h { 2 * of_groups(g, h) } else { of_groups(g, h) }
    }
  }

  claim pair_sum(count, of_nodes) == pair_sum(count, of_groups)

  pair_sum_doubled(count, of_nodes, of_nodes)
  pair_sum_doubled(
    count,
    of_groups,
    (g, h) => cross_sum(groups.members_of(g), groups.members_of(h), of_nodes),
  )
  cross_sum_by_groups(groups, of_nodes)
}

proof fn cross_sum_by_groups(groups: Partition, f: fn(Id, Id) -> Int) {
  spec all = ids(groups.group_of.size)
  claim cross_sum(all, all, f)
    == cross_sum(all, all, (g, h) => cross_sum(groups.members_of(g), groups.members_of(h), f))

  sum_by_members(groups, a => all.sum(b => f(a, b)))
  prove every g in all {
    cross_sum(groups.members_of(g), all, f)
      == all.sum(h => cross_sum(groups.members_of(g), groups.members_of(h), f))
  } by {
    row_by_groups(groups, groups.members_of(g), f)
  }

  sum_same(
    all,
    g => groups.members_of(g).sum(a => all.sum(b => f(a, b))),
    g => all.sum(h => cross_sum(groups.members_of(g), groups.members_of(h), f)),
  )
  prove cross_sum(all, all, f) == all.sum(a => all.sum(b => f(a, b)))
}

proof fn row_by_groups(groups: Partition, left: [Id], f: fn(Id, Id) -> Int) {
  spec all = ids(groups.group_of.size)
  claim cross_sum(left, all, f) == all.sum(h => cross_sum(left, groups.members_of(h), f))

  prove every a in left {
    all.sum(b => f(a, b)) == all.sum(h => groups.members_of(h).sum(b => f(a, b)))
  } by {
    sum_by_members(groups, b => f(a, b))
  }

  sum_by_rows_or_columns(
    left,
    all,
    (a, h) => groups.members_of(h).sum(b => f(a, b)),
    a => all.sum(b => f(a, b)),
    h => cross_sum(left, groups.members_of(h), f),
  )
}

proof fn sum_by_members(groups: Partition, f: fn(Id) -> Int) {
  spec all = ids(groups.group_of.size)
  claim all.sum(f) == all.sum(g => groups.members_of(g).sum(f))

  count = groups.group_of.size
  prove every a in all {
    f(a) == all.sum(g => if groups.is_in(a, g) { f(a) } else { 0 })
  } by {
    sum_of_subset(count, [groups.group_of[a]], g => if groups.is_in(a, g) { f(a) } else { 0 })
  }

  prove every g in all {
    groups.members_of(g).sum(f) == all.sum(a => if groups.is_in(a, g) { f(a) } else { 0 })
  } by {
    sum_of_subset(count, groups.members_of(g), a => if groups.is_in(a, g) { f(a) } else { 0 })
  }

  sum_by_rows_or_columns(
    all,
    all,
    (a, g) => if groups.is_in(a, g) { f(a) } else { 0 },
    f,
    g => groups.members_of(g).sum(f),
  )
}
