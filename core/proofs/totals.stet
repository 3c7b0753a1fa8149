// Proves that a graph's totals are the sums of what each pair of groups has. Nothing here is
// compiled.

part of graph

proof fn edges_by_groups(graph: Graph) {
  require graph.has_true_tally()

  spec count = graph.encoding.node_count()
  claim graph.encoding.true_edge_count() == pair_sum(count, (g, h) => graph.tally.count(g, h))

  encoding = graph.encoding
  prove every g in ids(count) {
    every h in ids(count) {
      cross_sum(graph.members(g), graph.members(h), (a, b) => Int(encoding.has_edge(a, b)))
        == if g == h { 2 * graph.tally.count(g, h) } else { graph.tally.count(g, h) }
    }
  } by {
    arcs_as_sum(encoding, graph.members(g), graph.members(h))
  }

  pair_sum_by_groups(
    encoding.groups,
    (a, b) => Int(encoding.has_edge(a, b)),
    (g, h) => graph.tally.count(g, h),
  )
}

proof fn total_follows_pair(before: Graph, after: Graph, g: Id, h: Id, change: Int) {
  require before.has_true_counts(), after.has_true_tally()
  require before.has_pair(g, h), after.has_counted(before, g, h, change)
  claim after.has_true_counts()

  edges_by_groups(before)
  edges_by_groups(after)  // Both totals are sums of the tally, in which just one pair has changed.
  pair_sum_changed(
    before.encoding.node_count(),
    (x, y) => before.tally.count(x, y),
    (x, y) => after.tally.count(x, y),
    g,
    h,
    change,
  )
}

// The edge count stays true if it changes by as much as a group's pairs with `others` do, and no
// other pair changes. There may be more nodes afterward.
proof fn total_follows_row(
  before: Graph,
  after: Graph,
  group: Id,
  others: [Id],
  change: fn(Id) -> Int,
) {
  spec count = after.encoding.node_count()

  require before.has_true_counts(), after.has_true_tally()
  require group < before.encoding.node_count() <= count, others.all_distinct(id => id)
  require after.edge_count == before.edge_count + others.sum(change)
  require every other: Id {
    after.tally.count(group, other) == before.tally.count(group, other) + change(other)
      and (others.has(other) or change(other) == 0)
  }

  require every g: Id {
    every h: Id {
      g == group or h == group or after.tally.count(g, h) == before.tally.count(g, h)
    }
  }

  claim after.has_true_counts()

  edges_by_groups(before)
  edges_by_groups(after)  // Both totals are sums of the tally, in which just one row has changed.
  prove every g: Id {
    every h: Id {
      (before.has_pair(g, h) or before.tally.count(g, h) == 0)
        and (after.has_pair(g, h) or after.tally.count(g, h) == 0)
    }
  } by {
    arcs_of_no_edges(before.encoding, before.members(g), before.members(h))
    arcs_of_no_edges(after.encoding, after.members(g), after.members(h))
  }

  pair_sum_same(
    before.encoding.node_count(),
    (g, h) => before.tally.count(g, h),
    count,
    (g, h) => before.tally.count(g, h),
  )
  pair_sum_of_both(
    count,
    (g, h) => before.tally.count(g, h),
    (g, h) => after.tally.count(g, h) - before.tally.count(g, h),
    (g, h) => after.tally.count(g, h),
  )
  pair_sum_of_one(count, group, (g, h) => after.tally.count(g, h) - before.tally.count(g, h))
  sum_of_most(count, others, change)
}

spec fn shorter_form(edges: Int, room: Int) -> Int { min(edges, 1 + room - edges) }

// The entries that a pair of groups takes in its shorter form.
spec fn Graph.cost(self, g: Id, h: Id) -> Int { shorter_form(@tally.count(g, h), @room(g, h)) }

spec fn Graph.exception_count(self, g: Id, h: Id) -> Int {
  if @encoding.links.has(g, h) { @room(g, h) - @tally.count(g, h) } else { @tally.count(g, h) }
}

proof fn exceptions_by_groups(graph: Graph) {
  require graph.has_true_tally()

  spec count = graph.encoding.node_count()
  claim graph.encoding.exceptions.size == pair_sum(count, (g, h) => graph.exception_count(g, h))

  encoding = graph.encoding
  prove every g in ids(count) {
    every h in ids(count) {
      cross_sum(graph.members(g), graph.members(h), (a, b) => Int(encoding.exceptions.has(a, b)))
        == if g == h { 2 * graph.exception_count(g, h) } else { graph.exception_count(g, h) }
    }
  } by {
    prove graph.has_true_count(g, h)
    exceptions_between(encoding, g, h, graph.members(g), graph.members(h), g == h)
  }

  size_is_count(encoding.exceptions)
  pair_sum_by_groups(
    encoding.groups,
    (a, b) => Int(encoding.exceptions.has(a, b)),
    (g, h) => graph.exception_count(g, h),
  )
}

proof fn entries_by_groups(graph: Graph) {
  require graph.has_shortest_forms()

  spec count = graph.encoding.node_count()
  claim graph.entry_count() == pair_sum(count, (g, h) => graph.cost(g, h))

  size_is_count(graph.encoding.links)
  exceptions_by_groups(graph)
  pair_sum_of_both(
    count,
    (g, h) => Int(graph.encoding.links.has(g, h)),
    (g, h) => graph.exception_count(g, h),
    (g, h) => graph.cost(g, h),
  )
}

// No pair of groups takes more entries than it has edges, so neither does the whole graph.
pub proof fn entries_are_within_edges(graph: Graph) {
  require graph.has_shortest_forms()
  claim graph.entry_count() <= graph.edge_count
  claim graph.encoding.links.size >= 0 and graph.encoding.exceptions.size >= 0

  size_is_count(graph.encoding.links)
  size_is_count(graph.encoding.exceptions)
  entries_by_groups(graph)
  edges_by_groups(graph)
  pair_sum_le(
    graph.encoding.node_count(),
    (g, h) => graph.cost(g, h),
    (g, h) => graph.tally.count(g, h),
  )
}
