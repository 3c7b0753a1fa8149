// Proves that a graph's totals are the sums of what each pair of groups has. Nothing here is
// compiled.

part of graph

proof fn edges_by_groups(graph: Graph) {
  require graph.has_true_tally()

  spec count = graph.encoding.node_count()
  claim graph.encoding.true_edge_count() == pair_sum(count, (g, h) => graph.tally.count(g, h))

  encoding = graph.encoding
  prove every g in ids(count) {
    every h in ids(count) {
      cross_sum(graph.members(g), graph.members(h), (a, b) => Int(encoding.has_edge(a, b)))
        == if g == h { 2 * graph.tally.count(g, h) } else { graph.tally.count(g, h) }
    }
  } by {
    prove graph.has_true_count(g, h)
    arcs_as_sum(encoding, graph.members(g), graph.members(h))
  }

  pair_sum_by_groups(
    encoding.groups,
    (a, b) => Int(encoding.has_edge(a, b)),
    (g, h) => graph.tally.count(g, h),
  )
}

proof fn total_follows_tally(before: Graph, after: Graph, g: Id, h: Id, change: Int) {
  require before.has_true_counts(), after.has_true_tally()
  require before.has_pair(g, h), after.has_counted(before, g, h, change)
  claim after.has_true_counts()

  edges_by_groups(before)
  edges_by_groups(after)
  pair_sum_changed(
    before.encoding.node_count(),
    (x, y) => before.tally.count(x, y),
    (x, y) => after.tally.count(x, y),
    g,
    h,
    change,
  )
}
