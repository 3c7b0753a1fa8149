// Defines what a merge would save. Proves that a merge keeps the counts true, that it does save
// that much and that its price leaves nothing out. Nothing here is compiled.

part of graph

// The entries that merging two groups would save, or minus those that it would add.
pub spec fn Graph.true_saving(self, g: Id, h: Id) -> Int {
  opaque
  @saving_inside(g, h) + ids(@encoding.node_count()).sum(other => @saving_outside(g, h, other))
}

spec fn Graph.saving_inside(self, g: Id, h: Id) -> Int {
  merged = shorter_form(@tally.count_inside(g, h), @room(g, g) + @room(g, h) + @room(h, h))
  @cost(g, g) + @cost(g, h) + @cost(h, h) - merged
}

spec fn Graph.saving_outside(self, g: Id, h: Id, other: Id) -> Int {
  opaque
  if other == g or other == h { 0 } else { @saving_with(g, h, other) }
}

spec fn Graph.saving_with(self, g: Id, h: Id, other: Id) -> Int {
  edges = @tally.count(g, other) + @tally.count(h, other)
  @cost(g, other) + @cost(h, other) - shorter_form(edges, @room(g, other) + @room(h, other))
}

proof fn saving_has_no_order(graph: Graph, g: Id, h: Id) {
  claim graph.true_saving(g, h) == graph.true_saving(h, g)

  sum_same(
    ids(graph.encoding.node_count()),
    other => graph.saving_outside(g, h, other),
    other => graph.saving_outside(h, g, other),
  )
}

spec fn Graph.has_merged(self, before: Graph, kept: Id, gone: Id) -> Bool {
  @has_added_up(before, kept, gone)
    and @members(kept) == before.members(kept) + before.members(gone)
}

// Whether `kept` now has the size and the edge counts of both groups.
spec fn Graph.has_added_up(self, before: Graph, kept: Id, gone: Id) -> Bool {
  kept != gone
    and @tally.has_merged(before.tally, kept, gone, [])
    and @members(kept).size == before.members(kept).size + before.members(gone).size
    and @members(gone).size == 0
    and every g: Id { g == kept or g == gone or @members(g) == before.members(g) }
}

proof fn merge_keeps_counts(before: Graph, after: Graph, kept: Id, gone: Id) {
  require before.has_true_counts(), after.encoding.has_same_edges(before.encoding)
  require after.has_merged(before, kept, gone), after.edge_count == before.edge_count
  require after.encoding.node_count() == before.encoding.node_count()
  claim after.has_true_counts()

  same_edges_keep_count(before.encoding, after.encoding)
  prove every g: Id {
    every h: Id { after.has_true_count(g, h) }
  } by {
    merge_keeps_count(before, after, kept, gone, g, h)
  }
}

proof fn merge_keeps_count(before: Graph, after: Graph, kept: Id, gone: Id, g: Id, h: Id) {
  require before.has_true_counts(), after.encoding.has_same_edges(before.encoding)
  require after.has_merged(before, kept, gone)
  claim after.has_true_count(g, h)

  prove every x in [g, kept, gone] {
    every y in [h, kept, gone] { before.has_true_count(x, y) }
  }

  (first, second) = (before.members(kept), before.members(gone))
  arcs_of_same_edges(before.encoding, after.encoding, after.members(g), after.members(h))
  arcs_of_joined(before.encoding, first, second, after.members(g))
  arcs_of_joined(before.encoding, first, second, after.members(h))
  arcs_of_joined(before.encoding, first, second, first)
  arcs_of_joined(before.encoding, first, second, second)
}

// Whether `kept` should be linked to `other`, once `gone` has joined it.
spec fn Graph.should_link_merged(self, kept: Id, gone: Id, other: Id) -> Bool {
  if other == kept {
    is_link_shorter(
      @tally.count_inside(kept, gone),
      @room(kept, kept) + @room(kept, gone) + @room(gone, gone),
    )
  } else {
    is_link_shorter(
      @tally.count(kept, other) + @tally.count(gone, other),
      @room(kept, other) + @room(gone, other),
    )
  }
}

proof fn links_after_merge(before: Graph, after: Graph, kept: Id, gone: Id) {
  require after.has_merged(before, kept, gone)
  claim every g: Id { not after.should_link(gone, g) }
  claim every g: Id {
    g == gone or after.should_link(kept, g) == before.should_link_merged(kept, gone, g)
  }

  claim every g: Id {
    every h: Id { after.should_link(g, h) == after.should_link(h, g) }
  }

  pairs_of_sum(before.members(kept).size, before.members(gone).size)
}

proof fn pairs_of_sum(m: Int, n: Int) {
  require m >= 0, n >= 0
  claim (m + n) * (m + n - 1) / 2 == m * (m - 1) / 2 + m * n + n * (n - 1) / 2
}

// What a merge saves on one pair of groups.
spec fn saved_on(before: Graph, after: Graph, g: Id, h: Id) -> Int {
  opaque
  before.cost(g, h) - after.cost(g, h)
}

proof fn merge_saves(before: Graph, after: Graph, kept: Id, gone: Id) {
  require before.has_shortest_forms(), after.has_shortest_forms()
  require after.has_added_up(before, kept, gone), before.has_pair(kept, gone)
  require after.encoding.node_count() == before.encoding.node_count()
  claim after.entry_count() == before.entry_count() - before.true_saving(kept, gone)

  count = before.encoding.node_count()
  entries_by_groups(before)

  // Both totals are sums over pairs of groups, so their difference is too.
  entries_by_groups(after)
  pair_sum_of_both(
    count,
    (g, h) => after.cost(g, h),
    (g, h) => saved_on(before, after, g, h),
    (g, h) => before.cost(g, h),
  )
  merge_saves_on_each_pair(before, after, kept, gone)
  pair_sum_of_two(
    count,
    kept,
    gone,
    (g, h) => saved_on(before, after, g, h),
    other => before.saving_outside(kept, gone, other),
  )
}

proof fn merge_saves_on_each_pair(before: Graph, after: Graph, kept: Id, gone: Id) {
  require after.has_added_up(before, kept, gone)
  claim every g: Id {
    every h: Id {
      saved_on(before, after, g, h) == saved_on(before, after, h, g)
    }
  }

  claim every g: Id {
    every h: Id {
      g == kept or g == gone or h == kept or h == gone or saved_on(before, after, g, h) == 0
    }
  }

  claim every other: Id {
    before.saving_outside(kept, gone, other)
      == if other == kept or other == gone {
        0
      } else {
        saved_on(before, after, kept, other) + saved_on(before, after, gone, other)
      }
  }

  claim before.saving_inside(kept, gone)
    == saved_on(before, after, kept, kept)
      + saved_on(before, after, kept, gone)
      + saved_on(before, after, gone, gone)

  pairs_of_sum(before.members(kept).size, before.members(gone).size)
}

// Where the scanned group is far, a merge saves nothing, and it only costs anything at a link.
proof fn merging_the_rest_saves_nothing(
  graph: Graph,
  g: Id,
  h: Id,
  scanned: Id,
  unscanned: Id,
  done: [Id],
) {
  require graph.has_shortest_forms(), is_same_pair(scanned, unscanned, g, h), graph.has_pair(g, h)
  require done.all_distinct(id => id)
  require every other: Id {
    done.has(other) or graph.is_far(scanned, other, graph.members(scanned).size)
  }

  spec so_far = graph.saving_inside(g, h) + done.sum(id => graph.saving_outside(g, h, id))
  claim graph.true_saving(g, h) <= so_far
  claim if every other: Id {
    done.has(other) or not graph.encoding.links.has(unscanned, other)
  } {
    graph.true_saving(g, h) == so_far
  }

  // An id that no node has yet adds nothing, even if it's among those that are done.
  prove every other: Id {
    graph.has_pair(other, other) or graph.saving_outside(g, h, other) == 0
  } by {
    arcs_of_no_edges(graph.encoding, graph.members(g), graph.members(other))
  }

  prove every other in ids(graph.encoding.node_count()) {
    done.has(other)
      or (graph.saving_outside(g, h, other) <= 0
        and (graph.encoding.links.has(unscanned, other) or graph.saving_outside(g, h, other) == 0))
  } by {
    if not done.has(other) {
      far_partner_saves_nothing(graph, g, h, scanned, unscanned, other)
    }
  }

  sum_of_most(graph.encoding.node_count(), done, id => graph.saving_outside(g, h, id))
}

proof fn far_partner_saves_nothing(
  graph: Graph,
  g: Id,
  h: Id,
  scanned: Id,
  unscanned: Id,
  other: Id,
) {
  require graph.has_shortest_forms(), is_same_pair(scanned, unscanned, g, h), graph.has_pair(g, h)
  require graph.has_pair(other, other), graph.is_far(scanned, other, graph.members(scanned).size)
  claim graph.saving_outside(g, h, other) <= 0
  claim graph.encoding.links.has(unscanned, other) or graph.saving_outside(g, h, other) == 0

  if other != g and other != h {
    prove graph.has_true_count(scanned, other) and graph.has_true_count(unscanned, other)
    arcs_of_no_edges(graph.encoding, graph.members(scanned), graph.members(other))
  }
}

// A merge only saves anything if both groups have edges, so it never takes in an isolated node.
proof fn merge_needs_edges(graph: Graph, g: Id, h: Id) {
  require graph.has_shortest_forms(), graph.has_pair(g, h), g != h, graph.true_saving(g, h) > 0
  claim every node in graph.members(g) { not graph.encoding.is_isolated(node) }

  if graph.members(g).first_where(node => graph.encoding.is_isolated(node)) is some(node) {
    isolated_node_has_no_pairs(graph, node)
    merging_the_rest_saves_nothing(graph, g, h, g, h, [])
  }
}
