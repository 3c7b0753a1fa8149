// Says what it means for every pair of groups to have its shorter form, and proves that each kind
// of change keeps it so. Nothing here is compiled.

part of graph

// Whether every pair of groups is linked exactly if that takes fewer entries, by a true count.
pub spec fn Graph.has_shortest_forms(self) -> Bool {
  opaque
  @has_true_counts() and every g: Id {
    every h: Id {
      not @has_pair(g, h) or @encoding.links.has(g, h) == @should_link(g, h)
    }
  }
}

spec fn Graph.should_link(self, g: Id, h: Id) -> Bool {
  is_link_shorter(@tally.count(g, h), @room(g, h))
}

spec fn is_link_shorter(edges: Int, room: Int) -> Bool { 1 + (room - edges) < edges }

spec fn Graph.has_pair(self, g: Id, h: Id) -> Bool { max(g, h) < @encoding.node_count() }

spec fn Graph.members(self, group: Id) -> [Id] { @encoding.groups.members_of(group) }

// The number of pairs of different nodes, with one from each group.
spec fn Graph.room(self, g: Id, h: Id) -> Int {
  size = @members(g).size
  if g == h { size * (size - 1) / 2 } else { size * @members(h).size }
}

spec fn Graph.has_true_counts(self) -> Bool {
  @has_true_tally() and @edge_count == @encoding.true_edge_count()
}

spec fn Graph.has_true_tally(self) -> Bool {
  every g: Id {
    every h: Id { @has_true_count(g, h) }
  }
}

spec fn Graph.has_true_count(self, g: Id, h: Id) -> Bool {
  count = @tally.count(g, h)
  arcs(@encoding, @members(g), @members(h)) == if g == h { 2 * count } else { count }
}

proof fn rewriting_keeps_counts(before: Graph, after: Graph) {
  require before.has_true_counts(), after.encoding.has_same_edges(before.encoding)
  require identical(after.encoding.groups, before.encoding.groups)
  require after.tally.has_same_counts(before.tally), after.edge_count == before.edge_count
  claim after.has_true_counts()

  same_edges_keep_count(before.encoding, after.encoding)
  prove every g: Id {
    every h: Id { after.has_true_count(g, h) }
  } by {
    arcs_of_same_edges(before.encoding, after.encoding, after.members(g), after.members(h))
  }
}

proof fn new_node_keeps_counts(before: Graph, after: Graph, node: Id) {
  require before.has_true_counts(), after.encoding.has_same_edges(before.encoding)
  require node == before.encoding.node_count(), after.tally.has_same_counts(before.tally)
  require every g: Id {
    after.members(g) == if g == node { [node] } else { before.members(g) }
  }

  require after.encoding.node_count() == node + 1, after.edge_count == before.edge_count
  claim after.has_true_counts(), every g: Id { after.tally.count(node, g) == 0 }

  same_edges_keep_count(before.encoding, after.encoding)
  prove every g: Id { before.tally.count(node, g) == 0 }

  prove every g: Id {
    every h: Id { after.has_true_count(g, h) }
  } by {
    arcs_of_same_edges(before.encoding, after.encoding, after.members(g), after.members(h))
    arcs_of_no_edges(before.encoding, after.members(g), after.members(h))
  }
}

spec fn Graph.has_counted(self, before: Graph, g: Id, h: Id, change: Int) -> Bool {
  identical(@encoding.groups, before.encoding.groups)
    and @edge_count == before.edge_count + change
    and every x: Id {
      every y: Id {
        @tally.count(x, y)
          == before.tally.count(x, y) + if is_same_pair(x, y, g, h) { change } else { 0 }
      }
    }
}

proof fn edit_keeps_counts(before: Graph, after: Graph, a: Id, b: Id) {
  require before.has_true_counts(),
    before.has_pair(a, b),
    is_toggled(before.encoding, after.encoding, a, b)
  require after.has_counted(
    before,
    before.group_of(a),
    before.group_of(b),
    if after.encoding.has_edge(a, b) { 1 } else { -1 },
  )
  claim after.has_true_counts()

  prove every g: Id {
    every h: Id { after.has_true_count(g, h) }
  } by {
    arcs_of_toggled(before.encoding, after.encoding, a, b, after.members(g), after.members(h))
  }

  total_follows_tally(
    before,
    after,
    before.group_of(a),
    before.group_of(b),
    if after.encoding.has_edge(a, b) { 1 } else { -1 },
  )
}

proof fn fill_keeps_counts(before: Graph, after: Graph, g: Id, h: Id) {
  require before.has_true_counts(), before.has_pair(g, h), before.tally.count(g, h) <= 0
  require after.has_counted(before, g, h, before.room(g, h))
  require after.encoding.has_toggled_block(before.encoding, g, h)
  claim after.has_true_counts()

  prove every x: Id {
    every y: Id { after.has_true_count(x, y) }
  } by {
    (left, right) = (after.members(x), after.members(y))
    if is_same_pair(x, y, g, h) {
      arcs_of_no_edges(before.encoding, left, right)
      arcs_of_full(after.encoding, left, right, x == y)
      pairs_are_whole(left.size)
    } else {
      arcs_of_same_edges(before.encoding, after.encoding, left, right)
    }
  }

  total_follows_tally(before, after, g, h, before.room(g, h))
}

spec fn Graph.has_merged(self, before: Graph, kept: Id, gone: Id) -> Bool {
  @has_added_up(before, kept, gone)
    and @members(kept) == before.members(kept) + before.members(gone)
}

// Whether `kept` now has the size and the edge counts of both groups.
spec fn Graph.has_added_up(self, before: Graph, kept: Id, gone: Id) -> Bool {
  kept != gone
    and @tally.has_merged(before.tally, kept, gone, [])
    and @members(kept).size == before.members(kept).size + before.members(gone).size
    and @members(gone).size == 0
    and every g: Id { g == kept or g == gone or @members(g) == before.members(g) }
}

proof fn merge_keeps_counts(before: Graph, after: Graph, kept: Id, gone: Id) {
  require before.has_true_counts(), after.encoding.has_same_edges(before.encoding)
  require after.has_merged(before, kept, gone), after.edge_count == before.edge_count
  require after.encoding.node_count() == before.encoding.node_count()
  claim after.has_true_counts()

  same_edges_keep_count(before.encoding, after.encoding)
  prove every g: Id {
    every h: Id { after.has_true_count(g, h) }
  } by {
    merge_keeps_count(before, after, kept, gone, g, h)
  }
}

proof fn merge_keeps_count(before: Graph, after: Graph, kept: Id, gone: Id, g: Id, h: Id) {
  require before.has_true_counts(), after.encoding.has_same_edges(before.encoding)
  require after.has_merged(before, kept, gone)
  claim after.has_true_count(g, h)

  prove every x in [g, kept, gone] {
    every y in [h, kept, gone] { before.has_true_count(x, y) }
  }

  (first, second) = (before.members(kept), before.members(gone))
  arcs_of_same_edges(before.encoding, after.encoding, after.members(g), after.members(h))
  arcs_of_joined(before.encoding, first, second, after.members(g))
  arcs_of_joined(before.encoding, first, second, after.members(h))
  arcs_of_joined(before.encoding, first, second, first)
  arcs_of_joined(before.encoding, first, second, second)
}

// Whether `kept` should be linked to `other`, once `gone` has joined it.
spec fn Graph.should_link_merged(self, kept: Id, gone: Id, other: Id) -> Bool {
  if other == kept {
    is_link_shorter(
      @tally.count_inside(kept, gone),
      @room(kept, kept) + @room(kept, gone) + @room(gone, gone),
    )
  } else {
    is_link_shorter(
      @tally.count(kept, other) + @tally.count(gone, other),
      @room(kept, other) + @room(gone, other),
    )
  }
}

proof fn links_after_merge(before: Graph, after: Graph, kept: Id, gone: Id) {
  require after.has_merged(before, kept, gone)
  claim every g: Id { not after.should_link(gone, g) }
  claim every g: Id {
    g == gone or after.should_link(kept, g) == before.should_link_merged(kept, gone, g)
  }

  claim every g: Id {
    every h: Id { after.should_link(g, h) == after.should_link(h, g) }
  }

  pairs_of_sum(before.members(kept).size, before.members(gone).size)
}

proof fn pairs_of_sum(m: Int, n: Int) {
  require m >= 0, n >= 0
  claim (m + n) * (m + n - 1) / 2 == m * (m - 1) / 2 + m * n + n * (n - 1) / 2
}

spec fn Graph.has_same_other_links(self, before: Graph, group: Id) -> Bool {
  every g: Id {
    every h: Id {
      g == group or h == group or @encoding.links.has(g, h) == before.encoding.links.has(g, h)
    }
  }
}

proof fn pairs_are_whole(n: Int) {
  require n >= 0
  claim n * (n - 1) / 2 * 2 == n * (n - 1)
}

// A link to an empty group would be an entry that stands for no edges.
pub proof fn linked_groups_have_members(graph: Graph) {
  require graph.has_shortest_forms()
  claim every g: Id {
    every h: Id {
      not graph.encoding.links.has(g, h) or graph.encoding.groups.members_of(g).size > 0
    }
  }

  prove every g: Id {
    every h: Id { graph.members(g).size > 0 or not graph.should_link(g, h) }
  } by {
    prove graph.has_true_count(g, h)
  }
}

pub proof fn isolated_node_has_no_pairs(graph: Graph, node: Id) {
  require graph.has_shortest_forms(),
    graph.encoding.is_isolated(node),
    node < graph.encoding.node_count()

  spec group = graph.encoding.groups.group_of[node]
  claim every other: Id {
    graph.tally.count(group, other) == 0 and not graph.encoding.links.has(group, other)
  }

  prove every other: Id {
    graph.tally.count(group, other) == 0 and graph.room(group, other) >= 0
  } by {
    arcs_of_no_edges(graph.encoding, graph.members(group), graph.members(other))
  }
}
