// Says what it means for every pair of groups to have its shorter form, and proves what follows
// from that. Each kind of change has a file of its own beside this one. Nothing here is compiled.

part of graph

// Whether every pair of groups is linked exactly if that takes fewer entries, by a true count.
pub spec fn Graph.has_shortest_forms(self) -> Bool {
  opaque
  @has_true_counts() and every g: Id {
    every h: Id {
      not @has_pair(g, h) or @encoding.links.has(g, h) == @should_link(g, h)
    }
  }
}

spec fn Graph.should_link(self, g: Id, h: Id) -> Bool {
  is_link_shorter(@tally.count(g, h), @room(g, h))
}

spec fn is_link_shorter(edges: Int, room: Int) -> Bool { 1 + (room - edges) < edges }

spec fn Graph.has_pair(self, g: Id, h: Id) -> Bool { max(g, h) < @encoding.node_count() }

spec fn Graph.members(self, group: Id) -> [Id] { @encoding.groups.members_of(group) }

// The number of pairs of different nodes, with one from each group.
spec fn Graph.room(self, g: Id, h: Id) -> Int {
  size = @members(g).size
  if g == h { size * (size - 1) / 2 } else { size * @members(h).size }
}

spec fn Graph.has_true_counts(self) -> Bool {
  @has_true_tally() and @edge_count == @encoding.true_edge_count()
}

spec fn Graph.has_true_tally(self) -> Bool {
  every g: Id {
    every h: Id { @has_true_count(g, h) }
  }
}

spec fn Graph.has_true_count(self, g: Id, h: Id) -> Bool {
  count = @tally.count(g, h)
  arcs(@encoding, @members(g), @members(h)) == if g == h { 2 * count } else { count }
}

proof fn rewriting_keeps_counts(before: Graph, after: Graph) {
  require before.has_true_counts(), after.encoding.has_same_edges(before.encoding)
  require identical(after.encoding.groups, before.encoding.groups)
  require after.tally.has_same_counts(before.tally), after.edge_count == before.edge_count
  claim after.has_true_counts()

  same_edges_keep_count(before.encoding, after.encoding)
  prove every g: Id {
    every h: Id { after.has_true_count(g, h) }
  } by {
    arcs_of_same_edges(before.encoding, after.encoding, after.members(g), after.members(h))
  }
}

spec fn Graph.has_same_other_links(self, before: Graph, group: Id) -> Bool {
  every g: Id {
    every h: Id {
      g == group or h == group or @encoding.links.has(g, h) == before.encoding.links.has(g, h)
    }
  }
}

proof fn links_have_no_order(graph: Graph, g: Id, h: Id) {
  claim graph.should_link(g, h) == graph.should_link(h, g)
}

proof fn far_partners_are_listed(graph: Graph, group: Id) {
  require graph.has_true_tally()

  spec size = graph.members(group).size
  claim every other: Id {
    not graph.is_far(group, other, size) or not graph.should_link(group, other)
  }
}

// A link to an empty group would be an entry that stands for no edges.
pub proof fn linked_groups_have_members(graph: Graph) {
  require graph.has_shortest_forms()
  claim every g: Id {
    every h: Id {
      not graph.encoding.links.has(g, h) or graph.encoding.groups.members_of(g).size > 0
    }
  }

  prove every g: Id {
    every h: Id { graph.members(g).size > 0 or not graph.should_link(g, h) }
  } by {
    prove graph.has_true_count(g, h)
  }
}

pub proof fn isolated_node_has_no_pairs(graph: Graph, node: Id) {
  require graph.has_shortest_forms(),
    graph.encoding.is_isolated(node),
    node < graph.encoding.node_count()

  spec group = graph.encoding.groups.group_of[node]
  claim every other: Id {
    graph.tally.count(group, other) == 0 and not graph.encoding.links.has(group, other)
  }

  prove every other: Id {
    graph.tally.count(group, other) == 0 and graph.room(group, other) >= 0
  } by {
    arcs_of_no_edges(graph.encoding, graph.members(group), graph.members(other))
  }
}
