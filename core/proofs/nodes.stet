// Proves that adding or removing a node keeps the counts true, and that adding one like another
// keeps each pair in its shorter form. Nothing here is compiled.

part of graph

proof fn new_node_keeps_counts(before: Graph, after: Graph, node: Id) {
  require before.has_true_counts(), after.encoding.has_same_edges(before.encoding)
  require node == before.encoding.node_count(), after.tally.has_same_counts(before.tally)
  require every g: Id {
    after.members(g) == if g == node { [node] } else { before.members(g) }
  }

  require after.encoding.node_count() == node + 1, after.edge_count == before.edge_count
  claim after.has_true_counts(), every g: Id { after.tally.count(node, g) == 0 }

  same_edges_keep_count(before.encoding, after.encoding)
  prove every g: Id { before.tally.count(node, g) == 0 }

  prove every g: Id {
    every h: Id { after.has_true_count(g, h) }
  } by {
    arcs_of_same_edges(before.encoding, after.encoding, after.members(g), after.members(h))
    arcs_of_no_edges(before.encoding, after.members(g), after.members(h))
  }
}

// Whether a group's pairs with those that are `done` have had their changes counted and their forms
// chosen, and the other pairs are as they were.
spec fn Graph.has_counted_row(
  self,
  before: Graph,
  group: Id,
  changes: Map<Id, Int>,
  done: [Id],
) -> Bool {
  @edge_count == before.edge_count + done.sum(other => changes.get(other) else 0)
    and @has_same_other_links(before, group)
    and (every g: Id {
      every h: Id {
        g == group or h == group or @tally.count(g, h) == before.tally.count(g, h)
      }
    })
    and every other: Id {
      if done.has(other) {
        @tally.count(group, other) == before.tally.count(group, other) + (changes.get(other) else 0)
          and @encoding.links.has(group, other) == @should_link(group, other)
      } else {
        @tally.count(group, other) == before.tally.count(group, other)
          and @encoding.links.has(group, other) == before.encoding.links.has(group, other)
      }
    }
}

// `subgroup` is the model by itself.
spec fn Graph.has_newcomer(self, before: Graph, subgroup: Subgroup, model: Id) -> Bool {
  before.has_subgroup(subgroup)
    and subgroup.nodes == [model]
    and @encoding.groups.has_added_beside(before.encoding.groups, model)
    and @encoding.has_added_like(before.encoding, model)
    and @has_counted_row(before, subgroup.group, subgroup.edges, subgroup.edges.keys())
}

proof fn newcomer_keeps_forms(before: Graph, after: Graph, subgroup: Subgroup, model: Id) {
  spec group = subgroup.group

  require before.has_shortest_forms(), after.has_newcomer(before, subgroup, model)
  require every other: Id {
    subgroup.edges.has(other) or not before.encoding.links.has(group, other)
  }

  claim after.has_shortest_forms()

  prove every g: Id {
    every h: Id { after.has_true_count(g, h) }
  } by {
    newcomer_keeps_count(before, after, subgroup, model, g, h)
  }

  total_follows_row(before, after, group, subgroup.edges.keys(), other => subgroup.count(other))
  prove every g: Id {
    every h: Id { after.encoding.links.has(g, h) == after.should_link(g, h) }
  } by {
    newcomer_keeps_form(before, after, subgroup, model, g, h)
  }
}

proof fn newcomer_keeps_count(
  before: Graph,
  after: Graph,
  subgroup: Subgroup,
  model: Id,
  g: Id,
  h: Id,
) {
  require before.has_true_tally(), after.has_newcomer(before, subgroup, model)
  claim after.has_true_count(g, h)

  node = Id(before.encoding.node_count())
  (left, right) = (before.members(g), before.members(h))
  prove before.has_true_count(g, h)
  arcs_of_same_edges(before.encoding, after.encoding, left, right)
  arcs_of_joined(after.encoding, left, [node], after.members(h))
  arcs_of_joined(after.encoding, right, [node], left)
  arcs_of_joined(after.encoding, right, [node], [node])
  arcs_have_no_order(after.encoding, left, [node])
  arcs_of_twin(before.encoding, after.encoding, model, node, left)
  arcs_of_twin(before.encoding, after.encoding, model, node, right)
  arcs_of_no_edges(after.encoding, [node], [node])
  arcs_of_no_edges(before.encoding, [model], [model])
}

proof fn newcomer_keeps_form(
  before: Graph,
  after: Graph,
  subgroup: Subgroup,
  model: Id,
  g: Id,
  h: Id,
) {
  spec group = subgroup.group

  require before.has_shortest_forms(), after.has_newcomer(before, subgroup, model)
  require every other: Id {
    subgroup.edges.has(other) or not before.encoding.links.has(group, other)
  }

  claim after.encoding.links.has(g, h) == after.should_link(g, h)

  links_have_no_order(after, g, h)
  links_have_no_order(before, g, h)
  prove before.has_true_count(g, h)
  arcs_of_no_edges(before.encoding, before.members(g), before.members(h))
  prove before.encoding.links.has(g, h) == before.should_link(g, h)
  prove after.room(g, h) >= before.room(g, h)
  prove g == group or h == group or after.room(g, h) == before.room(g, h)
}

proof fn removal_keeps_counts(before: Graph, after: Graph, node: Id, group: Id) {
  require before.has_true_counts(),
    before.encoding.groups.is_in(node, group),
    before.encoding.groups.is_alone(node)
  require identical(after.encoding.groups, before.encoding.groups),
    after.encoding.has_edges_without(before.encoding, node)
  require after.edge_count
    == before.edge_count
      - before.tally.partners(group).sum(other => before.tally.count(group, other))
  require every g: Id {
    every h: Id {
      after.tally.count(g, h) == if g == group or h == group { 0 } else { before.tally.count(g, h) }
    }
  }

  claim after.has_true_counts()

  prove every g: Id {
    every h: Id { after.has_true_count(g, h) }
  } by {
    if g == group or h == group {
      arcs_of_no_edges(after.encoding, after.members(g), after.members(h))
    } else {
      arcs_of_same_edges(before.encoding, after.encoding, after.members(g), after.members(h))
    }
  }

  partners = before.tally.partners(group)
  total_follows_row(before, after, group, partners, other => -before.tally.count(group, other))
}
