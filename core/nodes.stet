// Adds and removes nodes. A removed node's id stays behind, alone and with no edges.

part of graph

pub fn Graph.add_node(edit self) -> Id {
  claim @encoding.groups.group_of == old @encoding.groups.group_of + [result]
  claim result == (old @encoding).node_count()
  claim if (old self).has_shortest_forms() { @has_shortest_forms() }

  @tally.add_group()
  node = @encoding.add_node()
  proof if (old self).has_true_counts() { new_node_keeps_counts(old self, self, node) }
  node
}

// Adds a node to the model's group, with just the model's neighbors.
pub fn Graph.add_node_like(edit self, model: Id) -> Id {
  claim result == (old @encoding).node_count()
  claim @encoding.groups.has_added_beside(old @encoding.groups, model)
  claim @encoding.has_added_like(old @encoding, model)
  claim if (old self).has_shortest_forms() { @has_shortest_forms() }

  subgroup = Subgroup.of(@encoding, Set.of([model])) else panic("one node is in one group")
  @tally.add_group()
  node = @encoding.add_node_like(model)

  // These are all of the group's links, and the lists that gain an edge. Any other list only gains
  // room, so it stays a list.
  @count_changes(subgroup.group, subgroup.edges)
  proof if (old self).has_shortest_forms() { newcomer_keeps_forms(old self, self, subgroup, model) }
  node
}

// Counts the edges that a group has gained or lost with others, and gives each of those pairs its
// shorter form.
fn Graph.count_changes(edit self, group: Id, changes: Map<Id, Int>) {
  claim identical(@encoding.groups, old @encoding.groups)
  claim @encoding.has_same_edges(old @encoding)
  claim @has_counted_row(old self, group, changes, changes.keys())

  others = changes.keys()
  for at, other in others {
    invariant @encoding.has_same_edges(old @encoding)
    invariant @has_counted_row(old self, group, changes, others[..at])

    @count_change(group, other, changes[other])
  }
}

// Leaves a node alone in a group, with no edges.
pub fn Graph.isolate(edit self, node: Id) {
  claim @encoding.node_count() == (old @encoding).node_count()
  claim @encoding.has_edges_without(old @encoding, node)
  claim @encoding.groups.has_moved(old @encoding.groups, [node], none)
  claim if (old self).has_shortest_forms() { @has_shortest_forms() }

  subgroup = Subgroup.of(@encoding, Set.of([node])) else panic("one node is in one group")
  @move(subgroup, none)
  @remove_edges(node)
}

fn Graph.remove_edges(edit self, node: Id) {
  proved require @encoding.groups.is_alone(node)
  claim identical(@encoding.groups, old @encoding.groups)
    and @encoding.has_edges_without(old @encoding, node)
  claim if (old self).has_shortest_forms() { @has_shortest_forms() }

  group = @group_of(node)
  @edge_count -= @tally.remove_all(group)
  @encoding.remove_edges(node)
  proof if (old self).has_true_counts() { removal_keeps_counts(old self, self, node, group) }
}
