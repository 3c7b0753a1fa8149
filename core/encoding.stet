// A graph, stored as groups, links between groups and exceptions.
//
// Only `add_node_like`, `toggle_edge`, `toggle_block` and `remove_edges` change which edges there
// are. The other methods change how the same edges are written down, so no choice of groups or
// links can lose one.

import ./pairs { Id, Pairs, is_same_pair }
import ./partition { Partition }
import ./proofs/sums { pair_sum, pair_sum_same, size_of_listing }

// An exception is a missing edge if its nodes' groups are linked, and otherwise a listed edge.
pub type Encoding {
  pub readonly groups: Partition,
  pub readonly links: Pairs,
  pub readonly exceptions: Pairs,
}
  claim @links.rows.size == @groups.group_of.size
  claim @exceptions.rows.size == @groups.group_of.size
  claim every node: Id { not @exceptions.has(node, node) }

pub fn Encoding.new() -> Encoding {
  Encoding { groups: Partition(), links: Pairs(), exceptions: Pairs() }
}

pub fn Encoding.node_count(self) -> Int { @groups.group_of.size }

pub fn Encoding.has_edge(self, a: Id, b: Id) -> Bool {
  a != b and a < @node_count() and b < @node_count() and @is_covered(a, b) != @exceptions.has(a, b)
}

// Whether the groups of these two nodes are linked.
pub fn Encoding.is_covered(self, a: Id, b: Id) -> Bool {
  @links.has(@groups.group_of[a], @groups.group_of[b])
}

pub spec fn Encoding.has_same_edges(self, other: Encoding) -> Bool {
  every x: Id {
    every y: Id { @has_edge(x, y) == other.has_edge(x, y) }
  }
}

pub spec fn Encoding.has_no_edges(self) -> Bool {
  every x: Id {
    every y: Id { not @has_edge(x, y) }
  }
}

// Whether the node is alone in its group and has no edges, as a removed one is.
pub spec fn Encoding.is_isolated(self, node: Id) -> Bool {
  @groups.is_alone(node) and every other: Id { not @has_edge(node, other) }
}

// Whether this has the edges of `before`, apart from those of one node.
pub spec fn Encoding.has_edges_without(self, before: Encoding, node: Id) -> Bool {
  every x: Id {
    every y: Id {
      @has_edge(x, y) == (before.has_edge(x, y) and x != node and y != node)
    }
  }
}

// Whether this has the edges of `before`, and one more node that has just the model's neighbors.
pub spec fn Encoding.has_added_like(self, before: Encoding, model: Id) -> Bool {
  node = before.node_count()
  every x: Id {
    every y: Id {
      @has_edge(x, y)
        == before.has_edge(if x == node { model } else { x }, if y == node { model } else { y })
    }
  }
}

// The number of pairs of nodes that have an edge.
pub spec fn Encoding.true_edge_count(self) -> Int {
  opaque
  pair_sum(@node_count(), (a, b) => Int(@has_edge(a, b)))
}

pub fn Encoding.neighbors(self, node: Id) -> List<Id> {
  require node < @node_count()
  claim every other: Id { result.has(other) == @has_edge(node, other) }
  claim result.all_distinct(other => other)

  exceptions = @exceptions.rows[node]
  covered = @groups.members_of_all(@links.rows[@groups.group_of[node]])
  implied = covered.filter(other => other != node and not exceptions.has(other))
  listed = exceptions.keys().filter(other => not @is_covered(node, other))
  implied + listed
}

// Returns each edge once, with its lower id first.
pub fn Encoding.edges(self) -> List<(Id, Id)> {
  claim every x: Id {
    every y: Id { result.has((x, y)) == (x < y and @has_edge(x, y)) }
  }

  claim result.all_distinct(edge => edge) and result.size == @true_edge_count()

  var edges = List<(Id, Id)>()
  for at in 0..@node_count() {
    invariant every x: Id {
      every y: Id { edges.has((x, y)) == (x < at and x < y and @has_edge(x, y)) }
    }

    invariant edges.all_distinct(edge => edge) and every (x, _) in edges { x < at }

    a = Id(at)
    edges.append(@neighbors(a).filter(b => a < b).map(b => (a, b)))
  }

  proof listing_has_edge_count(self, edges)
  edges
}

// Adds a node with no edges, in a group of its own.
pub fn Encoding.add_node(edit self) -> Id {
  claim result == (old self).node_count() and @node_count() == result + 1
  claim @has_same_edges(old self)

  @links.add_id()
  @exceptions.add_id()
  @groups.add_node()
}

// Adds a node to the model's group, with just the model's neighbors.
pub fn Encoding.add_node_like(edit self, model: Id) -> Id {
  require model < @node_count()
  claim result == (old self).node_count()
  claim @groups.has_added_beside(old @groups, model) and @has_added_like(old self, model)
  claim every g: Id {
    every h: Id { @links.has(g, h) == (old @links).has(g, h) }
  }

  @links.add_id()
  @exceptions.add_id()
  node = @groups.add_beside(model)
  @exceptions.toggle_between([node], @exceptions.rows[model].keys())

  // The model isn't its own neighbor, so a link inside the group mustn't join the two.
  if @is_covered(node, model) { @exceptions.toggle(node, model) }
  prove @groups.group_of == old @groups.group_of + [old @groups.group_of[model]]
  prove every other: Id {
    @exceptions.has(node, other)
      == if other == model { @is_covered(node, model) } else { (old @exceptions).has(model, other) }
  }

  prove every x: Id {
    every y: Id {
      x == node or y == node or @exceptions.has(x, y) == (old @exceptions).has(x, y)
    }
  }

  node
}

// Adds the edge if it's absent, and removes it if it's present.
pub fn Encoding.toggle_edge(edit self, a: Id, b: Id) {
  proved require a != b
  claim identical(@groups, old @groups)
  claim every x: Id {
    every y: Id {
      @has_edge(x, y) == ((old self).has_edge(x, y) != is_same_pair(x, y, a, b))
    }
  }

  @exceptions.toggle(a, b)
}

// Toggles every edge between two groups at once.
pub fn Encoding.toggle_block(edit self, g: Id, h: Id) {
  claim @has_toggled_block(old self, g, h)

  @links.toggle(g, h)
}

pub spec fn Encoding.has_toggled_block(self, before: Encoding, g: Id, h: Id) -> Bool {
  every x, x_group in @groups.group_of {
    every y, y_group in @groups.group_of {
      x == y
        or (@has_edge(Id(x), Id(y)) != before.has_edge(Id(x), Id(y)))
          == is_same_pair(x_group, y_group, g, h)
    }
  }
}

// Removes every edge of a node that's alone in its group.
pub fn Encoding.remove_edges(edit self, node: Id) {
  proved require @groups.is_alone(node)
  claim identical(@groups, old @groups) and @has_edges_without(old self, node)
  claim every g: Id {
    every h: Id {
      @links.has(g, h)
        == ((old @links).has(g, h) and not @groups.is_in(node, g) and not @groups.is_in(node, h))
    }
  }

  @links.remove_all(@groups.group_of[node])
  @exceptions.remove_all(node)
}

// Writes the edges between two groups as a link and what's missing, or else as a list. Each form's
// exceptions are exactly the pairs of nodes that the other form leaves out.
pub fn Encoding.set_link(edit self, g: Id, h: Id, is_linked: Bool) {
  require g < @node_count(), h < @node_count()
  claim identical(@groups, old @groups)
  claim @has_same_edges(old self)
  claim every x: Id {
    every y: Id {
      @links.has(x, y) == if is_same_pair(x, y, g, h) { is_linked } else { (old @links).has(x, y) }
    }
  }

  if @links.has(g, h) == is_linked { return }
  @links.toggle(g, h)
  if g == h {
    @exceptions.toggle_within(@groups.members[g])
  } else {
    @exceptions.toggle_between(@groups.members[g], @groups.members[h])
  }
}

// Moves the members of `gone` into `kept`, whose links then cover them too.
pub fn Encoding.merge(edit self, kept: Id, gone: Id) {
  require kept != gone, kept < @node_count(), gone < @node_count()
  claim @groups.has_merged(old @groups, kept, gone) and @groups.has_joined(old @groups, kept, gone)
  claim every g: Id {
    every h: Id {
      @links.has(g, h) == (g != gone and h != gone and (old @links).has(g, h))
    }
  }

  claim @has_same_edges(old self)

  // Once the two groups have the same links, it makes no difference which of them a node is in.
  @set_link(kept, gone, @links.has(kept, kept))
  @copy_links(kept, gone)
  spec aligned = self
  @links.remove_all(gone)
  @groups.merge(kept, gone)

  // The links still cover the same pairs of nodes, so the exceptions still mean the same.
  prove every x: Id {
    every y: Id {
      max(x, y) >= @node_count() or @is_covered(x, y) == aligned.is_covered(x, y)
    }
  }
}

// Moves some of a group's members into a new group that has the same links, and returns its id.
pub fn Encoding.split(edit self, group: Id, nodes: [Id]) -> Id {
  require group < @node_count(), 0 < nodes.size < @groups.members[group].size
  proved require @groups.are_members(nodes, group)
  claim @groups.has_split(old @groups, group, nodes, result)
  claim @has_same_edges(old self)
  claim every g: Id {
    every h: Id {
      g == result or h == result or @links.has(g, h) == (old @links).has(g, h)
    }
  }

  claim every other: Id { @links.has(result, other) == @links.has(group, other) }

  // The new group is linked while it's still empty, so no exception changes.
  fresh = @groups.next_group()
  @set_link(fresh, group, @links.has(group, group))
  @copy_links(group, fresh)
  spec aligned = self
  @groups.split(group, nodes, fresh)
  prove every x: Id {
    every y: Id {
      max(x, y) >= @node_count() or @is_covered(x, y) == aligned.is_covered(x, y)
    }
  }

  fresh
}

// Links `target` to just the groups that `source` is linked to.
fn Encoding.copy_links(edit self, source: Id, target: Id) {
  require source != target, source < @node_count(), target < @node_count()
  proved require @links.has(source, target) == @links.has(source, source)
  claim identical(@groups, old @groups)
  claim @has_same_edges(old self)
  claim every g: Id {
    every h: Id {
      g == target or h == target or @links.has(g, h) == (old @links).has(g, h)
    }
  }

  claim every group: Id { @links.has(target, group) == @links.has(source, group) }

  linked = @links.rows[source].keys() + @links.rows[target].keys()
  for at, group in linked {
    invariant every g: Id { @links.has(source, g) == (old @links).has(source, g) }
    invariant every g: Id {
      linked[at..].has(g) or @links.has(target, g) == @links.has(source, g)
    }

    @set_link(target, group, @links.has(source, group))
  }
}

pub fn Encoding.shrink_to_fit(edit self) {
  claim @has_same_edges(old self)

  @links.shrink_to_fit()
  @exceptions.shrink_to_fit()
}

proof fn listing_has_edge_count(encoding: Encoding, edges: [(Id, Id)]) {
  require edges.all_distinct(edge => edge)
  require every x: Id {
    every y: Id { edges.has((x, y)) == (x < y and encoding.has_edge(x, y)) }
  }

  claim edges.size == encoding.true_edge_count()

  count = encoding.node_count()
  prove every edge in edges { edges.has((edge.0, edge.1)) }
  size_of_listing(count, edges)
  pair_sum_same(
    count,
    (a, b) => Int(edges.has((a, b))),
    count,
    (a, b) => Int(encoding.has_edge(a, b)),
  )
}

pub proof fn same_edges_keep_count(before: Encoding, after: Encoding) {
  require after.has_same_edges(before), before.node_count() <= after.node_count()
  claim after.true_edge_count() == before.true_edge_count()

  pair_sum_same(
    before.node_count(),
    (a, b) => Int(before.has_edge(a, b)),
    after.node_count(),
    (a, b) => Int(after.has_edge(a, b)),
  )
}

// An isolated node stays so, unless a move names it or its group.
pub proof fn move_keeps_isolated(before: Encoding, after: Encoding, nodes: [Id], to: Id?) {
  require after.has_same_edges(before), after.groups.has_moved(before.groups, nodes, to)
  claim every node: Id {
    if before.is_isolated(node) and not nodes.has(node) {
      after.is_isolated(node) or (to is some(group) and before.groups.is_in(node, group))
    }
  }
}
