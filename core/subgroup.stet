// Counts the edges of some members of one group, as if they were a group of their own.

import ./cost { Block }
import ./encoding { Encoding }
import ./pairs { Id }

// The group's other members are called the rest.
pub data Subgroup {
  group: Id,
  nodes: List<Id>,
  rest_size: Int,

  // The number of edges that the nodes have with each other group, and under `group`, with the
  // rest.
  edges: Map<Id, Int>,
  inside: Block,
}

// Returns none unless there's a node, and they're all in one group. It takes time in proportion to
// the nodes, their exceptions and their group's links.
pub fn Subgroup.of(encoding: Encoding, nodes: Set<Id>) -> Subgroup? {
  groups = encoding.groups
  if nodes.is_empty() { return none }
  group = groups.group_of[nodes.key_at(0)]
  if nodes.any(node => groups.group_of[node] != group) { return none }

  var edges = Map<Id, Int>(), inside_ends = 0
  for node in nodes {
    for other in encoding.exceptions.rows[node] {
      if nodes.has(other) { inside_ends += 1 } else { edges.increment(groups.group_of[other]) }
    }
  }

  // Those are the numbers of exceptions, and under a link, it's the other pairs that have edges.
  rest_size = groups.members[group].size - nodes.size
  for other in encoding.links.rows[group] {
    size = if other == group { rest_size } else { groups.members[other].size }
    edges[other] = nodes.size * size - (edges.get(other) else 0)
  }

  possible = nodes.size * (nodes.size - 1) / 2
  is_linked = encoding.links.has(group, group)
  inside = if is_linked { possible - inside_ends / 2 } else { inside_ends / 2 }
  Subgroup {
    group,
    nodes: nodes.keys(),
    rest_size,
    edges,
    inside: Block { edges: inside, possible },
  }
}

// The block that the nodes have with another group, or with the rest of their own.
pub fn Subgroup.block(self, encoding: Encoding, other: Id) -> Block {
  size = if other == @group { @rest_size } else { encoding.groups.members[other].size }
  Block { edges: @edges.get(other) else 0, possible: @nodes.size * size }
}

pub fn Subgroup.dense_partners(self, encoding: Encoding) -> List<Id> {
  @edges.keys().filter(other => @block(encoding, other).is_dense())
}
