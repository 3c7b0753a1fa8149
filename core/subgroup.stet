// Counts the edges of some members of one group, as if they were a group of their own.

import ./cost { Block }
import ./encoding { Encoding }
import ./pairs { Id }
import ./partition { Partition }
import ./proofs/counting { arcs, arcs_inside_are_even, arcs_of_parts, exceptions_between }
import ./proofs/sums { count_of_shared, cross_sum, is_divided, sum_of_parts }

// The group's other members are called the rest.
pub data Subgroup {
  group: Id,
  nodes: List<Id>,
  rest_size: Int,

  // The number of edges that the nodes have with each other group, and under `group`, with the
  // rest.
  edges: Map<Id, Int>,
  inside: Block,
}

// Returns none unless there's a node, and they're all in one group. It takes time in proportion to
// the nodes, their exceptions and their group's links.
pub fn Subgroup.of(encoding: Encoding, chosen: Set<Id>) -> Subgroup? {
  claim (result is not none)
    == (chosen.size > 0
      and every node in chosen { encoding.groups.are_together(node, chosen.key_at(0)) })
  claim if result is some(found) {
    found.nodes == chosen.keys()
      and found.is_part_of(encoding.groups)
      and found.has_true_counts(encoding)
  }

  claim if result is some(found) {
    every other: Id {
      found.edges.has(other) or not encoding.links.has(found.group, other)
    }
  }

  groups = encoding.groups
  nodes = chosen.keys()
  group = groups.group_of[try nodes.first()]
  if nodes.any(node => groups.group_of[node] != group) { return none }

  ends = nodes.flat_map(node => encoding.exceptions.rows[node].keys())
  subgroup = Subgroup {
    group,
    nodes,
    rest_size: groups.members[group].size - nodes.size,
    edges: count_edges(encoding, chosen, group, ends),
    inside: inside_block(encoding, chosen, group, ends),
  }

  proof rest_of_group(groups, chosen, group)
  proof counts_are_true(encoding, chosen, subgroup)
  subgroup
}

// `ends` has the far end of each of the chosen nodes' exceptions, so one inside is there twice.
fn inside_block(encoding: Encoding, chosen: Set<Id>, group: Id, ends: [Id]) -> Block {
  proved require encoding.groups.are_members(chosen.keys(), group)
    and ends == ends_of(encoding, chosen.keys())
  claim result.possible == chosen.size * (chosen.size - 1) / 2
  claim 2 * result.edges == arcs(encoding, chosen.keys(), chosen.keys())

  proof edges_inside(encoding, chosen, group)
  possible = chosen.size * (chosen.size - 1) / 2
  exceptions = ends.count(other => chosen.has(other)) / 2
  Block {
    edges: if encoding.links.has(group, group) { possible - exceptions } else { exceptions },
    possible,
  }
}

// Counts the chosen nodes' edges to each other group, and to the rest of their own.
fn count_edges(encoding: Encoding, chosen: Set<Id>, group: Id, ends: [Id]) -> Map<Id, Int> {
  proved require encoding.groups.are_members(chosen.keys(), group)
    and ends == ends_of(encoding, chosen.keys())
  claim every other: Id {
    (result.get(other) else 0)
      == arcs(encoding, chosen.keys(), outside(encoding.groups, chosen, group, other))
  } by {
    edges_outside(encoding, chosen, group, other)
  }

  claim every other: Id { result.has(other) or not encoding.links.has(group, other) }

  groups = encoding.groups
  proof rest_of_group(groups, chosen, group)
  var counts = count_outside(groups, chosen, ends)
  spec exceptions = counts

  // Under a link, it's the pairs that aren't exceptions that have edges.
  linked = encoding.links.rows[group]
  for other in linked {
    invariant every g: Id {
      (counts.get(g) else 0)
        == if encoding.links.has(group, g) and not _rest.has(g) {
          chosen.size * outside(groups, chosen, group, g).size - (exceptions.get(g) else 0)
        } else {
          exceptions.get(g) else 0
        }
    }

    size = groups.members[other].size - if other == group { chosen.size } else { 0 }
    counts[other] = chosen.size * size - (counts.get(other) else 0)
  }

  counts
}

// Counts how many of `ends` are in each group, leaving out the chosen nodes.
fn count_outside(groups: Partition, chosen: Set<Id>, ends: [Id]) -> Map<Id, Int> {
  claim every g: Id {
    (result.get(g) else 0) == ends.count(end => groups.is_in(end, g) and not chosen.has(end))
  }

  var counts = Map<Id, Int>()
  for at, node in ends {
    invariant every g: Id {
      (counts.get(g) else 0)
        == ends[..at].count(end => groups.is_in(end, g) and not chosen.has(end))
    }

    if not chosen.has(node) { counts.increment(groups.group_of[node]) }
  }

  counts
}

// The block that the nodes have with another group, or with the rest of their own.
pub fn Subgroup.block(self, encoding: Encoding, other: Id) -> Block {
  claim result.edges == @count(other) and result.possible == @room(encoding.groups, other)

  size = if other == @group { @rest_size } else { encoding.groups.members[other].size }
  Block { edges: @edges.get(other) else 0, possible: @nodes.size * size }
}

pub fn Subgroup.dense_partners(self, encoding: Encoding) -> List<Id> {
  @edges.keys().filter(other => @block(encoding, other).is_dense())
}

pub spec fn Subgroup.count(self, other: Id) -> Int { @edges.get(other) else 0 }

pub spec fn Subgroup.room(self, groups: Partition, other: Id) -> Int {
  @nodes.size * if other == @group { @rest_size } else { groups.members_of(other).size }
}

pub spec fn Subgroup.is_part_of(self, groups: Partition) -> Bool {
  @nodes.size > 0
    and groups.are_members(@nodes, @group)
    and @rest_size == groups.members_of(@group).size - @nodes.size
    and @rest_size >= 0
    and (@rest_size > 0 or every node: Id { @nodes.has(node) == groups.is_in(node, @group) })
}

pub spec fn Subgroup.has_true_counts(self, encoding: Encoding) -> Bool {
  opaque
  @inside.possible == @nodes.size * (@nodes.size - 1) / 2
    and arcs(encoding, @nodes, @nodes) == 2 * @inside.edges
    and every other: Id {
      arcs(encoding, @nodes, encoding.groups.members_of(other))
        == @count(other) + if other == @group { 2 * @inside.edges } else { 0 }
    }
}

// The members of another group, or the rest of the chosen nodes' own.
spec fn outside(groups: Partition, chosen: Set<Id>, group: Id, other: Id) -> [Id] {
  members = groups.members_of(other)
  if other == group { members.filter(node => not chosen.has(node)) } else { members }
}

// The far end of each exception that one of the nodes is in.
spec fn ends_of(encoding: Encoding, nodes: [Id]) -> [Id] {
  nodes.flat_map(node => row_of(encoding, node))
}

spec fn row_of(encoding: Encoding, node: Id) -> [Id] {
  rows = encoding.exceptions.rows
  if node < rows.size { rows[node].keys() } else { [] }
}

proof fn rest_of_group(groups: Partition, chosen: Set<Id>, group: Id) {
  require groups.are_members(chosen.keys(), group)

  spec rest = outside(groups, chosen, group, group)
  claim is_divided(groups.members_of(group), rest, chosen.keys())
  claim rest.size == groups.members_of(group).size - chosen.size

  sum_of_parts(groups.members_of(group), rest, chosen.keys(), _ => 1)
}

proof fn counts_are_true(encoding: Encoding, chosen: Set<Id>, subgroup: Subgroup) {
  spec nodes = subgroup.nodes
  spec group = subgroup.group

  require nodes == chosen.keys(), encoding.groups.are_members(nodes, group)
  require subgroup.inside.possible == nodes.size * (nodes.size - 1) / 2
  require 2 * subgroup.inside.edges == arcs(encoding, nodes, nodes)
  require every other: Id {
    subgroup.count(other) == arcs(encoding, nodes, outside(encoding.groups, chosen, group, other))
  }

  claim subgroup.has_true_counts(encoding)

  rest = outside(encoding.groups, chosen, group, group)
  rest_of_group(encoding.groups, chosen, group)
  arcs_of_parts(encoding, encoding.groups.members_of(group), rest, nodes, nodes)
}

proof fn edges_inside(encoding: Encoding, chosen: Set<Id>, group: Id) {
  spec nodes = chosen.keys()

  require encoding.groups.are_members(nodes, group)

  spec exceptions = ends_of(encoding, nodes).count(end => chosen.has(end)) / 2
  spec possible = nodes.size * (nodes.size - 1) / 2
  claim arcs(encoding, nodes, nodes)
    == 2 * if encoding.links.has(group, group) { possible - exceptions } else { exceptions }

  ends_are_exceptions(encoding, nodes, nodes, end => chosen.has(end))
  exceptions_between(encoding, group, group, nodes, nodes, true)
  arcs_inside_are_even(encoding, nodes)
}

proof fn edges_outside(encoding: Encoding, chosen: Set<Id>, group: Id, other: Id) {
  spec nodes = chosen.keys()

  require encoding.groups.are_members(nodes, group)

  spec others = outside(encoding.groups, chosen, group, other)
  spec exceptions =
    ends_of(encoding, nodes).count(end => encoding.groups.is_in(end, other) and not chosen.has(end))
  claim arcs(encoding, nodes, others)
    == if encoding.links.has(group, other) {
      nodes.size * others.size - exceptions
    } else {
      exceptions
    }

  ends_are_exceptions(
    encoding,
    nodes,
    others,
    end => encoding.groups.is_in(end, other) and not chosen.has(end),
  )
  exceptions_between(encoding, group, other, nodes, others, false)
}

proof fn ends_are_exceptions(
  encoding: Encoding,
  nodes: [Id],
  others: [Id],
  is_other: fn(Id) -> Bool,
) {
  require others.all_distinct(id => id), every id: Id { is_other(id) == others.has(id) }
  claim ends_of(encoding, nodes).count(is_other)
    == cross_sum(nodes, others, (a, b) => Int(encoding.exceptions.has(a, b)))

  if nodes.last() is some(last) {
    rest = nodes[..nodes.size - 1]
    row = row_of(encoding, last)
    ends_are_exceptions(encoding, rest, others, is_other)
    count_of_shared(row, others)
    prove ends_of(encoding, nodes) == ends_of(encoding, rest) + row
    prove row.count(is_other) == others.sum(b => Int(encoding.exceptions.has(last, b)))
  }
}
