// Rules about more than one call, stated through what a caller can import.

import ./graphsummary { Summary }

// Saving a summary and loading it again is never refused, and loses no node, group or edge.
pub fn saved_and_loaded(summary: Summary<Int>) -> Summary<Int> {
  claim succeeds and result.has_same_edges(summary) and result.keeps_groups_of(summary)
  claim succeeds and every node: Int { result.has_node(node) == summary.has_node(node) }

  Summary.restore(summary.describe())
}

// No node is in two groups, and all the members of a group agree on who's in it.
pub proof fn groups_never_overlap(summary: Summary<Int>, a: Int, b: Int, shared: Int) {
  claim if summary.group_of(a) is some(first)
      and summary.group_of(b) is some(second)
      and first.has(shared)
      and second.has(shared) {
    every node: Int { first.has(node) == second.has(node) }
  }
}

// An edge has no direction, and joins two different nodes that the graph has.
pub proof fn an_edge_joins_two_nodes(summary: Summary<Int>, a: Int, b: Int) {
  claim summary.has_edge(a, b) == summary.has_edge(b, a)
  claim if summary.has_edge(a, b) { a != b and summary.has_node(a) and summary.has_node(b) }
}
