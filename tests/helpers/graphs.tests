// Small graphs and summaries for tests to examine, and the pieces that they're built from.

import graphsummary { Saving, Search, Summary }
import random

// A small count, for a test to draw.
pub type Few = Int where 0 <= it <= 4

// The numbers from `first` to `last`, including both.
pub fn span(first: Int, last: Int) -> List<Int> {
  List.filled_by(last - first + 1, at => first + at)
}

// An edge from each node on the left to each on the right.
pub fn all_edges<Node: Copy + Owned>(left: [Node], right: [Node]) -> List<(Node, Node)> {
  left.flat_map(a => right.map(b => (a, b)))
}

// An edge between every two of the nodes, with the lower one first.
pub fn clique(nodes: [Int]) -> List<(Int, Int)> {
  all_edges(nodes, nodes).filter(((a, b)) => a < b)
}

// Replaces all of a node's edges.
pub fn rewire(edit summary: Summary<Int>, node: Int, neighbors: [Int]) {
  for other in summary.neighbors(node) else [] { summary.remove_edge(node, other) }
  for other in neighbors { summary.add_edge(node, other) }
}

// Expects these totals, and that saving and restoring the summary changes nothing.
pub fn expect_saving(summary: Summary<Int>, saving: Saving) {
  restored = Summary.restore(summary.describe())
  expect summary.saving() == saving and restored.saving() == saving
  expect restored.describe() == summary.describe()
}

// Two teams with three systems each. Node 3 is still in the first, but has the second's systems.
pub fn changed_team() -> Summary<Int> {
  edges = all_edges(span(1, 3), span(11, 13)) + all_edges(span(4, 6), span(14, 16))
  var summary = Summary.of(edges)
  rewire(edit summary, 3, span(14, 16))
  summary
}

// One team of ten, of whom 0 to 3 have been given one more system.
pub fn team_with_extra_system() -> Summary<Int> {
  var summary = Summary.of(all_edges(span(0, 9), span(100, 103)))
  for node in 0..=3 { summary.add_edge(node, 200) }
  summary
}

// Summarizes a few dense blocks, and then edits them at random, with an occasional search,
// regrouping, removal or node that's added like another.
pub fn edited_summary(seed: Int, edits: u8) -> Summary<Int> {
  var rng = random.new(seed), edges = List<(Int, Int)>()
  for a in 0..16 {
    for b in 0..a {
      if (a + b) % 3 == 0 and rng.chance(0.9) { edges.push((a, b)) }
    }
  }

  var summary = Summary.of(edges, Search { seed })
  for _ in 0..edits {
    (a, b) = (rng.below(18), rng.below(18))
    if a != b and not summary.remove_edge(a, b) { summary.add_edge(a, b) }
    if rng.chance(0.02) { summary.merge_similar() }
    if rng.chance(0.01) { summary.regroup() }
    if rng.chance(0.02) { summary.remove_node(a) }
    if rng.chance(0.2) { _ = summary.add_node_like(rng.below(18), b) }
  }

  summary
}
