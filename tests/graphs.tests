// Summaries for the other tests to examine.

import graphsummary { Search, Summary }
import random

// Summarizes a few dense blocks, and then edits them at random, with an occasional search.
pub fn edited_summary(seed: Int, edits: u8) -> Summary<Int> {
  var rng = random.new(seed), edges = List<(Int, Int)>()
  for a in 0..16 {
    for b in 0..a {
      if (a + b) % 3 == 0 and rng.chance(0.9) { edges.push((a, b)) }
    }
  }

  var summary = Summary.of(edges, Search { seed })
  for _ in 0..edits {
    (a, b) = (rng.below(18), rng.below(18))
    if a != b and not summary.remove_edge(a, b) { summary.add_edge(a, b) }
    if rng.chance(0.02) { summary.merge_similar() }
  }

  summary
}
