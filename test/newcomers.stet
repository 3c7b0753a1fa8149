// Adds 10,000 nodes that each have 100,000 neighbors, which is too many edges to add one by one.

import graphsummary { Description, Saving, Summary }

const size = 100_000

fn main() -> u8 {
  started = Clock.monotonic()
  groups = List.filled_by(2, group => List.filled_by(size, at => group * size + at))
  var summary = Summary.restore(Description { groups, links: [(0, 1)] })
  for node in 200_000..=209_999 {
    if not summary.add_node_like(node, 0) { return 1 }
  }

  Console.print("{summary.saving()}, in {Clock.monotonic() - started}")
  if summary.saving() == Saving { edges: 11_000_000_000, links: 1, exceptions: 0 } { 0 } else { 1 }
}
