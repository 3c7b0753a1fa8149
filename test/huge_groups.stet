// Regroups and removes nodes among 20,000,000,000 edges, which is too many to expand.

import graphsummary { Description, Saving, Summary }

const size = 100_000

fn main() -> u8 {
  started = Clock.monotonic()
  groups = List.filled_by(4, group => List.filled_by(size, at => group * size + at))
  var summary = Summary.restore(Description { groups, links: [(0, 2), (1, 3)] })
  for other in groups[2] { summary.remove_edge(0, other) }
  for other in groups[3] { summary.add_edge(0, other) }

  var savings = List<Saving>()
  savings.push(summary.saving())
  summary.regroup()
  savings.push(summary.saving())
  for node in 1..=10_000 { summary.remove_node(node) }
  savings.push(summary.saving())

  totals = savings.map(saving => (saving.edges, saving.entries()))
  Console.print("{totals}, in {Clock.monotonic() - started}")
  if totals == [(20_000_000_000, 200_002), (20_000_000_000, 2), (19_000_000_000, 2)] {
    0
  } else {
    1
  }
}
