// Summarizes 600,000 edges around five hubs, which is too many for a test that isn't optimized.

import graphsummary { Summary }

fn main() -> u8 {
  var edges = List<(Int, Int)>()
  for h in 1..=5 {
    edges.append(List.filled_by(40_000, at => (h, 1_000_000 * h + at)))
  }

  for h in 1..=5 {
    edges.append(List.filled_by(80_000, at => (h, 10_000_000 + at)))
  }

  started = Clock.monotonic()
  saving = Summary.of(edges).saving()
  Console.print("{saving}, in {Clock.monotonic() - started}")
  if saving.edges == 600_000 and saving.entries() <= 10 { 0 } else { 1 }
}
