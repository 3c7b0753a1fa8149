// Summarizes two large departments that share a system, and whose people have edges of their own.

import graphsummary { Saving, Search, Summary }
import random

// Everyone has one shared system, one for their department, and five contacts or a home folder.
pub fn departments(people: Int, has_contacts: Bool) -> List<(Int, Int)> {
  var rng = random.new(1), edges = List<(Int, Int)>()
  for person in 0..people {
    edges.extend([(person, -1), (person, -2 - person % 2)])
    if has_contacts {
      for _ in 0..5 {
        edges.push((person, (person + 1 + rng.below(people - 1)) % people))
      }
    } else {
      edges.push((person, 10_000_000 + person))
    }
  }

  edges
}

pub fn summarized(edges: [(Int, Int)], search: Search) -> Saving {
  started = Clock.monotonic()
  saving = Summary.of(edges, search).saving()
  Console.print("{saving}, with rounds: {search.rounds}, in {Clock.monotonic() - started}")
  saving
}

fn main() -> u8 {
  folders = departments(80_000, false)
  with_folders = [20, 1, 0].map(rounds => summarized(folders, Search { rounds }).entries())
  with_contacts = summarized(departments(40_000, true), Search {}).fraction()
  if with_folders.all(entries => entries <= 120_002) and with_contacts >= 0.215 { 0 } else { 1 }
}
