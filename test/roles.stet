// Regroups a company whose people have changed role, left and joined, with and without noise.

import graphsummary { Summary }
import random { Rng }

// A role has 40 systems, of which each may be left out.
fn systems(role: Int, noise: F64, edit rng: Rng) -> List<Int> {
  all = [0, 1, 3, 7].flat_map(step => List.filled_by(10, at => 1_000_000 + 10 * (role + step) + at))
  all.filter(_ => not rng.chance(noise))
}

fn worn_company(noise: F64, seed: Int) -> Summary<Int> {
  var rng = random.new(seed), edges = List<(Int, Int)>()
  for person in 0..5000 {
    for system in systems(person % 50, noise, edit rng) { edges.push((person, system)) }
  }

  var summary = Summary.of(edges)
  for person in 0..250 {
    for system in summary.neighbors(person) else [] { summary.remove_edge(person, system) }
    for system in systems((person + 25) % 50, noise, edit rng) { summary.add_edge(person, system) }
  }

  for person in 250..500 { summary.remove_node(person) }
  for person in 5000..5250 {
    for system in systems(person % 50, noise, edit rng) { summary.add_edge(person, system) }
  }

  summary
}

fn moves_only_those_who_changed() -> Bool {
  var summary = worn_company(0.0, 0)
  worn = summary.saving()
  moves = summary.regroup()
  Console.print(
    "{worn.entries()} entries became {summary.saving().entries()}, by {moves.size} moves"
  )
  (worn.edges, worn.entries()) == (200_000, 21_200)
    and summary.saving().entries() <= 200
    and moves.all(move => move.nodes.all(node => node < 250 or 5000 <= node < 5250))
}

fn matches_a_new_summary(seed: Int) -> Bool {
  var summary = worn_company(0.05, seed)
  edges = summary.expand().sorted()
  (worn, fresh) = (summary.saving().entries(), Summary.of(edges).saving().entries())
  summary.regroup()
  Console.print("{worn} entries became {summary.saving().entries()}, and a new summary has {fresh}")
  100 * summary.saving().entries() <= 101 * fresh and summary.expand().sorted() == edges
}

fn main() -> u8 {
  if moves_only_those_who_changed() and [1, 2, 3].all(seed => matches_a_new_summary(seed)) {
    0
  } else {
    1
  }
}
