// Regroups and empties large groups whose members have edges of their own.

import graphsummary { Saving, Summary }

// Two roles of 200,000 people, who each have their role's ten systems and a home folder.
fn staff() -> Summary<Int> {
  var edges = List<(Int, Int)>()
  for person in 0..400_000 {
    for system in 1..=10 { edges.push((person, -system - 10 * (person / 200_000))) }
    edges.push((person, 10_000_000 + person))
  }

  Summary.of(edges)
}

// Regroups, and returns the nodes that moved.
fn regroup(edit summary: Summary<Int>) -> ignorable List<Int> {
  (worn, started) = (summary.saving().entries(), Clock.monotonic())
  moves = summary.regroup()
  Console.print(
    "{worn} entries became {summary.saving().entries()}, in {Clock.monotonic() - started}"
  )
  moves.flat_map(move => move.nodes)
}

fn moves_those_who_changed_role(take summary: Summary<Int>) -> Bool {
  for person in 0..40_000 {
    for system in 1..=10 {
      summary.remove_edge(person, -system)
      summary.add_edge(person, -system - 10)
    }
  }

  summary.saving().entries() == 1_200_002
    and regroup(edit summary).all(node => 0 <= node < 40_000)
    and summary.saving().entries() <= 400_002
}

fn splits_off_teams() -> Bool {
  var summary = Summary.of(List.filled_by(160_000, person => (person, -1)))
  for person in 0..160_000 {
    for system in 2..=4 { summary.add_edge(person, -system - 3 * (person / 4)) }
  }

  regroup(edit summary)
  summary.saving().entries() <= 80_000
}

fn removes_a_role(take summary: Summary<Int>) -> Bool {
  started = Clock.monotonic()
  for person in 0..200_000 { summary.remove_node(person) }
  Console.print("removals left {summary.saving()}, in {Clock.monotonic() - started}")
  summary.saving() == Saving { edges: 2_200_000, links: 1, exceptions: 200_000 }
}

fn main() -> u8 {
  roles = staff()
  if moves_those_who_changed_role(roles) and removes_a_role(roles) and splits_off_teams() {
    0
  } else {
    1
  }
}
