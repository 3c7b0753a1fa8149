// Checks that regrouping finds the people who changed role, in large groups where others fit worse.

import graphsummary { Description, Search, Summary }
import random

import ./helpers/graphs { Few, all_edges, span }
import ./helpers/staff { change_role, first_folder, staff }

// Gives both roles more systems. Each has users of its own, so it stays a group by itself.
fn add_common_systems(edit graph: Description<Int>, count: Int) {
  for system in 1..=count {
    at = graph.groups.size
    graph.groups.extend([[-1000 * system], span(-1000 * system - 9, -1000 * system - 1)])
    graph.links.extend([(at, 0), (at, 1), (at, at + 1)])
  }
}

// Gives each of these people 25 stray edges, which no move saves.
fn add_files(edit summary: Summary<Int>, people: [Int]) {
  for (person, file) in all_edges(people, span(0, 24)) {
    summary.add_edge(person, 2 * first_folder + 25 * person + file)
  }
}

test "regrouping finds 100 people who changed role, though 500 others fit worse" {
  var summary = staff(20_000)
  for stray in 0..12_500 { summary.add_edge(stray / 25, 20_000 + stray) }
  change_role(edit summary, span(1000, 1099))
  expect summary.saving().entries() == 54_502
  summary.regroup()
  expect summary.saving().entries() <= 52_502
  expect summary.group_of(39_999)?.sorted() == span(1000, 1099) + span(20_000, 39_999)
}

test "people who changed to the same role move together" {
  var summary = staff(100)
  change_role(edit summary, [3, 5, 8])
  expect summary.regroup().map(move => (move.nodes, move.entries_saved)) == [([3, 5, 8], 60)]
}

test "regrouping finds someone who changed one system of 300, though all the others fit worse" {
  var graph = Description {
    groups: [span(0, 199), span(200, 399), [-1], [-2]],
    links: [(0, 2), (1, 3)],
  }

  add_common_systems(edit graph, 299)
  var summary = Summary.restore(graph)
  add_files(edit summary, span(1, 199))
  summary.remove_edge(0, -1)
  summary.add_edge(0, -2)
  summary.regroup(Search { candidates: 1 })
  expect summary.group_of(0)?.sorted() == [0] + span(200, 399)
}

test "regrouping finds those who changed role, however many fit worse and however many links" (
  common_systems: u8,
  quarters: Few,
  seed: Int,
) {
  var rng = random.new(seed), graph = staff(200).describe()
  add_common_systems(edit graph, common_systems)
  var summary = Summary.restore(graph)
  changed = span(0, 199).filter(_ => rng.chance(0.05))
  change_role(edit summary, changed)
  others = span(0, 199).filter(person => not changed.has(person))
  add_files(edit summary, others.first_items(50 * quarters))
  summary.regroup(Search { candidates: 1 + rng.below(4), seed })
  expect summary.group_of(399)?.sorted() == changed + span(200, 399)
}
