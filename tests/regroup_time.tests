// Checks that a regrouping does work in proportion to the nodes and entries.

import graphsummary { Description, Search, Summary }
import random

import ./helpers/crowds { Crowd, add_group }
import ./helpers/graphs { Few, span }
import ./helpers/staff { Extras, change_role, staff }
import ./helpers/timing { regrouped_in_time }

// With few candidates, the limits on time are tight enough to show the growth.
const narrow_search = Search { candidates: 4 }

test "regrouping is quick if no two of a group are twins, and it has many links" {
  // Each hub has leaves that keep it apart from the others, and lacks an edge to one member.
  var graph = Description<Int> { groups: [] }
  crowd = add_group(edit graph, 2000)
  for member in 1..=2000 {
    hub = add_group(edit graph, 1)
    graph.links.extend([(hub, crowd), (hub, add_group(edit graph, 3))])
    graph.missing.push((member, graph.groups[hub][0]))
  }

  // The worst misfit is still found. It has lost every edge.
  var summary = Summary.restore(graph)
  for hub in summary.neighbors(1000) else [] { summary.remove_edge(1000, hub) }
  expect regrouped_in_time(summary).group_of(1000) == [1000]
}

test "regrouping is quick if each of a group has a stray edge to a node of its own" {
  var graph = Description<Int> { groups: [] }
  graph.links.push((add_group(edit graph, 20_000), add_group(edit graph, 4)))
  for member in 1..=20_000 {
    stray = add_group(edit graph, 1)
    graph.listed.push((member, graph.groups[stray][0]))
  }

  expect regrouped_in_time(Summary.restore(graph)).saving().entries() == 20_001
}

test "regrouping is quick if half of a growing group have one more neighbor" {
  crowd = Crowd { members: 2000, hubs: 3, pattern: [true, true, false, false] }

  // Each hub is linked to its leaves and to both halves, and one half to the further node.
  expect regrouped_in_time(crowd.summary()).saving().entries() <= 10
}

test "regrouping finishes quickly after a fifth of a role's people change role" {
  var summary = staff(10_000)
  change_role(edit summary, span(0, 1999))
  expect regrouped_in_time(summary, narrow_search).saving().entries() <= 20_002
}

test "regrouping finishes quickly after teams of four get systems of their own" {
  var summary = Summary.restore(Description { groups: [span(0, 11_999), [-1]], links: [(0, 1)] })
  for person in 0..12_000 {
    for system in 2..=4 { summary.add_edge(person, -system - 3 * (person / 4)) }
  }

  expect regrouped_in_time(summary, narrow_search).saving().entries() <= 6000
}

test "one quick regrouping does as well as a move by hand, whatever people have of their own" (
  extras: Extras,
  tenths: Few,
  seed: Int,
) {
  set_time_limit(120s)
  var rng = random.new(seed), summary = extras.staff(1500, seed)
  changed = span(0, 1499).filter(_ => rng.chance(0.01 + 0.1 * F64(tenths)))
  change_role(edit summary, changed)
  var by_hand = copy summary
  _ = by_hand.try_move(changed, :group_of(1500))
  expect regrouped_in_time(summary, narrow_search).saving().entries() <= by_hand.saving().entries()
}
