// Checks that a search or a regrouping does work in proportion to its graph. In a test, a limit on
// CPU time counts calls and loop passes, so it doesn't depend on the machine.

import graphsummary { Description, Search, Summary }
import random

import ./helpers/graphs { Few, span }
import ./helpers/timing { in_time, regrouped_in_time, saved_in_time, short_search, time_per_entry }

// Adds a group of new nodes, and returns its position.
fn add_group(edit graph: Description<Int>, size: Size) -> Int {
  first = (graph.groups.last()?.last() else 0) + 1
  graph.groups.push(List.filled_by(size, at => first + at))
  graph.groups.size - 1
}

// A graph in which many members are each joined to the same few hubs.
data Crowd {
  members: Size,
  hubs: Size,

  // The number of nodes in each member. Those of one node may be twins, which are grouped first.
  member_size: Size = 1,

  // The number of leaves that hang from each member but the first.
  leaves: Size = 0,

  // Which members are also joined to one further node. The pattern repeats.
  pattern: List<Bool> = [false],
}

// Returns the graph with its leaves in groups, and its members still apart.
fn Crowd.summary(self) -> Summary<Int> {
  var graph = Description<Int> { groups: [] }
  further = add_group(edit graph, 1)
  hubs = List.filled_by(@hubs, _ => add_group(edit graph, 1))

  // Each hub has enough leaves of its own that it doesn't merge with another.
  for hub in hubs {
    graph.links.push((hub, add_group(edit graph, @members / 2 + 2)))
  }

  for at in 0..@members {
    member = add_group(edit graph, @member_size)
    for hub in hubs { graph.links.push((member, hub)) }
    if @pattern[at % @pattern.size] { graph.links.push((member, further)) }
    if at > 0 and @leaves > 0 { graph.links.push((member, add_group(edit graph, @leaves))) }
  }

  Summary.restore(graph)
}

// A row of pairs of groups beside one hub. Merging a pair only saves an entry once the next pair
// has been merged.
fn dominoes(pairs: Size) -> Summary<Int> {
  var graph = Description<Int> { groups: [] }
  hub = add_group(edit graph, 1)
  var previous = add_group(edit graph, 4)
  for _ in 0..pairs {
    left = add_group(edit graph, 2)
    right = add_group(edit graph, 2)
    graph.links.extend([(left, previous), (left, hub), (right, hub)])
    for _ in 0..3 {
      shared = add_group(edit graph, 1)
      graph.links.extend([(shared, left), (shared, right), (shared, add_group(edit graph, 3))])
    }

    previous = left
  }

  Summary.restore(graph)
}

test "nodes that would all join one group, but not each other, join it quickly" {
  crowd = Crowd { members: 1000, hubs: 2, leaves: 2 }
  expect saved_in_time(crowd.summary(), short_search) == 999
}

test "a search is quick even if each merge only leads to one more" {
  expect saved_in_time(dominoes(4000), short_search) > 0
}

test "a search is quick on any crowd around a few hubs" (hubs: Few, leaves: Few, seed: Int) {
  crowd = Crowd { members: 600, hubs: hubs + 1, leaves }
  saved = saved_in_time(crowd.summary(), Search { ..short_search, seed })

  // A member saves an entry by joining the first one, unless it has more leaves than hubs.
  expect saved > 0 or leaves > crowd.hubs
}

test "a search is quick if half of a growing group have one more neighbor" {
  crowd = Crowd {
    members: 6000,
    hubs: 12,
    member_size: each(1, 2),
    pattern: [true, true, false, false],
  }

  // One group for all the members saves this much. It lists each edge to the further node.
  expect saved_in_time(crowd.summary(), Search {}) >= 5999 * 12 - 3000 * (crowd.member_size - 1)
}

test "a search is quick however a neighbor is spread over half of a crowd" (run: Few, seed: Int) {
  var rng = random.new(seed), pattern = List.filled_by(2 * run + 6, at => at % 2 == 0)
  rng.shuffle(edit pattern)
  crowd = Crowd { members: 6000, hubs: 12, member_size: 1 + rng.below(2), pattern }
  expect saved_in_time(crowd.summary(), Search { ..short_search, rounds: 1, seed }) > 0
}

test "a search is quick if twins wait while a crowd merges around them" {
  // The hubs are twins, and so are the two leaves of each member.
  var edges = List<(Int, Int)>()
  for member in 1..=2000 {
    for hub in 1..=12 { edges.push((member, -hub)) }
    for leaf in [10_000 + member, 20_000 + member] { edges.push((member, leaf)) }
  }

  unsearched = Summary.of(edges, Search { rounds: 0, candidates: 0 })
  expect saved_in_time(unsearched, Search { rounds: 3, candidates: 0 }) >= edges.size - 4000
}

test "regrouping is quick if no two of a group are twins, and it has many links" {
  // Each hub has leaves that keep it apart from the others, and lacks an edge to one member.
  var graph = Description<Int> { groups: [] }
  crowd = add_group(edit graph, 2000)
  for member in 1..=2000 {
    hub = add_group(edit graph, 1)
    graph.links.extend([(hub, crowd), (hub, add_group(edit graph, 3))])
    graph.missing.push((member, graph.groups[hub][0]))
  }

  // The worst misfit is still found. It has lost every edge.
  var summary = Summary.restore(graph)
  for hub in summary.neighbors(1000) else [] { summary.remove_edge(1000, hub) }
  expect regrouped_in_time(summary).group_of(1000) == [1000]
}

test "regrouping is quick if each of a group has a stray edge to a node of its own" {
  var graph = Description<Int> { groups: [] }
  graph.links.push((add_group(edit graph, 20_000), add_group(edit graph, 4)))
  for member in 1..=20_000 {
    stray = add_group(edit graph, 1)
    graph.listed.push((member, graph.groups[stray][0]))
  }

  expect regrouped_in_time(Summary.restore(graph)).saving().entries() == 20_001
}

test "regrouping is quick if half of a growing group have one more neighbor" {
  crowd = Crowd { members: 2000, hubs: 3, pattern: [true, true, false, false] }

  // Each hub is linked to its leaves and to both halves, and one half to the further node.
  expect regrouped_in_time(crowd.summary()).saving().entries() <= 10
}

test "removing a node takes no pass over its group or the graph" {
  var graph = Description<Int> { groups: [] }
  graph.links.push((add_group(edit graph, 20_000), add_group(edit graph, 20_000)))
  before = Summary.restore(graph)
  nodes = each(span(1, 19_999), span(2, 20_000).reversed())
  after = in_time(time_per_entry * 20_000, before, summary => {
    for node in nodes { summary.remove_node(node) }
    summary.saving()
  })

  expect after.edges == 20_000 and after.entries() == 1
}

test "adding a node like another takes no pass over its neighbors, its group or the graph" {
  var graph = Description<Int> { groups: [] }
  graph.links.push((add_group(edit graph, 10_000), add_group(edit graph, 10_000)))

  // Each member has a stray edge to a node of its own, and only the model's should cost anything.
  for member in 1..=10_000 {
    stray = add_group(edit graph, 1)
    graph.listed.push((member, graph.groups[stray][0]))
  }

  before = Summary.restore(graph)
  after = in_time(time_per_entry * 10_000, before, summary => {
    for model in 1..=10_000 { _ = summary.add_node_like(-model, model) }
    summary.saving()
  })

  expect after.edges == 20_000 * 10_001 and after.entries() == 20_001
}
