// Checks that a search does work in proportion to the edges.

import graphsummary { Description, Search, Summary }
import random

import ./helpers/crowds { Crowd, add_group }
import ./helpers/graphs { Few }
import ./helpers/staff { Extras }
import ./helpers/timing { saved_in_time, short_search }

const time_per_staff_edge = 20us

// A row of pairs of groups beside one hub. Merging a pair only saves an entry once the next pair
// has been merged.
fn dominoes(pairs: Size) -> Summary<Int> {
  var graph = Description<Int> { groups: [] }
  hub = add_group(edit graph, 1)
  var previous = add_group(edit graph, 4)
  for _ in 0..pairs {
    left = add_group(edit graph, 2)
    right = add_group(edit graph, 2)
    graph.links.extend([(left, previous), (left, hub), (right, hub)])
    for _ in 0..3 {
      shared = add_group(edit graph, 1)
      graph.links.extend([(shared, left), (shared, right), (shared, add_group(edit graph, 3))])
    }

    previous = left
  }

  Summary.restore(graph)
}

test "nodes that would all join one group, but not each other, join it quickly" {
  crowd = Crowd { members: 1000, hubs: 2, leaves: 2 }
  expect saved_in_time(crowd.summary(), short_search) == 999
}

test "a search is quick even if each merge only leads to one more" {
  expect saved_in_time(dominoes(4000), short_search) > 0
}

test "a search is quick on any crowd around a few hubs" (hubs: Few, leaves: Few, seed: Int) {
  crowd = Crowd { members: 600, hubs: hubs + 1, leaves }
  saved = saved_in_time(crowd.summary(), Search { ..short_search, seed })

  // A member saves an entry by joining the first one, unless it has more leaves than hubs.
  expect saved > 0 or leaves > crowd.hubs
}

test "a search is quick if half of a growing group have one more neighbor" {
  crowd = Crowd {
    members: 6000,
    hubs: 12,
    member_size: each(1, 2),
    pattern: [true, true, false, false],
  }

  // One group for all the members saves this much. It lists each edge to the further node.
  expect saved_in_time(crowd.summary(), Search {}) >= 5999 * 12 - 3000 * (crowd.member_size - 1)
}

test "a search is quick however a neighbor is spread over half of a crowd" (run: Few, seed: Int) {
  var rng = random.new(seed), pattern = List.filled_by(2 * run + 6, at => at % 2 == 0)
  rng.shuffle(edit pattern)
  crowd = Crowd { members: 6000, hubs: 12, member_size: 1 + rng.below(2), pattern }
  expect saved_in_time(crowd.summary(), Search { ..short_search, rounds: 1, seed }) > 0
}

test "a search is quick if twins wait while a crowd merges around them" {
  // The hubs are twins, and so are the two leaves of each member.
  var edges = List<(Int, Int)>()
  for member in 1..=2000 {
    for hub in 1..=12 { edges.push((member, -hub)) }
    for leaf in [10_000 + member, 20_000 + member] { edges.push((member, leaf)) }
  }

  unsearched = Summary.of(edges, Search { rounds: 0, candidates: 0 })
  expect saved_in_time(unsearched, Search { rounds: 3, candidates: 0 }) >= edges.size - 4000
}

// Everyone has the system -1, and one more for their department. Nobody is grouped yet.
fn departments(count: Int, people: Size, extras: Extras, seed: Int) -> Summary<Int> {
  var graph = Description<Int> { groups: [] }
  for person in 0..people {
    graph.listed.extend([(person, -1), (person, -2 - person % count)])
  }

  extras.add_to(edit graph, people, seed)
  Summary.of(graph.listed.sorted_by(edge => edge.0), Search { rounds: 0, candidates: 0 })
}

test "a search is quick on two departments that share a system, and have home folders" {
  folders = Extras { teammates: 0, folders: 1, files: 0, contacts: 0 }
  search = Search { rounds: each(0, 1, 20) }

  // Each round is another pass over the graph.
  per_edge = time_per_staff_edge + 1us * search.rounds
  expect saved_in_time(departments(2, 8000, folders, 0), search, per_edge) >= 24_000 - 12_002
}

test "a search is quick on any departments, whatever their people have of their own" (
  count: Few,
  extras: Extras,
  rounds: Few,
  seed: Int,
) {
  set_time_limit(120s)
  unsearched = departments(2 + count, 3000, extras, seed)
  expect saved_in_time(unsearched, Search { rounds, candidates: 4, seed }, time_per_staff_edge) > 0
}
