// Checks the time and the results of calls on large groups whose members have edges of their own.

import graphsummary { Description, Saving, Search, Summary }
import random

import ./helpers/graphs { Few, all_edges, expect_saving, span }
import ./helpers/timing { regrouped_in_time, removed_in_time, saved_in_time }

const first_folder = 10_000_000
const time_per_staff_edge = 20us

// With few candidates, the limits on time are tight enough to show the growth.
const narrow_search = Search { candidates: 4 }

// Two roles of this many people, who are numbered from 0. The first role has the systems -1 to -10,
// the second has -11 to -20, and everyone has a home folder.
fn staff(size: Size) -> Summary<Int> {
  people = span(0, 2 * size - 1)
  groups: List<List<Int>> = [people[..size], people[size..], span(-10, -1), span(-20, -11)]
  Summary.restore(Description {
    groups: groups + people.map(person => [first_folder + person]),
    links: [(0, 2), (1, 3)],
    listed: people.map(person => (person, first_folder + person)),
  })
}

// Takes the first role's systems from each of these people, and gives them the second's.
fn change_role(edit summary: Summary<Int>, people: [Int]) {
  for (person, system) in all_edges(people, span(-10, -1)) {
    summary.remove_edge(person, system)
    summary.add_edge(person, system - 10)
  }
}

// Gives both roles more systems. Each has users of its own, so it stays a group by itself.
fn add_common_systems(edit graph: Description<Int>, count: Int) {
  for system in 1..=count {
    at = graph.groups.size
    graph.groups.extend([[-1000 * system], span(-1000 * system - 9, -1000 * system - 1)])
    graph.links.extend([(at, 0), (at, 1), (at, at + 1)])
  }
}

// Gives each of these people 25 stray edges, which no move saves.
fn add_files(edit summary: Summary<Int>, people: [Int]) {
  for (person, file) in all_edges(people, span(0, 24)) {
    summary.add_edge(person, 2 * first_folder + 25 * person + file)
  }
}

test "removing a role is quick if its people have home folders" {
  expect removed_in_time(staff(10_000), span(0, 9999))
    == Saving { edges: 110_000, links: 1, exceptions: 10_000 }
}

test "a removal tips a pair that the node had no edge in" {
  var summary = staff(1000)
  for person in 0..400 { summary.add_edge(person, -30) }
  for person in 799..1000 { summary.remove_node(person) }
  expect_saving(summary, Saving { edges: 20_189, links: 2, exceptions: 2199 })
  summary.remove_node(798)
  expect_saving(summary, Saving { edges: 20_178, links: 3, exceptions: 398 + 1798 })
  expect summary.describe().missing.size == 398
}

test "regrouping finishes quickly after a fifth of a role's people change role" {
  var summary = staff(10_000)
  change_role(edit summary, span(0, 1999))
  expect regrouped_in_time(summary, narrow_search).saving().entries() <= 20_002
}

test "regrouping finishes quickly after teams of four get systems of their own" {
  var summary = Summary.restore(Description { groups: [span(0, 11_999), [-1]], links: [(0, 1)] })
  for person in 0..12_000 {
    for system in 2..=4 { summary.add_edge(person, -system - 3 * (person / 4)) }
  }

  expect regrouped_in_time(summary, narrow_search).saving().entries() <= 6000
}

test "regrouping finds 100 people who changed role, though 500 others fit worse" {
  var summary = staff(20_000)
  for stray in 0..12_500 { summary.add_edge(stray / 25, 20_000 + stray) }
  change_role(edit summary, span(1000, 1099))
  expect summary.saving().entries() == 54_502
  summary.regroup()
  expect summary.saving().entries() <= 52_502
  expect summary.group_of(39_999)?.sorted() == span(1000, 1099) + span(20_000, 39_999)
}

test "people who changed to the same role move together" {
  var summary = staff(100)
  change_role(edit summary, [3, 5, 8])
  expect summary.regroup().map(move => (move.nodes, move.entries_saved)) == [([3, 5, 8], 60)]
}

test "regrouping finds someone who changed one system of 300, though all the others fit worse" {
  var graph = Description {
    groups: [span(0, 199), span(200, 399), [-1], [-2]],
    links: [(0, 2), (1, 3)],
  }

  add_common_systems(edit graph, 299)
  var summary = Summary.restore(graph)
  add_files(edit summary, span(1, 199))
  summary.remove_edge(0, -1)
  summary.add_edge(0, -2)
  summary.regroup(Search { candidates: 1 })
  expect summary.group_of(0)?.sorted() == [0] + span(200, 399)
}

// What people have besides their role's systems. Each team of 1 + `teammates` people has some lone
// folders, and a group of files. Each person also has contacts, who are drawn from everyone.
data Extras { teammates: Few, folders: Few, files: Few, contacts: Few }

// Adds the extras of the people from 0 up to `count`, and groups none of them but the files.
fn Extras.add_to(self, edit graph: Description<Int>, count: Size, seed: Int) {
  var rng = random.new(seed), next = 2 * first_folder
  for team in span(0, count - 1).chunks(1 + @teammates) {
    things = span(next, next + @folders + @files - 1)
    next += things.size
    graph.groups.append(things[..@folders].map(folder => [folder]))
    if @files > 0 { graph.groups.push(things[@folders..]) }
    graph.listed.append(all_edges(team, things))
  }

  var contacts = Set<(Int, Int)>()
  for person in 1..count {
    for _ in 0..@contacts { contacts.add((person, rng.below(person))) }
  }

  graph.listed.append(contacts.into_list())
}

fn Extras.staff(self, size: Size, seed: Int) -> Summary<Int> {
  var graph = staff(size).describe()
  @add_to(edit graph, 2 * size, seed)
  Summary.restore(graph)
}

test "removing a role is quick, whatever its people have of their own" (extras: Extras, seed: Int) {
  var rng = random.new(seed), people = span(0, 1999)
  rng.shuffle(edit people)
  expect removed_in_time(extras.staff(2000, seed), people).links == 1
}

test "one quick regrouping does as well as a move by hand, whatever people have of their own" (
  extras: Extras,
  tenths: Few,
  seed: Int,
) {
  set_time_limit(120s)
  var rng = random.new(seed), summary = extras.staff(1500, seed)
  changed = span(0, 1499).filter(_ => rng.chance(0.01 + 0.1 * F64(tenths)))
  change_role(edit summary, changed)
  var by_hand = copy summary
  _ = by_hand.try_move(changed, :group_of(1500))
  expect regrouped_in_time(summary, narrow_search).saving().entries() <= by_hand.saving().entries()
}

test "regrouping finds those who changed role, however many fit worse and however many links" (
  common_systems: u8,
  quarters: Few,
  seed: Int,
) {
  var rng = random.new(seed), graph = staff(200).describe()
  add_common_systems(edit graph, common_systems)
  var summary = Summary.restore(graph)
  changed = span(0, 199).filter(_ => rng.chance(0.05))
  change_role(edit summary, changed)
  others = span(0, 199).filter(person => not changed.has(person))
  add_files(edit summary, others.first_items(50 * quarters))
  summary.regroup(Search { candidates: 1 + rng.below(4), seed })
  expect summary.group_of(399)?.sorted() == changed + span(200, 399)
}

// Everyone has the system -1, and one more for their department. Nobody is grouped yet.
fn departments(count: Int, people: Size, extras: Extras, seed: Int) -> Summary<Int> {
  var graph = Description<Int> { groups: [] }
  for person in 0..people {
    graph.listed.extend([(person, -1), (person, -2 - person % count)])
  }

  extras.add_to(edit graph, people, seed)
  Summary.of(graph.listed.sorted_by(edge => edge.0), Search { rounds: 0, candidates: 0 })
}

test "a search is quick on two departments that share a system, and have home folders" {
  folders = Extras { teammates: 0, folders: 1, files: 0, contacts: 0 }
  search = Search { rounds: each(0, 1, 20) }

  // Each round is another pass over the graph.
  per_edge = time_per_staff_edge + 1us * search.rounds
  expect saved_in_time(departments(2, 8000, folders, 0), search, per_edge) >= 24_000 - 12_002
}

test "a search is quick on any departments, whatever their people have of their own" (
  count: Few,
  extras: Extras,
  rounds: Few,
  seed: Int,
) {
  set_time_limit(120s)
  unsearched = departments(2 + count, 3000, extras, seed)
  expect saved_in_time(unsearched, Search { rounds, candidates: 4, seed }, time_per_staff_edge) > 0
}
