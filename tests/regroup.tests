import graphsummary { Description, Destination, Move, Saving, Search, Summary }
import json
import random

import ./helpers/graphs {
  all_edges, changed_team, clique, edited_summary, rewire, span, team_with_extra_system,
}

// Regroups, and expects the moves to be just what happened: each is accepted when it's made by
// hand, saves what it says and takes only its nodes, to where it says.
fn regroup_and_replay(edit summary: Summary<Int>, search: Search = Search {}) -> List<Move<Int>> {
  var by_hand = copy summary, labels = Map<Int, Int>()
  for at, members in summary.describe().groups {
    for node in members { labels[node] = at }
  }

  moves = summary.regroup(search)
  expect summary.nodes() == by_hand.nodes() and summary.saving().edges == by_hand.saving().edges
  for at, move in moves {
    entries = by_hand.saving().entries()
    expect by_hand.try_move(move.nodes, move.destination)
    expect entries - by_hand.saving().entries() == move.entries_saved > 0
    label = if move.destination is :group_of(other) { labels[other] } else { -1 - at }
    for node in move.nodes { labels[node] = label }
  }

  expect by_hand.describe() == summary.describe()
  expect summary.describe().groups == summary.nodes().group_by(node => labels[node]).values()
  moves
}

test "twins leave together where none would alone" {
  var summary = team_with_extra_system()
  expect regroup_and_replay(edit summary)
    == [Move { nodes: span(0, 3), destination: :new_group, entries_saved: 2 }]
  expect summary.saving().entries() == 3
  expect regroup_and_replay(edit summary).is_empty()
}

test "a node that changed cliques is moved, which no merge could do" {
  var summary = Summary.of(clique(span(0, 5)) + clique(span(6, 11)))
  rewire(edit summary, 5, span(6, 11))
  expect summary.saving().entries() == 13
  summary.merge_similar()
  expect summary.saving().entries() == 13

  moves = regroup_and_replay(edit summary)
  expect moves.map(move => (move.nodes, move.entries_saved)) == [([5], 11)]
  expect summary.group_of(5)?.sorted() == span(5, 11)
}

test "a merge names the smaller group" {
  groups: List<List<Int>> = [[1, 2, 3], [4], [5, 6]]
  var summary = Summary.restore(Description { groups, links: [(0, 2), (1, 2)] })
  expect regroup_and_replay(edit summary).map(move => move.nodes) == [[4]]
}

// Two teams share the systems 21 to 23, and one has 31 too and the other 32. Node 3 is still in a
// third team, but has these systems in place of that team's.
fn office(first: [Int], second: [Int], systems: [Int]) -> Summary<Int> {
  var summary = Summary.restore(Description {
    groups: [span(1, 3), first, second, span(11, 13), span(21, 23), [31], [32]],
    links: [(0, 3), (1, 4), (1, 5), (2, 4), (2, 6)],
  })

  rewire(edit summary, 3, systems)
  summary
}

// The entries that moving node 3 by hand would save.
fn saved_by_moving_3(take summary: Summary<Int>, destination: Destination<Int>) -> Int {
  entries = summary.saving().entries()
  expect summary.try_move([3], destination)
  entries - summary.saving().entries()
}

test "of two groups that save as much, a node moves to the larger" {
  (first, second, larger) = each((span(4, 6), span(7, 8), 4), (span(4, 5), span(6, 8), 6))
  var summary = office(first, second, [21, 22, 23, 31, 32])
  expect summary.saving().entries() == 13
  for host in [4, 8] { expect saved_by_moving_3(summary, :group_of(host)) == 7 }
  expect regroup_and_replay(edit summary)
    == [Move { nodes: [3], destination: :group_of(larger), entries_saved: 7 }]
}

test "a node moves to a new group if that saves as much as joining one" {
  var summary = office(span(4, 6), span(7, 8), span(21, 23))
  expect summary.saving().entries() == 11
  for host in [4, 8] { expect saved_by_moving_3(summary, :group_of(host)) == 5 }
  expect regroup_and_replay(edit summary)
    == [Move { nodes: [3], destination: :new_group, entries_saved: 5 }]
}

// A new summary of two roles of 100 people, who each have their role's systems and a home folder.
fn summarized_staff() -> Summary<Int> {
  edges = span(0, 199).flat_map(person => {
    systems = if person < 100 { span(-10, -1) } else { span(-20, -11) }
    all_edges([person], systems.reversed() + [10_000_000 + person])
  })

  summary = Summary.of(edges)
  expect summary.saving().entries() == 202
  summary
}

test "someone who has most of another role joins it, with one round and no candidates" {
  var summary = summarized_staff()
  for system in 2..=10 { summary.remove_edge(3, -system) }
  for system in 12..=20 { summary.add_edge(3, -system) }
  expect summary.saving().entries() == 220
  expect regroup_and_replay(edit summary, Search { rounds: 1, candidates: 0 })
    == [Move { nodes: [3], destination: :group_of(100), entries_saved: 16 }]
  expect summary.explain(3)?.missing == [-11]
  expect summary.explain(3)?.listed.sorted() == [-1, 10_000_003]
}

test "people who swap roles make one move each way" {
  var summary = summarized_staff()
  for person in [3, 5, 100, 101, 102] {
    systems = if person < 100 { span(-20, -11) } else { span(-10, -1) }
    rewire(edit summary, person, systems + [10_000_000 + person])
  }

  expect summary.saving().entries() == 302
  expect regroup_and_replay(edit summary).map(move => (move.nodes, move.entries_saved)).sorted()
    == [([3, 5], 40), ([100, 101, 102], 60)]
}

test "a summary that's been through JSON makes the same move as the original" {
  var summary = Summary.of(
    all_edges<Text>(["ann", "bo", "cy"], ["git", "logs"])
      + all_edges<Text>(["di", "ed"], ["ledger", "payroll"])
  )
  for system in ["git", "logs"] { summary.remove_edge("cy", system) }
  for system in ["ledger", "payroll"] { summary.add_edge("cy", system) }
  expect summary.saving() == Saving { edges: 10, links: 2, exceptions: 4 }

  saved = json.encode(summary.describe())
  var restored = Summary.restore(json.decode_strict<Description<Text>>(saved))
  moves = summary.regroup()
  expect moves == [Move<Text> { nodes: ["cy"], destination: :group_of("di"), entries_saved: 4 }]
  expect restored.regroup() == moves
}

test "with no rounds and no candidates, or no nodes, there are no moves" {
  var summary = changed_team(), empty = Summary<Int>.new()
  expect regroup_and_replay(edit summary, Search { rounds: 0, candidates: 0 }).is_empty()
  expect empty.regroup().is_empty()
}

type LowSetting = Int where 0 <= it <= 3

test "any settings keep the edges, and give the same moves again, also after a restore" (
  seed: Int,
  edits: u8,
  rounds: LowSetting,
  candidates: LowSetting,
) {
  before = edited_summary(seed, edits)
  search = Search { rounds, candidates, seed }
  var summary = copy before, again = copy before, restored = Summary.restore(before.describe())
  moves = regroup_and_replay(edit summary, search)
  expect summary.expand().sorted() == before.expand().sorted()
  expect again.regroup(search) == moves and restored.regroup(search) == moves
}

// Nodes in a few groups. Their edges follow a few roles, which the groups only partly match.
fn worn_summary(seed: Int) -> Summary<Int> {
  var rng = random.new(seed)
  nodes = span(0, 3 + rng.below(10))
  (role_count, group_count) = (1 + rng.below(5), 1 + rng.below(5))
  roles = nodes.map(_ => rng.below(role_count))
  groups =
    nodes.group_by(node => if rng.chance(0.5) { roles[node] } else { rng.below(group_count) })
  var summary = Summary.restore(Description { groups: groups.values() })
  are_joined = List.filled_by(25, _ => rng.chance(0.5))
  noise = 0.1 * F64(rng.below(3))
  for (a, b) in clique(nodes) {
    is_usual = are_joined[5 * min(roles[a], roles[b]) + max(roles[a], roles[b])]
    if is_usual != rng.chance(noise) { summary.add_edge(a, b) }
  }

  summary
}

fn expect_no_saving_move(edit summary: Summary<Int>) {
  nodes = summary.nodes()
  groups = summary.describe().groups
  for members in groups {
    for node in members {
      twins = members.filter(twin => nodes.all(other => {
        other == node
          or other == twin
          or summary.has_edge(node, other) == summary.has_edge(twin, other)
      }))

      for moved in [[node], twins, members] {
        expect not summary.try_move(moved, :new_group)
        for others in groups { expect not summary.try_move(moved, :group_of(others[0])) }
      }
    }
  }
}

test "with a candidate for every node, no node, group or set of twins can save by moving" (
  seed: Int,
) {
  for offset in 0..20 {
    var summary = worn_summary(seed +% offset)
    candidates = if offset % 2 == 0 { summary.nodes().size } else { 1 << 56 }
    _ = regroup_and_replay(edit summary, Search { rounds: offset % 3, candidates, seed })
    expect_no_saving_move(edit summary)
  }
}

test "a node finds its new role even if every system is shared by many roles" {
  var rng = random.new(1), roles = List<List<Int>>(), edges = List<(Int, Int)>()
  for role in 0..300 {
    roles.push(span(-30, -1).filter(_ => rng.chance(0.3)))
    edges.append(all_edges(span(3 * role, 3 * role + 2), roles[role]))
  }

  var summary = Summary.of(edges, Search { rounds: 1, candidates: 0 })
  for role in 0..20 { rewire(edit summary, 3 * role, roles[role + 100]) }
  summary.regroup(Search { candidates: 1 })
  expect span(0, 19).all(role => summary.group_of(3 * role)?.has(3 * role + 300) == true)
}

test "starting again saves what no single move does, and keeps the nodes in order" {
  var summary = Summary.of(all_edges(span(0, 999), span(-10, -1)))
  summary.add_node(-99)
  for file in 0..100_000 { summary.add_edge(file / 100, 1_000_000 + file) }
  expect summary.regroup().is_empty() and summary.saving().entries() == 100_001

  var fresh = Summary<Int>.new()
  for node in summary.nodes() { fresh.add_node(node) }
  for (a, b) in summary.expand() { fresh.add_edge(a, b) }
  fresh.merge_similar()
  expect fresh.saving().entries() <= 2000 and fresh.nodes() == summary.nodes()
}
