// Checks that a search finds the groups that are plainly there.

import graphsummary { Saving, Search, Summary }
import random

import ../bench/samples { Edges }

// Joins each of the first nodes to each of the second. Both ranges include their ends.
fn block(first: (Int, Int), second: (Int, Int)) -> Edges {
  var edges = Edges()
  for a in first.0..=first.1 {
    for b in second.0..=second.1 { edges.push((a, b)) }
  }

  edges
}

fn clique(low: Int, high: Int) -> Edges {
  block((low, high), (low, high)).filter(((a, b)) => a < b)
}

// Five suppliers each have 500 customers of their own, and share 1,000 more.
fn suppliers() -> Edges {
  var edges = Edges()
  for h in 1..=5 { edges.append(block((h, h), (10_000 * h, 10_000 * h + 499))) }
  edges + block((1, 5), (100_000, 100_999))
}

// Two teams of five each use ten systems, five of them shared.
fn teams() -> Edges {
  block((0, 4), (10_000, 10_009)) + block((5, 9), (10_005, 10_014))
}

// Runs a test for each seed from 0 to 19, with the edges as they're given and then shuffled.
fn each_summary(take edges: Edges, search: Search = Search {}) -> Summary<Int> {
  seed = each(0..20)
  var rng = random.new(seed)
  if each(false, true) { rng.shuffle(edit edges) }
  Summary.of(edges, Search { ..search, seed })
}

test "suppliers who share some customers take ten entries, and have no misfits" {
  set_time_limit(120s)
  summary = each_summary(suppliers())
  expect summary.saving().edges == 7500 and summary.saving().entries() <= 10
  expect summary.misfits(1).is_empty()
}

test "two teams that share some systems take four entries, and have no misfits" {
  summary = each_summary(teams(), each(Search {}, Search { rounds: 1, candidates: 0 }))
  expect summary.saving().edges == 100 and summary.saving().entries() <= 4
  expect summary.misfits(1).is_empty()
}

test "with no rounds and no candidates, not even twins are merged" {
  summary = each_summary(teams(), Search { rounds: 0, candidates: 0 })
  expect summary.saving() == Saving { edges: 100, links: 0, exceptions: 100 }
}

test "a missing edge and a stray edge don't hide the suppliers' groups" {
  set_time_limit(120s)
  edges = suppliers().filter(edge => edge != (1, 100_000)) + [(10_000, 20_000)]
  saving = each_summary(edges).saving()
  expect saving.edges == 7500 and saving.entries() <= 17
}

test "a search after edits groups the twins, apart from those that would save nothing" {
  var edges = block((1, 1), (10_000, 10_009)) + block((2, 2), (20_000, 20_009))
  edges.append(block((1, 2), (100_000, 100_019)) + [(5, 6)])
  var summary = each_summary(edges, Search { rounds: 0, candidates: 0 })
  for node in [7, 8] { summary.add_node(node) }
  summary.merge_similar(Search { seed: each(0..20) })
  expect summary.saving().edges == 61 and summary.saving().entries() <= 5
  for node in 5..=8 { expect summary.group_of(node) == [node] }
}

test "two cliques that overlap take five entries" {
  saving = each_summary(clique(0, 19) + clique(10, 29)).saving()
  expect saving.edges == 335 and saving.entries() <= 5
}

test "the two ends of a missing edge still join their sides, though each side is all twins" {
  edges = block((0, 7), (8, 16)).filter(edge => edge != (2, 12)) + [(0, 1)]
  expect each_summary(edges).saving() == Saving { edges: 72, links: 1, exceptions: 2 }
}
