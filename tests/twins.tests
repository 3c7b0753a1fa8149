// Checks that a search finds the groups that are plainly there.

import graphsummary { Saving, Search, Summary }
import random { Rng }

import ../bench/samples { Edges, sample }
import ./helpers/graphs { Few, all_edges, clique, span }

// Five suppliers each have 500 customers of their own, and share 1,000 more.
fn suppliers() -> Edges {
  var edges = Edges()
  for h in 1..=5 {
    edges.append(all_edges([h], span(10_000 * h, 10_000 * h + 499)))
  }

  edges + all_edges(span(1, 5), span(100_000, 100_999))
}

// Two teams of five each use ten systems, five of them shared.
fn teams() -> Edges {
  all_edges(span(0, 4), span(10_000, 10_009)) + all_edges(span(5, 9), span(10_005, 10_014))
}

// Runs a test for each seed from 0 to 19, with the edges as they're given and then shuffled.
fn each_summary(take edges: Edges, search: Search = Search {}) -> Summary<Int> {
  seed = each(0..20)
  var rng = random.new(seed)
  if each(false, true) { rng.shuffle(edit edges) }
  Summary.of(edges, Search { ..search, seed })
}

test "suppliers who share some customers take ten entries, and have no misfits" {
  set_time_limit(120s)
  summary = each_summary(suppliers())
  expect summary.saving().edges == 7500 and summary.saving().entries() <= 10
  expect summary.misfits(1).is_empty()
}

test "two teams that share some systems take four entries, and have no misfits" {
  summary = each_summary(teams(), each(Search {}, Search { rounds: 1, candidates: 0 }))
  expect summary.saving().edges == 100 and summary.saving().entries() <= 4
  expect summary.misfits(1).is_empty()
}

test "with no rounds and no candidates, not even twins are merged" {
  summary = each_summary(teams(), Search { rounds: 0, candidates: 0 })
  expect summary.saving() == Saving { edges: 100, links: 0, exceptions: 100 }
}

test "a missing edge and a stray edge don't hide the suppliers' groups" {
  set_time_limit(120s)
  edges = suppliers().filter(edge => edge != (1, 100_000)) + [(10_000, 20_000)]
  saving = each_summary(edges).saving()
  expect saving.edges == 7500 and saving.entries() <= 17
}

test "a search after edits groups the twins, apart from those that would save nothing" {
  var edges = all_edges([1], span(10_000, 10_009)) + all_edges([2], span(20_000, 20_009))
  edges.append(all_edges(span(1, 2), span(100_000, 100_019)) + [(5, 6)])
  var summary = each_summary(edges, Search { rounds: 0, candidates: 0 })
  for node in [7, 8] { summary.add_node(node) }
  summary.merge_similar(Search { seed: each(0..20) })
  expect summary.saving().edges == 61 and summary.saving().entries() <= 5
  for node in 5..=8 { expect summary.group_of(node) == [node] }
}

test "two cliques that overlap take five entries" {
  saving = each_summary(clique(span(0, 19)) + clique(span(10, 29))).saving()
  expect saving.edges == 335 and saving.entries() <= 5
}

test "the two ends of a missing edge still join their sides, though each side is all twins" {
  edges = all_edges(span(0, 7), span(8, 16)).filter(edge => edge != (2, 12)) + [(0, 1)]
  expect each_summary(edges).saving() == Saving { edges: 72, links: 1, exceptions: 2 }
}

// The number of pairs of groups that have any edge, if each node is in a group with its twins. It's
// written from the definition, and calls none of the package's code.
fn twin_count(edges: Edges) -> Int {
  var neighbors = Map<Int, Set<Int>>()
  for (a, b) in edges {
    neighbors.get_or_insert(a, Set()).add(b)
    neighbors.get_or_insert(b, Set()).add(a)
  }

  var firsts = List<Int>(), labels = Map<Int, Int>()
  for a, around in neighbors {
    twin = firsts.find_where(b => {
      around.all(node => node == b or neighbors[b].has(node))
        and neighbors[b].all(node => node == a or around.has(node))
    })

    labels[a] = twin else firsts.size
    if twin is none { firsts.push(a) }
  }

  Set.of(edges.map(((a, b)) => (min(labels[a], labels[b]), max(labels[a], labels[b])))).size
}

expect twin_count(teams()) == 4 and twin_count(suppliers()) == 10
expect twin_count(clique(span(0, 19)) + clique(span(10, 29))) == 5 and twin_count([(5, 6)]) == 1

// Draws a graph of roles with these numbers of members. Each pair of roles, and each role with
// itself, has all of its edges or none.
fn roles(sizes: [Int], density: F64, edit rng: Rng) -> Edges {
  var edges = Edges()
  for role, size in sizes {
    members = span(1000 * role, 1000 * role + size - 1)
    if rng.chance(density) { edges.append(clique(members)) }
    for other in 0..role {
      if rng.chance(density) {
        edges.append(all_edges(members, span(1000 * other, 1000 * other + sizes[other] - 1)))
      }
    }
  }

  edges
}

// Draws a graph of a few hubs, and of crowds that are each joined to some of them.
fn crowds(hubs: Int, edit rng: Rng) -> Edges {
  var edges = Edges()
  for crowd in 1..=2 * hubs {
    members = span(1000 * crowd, 1000 * crowd + rng.below(40))
    for hub in 0..hubs {
      if hub == crowd % hubs or rng.chance(0.4) { edges.append(all_edges([hub], members)) }
    }
  }

  edges
}

// Drops this many edges, and adds up to as many between the nodes that are left.
fn add_noise(edit edges: Edges, count: Int, edit rng: Rng) {
  for _ in 0..count {
    if edges.size < 2 { return }
    _ = edges.swap_remove(rng.below(edges.size))
    (a, b) = (edges[rng.below(edges.size)].0, edges[rng.below(edges.size)].1)
    if a != b { edges.push((a, b)) }
  }
}

fn expect_within_twin_count(take edges: Edges, edit rng: Rng) {
  rng.shuffle(edit edges)
  most = twin_count(edges)
  for rounds in [1, 2 + rng.below(4), 20] {
    search = Search {
      rounds,
      candidates: if rng.chance(0.5) { 0 } else { 32 },
      seed: rng.below(99),
    }

    expect Summary.of(edges, search).saving().entries() <= most
  }
}

test "roles that overlap never take more than their twin count" (noise: Few, seed: Int) {
  var rng = random.new(seed)
  for largest in [2, 4, 10] {
    sizes = List.filled_by(3 + rng.below(8), _ => 1 + rng.below(largest))
    var edges = roles(sizes, 0.2 + 0.6 * rng.float(), edit rng)
    add_noise(edit edges, noise, edit rng)
    expect_within_twin_count(edges, edit rng)
  }
}

test "crowds around hubs never take more than their twin count" (hubs: Few, noise: Few, seed: Int) {
  var rng = random.new(seed), edges = crowds(hubs + 2, edit rng)
  add_noise(edit edges, noise, edit rng)
  expect_within_twin_count(edges, edit rng)
}

test "no graph of five nodes takes more than its twin count" {
  pairs = clique(span(0, 4))
  for choice in 0..1 << pairs.size {
    var edges = Edges()
    for at, pair in pairs {
      if (choice >> at) % 2 == 1 { edges.push(pair) }
    }

    saving = Summary.of(edges, Search { rounds: 1, candidates: 0 }).saving()
    expect saving.entries() <= twin_count(edges)
  }
}

// The twin count of a whole graph with noise is too high to show this.
test "crowds keep to their own twin count beside a part that's noisy" (hubs: Few, seed: Int) {
  var rng = random.new(seed)
  edges = crowds(hubs + 2, edit rng)
  noisy = sample(:cliques, 1000).map(((a, b)) => (-1 - a, -1 - b))
  described = Summary.of(noisy + edges, Search { seed }).describe()
  links = described.links.count(((g, _)) => described.groups[g][0] >= 0)
  exceptions = (described.missing + described.listed).count(((a, _)) => a >= 0)
  expect links + exceptions <= twin_count(edges)
}

test "crowds that are added to a summary with groups keep to their twin count" (
  hubs: Few,
  seed: Int,
) {
  var rng = random.new(seed), summary = Summary.of(all_edges(span(-9, -5), span(-4, -1)))
  edges = crowds(hubs + 2, edit rng)
  for (a, b) in edges { summary.add_edge(a, b) }
  summary.merge_similar(Search { seed })
  expect summary.saving().entries() <= 1 + twin_count(edges)
}

test "any block with a missing edge and a stray edge takes three entries" (seed: Int) {
  var rng = random.new(seed)
  var edges = all_edges(span(0, 3 + rng.below(10)), span(100, 103 + rng.below(10)))
  _ = edges.swap_remove(rng.below(edges.size))
  edges.push((rng.below(3), 3))
  rng.shuffle(edit edges)
  expect Summary.of(edges, Search { seed }).saving().entries() <= 3
}
