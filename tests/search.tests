import graphsummary { Saving, Search, SelfLoop, Summary }
import random

import ../bench/samples { Shape, sample }
import ../core/model { Model }
import ./helpers/graphs { all_edges, clique, span }

test "two sides that are fully linked take one entry" {
  (left, right) = each((1, 2), (1, 500), (20, 30))
  edges = all_edges(span(0, left - 1), span(left, left + right - 1))
  expect Summary.of(edges).saving() == Saving { edges: left * right, links: 1, exceptions: 0 }
}

test "a clique takes one entry" {
  // Each node in turn is joined to those before it.
  edges = clique(span(0, each(3, 4, 40) - 1)).map(((a, b)) => (b, a)).sorted()
  expect Summary.of(edges).saving() == Saving { edges: edges.size, links: 1, exceptions: 0 }
}

test "a missing edge and a stray edge are the only exceptions" {
  edges = all_edges(span(0, 7), span(8, 16)).filter(edge => edge != (2, 12)) + [(0, 1)]
  summary = Summary.of(edges, Search { seed: each(0..20) })
  expect summary.saving() == Saving { edges: 72, links: 1, exceptions: 2 }
}

test "repeated edges count once, and a self-loop is refused" {
  expect Summary.of([(1, 2), (2, 1), (1, 2)]).expand() == [(1, 2)]
  expect Summary<Int>.of([]).expand().is_empty()
  expect Summary.of([(1, 2), (3, 3)]) fails SelfLoop {}
}

test "a node that's added later joins its like at the next search" {
  var summary = Summary.of(all_edges(span(0, 2), span(3, 6)))
  for node in 3..7 { summary.add_edge(99, node) }
  expect summary.saving() == Saving { edges: 16, links: 2, exceptions: 0 }
  summary.merge_similar()
  expect summary.saving().entries() == 1
  expect summary.group_of(99)?.sorted() == [0, 1, 2, 99]
}

test "planted groups are found, among noise and among hubs" {
  (shape, planted_saving) = each((Shape.blocks, 0.9), (Shape.cliques, 0.75), (Shape.profiles, 0.9))
  expect Summary.of(sample(shape, 20_000)).saving().fraction() > planted_saving - 0.01
}

test "a graph of any shape is summarized, saved and loaded" {
  edges = sample(each(Shape.all), 3000)
  summary = Summary.of(edges)
  restored = Summary.restore(summary.describe())
  expect restored.describe() == summary.describe() and restored.saving() == summary.saving()
  expect undirected(restored.expand()) == undirected(edges)
}

fn undirected(edges: [(Int, Int)]) -> Set<(Int, Int)> {
  Set.of(edges.map(((a, b)) => (min(a, b), max(a, b))))
}

test "the same seed gives the same groups" {
  edges = sample(:copying, 2000)
  (first, second) = (Summary.of(edges), Summary.of(edges))
  expect first.nodes().all(node => first.group_of(node) == second.group_of(node))
}

test "nodes with no edges are never merged" {
  var summary = Summary<Int>.new()
  for node in 0..3 { summary.add_node(node) }
  summary.merge_similar()
  expect summary.describe().groups == [[0], [1], [2]]
}

test "with no search, the summary is the list of edges" {
  summary = Summary.of(all_edges(span(0, 2), span(3, 6)), Search { rounds: 0, candidates: 0 })
  expect summary.saving() == Saving { edges: 12, links: 0, exceptions: 12 }
}

test "with a candidate for every node, no merge that would save an entry is left" (seed: Int) {
  edges = sample(each(Shape.copying, Shape.profiles, Shape.uniform), 400)
  var summary = Summary.of(edges, Search { rounds: 0, candidates: 1 << 56, seed })
  nodes = summary.nodes()
  for at, a in nodes {
    for b in nodes[..at] { expect not summary.try_merge(a, b) }
  }
}

type NodeCount = Int where 0 <= it <= 10
type Tenths = Int where 1 <= it <= 9

test "a small graph is kept exactly, with no saving left" (
  size: NodeCount,
  density: Tenths,
  seed: Int,
) {
  var rng = random.new(seed), summary = Summary<u32>.new(), model = Model(size)
  for a in model.nodes() {
    summary.add_node(a)
    for b in 0..a {
      if rng.below(10) >= density { continue }
      summary.add_edge(a, u32(b))
      model.set_edge(a, u32(b), true)
    }
  }

  summary.merge_similar(Search { rounds: each(0, 20), candidates: each(size, 32), seed })
  expect summary.expand().sorted() == model.edges.keys().filter(((a, b)) => a < b).sorted()

  model.labels = model.nodes().map(node => summary.group_of(node)?.min() else panic("no group"))
  entries = model.entry_count()
  expect summary.saving().entries() == entries
  groups = Set.of(model.labels).keys()
  for at, a in groups {
    for b in groups[..at] { expect model.merged(a, b).entry_count() >= entries }
  }
}
