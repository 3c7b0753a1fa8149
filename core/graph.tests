import random

import ./model { Model }

const node_count = 7

type Small = Id where it < node_count

type Step =
  | set_edge(Small, Small, Bool)
  | merge(Small, Small)
  | move(List<Small>, Small?)
  | isolate(Small)

fn Encoding.entry_count(self) -> Int { @links.size + @exceptions.size }

// A graph and its model, which take each step together.
type Both { graph: Graph, model: Model }

// Each bit says whether one pair of nodes has an edge.
fn Both.new(size: Size, bits: u32) -> Both {
  var both = Both { graph: Graph(), model: Model(size) }, rest = bits
  for _ in 0..size {
    a = both.graph.add_node()
    for b in 0..a {
      both.set_edge(a, Id(b), rest % 2 == 1)
      rest /= 2
    }
  }

  both
}

fn Both.set_edge(edit self, a: Id, b: Id, is_present: Bool) {
  if a != b {
    expect @graph.set_edge(a, b, is_present) == @model.set_edge(a, b, is_present)
  }
}

fn Both.merge(edit self, a: Id, b: Id) {
  (g, h) = (@graph.group_of(a), @graph.group_of(b))
  if g == h { return }
  merged = @model.merged(a, b)
  saving = @model.entry_count() - merged.entry_count()
  expect @graph.merge_saving(g, h) == if saving > 0 { some(saving) } else { none }
  expect @graph.try_merge(g, h) == (saving > 0)
  if saving > 0 { @model = merged }
}

fn Both.move(edit self, nodes: [Id], to: Id?) {
  is_one_group = Set.of(nodes.map(node => @model.labels[node])).size == 1
  moved = @model.moved(nodes, to)
  saving = if is_one_group { @model.entry_count() - moved.entry_count() } else { 0 }
  group = to.map(node => @graph.group_of(node))
  departure = @graph.departure(Set.of(nodes))
  expect (departure is not none) == is_one_group
  if departure is some(found) {
    expect @graph.move_saving(found, group) == if saving > 0 { some(saving) } else { none }
  }

  expect @graph.try_move(Set.of(nodes), group) == (saving > 0)
  if saving > 0 { @model = moved }
}

fn Both.isolate(edit self, node: Id) {
  @graph.isolate(node)
  @model = @model.isolated(node)
}

fn Both.add_node_like(edit self, original: Id) {
  expect @graph.add_node_like(original) == @model.labels.size
  @model = @model.with_node_like(original)
}

// Puts the nodes in up to three groups at random, and then gives each pair of groups a density.
fn Both.worn(size: Size, edit rng: random.Rng) -> Both {
  var both = Both(size, 0)
  for node in both.model.nodes()[3..] {
    leader = Id(rng.below(3))
    both.graph.merge_while_edgeless(leader, node)
    both.model = both.model.merged(leader, node)
  }

  densities = List.filled_by(6, _ => rng.float())
  for a in both.model.nodes() {
    for b in 0..a {
      (g, h) = (both.model.labels[a], both.model.labels[b])
      both.set_edge(a, Id(b), rng.chance(densities[max(g, h) * (max(g, h) + 1) / 2 + min(g, h)]))
    }
  }

  both
}

fn Both.expect_agreement(self) {
  encoding = @graph.encoding
  expect @graph.edge_count == @model.edges.size / 2
  expect encoding.entry_count() == @model.entry_count()
  expect encoding.entry_count() <= @graph.edge_count
  for a in @model.nodes() {
    for b in @model.nodes() {
      (as_link, as_list) = @model.forms(@model.labels[a], @model.labels[b])
      expect encoding.is_covered(a, b) == (as_link < as_list)
      expect encoding.has_edge(a, b) == @model.edges.has((a, b))
      expect (@graph.group_of(a) == @graph.group_of(b)) == (@model.labels[a] == @model.labels[b])
    }
  }
}

test "edits, merges and moves agree with the model" (bits: u32, is_dense: Bool, steps: List<Step>) {
  var both = Both(node_count, if is_dense { ~bits } else { bits })
  for step in steps {
    match step {
      :set_edge(a, b, is_present) => both.set_edge(a, b, is_present)
      :merge(a, b) => both.merge(a, b)
      :isolate(node) => both.isolate(node)
      :move(nodes, to) => both.move(nodes.map(node => Id(node)), to)
    }

    both.expect_agreement()
  }
}

test "every graph of five nodes merges as the model does" {
  for bits in 0..1024 {
    var both = Both(5, u32(bits))
    for (a, b) in [(0, 1), (2, 3), (0, 2), (4, 0)] { both.merge(Id(a), Id(b)) }
    both.expect_agreement()
  }
}

test "a clique changes form as it's emptied and filled again" {
  var both = Both(node_count, u32.max_value())
  for node in 1..node_count { both.merge(0, Id(node)) }
  expect both.graph.encoding.entry_count() == 1
  for is_present in [false, true] {
    for a in both.model.nodes() {
      for b in 0..a {
        both.set_edge(a, Id(b), is_present)
        both.expect_agreement()
      }
    }
  }

  expect both.graph.encoding.entry_count() == 1
}

test "moves out of worn groups agree with the model" (seed: Int) {
  var rng = random.new(seed), both = Both.worn(11, edit rng)
  for _ in 0..12 {
    label = both.model.labels[rng.below(11)]
    nodes = both.model.nodes().filter(node => both.model.labels[node] == label and rng.chance(0.5))
    both.move(nodes, if rng.chance(0.3) { none } else { some(Id(rng.below(11))) })
    both.expect_agreement()
  }
}

test "taking nodes out of worn groups agrees with the model" (seed: Int) {
  var rng = random.new(seed), both = Both.worn(11, edit rng)
  var nodes = both.model.nodes()
  rng.shuffle(edit nodes)
  for node in nodes {
    both.isolate(node)
    both.expect_agreement()
  }
}

test "every graph of four nodes, however it's grouped, gains nodes as the model does" {
  merges = each([], [(0, 1)], [(0, 1), (2, 3)], [(0, 1), (0, 2)], [(0, 1), (0, 2), (0, 3)])
  for bits in 0..64 {
    for original in 0..4 {
      var both = Both(4, 0)
      for (kept, gone) in merges {
        both.graph.merge_while_edgeless(Id(kept), Id(gone))
        both.model = both.model.merged(Id(kept), Id(gone))
      }

      for at, (a, b) in [(0, 1), (0, 2), (0, 3), (1, 2), (1, 3), (2, 3)] {
        both.set_edge(Id(a), Id(b), (bits >> at) % 2 == 1)
      }

      for _ in 0..2 {
        both.add_node_like(Id(original))
        both.expect_agreement()
      }
    }
  }
}

test "adding nodes like others, between other changes, agrees with the model" (seed: Int) {
  var rng = random.new(seed), both = Both.worn(6, edit rng)
  for size in 6..12 {
    both.add_node_like(Id(rng.below(size)))
    both.expect_agreement()

    (a, b) = (Id(rng.below(size + 1)), Id(rng.below(size + 1)))
    match rng.below(4) {
      0 => both.set_edge(a, b, not both.model.edges.has((a, b)))
      1 => both.merge(a, b)
      2 => both.move([a], if a == b { none } else { some(b) })
      else => both.isolate(a)
    }

    both.expect_agreement()
  }
}
