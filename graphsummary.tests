// Ann and Bo both like tea, jam and pie.
fn twins() -> Summary<Text> {
  var summary = Summary<Text>.new()
  for person in ["ann", "bo"] {
    for food in ["tea", "jam", "pie"] { summary.add_edge(person, food) }
  }

  summary
}

test "an empty graph has nothing in it, and saves nothing" {
  summary = Summary<Int>.new()
  expect summary.expand().is_empty() and summary.nodes().is_empty()
  expect "{summary.saving()}" == "0 edges as 0 links and 0 exceptions, saving 0.0%"
}

test "twins merge, and keep their neighbors" {
  var summary = twins()
  expect summary.try_merge("ann", "bo")
  expect summary.saving() == Saving { edges: 6, links: 3, exceptions: 0 }
  expect summary.saving().fraction() == 0.5
  expect summary.group_of("bo") == ["ann", "bo"]
  expect summary.neighbors("bo")?.sorted() == ["jam", "pie", "tea"]
  expect summary.has_edge("tea", "ann") and not summary.has_edge("ann", "bo")
}

test "a merge that saves nothing is refused" {
  var summary = twins()
  expect not summary.try_merge("ann", each("tea", "ann", "nobody"))
  expect summary.group_of("ann") == ["ann"]
}

test "an unknown node differs from one with no edges" {
  var summary = twins()
  expect not summary.remove_edge("cy", "tea")
  expect summary.neighbors("cy") is none and summary.group_of("cy") is none
  expect summary.add_node("cy")
  expect not summary.add_node("cy")
  expect summary.neighbors("cy")?.size == 0
}

test "a self-loop is refused, and adds no node" {
  var summary = twins()
  expect summary.add_edge("cy", "cy") fails SelfLoop {}
  expect not summary.has_node("cy")
  expect "{SelfLoop {}}" == "an edge can't join a node to itself"
}

test "a directed graph with a loop is kept, by giving each node a source and a target" {
  arrows = [(1, 1), (1, 2), (2, 1), (2, 2), (2, 3)]
  summary = Summary.of(arrows.map(((a, b)) => ((a, false), (b, true))))
  restored = Summary.restore(summary.describe())
  (a, b) = (each(1..=3), each(1..=3))
  expect restored.has_edge((a, false), (b, true)) == arrows.has((a, b))
}

test "the saving is shown as its totals and the share of entries saved" {
  saving = Saving { edges: 8, links: 1, exceptions: 2 }
  expect saving.entries() == 3 and saving.entries_saved() == 5 and saving.fraction() == 0.625
  expect "{saving}" == "8 edges as 1 link and 2 exceptions, saving 62.5%"
}

type Small = Int where 0 <= it < 6
type Step = add(Small, Small) | remove(Small, Small) | merge(Small, Small)

fn ordered(a: Int, b: Int) -> (Int, Int) { (min(a, b), max(a, b)) }

test "an edit keeps every node and group, and a merge joins just two groups" (steps: List<Step>) {
  // Nodes are in one group if they have the same label. The square gives merges something to
  // save.
  var summary = Summary.of([(0, 2), (0, 3), (1, 2), (1, 3)], Search { rounds: 0, candidates: 0 })
  var labels = Map.of([0, 2, 3, 1], node => (node, node))
  for step in steps {
    match step {
      :add(a, b) => if a != b {
        summary.add_edge(a, b)
        for node in [a, b] { _ = labels.get_or_insert(node, node) }
      }
      :remove(a, b) => summary.remove_edge(a, b)
      :merge(a, b) => if summary.try_merge(a, b) {
        (kept, gone) = (labels[a], labels[b])
        for _, edit label in labels {
          if label == gone { label = kept }
        }
      }
    }

    expect summary.nodes() == labels.keys()
    for node, label in labels {
      members = labels.keys().filter(other => labels[other] == label)
      expect summary.group_of(node)?.sorted() == members.sorted()
    }
  }
}

test "a summary behaves like a set of edges" (steps: List<Step>) {
  var summary = Summary<Int>.new(), edges = Set<(Int, Int)>()
  for step in steps {
    match step {
      :add(a, b) if a == b => { expect summary.add_edge(a, b) fails SelfLoop {} }
      :add(a, b) => { expect summary.add_edge(a, b) == edges.add(ordered(a, b)) }
      :remove(a, b) => {
        expect summary.remove_edge(a, b) == edges.swap_remove(ordered(a, b))
      }
      :merge(a, b) => _ = summary.try_merge(a, b)
    }

    expect summary.expand().map(((a, b)) => ordered(a, b)).sorted() == edges.keys().sorted()
    expect summary.saving().entries() <= summary.saving().edges == edges.size
    nodes = summary.nodes().sorted()
    for a in nodes {
      expect summary.neighbors(a)?.sorted() == nodes.filter(b => edges.has(ordered(a, b)))
    }
  }
}
