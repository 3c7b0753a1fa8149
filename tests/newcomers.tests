import graphsummary { Description, Explanation, Saving, Summary }

import ./helpers/crowds { add_group }
import ./helpers/graphs { all_edges, edited_summary, expect_saving, span }
import ./helpers/timing { in_time, time_per_entry }

fn team_of_three() -> Summary<Int> { Summary.of(all_edges(span(1, 3), span(11, 13))) }

test "a newcomer on either side of a link takes no entry" {
  var summary = team_of_three()
  expect summary.add_node_like(4, 1)
  expect summary.nodes().last() == 4
  expect summary.neighbors(4)?.sorted() == span(11, 13)
  expect summary.group_of(4)?.sorted() == span(1, 4)
  expect_saving(summary, Saving { edges: 12, links: 1, exceptions: 0 })

  expect summary.add_node_like(14, 11)
  expect summary.neighbors(14)?.sorted() == span(1, 4)
  expect_saving(summary, Saving { edges: 16, links: 1, exceptions: 0 })
}

test "a known node or an unknown model is refused, and neither is added" {
  var summary = team_of_three()
  for (node, model) in [(2, 1), (11, 1), (5, 99), (5, 5), (1, 1), (1, 99)] {
    expect not summary.add_node_like(node, model)
    expect summary.describe() == team_of_three().describe()
    expect not summary.has_node(5) and not summary.has_node(99)
  }
}

test "a newcomer has its model's missing and listed edges" {
  var summary = Summary.of(all_edges(span(0, 9), span(100, 103)))
  summary.remove_edge(0, 100)
  summary.add_edge(0, 200)
  expect summary.add_node_like(10, 0)
  expect summary.neighbors(10)?.sorted() == [101, 102, 103, 200]
  expect summary.explain(10) == Explanation { missing: [100], listed: [200] }
  expect_saving(summary, Saving { edges: 44, links: 1, exceptions: 4 })
}

test "a newcomer outlasts its model, which can then come back like it" {
  var summary = team_of_three()
  expect summary.add_node_like(4, 1)
  expect_saving(summary, Saving { edges: 12, links: 1, exceptions: 0 })

  expect summary.remove_edge(1, 11)
  expect summary.neighbors(4)?.sorted() == span(11, 13)
  expect_saving(summary, Saving { edges: 11, links: 1, exceptions: 1 })

  expect summary.remove_node(1)
  expect summary.neighbors(4)?.sorted() == span(11, 13)
  expect_saving(summary, Saving { edges: 9, links: 1, exceptions: 0 })
  expect not summary.add_node_like(5, 1)

  expect summary.add_node_like(1, 4)
  expect summary.nodes().last() == 1 and summary.neighbors(1)?.sorted() == span(11, 13)
  expect_saving(summary, Saving { edges: 12, links: 1, exceptions: 0 })
}

test "a newcomer to a clique has no edge to its model" {
  var summary = Summary.restore(Description { groups: [span(1, 4)], links: [(0, 0)] })
  expect summary.add_node_like(5, 1)
  expect summary.neighbors(5)?.sorted() == span(2, 4)
  expect summary.neighbors(1)?.sorted() == span(2, 4)
  expect summary.explain(5) == Explanation { missing: [1], listed: [] }
  expect_saving(summary, Saving { edges: 9, links: 1, exceptions: 1 })
}

test "a newcomer can tip a list into a link" {
  var summary = Summary<Text>.of([("ann", "tea")])
  expect summary.add_node_like("bo", "ann")
  expect summary.describe() == Description { groups: [["ann", "bo"], ["tea"]], links: [(0, 1)] }
}

test "a newcomer can tip a link into a list, though its model has no edges" {
  var summary = Summary.restore(Description { groups: [span(1, 4), [11]], links: [(0, 1)] })
  summary.remove_edge(4, 11)
  expect_saving(summary, Saving { edges: 3, links: 1, exceptions: 1 })
  expect summary.add_node_like(5, 4)
  expect summary.neighbors(5)?.size == 0
  expect_saving(summary, Saving { edges: 3, links: 0, exceptions: 3 })
}

test "a newcomer gets its model's edges and group, and nothing else changes" (
  seed: Int,
  edits: u8,
  picks: (u8, u8),
) {
  before = edited_summary(seed, edits)
  (node, model) = (Int(picks.0 % 40), Int(picks.1 % 20))
  var summary = copy before
  is_added = summary.add_node_like(node, model)
  expect is_added == (before.has_node(model) and not before.has_node(node))
  if not is_added {
    expect summary.nodes() == before.nodes() and summary.describe() == before.describe()
    return
  }

  expect summary.nodes() == before.nodes() + [node]
  gained = all_edges(before.neighbors(model) else [], [node])
  expect summary.expand().sorted() == (before.expand() + gained).sorted()
  expect summary.describe().groups
    == before.describe().groups.map(group => if group.has(model) { group + [node] } else { group })

  // Restoring would rewrite a pair that had been left in its longer form.
  expect_saving(summary, summary.saving())

  summary.remove_node(node)
  expect summary.describe() == before.describe()
}

test "adding a node like another takes no pass over its neighbors, its group or the graph" {
  var graph = Description<Int> { groups: [] }
  graph.links.push((add_group(edit graph, 10_000), add_group(edit graph, 10_000)))

  // Each member has a stray edge to a node of its own, and only the model's should cost anything.
  for member in 1..=10_000 {
    stray = add_group(edit graph, 1)
    graph.listed.push((member, graph.groups[stray][0]))
  }

  before = Summary.restore(graph)
  after = in_time(time_per_entry * 10_000, before, summary => {
    for model in 1..=10_000 { _ = summary.add_node_like(-model, model) }
    summary.saving()
  })

  expect after.edges == 20_000 * 10_001 and after.entries() == 20_001
}
