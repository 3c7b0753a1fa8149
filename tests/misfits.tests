import graphsummary { Description, Explanation, Misfit, Summary }

import ./helpers/graphs { all_edges, changed_team, edited_summary, span }

test "the node that strays furthest comes first, and a lone node never appears" {
  groups: List<List<Int>> = [[1, 2, 3], [4, 5, 6, 7], [8]]
  var summary = Summary.restore(Description { groups, links: [(0, 1)] })
  expect summary.misfits(10).is_empty()

  summary.remove_edge(2, 7)
  summary.remove_edge(2, 5)
  summary.add_edge(2, 8)
  expect summary.misfits(10) == [
    Misfit { node: 2, missing: 2, listed: 1 },
    Misfit { node: 5, missing: 1, listed: 0 },
    Misfit { node: 7, missing: 1, listed: 0 },
  ]
  expect summary.misfits(0).is_empty()
}

test "misfits are ranked by the exceptions in the description" (seed: Int, edits: u8, limit: u8) {
  summary = edited_summary(seed, edits)
  description = summary.describe()
  grouped = summary.nodes().filter(node => not description.groups.has([node]))
  counted = grouped.map(node => Misfit {
    node,
    missing: description.missing.count(((a, b)) => a == node or b == node),
    listed: description.listed.count(((a, b)) => a == node or b == node),
  })

  ranked = counted.filter(fit => fit.missing + fit.listed > 0).sorted_by(fit => -fit.exceptions())
  expect summary.misfits(limit) == ranked.first_items(limit)
}

test "a node is explained by the edges that it lacks, and those that no link implies" {
  summary = changed_team()
  expect summary.saving().entries() == 8
  expect summary.explain(3)?.missing.sorted() == [11, 12, 13]
  expect summary.explain(3)?.listed.sorted() == [14, 15, 16]
  expect summary.explain(11) == Explanation { missing: [3], listed: [] }
  expect summary.explain(1) == Explanation { missing: [], listed: [] }
  expect summary.explain(99) is none
}

fn other_ends(edges: [(Int, Int)], node: Int) -> List<Int> {
  edges.filter(((a, b)) => a == node or b == node).map(((a, b)) => a + b - node).sorted()
}

test "any node, alone or not, is explained by its exceptions" (seed: Int, edits: u8) {
  summary = edited_summary(seed, edits)
  description = summary.describe()
  for node in summary.nodes() {
    expect summary.explain(node)?.missing.sorted() == other_ends(description.missing, node)
    expect summary.explain(node)?.listed.sorted() == other_ends(description.listed, node)
  }
}

test "someone who holds two whole roles is no misfit, but is found among the groups of one" {
  roles = all_edges(span(0, 99), span(-10, -1)) + all_edges(span(100, 199), span(-20, -11))
  summary = Summary.of(roles + all_edges([0], span(-20, -11)))
  expect summary.misfits(200).is_empty()
  expect summary.describe().groups.filter(members => members.size == 1) == [[0]]
}

test "misfits that tie follow the order of the nodes, which restoring changes" {
  var summary = Summary.of(all_edges(span(1, 3), span(7, 8)))
  summary.remove_edge(2, 7)
  expect summary.nodes() == [1, 7, 8, 2, 3]
  expect summary.misfits(10).map(misfit => misfit.node) == [7, 2]

  restored = Summary.restore(summary.describe())
  expect restored.nodes() == [1, 2, 3, 7, 8]
  expect restored.misfits(10).map(misfit => misfit.node) == [2, 7]
}
