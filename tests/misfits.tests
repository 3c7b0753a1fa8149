import graphsummary { Description, Misfit, Summary }

import ./graphs { edited_summary }

test "the node that strays furthest comes first, and a lone node never appears" {
  groups: List<List<Int>> = [[1, 2, 3], [4, 5, 6, 7], [8]]
  var summary = Summary.restore(Description { groups, links: [(0, 1)] })
  expect summary.misfits(10).is_empty()

  summary.remove_edge(2, 7)
  summary.remove_edge(2, 5)
  summary.add_edge(2, 8)
  expect summary.misfits(10) == [
    Misfit { node: 2, missing: 2, listed: 1 },
    Misfit { node: 5, missing: 1, listed: 0 },
    Misfit { node: 7, missing: 1, listed: 0 },
  ]
  expect summary.misfits(0).is_empty()
}

test "misfits are ranked by the exceptions in the description" (seed: Int, edits: u8, limit: u8) {
  summary = edited_summary(seed, edits)
  description = summary.describe()
  grouped = summary.nodes().filter(node => not description.groups.has([node]))
  counted = grouped.map(node => Misfit {
    node,
    missing: description.missing.count(((a, b)) => a == node or b == node),
    listed: description.listed.count(((a, b)) => a == node or b == node),
  })

  ranked = counted.filter(fit => fit.missing + fit.listed > 0).sorted_by(fit => -fit.exceptions())
  expect summary.misfits(limit) == ranked.first_items(limit)
}
