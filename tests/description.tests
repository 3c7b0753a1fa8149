import graphsummary { Description, Summary }

import ./graphs { edited_summary }

test "a description has the groups, the links and both kinds of exception" {
  var summary = Summary.of(List.filled_by(9, at => (at / 3, 10 + at % 3)))
  summary.remove_edge(12, 1)
  summary.add_edge(99, 0)
  expect summary.describe() == Description {
    groups: [[0, 1, 2], [10, 11, 12], [99]],
    links: [(0, 1)],
    missing: [(12, 1)],
    listed: [(0, 99)],
  }
}

fn has_either_way(pairs: [(Int, Int)], a: Int, b: Int) -> Bool {
  pairs.has((a, b)) or pairs.has((b, a))
}

// This reads the description as a user would, and judges it by the spec's rules.
test "each pair of groups is described exactly, in its shorter form" (seed: Int, edits: u8) {
  summary = edited_summary(seed, edits)
  Description { groups, links, missing, listed } = summary.describe()
  expect groups.flat_map(group => group).sorted() == summary.nodes().sorted()

  var shortest = 0
  for g in 0..groups.size {
    for h in g..groups.size {
      var as_link = 1, as_list = 0
      is_linked = links.has((g, h))
      for a in groups[g] {
        for b in groups[h].filter(b => g != h or a < b) {
          is_edge = summary.has_edge(a, b)
          if is_edge { as_list += 1 } else { as_link += 1 }
          expect has_either_way(missing, a, b) == (is_linked and not is_edge)
          expect has_either_way(listed, a, b) == (is_edge and not is_linked)
        }
      }

      expect is_linked == (as_link < as_list)
      shortest += min(as_link, as_list)
    }
  }

  saving = summary.saving()
  expect saving.links == links.size and saving.exceptions == missing.size + listed.size
  expect saving.entries() == shortest
  expect saving.edges == summary.expand().size
}
