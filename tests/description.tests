import graphsummary { BadDescription, Description, Saving, Summary }
import json

import ./graphs { edited_summary }

test "a description has the groups, the links and both kinds of exception" {
  var summary = Summary.of(List.filled_by(9, at => (at / 3, 10 + at % 3)))
  summary.remove_edge(12, 1)
  summary.add_edge(99, 0)
  expect summary.describe() == Description {
    groups: [[0, 1, 2], [10, 11, 12], [99]],
    links: [(0, 1)],
    missing: [(1, 12)],
    listed: [(0, 99)],
  }
}

fn has_either_way(pairs: [(Int, Int)], a: Int, b: Int) -> Bool {
  pairs.has((a, b)) or pairs.has((b, a))
}

// This reads the description as a user would, and judges it by the spec's rules.
test "each pair of groups is described exactly, in its shorter form" (seed: Int, edits: u8) {
  summary = edited_summary(seed, edits)
  Description { groups, links, missing, listed } = summary.describe()
  expect groups.flat_map(group => group).sorted() == summary.nodes().sorted()

  var shortest = 0
  for g in 0..groups.size {
    for h in g..groups.size {
      var as_link = 1, as_list = 0
      is_linked = links.has((g, h))
      for a in groups[g] {
        for b in groups[h].filter(b => g != h or a < b) {
          is_edge = summary.has_edge(a, b)
          if is_edge { as_list += 1 } else { as_link += 1 }
          expect has_either_way(missing, a, b) == (is_linked and not is_edge)
          expect has_either_way(listed, a, b) == (is_edge and not is_linked)
        }
      }

      expect is_linked == (as_link < as_list)
      shortest += min(as_link, as_list)
    }
  }

  saving = summary.saving()
  expect saving.links == links.size and saving.exceptions == missing.size + listed.size
  expect saving.entries() == shortest
  expect saving.edges == summary.expand().size
}

test "a summary comes back from JSON, and takes further edits" (seed: Int, edits: u8) {
  var summary = edited_summary(seed, edits)
  var restored = Summary.restore(json.decode<Description<Int>>(json.encode(summary.describe())))
  expect restored.describe() == summary.describe()

  for (a, b) in summary.expand() {
    expect restored.saving() == summary.saving()
    expect restored.remove_edge(a, b) and summary.remove_edge(a, b)
  }

  expect restored.expand().is_empty()
}

test "billions of edges are restored, queried and edited without being expanded" {
  everyone = List.filled_by(100_000, node => node)
  var summary = Summary.restore(Description { groups: [everyone], links: [(0, 0)] })
  expect summary.remove_edge(5, 6)
  expect summary.saving() == Saving { edges: 4_999_949_999, links: 1, exceptions: 1 }
  expect summary.neighbors(5)?.size == 99_998
}

test "a pair that was described in its longer form is rewritten" {
  bare = Description<Int> { groups: [[1, 2], [3]] }
  both_listed = Description { ..bare, listed: [(1, 3), (3, 2)] }
  expect Summary.restore(both_listed).describe() == Description { ..bare, links: [(0, 1)] }

  one_missing = Description { ..bare, links: [(1, 0), (1, 1)], missing: [(2, 3)] }
  expect Summary.restore(one_missing).describe() == Description { ..bare, listed: [(1, 3)] }
}

test "a description that contradicts itself is refused" {
  good = Description<Int> { groups: [[1, 2], [3, 4]], links: [(0, 1)] }
  cases: List<(Description<Int>, BadDescription)> = [
    (Description { ..good, groups: [[1], []] }, :empty_group(1)),
    (Description { ..good, groups: [[1, 2], [3, 1]] }, :repeated_node(1)),
    (Description { ..good, links: [(0, 2)] }, :bad_link(0)),
    (Description { ..good, links: [(-1, 0)] }, :bad_link(0)),
    (Description { ..good, links: [(0, 1), (1, 0)] }, :bad_link(1)),
    (Description { groups: [[1]], links: [(0, 0), (0, 0)] }, :bad_link(1)),
    (Description { ..good, missing: [(1, 2)] }, :bad_missing(0)),
    (Description { ..good, missing: [(1, 9)] }, :bad_missing(0)),
    (Description { ..good, missing: [(1, 3), (3, 1)] }, :bad_missing(1)),
    (Description { ..good, listed: [(1, 1)] }, :bad_listed(0)),
    (Description { ..good, listed: [(1, 9)] }, :bad_listed(0)),
    (Description { ..good, listed: [(9, 1)] }, :bad_listed(0)),
    (Description { ..good, listed: [(1, 3)] }, :bad_listed(0)),
    (Description { ..good, listed: [(1, 2), (2, 1)] }, :bad_listed(1)),
    (Description { ..good, missing: [(3, 1)], listed: [(1, 3)] }, :bad_listed(0)),
  ]

  for (description, reason) in cases { expect refusal(description) == reason }
}

fn refusal(description: Description<Int>) -> BadDescription? {
  _ = Summary.restore(description) catch reason { return reason }
  none
}
