import graphsummary { BadDescription, Description, Saving, Summary }
import json
import random { Rng }

import ./helpers/graphs { all_edges, edited_summary, span }

test "a description has the groups, the links and both kinds of exception" {
  var summary = Summary.of(all_edges(span(0, 2), span(10, 12)))
  summary.remove_edge(12, 1)
  summary.add_edge(99, 0)
  expect summary.describe() == Description {
    groups: [[0, 1, 2], [10, 11, 12], [99]],
    links: [(0, 1)],
    missing: [(1, 12)],
    listed: [(0, 99)],
  }
}

fn has_either_way(pairs: [(Int, Int)], a: Int, b: Int) -> Bool {
  pairs.has((a, b)) or pairs.has((b, a))
}

// This reads the description as a user would, and judges it by the spec's rules.
fn expect_shortest_description(summary: Summary<Int>) {
  Description { groups, links, missing, listed } = summary.describe()
  expect groups.flat_map(group => group).sorted() == summary.nodes().sorted()

  var shortest = 0
  for g in 0..groups.size {
    for h in g..groups.size {
      var as_link = 1, as_list = 0
      is_linked = links.has((g, h))
      for a in groups[g] {
        for b in groups[h].filter(b => g != h or a < b) {
          is_edge = summary.has_edge(a, b)
          if is_edge { as_list += 1 } else { as_link += 1 }
          expect has_either_way(missing, a, b) == (is_linked and not is_edge)
          expect has_either_way(listed, a, b) == (is_edge and not is_linked)
        }
      }

      expect is_linked == (as_link < as_list)
      shortest += min(as_link, as_list)
    }
  }

  saving = summary.saving()
  expect saving.links == links.size and saving.exceptions == missing.size + listed.size
  expect saving.entries() == shortest
  expect saving.edges == summary.expand().size
}

test "each pair of groups is described exactly, in its shorter form" (seed: Int, edits: u8) {
  expect_shortest_description(edited_summary(seed, edits))
}

type GroupSize = Int where 1 <= it <= 4
type GroupSizes = List<GroupSize> where it.size <= 5

// Draws a graph on groups of these sizes, and returns its edges with a description of it. Each pair
// of groups takes either form, whatever that costs, and everything is in a random order.
fn draw_description(sizes: GroupSizes, seed: Int) -> (List<(Int, Int)>, Description<Int>) {
  var rng = random.new(seed), edges = List<(Int, Int)>(), drawn = Description<Int> { groups: [] }
  for at, size in sizes {
    drawn.groups.push(List.filled_by(size, member => 10 * member - at))
  }

  for g in 0..sizes.size {
    for h in 0..=g {
      (is_linked, density) = (rng.chance(0.5), rng.float())
      if is_linked { drawn.links.push(either_way(g, h, edit rng)) }
      for a in drawn.groups[g] {
        for b in drawn.groups[h].filter(b => g != h or a < b) {
          is_edge = rng.chance(density)
          if is_edge { edges.push((a, b)) }
          if is_linked and not is_edge { drawn.missing.push(either_way(a, b, edit rng)) }
          if is_edge and not is_linked { drawn.listed.push(either_way(a, b, edit rng)) }
        }
      }
    }
  }

  rng.shuffle(edit drawn.links)
  rng.shuffle(edit drawn.missing)
  rng.shuffle(edit drawn.listed)
  for edit members in drawn.groups { rng.shuffle(edit members) }
  (edges, drawn)
}

fn either_way(a: Int, b: Int, edit rng: Rng) -> (Int, Int) {
  if rng.chance(0.5) { (a, b) } else { (b, a) }
}

test "a description in any form is restored exactly, and shortened" (sizes: GroupSizes, seed: Int) {
  (edges, drawn) = draw_description(sizes, seed)
  restored = Summary.restore(drawn)
  nodes = drawn.groups.flat_map(members => members)
  expect restored.nodes() == nodes and restored.describe().groups == drawn.groups
  for a in nodes {
    expect restored.neighbors(a)?.sorted()
      == nodes.filter(b => has_either_way(edges, a, b)).sorted()
  }

  expect restored.saving().edges == edges.size
  expect_shortest_description(restored)
}

test "an entry that's repeated or in the wrong list is refused" (sizes: GroupSizes, seed: Int) {
  (_, good) = draw_description(sizes, seed)
  for (g, h) in good.links {
    expect refusal(Description { ..good, links: good.links + [(h, g)] })
      == :bad_link(good.links.size)
  }

  for (a, b) in good.missing + good.listed {
    expect refusal(Description { ..good, missing: good.missing + [(b, a)] })
      == :bad_missing(good.missing.size)
    expect refusal(Description { ..good, listed: good.listed + [(b, a)] })
      == :bad_listed(good.listed.size)
  }
}

test "a summary comes back from JSON, and takes further edits" (seed: Int, edits: u8) {
  var summary = edited_summary(seed, edits)
  var restored = Summary.restore(json.decode<Description<Int>>(json.encode(summary.describe())))
  expect restored.describe() == summary.describe()

  for (a, b) in summary.expand() {
    expect restored.saving() == summary.saving()
    expect restored.remove_edge(a, b) and summary.remove_edge(a, b)
  }

  expect restored.expand().is_empty()
}

test "a saved summary keeps its format" {
  saved = `{"groups":[[1,2],[3,4],[5]],"links":[[0,1]],"missing":[[1,3]],"listed":[[4,5]]}`
  summary = Summary.restore(json.decode_strict<Description<Int>>(saved))
  expect summary.expand().sorted() == [(1, 4), (2, 3), (2, 4), (4, 5)]
  expect json.encode(summary.describe()) == saved
  expect json.decode_strict<Description<Int>>(saved.replace("missing", "mising")) fails json.Error {
    ..,
  }
}

// Puts a square with one diagonal through JSON.
fn expect_round_trip<Node: Key + Copy + Owned + json.Json>(a: Node, b: Node, c: Node, d: Node) {
  summary = Summary.of([(a, c), (a, d), (b, c), (b, d), (a, b)])
  restored = Summary.restore(json.decode_strict<Description<Node>>(json.encode(summary.describe())))
  expect restored.describe() == summary.describe()
  expect restored.saving() == Saving { edges: 5, links: 1, exceptions: 1 }
  expect restored.has_edge(b, a) and not restored.has_edge(c, d)
}

test "unusual nodes come back from JSON" {
  expect_round_trip<Int>(Int.min_value(), Int.max_value(), 1 << 53, (1 << 53) + 1)
  expect_round_trip<Text>("", "\"\n", "é", "e")
  expect_round_trip<Int?>(none, 0, 1, 2)
  expect_round_trip<List<Int>>([], [1], [1, 2], [2])
}

test "billions of edges are restored, queried and edited without being expanded" {
  everyone = List.filled_by(100_000, node => node)
  var summary = Summary.restore(Description { groups: [everyone], links: [(0, 0)] })
  expect summary.remove_edge(5, 6)
  expect summary.saving() == Saving { edges: 4_999_949_999, links: 1, exceptions: 1 }
  expect summary.neighbors(5)?.size == 99_998
}

test "a pair that was described in its longer form is rewritten" {
  bare = Description<Int> { groups: [[1, 2], [3]] }
  both_listed = Description { ..bare, listed: [(1, 3), (3, 2)] }
  expect Summary.restore(both_listed).describe() == Description { ..bare, links: [(0, 1)] }

  one_missing = Description { ..bare, links: [(1, 0), (1, 1)], missing: [(2, 3)] }
  expect Summary.restore(one_missing).describe() == Description { ..bare, listed: [(1, 3)] }
}

test "a description that contradicts itself is refused" {
  good = Description<Int> { groups: [[1, 2], [3, 4]], links: [(0, 1)] }
  cases: List<(Description<Int>, BadDescription)> = [
    (Description { ..good, groups: [[1], []] }, :empty_group(1)),
    (Description { ..good, groups: [[1, 2], [3, 1]] }, :repeated_node(1)),
    (Description { ..good, links: [(0, 2)] }, :bad_link(0)),
    (Description { ..good, links: [(-1, 0)] }, :bad_link(0)),
    (Description { ..good, links: [(0, 1), (1, 0)] }, :bad_link(1)),
    (Description { groups: [[1]], links: [(0, 0), (0, 0)] }, :bad_link(1)),
    (Description { ..good, missing: [(1, 2)] }, :bad_missing(0)),
    (Description { ..good, missing: [(1, 9)] }, :bad_missing(0)),
    (Description { ..good, missing: [(1, 3), (3, 1)] }, :bad_missing(1)),
    (Description { ..good, listed: [(1, 1)] }, :bad_listed(0)),
    (Description { ..good, listed: [(1, 9)] }, :bad_listed(0)),
    (Description { ..good, listed: [(9, 1)] }, :bad_listed(0)),
    (Description { ..good, listed: [(1, 3)] }, :bad_listed(0)),
    (Description { ..good, listed: [(1, 2), (2, 1)] }, :bad_listed(1)),
    (Description { ..good, missing: [(3, 1)], listed: [(1, 3)] }, :bad_listed(0)),
  ]

  for (description, reason) in cases { expect refusal(description) == reason }
}

test "a refusal names the list and the position that's at fault" {
  (reason, start) = each(
    (BadDescription.empty_group(1), "groups[1] is empty"),
    (BadDescription.repeated_node(2), "groups[2] repeats"),
    (BadDescription.bad_link(3), "links[3] "),
    (BadDescription.bad_missing(4), "missing[4] "),
    (BadDescription.bad_listed(5), "listed[5] "),
  )
  expect "{reason}".starts_with(start)
}

fn refusal(description: Description<Int>) -> BadDescription? {
  _ = Summary.restore(description) catch reason { return reason }
  none
}
