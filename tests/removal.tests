import graphsummary { Description, Saving, Summary }
import random

import ./helpers/crowds { add_group }
import ./helpers/graphs { all_edges, edited_summary, expect_saving, rewire, span }
import ./helpers/staff { Extras, staff }
import ./helpers/timing { in_time, removed_in_time, time_per_entry }

test "a pair of groups takes its shorter form as one of them empties" {
  var summary = Summary.of(all_edges(span(1, 3), span(11, 13)))
  rewire(edit summary, 3, [])
  expect_saving(summary, Saving { edges: 6, links: 1, exceptions: 3 })
  expect summary.remove_node(1)
  expect_saving(summary, Saving { edges: 3, links: 0, exceptions: 3 })
  expect summary.remove_node(3)
  expect_saving(summary, Saving { edges: 3, links: 1, exceptions: 0 })
  expect summary.remove_node(2)
  expect_saving(summary, Saving { edges: 0, links: 0, exceptions: 0 })
  expect summary.describe() == Description { groups: [[11, 12, 13]] }
  expect not summary.remove_node(2)

  summary.add_edge(1, 11)
  expect_saving(summary, Saving { edges: 1, links: 0, exceptions: 1 })
  expect summary.nodes() == [11, 12, 13, 1]
  expect summary.group_of(1) == [1] and summary.neighbors(1) == [11]
}

test "a removed node is unknown to every call" {
  var summary = Summary.of(all_edges<Text>(["ann", "bo", "cy"], ["tea", "jam"]))
  summary.remove_edge("bo", "tea")
  expect summary.remove_node("bo")
  expect not summary.has_node("bo") and not summary.has_edge("bo", "jam")
  expect summary.neighbors("bo") is none and summary.group_of("bo") is none
  expect summary.explain("bo") is none and summary.misfits(9).is_empty()
  expect not summary.remove_edge("bo", "jam") and not summary.try_merge("bo", "ann")
  expect not summary.try_move(["bo"], :new_group)
  expect not summary.try_move(["ann"], :group_of("bo"))
}

test "a removal takes one node and its edges, and nothing else" (seed: Int, edits: u8, gone: u8) {
  before = edited_summary(seed, edits)
  node = Int(gone % 20)
  var summary = copy before
  expect summary.remove_node(node) == before.has_node(node)
  expect summary.nodes() == before.nodes().filter(other => other != node)
  expect summary.expand().sorted()
    == before.expand().filter(((a, b)) => a != node and b != node).sorted()

  groups = before.describe().groups.map(members => members.filter(other => other != node))
  expect summary.describe().groups.sorted() == groups.filter(members => members.size > 0).sorted()

  // Restoring would rewrite a pair that had been left in its longer form.
  expect_saving(summary, summary.saving())
}

test "a removal tips a pair that the node had no edge in" {
  var summary = staff(1000)
  for person in 0..400 { summary.add_edge(person, -30) }
  for person in 799..1000 { summary.remove_node(person) }
  expect_saving(summary, Saving { edges: 20_189, links: 2, exceptions: 2199 })
  summary.remove_node(798)
  expect_saving(summary, Saving { edges: 20_178, links: 3, exceptions: 398 + 1798 })
  expect summary.describe().missing.size == 398
}

test "removing a node takes no pass over its group or the graph" {
  var graph = Description<Int> { groups: [] }
  graph.links.push((add_group(edit graph, 20_000), add_group(edit graph, 20_000)))
  before = Summary.restore(graph)
  nodes = each(span(1, 19_999), span(2, 20_000).reversed())
  after = in_time(time_per_entry * 20_000, before, summary => {
    for node in nodes { summary.remove_node(node) }
    summary.saving()
  })

  expect after.edges == 20_000 and after.entries() == 1
}

test "removing a role is quick if its people have home folders" {
  expect removed_in_time(staff(10_000), span(0, 9999))
    == Saving { edges: 110_000, links: 1, exceptions: 10_000 }
}

test "removing a role is quick, whatever its people have of their own" (extras: Extras, seed: Int) {
  var rng = random.new(seed), people = span(0, 1999)
  rng.shuffle(edit people)
  expect removed_in_time(extras.staff(2000, seed), people).links == 1
}
