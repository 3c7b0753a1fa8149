import graphsummary { Description, Destination, Saving, Summary }

import ./helpers/graphs { all_edges, changed_team, span, team_with_extra_system }

fn expect_refused(before: Summary<Int>, nodes: [Int], destination: Destination<Int>) {
  var summary = copy before
  expect not summary.try_move(nodes, destination)
  expect summary.describe() == before.describe() and summary.expand() == before.expand()
  expect summary.nodes().all(node => summary.group_of(node) == before.group_of(node))
}

test "a move that saves nothing, or isn't of one group's members to another, changes nothing" {
  summary = changed_team()
  expect_refused(summary, [1], :group_of(4))
  expect_refused(summary, [3], :group_of(each(1, 3, 99)))
  expect_refused(summary, [3, 99], :group_of(4))
  expect_refused(summary, [], :group_of(4))
  expect_refused(summary, [3, 4], :new_group)
  expect_refused(summary, [4, 5, 6], :new_group)
}

test "a node that changed role moves to its new group, even if it's named twice" {
  before = changed_team()
  var summary = copy before
  expect summary.try_move(List.filled(each(1, 2), 3), :group_of(4))
  expect summary.saving() == Saving { edges: 18, links: 2, exceptions: 0 }
  expect summary.misfits(10).is_empty()
  expect summary.describe().groups == [[1, 2], [11, 12, 13], [3, 4, 5, 6], [14, 15, 16]]
  expect summary.nodes() == before.nodes()
  expect summary.expand().sorted() == before.expand().sorted()
}

test "nodes may save by leaving together where fewer wouldn't" {
  var summary = team_with_extra_system()
  expect summary.saving().entries() == 5
  expect_refused(summary, [0], :new_group)
  expect_refused(summary, [0, 1], :new_group)
  expect summary.try_move(span(0, 3), :new_group)
  expect summary.saving() == Saving { edges: 44, links: 3, exceptions: 0 }
}

test "moving a whole group is a merge, and leaves no empty group or link" {
  groups: List<List<Int>> = [[1, 2], [3], [4, 5, 6]]
  var summary = Summary.restore(Description { groups, links: [(0, 2), (1, 2)] })
  expect summary.try_move([2, 1], :group_of(3))
  expect summary.describe() == Description { groups: [[1, 2, 3], [4, 5, 6]], links: [(0, 1)] }
}

test "a search still finds a group after its first member has left" {
  var summary = Summary.of(all_edges(span(1, 4), span(11, 13)))
  leaver = each(1..=4)
  for system in span(11, 13) { summary.remove_edge(leaver, system) }
  expect summary.try_move([leaver], :new_group)
  for system in span(11, 13) { summary.add_edge(leaver, system) }
  summary.merge_similar()
  expect summary.saving().entries() == 1
}
