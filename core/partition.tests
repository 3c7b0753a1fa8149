test "a merge moves every member, and leaves the other group empty" {
  var groups = Partition()
  for _ in 0..5 { _ = groups.add_node() }
  groups.merge(1, 3)
  groups.merge(4, 1)
  groups.merge(0, 2)
  expect groups.group_of == [0, 4, 0, 4, 4]
  expect groups.members == [[0, 2], [], [], [], [4, 1, 3]]
  expect groups.possible_edges(0, 4) == 6
  expect groups.possible_edges(4, 4) == 3
  expect groups.possible_edges(1, 1) == 0
}

test "a split uses an empty group's id, and merged groups can still be followed" {
  var groups = Partition()
  for _ in 0..5 { _ = groups.add_node() }
  for gone in 1..4 { groups.merge(0, Id(gone)) }
  expect groups.next_group() == 3

  groups.split(0, [0, 2], 3)
  expect groups.group_of == [3, 0, 3, 0, 4]
  expect groups.members.map(members => members.sorted()) == [[1, 3], [], [], [0, 2], [4]]
  expect groups.successor(0) == 0 and groups.successor(3) == 3

  groups.merge(4, 3)
  expect groups.successor(3) == 4 and groups.next_group() == 3
}
