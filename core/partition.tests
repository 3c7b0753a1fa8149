test "a merge moves every member, and leaves the other group empty" {
  var groups = Partition()
  for _ in 0..5 { _ = groups.add_node() }
  groups.merge(1, 3)
  groups.merge(4, 1)
  groups.merge(0, 2)
  expect groups.group_of == [0, 4, 0, 4, 4]
  expect groups.members == [[0, 2], [], [], [], [4, 1, 3]]
  expect groups.possible_edges(0, 4) == 6
  expect groups.possible_edges(4, 4) == 3
  expect groups.possible_edges(1, 1) == 0
}
