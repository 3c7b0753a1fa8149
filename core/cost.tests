test "a nearly full block is a link and its missing edges" {
  block = Block { edges: 10, possible: 12 }
  expect block.prefers_link() and block.entries() == 3
}

test "a sparse block is a list of its edges" {
  block = Block { edges: each(0..=6), possible: 12 }
  expect not block.prefers_link() and block.entries() == block.edges
}

test "a tie goes to the list" {
  expect not Block { edges: 1, possible: 1 }.prefers_link()
  expect not Block { edges: 5, possible: 9 }.prefers_link()
}
