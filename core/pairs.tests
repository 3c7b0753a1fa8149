test "a pair has no order, and counts once" {
  var pairs = Pairs()
  for _ in 0..3 { pairs.add_id() }
  pairs.toggle(0, 2)
  pairs.toggle(1, 1)
  expect pairs.has(2, 0) and pairs.has(1, 1) and not pairs.has(0, 1)
  expect pairs.size == 2

  pairs.toggle(2, 0)
  pairs.toggle(1, 1)
  expect pairs.size == 0 and pairs.rows.all(row => row.is_empty())
}
