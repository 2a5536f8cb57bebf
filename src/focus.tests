fn sharpened(edit focus: Focus, wastes: [Int]) -> List<(Int, Int)> {
  for target, waste in wastes { focus.blame(target, waste) }
  expect focus.is_spent
  focus.sharpen()
  focus.closeups.map(closeup => (closeup.target, closeup.blocks))
}

test "only the targets that waste the most get closeups, until there are no more" {
  var focus = Focus(3, [], 1)
  focus.blame(1, 9)
  expect not focus.is_spent
  expect sharpened(edit focus, [0, 0, 1000]) == [(2, 6)]
  expect sharpened(edit focus, [300, 0, 1000]) == [(2, 6), (0, 6), (2, 36)]
  expect sharpened(edit focus, [0, 0, 1000]).last() == (2, 216)

  focus.blame(2, 1_000_000_000)
  expect not focus.is_spent
  expect sharpened(edit focus, [0, 1000, 0]).has((1, 6))
}

test "a heat that's spent spends the whole search" {
  var focus = Focus(1, [], 100)
  var heat = focus.heat()
  heat.blame(0, 100)
  focus.merge(heat)
  expect heat.is_spent and focus.is_spent
}

test "there's no closeup that the catalog has no room for" {
  var focus = Focus { ..Focus(2, [], 0), most_blocks: 13 }
  expect sharpened(edit focus, [1, 2]) == [(1, 6)]
  focus.blame(each(0, 1), 1000)
  expect not focus.is_spent
}
