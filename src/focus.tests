import ./absorption
import ./samples

// The sample stock has air gaps.
fn with_gaps(targets: Size, patience: Int) -> Focus {
  limit = choices.Amount { depth: 100, pieces: 1, cost: 10_000 }
  all = choices.all(samples.materials(), [absorption.Target { frequency: 500 }], limit)
  Focus(targets, all, patience)
}

fn sharpened(edit focus: Focus, wastes: [Int]) -> List<(Int, Lens)> {
  for target, waste in wastes { focus.blame(target, waste) }
  expect focus.is_spent
  focus.sharpen()
  focus.closeups.map(closeup => (closeup.target, closeup.lens))
}

test "only the targets that waste the most get closeups, until there are no more" {
  var focus = with_gaps(3, 1)
  focus.blame(1, 9)
  expect not focus.is_spent
  expect sharpened(edit focus, [0, 0, 1000]) == [(2, :bands(12))]
  expect sharpened(edit focus, [300, 0, 1000]) == [(2, :points), (2, :bands(12)), (0, :bands(12))]
  expect sharpened(edit focus, [0, 0, 1000]).last() == (2, :bands(72))
  expect sharpened(edit focus, [0, 0, 1000]).last() == (2, :bands(216))

  focus.blame(2, 1_000_000_000)
  expect not focus.is_spent
  expect sharpened(edit focus, [0, 1000, 0]).has((1, :bands(12)))
}

test "without air gaps, nothing comes after points" {
  var focus = Focus(1, [], 0)
  expect sharpened(edit focus, [1]) == [(0, :points)]
  focus.blame(0, 1000)
  expect not focus.is_spent
}

test "a heat that's spent spends the whole search" {
  var focus = Focus(1, [], 100)
  var heat = focus.heat()
  heat.blame(0, 200)
  focus.merge(heat)
  expect heat.is_spent and focus.is_spent
}

test "there's no closeup that the catalog is too large for" {
  var focus = Focus { ..with_gaps(2, 0), most_blocks: 21 }
  expect sharpened(edit focus, [1, 2]) == [(1, :bands(12))]
  focus.blame(each(0, 1), 1000)
  expect not focus.is_spent
}
