import ./samples

test "a stack has a depth, a cost and a text that reads back" {
  materials = samples.materials()
  stack = parse("board:6+wool:50+wool:25", materials)
  expect depth(stack) == 81 and cost(stack, materials) == 21.00
  expect text(stack, materials) == "board:6 + wool:50 + wool:25"
  expect parse(text(stack, materials), materials) == stack
}

test "a thickness that isn't stocked has no cost" {
  materials = samples.materials()
  expect cost(parse("wool:50+air:26", materials), materials) is none
}

test "only touching pieces of one material are joined" {
  materials = samples.materials()
  stack = parse("wool:50+wool:25+air:10+wool:25", materials)
  expect layers(stack, materials).map(layer => Int(layer.thickness)) == [75, 10, 25]
}

test "a stack that can't be predicted is refused" {
  materials = samples.materials()
  expect parse(each("", "wool", "wool:0", "wool:2.5", "wool:50+"), materials) fails :bad_piece
  expect parse("felt:50", materials) fails :unknown_material
  expect parse("wool:10000+wool:1", materials) fails :too_deep
  expect parse("wool:50+board:6", materials) fails :blocked_holes
  expect parse("board:6+board:6+air:25", materials) fails :blocked_holes
}
