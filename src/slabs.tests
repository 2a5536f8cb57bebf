import ./samples

fn texts(name: Str, depth: Millimeters, max_pieces: Size) -> List<Text> {
  materials = samples.materials()
  all(materials, depth, max_pieces)
    .filter(slab => materials[slab.material].name == name)
    .map(slab => "{stacks.text(slab.pieces, materials)} = {slab.cost}")
}

test "more pieces are offered only if they're cheaper" {
  expect texts("wool", 75, 3) == [
    "wool:25 = 3.00",
    "wool:50 = 7.00",
    "wool:25 + wool:25 = 6.00",
    "wool:50 + wool:25 = 10.00",
    "wool:25 + wool:25 + wool:25 = 9.00",
  ]
}

test "slabs keep to the depth and the number of pieces" {
  expect texts("air", 68, 9) == ["air:25 = 1.00", "air:44 = 1.50", "air:25 + air:25 = 2.00"]
  expect texts("air", 100, 1) == ["air:25 = 1.00", "air:44 = 1.50"]
  expect texts("air", 24, 9).is_empty()
}

test "sheets aren't doubled up" { expect texts("board", 100, 4) == ["board:6 = 11.00"] }
