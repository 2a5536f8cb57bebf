import ./samples
import ./stacks

test "the final check refuses a stack that breaks any limit" {
  materials = samples.materials()
  limits = Limits { depth: 100, pieces: 2, budget: 14 }
  expect limits.allow(stacks.parse("wool:50+wool:50", materials), materials)
  expect not Limits { ..limits, depth: 99 }.allow(
    stacks.parse("wool:50+wool:50", materials),
    materials,
  )
  for text in ["wool:49", "wool:25+wool:25+air:25", "foam:50+wool:25"] {
    expect not limits.allow(stacks.parse(text, materials), materials)
  }
}
