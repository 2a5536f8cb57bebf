test "only a comma or a double quote gets a cell quoted" {
  cell = each("", "a b", "it's", "a;b", "=a", "\\.", "laine é", "\u{feff}wool")
  expect line([cell, "1"]) == "{cell},1\n"
  expect line([`a,b`, `2"`, `"",`]) == `"a,b","2""",""""","` + "\n"
}

test "a value has three decimals, and a minus sign only if it's below zero as it's written" {
  (absorption, written) = each(
    (F32(1.0), "1.000"),
    (F32(0.9996), "1.000"),
    (F32(0.0625), "0.063"),
    (F32(-1e-7), "0.000"),
    (F32(-0.012), "-0.012"),
  )

  expect point_cell(Point { frequency: 50, absorption, is_in_range: true }) == written
  expect point_cell(Point { frequency: 50, absorption, is_in_range: false }) == "{written}*"
}
