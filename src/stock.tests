import ./samples

const header = "{samples.full_header}\n"

fn complaint(rows: Str) -> Text {
  _ = parse(header + rows) catch e { return "{e}" }
  ""
}

test "rows with one name make one material" {
  rows = "wool,miki,50,5.5,9000,,\nboard,perforated,6,11,,5,0.5\n\n wool , miki ,25,3,9000,,\n"
  [wool, board] = parse(header + rows) else panic("there are two names")
  expect wool.name == "wool" and wool.model == :miki(9000)
  expect wool.price(50) == 5.50 and wool.price(25) == 3.00 and wool.price(75) is none
  expect board.model == :perforated(Holes { diameter: 5, open: 0.5 })
}

test "columns that no row needs can be left out" {
  expect parse("price,material,model,thickness_mm\r\n0,gap,air,10\r\n")
    == [Material { name: "gap", model: :air, offers: [Offer { thickness: 10, price: 0 }] }]
}

test "a row that makes no sense is refused with its line" {
  (row, problem) = each(
    ("a+b,air,10,0,,,", Problem.bad_name),
    ("a:b,air,10,0,,,", Problem.bad_name),
    ("-a,air,10,0,,,", Problem.bad_name),
    ("=a,air,10,0,,,", Problem.bad_name),
    (" @a,air,10,0,,,", Problem.bad_name),
    ("\u{a0}=a,air,10,0,,,", Problem.bad_name),
    ("a\u{1b},air,10,0,,,", Problem.bad_name),
    ("gap,air,10,0,9000,,", Problem.needs_nothing),
    ("felt,miki,10,0,,,", Problem.needs_resistivity),
    ("felt,allard_champoux,10,0,9000,5,", Problem.needs_resistivity),
    ("board,perforated,10,0,,5,", Problem.needs_holes),
    ("wool,miki,25,3,9001,,", Problem.changed_material),
    ("wool,miki,50,3,9000,,", Problem.repeated_offer),
  )

  expect complaint("wool,miki,50,5.5,9000,,\n{row}\n") == "line 3: {problem.message}"
}

test "a number that's out of range is refused with its column" {
  (row, column) = each(
    ("gap,air,12.5,0,,,", "thickness_mm"),
    ("gap,air,0,0,,,", "thickness_mm"),
    ("gap,air,10,-1,,,", "price"),
    ("gap,foam,10,0,,,", "model"),
    ("wool,miki,10,0,9,,", "flow_resistivity"),
    ("board,perforated,10,0,,0,1", "hole_mm"),
    ("board,perforated,10,0,,1,79", "open_percent"),
  )

  expect complaint(row).contains(column)
}

test "a damaged list is read or refused, and never panics" (position: u16, new_byte: u8?) {
  var bytes = concat([header, "wool,miki,50,5.5,9000,,\nboard,perforated,6,11,,5,0.5\n"])
  index = Int(position) % bytes.size
  if new_byte is some(byte) { bytes[index] = byte } else { bytes.truncate(index) }
  _ = parse(bytes.utf8_lossy()) catch _ { return }
}
