// The materials that can be bought, read from a CSV price list with a row for each thickness.
import csv
import unicode
import ./models {
  FlowResistivity, HoleDiameter, Holes, Hundredths, Millimeters, Model, OpenPercent,
}

// Per square meter, in any one currency.
pub type Money = Decimal(2)
pub type Price = Money where 0 <= it <= 1_000_000_000

pub data Offer { thickness: Millimeters, price: Price }

// A stack's cell in the CSV begins with a name, and a spreadsheet would take these for a formula.
pub type Name = Text where it.size > 0 and it[0] is not '=' | '@' | '+' | '-'

pub data Material { name: Name, model: Model, offers: List<Offer> }

// No thickness is listed twice.
pub spec fn Material.has_one_price_each(self) -> Bool {
  every i in 0..@offers.size, k in 0..i { @offers[k].thickness != @offers[i].thickness }
}

pub fn Material.price(self, thickness: Millimeters) -> Price? {
  claim (result is none) == @offers.all(offer => offer.thickness != thickness)
  claim if result is some(price) { @offers.has(Offer { thickness, price }) }

  @offers.first_where(offer => offer.thickness == thickness)?.price
}

pub table Problem   | message: Str {
  bad_name          | "a material's name can't be empty, begin with -, = or @, or have a +, a : or a control character"
  needs_resistivity | "a porous material needs a flow_resistivity, and no hole_mm or open_percent"
  needs_holes       | "a perforated sheet needs a hole_mm and an open_percent, and no flow_resistivity"
  needs_nothing     | "air has no flow_resistivity, hole_mm or open_percent"
  changed_material  | "an earlier row gives this material another model or other properties"
  repeated_offer    | "an earlier row has this material in this thickness"
}

pub data BadRow { line: Int, problem: Problem }

pub BadRow is Shown {
  fn text(self) -> Text { "line {@line}: {@problem.message}" }
}

pub type NoRows {}

pub NoRows is Shown {
  fn text(self) -> Text { "it lists no materials" }
}

type ModelName = air | miki | allard_champoux | perforated

data Row {
  material: Text,
  model: ModelName,
  thickness_mm: Millimeters,
  price: Price,
  flow_resistivity: FlowResistivity?,
  hole_mm: HoleDiameter?,
  open_percent: OpenPercent?,
}

Row is csv.Csv

// A name has to survive being printed in a stack, and passed back on the command line. The reader
// trims only ASCII's spaces, and a spreadsheet may trim the others from a formula.
fn read_name(text: Str) -> Name? {
  if text.chars.any(c => c is '+' | ':' or c.is_unsafe_to_print()) { return none }
  if unicode.trim(text).get(0) is some('=' | '@') { return none }
  Name.of(text)
}

fn Row.to_model(self) -> Model {
  match (@model, @flow_resistivity, @hole_mm, @open_percent) {
    (:air, none, none, none) => :air
    (:miki, some(resistivity), none, none) => :miki(resistivity)
    (:allard_champoux, some(resistivity), none, none) => :allard_champoux(resistivity)
    (:perforated, none, some(diameter), some(open)) => :perforated(Holes { diameter, open })
    (:air, _, _, _) => fail Problem.needs_nothing
    (:miki | :allard_champoux, _, _, _) => fail Problem.needs_resistivity
    (:perforated, _, _, _) => fail Problem.needs_holes
  }
}

fn add_row(edit materials: Map<Text, Material>, row: Row) {
  proved require every _, material in materials { material.has_one_price_each() }
  claim every _, material in materials { material.has_one_price_each() }

  name = read_name(row.material) else fail Problem.bad_name
  model = row.to_model()
  edit material = materials.get_or_insert(name, Material { name, model, offers: [] })
  if material.model != model { fail Problem.changed_material }
  if material.price(row.thickness_mm) is not none { fail Problem.repeated_offer }
  material.offers.push(Offer { thickness: row.thickness_mm, price: row.price })
}

// Returns the materials in the order in which they first appear.
pub fn parse(text: Str) -> List<Material> {
  claim if succeeds { result.size > 0 }
  claim if succeeds {
    every material in result { material.has_one_price_each() }
  }

  options = csv.RecordOptions {
    allow_missing: ["flow_resistivity", "hole_mm", "open_percent"],
    trim_cells: true,
  }

  var reader = csv.named_reader(text, ','), materials = Map<Text, Material>()
  while reader.next() {
    add_row(edit materials, reader.decode<Row>(options)) catch Problem(problem) {
      fail BadRow { line: reader.line, problem }
    }
  }

  if materials.is_empty() { fail NoRows {} }
  materials.values()
}
