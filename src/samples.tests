// A small stock, and ways to draw others, that several modules' tests share.
import random
import ./absorption { Layer, Target }
import ./choices { Amount, Choice }
import ./field { Incidence }
import ./limits { Limits }
import ./models { Hertz, Holes, Hundredths, Model }
import ./stacks { Piece, Stack }
import ./stock { Material, Money, Offer, Price }

// A stock that has no sheets can leave out their columns.
pub const short_header = "material,model,thickness_mm,price,flow_resistivity"
pub const full_header = "{short_header},hole_mm,open_percent"

// Returns the text of a stock that has these rows.
pub fn listing(rows: [Str], header: Str = full_header) -> Text { "{header}\n{rows.join("\n")}\n" }

pub fn materials_of(rows: [Str], header: Str = full_header) -> List<Material> {
  stock.parse(listing(rows, header)) catch _ { panic("the rows are valid") }
}

const usual_rows = [
  "air,air,25,1,,,",
  "air,air,44,1.50,,,",
  "wool,allard_champoux,25,3,20000,,",
  "wool,allard_champoux,50,7,20000,,",
  "foam,miki,50,12,12000,,",
  "board,perforated,6,11,,4,1",
]

// Its last line has no newline.
pub const price_list: Text = listing(usual_rows).trim_end()

pub fn materials() -> List<Material> { materials_of(usual_rows) }

// Draws evenly on a log scale. Generated inputs lean toward the ends, and so miss resonances.
pub fn draw(edit rng: random.Rng, low: Int, high: Int) -> Int {
  (F64(low) * (F64(high) / F64(low)).pow(rng.float())).round().to_int_clamped(low, high)
}

fn draw_sheet(edit rng: random.Rng) -> Model {
  :perforated(Holes {
    diameter: Hundredths.units(draw(edit rng, 5, 10_000)),
    open: Hundredths.units(draw(edit rng, 1, 7800)),
  })
}

pub fn draw_frequency(edit rng: random.Rng) -> Hertz {
  Hundredths.units(draw(edit rng, 100, 2_000_000))
}

// Draws from the whole of every range.
pub fn draw_layer(edit rng: random.Rng) -> Layer {
  model: Model = match rng.below(6) {
    0 => :miki(draw(edit rng, 100, 10_000_000))
    1 => :allard_champoux(draw(edit rng, 100, 10_000_000))
    2 | 3 => draw_sheet(edit rng)
    else => :air
  }

  Layer { model, thickness: draw(edit rng, 1, 10_000) }
}

// Draws a wall of up to 10 m. Half are only sheets and gaps, which have the narrowest resonances.
pub fn draw_wall(edit rng: random.Rng) -> List<Layer> {
  is_hollow = rng.below(2) == 0
  loop {
    var wall = List<Layer>()
    for _ in 0..draw(edit rng, 1, 4) {
      if is_hollow {
        wall.push(Layer { model: draw_sheet(edit rng), thickness: draw(edit rng, 1, 100) })
        wall.push(Layer { model: :air, thickness: draw(edit rng, 1, 10_000) })
      } else {
        wall.push(draw_layer(edit rng))
      }
    }

    if wall.sum(layer => layer.thickness) <= 10_000 { return wall }
  }
}

// Draws something that a supplier might sell.
pub fn draw_model(edit rng: random.Rng) -> Model {
  match rng.below(6) {
    0 => :miki(draw(edit rng, 1000, 70_000))
    1 | 2 => :allard_champoux(draw(edit rng, 1000, 70_000))
    3 | 4 => :perforated(Holes {
      diameter: Hundredths.units(draw(edit rng, 30, 1500)),
      open: Hundredths.units(draw(edit rng, 10, 2000)),
    })
    else => :air
  }
}

// Some materials are another's under a new name, and prices are round, so that ties are common.
pub fn draw_stock(edit rng: random.Rng, rows: Int) -> List<Material> {
  var stock = List<Material>()
  for _ in 0..rows {
    if stock.is_empty() or rng.below(2) == 0 {
      twin = stock.get(rng.below(4 * stock.size + 1))?.model
      stock.push(Material {
        name: "m{stock.size}",
        model: twin else draw_model(edit rng),
        offers: [],
      })
    }

    edit material = stock[stock.size - 1]
    thickness = if material.model is :perforated(_) {
      1 + rng.below(12)
    } else {
      5 * draw(edit rng, 1, 15)
    }

    if material.price(thickness) is none {
      material.offers.push(Offer { thickness, price: Money.units(100 * rng.below(12)) })
    }
  }

  stock
}

pub fn draw_targets(edit rng: random.Rng) -> List<Target> {
  highest = draw(edit rng, 100, 8000)
  List.filled_by(1 + rng.below(5), _ => Target {
    frequency: Hundredths.units(100 * draw(edit rng, 20, highest)),
    weight: draw(edit rng, 1, 5),
  })
}

pub fn draw_incidence(edit rng: random.Rng) -> Incidence {
  if rng.below(3) == 0 { :at(rng.below(90)) } else { :diffuse }
}

// Like `draw`, but a quarter of the time it's one of the two ends.
pub fn draw_or_end(edit rng: random.Rng, low: Int, high: Int) -> Int {
  match rng.below(8) {
    0 => low
    1 => high
    else => draw(edit rng, low, high)
  }
}

fn draw_extreme_model(edit rng: random.Rng) -> Model {
  match rng.below(7) {
    0 => :miki(draw_or_end(edit rng, 100, 10_000_000))
    1 | 2 => :allard_champoux(draw_or_end(edit rng, 100, 10_000_000))
    3 | 4 => :perforated(Holes {
      diameter: Hundredths.units(draw_or_end(edit rng, 5, 10_000)),
      open: Hundredths.units(draw_or_end(edit rng, 1, 7800)),
    })
    else => :air
  }
}

// Zero, or up to a billion.
fn draw_extreme_price(edit rng: random.Rng) -> Price {
  Money.units(draw_or_end(edit rng, 1, 100_000_000_001) - 1)
}

// Draws a stock that reaches the ends of every limit. All of it fits the depth.
pub fn draw_extreme_stock(edit rng: random.Rng, rows: Int, depth: Int) -> List<Material> {
  var stock = List<Material>()
  for _ in 0..rows {
    if stock.is_empty() or rng.below(3) > 0 {
      stock.push(Material {
        name: "m{stock.size}",
        model: draw_extreme_model(edit rng),
        offers: [],
      })
    }

    edit material = stock[stock.size - 1]
    thickness = draw_or_end(edit rng, 1, depth)
    if material.price(thickness) is none {
      material.offers.push(Offer { thickness, price: draw_extreme_price(edit rng) })
    }
  }

  stock
}

pub fn draw_extreme_targets(edit rng: random.Rng) -> List<Target> {
  List.filled_by(1 + rng.below(3), _ => Target {
    frequency: Hundredths.units(draw_or_end(edit rng, 100, 2_000_000)),
    weight: draw_or_end(edit rng, 1, 1_000_000),
  })
}

// Draws limits, and a stock that's small enough to try every stack within them.
pub fn draw_stock_and_limits(edit rng: random.Rng) -> (List<Material>, Limits) {
  pieces = 1 + rng.below(6)
  materials = draw_stock(edit rng, rows: [30, 20, 10, 6, 4, 3][pieces - 1])
  budget = if rng.below(2) == 0 { none } else { Money.units(draw(edit rng, 500, 4000)) }
  (materials, Limits { depth: draw(edit rng, 30, 150), pieces, budget })
}

// The same, but they reach the ends of every range.
pub fn draw_extreme_stock_and_limits(edit rng: random.Rng) -> (List<Material>, Limits) {
  (pieces, depth) = (1 + rng.below(5), draw_or_end(edit rng, 1, 10_000))
  materials = draw_extreme_stock(edit rng, rows: [20, 12, 7, 5, 4][pieces - 1], depth)
  budget: Money? = if rng.below(3) > 0 { none } else { draw_extreme_price(edit rng) }
  (materials, Limits { depth, pieces, budget })
}

// No two sheets touch, since `predict` refuses that and the search never builds it.
pub fn draw_stack(edit rng: random.Rng, materials: [Material]) -> List<Piece> {
  var stack = List<Piece>()
  for _ in 0..1 + rng.below(3) {
    material = rng.below(materials.size)
    if stack.last() is some(front)
        and not stacks.can_cover(materials[front.material].model, materials[material].model) {
      continue
    }

    stack.push(Piece { material, thickness: draw(edit rng, 1, 1000) })
  }

  stack
}

// Returns every sequence of stocked pieces within the depth and the count, with its cost.
fn every_stack(materials: [Material], depth: Int, pieces: Int) -> List<(Stack, Money)> {
  var found: List<(Stack, Money)> = [([], 0)]
  if pieces == 0 { return found }
  for index, material in materials {
    for offer in material.offers.filter(each => each.thickness <= depth) {
      for (rest, cost) in every_stack(materials, depth - offer.thickness, pieces - 1) {
        found.push(
          (
            [Piece { material: index, thickness: offer.thickness }].list() + rest,
            cost + offer.price,
          )
        )
      }
    }
  }

  found
}

fn is_worth_building(stack: Stack, materials: [Material]) -> Bool {
  is_sheet = stack.map(piece => materials[piece.material].model is :perforated(_))
  not stack.is_empty()
    and materials[stack[0].material].model is not :air
    and not is_sheet[stack.size - 1]
    and every i in 1..stack.size { not (is_sheet[i - 1] and is_sheet[i]) }
}

// Returns every stack that a user could build within the limits, with its cost.
pub fn buildable(materials: [Material], limits: Limits) -> List<(Stack, Money)> {
  every_stack(materials, limits.depth, limits.pieces).filter(((stack, cost)) => {
    is_worth_building(stack, materials) and cost <= (limits.budget else cost)
  })
}

// Returns every path that ends with this one, in the order in which they win ties.
pub fn every_path(all: [Choice], left: Amount, back: List<Size> = []) -> List<List<Size>> {
  behind = back.first().map(index => all[index].kind) else choices.sheet
  var paths = List<List<Size>>()
  for index, choice in all {
    if choice.kind == behind or not choice.amount.fits(left) { continue }
    front: List<Size> = [index]
    longer = front + back
    if choice.layer.model is not :air { paths.push(longer) }
    paths.append(every_path(all, left.minus(choice.amount), longer))
  }

  paths
}
