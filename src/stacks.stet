// A construction: pieces of the stock's materials, written as in "board:6 + wool:50 + air:25".
import ./absorption { Layer, Layers, Score, Target }
import ./field { Incidence }
import ./models { Millimeters, Model }
import ./stock { Material, Money }

// `material` is a position in the stock.
pub data Piece { material: Size, thickness: Millimeters }

// From the room to the wall.
pub type Stack = List<Piece>

pub fn depth(stack: [Piece]) -> Int { stack.sum(piece => piece.thickness) }

pub spec fn is_stocked(piece: Piece, materials: [Material]) -> Bool {
  piece.material < materials.size
    and materials[piece.material].offers.any(offer => offer.thickness == piece.thickness)
}

// In hundredths.
pub spec fn listed_price(piece: Piece, materials: [Material]) -> Int {
  material = materials.get(piece.material) else return 0
  offer = material.offers.first_where(each => each.thickness == piece.thickness) else return 0
  offer.price.units
}

// Whether the pieces are all stocked, and add up to this depth and this cost, in hundredths.
pub spec fn adds_up(pieces: [Piece], depth: Int, cost: Int, materials: [Material]) -> Bool {
  (every piece in pieces { is_stocked(piece, materials) })
    and pieces.sum(piece => piece.thickness) == depth
    and pieces.sum(piece => listed_price(piece, materials)) == cost
}

// Returns none if a piece isn't stocked in its thickness.
pub fn cost(stack: [Piece], materials: [Material]) -> Money? {
  claim (result is not none) == every piece in stack { is_stocked(piece, materials) }
  claim if result is some(sum) {
    sum.units == stack.sum(piece => listed_price(piece, materials))
  }

  var total: Money = 0
  for piece in stack {
    total += try materials[piece.material].price(piece.thickness)
  }

  total
}

// Whether a layer can go on another, or on the wall if `behind` is none. A wall or another sheet
// would block a sheet's holes, and the model doesn't cover that.
pub fn can_cover(front: Model, behind: Model?) -> Bool {
  front is not :perforated(_) or (behind is some(model) and model is not :perforated(_))
}

fn has_open_holes(stack: [Piece], materials: [Material]) -> Bool {
  var behind: Model? = none
  for piece in reverse stack {
    model = materials[piece.material].model
    if not can_cover(model, behind) { return false }
    behind = model
  }

  true
}

// Returns the stack as sound meets it, with touching pieces of one model as one layer.
pub fn layers(stack: [Piece], materials: [Material]) -> Layers {
  require stack.size > 0

  stack.chunks_by(piece => materials[piece.material].model).map(run => {
    Layer { model: materials[run[0].material].model, thickness: depth(run) }
  })
}

pub fn text(stack: [Piece], materials: [Material], separator: Str = " + ") -> Text {
  stack.map(piece => "{materials[piece.material].name}:{piece.thickness}").join(separator)
}

pub table BadStack | message: Str {
  bad_piece        | "expected pieces such as wool:50+air:25, each of 1 to 10000 whole millimeters"
  unknown_material | "it names a material that isn't in the stock"
  blocked_holes    | "a perforated sheet needs air or a porous material right behind it"
  too_deep         | "it's more than 10000 mm deep"
}

fn parse_piece(written: Str, materials: [Material]) -> Piece {
  (name, some(digits)) = written.cut(':') else fail BadStack.bad_piece
  number = digits.trim().to_int() else fail BadStack.bad_piece
  thickness = Millimeters.of(number) else fail BadStack.bad_piece
  material =
    materials.find_where(each => each.name == name.trim()) else fail BadStack.unknown_material
  Piece { material, thickness }
}

// A stack that's given by hand may have any thicknesses, such as those of a wall that's already
// built.
pub fn parse(written: Str, materials: [Material]) -> Stack {
  stack = written.split('+').map(piece => parse_piece(piece, materials))
  if Millimeters.of(depth(stack)) is none { fail BadStack.too_deep }
  if not has_open_holes(stack, materials) { fail BadStack.blocked_holes }
  stack
}

// A stack with its score, which is none if no target is within its range.
pub data Rated { stack: Stack, score: Score? }

pub fn rate(
  stacks: [Stack],
  materials: [Material],
  targets: [Target],
  incidence: Incidence,
) -> List<Rated> {
  scores = absorption.scores(stacks.map(stack => layers(stack, materials)), targets, incidence)
  List.filled_by(stacks.size, index => Rated { stack: stacks[index], score: scores[index] })
}
