// The thicknesses that one material can be built up to from stocked pieces. The search picks among
// these, so it doesn't try 25 + 50, 50 + 25 and 25 + 25 + 25 as if they sounded different.
import ./models { Millimeters }
import ./stacks { Piece }
import ./stock { Material, Money }

// Touching pieces of one material, thickest first.
pub data Slab { material: Size, thickness: Millimeters, cost: Money, pieces: List<Piece> }

// Returns the slabs of every material, thinnest first. One thickness may have several, if more
// pieces make it cheaper, since the search may not have those to spare.
pub fn all(materials: [Material], depth: Millimeters, max_pieces: Size) -> List<Slab> {
  var slabs = List<Slab>()
  for index, material in materials {
    slabs.append(of_material(index, material, depth, max_pieces))
  }

  slabs.sorted_by(slab => slab.thickness)
}

fn of_material(
  index: Size,
  material: Material,
  depth: Millimeters,
  max_pieces: Size,
) -> List<Slab> {
  var newest = material.offers.filter(offer => offer.thickness <= depth).map(offer => Slab {
    material: index,
    thickness: offer.thickness,
    cost: offer.price,
    pieces: [Piece { material: index, thickness: offer.thickness }],
  })

  if not stacks.can_cover(material.model, material.model) { return newest }

  var slabs = List<Slab>(), lowest_cost = Map<Int, Money>()
  while newest.first() is some(first) and first.pieces.size <= max_pieces {
    for slab in newest { lowest_cost[slab.thickness] = slab.cost }
    slabs.extend(newest)
    newest = with_another_piece(newest, material, depth, edit lowest_cost)
  }

  slabs
}

// Returns the cheapest slab of each thickness that has one piece more than these, if it costs less
// than any before it.
fn with_another_piece(
  slabs: [Slab],
  material: Material,
  depth: Millimeters,
  edit lowest_cost: Map<Int, Money>,
) -> List<Slab> {
  var cheaper = Map<Int, Slab>()
  for slab in slabs {
    for offer in material.offers {
      (thickness, cost) = (slab.thickness + offer.thickness, slab.cost + offer.price)
      if thickness > depth { continue }
      if lowest_cost.get(thickness) is some(lowest) and lowest <= cost { continue }

      piece = Piece { material: slab.material, thickness: offer.thickness }
      pieces = (slab.pieces + [piece]).sorted_by(each => -each.thickness)
      lowest_cost[thickness] = cost
      cheaper[thickness] = Slab { material: slab.material, thickness, cost, pieces }
    }
  }

  cheaper.values()
}
