// The thicknesses that one material can be built up to from stocked pieces. The search picks among
// these, so it doesn't try 25 + 50, 50 + 25 and 25 + 25 + 25 as if they sounded different.
import ./models { Millimeters }
import ./stacks { Piece }
import ./stock { Material, Money }

// Touching pieces of one material, thickest first.
pub data Slab { material: Size, thickness: Millimeters, cost: Money, pieces: List<Piece> }

pub spec fn Slab.adds_up(self, materials: [Material]) -> Bool {
  stacks.adds_up(@pieces, @thickness, @cost.units, materials)
}

// Returns the slabs of every material, thinnest first. One thickness may have several, if more
// pieces make it cheaper, since the search may not have those to spare.
pub fn all(materials: [Material], depth: Millimeters, max_pieces: Size) -> List<Slab> {
  proved require every material in materials { material.has_one_price_each() }
  claim every slab in result { slab.adds_up(materials) }

  var slabs = List<Slab>()
  for index in 0..materials.size {
    slabs.append(of_material(index, materials, depth, max_pieces))
  }

  slabs.sorted_by(slab => slab.thickness)
}

fn of_material(
  index: Size,
  materials: [Material],
  depth: Millimeters,
  max_pieces: Size,
) -> List<Slab> {
  proved require index < materials.size and materials[index].has_one_price_each()
  claim every slab in result { slab.adds_up(materials) }

  material = materials[index]
  var newest = material.offers.filter(offer => offer.thickness <= depth).map(offer => Slab {
    material: index,
    thickness: offer.thickness,
    cost: offer.price,
    pieces: [Piece { material: index, thickness: offer.thickness }],
  })

  if not stacks.can_cover(material.model, material.model) { return newest }

  var slabs = List<Slab>(), lowest_cost = Map<Int, Money>()
  while newest.first() is some(first) and first.pieces.size <= max_pieces {
    for slab in newest { lowest_cost[slab.thickness] = slab.cost }
    slabs.extend(newest)
    newest = with_another_piece(newest, index, materials, depth, edit lowest_cost)
  }

  slabs
}

// Returns the cheapest slab of each thickness that has one piece more than these, if it costs less
// than any before it.
fn with_another_piece(
  slabs: [Slab],
  index: Size,
  materials: [Material],
  depth: Millimeters,
  edit lowest_cost: Map<Int, Money>,
) -> List<Slab> {
  proved require index < materials.size and materials[index].has_one_price_each()
  proved require every slab in slabs { slab.material == index and slab.adds_up(materials) }
  claim every slab in result { slab.material == index and slab.adds_up(materials) }

  proof offers_are_listed(index, materials)
  var cheaper = Map<Int, Slab>()
  for slab in slabs {
    invariant every _, each in cheaper { each.material == index and each.adds_up(materials) }

    for offer in materials[index].offers {
      invariant every _, each in cheaper { each.material == index and each.adds_up(materials) }

      (thickness, cost) = (slab.thickness + offer.thickness, slab.cost + offer.price)
      if thickness > depth { continue }
      if lowest_cost.get(thickness) is some(lowest) and lowest <= cost { continue }

      piece = Piece { material: slab.material, thickness: offer.thickness }
      pieces = (slab.pieces + [piece]).sorted_by(each => -each.thickness)
      lowest_cost[thickness] = cost
      cheaper[thickness] = Slab { material: slab.material, thickness, cost, pieces }
    }
  }

  cheaper.values()
}

proof fn offers_are_listed(index: Size, materials: [Material]) {
  require index < materials.size, materials[index].has_one_price_each()
  claim every offer in materials[index].offers {
    piece = Piece { material: index, thickness: offer.thickness }
    stacks.is_stocked(piece, materials)
      and stacks.listed_price(piece, materials) == offer.price.units
  }
}
