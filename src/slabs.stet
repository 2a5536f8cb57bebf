// The thicknesses that one model can be built up to from stocked pieces, whatever they're called.
// The search picks among these, so it doesn't try 25 + 50, 50 + 25 and 25 + 25 + 25 as if they
// sounded different.
import ./models { Millimeters }
import ./stacks { Piece }
import ./stock { Material, Money }

// Touching pieces that sound the same, thickest first. `material` is the first one in the stock
// that has their model.
pub data Slab { material: Size, thickness: Millimeters, cost: Money, pieces: List<Piece> }

// Whether it's made of stocked pieces that have its model, and add up to its thickness and cost.
pub spec fn Slab.adds_up(self, materials: [Material]) -> Bool {
  stacks.adds_up(@pieces, @thickness, @cost.units, materials)
    and @material < materials.size
    and every piece in @pieces {
      materials[piece.material].model == materials[@material].model
    }
}

// Returns the slabs of every model, thinnest first. One thickness may have several, if more pieces
// make it cheaper, since the search may not have those to spare.
pub fn all(materials: [Material], depth: Millimeters, max_pieces: Size) -> List<Slab> {
  proved require every material in materials { material.has_one_price_each() }
  claim every slab in result { slab.adds_up(materials) }

  var slabs = List<Slab>()
  for index, material in materials {
    if materials[..index].any(earlier => earlier.model == material.model) { continue }
    slabs.append(of_model(index, materials, depth, max_pieces))
  }

  slabs.sorted_by(slab => slab.thickness)
}

fn of_model(
  index: Size,
  materials: [Material],
  depth: Millimeters,
  max_pieces: Size,
) -> List<Slab> {
  proved require every material in materials { material.has_one_price_each() }
  claim every slab in result { slab.adds_up(materials) }

  model = materials[index].model
  singles = of_one_piece(index, materials, depth)
  if not stacks.can_cover(model, model) { return singles }

  var slabs = List<Slab>(), newest = singles, lowest_cost = Map<Int, Money>()
  while newest.first() is some(first) and first.pieces.size <= max_pieces {
    for slab in newest { lowest_cost[slab.thickness] = slab.cost }
    slabs.extend(newest)
    newest = with_another_piece(newest, singles, index, materials, depth, edit lowest_cost)
  }

  slabs
}

// Returns the cheapest piece of each thickness, among the materials that have the model of `first`.
fn of_one_piece(first: Size, materials: [Material], depth: Millimeters) -> List<Slab> {
  proved require every material in materials { material.has_one_price_each() }
  claim every slab in result { slab.material == first and slab.adds_up(materials) }

  var cheapest = Map<Int, Slab>()
  for index in first..materials.size {
    invariant every _, each in cheapest { each.material == first and each.adds_up(materials) }

    if materials[index].model != materials[first].model { continue }
    for offer in materials[index].offers {
      (thickness, cost) = (offer.thickness, offer.price)
      if thickness > depth { continue }
      if cheapest.get(thickness) is some(held) and held.cost <= cost { continue }

      piece = Piece { material: index, thickness }
      cheapest[thickness] = Slab { material: first, thickness, cost, pieces: [piece] }
    }
  }

  cheapest.values()
}

// Returns the cheapest slab of each thickness that has one piece more than these, if it costs less
// than any before it.
fn with_another_piece(
  slabs: [Slab],
  singles: [Slab],
  first: Size,
  materials: [Material],
  depth: Millimeters,
  edit lowest_cost: Map<Int, Money>,
) -> List<Slab> {
  proved require every slab in slabs { slab.material == first and slab.adds_up(materials) }
  proved require every slab in singles { slab.material == first and slab.adds_up(materials) }
  claim every slab in result { slab.material == first and slab.adds_up(materials) }

  var cheaper = Map<Int, Slab>()
  for slab in slabs {
    invariant every _, each in cheaper { each.material == first and each.adds_up(materials) }

    for single in singles {
      invariant every _, each in cheaper { each.material == first and each.adds_up(materials) }

      (thickness, cost) = (slab.thickness + single.thickness, slab.cost + single.cost)
      if thickness > depth { continue }
      if lowest_cost.get(thickness) is some(lowest) and lowest <= cost { continue }

      pieces = (slab.pieces + single.pieces).sorted_by(each => -each.thickness)
      lowest_cost[thickness] = cost
      cheaper[thickness] = Slab { material: first, thickness, cost, pieces }
    }
  }

  cheaper.values()
}
