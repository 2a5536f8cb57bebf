// The slabs that a search picks among, and the rules for putting them together.
import ./absorption { Layer, Target }
import ./models { Range }
import ./slabs
import ./stacks { Piece }
import ./stock { Material }

// What a part of a stack uses up, or the limit on what it may. The cost is in hundredths.
pub data Amount { depth: Int, pieces: Int, cost: Int }

pub const nothing = Amount { depth: 0, pieces: 0, cost: 0 }

pub fn Amount.plus(self, other: Amount) -> Amount {
  Amount { depth: @depth + other.depth, pieces: @pieces + other.pieces, cost: @cost + other.cost }
}

pub fn Amount.minus(self, other: Amount) -> Amount {
  Amount { depth: @depth - other.depth, pieces: @pieces - other.pieces, cost: @cost - other.cost }
}

pub fn Amount.least(self, other: Amount) -> Amount {
  Amount {
    depth: min(@depth, other.depth),
    pieces: min(@pieces, other.pieces),
    cost: min(@cost, other.cost),
  }
}

pub fn Amount.fits(self, limit: Amount) -> Bool {
  (@depth <= limit.depth) & (@pieces <= limit.pieces) & (@cost <= limit.cost)
}

// Two slabs can touch only if their kinds differ. Each fluid model is a kind, since two slabs of
// it are tried as a single thicker one. The sheets are all one kind, since they'd block each
// other's holes.
pub type Kind = Size

pub const sheet: Kind = 0

pub data Choice { layer: Layer, pieces: List<Piece>, amount: Amount, kind: Kind, range: Range }

// Whether the pieces are all stocked, and use just this amount.
pub spec fn Amount.is_used_by(self, pieces: [Piece], materials: [Material]) -> Bool {
  pieces.size == @pieces and stacks.adds_up(pieces, @depth, @cost, materials)
}

// The wall would block a sheet's holes.
pub fn Choice.can_end(self) -> Bool { @kind != sheet }

// Air in front would only move the wall out into the room.
pub fn Choice.can_begin(self) -> Bool { @layer.model is not :air }

// A path is some choices in a row, from the room to the wall, given by their positions among them
// all.
pub spec fn path_depth(path: [Size], all: [Choice]) -> Int {
  path.sum(at => all.get(at)?.amount.depth else 0)
}

pub spec fn path_pieces(path: [Size], all: [Choice]) -> Int {
  path.sum(at => all.get(at)?.amount.pieces else 0)
}

pub spec fn path_cost(path: [Size], all: [Choice]) -> Int {
  path.sum(at => all.get(at)?.amount.cost else 0)
}

pub spec fn path_fits(path: [Size], all: [Choice], limit: Amount) -> Bool {
  path_depth(path, all) <= limit.depth
    and path_pieces(path, all) <= limit.pieces
    and path_cost(path, all) <= limit.cost
}

pub spec fn path_stack(path: [Size], all: [Choice]) -> [Piece] {
  at = path.last() else return []
  path_stack(path[..path.size - 1], all) + if at < all.size { all[at].pieces[..] } else { [] }
}

// A tie in all else goes to the earlier path. They're compared from the wall outward, because the
// stacks in one branch of backs.stet end alike, and so can all lose a tie at once.
pub fn is_earlier(path: [Size], other: [Size]) -> Bool {
  for from_wall in 1..=min(path.size, other.size) {
    (own, theirs) = (path[path.size - from_wall], other[other.size - from_wall])
    if own != theirs { return own < theirs }
  }

  path.size < other.size
}

// The choice that's on the wall and the one in front of it, or 0 if there isn't one. A path that
// has a later ending than another is never the earlier.
pub type Ending = (u32, u32)

pub inline fn ending(path: [Size]) -> Ending {
  (u32(path[path.size - 1]), u32(path.get(path.size - 2) else 0))
}

// Returns the pieces of a path.
pub fn stack(path: [Size], all: [Choice]) -> List<Piece> {
  claim result == path_stack(path, all)

  var pieces = List<Piece>()
  for at in path { pieces.extend(all[at].pieces) }

  pieces
}

// What a path uses is what its pieces do.
pub proof fn path_adds_up(path: [Size], all: [Choice], materials: [Material]) {
  require every choice in all { choice.amount.is_used_by(choice.pieces, materials) }
  claim path_stack(path, all).size == path_pieces(path, all)
  claim stacks.adds_up(
    path_stack(path, all),
    path_depth(path, all),
    path_cost(path, all),
    materials,
  )

  if not path.is_empty() { path_adds_up(path[..path.size - 1], all, materials) }
}

// A path among some of the choices uses the same, once it has their `positions` among them all.
pub proof fn renumbered_path(path: [Size], fewer: [Choice], positions: [Size], all: [Choice]) {
  require fewer.size == positions.size and every at in path { at < positions.size }
  require every at, position in positions { all.get(position)?.amount == fewer[at].amount }
  claim every limit: Amount {
    path_fits(path.map(at => positions[at]), all, limit) == path_fits(path, fewer, limit)
  }
}

// Returns the slabs that fit, and have a target within their range, thinnest first.
pub fn all(materials: [Material], targets: [Target], limit: Amount) -> List<Choice> {
  proved require every material in materials { material.has_one_price_each() }
  claim every choice in result { choice.amount.is_used_by(choice.pieces, materials) }

  slabs.all(materials, limit.depth, limit.pieces).filter_map(slab => {
    model = materials[slab.material].model
    range = model.range(slab.thickness)
    amount = Amount { depth: slab.thickness, pieces: slab.pieces.size, cost: slab.cost.units }
    if not amount.fits(limit) or not targets.any(target => range.has(target.frequency)) {
      return none
    }

    Choice {
      layer: Layer { model, thickness: slab.thickness },
      pieces: slab.pieces,
      amount,
      kind: if model is :perforated(_) { sheet } else { slab.material + 1 },
      range,
    }
  })
}
