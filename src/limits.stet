// The limits that the user puts on a stack, in `search` and in `room`.
import ./choices { Amount }
import ./models { Millimeters }
import ./stacks { Piece }
import ./stock { Material, Money }

pub type PieceCount = Int where it >= 1

pub data Limits { depth: Millimeters, pieces: PieceCount, budget: Money? = none }

pub spec fn Limits.are_kept_by(self, stack: [Piece], materials: [Material]) -> Bool {
  cost = stack.sum(piece => stacks.listed_price(piece, materials))
  (every piece in stack { stacks.is_stocked(piece, materials) })
    and stack.sum(piece => piece.thickness) <= @depth
    and stack.size <= @pieces
    and cost <= (@budget?.units else cost)
}

// Checks a finished stack from the stock alone, with none of the search's running totals.
pub fn Limits.allow(self, stack: [Piece], materials: [Material]) -> Bool {
  claim if result {
    every piece in stack { stacks.is_stocked(piece, materials) }
  }

  cost = stacks.cost(stack, materials) else return false
  stacks.depth(stack) <= @depth and stack.size <= @pieces and @can_afford(cost)
}

// A piece is at least 1 mm thick, so a stack can't have more pieces than that allows.
pub fn Limits.amount(self) -> Amount {
  Amount { depth: @depth, pieces: min(@pieces, @depth), cost: @budget?.units else Int.max_value() }
}

fn Limits.can_afford(self, cost: Money) -> Bool {
  budget = @budget else return true
  cost <= budget
}
