// Finds the best of all the stacks that can be built within the limits.
//
// Nearly all of them are ruled out by a ceiling on their score (ranking.stet), and the few that are
// left are scored (contest.stet). The result is what scoring every one would give.
import parallel
import ./absorption { Target }
import ./census { Count }
import ./choices { Amount }
import ./contest { Brief }
import ./field { Incidence }
import ./models { Millimeters }
import ./ranking
import ./shortlist { Places }
import ./stacks { Piece, Rated }
import ./stock { Material, Money }

pub type PieceCount = Int where it >= 1

pub data Limits { depth: Millimeters, pieces: PieceCount, budget: Money? = none }

pub data Outcome { best: List<Rated>, compared: Count }

pub fn best(
  materials: [Material],
  targets: [Target],
  incidence: Incidence,
  limits: Limits,
  places: Places,
) -> Outcome {
  proved require every material in materials { material.has_one_price_each() }

  // Every stack fits the depth, and has only stocked thicknesses.
  claim every rated in result.best { rated.stack.sum(piece => piece.thickness) <= limits.depth }
  claim every rated in result.best, piece in rated.stack { stacks.is_stocked(piece, materials) }

  // It keeps to the number of pieces, and to the budget if there is one.
  claim every rated in result.best { rated.stack.size <= limits.pieces }
  claim if limits.budget is some(budget) {
    every rated in result.best {
      stacks.cost(rated.stack, materials) is some(cost) and cost <= budget
    }
  }

  // Each has a score, and the higher ones come first.
  claim every i in 0..result.best.size, k in i..result.best.size {
    result.best[i].score is some(first) and result.best[k].score is some(later) and first >= later
  }

  outcome = find(materials, targets, incidence, limits, places)
  if not outcome.best.all(rated => limits.allow(rated.stack, materials)) {
    panic("the search only builds stacks that are within the limits")
  }

  outcome
}

// The search itself keeps to the limits, without the help of the check above.
fn find(
  materials: [Material],
  targets: [Target],
  incidence: Incidence,
  limits: Limits,
  places: Places,
) -> Outcome {
  proved require every material in materials { material.has_one_price_each() }
  claim every rated in result.best { limits.are_kept_by(rated.stack, materials) }

  limit = limits.amount()
  all = choices.all(materials, targets, limit)
  brief = Brief { choices: all, targets, incidence, limit }

  // Counting fills the time that other cores would spend waiting for the search.
  (finalists, compared) = parallel.both_complete(
    () => ranking.best(brief, places),
    () => census.count(all, targets, limit),
  )
  prove every entry in finalists.entries { limits.are_kept_by(entry.stack, materials) } by {
    choices.path_adds_up(entry.path, all, materials)
  }

  ranked = finalists.entries.map(entry => Rated { stack: entry.stack, score: entry.rank.score })
  Outcome { best: ranked, compared }
}

pub spec fn Limits.are_kept_by(self, stack: [Piece], materials: [Material]) -> Bool {
  cost = stack.sum(piece => stacks.listed_price(piece, materials))
  (every piece in stack { stacks.is_stocked(piece, materials) })
    and stack.sum(piece => piece.thickness) <= @depth
    and stack.size <= @pieces
    and cost <= (@budget?.units else cost)
}

// Checks a finished stack from the stock alone, with none of the search's running totals.
fn Limits.allow(self, stack: [Piece], materials: [Material]) -> Bool {
  claim if result {
    every piece in stack { stacks.is_stocked(piece, materials) }
  }

  cost = stacks.cost(stack, materials) else return false
  stacks.depth(stack) <= @depth and stack.size <= @pieces and @can_afford(cost)
}

// A piece is at least 1 mm thick, so a stack can't have more pieces than that allows.
pub fn Limits.amount(self) -> Amount {
  Amount { depth: @depth, pieces: min(@pieces, @depth), cost: @budget?.units else Int.max_value() }
}

fn Limits.can_afford(self, cost: Money) -> Bool {
  budget = @budget else return true
  cost <= budget
}
