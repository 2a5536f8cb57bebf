// Finds the best of all the stacks that can be built within the limits.
//
// Nearly all of them are ruled out by a ceiling on their score (ranking.stet), and the few that are
// left are scored (contest.stet). The result is what scoring every one would give.
import parallel
import ./absorption { Target }
import ./brief { Brief }
import ./census { Count }
import ./choices
import ./field { Incidence }
import ./limits { Limits }
import ./ranking
import ./shortlist { Places }
import ./stacks { Rated }
import ./stock { Material }

pub data Outcome { best: List<Rated>, compared: Count }

pub fn best(
  materials: [Material],
  targets: [Target],
  incidence: Incidence,
  limits: Limits,
  places: Places,
) -> Outcome {
  proved require every material in materials { material.has_one_price_each() }

  // Every stack fits the depth, and has only stocked thicknesses.
  claim every rated in result.best { rated.stack.sum(piece => piece.thickness) <= limits.depth }
  claim every rated in result.best, piece in rated.stack { stacks.is_stocked(piece, materials) }

  // It keeps to the number of pieces, and to the budget if there is one.
  claim every rated in result.best { rated.stack.size <= limits.pieces }
  claim if limits.budget is some(budget) {
    every rated in result.best {
      stacks.cost(rated.stack, materials) is some(cost) and cost <= budget
    }
  }

  // Each has a score, and the higher ones come first.
  claim every i in 0..result.best.size, k in i..result.best.size {
    result.best[i].score is some(first) and result.best[k].score is some(later) and first >= later
  }

  outcome = find(materials, targets, incidence, limits, places)
  if not outcome.best.all(rated => limits.allow(rated.stack, materials)) {
    panic("the search only builds stacks that are within the limits")
  }

  outcome
}

// The search itself keeps to the limits, without the help of the check above.
fn find(
  materials: [Material],
  targets: [Target],
  incidence: Incidence,
  limits: Limits,
  places: Places,
) -> Outcome {
  proved require every material in materials { material.has_one_price_each() }
  claim every rated in result.best { limits.are_kept_by(rated.stack, materials) }

  limit = limits.amount()
  all = choices.all(materials, targets, limit)
  brief = Brief { choices: all, targets, incidence, limit }

  // Counting fills the time that other cores would spend waiting for the search.
  (finalists, compared) = parallel.both_complete(
    () => ranking.best(brief, places),
    () => census.count(all, targets, limit),
  )
  prove every entry in finalists.entries { limits.are_kept_by(entry.stack, materials) } by {
    choices.path_adds_up(entry.path, all, materials)
  }

  ranked = finalists.entries.map(entry => Rated { stack: entry.stack, score: entry.rank.score })
  Outcome { best: ranked, compared }
}
