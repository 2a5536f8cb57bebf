// Scores the stacks that a walk couldn't rule out.
//
// Scoring at every angle is slow, and much cheaper for many stacks at once. So they wait, the most
// hopeful go first, and most of the others are beaten before their turn.
import ./brief { Brief }

// Keeps the best stacks so far, and scores others against them.
pub trait Scorer {
  // A stack that's waiting, with the best that it could turn out to be.
  type Hope: Owned + Copy

  spec hope_fits(hope: Self.Hope, brief: Brief) -> Bool

  // Whether the stacks that it has scored all fit.
  spec scored_fit(self, brief: Brief) -> Bool

  is_more_hopeful(hope: Self.Hope, other: Self.Hope) -> Bool

  // Whether even the best that it could be has no place.
  is_beaten(self, hope: Self.Hope) -> Bool

  score(edit self, batch: [Self.Hope], brief: Brief)
    proved require @scored_fit(brief) and every hope in batch { Self.hope_fits(hope, brief) }
    claim @scored_fit(brief)
}

// Scoring this many at once shares enough of their layers.
pub const min_size = 16

// A batch can't gain from its own finds, so it has no more than this many.
const max_size = 1024

// Scores one batch, and then larger ones until no more than `allowed` stacks are left. Returns
// those that are.
pub fn score_until<S: Scorer>(
  edit scorer: S,
  take waiting: List<S.Hope>,
  allowed: Size,
  brief: Brief,
  first_size: Size = min_size,
) -> List<S.Hope> {
  proved require scorer.scored_fit(brief) and every hope in waiting { S.hope_fits(hope, brief) }
  claim scorer.scored_fit(brief) and every hope in result { S.hope_fits(hope, brief) }
  claim result.size <= allowed

  var left = take waiting, size = first_size
  left.retain(hope => not scorer.is_beaten(hope))
  left.sort_with((a, b) => S.is_more_hopeful(b, a))
  while not left.is_empty() {
    scorer.score(left.split_off(max(left.size - size, 0)), brief)
    left.retain(hope => not scorer.is_beaten(hope))
    if left.size <= allowed { break }
    size = min(4 * size, max_size)
  }

  left
}
