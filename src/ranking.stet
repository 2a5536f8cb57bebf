// The referee of a search for the highest scores. It compares ceilings with a contest's bar.
import cpu/simd512
import ./absorption
import ./backs { Node }
import ./brief { Brief }
import ./catalog { Catalog }
import ./choices { Amount }
import ./contest { Bar, Contest, entry_fits }
import ./discs { Packed }
import ./shortlist { Places, Rank, Shortlist }
import ./spans { Span }
import ./transfers { Row, lanes }
import ./walk { Front, Job, Progress, Referee }

// Returns the best stacks.
pub fn best(brief: Brief, places: Places) -> Shortlist {
  claim every entry in result.entries { entry_fits(entry, brief.choices, brief.limit) }

  job = Job(brief, :on_the_mean)
  var ranking = Ranking(Contest(places), job.catalog), progress = Progress()
  if not job.run(edit ranking, edit progress) { panic("a ranking is never spent") }
  ranking.contest.shortlist
}

// The bar, as the most that a stack may miss in one set of bands.
data Allowance { to_tie: F32, to_beat: F32, rival: Amount }

fn Allowance.new(bar: Bar, span: Span) -> Allowance {
  Allowance {
    to_tie: span.most_missed(bar.to_tie),
    to_beat: span.most_missed(bar.to_beat),
    rival: bar.rival,
  }
}

// For stacks that use at least this much.
inline fn Allowance.most_missed(self, used: Amount) -> F32 {
  if contest.loses_ties(used, @rival) { @to_beat } else { @to_tie }
}

// The walk drops the stacks that miss more than their allowance. That never drops one that has a
// place, so long as its ceiling is a millionth above the least mean that gets its score.
pub proof fn pruning_spares_a_place(
  field: Contest,
  span: Span,
  rank: Rank,
  least: Amount,
  missed: F32,
) {
  require not field.shortlist.rules_out(rank), contest.uses_at_least(rank, least)
  require 0.0 <= missed <= 2.0, span.ceiling(missed) >= absorption.least_mean(rank.score) + 1e-6
  claim missed <= Allowance(field.bar(), span).most_missed(least) by {
    needed = field.bar().mean_needed(least)
    prove -1.0 <= needed <= absorption.least_mean(rank.score) + 1e-9
    prove span.ceiling(missed) >= needed + 9e-7

    // This is the claim of `most_missed`, and the allowance is its answer for what's needed.
    prove missed <= span.most_missed(needed)
  }
}

// `allowance` is for the coarse bands.
type Ranking { contest: Contest, allowance: Allowance, sums: List<Row> = [] }

fn Ranking.new(take contest: Contest, catalog: Catalog) -> Ranking {
  Ranking { allowance: Allowance(contest.bar(), catalog.coarse.spans.of_the_mean()), contest }
}

Ranking is Referee {
  spec fn fits(self, brief: Brief) -> Bool { @contest.fits(brief) }
  spec fn is_settled(self) -> Bool { @contest.is_settled() }

  fn is_spent(self) -> Bool { false }
  fn heat(self, catalog: Catalog) -> Ranking { Ranking(@contest.heat(), catalog) }
  fn merge(edit self, take heat: Ranking) { @contest.merge(take heat.contest) }
  fn review(edit self, brief: Brief) { @contest.review(brief) }
  fn settle(edit self, brief: Brief) { @contest.settle(brief) }

  fn is_hopeful(self, front: Front, back: [Packed], least: Amount) -> Bool {
    least_missed(front, back) <= @allowance.most_missed(front.used.plus(least))
  }

  simd fn keep_hopeful(edit self, front: Front, edit nodes: List<u32>, all: [Node]) {
    simd512.enable()

    // Adding across lanes has a loop of its own, since it would hold up the next test.
    @sums.grow_to(nodes.size, [0.0; lanes])
    span = front.spans.of_the_mean()
    edit sums = @sums[..nodes.size]
    for at in 0..nodes.size {
      enclosed = all[Int(nodes[at])].discs[..]
      sums[at] = if enclosed.is_empty() {
        [0.0; lanes]
      } else {
        span.least_missed(front.fronts, enclosed)
      }
    }

    var hopeful = 0
    for at in 0..nodes.size {
      used = front.used.plus(all[Int(nodes[at])].least)
      nodes[hopeful] = nodes[at]
      hopeful += Int(transfers.total(sums[at]) <= @allowance.most_missed(used))
    }

    nodes.truncate(hopeful)
  }

  fn enter(edit self, path: [Size], front: Front, last: [Packed], catalog: Catalog, brief: Brief) {
    ceiling = front.spans.of_the_mean().ceiling(least_missed(front, last))
    if @contest.enter(path, front.used, ceiling, brief) {
      @allowance = Allowance(@contest.bar(), catalog.coarse.spans.of_the_mean())
    }
  }
}

// Returns a floor under what's missed with this back behind the front.
simd fn least_missed(front: Front, back: [Packed]) -> F32 {
  simd512.enable()
  transfers.total(front.spans.of_the_mean().least_missed(front.fronts, back))
}
