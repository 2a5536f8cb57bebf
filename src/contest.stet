// The shortlist, and the stacks that may belong on it but haven't been scored yet.
import ./absorption
import ./batches { Scorer }
import ./brief { Brief }
import ./choices { Amount, Choice }
import ./field { Detail }
import ./shortlist { Entry, Places, Rank, Shortlist }
import ./stock { Money }

// Its rank is no better than `hope`.
data Candidate { path: List<Size>, hope: Rank }

spec fn Candidate.fits(self, brief: Brief) -> Bool {
  choices.path_fits(@path, brief.choices, brief.limit)
}

// A stack needs a mean of `to_beat` to have a place, or `to_tie` if it's no dearer than `rival`.
pub data Bar { to_tie: F64, to_beat: F64, rival: Amount }

// Whether every stack that uses at least this much would lose a tie to the rival.
pub inline fn loses_ties(least: Amount, rival: Amount) -> Bool {
  (least.cost > rival.cost) | ((least.cost == rival.cost) & (least.depth > rival.depth))
}

pub spec fn Bar.mean_needed(self, least: Amount) -> F64 {
  if loses_ties(least, @rival) { @to_beat } else { @to_tie }
}

// Whether a stack of this rank could be among those that use at least this much.
pub spec fn uses_at_least(rank: Rank, least: Amount) -> Bool {
  rank.cost.units >= least.cost and rank.depth >= least.depth
}

// `promising` counts the candidates that have come since the last scoring and are well above the
// bar.
pub type Contest {
  places: Places,
  pub readonly shortlist: Shortlist,
  waiting: List<Candidate> = [],
  promising: Size = 0,
}

// Whether an entry's stack is that of a path that fits.
pub spec fn entry_fits(entry: Entry, all: [Choice], limit: Amount) -> Bool {
  entry.stack == choices.path_stack(entry.path, all) and choices.path_fits(entry.path, all, limit)
}

// Whether all its stacks fit, scored or not.
pub spec fn Contest.fits(self, brief: Brief) -> Bool {
  (every candidate in @waiting { candidate.fits(brief) })
    and every entry in @shortlist.entries { entry_fits(entry, brief.choices, brief.limit) }
}

// Whether the bar is as high as the stacks that have been entered can make it.
pub spec fn Contest.is_settled(self) -> Bool { @waiting.is_empty() }

// A ceiling that's this many thousandths above the bar is likely to raise it.
const promising_lead = 4

const max_waiting = 4096

pub fn Contest.new(places: Places) -> Contest { Contest { places, shortlist: Shortlist(places) } }

// Returns a contest for another thread, which starts from the same bar.
pub fn Contest.heat(self) -> Contest { Contest { places: @places, shortlist: @shortlist } }

pub fn Contest.bar(self) -> Bar {
  // It never shuts out a stack that has a place.
  claim every rank: Rank, least: Amount {
    if uses_at_least(rank, least) and not @shortlist.rules_out(rank) {
      -1.0 <= result.mean_needed(least) <= absorption.least_mean(rank.score) + 1e-9
    }
  }

  last = @shortlist.rank_to_match()
    else return Bar { to_tie: -1.0, to_beat: -1.0, rival: choices.nothing }
  mean = F64(last.score.units) / 1000.0
  Bar {
    to_tie: mean - 0.0005,
    to_beat: mean + 0.0005,
    rival: Amount { depth: last.depth, pieces: last.pieces, cost: last.cost.units },
  }
}

// Returns true if the bar may have moved.
pub fn Contest.enter(edit self, path: [Size], used: Amount, ceiling: F64, brief: Brief) -> Bool {
  proved require @fits(brief) and choices.path_fits(path, brief.choices, brief.limit)
  claim @fits(brief)

  score = absorption.best_score(ceiling)
  hope = Rank { score, cost: Money.units(used.cost), depth: used.depth, pieces: used.pieces }
  if @shortlist.rules_out(hope) { return false }

  @waiting.push(Candidate { path, hope })
  @promising += Int(
    score.units >= (@shortlist.rank_to_match()?.score.units else -1000) + promising_lead
  )
  if @promising < 16 * @batch_size() and @waiting.size < max_waiting { return false }
  @review(brief)
  true
}

fn Contest.batch_size(self) -> Size { max(@places, batches.min_size) }

pub fn Contest.merge(edit self, take heat: Contest) {
  claim every brief: Brief {
    if (old self).fits(brief) and (old heat).fits(brief) { @fits(brief) }
  }

  if heat.shortlist.entries != @shortlist.entries { @record(heat.shortlist.entries) }
  @waiting.append(take heat.waiting)
  @promising += heat.promising
}

// Scores enough of the candidates to bring the bar near to where they all would.
pub fn Contest.review(edit self, brief: Brief) {
  proved require @fits(brief)
  claim @fits(brief)

  if @promising > 0 or @waiting.size >= max_waiting { @score_until(max_waiting / 2, brief) }
}

pub fn Contest.settle(edit self, brief: Brief) {
  proved require @fits(brief)
  claim @fits(brief) and @is_settled()

  @score_until(0, brief)
}

fn Contest.score_until(edit self, allowed: Size, brief: Brief) {
  proved require @fits(brief)
  claim @fits(brief) and @waiting.size <= allowed

  @promising = 0
  (waiting, first_size) = (replace(edit @waiting, []), @batch_size())
  @waiting = batches.score_until(edit self, waiting, allowed, brief, first_size)
}

Contest is Scorer {
  Hope = Candidate

  spec fn hope_fits(candidate: Candidate, brief: Brief) -> Bool { candidate.fits(brief) }

  spec fn scored_fit(self, brief: Brief) -> Bool {
    every entry in @shortlist.entries { entry_fits(entry, brief.choices, brief.limit) }
  }

  fn is_more_hopeful(candidate: Candidate, other: Candidate) -> Bool {
    candidate.hope.beats(other.hope)
  }

  fn is_beaten(self, candidate: Candidate) -> Bool { @shortlist.rules_out(candidate.hope) }

  fn score(edit self, batch: [Candidate], brief: Brief) {
    sifted = @measure(batch, brief.sifting(), brief)
    entries = @measure(sifted, :fine, brief).map(scored => Entry {
      rank: scored.hope,
      stack: choices.stack(scored.path, brief.choices),
      layers: brief.layers(scored.path),
      path: scored.path,
    })

    if not entries.is_empty() { @record(entries) }
  }
}

// Returns the candidates that may still have a place, with the ranks that their scores give. Those
// are exact if the detail is fine, and otherwise only hopes.
fn Contest.measure(self, batch: [Candidate], detail: Detail, brief: Brief) -> List<Candidate> {
  claim every candidate in result { batch.any(given => given.path == candidate.path) }

  var left = List<Candidate>()
  if batch.is_empty() { return left }

  walls = batch.map(candidate => brief.layers(candidate.path))
  scores = absorption.best_scores(walls, brief.targets, brief.incidence, detail)
  for index, candidate in batch {
    score = scores[index] else continue
    hope = Rank { ..candidate.hope, score }
    if not @shortlist.rules_out(hope) { left.push(Candidate { path: candidate.path, hope }) }
  }

  left
}

// A shortlist gives a full tie to the earlier offer, so the offers are made in a fixed order. That
// makes the result the same in whatever order the stacks were found.
fn Contest.record(edit self, entries: [Entry]) {
  claim every held in @shortlist.entries { (old @shortlist.entries).has(held) or entries.has(held) }
  claim @waiting == old @waiting

  var offers = @shortlist.entries + entries
  offers.sort_with((a, b) => choices.is_earlier(a.path, b.path))
  @shortlist = Shortlist(@places)
  for entry in take offers { @shortlist.offer(entry) }
}
