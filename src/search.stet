// Tries every stack that can be built within the limits, and keeps the best.
//
// Stacks grow outward from the wall. Those with the same back share its admittance, so a stack
// costs one pass of the kernel however many layers it has.
import parallel
import ./absorption { Score, Target }
import ./census
import ./choices { Amount }
import ./field { Field, Incidence }
import ./kernel { Admittances, Span, Transfers }
import ./models { Millimeters, Model }
import ./shortlist { Entry, Places, Rank, Shortlist }
import ./slabs { Slab }
import ./stacks { Piece, Rated }
import ./stock { Material, Money }

pub type PieceCount = Int where it >= 1

pub data Limits { depth: Millimeters, pieces: PieceCount, budget: Money? = none }

pub data Outcome { best: List<Rated>, compared: Int }

// A slab, with all that the inner loop needs to know of it.
data Choice { slab: Slab, model: Model, trusted: Span, transfers: List<Transfers> }

// What all threads read.
data Job { materials: [Material], limits: Limits, field: Field, choices: List<Choice> }

// The totals of a stack so far, and its front slab. `trusted` has the waves within every range.
data Tally { depth: Size, pieces: Size, cost: Money, trusted: Span, front: Size? }

// What one thread changes. `path` has the choices behind the one that's being tried.
data Walk { path: List<Size>, shortlist: Shortlist, allowed_miss: F32 }

pub fn best(
  materials: [Material],
  targets: [Target],
  incidence: Incidence,
  limits: Limits,
  places: Places,
) -> Outcome {
  // Every stack fits the depth, and has only stocked thicknesses.
  claim every rated in result.best { rated.stack.sum(piece => piece.thickness) <= limits.depth }
  claim every rated in result.best, piece in rated.stack { stacks.is_stocked(piece, materials) }

  // It keeps to the number of pieces, and to the budget if there is one.
  claim every rated in result.best { rated.stack.size <= limits.pieces }
  claim if limits.budget is some(budget) {
    every rated in result.best {
      stacks.cost(rated.stack, materials) is some(cost) and cost <= budget
    }
  }

  job = prepare(
    materials,
    absorption.scoring_field(targets, incidence, :sifting(limits.depth)),
    limits,
  )
  var shortlist = Shortlist(places)
  for walk in parallel.filled_by(job.choices.size, first => job.walk_from(first, places)) {
    for entry in walk.shortlist.entries { shortlist.offer(entry) }
  }

  finalists = rescore(shortlist.entries, targets, incidence, places)
  ranked = finalists.entries.map(entry => Rated { stack: entry.stack, score: entry.rank.score })
  if not ranked.all(rated => limits.allow(rated.stack, materials)) {
    panic("the search only builds stacks that are within the limits")
  }

  room = limits.room()
  Outcome {
    best: ranked,
    compared: census.count(choices.all(materials, targets, room), targets, room),
  }
}

// Ranks the entries again by the scores that are printed, which come from more angles.
fn rescore(entries: [Entry], targets: [Target], incidence: Incidence, places: Places) -> Shortlist {
  scores = absorption.scores(entries.map(entry => entry.layers), targets, incidence)
  var shortlist = Shortlist(places)
  for index, entry in entries {
    score = scores[index] else panic("an entry has a target within its range")
    shortlist.offer(Entry { ..entry, rank: Rank { ..entry.rank, score } })
  }

  shortlist
}

// Judges a finished stack from the stock alone, with none of the search's running totals.
fn Limits.allow(self, stack: [Piece], materials: [Material]) -> Bool {
  claim if result {
    every piece in stack { stacks.is_stocked(piece, materials) }
  }

  cost = stacks.cost(stack, materials) else return false
  stacks.depth(stack) <= @depth and stack.size <= @pieces and @can_afford(cost)
}

// A piece is at least 1 mm thick, so a stack can't have more pieces than that allows.
fn Limits.room(self) -> Amount {
  Amount { depth: @depth, pieces: min(@pieces, @depth), cost: @budget?.units else Int.max_value() }
}

fn Limits.can_afford(self, cost: Money) -> Bool {
  budget = @budget else return true
  cost <= budget
}

fn prepare(materials: [Material], take field: Field, limits: Limits) -> Job {
  prepared = parallel.map(slabs.all(materials, limits.depth, limits.pieces), slab => {
    model = materials[slab.material].model
    trusted = field.waves_in(model.range(slab.thickness))
    Choice { slab, model, trusted, transfers: field.transfers(model, slab.thickness) }
  })

  Job { materials, limits, field, choices: prepared }
}

// Tries every stack that has the given choice against the wall.
fn Job.walk_from(self, first: Size, places: Places) -> Walk {
  var walk = Walk { path: [], shortlist: Shortlist(places), allowed_miss: allowed_miss(0) }

  bare_wall = Tally { depth: 0, pieces: 0, cost: 0, trusted: @field.all_waves(), front: none }
  var admittances = [kernel.rigid_wall(@field.weights.size)].list()
  @try_choices(first, first + 1, bare_wall, edit admittances, edit walk)
  walk
}

// Tries some of the choices in front of a stack, and every stack that can be built on those.
// `admittances` has the wall's, and then the one in front of each slab on the path.
fn Job.try_choices(
  self,
  start: Size,
  end: Size,
  behind: Tally,
  edit admittances: List<List<Admittances>>,
  edit walk: Walk,
) {
  level = walk.path.size
  for index in start..end {
    choice = @choices[index]
    if behind.depth + choice.slab.thickness > @limits.depth { break }  // The rest are thicker.
    tally = @add(behind, index) else continue

    // Air in front would only move the wall out into the room.
    if choice.model is not :air {
      is_hopeless = kernel.misses_more_than(
        walk.allowed_miss,
        choice.transfers,
        admittances[level],
        @field.weights,
        tally.trusted,
      )
      if not is_hopeless { @enter(index, tally, admittances[level], edit walk) }
    }

    if @has_room_for_more(tally) {
      if admittances.size == level + 1 { admittances.push(kernel.rigid_wall(@field.weights.size)) }
      kernel.carry(choice.transfers, admittances[level], edit admittances[level + 1], tally.trusted)
      walk.path.push(index)
      @try_choices(0, @choices.size, tally, edit admittances, edit walk)
      _ = walk.path.pop()
    }
  }
}

// Returns none if the choice can't go in front, or would leave no target within range.
fn Job.add(self, behind: Tally, index: Size) -> Tally? {
  choice = @choices[index]
  tally = Tally {
    depth: behind.depth + choice.slab.thickness,
    pieces: behind.pieces + choice.slab.pieces.size,
    cost: behind.cost + choice.slab.cost,
    trusted: behind.trusted.overlap(choice.trusted),
    front: index,
  }

  if tally.pieces > @limits.pieces or not @limits.can_afford(tally.cost) { return none }
  if tally.trusted.is_empty() { return none }
  if not stacks.can_cover(choice.model, behind.front.map(last => @choices[last].model)) {
    return none
  }

  // Two slabs of one material are tried as a single thicker one.
  if behind.front is some(last) and @choices[last].slab.material == choice.slab.material {
    return none
  }

  tally
}

fn Job.has_room_for_more(self, tally: Tally) -> Bool {
  tally.pieces < @limits.pieces and tally.depth + @choices[0].slab.thickness <= @limits.depth
}

// Scores the stack that has `front` before the walk's path, and offers it to the shortlist.
fn Job.enter(self, front: Size, tally: Tally, behind: [Admittances], edit walk: Walk) {
  mean = kernel.absorb(@choices[front].transfers, behind, @field.weights, tally.trusted)
  rank = Rank {
    score: absorption.round_score(mean),
    cost: tally.cost,
    depth: tally.depth,
    pieces: tally.pieces,
  }

  if not walk.shortlist.has_place_for(rank) { return }

  var stack = @choices[front].slab.pieces
  for index in reverse walk.path { stack.extend(@choices[index].slab.pieces) }
  layers = stacks.layers(stack, @materials)
  walk.shortlist.offer(Entry { rank, stack, layers })
  walk.allowed_miss = allowed_miss(walk.shortlist.score_to_match())
}

// Returns how far below 1 a mean can be and still round to `score`, with as much again to spare
// for the kernel's own rounding.
fn allowed_miss(score: Score) -> F32 { F32(1000 - score.units + 1) / 1000.0 }
