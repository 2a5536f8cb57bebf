// Counts the stacks that can be built, without listing them. Only their fronts are listed, and the
// ways to finish each front are looked up.
import masks
import parallel
import ./absorption { Target }
import ./choices { Amount, Choice, Kind }
import ./models { Hertz }

// If it isn't exact, there are at least this many.
pub data Count { stacks: Int, is_exact: Bool = true }

// Each extra piece multiplies the fronts, even where the search can rule them all out at once. So
// counting stops after this many steps, which take under a second.
const step_limit = 400_000_000

// A stack counts if some target is within the range of all its layers, and some way to cut them
// into pieces fits the limit. It counts once, however many do.
pub fn count(
  all: [Choice],
  targets: [Target],
  limit: Amount,
  max_steps: Size = step_limit,
) -> Count {
  // The frequencies that suit a stack are consecutive. So it's counted once for each of them, and
  // taken off again for each but the first.
  var total = 0, previous: Hertz? = none
  for frequency in telling_frequencies(all, targets) {
    suited = all.filter(choice => choice.range.has(frequency))
    suited_before = suited.filter(choice => previous is some(lower) and choice.range.has(lower))
    found = count_stacks(suited, limit, max_steps)
    again = count_stacks(suited_before, limit, max_steps)
    if not (found.is_exact and again.is_exact) {
      return Count { stacks: max(total, found.stacks), is_exact: false }
    }

    total += found.stacks - again.stacks
    previous = frequency
  }

  Count { stacks: total }
}

// Returns a few of the targets' frequencies, in order, such that a stack that's within range at any
// target is within range at one of them. There's usually just one.
fn telling_frequencies(all: [Choice], targets: [Target]) -> List<Hertz> {
  frequencies = targets.map(target => target.frequency).sorted()
  var telling = List<Hertz>(), has_gained = false
  for index, frequency in frequencies {
    (lower, higher) = (frequencies.get(index - 1), frequencies.get(index + 1))
    has_gained = has_gained or all.any(choice => is_edge(choice, frequency, lower))
    if has_gained and all.any(choice => is_edge(choice, frequency, higher)) {
      telling.push(frequency)
      has_gained = false
    }
  }

  telling
}

fn is_edge(choice: Choice, frequency: Hertz, neighbor: Hertz?) -> Bool {
  choice.range.has(frequency) and not (neighbor is some(other) and choice.range.has(other))
}

// A layer, with the `amount` that it uses in the fewest pieces. The nth of its `savings` is the
// most that comes off its cost if it may have n pieces more. A front has savings in the same way.
data Part { amount: Amount, kind: Kind, can_begin: Bool, savings: List<Int> = [] }

// `cuts` has a layer's choices, each in more pieces and cheaper than the one before.
fn Part.new(cuts: [Choice], is_cost_limited: Bool) -> Part {
  var part = Part { amount: cuts[0].amount, kind: cuts[0].kind, can_begin: cuts[0].can_begin() }
  if not is_cost_limited { return part }
  for cut in cuts[1..] {
    extra = cut.amount.pieces - part.amount.pieces
    part.savings.grow_to(extra - 1, saved(part.savings, extra - 1))
    part.savings.push(part.amount.cost - cut.amount.cost)
  }

  part
}

// Returns the most that's saved with up to this many extra pieces.
inline fn saved(savings: [Int], extra: Int) -> Int {
  if savings.is_empty() or extra == 0 { 0 } else { savings[min(extra, savings.size) - 1] }
}

// Returns the savings of two parts that share up to `spare` extra pieces.
fn shared_savings(a: [Int], b: [Int], spare: Size) -> List<Int> {
  List.filled_by(min(a.size + b.size, spare), index => {
    var most = 0, extra = index + 1
    for own in max(extra - b.size, 0)..=min(extra, a.size) {
      most = max(most, saved(a, own) + saved(b, extra - own))
    }

    most
  })
}

// The layers that finish a stack, with the kind of the one in front.
data Back { amount: Amount, kind: Kind }

// Backs of two pieces are listed only if there can't be more than this many.
const max_backs = 1 << 20

// `finishes[n - 1]` has the backs of up to n pieces. `parts` is the layers, thinnest first, and
// `lasts` those that can finish a stack in one piece, cheapest first.
data Census { parts: List<Part>, lasts: List<Part>, finishes: List<Finishes> }

// Each layer that can be in front gets an equal share of the steps, so every run stops at one
// count.
fn count_stacks(all: [Choice], limit: Amount, max_steps: Size) -> Count {
  is_cost_limited = all.any(choice => choice.amount.cost > limit.cost / limit.pieces)
  parts = all.chunks_by(choice => choice.layer).map(cuts => Part(cuts, is_cost_limited))
  singles = parts.filter(part => part.amount.pieces == 1)
  lasts = singles.filter(part => part.kind != choices.sheet).sorted_by(part => part.amount.cost)
  var finishes = [Finishes(lasts.map(last => Back { amount: last.amount, kind: last.kind }))].list()
  if limit.pieces > 3 and singles.size * singles.size <= max_backs {
    finishes.push(Finishes(backs_of_two(parts, singles, lasts, limit)))
  }

  census = Census { parts, lasts, finishes }
  firsts = census.parts.filter(part => part.can_begin)
  counts = parallel.map(firsts, first => {
    var steps = max_steps / firsts.size
    ways = census.ways_from(first.kind, limit.minus(first.amount), first.savings, edit steps)
    Count { stacks: ways, is_exact: steps >= 0 }
  })

  Count { stacks: counts.sum(each => each.stacks), is_exact: counts.all(each => each.is_exact) }
}

// Each has the least that it can cost in two pieces.
fn backs_of_two(parts: [Part], singles: [Part], lasts: [Part], limit: Amount) -> List<Back> {
  var backs = List<Back>()
  for part in parts {
    if part.amount.pieces > 2 or part.kind == choices.sheet { continue }
    cost = part.amount.cost - saved(part.savings, 2 - part.amount.pieces)
    backs.push(Back { amount: Amount { ..part.amount, cost }, kind: part.kind })
  }

  for last in lasts {
    for part in singles {
      amount = part.amount.plus(last.amount)
      if part.kind != last.kind and amount.fits(limit) {
        backs.push(Back { amount, kind: part.kind })
      }
    }
  }

  backs
}

// Counts the stacks that have one front, which ends in a layer of the kind `ahead` and may be the
// whole stack. In its fewest pieces it leaves `left`, whose cost may be below 0 until its savings
// are counted.
inline fn Census.ways_from(
  self,
  ahead: Kind,
  left: Amount,
  savings: [Int],
  edit steps: Int,
) -> Int {
  if left.cost + saved(savings, left.pieces) < 0 { return 0 }
  alone = Int(ahead != choices.sheet)
  if left.pieces == 0 { return alone }
  if left.pieces > @finishes.size {
    return alone + @ways_to_finish(ahead, left, savings, edit steps)
  }

  listed = @finishes[left.pieces - 1].count(ahead, left)
  alone + listed + @lasts_that_need(saved(savings, left.pieces - 1), ahead, left)
}

// With two pieces left, counts the backs that are only affordable if the front takes one of them,
// and so saves this much.
inline fn Census.lasts_that_need(self, saving: Int, ahead: Kind, left: Amount) -> Int {
  if saving == 0 { return 0 }
  var total = 0
  for last in @lasts[@lasts.partition_point(last => last.amount.cost <= left.cost)..] {
    if last.amount.cost > left.cost + saving { break }
    is_listed = last.amount.cost - saved(last.savings, 1) <= left.cost
    total += Int(last.kind != ahead and last.amount.depth <= left.depth and not is_listed)
  }

  total
}

// Counts the ways to put at least one more layer behind a front, up to the wall. It leaves out the
// rest once `steps` is below 0.
simd fn Census.ways_to_finish(
  self,
  ahead: Kind,
  left: Amount,
  savings: [Int],
  edit steps: Int,
) -> Int {
  var ways = 0
  for part in @parts {
    if part.amount.depth > left.depth { break }  // The rest are thicker.
    steps -= 1
    if steps < 0 { break }
    if part.kind == ahead or part.amount.pieces > left.pieces { continue }

    rest = left.minus(part.amount)
    if part.savings.is_empty() or rest.pieces == 0 {
      ways += @ways_from(part.kind, rest, savings, edit steps)
    } else if savings.is_empty() {
      ways += @ways_from(part.kind, rest, part.savings, edit steps)
    } else {
      steps -= min(savings.size, rest.pieces) * min(part.savings.size, rest.pieces)
      shared = shared_savings(savings, part.savings, rest.pieces)
      ways += @ways_from(part.kind, rest, shared, edit steps)
    }
  }

  ways
}

// Some backs, all together and by the kind that's in front.
type Finishes { all: Ledger, by_kind: List<Ledger> }

fn Finishes.new(take backs: List<Back>) -> Finishes {
  backs.sort_by_int(back => back.amount.cost)
  var by_kind = List<List<Amount>>()
  for back in backs {
    by_kind.grow_to(back.kind + 1, [])
    by_kind[back.kind].push(back.amount)
  }

  Finishes {
    all: Ledger(backs.map(back => back.amount)),
    by_kind: by_kind.map(amounts => Ledger(amounts)),
  }
}

inline fn Finishes.count(self, ahead: Kind, left: Amount) -> Int {
  alike = if ahead < @by_kind.size { @by_kind[ahead].count(left) } else { 0 }
  @all.count(left) - alike
}

const scan_width = 32

// Counts the amounts that are within a depth and a cost. They're in order of cost, and in pages of
// `page_size`. `totals` has a row for the start of each page, and one for the end, which says how
// many of the amounts before it are within each depth up to `deepest`.
type Ledger {
  costs: List<Int>,
  depths: List<u16>,
  deepest: Size,
  page_size: Size,
  totals: List<u32>,
}

fn Ledger.new(amounts: [Amount]) -> Ledger {
  var depths = amounts.map(amount => u16(amount.depth))
  deepest = Int(depths.max() else 0)

  // Pages grow with the rows, so the totals never take more than 16 bytes for each amount.
  page_size = (deepest / 4 + 1).round_up(scan_width)
  var totals = List.filled(deepest + 1, u32(0)), at_depth = List.filled(deepest + 1, u32(0))
  for page in depths.chunks(page_size) {
    for depth in page { at_depth[Int(depth)] += 1 }
    var within: u32 = 0
    for number in at_depth {
      within += number
      totals.push(within)
    }
  }

  depths.grow_by(scan_width, 0)  // A scan reads past the last amount, and ignores what's there.
  Ledger { costs: amounts.map(amount => amount.cost), depths, deepest, page_size, totals }
}

inline fn Ledger.count(self, left: Amount) -> Int {
  (depth, row_size) = (min(left.depth, @deepest), @deepest + 1)
  if (@costs.last() else 0) <= left.cost { return Int(@totals[@totals.size - row_size + depth]) }

  affordable = @costs.partition_point(cost => cost <= left.cost)
  page = Int(u32(affordable) / u32(@page_size))
  var total = Int(@totals[page * row_size + depth])
  most = u16(depth)
  for start in page * @page_size..affordable by scan_width {
    depths = @depths[start..start + scan_width]
    is_within = u64(masks.bitmask_x32(lane => depths[lane] <= most))
    total += (is_within & ((u64(1) << min(affordable - start, scan_width)) - 1)).count_ones()
  }

  total
}
