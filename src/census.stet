// Counts the stacks that can be built, without listing them. Only their fronts are listed, and the
// ways to finish each front are looked up.
import masks
import parallel
import ./absorption { Target }
import ./choices { Amount, Choice, Kind }
import ./models { Hertz }

// If it isn't exact, there are at least this many.
pub data Count { stacks: Int, is_exact: Bool = true }

// Each extra piece multiplies the fronts, even where the search can rule them all out at once. So
// counting stops after this many steps, which take under a second.
const step_limit = 400_000_000

// A stack counts if some target is within the range of all its slabs.
pub fn count(
  all: [Choice],
  targets: [Target],
  room: Amount,
  max_steps: Size = step_limit,
) -> Count {
  // The frequencies that suit a stack are consecutive. So it's counted once for each of them, and
  // taken off again for each but the first.
  var total = 0, previous: Hertz? = none
  for frequency in telling_frequencies(all, targets) {
    suited = all.filter(choice => choice.range.has(frequency))
    suited_before = suited.filter(choice => previous is some(lower) and choice.range.has(lower))
    found = count_stacks(suited, room, max_steps)
    again = count_stacks(suited_before, room, max_steps)
    if not (found.is_exact and again.is_exact) {
      return Count { stacks: max(total, found.stacks), is_exact: false }
    }

    total += found.stacks - again.stacks
    previous = frequency
  }

  Count { stacks: total }
}

// Returns a few of the targets' frequencies, in order, such that a stack that's within range at any
// target is within range at one of them. There's usually just one.
fn telling_frequencies(all: [Choice], targets: [Target]) -> List<Hertz> {
  frequencies = targets.map(target => target.frequency).sorted()
  var telling = List<Hertz>(), has_gained = false
  for index, frequency in frequencies {
    (lower, higher) = (frequencies.get(index - 1), frequencies.get(index + 1))
    has_gained = has_gained or all.any(choice => is_edge(choice, frequency, lower))
    if has_gained and all.any(choice => is_edge(choice, frequency, higher)) {
      telling.push(frequency)
      has_gained = false
    }
  }

  telling
}

fn is_edge(choice: Choice, frequency: Hertz, neighbor: Hertz?) -> Bool {
  choice.range.has(frequency) and not (neighbor is some(other) and choice.range.has(other))
}

// A slab, or the slabs that finish a stack, with the kind of the one in front.
data Part { amount: Amount, kind: Kind }

// Backs of two pieces are listed only if there can't be more than this many.
const max_backs = 1 << 20

// `finishes[n - 1]` has the backs of up to n pieces. `parts` is the slabs, thinnest first.
data Census { parts: List<Part>, finishes: List<Finishes> }

// Each slab that can be in front gets an equal share of the steps, so every run stops at one count.
fn count_stacks(all: [Choice], room: Amount, max_steps: Size) -> Count {
  parts = all.map(choice => Part { amount: choice.amount, kind: choice.kind })
  singles = parts.filter(part => part.amount.pieces == 1)
  var finishes = [Finishes(singles.filter(part => part.kind != choices.sheet))].list()
  if room.pieces > 3 and singles.size * singles.size <= max_backs {
    finishes.push(Finishes(backs_of_two(parts, singles, room)))
  }

  census = Census { parts, finishes }
  firsts = all.filter(choice => choice.can_begin())
  counts = parallel.map(firsts, first => {
    var steps = max_steps / firsts.size
    ways = census.ways_to_finish(first.kind, room.minus(first.amount), edit steps)
    Count { stacks: Int(first.can_end()) + ways, is_exact: steps >= 0 }
  })

  Count { stacks: counts.sum(each => each.stacks), is_exact: counts.all(each => each.is_exact) }
}

fn backs_of_two(parts: [Part], singles: [Part], room: Amount) -> List<Part> {
  var backs = parts.filter(part => part.amount.pieces <= 2 and part.kind != choices.sheet)
  for last in singles {
    if last.kind == choices.sheet { continue }
    for part in singles {
      amount = part.amount.plus(last.amount)
      if part.kind != last.kind and amount.fits(room) {
        backs.push(Part { amount, kind: part.kind })
      }
    }
  }

  backs
}

// Counts the ways to put at least one more slab behind one of the kind `ahead`, up to the wall. It
// leaves out the rest once `steps` is below 0.
simd fn Census.ways_to_finish(self, ahead: Kind, left: Amount, edit steps: Int) -> Int {
  if left.pieces == 0 { return 0 }
  if left.pieces <= @finishes.size { return @finishes[left.pieces - 1].count(ahead, left) }

  var ways = 0
  for part in @parts {
    if part.amount.depth > left.depth { break }  // The rest are thicker.
    steps -= 1
    if steps < 0 { break }
    if part.kind == ahead or not part.amount.fits(left) { continue }
    ways += Int(part.kind != choices.sheet)
    ways += @ways_to_finish(part.kind, left.minus(part.amount), edit steps)
  }

  ways
}

// Some backs, all together and by the kind that's in front.
type Finishes { all: Ledger, by_kind: List<Ledger> }

fn Finishes.new(take backs: List<Part>) -> Finishes {
  backs.sort_by_int(back => back.amount.cost)
  var by_kind = List<List<Amount>>()
  for back in backs {
    by_kind.grow_to(back.kind + 1, [])
    by_kind[back.kind].push(back.amount)
  }

  Finishes {
    all: Ledger(backs.map(back => back.amount)),
    by_kind: by_kind.map(amounts => Ledger(amounts)),
  }
}

inline fn Finishes.count(self, ahead: Kind, left: Amount) -> Int {
  alike = if ahead < @by_kind.size { @by_kind[ahead].count(left) } else { 0 }
  @all.count(left) - alike
}

const scan_width = 32

// Counts the amounts that are within a depth and a cost. They're in order of cost, and in pages of
// `page_size`. `totals` has a row for the start of each page, and one for the end, which says how
// many of the amounts before it are within each depth up to `deepest`.
type Ledger {
  costs: List<Int>,
  depths: List<u16>,
  deepest: Size,
  page_size: Size,
  totals: List<u32>,
}

fn Ledger.new(amounts: [Amount]) -> Ledger {
  var depths = amounts.map(amount => u16(amount.depth))
  deepest = Int(depths.max() else 0)

  // Pages grow with the rows, so the totals never take more than 16 bytes for each amount.
  page_size = (deepest / 4 + 1).round_up(scan_width)
  var totals = List.filled(deepest + 1, u32(0)), at_depth = List.filled(deepest + 1, u32(0))
  for page in depths.chunks(page_size) {
    for depth in page { at_depth[Int(depth)] += 1 }
    var within: u32 = 0
    for number in at_depth {
      within += number
      totals.push(within)
    }
  }

  depths.grow_by(scan_width, 0)  // A scan reads past the last amount, and ignores what's there.
  Ledger { costs: amounts.map(amount => amount.cost), depths, deepest, page_size, totals }
}

inline fn Ledger.count(self, left: Amount) -> Int {
  (depth, row_size) = (min(left.depth, @deepest), @deepest + 1)
  if (@costs.last() else 0) <= left.cost { return Int(@totals[@totals.size - row_size + depth]) }

  affordable = @costs.partition_point(cost => cost <= left.cost)
  page = Int(u32(affordable) / u32(@page_size))
  var total = Int(@totals[page * row_size + depth])
  limit = u16(depth)
  for start in page * @page_size..affordable by scan_width {
    depths = @depths[start..start + scan_width]
    is_within = u64(masks.bitmask_x32(lane => depths[lane] <= limit))
    total += (is_within & ((u64(1) << min(affordable - start, scan_width)) - 1)).count_ones()
  }

  total
}
