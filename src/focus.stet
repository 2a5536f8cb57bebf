// Which closeups a room's search has, and when it should stop for more.
//
// In the treble, a ceiling from one block of bands is about 0.01 too high, and a hundred million
// stacks of wool can be that close to the best. Closeups bring it down, but take longer to set up
// and to test, and most rooms don't need them. So a target gets its next one only once it has let
// through so many stacks in vain that the closeup would have paid for itself.
//
// This decides only how fast the search is.
import ./catalog { Closeup }
import ./choices { Choice }
import ./tones { Lens }

// A target gets these in turn. Points are closer than any bands, but can't see past an air gap.
const without_air: List<Lens> = [:points]
const with_air: List<Lens> = [:bands(12), :points, :bands(72), :bands(216)]

// With very many slabs or targets there are fewer closeups, to keep a catalog within this size.
const max_catalog_blocks = 1 << 18

// Waste is counted in tests of one stack's ceiling. Sifting a stack takes about this many.
pub const sifting_waste = 8

// The patience is the waste that's allowed for each block that would have to be set up. For a large
// stock, that takes about this many.
pub const usual_patience = 8000

// The work is spread over several heats, so each has this fraction of the patience.
const heats = 8

// `closeups` has the cheapest first. Each target's `waste` is the work on stacks that passed its
// ceilings and then fell short there. The search is spent once that's more than is `allowed`, which
// is none for a target that can have no more closeups.
pub type Focus {
  pub readonly closeups: List<Closeup> = [],
  pub readonly is_spent: Bool = false,
  waste: List<Int>,
  allowed: List<Int?> = [],
  lenses: List<Lens>,
  most_blocks: Int,
  patience: Int,
}

pub fn Focus.new(targets: Size, all: [Choice], patience: Int) -> Focus {
  var focus = Focus {
    waste: List.filled(targets, 0),
    lenses: if all.any(choice => choice.layer.model is :air) { with_air } else { without_air },
    most_blocks: max_catalog_blocks / max(all.size, 1),
    patience,
  }

  focus.reset()
  focus
}

// Returns a focus for another thread, which has wasted nothing yet.
pub fn Focus.heat(self) -> Focus {
  allowed = @allowed.map(each => each.map(most => most / heats))
  Focus { ..self, waste: @waste.map(_ => 0), allowed }
}

pub fn Focus.merge(edit self, heat: Focus) {
  if heat.is_spent { @is_spent = true }
  for target, waste in heat.waste { @blame(target, waste) }
}

pub fn Focus.blame(edit self, target: Size, waste: Int) {
  @waste[target] += waste
  if @allowed[target] is some(most) and @waste[target] > most { @is_spent = true }
}

// A target is close behind the worst if it has wasted at least one part in this many as much. It
// would likely stop the search next, and each stop builds the whole catalog again.
const close_behind = 8

// Gives a closeup to the target that has wasted the most, and to any that are close behind. If the
// focus was spent, that's at least one.
pub fn Focus.sharpen(edit self) {
  open = List
    .filled_by(@waste.size, target => target)
    .filter(target => @next(target) is not none)
    .sorted_by(target => -@waste[target])
  for target in open {
    if close_behind * @waste[target] >= @waste[open[0]] and @next(target) is some(closeup) {
      @closeups.push(closeup)
    }
  }

  @closeups.sort_by(closeup => closeup.lens.blocks())
  @reset()
}

fn Focus.reset(edit self) {
  (@is_spent, @waste) = (false, @waste.map(_ => 0))
  @allowed = List.filled_by(@waste.size, target => {
    @next(target).map(closeup => @patience * (@blocks() + closeup.lens.blocks()))
  })
}

fn Focus.next(self, target: Size) -> Closeup? {
  lens = try @lenses.get(@closeups.count(closeup => closeup.target == target))
  if @blocks() + lens.blocks() > @most_blocks { return none }
  Closeup { target, lens }
}

// Each target has one, apart from its closeups.
fn Focus.blocks(self) -> Int {
  @waste.size + @closeups.sum(closeup => closeup.lens.blocks())
}
