// Builds stacks from the room toward the wall, and enters those that a referee can't rule out.
import parallel
import ./backs { Backs, Node }
import ./bands
import ./brief { Brief }
import ./catalog { Catalog, Ceilings, View }
import ./choices { Amount, Kind }
import ./discs { Fronts, Packed }
import ./spans { Spans }

// The choices on a path, as one set of bands sees them, and what they use.
pub data Front { spans: read Spans, fronts: [Fronts], used: Amount }

// What a walk is looking for, and the best that it has found.
pub trait Referee: Owned + Copy {
  // Whether all its stacks fit, scored or not.
  spec fits(self, brief: Brief) -> Bool

  // Whether every stack that's been entered has been scored or ruled out.
  spec is_settled(self) -> Bool

  // Whether it wants the walk to stop. From then on it may pass over stacks that have a place.
  is_spent(self) -> Bool

  // Returns a referee for another thread, which starts from what this one has scored.
  heat(self, catalog: Catalog) -> Self
    claim every brief: Brief {
      if @fits(brief) { result.fits(brief) }
    }

  merge(edit self, take heat: Self)
    claim every brief: Brief {
      if (old self).fits(brief) and (old heat).fits(brief) { @fits(brief) }
    }

  // Scores enough of the stacks that have been entered to rule out more in the next round.
  review(edit self, brief: Brief)
    proved require @fits(brief)
    claim @fits(brief)

  settle(edit self, brief: Brief)
    proved require @fits(brief)
    claim @fits(brief) and @is_settled()

  // Whether a stack may have a place, if it has a back that's within these discs and uses this
  // much.
  is_hopeful(self, front: Front, back: [Packed], least: Amount) -> Bool

  // Removes the nodes whose backs aren't hopeful. One that has no discs is taken to miss nothing.
  keep_hopeful(edit self, front: Front, edit nodes: List<u32>, all: [Node])
    claim every node in nodes { (old nodes).has(node) }
    claim every brief: Brief {
      if (old self).fits(brief) { @fits(brief) }
    }

  // Takes a whole stack. `front` has the discs of all but its last choice, and what all of it uses.
  enter(edit self, path: [Size], front: Front, last: [Packed], catalog: Catalog, brief: Brief)
    proved require @fits(brief) and choices.path_fits(path, brief.choices, brief.limit)
    claim @fits(brief)
}

// What all threads read.
pub type Job { pub readonly catalog: Catalog, backs: Backs, pub readonly brief: Brief }
  claim @catalog.choices == @brief.choices
  claim backs.ends_are_exact(@backs.nodes, @brief.choices)

pub fn Job.new(brief: Brief, ceilings: Ceilings) -> Job {
  catalog = Catalog(brief.choices, brief.targets, brief.incidence, brief.limit.depth, ceilings)
  Job { backs: Backs(catalog, brief.limit), catalog, brief }
}

// The stacks that have one choice in front are cut into this many shares, by their second choice.
const stripes = 8

// The most walks in a round. Each takes several shares.
const max_walks = 64

// Stacks of up to this many pieces are searched first, one size at a time.
const max_warm_up = 5

// How far a search has got, so that another job with the same choices can carry on. It has been
// through the stacks of up to `done` pieces, and the shares that are `taken` of the next pass.
pub type Progress { done: Int = 0, taken: List<Bool> = [] }

pub fn Progress.new() -> Progress { Progress {} }

// Goes through every stack that's left, and returns false if the referee was spent before that. A
// high bar rules out far more, and small stacks set one cheaply.
pub fn Job.run<R: Referee>(self, edit referee: R, edit progress: Progress) -> Bool {
  proved require referee.fits(@brief)
  claim referee.fits(@brief) and referee.is_settled()

  limit = @brief.limit
  for pieces in max(progress.done + 1, 2)..=min(limit.pieces - 1, max_warm_up) {
    scope = Scope { limit: Amount { ..limit, pieces }, done: progress.done }
    if not @pass(scope, edit progress.taken, edit referee) { return false }
    progress = Progress { done: pieces }
  }

  @pass(Scope { limit, done: progress.done }, edit progress.taken, edit referee)
}

// The stacks that fit `limit`, apart from those of up to `done` pieces.
data Scope { limit: Amount, done: Int }

// Threads only learn of each other's finds between rounds. So the first round is small, and each
// takes its shares from all over the stock. Returns whether they've all been taken.
fn Job.pass<R: Referee>(self, scope: Scope, edit taken: List<Bool>, edit referee: R) -> Bool {
  proved require referee.fits(@brief) and scope.limit.fits(@brief.limit)
  claim referee.fits(@brief)

  // Nothing that it finds is left waiting, so the next pass starts from the best bar there is.
  claim referee.is_settled()

  shares = @catalog.choices.size * stripes
  taken.grow_to(shares, false)
  var stride = shares * 5 / 13
  while stride.gcd(shares) > 1 { stride += 1 }

  var start = 0
  while start < shares and not referee.is_spent() {
    end = min(max(5 * start, shares.ceil_div(6)), shares)
    @round(scope, Turns { start, end, stride }, edit taken, edit referee)
    referee.review(@brief)
    start = end
  }

  referee.settle(@brief)
  not taken.has(false)
}

// At each turn from `start` up to `end`, the share that's taken is `stride` further on.
data Turns { start: Int, end: Int, stride: Int }

fn Job.round<R: Referee>(self, scope: Scope, turns: Turns, edit taken: [Bool], edit referee: R) {
  proved require referee.fits(@brief) and scope.limit.fits(@brief.limit)
  claim referee.fits(@brief)

  walks = min(turns.end - turns.start, max_walks)
  heats = parallel.filled_by(walks, number => {
    @take_turns(scope, Turns { ..turns, start: turns.start + number }, walks, taken, referee)
  })

  prove every heat in heats { heat.referee.fits(@brief) }
  for heat in take heats {
    for share in heat.finished { taken[share] = true }
    referee.merge(take heat.referee)
  }
}

// One thread's finds, and the shares that it got to the end of.
type Heat<R: Referee> { referee: R, finished: List<Size> }

// Takes one in every `walks` of the turns, apart from the shares that have been taken already.
fn Job.take_turns<R: Referee>(
  self,
  scope: Scope,
  turns: Turns,
  walks: Int,
  taken: [Bool],
  referee: R,
) -> Heat<R> {
  proved require referee.fits(@brief) and scope.limit.fits(@brief.limit)
  claim result.referee.fits(@brief)

  shares = @catalog.choices.size * stripes
  var walk = Walk(self, scope, referee.heat(@catalog)), finished = List<Size>()
  for turn in turns.start..turns.end by walks {
    share = turn * turns.stride % shares
    if taken[share] { continue }
    walk.take_share(self, share)
    if walk.referee.is_spent() { break }
    finished.push(share)
  }

  Heat { referee: take walk.referee, finished }
}

// The empty fronts, and then those behind each choice on a path. The first `known` of them
// are up to date.
type Trail { levels: List<List<Fronts>> = [], known: Size = 1 }

fn Trail.catch_up(edit self, view: View, path: [Size]) {
  while @levels.size <= path.size { @levels.push(view.bands.empty_fronts) }
  for level in @known..=path.size {
    bands.deepen(@levels[level - 1], view.slabs[path[level - 1]].sections, edit @levels[level])
  }

  @known = path.size + 1
}

// Puts pairs with the same first number together, faster than a sort would. `places` has an item
// for each such number, and is all 0 between calls.
type Grouper { places: List<u32>, seen: List<u32> = [], unsorted: List<(u32, u32)> = [] }

fn Grouper.group(edit self, edit pairs: [(u32, u32)]) {
  @unsorted.clear()
  @unsorted.extend(pairs)
  @seen.grow_to(pairs.size, 0)
  var distinct = 0, start: u32 = 0
  for (key, _) in pairs {
    @seen[distinct] = key
    distinct += Int(@places[Int(key)] == 0)
    @places[Int(key)] += 1
  }

  for key in @seen[..distinct] { start += replace(edit @places[Int(key)], start) }
  for pair in @unsorted {
    pairs[Int(@places[Int(pair.0)])] = pair
    @places[Int(pair.0)] += 1
  }

  for key in @seen[..distinct] { @places[Int(key)] = 0 }
}

// What one thread changes. `path` has the choices so far, which use `used`. `nodes` has the backs
// to try next, and `leaves` what each step on the path has put off.
type Walk<R: Referee> {
  scope: Scope,
  path: List<Size> = [],
  used: Amount = choices.nothing,
  nodes: List<u32> = [],
  hopeful: List<u32> = [],
  leaves: List<(u32, u32)> = [],
  grouper: Grouper,
  coarse: Trail,
  fine: Trail,
  referee: R,
}

// Whether the running total is right, and every stack that's been entered fits.
spec fn Walk.is_sound(self, job: Job) -> Bool {
  all = job.brief.choices
  @used.depth == choices.path_depth(@path, all)
    and @used.pieces == choices.path_pieces(@path, all)
    and @used.cost == choices.path_cost(@path, all)
    and @scope.limit.fits(job.brief.limit)
    and @referee.fits(job.brief)
}

// Whether it's sound, and back where it was.
spec fn Walk.is_back_at(self, before: Walk<R>, job: Job) -> Bool {
  @is_sound(job) and @path == before.path and @used == before.used and @scope == before.scope
}

// Whether one more choice fits behind the path.
spec fn Walk.can_add(self, amount: Amount) -> Bool {
  @used.depth + amount.depth <= @scope.limit.depth
    and @used.pieces + amount.pieces <= @scope.limit.pieces
    and @used.cost + amount.cost <= @scope.limit.cost
}

fn Walk.new(job: Job, scope: Scope, take referee: R) -> Walk<R> {
  Walk {
    scope,
    grouper: Grouper { places: List.filled(job.catalog.choices.size, 0) },
    coarse: Trail {},
    fine: Trail {},
    referee,
  }
}

fn Walk.take_share(edit self, job: Job, share: Size) {
  proved require @is_sound(job) and @path.is_empty()
  claim @is_back_at(old self, job)

  (first, stripe) = (share / stripes, share % stripes)
  choice = job.catalog.choices[first]
  if not choice.can_begin() or not choice.amount.fits(@scope.limit) { return }
  if stripe == 0 and choice.can_end() { @try_last(job, first) }
  if choice.amount.pieces == @scope.limit.pieces { return }

  @push(job, first)
  @try_choices(job, stripe, stripes)
  @pop(job)
}

fn Walk.push(edit self, job: Job, index: Size) {
  proved require @is_sound(job)
  claim @is_sound(job) and @path == old @path + [index] and @scope == old @scope

  @path.push(index)
  @used = @used.plus(job.catalog.choices[index].amount)
  @coarse.catch_up(job.catalog.coarse, @path)
}

fn Walk.pop(edit self, job: Job) {
  proved require @is_sound(job)
  claim @is_sound(job) and @path == (old @path)[..(old @path).size - 1] and @scope == old @scope

  index = @path.pop() else panic("each pop follows a push")
  @used = @used.minus(job.catalog.choices[index].amount)
  @coarse.known = @path.size + 1
  @fine.known = min(@fine.known, @path.size + 1)
}

// The kind of the last choice on the path.
fn Walk.ahead(self, job: Job) -> Kind { job.catalog.choices[@path[@path.size - 1]].kind }

// Tries some of the choices behind the path, and every stack that can be built on those.
fn Walk.try_choices(edit self, job: Job, start: Size, step: Size) {
  proved require @is_sound(job)
  claim @is_back_at(old self, job)

  (left, ahead) = (@scope.limit.minus(@used), @ahead(job))
  for index in start..job.catalog.choices.size by step {
    choice = job.catalog.choices[index]
    if choice.amount.depth > left.depth { break }  // The rest are thicker.
    if choice.kind == ahead or not choice.amount.fits(left) { continue }
    if choice.can_end() { @try_last(job, index) }

    spare = left.minus(choice.amount)
    if spare.pieces > 0 and spare.depth >= job.catalog.choices[0].amount.depth {
      @push(job, index)
      if job.backs.roots.get(spare.pieces - 1) is some(root) {
        @nodes.push(u32(root))
        @try_backs(job)
      } else {
        @try_choices(job, 0, 1)
      }

      @pop(job)
    }
  }
}

// Tries the backs in `nodes` behind the path. Those that begin with the same choice go on together.
fn Walk.try_backs(edit self, job: Job) {
  proved require @is_sound(job)
  claim @is_back_at(old self, job)

  start = @leaves.size
  @sift_nodes(job)
  end = @leaves.size
  if end - start > 2 { @grouper.group(edit @leaves[start..]) }
  for at in start..end {
    (choice, behind) = @leaves[at]
    @nodes.push(behind)
    if at + 1 < end and @leaves[at + 1].0 == choice { continue }
    @push(job, Int(choice))
    @try_backs(job)
    @pop(job)
  }

  @leaves.truncate(start)
}

// Empties `nodes`, and puts in `leaves` those of their leaves that can't be ruled out yet. It goes
// a level at a time, so that no test has to wait for the answer to the one before.
fn Walk.sift_nodes(edit self, job: Job) {
  proved require @is_sound(job)
  claim @is_back_at(old self, job)

  (left, ahead) = (@scope.limit.minus(@used), @ahead(job))
  while not @nodes.is_empty() {
    @keep_hopeful(job, left, ahead)
    swap(edit @nodes, edit @hopeful)
    @nodes.clear()
    for at in 0..@hopeful.size {
      // This is why a stack that a tree finishes needs no test of its own for whether it fits.
      invariant all_fit(@hopeful, job, left)

      match job.backs.nodes[Int(@hopeful[at])].shape {
        :group(first, end) => for member in first..end { @nodes.push(member) }
        :covered(choice, behind) => @leaves.push((choice, behind))
        :last(choice) => @look_closer(job, Int(choice))
      }
    }
  }
}

spec fn all_fit(nodes: [u32], job: Job, left: Amount) -> Bool {
  every node in nodes {
    node < job.backs.nodes.size and job.backs.nodes[Int(node)].least.fits(left)
  }
}

// Removes from `nodes` those that can't go behind the path, or can't have a place there.
fn Walk.keep_hopeful(edit self, job: Job, left: Amount, ahead: Kind) {
  proved require @is_sound(job)
  claim all_fit(@nodes, job, left)
  claim @is_back_at(old self, job)

  all = job.backs.nodes[..]
  edit nodes = @nodes[..]
  var fitting = 0
  for at in 0..nodes.size {
    node = all[Int(nodes[at])]
    nodes[fitting] = nodes[at]
    fitting += Int((node.kind != ahead) & node.least.fits(left))
  }

  @nodes.truncate(fitting)
  front = Front { spans: job.catalog.coarse.spans, fronts: @coarse.levels[@path.size], used: @used }
  @referee.keep_hopeful(front, edit @nodes, all)
}

// Tries the stack that has one more choice behind the path, against the wall.
fn Walk.try_last(edit self, job: Job, last: Size) {
  proved require @is_sound(job)
    and last < job.brief.choices.size
    and @can_add(job.brief.choices[last].amount)
  claim @is_back_at(old self, job)

  (view, amount) = (job.catalog.coarse, job.catalog.choices[last].amount)
  if @used.pieces + amount.pieces <= @scope.done { return }
  @coarse.catch_up(view, @path)
  front = Front { spans: view.spans, fronts: @coarse.levels[@path.size], used: @used }
  if @referee.is_hopeful(front, view.slabs[last].on_wall, amount) { @look_closer(job, last) }
}

fn Walk.look_closer(edit self, job: Job, last: Size) {
  proved require @is_sound(job)
    and last < job.brief.choices.size
    and @can_add(job.brief.choices[last].amount)
  claim @is_back_at(old self, job)
  claim @hopeful == old @hopeful

  used = @used.plus(job.catalog.choices[last].amount)
  if used.pieces <= @scope.done { return }

  view = if job.catalog.fine is some(fine) { fine } else { job.catalog.coarse }
  edit trail = if job.catalog.fine is none { @coarse } else { @fine }
  trail.catch_up(view, @path)
  front = Front { spans: view.spans, fronts: trail.levels[@path.size], used }
  @path.push(last)
  @referee.enter(@path, front, view.slabs[last].on_wall, job.catalog, job.brief)
  _ = @path.pop()
}
