// The ways to finish a stack, in trees of those that sound alike. One test can then rule out a
// whole branch for a given front.
//
// There's a tree for the backs of up to one piece, another for up to two, and so on. Listing them
// all would soon take too much memory, so a leaf is a slab in front of a whole branch of an earlier
// tree.
import parallel
import ./bands { Probe }
import ./catalog { Catalog }
import ./choices { Amount, Choice, Ending, Kind }
import ./discs { Discs, Packed }
import ./transfers { Row, lanes }

// `first` and `behind` are positions among the nodes.
pub type Shape = group(first: u32, end: u32) | covered(choice: u32, behind: u32) | last(choice: u32)

// Each of a node's backs uses at least `least`, has `kind` in front unless that's `mixed`, has an
// ending no earlier than `ending`, and has its admittances within `discs`. Most leaves leave those
// out, since there are so many.
pub data Node { least: Amount, kind: Kind, ending: Ending, shape: Shape, discs: List<Packed> }

// A back that's a single choice uses just what that does, so the walk can trust it to fit.
spec fn is_exact(shape: Shape, least: Amount, all: [Choice]) -> Bool {
  if shape is :last(choice) { choice < all.size and least == all[Int(choice)].amount } else { true }
}

pub spec fn ends_are_exact(nodes: [Node], all: [Choice]) -> Bool {
  every node in nodes { is_exact(node.shape, node.least, all) }
}

// No choice is of this kind.
const mixed: Kind = 1 << 40

// `roots[n - 1]` is the tree for up to n pieces.
pub type Backs { pub readonly nodes: List<Node> = [], pub readonly roots: List<Size> = [] }

// Deeper trees are too loose to rule out much.
const max_trees = 6

// A tree is cut into branches for later trees to build on. More make tighter discs, and two for
// each stocked piece pay for themselves, up to this many.
const max_branches = 512

// With very many slabs or frequencies there are fewer branches, or no trees, to keep near this
// size.
const max_tree_blocks = 1 << 22

const group_size = 4

// The last level has larger groups, since it has most of the discs.
const leaf_group_size = 6

// The first two slabs are tried one by one, so the trees don't need their pieces.
pub fn Backs.new(catalog: Catalog, limit: Amount) -> Backs {
  claim ends_are_exact(result.nodes, catalog.choices)

  trees = min(limit.pieces - 2, max_trees)
  singles = catalog.choices.count(choice => choice.amount.pieces == 1)
  blocks_per_branch = singles * catalog.coarse.bands.blocks() * max(trees - 1, 1)
  branches = min(max_tree_blocks / max(blocks_per_branch, 1), min(2 * singles, max_branches))
  var backs = Backs {}, cuts = List<List<Size>>()
  if branches == 0 or trees < 1 { return backs }

  // This is enough for nearly any trees. What isn't used costs no memory, and growing the list
  // would.
  backs.nodes.reserve(2 * (trees * catalog.choices.size + (trees - 1) * singles * branches))

  for pieces in 1..=trees {
    leaves = backs.leaves(catalog, cuts, Amount { ..limit, pieces })
    if leaves.is_empty() { break }
    root = backs.plant(catalog, leaves, limit.depth)
    backs.roots.push(root)
    if pieces < trees { cuts.push(backs.cut(catalog, root, branches, limit.depth)) }
  }

  backs
}

// A leaf, before it has a place in a tree.
data Leaf { least: Amount, kind: Kind, shape: Shape }

fn Backs.leaves(self, catalog: Catalog, cuts: [List<Size>], limit: Amount) -> List<Leaf> {
  claim every leaf in result { is_exact(leaf.shape, leaf.least, catalog.choices) }

  var leaves = List<Leaf>()
  leaves.reserve(
    catalog.choices.sum(
      choice => 1 + (cuts.get(limit.pieces - choice.amount.pieces - 1)?.size else 0)
    )
  )
  for index, choice in catalog.choices {
    (amount, kind) = (choice.amount, choice.kind)
    if not amount.fits(limit) { continue }
    if choice.can_end() {
      leaves.push(Leaf { least: amount, kind, shape: :last(u32(index)) })
    }

    if amount.pieces == limit.pieces { continue }

    for behind in cuts[limit.pieces - amount.pieces - 1] {
      least = amount.plus(@nodes[behind].least)
      if @nodes[behind].kind != kind and least.fits(limit) {
        leaves.push(Leaf { least, kind, shape: :covered(u32(index), u32(behind)) })
      }
    }
  }

  leaves
}

fn Backs.ending(self, leaf: Shape) -> Ending {
  match leaf {
    :last(choice) => (choice, 0)
    :covered(choice, behind) => {
      node = @nodes[Int(behind)]
      if node.shape is :last(last) { (last, choice) } else { node.ending }
    }
    :group(_, _) => panic("a group isn't a leaf")
  }
}

// Writes a leaf's discs. `earlier` has the nodes of the earlier trees.
fn enclose(leaf: Shape, earlier: [Node], catalog: Catalog, edit into: [Discs]) {
  slabs = catalog.coarse.slabs
  match leaf {
    :last(choice) => discs.unpack_all(slabs[Int(choice)].on_wall, edit into)
    :covered(choice, behind) =>
      bands.cover(slabs[Int(choice)].sections, earlier[Int(behind)].discs, edit into)
    :group(_, _) => panic("a group isn't a leaf")
  }
}

fn blank(catalog: Catalog, sets: Size = 1) -> List<Discs> {
  List.filled(sets * catalog.coarse.bands.blocks(), discs.rigid_wall)
}

// Adds a tree of the leaves, and returns its root.
fn Backs.plant(edit self, catalog: Catalog, take leaves: List<Leaf>, depth: Int) -> Size {
  proved require every leaf in leaves { is_exact(leaf.shape, leaf.least, catalog.choices) }
  proved require ends_are_exact(@nodes, catalog.choices)
  claim ends_are_exact(@nodes, catalog.choices)

  starts = @lay_out(catalog, leaves, depth)
  for at in reverse 1..starts.size {
    (start, end) = (starts[at - 1], starts[at])
    finish_level(@nodes[..start], edit @nodes[start..end], @nodes[end..], catalog)
  }

  starts[0]
}

// Adds a tree's nodes a level at a time, and returns where each level starts, and where the last
// ends.
fn Backs.lay_out(edit self, catalog: Catalog, take leaves: List<Leaf>, depth: Int) -> List<Int> {
  proved require every leaf in leaves { is_exact(leaf.shape, leaf.least, catalog.choices) }
  proved require ends_are_exact(@nodes, catalog.choices)
  claim ends_are_exact(@nodes, catalog.choices)

  var places = List.filled(leaves.size, [F32(0); lanes])
  places.parallel_chunks(256, (start, edit chunk) => {
    var enclosed = blank(catalog)
    for offset in 0..chunk.size {
      enclose(leaves[start + offset].shape, @nodes, catalog, edit enclosed)
      chunk[offset] = place(leaves[start + offset], enclosed, catalog.coarse.bands.probes, depth)
    }
  })

  // Each of a level's nodes has the leaves in `order` from one of the `bounds` to the next. Between
  // the nodes are the leaves of the levels above.
  var order = List.filled_by(leaves.size, index => u32(index))
  var starts = [@nodes.size].list(), bounds = [0, leaves.size].list()
  while not bounds.is_empty() {
    divisions = parallel.map_parts(edit order, bounds, (part, edit members) => {
      if part % 2 == 0 { divide(edit members, places) } else { undivided }
    })

    next_start = @nodes.size + bounds.size / 2
    var next = List<Int>()
    for part in 0..bounds.size by 2 {
      (first, leaf) = (next_start + next.size / 2, leaves[Int(order[bounds[part]])])
      Division { count, edges } = divisions[part]
      for at in 0..Int(count) {
        next.extend([bounds[part] + edges[at], bounds[part] + edges[at + 1]])
      }

      shape: Shape = if count == 0 { leaf.shape } else { :group(u32(first), u32(first + count)) }
      ending = @ending(leaf.shape)
      @nodes.push(Node { least: leaf.least, kind: leaf.kind, ending, shape, discs: [] })
    }

    starts.push(next_start)
    bounds = next
  }

  starts
}

// Tells each node of a level what it has to know of its members, which are finished already.
fn finish_level(earlier: [Node], edit level: [Node], deeper: [Node], catalog: Catalog) {
  proved require ends_are_exact(level, catalog.choices)
  claim ends_are_exact(level, catalog.choices)

  (end, blocks) = (earlier.size + level.size, catalog.coarse.bands.blocks())
  level.parallel_chunks(32, (_, edit chunk) => {
    var enclosed = blank(catalog, leaf_group_size)
    for edit node in chunk {
      if node.shape is :last(choice) { node.discs = catalog.coarse.slabs[Int(choice)].on_wall }
      :group(first, after) = node.shape else continue
      members = deeper[first - end..after - end]
      for index, member in members {
        node.least = node.least.least(member.least)
        if member.ending < node.ending { node.ending = member.ending }
        if member.kind != node.kind { node.kind = mixed }
        edit own = enclosed[index * blocks..][..blocks]
        if member.discs.is_empty() {
          enclose(member.shape, earlier, catalog, edit own)
        } else {
          discs.unpack_all(member.discs, edit own)
        }
      }

      node.discs = discs.around(enclosed[..members.size * blocks], blocks)
    }
  })
}

// Returns a point for a leaf, which is near the points of those that sound like it. It only decides
// which leaves share a branch, and so how fast the search is.
fn place(leaf: Leaf, enclosed: [Discs], probes: [Probe], depth: Int) -> Row {
  var point = [F32(0); lanes]
  for index, probe in probes {
    at = enclosed[probe.band / lanes]
    (re, im) = (at.re[probe.band % lanes], at.im[probe.band % lanes])

    // This is y / (y + usual), which is within the unit circle however large y is.
    scale = probe.usual / ((re + probe.usual) * (re + probe.usual) + im * im)
    is_out = at.radius[probe.band % lanes] < 0.0
    point[2 * index] = if is_out { -0.3 } else { 1.0 - (re + probe.usual) * scale }
    point[2 * index + 1] = if is_out { 0.0 } else { im * scale }
  }

  // The depth that a front leaves, and whether it can take a sheet, matter more than any one probe.
  point[lanes - 2] = 2.0 * F32(leaf.least.depth) / F32(depth)
  point[lanes - 1] = if leaf.kind == choices.sheet { 10.0 } else { 0.0 }
  point
}

// Part n is from `edges[n]` up to the next. A single leaf has no parts.
data Division { count: u32, edges: [u32; leaf_group_size + 1] }

const undivided = Division { count: 0, edges: [0; leaf_group_size + 1] }

// Puts the members that are alike next to each other, in a few parts.
fn divide(edit members: [u32], places: [Row]) -> Division {
  var edges = undivided.edges
  if members.size == 1 { return undivided }
  if members.size <= leaf_group_size {
    for at in 1..=members.size { edges[at] = u32(at) }
    return Division { count: u32(members.size), edges }
  }

  edges[1] = u32(members.size)
  for count in 1..group_size {
    var largest = 0
    for at in 1..count {
      if edges[at + 1] - edges[at] > edges[largest + 1] - edges[largest] { largest = at }
    }

    lower = halve(edit members[Int(edges[largest])..Int(edges[largest + 1])], places)
    for at in reverse largest + 1..=count { edges[at + 1] = edges[at] }
    edges[largest + 1] = edges[largest] + u32(lower)
  }

  Division { count: group_size, edges }
}

// Moves to the start the members that are below the mean, along the axis where they vary most, and
// returns how many there are. Neither half is empty.
simd fn halve(edit members: [u32], places: [Row]) -> Size {
  origin = places[Int(members[0])]
  var sums = [F32(0); lanes], squares = [F32(0); lanes]
  for member in members {
    point = places[Int(member)]
    for lane in 0..lanes {
      offset = point[lane] - origin[lane]
      sums[lane] += offset
      squares[lane] = offset.mul_add(offset, squares[lane])
    }
  }

  count = F32(members.size)
  var axis = 0, widest = F32(0)
  for lane in 0..lanes {
    spread = squares[lane] * count - sums[lane] * sums[lane]
    if spread > widest { (axis, widest) = (lane, spread) }
  }

  mean = origin[axis] + sums[axis] / count
  var below = 0
  for index in 0..members.size {
    is_below = places[Int(members[index])][axis] < mean
    members.swap(index, below)
    below += Int(is_below)
  }

  if 0 < below < members.size { below } else { members.size / 2 }
}

// Returns about `count` nodes that have all of a tree's leaves between them, and gives each its
// discs.
fn Backs.cut(edit self, catalog: Catalog, root: Size, count: Int, depth: Int) -> List<Size> {
  proved require ends_are_exact(@nodes, catalog.choices)
  claim ends_are_exact(@nodes, catalog.choices)

  probes = catalog.coarse.bands.probes
  var branches = [(root, looseness(@nodes[root], probes, depth))].list()
  while branches.size < count {
    loosest = branches.find_max_by(branch => branch.1) else panic("there's a branch")
    :group(first, end) = @nodes[branches[loosest].0].shape else break
    _ = branches.swap_remove(loosest)
    for member in Int(first)..Int(end) {
      branches.push((member, looseness(@nodes[member], probes, depth)))
    }
  }

  for (branch, _) in branches {
    if not @nodes[branch].discs.is_empty() { continue }
    var enclosed = blank(catalog)
    enclose(@nodes[branch].shape, @nodes, catalog, edit enclosed)
    @nodes[branch].discs = discs.pack_all(enclosed)
  }

  branches.map(branch => branch.0)
}

// How much a node's backs differ, weighted toward the shallow ones, which fit behind more fronts. A
// leaf is below any group.
fn looseness(node: Node, probes: [Probe], depth: Int) -> F32 {
  if node.shape is not :group(_, _) { return -1.0 }
  F32(depth + 1 - node.least.depth) * probes.sum(probe => {
    (at, lane) = (node.discs[probe.band / lanes].unpack(), probe.band % lanes)
    size = at.re[lane].hypot(at.im[lane]) + probe.usual
    1.0 - size / (size + max(at.radius[lane], 0.0))
  })
}
