// The ways to finish a stack, in trees of those that sound alike. One test can then rule out a
// whole branch for a given front.
//
// There's a tree for the backs of up to one piece, another for up to two, and so on. Listing them
// all would soon take too much memory, so a leaf is a slab in front of a whole branch of an earlier
// tree.
import parallel
import ./bands { Probe }
import ./catalog { Catalog }
import ./choices { Amount, Kind }
import ./discs { Discs, Packed }
import ./transfers { Row, lanes }

// `first` and `behind` are positions among the nodes.
pub type Shape = group(first: u32, end: u32) | covered(choice: u32, behind: u32) | last(choice: u32)

// Each of a node's backs uses at least `least`, has `kind` in front unless that's `mixed`, and has
// its admittances within `discs`. Most leaves leave those out, since there are so many.
pub data Node { least: Amount, kind: Kind, shape: Shape, discs: List<Packed> }

// No choice is of this kind.
const mixed: Kind = 1 << 40

// `roots[n - 1]` is the tree for up to n pieces.
pub type Backs { pub readonly nodes: List<Node> = [], pub readonly roots: List<Size> = [] }

// Deeper trees are too loose to rule out much.
const max_trees = 6

// A tree is cut into branches for later trees to build on. More make tighter discs, and two for
// each stocked piece pay for themselves, up to this many.
const max_branches = 512

// With very many slabs or frequencies there are fewer branches, or no trees, to keep near this
// size.
const max_blocks = 1 << 22

const group_size = 4

// The last level has larger groups, since it has most of the discs.
const leaf_group_size = 6

// The first two slabs are tried one by one, so the trees don't need their pieces.
pub fn Backs.new(catalog: Catalog, room: Amount) -> Backs {
  trees = min(room.pieces - 2, max_trees)
  singles = catalog.choices.count(choice => choice.amount.pieces == 1)
  blocks_per_branch = singles * catalog.coarse.bands.blocks() * max(trees - 1, 1)
  branches = min(max_blocks / max(blocks_per_branch, 1), min(2 * singles, max_branches))
  var backs = Backs {}, cuts = List<List<Size>>()
  if branches == 0 { return backs }

  for pieces in 1..=trees {
    leaves = backs.leaves(catalog, cuts, Amount { ..room, pieces })
    if leaves.is_empty() { break }
    root = backs.plant(catalog, leaves, room.depth)
    backs.roots.push(root)
    if pieces < trees { cuts.push(backs.cut(catalog, root, branches, room.depth)) }
  }

  backs
}

// A leaf, before it has a place in a tree.
data Leaf { least: Amount, kind: Kind, shape: Shape }

fn Backs.leaves(self, catalog: Catalog, cuts: [List<Size>], room: Amount) -> List<Leaf> {
  var leaves = List<Leaf>()
  for index, choice in catalog.choices {
    (amount, kind) = (choice.amount, choice.kind)
    if not amount.fits(room) { continue }
    if choice.can_end() {
      leaves.push(Leaf { least: amount, kind, shape: :last(u32(index)) })
    }

    if amount.pieces == room.pieces { continue }

    for behind in cuts[room.pieces - amount.pieces - 1] {
      least = amount.plus(@nodes[behind].least)
      if @nodes[behind].kind != kind and least.fits(room) {
        leaves.push(Leaf { least, kind, shape: :covered(u32(index), u32(behind)) })
      }
    }
  }

  leaves
}

// Writes a leaf's discs.
fn Backs.enclose(self, catalog: Catalog, leaf: Shape, edit into: [Discs]) {
  slabs = catalog.coarse.slabs
  match leaf {
    :last(choice) => discs.unpack_all(slabs[Int(choice)].on_wall, edit into)
    :covered(choice, behind) =>
      bands.cover(slabs[Int(choice)].sections, @nodes[Int(behind)].discs, edit into)
    :group(_, _) => panic("a group isn't a leaf")
  }
}

fn blank(catalog: Catalog) -> List<Discs> {
  List.filled(catalog.coarse.bands.blocks(), discs.rigid_wall)
}

// Adds a tree of the leaves, a level at a time, and returns its root.
fn Backs.plant(edit self, catalog: Catalog, leaves: [Leaf], depth: Int) -> Size {
  var places = List.filled(leaves.size, [F32(0); lanes])
  places.parallel_chunks(256, (start, edit chunk) => {
    var enclosed = blank(catalog)
    for offset in 0..chunk.size {
      @enclose(catalog, leaves[start + offset].shape, edit enclosed)
      chunk[offset] = place(leaves[start + offset], enclosed, catalog.coarse.bands.probes, depth)
    }
  })

  var starts = [@nodes.size].list()
  var level = [List.filled_by(leaves.size, index => u32(index))].list()
  while not level.is_empty() {
    divided = parallel.map(level, members => divide(members, places))
    next_start = @nodes.size + level.size
    var next = List<List<u32>>()
    for index, parts in take divided {
      leaf = leaves[Int(level[index][0])]
      first = next_start + next.size
      shape: Shape = if parts.is_empty() {
        leaf.shape
      } else {
        :group(u32(first), u32(first + parts.size))
      }

      @nodes.push(Node { least: leaf.least, kind: leaf.kind, shape, discs: [] })
      next.append(parts)
    }

    starts.push(next_start)
    level = next
  }

  for at in reverse 1..starts.size {
    start = starts[at - 1]
    finished =
      parallel.filled_by(starts[at] - start, offset => @finished(catalog, @nodes[start + offset]))
    for offset, node in take finished { @nodes[start + offset] = node }
  }

  starts[0]
}

// Returns the node with what it has to know of its members, which are finished already.
fn Backs.finished(self, catalog: Catalog, node: Node) -> Node {
  if node.shape is :last(choice) {
    return Node { ..node, discs: catalog.coarse.slabs[Int(choice)].on_wall }
  }

  :group(first, end) = node.shape else return node
  members = @nodes[Int(first)..Int(end)]
  blocks = catalog.coarse.bands.blocks()
  var least = members[0].least, kind = members[0].kind
  var enclosed = List.filled(members.size * blocks, discs.rigid_wall)
  for index, member in members {
    least = least.least(member.least)
    if member.kind != kind { kind = mixed }
    edit own = enclosed[index * blocks..][..blocks]
    if member.discs.is_empty() {
      @enclose(catalog, member.shape, edit own)
    } else {
      discs.unpack_all(member.discs, edit own)
    }
  }

  Node { least, kind, shape: node.shape, discs: discs.around(enclosed, blocks) }
}

// Returns a point for a leaf, which is near the points of those that sound like it. It only decides
// which leaves share a branch, and so how fast the search is.
fn place(leaf: Leaf, enclosed: [Discs], probes: [Probe], depth: Int) -> Row {
  var point = [F32(0); lanes]
  for index, probe in probes {
    at = enclosed[probe.band / lanes]
    (re, im) = (at.re[probe.band % lanes], at.im[probe.band % lanes])

    // This is y / (y + usual), which is within the unit circle however large y is.
    scale = probe.usual / ((re + probe.usual) * (re + probe.usual) + im * im)
    is_out = at.radius[probe.band % lanes] < 0.0
    point[2 * index] = if is_out { -0.3 } else { 1.0 - (re + probe.usual) * scale }
    point[2 * index + 1] = if is_out { 0.0 } else { im * scale }
  }

  // What a front leaves room for, and whether it can take a sheet, matter more than any one probe.
  point[lanes - 2] = 2.0 * F32(leaf.least.depth) / F32(depth)
  point[lanes - 1] = if leaf.kind == choices.sheet { 10.0 } else { 0.0 }
  point
}

// Returns the parts that some leaves are divided into, or none for a single leaf.
fn divide(members: [u32], places: [Row]) -> List<List<u32>> {
  if members.size == 1 { return [] }
  if members.size <= leaf_group_size { return members.map(member => [member].list()) }

  var parts = [members.list()].list()
  while parts.size < group_size {
    largest = parts.find_max_by(part => part.size) else panic("there's a part")
    parts.push(halve(edit parts[largest], places))
  }

  parts
}

// Removes and returns the members that are beyond the mean, along the axis where they vary most.
simd fn halve(edit members: List<u32>, places: [Row]) -> List<u32> {
  origin = places[Int(members[0])]
  var sums = [F32(0); lanes], squares = [F32(0); lanes]
  for member in members {
    point = places[Int(member)]
    for lane in 0..lanes {
      offset = point[lane] - origin[lane]
      sums[lane] += offset
      squares[lane] = offset.mul_add(offset, squares[lane])
    }
  }

  count = F32(members.size)
  var axis = 0, widest = F32(0)
  for lane in 0..lanes {
    spread = squares[lane] * count - sums[lane] * sums[lane]
    if spread > widest { (axis, widest) = (lane, spread) }
  }

  mean = origin[axis] + sums[axis] / count
  var below = 0
  for index in 0..members.size {
    is_below = places[Int(members[index])][axis] < mean
    members.swap(index, below)
    below += Int(is_below)
  }

  members.split_off(if 0 < below < members.size { below } else { members.size / 2 })
}

// Returns about `count` nodes that have all of a tree's leaves between them, and gives each its
// discs.
fn Backs.cut(edit self, catalog: Catalog, root: Size, count: Int, depth: Int) -> List<Size> {
  probes = catalog.coarse.bands.probes
  var branches = [(root, looseness(@nodes[root], probes, depth))].list()
  while branches.size < count {
    loosest = branches.find_max_by(branch => branch.1) else panic("there's a branch")
    :group(first, end) = @nodes[branches[loosest].0].shape else break
    _ = branches.swap_remove(loosest)
    for member in Int(first)..Int(end) {
      branches.push((member, looseness(@nodes[member], probes, depth)))
    }
  }

  for (branch, _) in branches {
    if not @nodes[branch].discs.is_empty() { continue }
    var enclosed = blank(catalog)
    @enclose(catalog, @nodes[branch].shape, edit enclosed)
    @nodes[branch].discs = discs.pack_all(enclosed)
  }

  branches.map(branch => branch.0)
}

// How much a node's backs differ, weighted toward the shallow ones, which fit behind more fronts. A
// leaf is below any group.
fn looseness(node: Node, probes: [Probe], depth: Int) -> F32 {
  if node.shape is not :group(_, _) { return -1.0 }
  F32(depth + 1 - node.least.depth) * probes.sum(probe => {
    (at, lane) = (node.discs[probe.band / lanes].unpack(), probe.band % lanes)
    size = at.re[lane].hypot(at.im[lane]) + probe.usual
    1.0 - size / (size + max(at.radius[lane], 0.0))
  })
}
