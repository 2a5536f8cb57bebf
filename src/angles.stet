// The angles that sound arrives from at one frequency, and the weight of each.
import math { pi }
import ./transfers { Row, WideRow, lanes }

// Paris's formula for a diffuse field integrates 2 cos θ over cos θ from 0 to 1. The integral is
// cut into equal panels, each with one set of nodes.
pub type Angles = spread(Panels) | single(cosine: F64)

// `count` panels in a row, out of the `total` that would cover every angle.
pub data Panels { first: Size, count: Size, total: Size }

// With `ripple` as a factor in the weights, any polynomial of a degree up to 30 sums to 0.
data Node { at: F64, weight: F64, ripple: F64 }

const blocks_per_panel = 2

const gauss_nodes: List<Node> = gauss_legendre(blocks_per_panel * lanes).reversed()

// Returns the nodes for an integral from 0 to 1.
fn gauss_legendre(count: Size) -> List<Node> {
  List.filled_by(count, index => {
    var root = (pi * (F64(index) + 0.75) / (F64(count) + 0.5)).cos()
    for _ in 0..6 {
      (value, slope) = legendre(count, root)
      root -= value / slope
    }

    (_, slope) = legendre(count, root)
    Node {
      at: (1.0 + root) / 2.0,
      weight: 1.0 / ((1.0 - root * root) * slope * slope),
      ripple: legendre(count - 1, root).0,
    }
  })
}

// Returns a Legendre polynomial's value and slope at x.
fn legendre(degree: Size, x: F64) -> (F64, F64) {
  var lower = 1.0, value = x
  for n in 2..=degree {
    (lower, value) = (value, (F64(2 * n - 1) * x * value - F64(n - 1) * lower) / F64(n))
  }

  (value, F64(degree) * (x * value - lower) / (x * x - 1.0))
}

pub fn Angles.panels(self) -> Size {
  if self is :spread(panels) { panels.count } else { 1 }
}

pub fn Angles.panel_size(self) -> Size {
  if self is :spread(_) { blocks_per_panel } else { 1 }
}

pub fn Angles.blocks(self) -> Size { @panels() * @panel_size() }

// Returns the cosines of 16 of the angles, in rising order, and their weights. Over every angle,
// the weights add up to 1. A single angle fills its block.
pub inline fn Angles.block(self, index: Size) -> (WideRow, WideRow) {
  match self {
    :single(cosine) => ([cosine; lanes], [1.0 / F64(lanes); lanes])
    :spread(panels) => {
      (panel, width) = (F64(panels.first + index / blocks_per_panel), F64(panels.total))
      nodes = gauss_nodes[index % blocks_per_panel * lanes..][..lanes]
      var cosines = [0.0; lanes], weights = [0.0; lanes]
      for lane in 0..lanes {
        cosines[lane] = (panel + nodes[lane].at) / width
        weights[lane] = 2.0 * cosines[lane] * nodes[lane].weight / width
      }

      (cosines, weights)
    }
  }
}

// Returns weights for a block, with which anything smooth sums to next to nothing over its panel.
pub inline fn Angles.ripples(self, index: Size, weights: WideRow) -> Row {
  var ripples = [F32(0); lanes]
  if self is :single(_) { return ripples }
  nodes = gauss_nodes[index % blocks_per_panel * lanes..][..lanes]
  for lane in 0..lanes { ripples[lane] = F32(weights[lane] * nodes[lane].ripple) }
  ripples
}

// A resonance that's too narrow for a panel's angles puts the panel's sum off by no more than about
// 200 times its ripple. The first limit is shared among the panels by their width. The second lets
// a very narrow one pass whatever it holds, so cutting them always ends.
const shared_ripple = 5e-7
const least_ripple = 2e-9

// The largest ripple that a panel may have, if its sum is to be trusted.
pub fn Angles.ripple_limit(self) -> F32 {
  total = if self is :spread(panels) { panels.total } else { 1 }
  F32(max(shared_ripple / F64(total), least_ripple))
}

const cuts = 4

// Returns narrower panels that cover the same angles as one of these.
pub fn Angles.cut(self, panel: Size) -> Angles {
  :spread(Panels { first, total, .. }) = self else panic("a single angle has no ripple")
  :spread(Panels { first: cuts * (first + panel), count: cuts, total: cuts * total })
}
