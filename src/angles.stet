// The angles that sound arrives from at one frequency, and the weight of each.
import math { pi }
import ./transfers { WideRow, lanes }

// Paris's formula for a diffuse field integrates 2 cos θ over cos θ from 0 to 1. The integral is
// cut into equal panels, each with one set of nodes.
pub type Angles = spread(panels: Size) | single(cosine: F64)

data Node { at: F64, weight: F64 }

const blocks_per_panel = 2

const gauss_nodes: List<Node> = gauss_legendre(blocks_per_panel * lanes).reversed()

// Returns the nodes for an integral from 0 to 1.
fn gauss_legendre(count: Size) -> List<Node> {
  List.filled_by(count, index => {
    var root = (pi * (F64(index) + 0.75) / (F64(count) + 0.5)).cos()
    for _ in 0..6 {
      (value, slope) = legendre(count, root)
      root -= value / slope
    }

    (_, slope) = legendre(count, root)
    Node { at: (1.0 + root) / 2.0, weight: 1.0 / ((1.0 - root * root) * slope * slope) }
  })
}

// Returns a Legendre polynomial's value and slope at x.
fn legendre(degree: Size, x: F64) -> (F64, F64) {
  var lower = 1.0, value = x
  for n in 2..=degree {
    (lower, value) = (value, (F64(2 * n - 1) * x * value - F64(n - 1) * lower) / F64(n))
  }

  (value, F64(degree) * (x * value - lower) / (x * x - 1.0))
}

pub fn Angles.blocks(self) -> Size {
  match self {
    :spread(panels) => blocks_per_panel * panels
    :single(_) => 1
  }
}

// Returns the cosines of 16 of the angles, in rising order, and their weights. Over all the blocks,
// the weights add up to 1. A single angle fills its block.
pub inline fn Angles.block(self, index: Size) -> (WideRow, WideRow) {
  match self {
    :single(cosine) => ([cosine; lanes], [1.0 / F64(lanes); lanes])
    :spread(panels) => {
      (panel, width) = (F64(index / blocks_per_panel), F64(panels))
      nodes = gauss_nodes[index % blocks_per_panel * lanes..][..lanes]
      var cosines = [0.0; lanes], weights = [0.0; lanes]
      for lane in 0..lanes {
        cosines[lane] = (panel + nodes[lane].at) / width
        weights[lane] = 2.0 * cosines[lane] * nodes[lane].weight / width
      }

      (cosines, weights)
    }
  }
}
