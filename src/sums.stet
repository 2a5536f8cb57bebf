// The hot loops of a prediction, which carry the wall's admittance through layers at 16 angles at a
// time, and add up what's absorbed.
//
// Admittance is carried, and not a reflection coefficient, because that would crowd against 1
// behind a heavy sheet and lose its digits in F32.
import ./angles { Angles }
import ./transfers { Line, Row, WideRow, lanes }

// A layer's transfers, with admittances relative to that of the arriving wave.
data Step { series_re: Row, series_im: Row, shunt_re: Row, shunt_im: Row }

const no_step = Step {
  series_re: [0.0; lanes],
  series_im: [0.0; lanes],
  shunt_re: [0.0; lanes],
  shunt_im: [0.0; lanes],
}

inline fn step(line: Line, cosines: WideRow, secants: WideRow) -> Step {
  wide = line.transfers(cosines)
  var narrow = no_step
  for lane in 0..lanes {
    narrow.series_re[lane] = F32(wide.series_re[lane] * cosines[lane])
    narrow.series_im[lane] = F32(wide.series_im[lane] * cosines[lane])
    narrow.shunt_re[lane] = F32(wide.shunt_re[lane] * secants[lane])
    narrow.shunt_im[lane] = F32(wide.shunt_im[lane] * secants[lane])
  }

  narrow
}

// The particle velocity and the pressure in front of a layer, up to a common factor.
data Face { velocity_re: F32, velocity_im: F32, pressure_re: F32, pressure_im: F32 }

// `re` and `im` are the admittance behind the layer.
inline fn Step.face(self, lane: Int, re: F32, im: F32) -> Face {
  require 0 <= lane < lanes

  (series_re, series_im) = (@series_re[lane], @series_im[lane])
  Face {
    velocity_re: re + @shunt_re[lane],
    velocity_im: im + @shunt_im[lane],
    pressure_re: series_re.mul_add(re, (-series_im).mul_add(im, 1.0)),
    pressure_im: series_re.mul_add(im, series_im * re),
  }
}

inline fn squared_size(re: F32, im: F32) -> F32 { re.mul_add(re, im * im) }

// The power that flows toward the wall: the real part of velocity times conjugate pressure.
inline fn Face.power(self) -> F32 {
  @velocity_re.mul_add(@pressure_re, @velocity_im * @pressure_im)
}

inline fn Face.admittance(self) -> (F32, F32) {
  scale = 1.0 / squared_size(@pressure_re, @pressure_im)
  (@power() * scale, @velocity_im.mul_add(@pressure_re, -@velocity_re * @pressure_im) * scale)
}

// The share of the arriving power that's absorbed. The arriving pressure is half of pressure plus
// velocity, which gives the 4.
inline fn Face.absorption(self) -> F32 {
  4.0 * @power() / squared_size(@pressure_re + @velocity_re, @pressure_im + @velocity_im)
}

// A line in front of one of the admittances that have been worked out. The wall's is the first, and
// then comes the one in front of each inner link.
pub data Link { line: Size, behind: Size }

data Admittances { re: Row, im: Row }

// Returns the mean absorption in front of each of the `outer` links. All the links share each
// line's transfers, which cost several times as much to work out as to use. The sums are in F64, so
// small weights aren't lost.
pub simd fn mean_absorptions(
  lines: [Line],
  inner: [Link],
  outer: [Link],
  angles: Angles,
) -> List<F64> {
  var steps = List.filled(lines.size, no_step), sums = List.filled(outer.size, [0.0; lanes])

  // No air moves at a rigid wall, so its admittance is 0.
  var known = List.filled(inner.size + 1, Admittances { re: [0.0; lanes], im: [0.0; lanes] })
  for block in 0..angles.blocks() {
    (cosines, weights) = angles.block(block)
    var secants = [0.0; lanes]
    for lane in 0..lanes { secants[lane] = 1.0 / cosines[lane] }
    for index, line in lines { steps[index] = step(line, cosines, secants) }

    for index, link in inner {
      (layer, behind) = (steps[link.line], known[link.behind])
      var re = [F32(0); lanes], im = [F32(0); lanes]
      for lane in 0..lanes {
        (re[lane], im[lane]) = layer.face(lane, behind.re[lane], behind.im[lane]).admittance()
      }

      known[index + 1] = Admittances { re, im }
    }

    for index, link in outer {
      (layer, behind) = (steps[link.line], known[link.behind])
      var absorbed = [F32(0); lanes]
      for lane in 0..lanes {
        absorbed[lane] = layer.face(lane, behind.re[lane], behind.im[lane]).absorption()
      }

      edit sum = sums[index]
      for lane in 0..lanes {
        sum[lane] = weights[lane].mul_add(F64(absorbed[lane]), sum[lane])
      }
    }
  }

  sums.map(row => row.sum())
}
