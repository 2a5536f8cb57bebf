// The hot loops of a prediction, which carry the wall's admittance through layers at 16 angles at a
// time, and add up what's absorbed.
//
// Admittance is carried, and not a reflection coefficient, because that would crowd against 1
// behind a heavy sheet and lose its digits in F32.
import ./angles { Angles }
import ./transfers { Line, Row, WideRow, lanes }

// A layer's transfers, with admittances relative to that of the arriving wave.
data Step { series_re: Row, series_im: Row, shunt_re: Row, shunt_im: Row }

const no_step = Step {
  series_re: [0.0; lanes],
  series_im: [0.0; lanes],
  shunt_re: [0.0; lanes],
  shunt_im: [0.0; lanes],
}

inline fn step(line: Line, cosines: WideRow, secants: WideRow) -> Step {
  wide = line.transfers(cosines)
  var narrow = no_step
  for lane in 0..lanes {
    narrow.series_re[lane] = F32(wide.series_re[lane] * cosines[lane])
    narrow.series_im[lane] = F32(wide.series_im[lane] * cosines[lane])
    narrow.shunt_re[lane] = F32(wide.shunt_re[lane] * secants[lane])
    narrow.shunt_im[lane] = F32(wide.shunt_im[lane] * secants[lane])
  }

  narrow
}

// The particle velocity and the pressure in front of a layer, up to a common factor.
data Face { velocity_re: F32, velocity_im: F32, pressure_re: F32, pressure_im: F32 }

// `re` and `im` are the admittance behind the layer.
inline fn Step.face(self, lane: Int, re: F32, im: F32) -> Face {
  require 0 <= lane < lanes

  (series_re, series_im) = (@series_re[lane], @series_im[lane])
  Face {
    velocity_re: re + @shunt_re[lane],
    velocity_im: im + @shunt_im[lane],
    pressure_re: series_re.mul_add(re, (-series_im).mul_add(im, 1.0)),
    pressure_im: series_re.mul_add(im, series_im * re),
  }
}

inline fn squared_size(re: F32, im: F32) -> F32 { re.mul_add(re, im * im) }

// The power that flows toward the wall: the real part of velocity times conjugate pressure.
inline fn Face.power(self) -> F32 {
  @velocity_re.mul_add(@pressure_re, @velocity_im * @pressure_im)
}

inline fn Face.admittance(self) -> (F32, F32) {
  scale = 1.0 / squared_size(@pressure_re, @pressure_im)
  (@power() * scale, @velocity_im.mul_add(@pressure_re, -@velocity_re * @pressure_im) * scale)
}

// The share of the arriving power that's absorbed, and half the ratio of the pressure at the face
// to the arriving pressure.
data Response { absorbed: F32, re: F32, im: F32 }

// The arriving pressure is half of pressure plus velocity, which gives the 4.
inline fn Face.response(self) -> Response {
  (re, im) = (@pressure_re + @velocity_re, @pressure_im + @velocity_im)
  scale = 1.0 / squared_size(re, im)
  Response {
    absorbed: 4.0 * @power() * scale,
    re: @pressure_re.mul_add(re, @pressure_im * im) * scale,
    im: @pressure_im.mul_add(re, -@pressure_re * im) * scale,
  }
}

// A line in front of one of the admittances that have been worked out. The wall's is the first, and
// then comes the one in front of each inner link.
pub data Link { line: Size, behind: Size }

data Admittances { re: Row, im: Row }

// One link's sums over one panel. The ripple is that of the pressure and not of the absorption,
// since a resonance that falls between two angles disturbs the pressure much further off.
data Tally { absorbed: WideRow, ripple_re: Row, ripple_im: Row }

const no_tally = Tally { absorbed: [0.0; lanes], ripple_re: [0.0; lanes], ripple_im: [0.0; lanes] }

inline fn Tally.is_rough(self, limit: F32) -> Bool {
  squared_size(transfers.total(@ripple_re), transfers.total(@ripple_im)) > limit * limit
}

// `absorbed` leaves out the `rough` panels, whose angles are too far apart to be trusted.
pub data Sum { absorbed: F64, rough: List<Size> }

// Adds up the weighted absorption in front of each of the `outer` links. All the links share each
// line's transfers, which cost several times as much to work out as to use. The sums are in F64, so
// small weights aren't lost.
pub simd fn add_up(lines: [Line], inner: [Link], outer: [Link], angles: Angles) -> List<Sum> {
  var steps = List.filled(lines.size, no_step), tallies = List.filled(outer.size, no_tally)
  var sums = List.filled(outer.size, [0.0; lanes]), rough = List.filled(outer.size, List<Size>())
  (panel_size, limit) = (angles.panel_size(), angles.ripple_limit())

  // No air moves at a rigid wall, so its admittance is 0.
  var known = List.filled(inner.size + 1, Admittances { re: [0.0; lanes], im: [0.0; lanes] })
  for block in 0..angles.blocks() {
    (cosines, weights) = angles.block(block)
    ripples = angles.ripples(block, weights)
    var secants = [0.0; lanes]
    for lane in 0..lanes { secants[lane] = 1.0 / cosines[lane] }
    for index, line in lines { steps[index] = step(line, cosines, secants) }

    for index, link in inner {
      (layer, behind) = (steps[link.line], known[link.behind])
      var re = [F32(0); lanes], im = [F32(0); lanes]
      for lane in 0..lanes {
        (re[lane], im[lane]) = layer.face(lane, behind.re[lane], behind.im[lane]).admittance()
      }

      known[index + 1] = Admittances { re, im }
    }

    for index, link in outer {
      (layer, behind) = (steps[link.line], known[link.behind])
      edit tally = tallies[index]
      var absorbed = [F32(0); lanes]
      for lane in 0..lanes {
        response = layer.face(lane, behind.re[lane], behind.im[lane]).response()
        absorbed[lane] = response.absorbed
        tally.ripple_re[lane] = ripples[lane].mul_add(response.re, tally.ripple_re[lane])
        tally.ripple_im[lane] = ripples[lane].mul_add(response.im, tally.ripple_im[lane])
      }

      for lane in 0..lanes {
        tally.absorbed[lane] = weights[lane].mul_add(F64(absorbed[lane]), tally.absorbed[lane])
      }
    }

    if (block + 1) % panel_size != 0 { continue }
    for index, edit tally in tallies {
      if tally.is_rough(limit) {
        rough[index].push(block / panel_size)
      } else {
        edit sum = sums[index]
        for lane in 0..lanes { sum[lane] += tally.absorbed[lane] }
      }

      tally = no_tally
    }
  }

  List.filled_by(outer.size, index => Sum { absorbed: sums[index].sum(), rough: rough[index] })
}
