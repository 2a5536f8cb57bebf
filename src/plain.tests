// The plain version: the textbook transfer matrix, one wave at a time, in F64 and SI units. It
// shares only types and complex arithmetic with the program, and has to stay that way.
import math { pi }
import ./absorption { Layer }
import ./complex { Complex, j, one }
import ./models { Hertz, Holes, Model }

const c0 = 343.0
const rho0 = 1.204
const eta = 1.81e-5
const gamma = 1.4
const prandtl = 0.71

fn exp(z: Complex) -> Complex { Complex(z.im.cos(), z.im.sin()) * z.re.exp() }

// Returns a fluid's characteristic impedance and wavenumber.
fn fluid(model: Model, f: F64) -> (Complex, Complex) {
  omega = 2.0 * pi * f
  match model {
    :air => {
      loss = omega * eta * (4.0 / 3.0 + (gamma - 1.0) / prandtl) / (2.0 * rho0 * c0 * c0)
      k = Complex(1.0, -loss) * (omega / c0)
      (Complex(omega * rho0) / k, k)
    }
    :miki(resistivity) => {
      (a, b) = ((F64(resistivity) / f).pow(0.632), (F64(resistivity) / f).pow(0.618))
      (
        Complex(1.0 + 0.070 * a, -0.107 * a) * (rho0 * c0),
        Complex(1.0 + 0.109 * b, -0.160 * b) * (omega / c0),
      )
    }
    :allard_champoux(resistivity) => {
      sigma = F64(resistivity)
      viscous_length = (8.0 * eta / sigma).sqrt()
      thermal_area = (2.0 * viscous_length).powi(2)
      g = Complex(1.0, 4.0 * eta * rho0 * omega / (sigma * viscous_length).powi(2)).sqrt()
      h = Complex(1.0, rho0 * omega * prandtl * thermal_area / (16.0 * eta)).sqrt()
      density = Complex(rho0) - j * g * (sigma / omega)
      exchange = one - j * h * (8.0 * eta / (thermal_area * prandtl * omega * rho0))
      modulus = Complex(rho0 * c0 * c0) / (Complex(gamma) - Complex(gamma - 1.0) / exchange)
      ((density * modulus).sqrt(), (density / modulus).sqrt() * omega)
    }
    :perforated(_) => panic("a sheet isn't a fluid")
  }
}

fn sheet_impedance(holes: Holes, t: F64, f: F64) -> Complex {
  omega = 2.0 * pi * f
  (d, phi) = (F64(holes.diameter.units) * 1e-5, F64(holes.open.units) * 1e-4)
  k = d / 2.0 * (omega * rho0 / eta).sqrt()
  fok = 1.0 - 1.47 * phi.pow(0.5) + 0.47 * phi.pow(1.5)
  Complex(
    32.0 * eta * t / (phi * d * d)
      * ((1.0 + k * k / 32.0).sqrt() + 2.0.sqrt() * k * d / (32.0 * t)),
    omega * rho0 * t / phi * (1.0 + (9.0 + k * k / 2.0).pow(-0.5) + 0.85 * fok * d / t),
  )
}

pub fn absorption_at(layers: [Layer], f: F64, theta: F64) -> F64 {
  along_wall = 2.0 * pi * f / c0 * theta.sin()
  var p = one, v = Complex(0.0)
  for layer in reverse layers {
    d = F64(layer.thickness) * 1e-3
    if layer.model is :perforated(holes) {
      p += sheet_impedance(holes, d, f) * v
    } else {
      (zc, k) = fluid(layer.model, f)
      root = (k * k - Complex(along_wall * along_wall)).sqrt()
      kz = if root.im > 0.0 { -root } else { root }
      z = zc * k / kz

      // These are cos(kz d) and j sin(kz d), over a common factor that could overflow.
      echo = exp(j * kz * (-2.0 * d))
      (cos, j_sin) = (one + echo, one - echo)
      (p, v) = (cos * p + j_sin * z * v, j_sin * p / z + cos * v)
    }

    (p, v) = (p / p.abs(), v / p.abs())
  }

  matched = v * (rho0 * c0 / theta.cos())
  1.0 - ((p - matched) / (p + matched)).abs().powi(2)
}

// Paris's formula, by the midpoint rule.
pub fn diffuse_absorption(layers: [Layer], f: F64, steps: Size) -> F64 {
  step = pi / 2.0 / F64(steps)
  var sum = 0.0
  for i in 0..steps {
    theta = (F64(i) + 0.5) * step
    sum += absorption_at(layers, f, theta) * (2.0 * theta).sin() * step
  }

  sum
}

// The ranges, as README.md gives them.
pub fn is_in_range(layers: [Layer], f: Hertz) -> Bool {
  hz = F64(f.units) / 100.0
  layers.all(layer => match layer.model {
    :air => true
    :miki(sigma) => F64(sigma) / 100.0 <= hz <= F64(sigma)
    :allard_champoux(sigma) => 45.0 <= hz <= 11_000.0 and hz <= F64(sigma)
    :perforated(holes) => {
      hole_area = pi * (F64(holes.diameter.units) / 200.0).powi(2)
      pitch = (hole_area / (F64(holes.open.units) * 1e-4)).sqrt()
      max(pitch, F64(layer.thickness)) <= 1000.0 * c0 / hz / 4.0
    }
  })
}
