// The physics of each kind of material, and the frequencies at which it can be trusted.
//
// Time goes as exp(jωt), and every quantity is relative to that of the air in the room.
import math { pi, tau }
import ./complex { Complex, j, one }

// These limits are far wider than any wall needs. Accuracy is tested up to them.
pub type Hundredths = Decimal(2)
pub type Hertz = Hundredths where 1 <= it <= 20_000
pub type Millimeters = Int where 1 <= it <= 10_000
pub type FlowResistivity = Int where 100 <= it <= 10_000_000  // Pa·s/m²
pub type HoleDiameter = Hundredths where 0.05 <= it <= 100    // mm
pub type OpenPercent = Hundredths where 0.01 <= it <= 78      // Round holes touch at 78.5%.

pub type Model = air | miki(FlowResistivity) | allard_champoux(FlowResistivity) | perforated(Holes)

pub data Holes { diameter: HoleDiameter, open: OpenPercent }

// Air at 20 °C, in SI units.
const sound_speed = 343.0
const air_density = 1.204
const viscosity = 1.81e-5
const heat_ratio = 1.4
const prandtl = 0.71

pub fn to_float(number: Hundredths) -> F64 { F64(number.units) / 100.0 }

pub fn hertz_text(frequency: Hundredths) -> Text { frequency.text().without_trailing_zeros() }

fn meters(thickness: Millimeters) -> F64 { F64(thickness) / 1000.0 }

pub fn in_wavelengths(thickness: Millimeters, frequency: Hertz) -> F64 {
  meters(thickness) * to_float(frequency) / sound_speed
}

// The frequencies from `low` to `high`, both included. It's empty if `low` is above `high`.
pub data Range { low: Hundredths, high: Hundredths }

pub const every_frequency = Range { low: 0, high: 20_000 }

pub fn Range.has(self, frequency: Hertz) -> Bool { @low <= frequency <= @high }

pub fn Range.overlap(self, other: Range) -> Range {
  claim every frequency: Hertz {
    result.has(frequency) == (@has(frequency) and other.has(frequency))
  }

  Range { low: max(@low, other.low), high: min(@high, other.high) }
}

// Returns the frequencies at which the model is stated to hold.
pub fn Model.range(self, thickness: Millimeters) -> Range {
  // Miki's fit is for 0.01 <= f / σ <= 1. A frequency's units are hundredths of a hertz.
  claim if self is :miki(resistivity) {
    every f: Hertz {
      result.has(f) == (resistivity <= f.units <= 100 * resistivity)
    }
  }

  claim if self is :allard_champoux(resistivity) {
    every f: Hertz {
      result.has(f) == (45 <= f <= 11_000 and f.units <= 100 * resistivity)
    }
  }

  claim if self is :air {
    every f: Hertz { result.has(f) }
  }

  // A quarter wavelength is 85,750 mm at 1 Hz. The pitch is only known to a rounding, as π is.
  claim if self is :perforated(holes) {
    result.low == 0
      and thickness * result.high.units <= 8_575_000
      and holes.pitch() * F64(result.high.units) <= 8_575_000.001
      and (thickness * (result.high.units + 1) > 8_575_000
        or holes.pitch() * F64(result.high.units + 1) >= 8_574_999.999)
  }

  match self {
    :air => every_frequency
    :miki(resistivity) => Range {
      low: Hundredths.units(resistivity),
      high: Hundredths.units(100 * resistivity),
    }
    :allard_champoux(resistivity) => Range {
      low: 45,
      high: Hundredths.units(100 * min(resistivity, 11_000)),
    }
    :perforated(holes) => Range { low: 0, high: holes.highest_frequency(thickness) }
  }
}

// Returns how far apart the holes are on a square grid, in mm.
fn Holes.pitch(self) -> F64 {
  claim 0.05 <= result <= 9000.0

  // The open share of a square of that side is one hole's area.
  claim (
    result * result * F64(@open.units) / (F64(@diameter.units) * F64(@diameter.units)) - pi / 4.0
  ).abs() <= 1e-9

  to_float(@diameter) * (25.0 * pi / to_float(@open)).sqrt()
}

// A quarter wavelength in mm, times the frequency in hundredths of a hertz.
const quarter_wave = (100_000.0 * sound_speed / 4.0).to_int_clamped(0, 1 << 32)

// A sheet acts as one even impedance only while its thickness, and the pitch of its holes, are
// within a quarter of a wavelength.
fn Holes.highest_frequency(self, thickness: Millimeters) -> Hundredths {
  by_pitch =
    (F64(quarter_wave) / @pitch()).floor().to_int() else panic("holes are 0.05 mm apart or more")
  Hundredths.units(min(by_pitch, quarter_wave / thickness))
}

// A layer at one frequency, which is all that can be worked out before the angle is known.
pub type Medium = fluid(Fluid, phase: F64) | sheet(impedance: Complex)

// Air, or the fluid that stands for a porous material whose frame doesn't move.
pub data Fluid { density: Complex, compressibility: Complex }

pub fn Model.medium(self, thickness: Millimeters, frequency: Hertz) -> Medium {
  hz = to_float(frequency)
  phase = tau * in_wavelengths(thickness, frequency)
  match self {
    :air => :fluid(still_air(hz), phase)
    :miki(resistivity) => :fluid(miki(hz / F64(resistivity)), phase)
    :allard_champoux(resistivity) => :fluid(allard_champoux(hz / F64(resistivity)), phase)
    :perforated(holes) => :sheet(holes.impedance(meters(thickness), hz))
  }
}

// The loss to viscosity and heat is too small to hear. But without it, a gap of a quarter of a
// wavelength would have an infinite admittance, and the sums would overflow.
fn still_air(hz: F64) -> Fluid {
  diffusivity = viscosity / air_density * (4.0 / 3.0 + (heat_ratio - 1.0) / prandtl)
  loss = tau * hz * diffusivity / (sound_speed * sound_speed)
  Fluid { density: one, compressibility: Complex(1.0, -loss) }
}

// Miki's (1990) fit to Delany and Bazley's measurements. `ratio` is frequency over resistivity.
fn miki(ratio: F64) -> Fluid {
  impedance = one + Complex(0.070, -0.107) * ratio.pow(-0.632)
  wavenumber = one + Complex(0.109, -0.160) * ratio.pow(-0.618)
  Fluid { density: wavenumber * impedance, compressibility: wavenumber / impedance }
}

// Allard and Champoux's (1992) model of a fibrous material, which holds at lower frequencies.
fn allard_champoux(ratio: F64) -> Fluid {
  inertia = tau * air_density * ratio
  viscous = Complex(1.0, inertia / 2.0).sqrt() / Complex(0.0, inertia)
  thermal = Complex(1.0, 2.0 * prandtl * inertia).sqrt() / Complex(0.0, 4.0 * prandtl * inertia)
  Fluid {
    density: one + viscous,
    compressibility: Complex(heat_ratio) - Complex(heat_ratio - 1.0) / (one + thermal),
  }
}

// Maa's (1998) impedance of a perforated sheet. The air that moves at the ends of a hole is
// lessened by Fok's factor, for its neighbors.
fn Holes.impedance(self, length: F64, hz: F64) -> Complex {
  diameter = to_float(@diameter) / 1000.0
  open = to_float(@open) / 100.0
  shear = diameter * (tau * hz * air_density / (4.0 * viscosity)).sqrt()

  friction = length * (1.0 + shear * shear / 32.0).sqrt() + 2.0.sqrt() / 32.0 * shear * diameter
  resistance = 32.0 * viscosity * friction / (air_density * diameter * diameter)

  crowding = 1.0 - 1.47 * open.sqrt() + 0.47 * open * open.sqrt()
  plug = length * (1.0 + 1.0 / (9.0 + shear * shear / 2.0).sqrt()) + 0.85 * diameter * crowding
  Complex(resistance, tau * hz * plug) / (open * sound_speed)
}
