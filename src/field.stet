// How sound arrives at the wall, and how closely its angles are sampled.
import ./angles { Angles, Panels }
import ./models { Hertz, Millimeters }

// An angle from the wall's normal. Nothing arrives at 90°.
pub type Degrees = Int where 0 <= it <= 89

pub type Incidence = diffuse | at(Degrees)

// How closely a diffuse field's angles are spaced at first. All that's printed is `fine`, and the
// search sifts stacks of up to a given depth with fewer angles. Both look closer where they have
// to.
pub type Detail = fine | sifting(depth: Millimeters)

// The most that a sifted mean is off from the printed one. The worst that's been seen is 0.00001.
pub const sifting_error = 0.0001

// A sum starts with at most this many panels, and cuts up those that hide a resonance.
const max_panels = 64

// A cavity resonates at narrower angles as it gets deeper. With this many panels for each
// wavelength of depth, most stacks need none to be cut.
const panels_per_wavelength = 8.0

fn Detail.panels(self, frequency: Hertz) -> Int {
  match self {
    :fine => max_panels
    :sifting(depth) => (panels_per_wavelength * models.in_wavelengths(depth, frequency)).ceil()
      .to_int_clamped(1, max_panels)
  }
}

pub fn Incidence.angles(self, frequency: Hertz, detail: Detail) -> Angles {
  match self {
    :diffuse => {
      count = detail.panels(frequency)
      :spread(Panels { first: 0, count, total: count })
    }
    :at(degrees) => :single(F64(degrees).to_radians().cos())
  }
}
