// How sound arrives at the wall, and how closely its angles are sampled.
import ./angles { Angles, Panels }
import ./models { Hertz, Millimeters }

// An angle from the wall's normal. Nothing arrives at 90°.
pub type Degrees = Int where 0 <= it <= 89

pub type Incidence = diffuse | at(Degrees)

// How closely a diffuse field's angles are spaced. All that's printed is `fine`, and the search
// sifts stacks of up to a given depth with fewer angles.
pub type Detail = fine | sifting(depth: Millimeters)

// A sum starts with at most this many panels, and cuts up those that hide a resonance.
const max_panels = 64

// A cavity resonates at narrower angles as it gets deeper, and one panel would miss those by up to
// 0.04. So even sifting takes 32 for each wavelength of depth.
fn Detail.panels(self, frequency: Hertz) -> Int {
  match self {
    :fine => max_panels
    :sifting(depth) =>
      (32.0 * models.in_wavelengths(depth, frequency)).ceil().to_int_clamped(1, max_panels)
  }
}

pub fn Incidence.angles(self, frequency: Hertz, detail: Detail) -> Angles {
  match self {
    :diffuse => {
      count = detail.panels(frequency)
      :spread(Panels { first: 0, count, total: count, can_cut: detail is :fine })
    }
    :at(degrees) => :single(F64(degrees).to_radians().cos())
  }
}
