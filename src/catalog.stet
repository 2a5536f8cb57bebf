// The choices, with the discs that enclose them. All of a search's threads read this.
import parallel
import ./absorption { Target }
import ./bands { Bands }
import ./choices { Choice }
import ./discs { Packed, Sections }
import ./field { Incidence }
import ./models { Millimeters }

// One choice in one set of bands. `on_wall` is the admittance in front of it, if it can be last.
pub data Enclosed { sections: List<Sections>, on_wall: List<Packed> }

// Coarse bands rule out nearly every stack, and fine ones most of the rest.
pub data Catalog { choices: List<Choice>, coarse: View, fine: View }

pub data View { bands: Bands, slabs: List<Enclosed> }

const coarse_bands = 4.0
const fine_bands = 24.0

pub fn Catalog.new(
  take choices: List<Choice>,
  targets: [Target],
  incidence: Incidence,
  depth: Millimeters,
) -> Catalog {
  tones = bands.tones(targets, incidence, depth)
  cuts = [Bands(tones, coarse_bands), Bands(tones, fine_bands)]
  enclosed = parallel.map(choices, choice => {
    var both = List<Enclosed>()
    for sections in take bands.enclose(choice.layer, tones, cuts) {
      both.push(Enclosed {
        on_wall: if choice.can_end() { on_wall(sections) } else { [] },
        sections,
      })
    }

    both
  })

  var coarse = View { bands: cuts[0], slabs: [] }, fine = View { bands: cuts[1], slabs: [] }
  for both in take enclosed {
    for cut, slab in take both {
      if cut == 0 { coarse.slabs.push(slab) } else { fine.slabs.push(slab) }
    }
  }

  Catalog { choices, coarse, fine }
}

fn on_wall(sections: [Sections]) -> List<Packed> {
  var front = List.filled(sections.size, discs.rigid_wall)
  bands.cover(sections, List.filled(sections.size, discs.bare_wall), edit front)
  discs.pack_all(front)
}
