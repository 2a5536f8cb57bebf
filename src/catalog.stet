// The choices, with the discs that enclose them. All of a search's threads read this.
import parallel
import ./absorption { Target }
import ./bands { Bands }
import ./choices { Choice }
import ./discs { Packed, Sections }
import ./field { Incidence }
import ./models { Millimeters }
import ./tones { Lens }

// One choice in one set of bands. `on_wall` is the admittance in front of it, if it can be last.
pub data Enclosed { sections: List<Sections>, on_wall: List<Packed> }

// Coarse bands rule out nearly every stack, and fine ones most of the rest. A single angle
// needs only one set.
pub data Catalog { choices: List<Choice>, coarse: View, fine: View? }

pub data View { bands: Bands, slabs: List<Enclosed> }

const coarse_bands = 4.0
const fine_bands = 24.0

// What the ceilings are on. One on each target is only for a diffuse field. Its coarse bands have a
// tone for each target, from low to high, and then one for each closeup.
pub type Ceilings = on_the_mean | on_each_target(closeups: List<Closeup>)

// A closer ceiling on one of the targets.
pub data Closeup { target: Size, lens: Lens }

// For each target, when it has a ceiling of its own.
const coarse_blocks = 1
const fine_blocks = 3

pub fn Catalog.new(
  take choices: List<Choice>,
  targets: [Target],
  incidence: Incidence,
  depth: Millimeters,
  ceilings: Ceilings = :on_the_mean,
) -> Catalog {
  var tones = tones.all(targets, incidence, depth)
  cuts: List<Bands> = match (ceilings, incidence) {
    (:on_the_mean, :at(_)) => [Bands(tones, coarse_bands)]
    (:on_the_mean, :diffuse) => [Bands(tones, coarse_bands), Bands(tones, fine_bands)]
    (:on_each_target(closeups), _) => {
      fine = Bands.apart(tones, tones.map(_ => fine_blocks))
      var blocks: List<Size> = tones.map(_ => coarse_blocks)
      for closeup in closeups {
        tones.push(tones[closeup.target].through(closeup.lens))
        blocks.push(closeup.lens.blocks())
      }

      [Bands.apart(tones, blocks), fine]
    }
  }

  enclosed = parallel.map(choices, choice => {
    var slabs = List<Enclosed>()
    for sections in take bands.enclose(choice.layer, tones, cuts) {
      slabs.push(Enclosed {
        on_wall: if choice.can_end() { on_wall(sections) } else { [] },
        sections,
      })
    }

    slabs
  })

  var views = cuts.map(bands => View { bands, slabs: [] })
  for slabs in take enclosed {
    for cut, slab in take slabs { views[cut].slabs.push(slab) }
  }

  coarse = views.remove(0)
  Catalog { choices, coarse, fine: views.pop() }
}

fn on_wall(sections: [Sections]) -> List<Packed> {
  var front = List.filled(sections.size, discs.rigid_wall)
  bands.cover(sections, List.filled(sections.size, discs.bare_wall), edit front)
  discs.pack_all(front)
}
