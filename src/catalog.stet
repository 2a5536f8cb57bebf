// The choices, with the discs that enclose them. All of a search's threads read this.
import parallel
import ./absorption { Target }
import ./bands { Bands }
import ./choices { Choice }
import ./discs { Packed, Sections }
import ./field { Incidence }
import ./models { Millimeters }
import ./spans { Spans, TargetSpans }
import ./tones { Lens, Tone }

// One choice in one set of bands. `on_wall` is the admittance in front of it, if it can be last.
pub data Enclosed { sections: List<Sections>, on_wall: List<Packed> }

// Coarse bands rule out nearly every stack, and fine ones most of the rest. A single angle
// needs only one set.
pub data Catalog { choices: List<Choice>, coarse: View, fine: View? }

pub data View { bands: Bands, spans: Spans, slabs: List<Enclosed> = [] }

const coarse_bands = 4.0
const fine_bands = 24.0

// What the ceilings are on. One on each target is only for a diffuse field.
pub type Ceilings = on_the_mean | on_each_target(closeups: List<Closeup>)

// A closer ceiling on one of the targets, which are numbered from low to high.
pub data Closeup { target: Size, lens: Lens }

// For each target, when it has a ceiling of its own.
const coarse_blocks = 1
const fine_blocks = 3

pub fn Catalog.new(
  take choices: List<Choice>,
  targets: [Target],
  incidence: Incidence,
  depth: Millimeters,
  ceilings: Ceilings = :on_the_mean,
) -> Catalog {
  var sampled = tones.all(targets, incidence, depth)
  var views: List<View> = match (ceilings, incidence) {
    (:on_the_mean, :at(_)) => [View.pooled(sampled, coarse_bands)]
    (:on_the_mean, :diffuse) => [
      View.pooled(sampled, coarse_bands),
      View.pooled(sampled, fine_bands),
    ]
    (:on_each_target(closeups), _) => {
      fine = View.apart(sampled, fine_blocks, [])
      for closeup in closeups { sampled.push(sampled[closeup.target].through(closeup.lens)) }
      [View.apart(sampled, coarse_blocks, closeups), fine]
    }
  }

  sets = views.map(view => view.bands)
  enclosed = parallel.map(choices, choice => {
    var slabs = List<Enclosed>()
    for sections in take bands.enclose(choice.layer, sampled, sets) {
      slabs.push(Enclosed {
        on_wall: if choice.can_end() { on_wall(sections) } else { [] },
        sections,
      })
    }

    slabs
  })

  for slabs in take enclosed {
    for set, slab in take slabs { views[set].slabs.push(slab) }
  }

  coarse = views.remove(0)
  Catalog { choices, coarse, fine: views.pop() }
}

fn View.pooled(sampled: [Tone], fineness: F64) -> View {
  pooled = Bands.pooled(sampled, fineness)
  View { spans: :on_the_mean(spans.over_all(pooled, sampled)), bands: pooled }
}

// `sampled` has a tone for each target, which gets this many blocks, and then one for each closeup.
fn View.apart(sampled: [Tone], blocks: Size, closeups: [Closeup]) -> View {
  targets = sampled.size - closeups.size
  apart = Bands.apart(
    sampled,
    List.filled(targets, blocks) + closeups.map(closeup => closeup.lens.blocks()),
  )
  all = spans.one_each(apart, sampled)
  closer = List.filled_by(closeups.size, at => (closeups[at].target, all[targets + at]))
  View {
    bands: apart,
    spans: :on_each_target(TargetSpans { own: all[..targets], closeups: closer }),
  }
}

fn on_wall(sections: [Sections]) -> List<Packed> {
  var front = List.filled(sections.size, discs.rigid_wall)
  bands.cover(sections, List.filled(sections.size, discs.bare_wall), edit front)
  discs.pack_all(front)
}
