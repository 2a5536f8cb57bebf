// Finds a room's first few bids, by walking through the stacks with a tender as the referee.
//
// A tender takes two shortcuts, and each has a loop here that makes up for it. It passes over
// stacks that come to more than its cap, so `walk_until_sure` raises that until the wanted bids are
// under it. And it stops where its ceilings let too many stacks through, so `finish_with_closeups`
// carries on with closer ones. A scout only gives that a head start.
import ./absorption { Target }
import ./brief { Brief }
import ./choices { Amount, Choice }
import ./focus
import ./frontier { Frontier, Wall }
import ./sabine { Need }
import ./tender { BidCount, Tender, bid_fits }
import ./walk { Job, Progress }

// Returns a frontier that begins with the first `wanted` bids among all the stacks that can be
// built from the choices. The needs go from low to high, as a catalog's tones do. `patience` is as
// in a Focus, and changes only how long it takes.
pub fn hold(
  all: [Choice],
  limit: Amount,
  needs: [Need],
  wall: Wall,
  wanted: BidCount,
  patience: Int = focus.usual_patience,
) -> Frontier {
  require needs.size > 0, needs.map(need => need.frequency).is_sorted()
  claim every bid in result.bids { bid_fits(bid, all, limit) }

  targets = needs.map(need => Target { frequency: need.frequency })
  brief = Brief { choices: all, targets, incidence: :diffuse, limit }
  var tender = Tender(all, needs, wall, wanted, patience), progress = Progress()
  if not walk_until_sure(brief, edit tender, edit progress) {
    scout(brief, edit tender, patience)
    finish_with_closeups(brief, edit tender, edit progress)
  }

  tender.frontier
}

// Goes through the stacks that are left, with the closeups that the tender has now. Returns false
// if its focus is spent first, and then `progress` says where to carry on.
//
// No bid is lost to the cap. It only falls during a walk, raising it starts the walk again, and
// this only returns true once the wanted bids come to less than any stack that was passed over. It
// ends, since the cap's reach doubles each time. A frontier has at most one bid for each m² of
// wall, and past its end there's no cap.
fn walk_until_sure(brief: Brief, edit tender: Tender, edit progress: Progress) -> Bool {
  proved require tender.all_fit(brief)
  claim tender.all_fit(brief)

  job = Job(brief, :on_each_target(copy tender.focus.closeups))
  while job.run(edit tender, edit progress) {
    if tender.is_sure() { return true }
    tender.raise_cap()
    progress = Progress()
  }

  false
}

// Carries on after the tender's focus was spent.
//
// No bid is lost to a stop, since `progress` only counts the shares that were finished before it.
// It ends, since each turn adds a closeup, each target has only a few, and a focus that can have no
// more is never spent.
fn finish_with_closeups(brief: Brief, edit tender: Tender, edit progress: Progress) {
  proved require tender.all_fit(brief)
  claim tender.all_fit(brief)

  loop {
    tender.sharpen()
    if walk_until_sure(brief, edit tender, edit progress) { return }
  }
}

// Stacks may also get through because the frontier is still far from the best, since one more sheet
// or gap can be worth a lot. So this holds a small bidding among fewer choices, and gives the
// tender its bids. Those are real ones, and the tender still goes through every stack, so none is
// lost.
fn scout(brief: Brief, edit tender: Tender, patience: Int) {
  proved require tender.all_fit(brief)
  claim tender.all_fit(brief)

  kept = worth_scouting(brief.choices) else return
  fewer = kept.map(at => brief.choices[at])
  small = Brief { ..brief, choices: fewer }
  var ahead = Tender(fewer, tender.needs, tender.frontier.wall, tender.wanted, patience)
  var progress = Progress()
  if not walk_until_sure(small, edit ahead, edit progress) {
    finish_with_closeups(small, edit ahead, edit progress)
  }

  renumbered = ahead.frontier.renumbered(kept)
  prove every index, bid in ahead.frontier.bids {
    bid_fits(renumbered.bids[index], brief.choices, brief.limit)
  } by {
    choices.renumbered_path(bid.path, fewer, kept, brief.choices)
  }

  tender.adopt(renumbered)
}

// A scout takes one in this many of the porous materials. Where there are many, those few come
// close to the best, and make hundreds of times fewer stacks.
const thinning = 3

// Returns the positions of the choices that a scout takes, or none if it wouldn't pay.
fn worth_scouting(all: [Choice]) -> List<Size>? {
  // It's there to find what a sheet or a gap is worth.
  if all.all(choice => is_porous(choice)) { return none }

  kept = List
    .filled_by(all.size, at => Size(at))
    .filter(at => { not is_porous(all[at]) or all[at].kind % thinning == 1 })

  // Its stacks are gone through twice, so they have to be few. Two thirds of the choices already
  // make about an eighth of the stacks of five pieces.
  if 3 * kept.size > 2 * all.size { none } else { kept }
}

fn is_porous(choice: Choice) -> Bool { choice.layer.model is :miki(_) | :allard_champoux(_) }
