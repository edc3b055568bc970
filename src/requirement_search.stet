// Sharpens a lens and chooses its glasses, under as many of its requirements as are in reach.
import parallel
import ./attempt { Attempt, Effort, add_start }
import ./descent { Manner }
import ./rank
import ./requirements { Requirement }
import ./swaps { Swapper }

// Those that the start meets are kept, and the others are pursued in turn. The result is under just
// those that it meets.
pub fn sharpen(start: Attempt, effort: Effort, edit swapper: Swapper) -> Attempt {
  // The way to a good lens may lead outside a requirement and back, so the search starts with none.
  descended = start.under([]).descended(effort)
  var free = copy descended
  swapper.swap_glasses(edit free, effort)

  // Where a pursuit ends depends on where it starts, so each is tried from every lens so far.
  var starts: List<Attempt> = [start, descended]
  var held = start.design.met()
  var best = free.under(held)
  add_start(edit starts, best)
  if not best.design.meets_all() {
    best = nearest_to(held, held, starts, effort)

    // The focal length comes before what's missed, so it gets the first use of the catalog.
    if not best.design.has_focal_length() and not start.design.meets_all() {
      swapper.swap_glasses(edit best, effort)
    }
  }

  for requirement in start.design.missed() {
    add_start(edit starts, best)
    wanted = copy held + [requirement]
    var found = best.under(wanted)
    if not found.design.meets_all() {
      found = nearest_to(wanted, held, starts, effort)
      if not found.design.meets_all() { swapper.swap_glasses(edit found, effort) }
    }

    if found.design.meets_all() {
      held.push(requirement)
      best = found
    } else if found.design.has_focal_length() and not best.design.has_focal_length() {
      // The requirement is out of reach, but the focal length has turned out not to be.
      best = found.under(held).descended(effort)
    }
  }

  if best.design.lens != free.design.lens { swapper.swap_glasses(edit best, effort) }
  best
}

// Pursues what's wanted from each start and in each manner, and returns the best outcome that meets
// the part of it that's held. One of the starts has to meet that already.
fn nearest_to(
  wanted: [Requirement],
  held: [Requirement],
  starts: [Attempt],
  effort: Effort,
) -> Attempt {
  var plans = List<(Attempt, Manner)>()
  for start in starts.map(each => each.under(wanted)) {
    for manner in Manner.all {
      plans.push((start, manner))
      if start.design.meets_all() { break }  // There's nothing to pursue.
    }
  }

  outcomes = parallel.map(plans, ((start, manner)) => {
    var outcome = copy start
    outcome.steps += descent.pursue_and_descend(edit outcome.design, manner, effort.steps)
    outcome
  })

  outcomes
      .filter(each => not each.design.missed().any(missed => held.has(missed)))
      .min_by(each => rank.in_pursuit(each.design))
    else panic("no step gives up a requirement that's met")
}
