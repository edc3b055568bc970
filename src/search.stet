// The whole search: a descent, a pursuit of each requirement that's missed, and then rounds of
// trying other glasses.
import parallel
import ./descent { Manner }
import ./design { Design, is_no_worse }
import ./glass { Glass }
import ./lens { Lens }
import ./requirements { Requirement }

pub data Effort { steps: Size, rounds: Size }

// The steps and swaps are those that led to the result, without the steps that trials take.
pub data Progress { steps: Int, trials: Int = 0, swaps: Int = 0 }

// Every glass gets a few steps to show its promise, and only the best get a full descent.
const screening_steps = 2
const finalist_count = 3

// `announce` is told the round, the surface and the blur so far, before each surface's trials.
pub fn improve(
  edit design: Design,
  catalog: [Glass],
  effort: Effort,
  announce: fn(Int, Int, F64),
) -> Progress {
  claim is_no_worse(old design, design)
  claim if effort.steps == 0 { identical(design, old design) }

  if effort.steps == 0 { return Progress { steps: 0 } }

  var best = meet_requirements(design, effort)
  swap_glasses(edit best.design, edit best.progress, catalog, effort, announce)
  _ = design.offer(best.design.lens)
  best.progress
}

// A lens under just the requirements that it's being held to, and the work that led to it.
data Attempt { design: Design, progress: Progress }

// Returns the best lens that's found under as many of the requirements as are in reach.
fn meet_requirements(entered: Design, effort: Effort) -> Attempt {
  untouched = Attempt { design: entered, progress: Progress { steps: 0 } }
  var held = entered.met()
  var best = untouched.under(held).descended(effort)

  // Where a pursuit ends depends on where it starts, so each is tried from every lens so far.
  var starts: List<Attempt> = [untouched, best]

  // The way to a better lens may lead outside a requirement and back.
  if not held.is_empty() {
    starts.push(untouched.under([]).descended(effort))
    if best_within(held, starts[2..], effort) is some(found)
        and rank(found.design) < rank(best.design) {
      best = found
    }
  }

  for requirement in entered.missed() {
    found = best_within(copy held + [requirement], starts, effort) else continue
    if best.design.has_focal_length() and not found.design.has_focal_length() { continue }
    held.push(requirement)
    starts.push(found)
    best = found
  }

  best
}

// Returns the best lens that meets all of these requirements, from any start and in any manner.
fn best_within(wanted: [Requirement], starts: [Attempt], effort: Effort) -> Attempt? {
  var plans = List<(Attempt, Manner)>()
  for start in starts {
    for manner in Manner.all { plans.push((start.under(wanted), manner)) }
  }

  found = parallel.map(plans, ((start, manner)) => start.pursued(manner, effort))
  found.filter(each => each.design.missed().is_empty()).min_by(each => rank(each.design))
}

fn Attempt.under(self, requirements: [Requirement]) -> Attempt {
  Attempt { ..self, design: @design.under(requirements) }
}

fn Attempt.descended(take self, effort: Effort) -> Attempt {
  @progress.steps += descent.descend(edit @design, effort.steps)
  self
}

// Pursues what's missed, and sharpens the lens if that works.
fn Attempt.pursued(take self, manner: Manner, effort: Effort) -> Attempt {
  @progress.steps += descent.pursue(edit @design, manner, effort.steps)
  if @design.missed().is_empty() { @descended(effort) } else { self }
}

fn swap_glasses(
  edit design: Design,
  edit progress: Progress,
  catalog: [Glass],
  effort: Effort,
  announce: fn(Int, Int, F64),
) {
  for round in 0..effort.rounds {
    swaps_before = progress.swaps
    for at in 0..design.lens.surfaces.size {
      if not design.prescription.marks[at].glass { continue }
      announce(round, at, design.blur)
      others = catalog.filter(glass => glass != design.lens.surfaces[at].glass)
      progress.trials += others.size
      if best_swap(design, at, others, effort.steps) is some(lens) and design.offer(lens) {
        progress.swaps += 1
      }
    }

    if progress.swaps == swaps_before { break }
  }
}

// Returns the best lens that has one of these glasses after this surface, if it's worth the change.
fn best_swap(design: Design, at: Int, glasses: [Glass], max_steps: Int) -> Lens? {
  var screened = parallel.map(glasses, glass => screen(design, at, glass)).filter_map(each => each)
  screened.sort_by(trial => trial.rank)
  finalists = parallel.map(screened.first_items(finalist_count), trial => {
    var finalist = Design(design.prescription, trial.lens) catch _ {
      panic("it was allowed before")
    }

    _ = descent.descend(edit finalist, max_steps)
    finalist
  })

  finalists.filter(each => is_worthwhile(design, each)).min_by(each => rank(each))?.lens
}

// Only the lens is kept, since a large catalog's pictures would take a lot of memory.
data Trial { lens: Lens, rank: (F64, F64) }

fn screen(design: Design, at: Int, glass: Glass) -> Trial? {
  var swapped = copy design.lens
  swapped.surfaces[at].glass = glass
  var trial = try (descent.refit(design, with_same_powers(design, swapped))
    else descent.refit(design, swapped))
  _ = descent.descend(edit trial, screening_steps)
  Trial { lens: trial.lens, rank: rank(trial) }
}

// Lower is better.
fn rank(design: Design) -> (F64, F64) {
  (if design.has_focal_length() { 0.0 } else { design.focal_error }, design.blur)
}

// A swap has to gain more than a descent may have left unfinished, or two glasses that are alike
// would keep replacing each other.
fn is_worthwhile(design: Design, swapped: Design) -> Bool {
  swapped.improves_on(design)
    and (not design.has_focal_length() or swapped.blur < 0.995 * design.blur)
}

// Rescales each marked curve between glass and air to bend light as much as it does in the design,
// which starts a trial close to being in focus.
fn with_same_powers(design: Design, take lens: Lens) -> Lens {
  for at in 0..lens.surfaces.size {
    faces_air = at == 0 or lens.surfaces[at - 1].glass.is_air() or lens.surfaces[at].glass.is_air()
    if design.prescription.marks[at].radius and faces_air and index_step(design.lens, at) != 0.0 {
      lens.surfaces[at].radius *= index_step(lens, at) / index_step(design.lens, at)
    }
  }

  lens
}

fn index_step(lens: Lens, at: Int) -> F64 {
  lens.surfaces[at].glass.green - if at == 0 { 1.0 } else { lens.surfaces[at - 1].glass.green }
}
