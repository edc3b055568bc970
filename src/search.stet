// The whole search: a descent, and then rounds of trying other glasses. If that misses any
// requirements, each is pursued in turn, and the glasses are tried again. If the focal length is
// missed and the image is out of focus, all that is done again in focus. With a grid, the result is
// then put on it.
import parallel
import ./descent { Manner, Rounding }
import ./design { Design, focal_tolerance, is_no_worse }
import ./focus { best_focus, is_in_focus }
import ./glass { Glass }
import ./grid { Grid, changes_only_to_multiples }
import ./lens { Lens }
import ./prescription { Marks }
import ./pull
import ./rank { Rank }
import ./requirements { Requirement }

pub data Effort { steps: Size, rounds: Size }

// The steps and swaps are those that led to the result, without the steps that trials take.
pub data Progress { steps: Int, trials: Int = 0, swaps: Int = 0 }

// Every glass gets a few steps to show its promise, and only the best get a full descent.
const screening_steps = 2
const finalist_count = 3

// `announce` is told the round, the surface and the blur so far, before each surface's trials.
pub fn improve(
  edit design: Design,
  catalog: [Glass],
  effort: Effort,
  announce: fn(Int, Int, F64),
  grid: Grid? = none,
) -> Progress {
  claim is_no_worse(old design, design)
  claim if grid is some(given) {
    changes_only_to_multiples(given, (old design).lens, design.lens)
  }

  claim if effort.steps == 0 { identical(design, old design) }

  if effort.steps == 0 { return Progress { steps: 0 } }

  var trials = 0
  best = search(design, effort, grid, (edit attempt) => {
    trials += attempt.swap_glasses(catalog, effort, announce)
  })

  if grid is some(given) {
    _ = design.offer_on(given, best.design.lens)
  } else {
    _ = design.offer(best.design.lens)
  }

  Progress { steps: best.steps, trials, swaps: best.swaps }
}

// A lens under just the requirements that it's being held to, and the work that led to it.
data Attempt { design: Design, steps: Int = 0, swaps: Int = 0 }

// Searches from the entered lens, and if that misses the focal length, from what swaps alone reach.
fn search(entered: Design, effort: Effort, grid: Grid?, swap_glasses: fn(edit Attempt)) -> Attempt {
  best = search_from(Attempt { design: entered }, entered, effort, grid, swap_glasses)
  marks = entered.prescription.marks
  fewer = without_inner_thicknesses(marks)
  can_swap = effort.rounds > 0 and marks.any(each => each.glass)
  if best.design.has_focal_length() or not can_swap or fewer == marks { return best }

  // In each trial, a thickness tries to make up all of the focal length that one swap doesn't, and
  // that can spoil the trial or lead the swaps astray. So they get a turn by themselves.
  locked = search(entered.with_marks(fewer), effort, grid, swap_glasses)
  if locked.swaps == 0 and not locked.design.has_focal_length() { return best }
  start = locked.under(entered.prescription.requirements).with_marks(marks)
  freed = search_from(start, entered, effort, grid, swap_glasses)
  if freed.is_nearer_than(best) { freed } else { best }
}

// Says whether this has the focal length, or is clearly nearer to it and meets as much.
fn Attempt.is_nearer_than(self, other: Attempt) -> Bool {
  @design.has_focal_length()
    or (@design.focal_error < other.design.focal_error - focal_tolerance
      and other.design.met().all(each => @design.met().has(each)))
}

fn without_inner_thicknesses(take marks: List<Marks>) -> List<Marks> {
  for edit each in marks[..marks.size - 1] { each.thickness = false }
  marks
}

// The start is the entered lens, or else a better one that the grid allows.
fn search_from(
  start: Attempt,
  entered: Design,
  effort: Effort,
  grid: Grid?,
  swap_glasses: fn(edit Attempt),
) -> Attempt {
  var found = find_best(start, effort, swap_glasses)
  if is_defocused_for_nothing(found.design, entered) and start.refocused(effort) is some(focused) {
    found = find_best(focused, effort, swap_glasses)
  }

  best_on_grid(start, found, Rounding { entered, grid: grid else return found }, effort)
}

// Only the focal length itself, or one more requirement, is worth being out of focus for.
fn is_defocused_for_nothing(found: Design, entered: Design) -> Bool {
  not found.has_focal_length()
    and not is_in_focus(found.picture)
    and found.under(entered.missed()).met().is_empty()
}

// Returns the lens held in focus, if its last thickness alone can bring it there.
fn Attempt.refocused(self, effort: Effort) -> Attempt? {
  marks = @design.prescription.marks
  last = marks.size - 1
  if not marks[last].thickness { return none }

  var attempt = @with_marks(List.filled_by(marks.size, at => Marks {
    radius: false,
    thickness: at == last,
    glass: false,
  }))

  // A distortion may be met at the focus but not on the way there. If the focus is past a limit, a
  // descent gets as near as it can.
  var lens = copy @design.lens
  lens.surfaces[last].thickness =
    (lens.surfaces[last].thickness + best_focus(@design.picture).shift).round_to(6) + 0.0
  _ = attempt.design.offer(lens)
  attempt = attempt.descended(effort).with_marks(marks)
  attempt.design = attempt.design.holding_focus()
  if attempt.design.is_held_in_focus { attempt } else { none }
}

// Returns the best lens that's found under as many of the requirements as are in reach.
fn find_best(untouched: Attempt, effort: Effort, swap_glasses: fn(edit Attempt)) -> Attempt {
  // The way to a good lens may lead outside a requirement and back, so the search starts with none.
  entered = untouched.design
  descended = untouched.under([]).descended(effort)
  var free = copy descended
  swap_glasses(edit free)

  // Where a pursuit ends depends on where it starts, so each is tried from every lens so far.
  var starts: List<Attempt> = [untouched, descended]
  var held = entered.met()
  var best = free.under(held)
  add_start(edit starts, best)
  if not best.design.meets_all() {
    best = nearest_to(held, held, starts, effort)

    // The focal length comes before what's missed, so it gets the first use of the catalog.
    if not best.design.has_focal_length() and not entered.meets_all() { swap_glasses(edit best) }
  }

  for requirement in entered.missed() {
    add_start(edit starts, best)
    wanted = copy held + [requirement]
    var found = best.under(wanted)
    if not found.design.meets_all() {
      found = nearest_to(wanted, held, starts, effort)
      if not found.design.meets_all() { swap_glasses(edit found) }
    }

    if found.design.meets_all() {
      held.push(requirement)
      best = found
    } else if found.design.has_focal_length() and not best.design.has_focal_length() {
      // The requirement is out of reach, but the focal length has turned out not to be.
      best = found.under(held).descended(effort)
    }
  }

  if best.design.lens != free.design.lens { swap_glasses(edit best) }
  best
}

// Returns the best lens that's found in which each marked value is a multiple, or is as entered.
fn best_on_grid(untouched: Attempt, found: Attempt, rounding: Rounding, effort: Effort) -> Attempt {
  requirements = rounding.entered.prescription.requirements
  sharpest = found.under(requirements)
  var best = copy untouched
  best.try_snapping(sharpest, rounding)

  // The sharpest lens may be too hemmed in by its limits to be rounded, where a plainer one isn't.
  if rounding.falls_short(best.design, sharpest.design) {
    var starts: List<Attempt> = [sharpest]
    add_start(edit starts, untouched.descended(effort))
    add_start(edit starts, untouched)
    for start in starts[1..] { best.try_snapping(start, rounding) }
  }

  if rounding.is_too_costly(best.design, sharpest.design) {
    best.consider(sharpest, rounding.snap_farther(sharpest.design), rounding)
  }

  // However coarse the grid is, the values that don't affect the focal length can still be used.
  focused = find_best(best.with_marks(descent.focusing_marks(best.design)), effort, (edit _) => {})
  best.try_snapping(focused.under(requirements), rounding)

  // The searches above keep only the lenses that look best partway, so they can leave a value off
  // the grid that the finished lens has room for.
  rounding.snap_each(edit best.design)
  best
}

// Puts the start's marked values on the grid, and takes the result if it's better than this one.
fn Attempt.try_snapping(edit self, start: Attempt, rounding: Rounding) {
  @consider(start, rounding.snap(start.design), rounding)
}

fn Attempt.consider(edit self, start: Attempt, snapped: Design?, rounding: Rounding) {
  if snapped is some(design) and rounding.prefers(design, @design) {
    self = Attempt { ..start, design: design.with_marks(rounding.entered.prescription.marks) }
  }
}

fn add_start(edit starts: List<Attempt>, start: Attempt) {
  if not starts.any(each => each.design.lens == start.design.lens) { starts.push(start) }
}

// Pursues what's wanted from each start and in each manner, and returns the best outcome that meets
// the part of it that's held. One of the starts has to meet that already.
fn nearest_to(
  wanted: [Requirement],
  held: [Requirement],
  starts: [Attempt],
  effort: Effort,
) -> Attempt {
  var plans = List<(Attempt, Manner)>()
  for start in starts.map(each => each.under(wanted)) {
    for manner in Manner.all {
      plans.push((start, manner))
      if start.design.meets_all() { break }  // There's nothing to pursue.
    }
  }

  outcomes = parallel.map(plans, ((start, manner)) => {
    var outcome = copy start
    outcome.steps += work_on(edit outcome.design, manner, effort.steps)
    outcome
  })

  outcomes
      .filter(each => not each.design.missed().any(missed => held.has(missed)))
      .min_by(each => rank.in_pursuit(each.design))
    else panic("no step gives up a requirement that's met")
}

// Pursues what's missed, and sharpens the lens if that works. Returns how many steps it took.
fn work_on(edit design: Design, manner: Manner, max_steps: Int) -> Int {
  steps = descent.pursue(edit design, manner, max_steps)
  if design.meets_all() { steps + descent.descend(edit design, max_steps) } else { steps }
}

fn Attempt.under(self, requirements: [Requirement]) -> Attempt {
  Attempt { ..self, design: @design.under(requirements) }
}

fn Attempt.with_marks(self, marks: [Marks]) -> Attempt {
  Attempt { ..self, design: @design.with_marks(marks) }
}

fn Attempt.descended(take self, effort: Effort) -> Attempt {
  @steps += descent.descend(edit @design, effort.steps)
  self
}

// Returns how many glasses it tried.
fn Attempt.swap_glasses(
  edit self,
  catalog: [Glass],
  effort: Effort,
  announce: fn(Int, Int, F64),
) -> Int {
  var trials = 0
  for round in 0..effort.rounds {
    earlier = copy @design.lens
    for at in 0..@design.lens.surfaces.size {
      if not @design.prescription.marks[at].glass { continue }
      announce(round, at, @design.blur)
      others = catalog.filter(glass => glass != @design.lens.surfaces[at].glass)
      trials += others.size
      swapped = best_swap(@design, at, others, effort.steps) else continue
      if without_swap(@design, swapped, at, effort.steps) is some(unswapped) {
        if is_worthwhile(@design, unswapped) { @design = unswapped }
      } else {
        @design = swapped
        @swaps += 1
      }
    }

    if @design.lens == earlier { break }
  }

  trials
}

// Returns the best lens that has one of these glasses after this surface, if it's worth the change.
fn best_swap(design: Design, at: Int, glasses: [Glass], max_steps: Int) -> Design? {
  var screened = parallel.map(glasses, glass => screen(design, at, glass)).filter_map(each => each)
  screened.sort_by(trial => trial.rank)
  finalists = parallel.map(screened.first_items(finalist_count), trial => {
    var finalist = Design(design.prescription, trial.lens) catch _ {
      panic("it was allowed before")
    }

    _ = work_on(edit finalist, swap_manner(design), max_steps)
    finalist
  })

  finalists.filter(each => is_worthwhile(design, each)).min_by(each => rank.in_pursuit(each))
}

// Only the lens is kept, since a large catalog's pictures would take a lot of memory.
data Trial { lens: Lens, rank: Rank }

fn screen(design: Design, at: Int, glass: Glass) -> Trial? {
  var swapped = copy design.lens
  swapped.surfaces[at].glass = glass
  var trial = try (descent.refit(design, with_same_powers(design, swapped))
    else descent.refit(design, swapped))
  _ = work_on(edit trial, swap_manner(design), screening_steps)
  Trial { lens: trial.lens, rank: rank.in_pursuit(trial) }
}

fn swap_manner(design: Design) -> Manner {
  if design.has_focal_length() { :firm } else { :loose }
}

fn is_worthwhile(design: Design, swapped: Design) -> Bool {
  swapped.keeps_up_with(design) and gains_enough(design, swapped)
}

// A swap has to gain more than a descent may have left unfinished, or two glasses that are alike
// would keep replacing each other. While a requirement is missed, it's only that which counts.
fn gains_enough(earlier: Design, later: Design) -> Bool {
  if earlier.has_focal_length() and not later.has_focal_length() { return false }
  if not earlier.meets_all() {
    return pull.shortfall(later).is_under(pull.shortfall(earlier), least_gain)
  }

  is_sharper = later.blur < (1.0 - least_gain) * earlier.blur
  if earlier.has_focal_length() { return is_sharper }

  nearer_by = earlier.focal_error - later.focal_error
  later.has_focal_length()
    or nearer_by > min(least_gain * earlier.focal_error, focal_tolerance)
    or (nearer_by >= 0.0 and is_sharper)
}

const least_gain = 0.005

// A trial goes on adjusting the lens, so what it gains may owe nothing to its glass. Returns the
// trial's lens with the design's glass put back and refocused, if that's all but as good.
fn without_swap(design: Design, swapped: Design, at: Int, max_steps: Int) -> Design? {
  var lens = copy swapped.lens
  lens.surfaces[at].glass = design.lens.surfaces[at].glass
  var unswapped = Design(design.prescription, lens) catch _ { return none }
  if swapped.has_focal_length() and not unswapped.has_focal_length() { return none }

  _ = descent.focus(edit unswapped, max_steps)
  if unswapped.keeps_up_with(design) and not gains_enough(unswapped, swapped) {
    unswapped
  } else {
    none
  }
}

// Rescales each marked curve between glass and air to bend light as much as it does in the design,
// which starts a trial close to being in focus.
fn with_same_powers(design: Design, take lens: Lens) -> Lens {
  for at in 0..lens.surfaces.size {
    faces_air = at == 0 or lens.surfaces[at - 1].glass.is_air() or lens.surfaces[at].glass.is_air()
    if design.prescription.marks[at].radius and faces_air and index_step(design.lens, at) != 0.0 {
      lens.surfaces[at].radius *= index_step(lens, at) / index_step(design.lens, at)
    }
  }

  lens
}

fn index_step(lens: Lens, at: Int) -> F64 {
  lens.surfaces[at].glass.green - if at == 0 { 1.0 } else { lens.surfaces[at - 1].glass.green }
}
