// Tries the catalog's other glasses in place of each marked one.
import parallel
import ./attempt { Attempt, Effort }
import ./descent { Manner }
import ./design { Design, focal_tolerance }
import ./glass { Glass }
import ./lens { Lens }
import ./pull
import ./rank { Rank }

// Whoever wants to know how a long search is going.
pub port Onlooker {
  // This is called before each surface's trials, with the blur so far.
  announce(round: Int, at: Int, blur: F64)
}

// The catalog, and how many of its glasses have been tried by all the stages together.
pub type Swapper { catalog: [Glass], pub readonly trials: Int = 0 }

pub fn Swapper.new(catalog: [Glass]) -> Swapper { Swapper { catalog } }

// Goes through the catalog until a round changes nothing, or the rounds run out.
pub fn Swapper.swap_glasses(edit self, edit attempt: Attempt, effort: Effort) {
  edit design = attempt.design
  for round in 0..effort.rounds {
    earlier = copy design.lens
    for at in 0..design.lens.surfaces.size {
      if not design.prescription.marks[at].glass { continue }
      Onlooker.announce(round, at, design.blur)
      others = @catalog.filter(glass => glass != design.lens.surfaces[at].glass)
      @trials += others.size
      swapped = best_swap(design, at, others, effort.steps) else continue
      if without_swap(design, swapped, at, effort.steps) is some(unswapped) {
        if is_worthwhile(design, unswapped) { design = unswapped }
      } else {
        design = swapped
        attempt.swaps += 1
      }
    }

    if design.lens == earlier { break }
  }
}

// Every glass gets a few steps to show its promise, and only the best get a full descent.
const screening_steps = 2
const finalist_count = 3

// Returns the best lens that has one of these glasses after this surface, if it's worth the change.
fn best_swap(design: Design, at: Int, glasses: [Glass], max_steps: Int) -> Design? {
  var screened = parallel.map(glasses, glass => screen(design, at, glass)).filter_map(each => each)
  screened.sort_by(trial => trial.rank)
  finalists = parallel.map(screened.first_items(finalist_count), trial => {
    var finalist = design.with_lens(trial.lens) catch _ { panic("it was allowed before") }

    _ = descent.pursue_and_descend(edit finalist, swap_manner(design), max_steps)
    finalist
  })

  finalists.filter(each => is_worthwhile(design, each)).min_by(each => rank.in_pursuit(each))
}

// Only the lens is kept, since a large catalog's pictures would take a lot of memory.
data Trial { lens: Lens, rank: Rank }

fn screen(design: Design, at: Int, glass: Glass) -> Trial? {
  var swapped = copy design.lens
  swapped.surfaces[at].glass = glass
  var trial = try (descent.refit(design, with_same_powers(design, swapped))
    else descent.refit(design, swapped))
  _ = descent.pursue_and_descend(edit trial, swap_manner(design), screening_steps)
  Trial { lens: trial.lens, rank: rank.in_pursuit(trial) }
}

fn swap_manner(design: Design) -> Manner {
  if design.has_focal_length() { :firm } else { :loose }
}

fn is_worthwhile(design: Design, swapped: Design) -> Bool {
  swapped.keeps_up_with(design) and gains_enough(design, swapped)
}

// A swap has to gain more than a descent may have left unfinished, or two glasses that are alike
// would keep replacing each other. While a requirement is missed, it's only that which counts.
fn gains_enough(earlier: Design, later: Design) -> Bool {
  if earlier.has_focal_length() and not later.has_focal_length() { return false }
  if not earlier.meets_all() {
    return pull.shortfall(later).is_under(pull.shortfall(earlier), least_gain)
  }

  is_sharper = later.blur < (1.0 - least_gain) * earlier.blur
  if earlier.has_focal_length() { return is_sharper }

  nearer_by = earlier.focal_error - later.focal_error
  later.has_focal_length()
    or nearer_by > min(least_gain * earlier.focal_error, focal_tolerance)
    or (nearer_by >= 0.0 and is_sharper)
}

const least_gain = 0.005

// A trial goes on adjusting the lens, so what it gains may owe nothing to its glass. Returns the
// trial's lens with the design's glass put back and refocused, if that's all but as good.
fn without_swap(design: Design, swapped: Design, at: Int, max_steps: Int) -> Design? {
  var lens = copy swapped.lens
  lens.surfaces[at].glass = design.lens.surfaces[at].glass
  var unswapped = design.with_lens(lens) catch _ { return none }
  if swapped.has_focal_length() and not unswapped.has_focal_length() { return none }

  _ = descent.focus(edit unswapped, max_steps)
  if unswapped.keeps_up_with(design) and not gains_enough(unswapped, swapped) {
    unswapped
  } else {
    none
  }
}

// Rescales each marked curve between glass and air to bend light as much as it does in the design,
// which starts a trial close to being in focus.
fn with_same_powers(design: Design, take lens: Lens) -> Lens {
  for at in 0..lens.surfaces.size {
    faces_air = at == 0 or lens.surfaces[at - 1].glass.is_air() or lens.surfaces[at].glass.is_air()
    if design.prescription.marks[at].radius and faces_air and index_step(design.lens, at) != 0.0 {
      lens.surfaces[at].radius *= index_step(lens, at) / index_step(design.lens, at)
    }
  }

  lens
}

fn index_step(lens: Lens, at: Int) -> F64 {
  lens.surfaces[at].glass.green - if at == 0 { 1.0 } else { lens.surfaces[at - 1].glass.green }
}
