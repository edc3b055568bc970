// The whole search: a descent, and then rounds of trying other glasses. If that misses any
// requirements, each is pursued in turn, and the glasses are tried again. If the focal length is
// missed and the image is out of focus, all that is done again in focus. With a grid, the result is
// then put on it.
import ./attempt { Attempt, Effort }
import ./descent { Snapper, Scope }
import ./design { Design, focal_tolerance, is_no_worse }
import ./focus { best_focus, is_in_focus }
import ./glass { Glass }
import ./grid { Grid, changes_only_to_multiples }
import ./grid_search
import ./requirement_search
import ./swaps { Swapper }

// The steps and swaps are those that led to the result, without the steps that trials take.
pub data Progress { steps: Int, trials: Int = 0, swaps: Int = 0 }

pub fn improve(
  edit design: Design,
  catalog: [Glass],
  effort: Effort,
  grid: Grid? = none,
) -> Progress {
  claim is_no_worse(old design, design)
  claim if grid is some(given) {
    changes_only_to_multiples(given, (old design).lens, design.lens)
  }

  claim if effort.steps == 0 { identical(design, old design) }

  if effort.steps == 0 { return Progress { steps: 0 } }

  var swapper = Swapper(catalog)
  best = search(design, effort, grid, edit swapper)

  if grid is some(given) {
    _ = design.offer_on(given, best.design.lens)
  } else {
    _ = design.offer(best.design.lens)
  }

  Progress { steps: best.steps, trials: swapper.trials, swaps: best.swaps }
}

// Searches from the entered lens, and if that misses the focal length, from what swaps alone reach.
fn search(entered: Design, effort: Effort, grid: Grid?, edit swapper: Swapper) -> Attempt {
  best = search_from(Attempt { design: entered }, entered, effort, grid, edit swapper)
  marks = entered.prescription.marks
  fewer = Scope.without_inner_thicknesses.marks(entered)
  can_swap = effort.rounds > 0 and marks.any(each => each.glass)
  if best.design.has_focal_length() or not can_swap or fewer == marks { return best }

  // In each trial, a thickness tries to make up all of the focal length that one swap doesn't, and
  // that can spoil the trial or lead the swaps astray. So they get a turn by themselves.
  locked = search(entered.with_marks(fewer), effort, grid, edit swapper)
  if locked.swaps == 0 and not locked.design.has_focal_length() { return best }
  var start = locked.under(entered.prescription.requirements).with_marks(marks)
  start.design.release_focus()  // The freed thicknesses may yet reach the focal length.
  freed = search_from(start, entered, effort, grid, edit swapper)
  if is_nearer(freed.design, best.design) { freed } else { best }
}

// Says whether a design has the focal length, or is clearly nearer to it and meets as much.
fn is_nearer(design: Design, other: Design) -> Bool {
  design.has_focal_length()
    or (design.focal_error < other.focal_error - focal_tolerance
      and other.met().all(each => design.met().has(each)))
}

// The start is the entered lens, or else a better one that the grid allows.
fn search_from(
  start: Attempt,
  entered: Design,
  effort: Effort,
  grid: Grid?,
  edit swapper: Swapper,
) -> Attempt {
  var found = requirement_search.sharpen(start, effort, edit swapper)
  if is_defocused_for_nothing(found.design, entered) and refocused(start, effort) is some(focused) {
    found = requirement_search.sharpen(focused, effort, edit swapper)
  }

  grid_search.put_on_grid(
    start,
    found,
    Snapper { entered, grid: grid else return found },
    effort,
    edit swapper,
  )
}

// Only the focal length itself, or one more requirement, is worth being out of focus for.
fn is_defocused_for_nothing(found: Design, entered: Design) -> Bool {
  not found.has_focal_length()
    and not is_in_focus(found.picture)
    and found.under(entered.missed()).met().is_empty()
}

// Returns the lens held in focus, if its last thickness alone can bring it there.
fn refocused(start: Attempt, effort: Effort) -> Attempt? {
  marks = start.design.prescription.marks
  last = marks.size - 1
  if not marks[last].thickness { return none }

  var attempt = start.with_marks(Scope.last_thickness.marks(start.design))

  // A distortion may be met at the focus but not on the way there. If the focus is past a limit, a
  // descent gets as near as it can.
  var lens = copy start.design.lens
  lens.surfaces[last].thickness =
    (lens.surfaces[last].thickness + best_focus(start.design.picture).shift).round_to(6) + 0.0
  _ = attempt.design.offer(lens)
  attempt = attempt.descended(effort).with_marks(marks)
  attempt.design.hold_focus()
  if attempt.design.is_held_in_focus() { attempt } else { none }
}
