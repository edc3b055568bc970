// Puts the stages of the search in order. Each has a module of its own:
// 1. requirement_search sharpens the lens and swaps its glasses, under the requirements in reach.
// 2. If that gave up the focus for nothing, refocusing gives it a start in focus to go again from.
// 3. With a grid, grid_search puts the result on it.
// If the focal length is still missed, the stages are run again with the swaps given a turn first.
import ./attempt { Attempt, Effort }
import ./descent { Scope, Snapper }
import ./design { Design, focal_tolerance, is_no_worse }
import ./glass { Glass }
import ./grid { Grid, changes_only_to_multiples }
import ./grid_search
import ./refocusing { is_defocused_for_nothing, refocused }
import ./requirement_search
import ./swaps { Swapper }

// The steps and swaps are those that led to the result, without the steps that trials take.
pub data Progress { steps: Int, trials: Int = 0, swaps: Int = 0 }

pub fn improve(
  edit design: Design,
  catalog: [Glass],
  effort: Effort,
  grid: Grid? = none,
) -> Progress {
  claim is_no_worse(old design, design)
  claim if grid is some(given) {
    changes_only_to_multiples(given, (old design).lens, design.lens)
  }

  claim if effort.steps == 0 { identical(design, old design) }

  if effort.steps == 0 { return Progress { steps: 0 } }

  var search = Search { effort, grid, swapper: Swapper(catalog) }
  var best = search.run_stages(Attempt { design }, entered: design)
  if not best.design.has_focal_length()
      and search.retry_with_swaps_first(design) is some(retried)
      and is_nearer(retried.design, best.design) {
    best = retried
  }

  if grid is some(given) {
    _ = design.offer_on(given, best.design.lens)
  } else {
    _ = design.offer(best.design.lens)
  }

  Progress { steps: best.steps, trials: search.swapper.trials, swaps: best.swaps }
}

data Search { effort: Effort, grid: Grid?, swapper: Swapper }

// The start is the entered lens, or else a better one that the grid allows.
fn Search.run_stages(edit self, start: Attempt, entered: Design) -> Attempt {
  var found = requirement_search.sharpen(start, @effort, edit @swapper)
  if is_defocused_for_nothing(found.design, entered)
      and refocused(start, @effort) is some(focused) {
    found = requirement_search.sharpen(focused, @effort, edit @swapper)
  }

  grid = @grid else return found
  grid_search.put_on_grid(start, found, Snapper { entered, grid }, @effort, edit @swapper)
}

// In each trial, a thickness tries to make up all of the focal length that one swap doesn't, and
// that can spoil the trial or lead the swaps astray. So this runs the stages with the inner
// thicknesses locked, and then with them free. Returns none if locking them is no help.
fn Search.retry_with_swaps_first(edit self, entered: Design) -> Attempt? {
  marks = entered.prescription.marks
  fewer = Scope.without_inner_thicknesses.marks(entered)
  can_swap = @effort.rounds > 0 and marks.any(each => each.glass)
  if not can_swap or fewer == marks { return none }

  locked = entered.with_marks(fewer)
  swapped = @run_stages(Attempt { design: locked }, entered: locked)
  if swapped.swaps == 0 and not swapped.design.has_focal_length() { return none }

  var freed = swapped.under(entered.prescription.requirements).with_marks(marks)
  freed.design.release_focus()  // The thicknesses may yet reach the focal length.
  @run_stages(freed, entered)
}

// Says whether a design has the focal length, or is clearly nearer to it and meets as much.
fn is_nearer(design: Design, other: Design) -> Bool {
  design.has_focal_length()
    or (design.focal_error < other.focal_error - focal_tolerance
      and other.met().all(each => design.met().has(each)))
}
