// Puts a sharpened lens on a grid. Every way of trying that is here, and snapping.stet has the
// steps that they're made of.
import parallel
import ./attempt { Attempt, Effort, add_start }
import ./descent { Fitting, Scope, Snapper, snapping_order }
import ./design { Design }
import ./grid { Spacing }
import ./rank
import ./requirement_search
import ./swaps { Swapper }

// Returns the best lens that's found in which each marked value is a multiple, or is as entered.
// `found` was sharpened from the start, which the grid has to allow already.
pub fn put_on_grid(
  start: Attempt,
  found: Attempt,
  snapper: Snapper,
  effort: Effort,
  edit swapper: Swapper,
) -> Attempt {
  sharpest = found.under(snapper.entered.prescription.requirements)
  var search = GridSearch { snapper, best: start }
  search.try_nearby(sharpest)
  if search.falls_short(search.best.design, sharpest.design) {
    search.try_plainer(start, sharpest, effort)
  }

  if search.is_too_costly(sharpest.design) { search.try_farther(sharpest) }
  search.try_focusing(effort, edit swapper)
  search.try_leftovers()
  search.best
}

// Each try only replaces the best lens so far with a better one.
data GridSearch { snapper: Snapper, best: Attempt }

// A fine grid usually needs only the first of these.
table Width | breadth: Int | fitting: Fitting {
  narrow    | 1            | :exact
  wide      | 32           | :lenient
  widest    | 512          | :lenient
}

// Snaps the start's values to multiples near them, in ever wider searches.
fn GridSearch.try_nearby(edit self, start: Attempt) {
  order = snapping_order(start.design, @snapper.grid)
  for width in Width.all {
    design = @snapper.snap_in_turn(start.design, order, width.breadth, width.fitting) else continue
    @consider(start, design)
    if @is_cost_negligible(design, start.design) { break }
  }
}

// The sharpest lens may be too hemmed in by its limits to be snapped, where a plainer one isn't.
fn GridSearch.try_plainer(edit self, start: Attempt, sharpest: Attempt, effort: Effort) {
  var starts: List<Attempt> = [sharpest]
  add_start(edit starts, start.descended(effort))
  add_start(edit starts, start)
  for plainer in starts[1..] { @try_nearby(plainer) }
}

// This many values are tried this many multiples to each side.
const far_count = 5
const far_reach = 128

// At a lens's limits, the sharpest few lenses can be so alike that all of them miss the focal
// length in the same way. So each of the last values to be snapped is tried far from where it is,
// and each such lens is carried on with by itself, however it ranks.
fn GridSearch.try_farther(edit self, start: Attempt) {
  order = snapping_order(start.design, @snapper.grid)
  var kept: List<Design> = [start.design]
  for at, variable in order {
    free = order[at + 1..]
    if free.size < far_count {
      moved = @snapper.snap_value(kept, variable, far_reach, free, :careful)
      finished = parallel
        .map(moved, each => @snapper.snap_in_turn(each, free, breadth: 1, fitting: :careful))
        .filter_map(each => each)
      if finished.min_by(each => @snapper.rank(each)) is some(design) { @consider(start, design) }
    }

    kept = @snapper.snap_value(kept, variable, 1, free, :careful)
    kept.truncate(1)
  }
}

// However coarse the grid is, the values that don't affect the focal length can still be used.
fn GridSearch.try_focusing(edit self, effort: Effort, edit swapper: Swapper) {
  start = @best.with_marks(Scope.focusing.marks(@best.design))
  focused = requirement_search.sharpen(start, effort, edit swapper)
  @try_nearby(focused.under(@snapper.entered.prescription.requirements))
}

// The other tries keep only the lenses that look best partway, so they can leave a value off the
// grid that the finished lens has room for. This tries each such value by itself, and then with the
// focusing to make up for it. Even if the value stays, that may find a sharper focus.
fn GridSearch.try_leftovers(edit self) {
  width = Width.wide
  loop {
    left = @snapper.off_grid(@best.design)
    for variable in left {
      others = Scope.focusing.variables(@best.design).filter(each => each != variable)
      for order in [List.filled(1, variable), [variable] + others] {
        next =
          @snapper.snap_in_turn(@best.design, order, width.breadth, width.fitting) else continue
        if @snapper.prefers(next, @best.design) { @best.design = next }
      }
    }

    if @snapper.off_grid(@best.design).size >= left.size { return }
  }
}

// Takes a lens that was snapped from this start, if it's the best so far. The later tries get it
// with the marks that were entered, and with no hold on its focus.
fn GridSearch.consider(edit self, start: Attempt, snapped: Design) {
  if not @snapper.prefers(snapped, @best.design) { return }
  @best = Attempt { ..start, design: snapped.with_marks(@snapper.entered.prescription.marks) }
  @best.design.release_focus()
}

// These compare a lens's blur on the grid with its blur before.
const negligible_blur_ratio = 1.002
const costly_blur_ratio = 1.05

// A grid this fine should cost next to nothing.
const coarsest_fine_grid: Spacing = 0.1

// Says whether the grid has cost this design next to nothing.
fn GridSearch.is_cost_negligible(self, design: Design, unsnapped: Design) -> Bool {
  not @falls_short(design, unsnapped) and design.blur <= negligible_blur_ratio * unsnapped.blur
}

// Says whether a design has a value off the grid that might be on it, or misses something that it
// had before it was snapped.
fn GridSearch.falls_short(self, design: Design, unsnapped: Design) -> Bool {
  unavoidable = rank.on_grid(unsnapped, @snapper.entered, @snapper.stuck_count()).faults
  faults = @snapper.rank(design).faults
  if faults != unavoidable { return faults > unavoidable }

  // A focal error that has overflowed can't tell two lenses apart, so then any added blur counts.
  design.focal_error == F64.infinity() and design.blur > unsnapped.blur
}

// Says whether the grid is fine, and yet has cost the best lens its sharpness, its focal length or
// a requirement.
fn GridSearch.is_too_costly(self, unsnapped: Design) -> Bool {
  design = @best.design
  misses_more = (unsnapped.has_focal_length() and not design.has_focal_length())
    or unsnapped.met().any(each => design.missed().has(each))
  @snapper.grid.spacing <= coarsest_fine_grid
    and (misses_more or design.blur > costly_blur_ratio * unsnapped.blur)
}
