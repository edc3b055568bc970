// To snap a value is to put it on a grid, or else back as it was entered. A lens's values are
// snapped one at a time, and those that are still free are adjusted to make up for each.
part of descent

// How the free values make up for one that's snapped. On a coarse grid, few lenses have the focal
// length and are in focus too, so a lenient fit may use most of the focal tolerance. A careful one
// also compares the bold fit with the cautious one, since the bold one may let in a ray that was
// only just blocked.
pub table Fitting | focal_slack: F64      | fits_compared: Int {
  exact           | 0.0                   | 1
  lenient         | 0.8 * focal_tolerance | 1
  careful         | 0.8 * focal_tolerance | 2
}

// The grid, and the design that each lens on it has to be as good as.
pub data Snapper { entered: Design, grid: Grid }

// Returns a variation of the start with these values snapped, and with all of its rays and
// requirements. This is a beam search: after each value, only the best few lenses are carried on
// with, and after the last, `breadth` of them.
pub fn Snapper.snap_in_turn(
  self,
  start: Design,
  order: [Variable],
  breadth: Int,
  fitting: Fitting,
) -> Design? {
  var kept: List<Design> = [start]
  for at, variable in order {
    free = order[at + 1..]

    // The last values are the quickest to try, and the hardest to make up for.
    keep_count = breadth.ceil_div(free.size + 1)
    kept = @snap_value(kept, variable, keep_count.ceil_div(kept.size), free, fitting)
    if kept.is_empty() { return none }
    kept.truncate(keep_count)
  }

  kept[0]
}

// Tries each choice for one value in each of these designs, and returns those that work, best
// first.
pub fn Snapper.snap_value(
  self,
  parents: [Design],
  variable: Variable,
  reach: Int,
  free: [Variable],
  fitting: Fitting,
) -> List<Design> {
  var trials = List<(Int, Lens)>()
  for parent, design in parents {
    for value in @choices(variable, design.lens, reach) {
      trials.push((parent, variable.set(design.lens, value)))
    }
  }

  outcomes =
    parallel.map(trials, ((parent, lens)) => make_up_for(parents[parent], lens, free, fitting))
  var snapped = outcomes.filter_map(each => each)
  snapped.sort_by(each => @rank(each, free))
  snapped
}

// Values that are still free don't count as being off the grid.
pub fn Snapper.rank(self, design: Design, free: [Variable] = []) -> Rank {
  rank.on_grid(design, @entered, @off_grid(design).count(each => not free.has(each)))
}

pub fn Snapper.prefers(self, design: Design, other: Design) -> Bool { @rank(design) < @rank(other) }

// Returns how many values no search could put on the grid.
pub fn Snapper.stuck_count(self) -> Int { @off_grid(@entered).count(each => @is_stuck(each)) }

// Says whether this is a thickness with no multiple between its minimum and its maximum.
fn Snapper.is_stuck(self, variable: Variable) -> Bool {
  :thickness(at) = variable else return false
  surface = @entered.lens.surfaces[at]
  maximum = surface.maximum else return false
  not @grid.around(surface.thickness, 1).any(each => surface.minimum <= each <= maximum)
}

pub fn Snapper.off_grid(self, design: Design) -> List<Variable> {
  variables(@entered.prescription.marks).filter(each => not @grid.has(each.value(design.lens)))
}

fn Variable.value(self, lens: Lens) -> F64 {
  match self {
    :curvature(at) => lens.surfaces[at].radius
    :thickness(at) => lens.surfaces[at].thickness
  }
}

fn Variable.set(self, take lens: Lens, value: F64) -> Lens {
  match self {
    :curvature(at) => lens.surfaces[at].radius = value
    :thickness(at) => lens.surfaces[at].thickness = value
  }

  lens
}

// Nothing makes up for the last value, so it should be the one whose step on the grid matters
// least. Each one before it is chosen likewise, by the part of its effect that the later ones can't
// undo.
pub fn snapping_order(design: Design, grid: Grid) -> List<Variable> {
  free = variables(design.prescription.marks)
  model = Model.of(design, design.lens, free) else return free
  var left = List.filled_by(free.size, at => (free[at], model.effects(at, grid)))
  var order = List<Variable>()
  while left.find_min_by(((_, effects)) => math.dot(effects, effects)) is some(finest) {
    (variable, undone) = left.remove(finest)
    order.insert(0, variable)
    square = math.dot(undone, undone)
    if square == 0.0 { continue }
    for edit each in left {
      share = math.dot(each.1, undone) / square
      for at, edit effect in each.1 { effect -= share * undone[at] }
    }
  }

  order
}

// Returns what one step on the grid does to the rays, the margins, the focal length and the values
// themselves, each against how much it can bear.
fn Model.effects(self, at: Int, grid: Grid) -> List<F64> {
  slope = @slopes[at]
  var effects = slope.errors + [slope.focal_error / focal_tolerance]
  for i, change in slope.margins { effects.push(change / max(@start.margins[i], cushion)) }
  effects += List.filled_by(@variables.size, i => if i == at { 1.0 } else { 0.0 })

  step = match @variables[at] {
    :curvature(surface) => F64(grid.spacing) * @lens.surfaces[surface].curvature().powi(2) * @size
    :thickness(_) => F64(grid.spacing) / @size
  }

  effects.map(effect => effect * step)
}

// Returns the values that are worth trying here, with up to `reach` multiples on each side.
fn Snapper.choices(self, variable: Variable, lens: Lens, reach: Int) -> List<F64> {
  var values = @grid.around(variable.value(lens), reach)

  // A radius that's too long to have a multiple nearby is all but flat.
  if values.is_empty() and variable is :curvature(_) { values.push(F64.infinity()) }
  entered = variable.value(@entered.lens)
  if values.is_empty() or not @grid.has(entered) { values.push(entered) }
  values
}

// Adjusts the free values of a variation of the design's lens, to win back what the change has
// cost.
fn make_up_for(design: Design, lens: Lens, free: [Variable], fitting: Fitting) -> Design? {
  if free.is_empty() { return keeping_up(design, lens) }

  var model = try Model.of(design, lens, free)
  model.focal_slack = fitting.focal_slack
  var nearest = List<Design>()
  for focal_stride in [some(model.start.focal_error), some(0.0), none] {
    for dampings in [1.0, 1e3].chunks(fitting.fits_compared) {
      fits = dampings.filter_map(damping => {
        keeping_up(design, try model.propose(design, damping, focal_stride))
      })

      if fits.filter(each => each.has_focal_length()).min_by(each => each.blur) is some(sharpest) {
        return sharpest
      }

      nearest += fits
    }
  }

  if keeping_up(design, lens) is some(unfitted) { nearest.push(unfitted) }
  nearest.min_by(each => (each.focal_error, each.blur))
}

// Returns the lens's design if it's allowed, and loses nothing that this design has.
fn keeping_up(design: Design, lens: Lens) -> Design? {
  next = design.with_lens(lens) catch _ { return none }
  if next.keeps_up_with(design) { next } else { none }
}
