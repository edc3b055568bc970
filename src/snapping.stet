// To snap a value is to put it on a grid, or else back as it was entered. A lens's values are
// snapped one at a time, and those that are still free are adjusted to make up for each.
part of descent

// How the free values make up for one that's snapped. On a coarse grid, few lenses have the focal
// length and are in focus too, so a lenient fit may use most of the focal tolerance. A careful one
// also compares the bold fit with the cautious one, since the bold one may let in a ray that was
// only just blocked.
table Fitting | focal_slack: F64      | fits_compared: Int {
  exact       | 0.0                   | 1
  lenient     | 0.8 * focal_tolerance | 1
  careful     | 0.8 * focal_tolerance | 2
}

// How hard a snap searches. The breadth is how many lenses it keeps at the last value. A fine grid
// usually needs only the first of these.
table Width | breadth: Int | fitting: Fitting {
  narrow    | 1            | :exact
  wide      | 32           | :lenient
  widest    | 512          | :lenient
}

// These compare a lens's blur on the grid with its blur before.
const negligible_blur_ratio = 1.002
const costly_blur_ratio = 1.05

// A grid this fine should cost next to nothing.
const coarsest_fine_grid: Spacing = 0.1

// The grid, and the design that each lens on it has to be as good as.
pub data Snapper { entered: Design, grid: Grid }

// Returns a variation of the start in which each value that it marks is a multiple, or is as it was
// entered. It has all the rays and requirements that the start has.
pub fn Snapper.snap(self, start: Design) -> Design? {
  order = snapping_order(start, @grid)
  var found = List<Design>()
  for width in Width.all {
    design = @snap_in_turn(start, order, width.breadth, width.fitting) else continue
    found.push(design)

    // It's no use looking further once the grid costs next to nothing.
    if not @falls_short(design, start) and design.blur <= negligible_blur_ratio * start.blur {
      break
    }
  }

  found.min_by(each => @rank(each))
}

// Says whether the grid is fine enough to cost next to nothing, and yet has cost this design its
// sharpness, its focal length or a requirement.
pub fn Snapper.is_too_costly(self, design: Design, unsnapped: Design) -> Bool {
  misses_more = (unsnapped.has_focal_length() and not design.has_focal_length())
    or unsnapped.met().any(each => design.missed().has(each))
  @grid.spacing <= coarsest_fine_grid
    and (misses_more or design.blur > costly_blur_ratio * unsnapped.blur)
}

// At a lens's limits, the sharpest few lenses can be so alike that all of them miss the focal
// length in the same way. So each of the last values to be snapped is tried far from where it is,
// and each such lens is carried on with, however it ranks.
pub fn Snapper.snap_farther(self, start: Design) -> Design? {
  order = snapping_order(start, @grid)
  var kept: List<Design> = [start], found = List<Design>()
  for at, variable in order {
    free = order[at + 1..]
    if free.size < far_count {
      moved = @snap_value(kept, variable, far_reach, free, :careful)
      found += parallel
        .map(moved, each => @snap_in_turn(each, free, 1, :careful))
        .filter_map(each => each)
      found.sort_by(each => @rank(each))
      found.truncate(1)
    }

    kept = @snap_value(kept, variable, 1, free, :careful)
    kept.truncate(1)
  }

  found.first()
}

// This many values are tried this many multiples to each side.
const far_count = 5
const far_reach = 128

// Tries each value that's left off the grid by itself, and then with the focusing to make up for
// it.
pub fn Snapper.snap_each(self, edit design: Design) {
  loop {
    left = @off_grid(design)
    for variable in left {
      others = Scope.focusing.variables(design).filter(each => each != variable)
      for order in [List.filled(1, variable), [variable] + others] {
        if @snap_in_turn(design, order, Width.wide.breadth, Width.wide.fitting) is some(next)
            and @prefers(next, design) {
          design = next
        }
      }
    }

    if @off_grid(design).size >= left.size { return }
  }
}

// This is a beam search: after each value is snapped, only the best few lenses are carried on with.
fn Snapper.snap_in_turn(
  self,
  start: Design,
  order: [Variable],
  breadth: Int,
  fitting: Fitting,
) -> Design? {
  var kept: List<Design> = [start]
  for at, variable in order {
    free = order[at + 1..]

    // The last values are the quickest to try, and the hardest to make up for.
    keep_count = breadth.ceil_div(free.size + 1)
    kept = @snap_value(kept, variable, keep_count.ceil_div(kept.size), free, fitting)
    if kept.is_empty() { return none }
    kept.truncate(keep_count)
  }

  kept[0]
}

// Tries each choice for one value in each of these designs, and returns those that work, best
// first.
fn Snapper.snap_value(
  self,
  parents: [Design],
  variable: Variable,
  reach: Int,
  free: [Variable],
  fitting: Fitting,
) -> List<Design> {
  var trials = List<(Int, Lens)>()
  for parent, design in parents {
    for value in @choices(variable, design.lens, reach) {
      trials.push((parent, variable.set(design.lens, value)))
    }
  }

  outcomes =
    parallel.map(trials, ((parent, lens)) => make_up_for(parents[parent], lens, free, fitting))
  var snapped = outcomes.filter_map(each => each)
  snapped.sort_by(each => @rank(each, free))
  snapped
}

// Values that are still free don't count as being off the grid.
fn Snapper.rank(self, design: Design, free: [Variable] = []) -> Rank {
  rank.on_grid(design, @entered, @off_grid(design).count(each => not free.has(each)))
}

pub fn Snapper.prefers(self, design: Design, other: Design) -> Bool { @rank(design) < @rank(other) }

// Says whether a design has a value off the grid that might be on it, or misses something that it
// had before snapping.
pub fn Snapper.falls_short(self, design: Design, unsnapped: Design) -> Bool {
  stuck = @off_grid(@entered).count(each => @is_stuck(each))
  unavoidable = rank.on_grid(unsnapped, @entered, off_grid: stuck).faults
  faults = @rank(design).faults
  if faults != unavoidable { return faults > unavoidable }

  // A focal error that has overflowed can't tell two lenses apart, so then any added blur counts.
  design.focal_error == F64.infinity() and design.blur > unsnapped.blur
}

// Says whether this is a thickness with no multiple between its minimum and its maximum.
fn Snapper.is_stuck(self, variable: Variable) -> Bool {
  :thickness(at) = variable else return false
  surface = @entered.lens.surfaces[at]
  maximum = surface.maximum else return false
  not @grid.around(surface.thickness, 1).any(each => surface.minimum <= each <= maximum)
}

fn Snapper.off_grid(self, design: Design) -> List<Variable> {
  variables(@entered.prescription.marks).filter(each => not @grid.has(each.value(design.lens)))
}

fn Variable.value(self, lens: Lens) -> F64 {
  match self {
    :curvature(at) => lens.surfaces[at].radius
    :thickness(at) => lens.surfaces[at].thickness
  }
}

fn Variable.set(self, take lens: Lens, value: F64) -> Lens {
  match self {
    :curvature(at) => lens.surfaces[at].radius = value
    :thickness(at) => lens.surfaces[at].thickness = value
  }

  lens
}

// Nothing makes up for the last value, so it should be the one whose step on the grid matters
// least. Each one before it is chosen likewise, by the part of its effect that the later ones can't
// undo.
fn snapping_order(design: Design, grid: Grid) -> List<Variable> {
  free = variables(design.prescription.marks)
  model = Model.of(design, design.lens, free) else return free
  var left = List.filled_by(free.size, at => (free[at], model.effects(at, grid)))
  var order = List<Variable>()
  while left.find_min_by(((_, effects)) => math.dot(effects, effects)) is some(finest) {
    (variable, undone) = left.remove(finest)
    order.insert(0, variable)
    square = math.dot(undone, undone)
    if square == 0.0 { continue }
    for edit each in left {
      share = math.dot(each.1, undone) / square
      for at, edit effect in each.1 { effect -= share * undone[at] }
    }
  }

  order
}

// Returns what one step on the grid does to the rays, the margins, the focal length and the values
// themselves, each against how much it can bear.
fn Model.effects(self, at: Int, grid: Grid) -> List<F64> {
  slope = @slopes[at]
  var effects = slope.errors + [slope.focal_error / focal_tolerance]
  for i, change in slope.margins { effects.push(change / max(@start.margins[i], cushion)) }
  effects += List.filled_by(@variables.size, i => if i == at { 1.0 } else { 0.0 })

  step = match @variables[at] {
    :curvature(surface) => F64(grid.spacing) * @lens.surfaces[surface].curvature().powi(2) * @size
    :thickness(_) => F64(grid.spacing) / @size
  }

  effects.map(effect => effect * step)
}

// Returns the values that are worth trying here, with up to `reach` multiples on each side.
fn Snapper.choices(self, variable: Variable, lens: Lens, reach: Int) -> List<F64> {
  var values = @grid.around(variable.value(lens), reach)

  // A radius that's too long to have a multiple nearby is all but flat.
  if values.is_empty() and variable is :curvature(_) { values.push(F64.infinity()) }
  entered = variable.value(@entered.lens)
  if values.is_empty() or not @grid.has(entered) { values.push(entered) }
  values
}

// Adjusts the free values of a variation of the design's lens, to win back what the change has
// cost.
fn make_up_for(design: Design, lens: Lens, free: [Variable], fitting: Fitting) -> Design? {
  if free.is_empty() { return keeping_up(design, lens) }

  var model = try Model.of(design, lens, free)
  model.focal_slack = fitting.focal_slack
  var nearest = List<Design>()
  for focal_stride in [some(model.start.focal_error), some(0.0), none] {
    for dampings in [1.0, 1e3].chunks(fitting.fits_compared) {
      nearest += dampings.filter_map(damping => {
        keeping_up(design, try model.propose(design, damping, focal_stride))
      })

      sharpest = nearest.filter(each => each.has_focal_length()).min_by(each => each.blur)
      if sharpest is some(fitted) { return fitted }
    }
  }

  if keeping_up(design, lens) is some(unfitted) { nearest.push(unfitted) }
  nearest.min_by(each => (each.focal_error, each.blur))
}

// Returns the lens's design if it's allowed, and loses nothing that this design has.
fn keeping_up(design: Design, lens: Lens) -> Design? {
  next = design.with_lens(lens) catch _ { return none }
  if next.keeps_up_with(design) { next } else { none }
}
