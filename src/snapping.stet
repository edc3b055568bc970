// Puts a lens on a grid. The marked values are fixed one at a time, and those that are still free
// are adjusted to make up for each.
part of descent

// A fine grid needs only the first of these. On a coarse one, few lenses have the focal length and
// are in focus too, so more are kept at each value, and they may use most of the focal tolerance.
// The last is for `snap_farther`, which follows many lenses, and each by itself.
table Care | effort: Int | focal_slack: F64      | compares_fits: Bool {
  quick    | 1           | 0.0                   | false
  wide     | 32          | 0.8 * focal_tolerance | false
  widest   | 512         | 0.8 * focal_tolerance | false
  thorough | 1           | 0.8 * focal_tolerance | true
}

// These compare a lens's blur on the grid with its blur before.
const negligible_blur_ratio = 1.002
const costly_blur_ratio = 1.05

// A grid this fine should cost next to nothing.
const coarsest_fine_grid: Spacing = 0.1

// The grid, and the design that each lens on it has to be as good as.
pub data Rounding { entered: Design, grid: Grid }

// Returns a variation of the start in which each value that it marks is a multiple, or is as it was
// entered. It has all the rays and requirements that the start has.
pub fn Rounding.snap(self, start: Design) -> Design? {
  order = fixing_order(start, @grid)
  var found = List<Design>()
  for care in [Care.quick, :wide, :widest] {
    design = @fix_in_turn(start, order, care) else continue
    found.push(design)

    // It's no use looking further once the grid costs next to nothing.
    if not @falls_short(design, start) and design.blur <= negligible_blur_ratio * start.blur {
      break
    }
  }

  found.min_by(each => @rank(each))
}

// Says whether the grid is fine enough to cost next to nothing, and yet has cost this design its
// sharpness, its focal length or a requirement.
pub fn Rounding.is_too_costly(self, design: Design, unrounded: Design) -> Bool {
  misses_more = (unrounded.has_focal_length() and not design.has_focal_length())
    or unrounded.met().any(each => design.missed().has(each))
  @grid.spacing <= coarsest_fine_grid
    and (misses_more or design.blur > costly_blur_ratio * unrounded.blur)
}

// At a lens's limits, the sharpest few lenses can be so alike that all of them miss the focal
// length in the same way. So each of the last values to be fixed is tried far from where it is, and
// each such lens is carried on with, however it ranks.
pub fn Rounding.snap_farther(self, start: Design) -> Design? {
  order = fixing_order(start, @grid)
  var kept: List<Design> = [start], found = List<Design>()
  for at, variable in order {
    free = order[at + 1..]
    if free.size < far_count {
      moved = @fix(kept, variable, far_reach, free, :thorough)
      found += parallel
        .map(moved, each => @fix_in_turn(each, free, :thorough))
        .filter_map(each => each)
      found.sort_by(each => @rank(each))
      found.truncate(1)
    }

    kept = @fix(kept, variable, 1, free, :thorough)
    kept.truncate(1)
  }

  found.first()
}

// This many values are tried this many multiples to each side.
const far_count = 5
const far_reach = 128

// Tries each value that's left off the grid by itself, and then with the focusing to make up for
// it.
pub fn Rounding.snap_each(self, edit design: Design) {
  loop {
    left = @off_grid(design)
    for variable in left {
      others = Scope.focusing.variables(design).filter(each => each != variable)
      for order in [List.filled(1, variable), [variable] + others] {
        if @fix_in_turn(design, order, :wide) is some(next) and @prefers(next, design) {
          design = next
        }
      }
    }

    if @off_grid(design).size >= left.size { return }
  }
}

// This is a beam search: after each value is fixed, only the best few lenses are carried on with.
fn Rounding.fix_in_turn(self, start: Design, order: [Variable], care: Care) -> Design? {
  var kept: List<Design> = [start]
  for at, variable in order {
    free = order[at + 1..]

    // The last values are the quickest to try, and the hardest to make up for.
    breadth = care.effort.ceil_div(free.size + 1)
    kept = @fix(kept, variable, breadth.ceil_div(kept.size), free, care)
    if kept.is_empty() { return none }
    kept.truncate(breadth)
  }

  kept[0]
}

// Tries each choice for one value in each of these designs, and returns those that work, best
// first.
fn Rounding.fix(
  self,
  parents: [Design],
  variable: Variable,
  reach: Int,
  free: [Variable],
  care: Care,
) -> List<Design> {
  var trials = List<(Int, Lens)>()
  for parent, design in parents {
    for value in @choices(variable, design.lens, reach) {
      trials.push((parent, variable.set(design.lens, value)))
    }
  }

  outcomes =
    parallel.map(trials, ((parent, lens)) => make_up_for(parents[parent], lens, free, care))
  var fixed = outcomes.filter_map(each => each)
  fixed.sort_by(each => @rank(each, free))
  fixed
}

// Values that are still free don't count as being off the grid.
fn Rounding.rank(self, design: Design, free: [Variable] = []) -> Rank {
  rank.on_grid(design, @entered, @off_grid(design).count(each => not free.has(each)))
}

pub fn Rounding.prefers(self, design: Design, other: Design) -> Bool {
  @rank(design) < @rank(other)
}

// Says whether a design has a value off the grid that might be on it, or misses something that it
// had before rounding.
pub fn Rounding.falls_short(self, design: Design, unrounded: Design) -> Bool {
  stuck = @off_grid(@entered).count(each => @is_stuck(each))
  unavoidable = rank.on_grid(unrounded, @entered, off_grid: stuck).faults
  faults = @rank(design).faults
  if faults != unavoidable { return faults > unavoidable }

  // A focal error that has overflowed can't tell two lenses apart, so then any added blur counts.
  design.focal_error == F64.infinity() and design.blur > unrounded.blur
}

// Says whether this is a thickness with no multiple between its minimum and its maximum.
fn Rounding.is_stuck(self, variable: Variable) -> Bool {
  :thickness(at) = variable else return false
  surface = @entered.lens.surfaces[at]
  maximum = surface.maximum else return false
  not @grid.around(surface.thickness, 1).any(each => surface.minimum <= each <= maximum)
}

fn Rounding.off_grid(self, design: Design) -> List<Variable> {
  variables(@entered.prescription.marks).filter(each => not @grid.has(each.value(design.lens)))
}

fn Variable.value(self, lens: Lens) -> F64 {
  match self {
    :curvature(at) => lens.surfaces[at].radius
    :thickness(at) => lens.surfaces[at].thickness
  }
}

fn Variable.set(self, take lens: Lens, value: F64) -> Lens {
  match self {
    :curvature(at) => lens.surfaces[at].radius = value
    :thickness(at) => lens.surfaces[at].thickness = value
  }

  lens
}

// Nothing makes up for the last value, so it should be the one whose step on the grid matters
// least. Each one before it is chosen likewise, by the part of its effect that the later ones can't
// undo.
fn fixing_order(design: Design, grid: Grid) -> List<Variable> {
  free = variables(design.prescription.marks)
  model = Model.of(design, design.lens, free) else return free
  var left = List.filled_by(free.size, at => (free[at], model.effects(at, grid)))
  var order = List<Variable>()
  while left.find_min_by(((_, effects)) => math.dot(effects, effects)) is some(finest) {
    (variable, undone) = left.remove(finest)
    order.insert(0, variable)
    square = math.dot(undone, undone)
    if square == 0.0 { continue }
    for edit each in left {
      share = math.dot(each.1, undone) / square
      for at, edit effect in each.1 { effect -= share * undone[at] }
    }
  }

  order
}

// Returns what one step on the grid does to the rays, the margins, the focal length and the values
// themselves, each against how much it can bear.
fn Model.effects(self, at: Int, grid: Grid) -> List<F64> {
  slope = @slopes[at]
  var effects = slope.errors + [slope.focal_error / focal_tolerance]
  for i, change in slope.margins { effects.push(change / max(@start.margins[i], cushion)) }
  effects += List.filled_by(@variables.size, i => if i == at { 1.0 } else { 0.0 })

  step = match @variables[at] {
    :curvature(surface) => F64(grid.spacing) * @lens.surfaces[surface].curvature().powi(2) * @size
    :thickness(_) => F64(grid.spacing) / @size
  }

  effects.map(effect => effect * step)
}

// Returns the values that are worth trying here, with up to `reach` multiples on each side.
fn Rounding.choices(self, variable: Variable, lens: Lens, reach: Int) -> List<F64> {
  var values = @grid.around(variable.value(lens), reach)

  // A radius that's too long to have a multiple nearby is all but flat.
  if values.is_empty() and variable is :curvature(_) { values.push(F64.infinity()) }
  entered = variable.value(@entered.lens)
  if values.is_empty() or not @grid.has(entered) { values.push(entered) }
  values
}

// Adjusts the free values of a variation of the design's lens, to win back what the change has
// cost.
fn make_up_for(design: Design, lens: Lens, free: [Variable], care: Care) -> Design? {
  if free.is_empty() { return keeping_up(design, lens) }

  var model = try Model.of(design, lens, free)
  model.focal_slack = care.focal_slack
  var nearest = List<Design>()
  for focal_stride in [some(model.start.focal_error), some(0.0), none] {
    for damping in [1.0, 1e3] {
      proposal = model.propose(design, damping, focal_stride) else continue
      fitted = keeping_up(design, proposal) else continue
      if fitted.has_focal_length() and not care.compares_fits { return fitted }
      nearest.push(fitted)
    }

    // The bolder fit isn't always sharper, since it may let in a ray that was only just blocked.
    if nearest.filter(each => each.has_focal_length()).min_by(each => each.blur) is some(sharpest) {
      return sharpest
    }
  }

  if keeping_up(design, lens) is some(unfitted) { nearest.push(unfitted) }
  nearest.min_by(each => (each.focal_error, each.blur))
}

// Returns the lens's design if it's allowed, and loses nothing that this design has.
fn keeping_up(design: Design, lens: Lens) -> Design? {
  next = design.with_lens(lens) catch _ { return none }
  if next.keeps_up_with(design) { next } else { none }
}
