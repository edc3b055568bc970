// Puts a lens on a grid. The marked values are fixed one at a time, and those that are still free
// are adjusted to make up for each.
part of descent

// Returns a variation of the start in which each marked value is a multiple, or is as it was
// entered. It has all the rays and requirements that the start has.
pub fn snap(entered: Design, start: Design, grid: Grid) -> Design? {
  var order = variables(start.prescription.marks)
  order.sort_by(variable => variable.fineness(start, grid))
  var design = copy start
  for at, variable in order {
    free = order[at + 1..]
    outcomes = parallel.map(variable.choices(entered.lens, design.lens, grid), lens => {
      make_up_for(design, lens, free)
    })

    design =
      try outcomes.filter_map(each => each).min_by(each => standing(entered, each, grid, free))
  }

  design
}

// Lower is better, and each field only counts if the earlier ones are equal.
pub data Standing {
  is_refused: Bool,
  misses_focal_length: Bool,
  misses: List<Bool>,  // for each requirement
  off_grid: Int,
  focal_error: F64,
  blur: F64,
}

pub Standing is Ordered

// Values that are still free don't count as being off the grid.
fn standing(entered: Design, design: Design, grid: Grid, free: [Variable] = []) -> Standing {
  Standing {
    is_refused: not design.is_as_good_as(entered),
    misses_focal_length: not design.has_focal_length(),
    misses: design.is_met.map(is_met => not is_met),
    off_grid: variables(entered.prescription.marks)
      .count(each => not (free.has(each) or grid.has(each.value(design.lens)))),
    focal_error: if design.has_focal_length() { 0.0 } else { design.focal_error },
    blur: design.blur,
  }
}

fn Variable.value(self, lens: Lens) -> F64 {
  match self {
    :curvature(at) => lens.surfaces[at].radius
    :thickness(at) => lens.surfaces[at].thickness
  }
}

fn Variable.set(self, take lens: Lens, value: F64) -> Lens {
  match self {
    :curvature(at) => lens.surfaces[at].radius = value
    :thickness(at) => lens.surfaces[at].thickness = value
  }

  lens
}

// A value can only make up for those that are fixed before it. So those with a limit in the way go
// first, and then those for which a step of the grid adds the most blur.
fn Variable.fineness(self, design: Design, grid: Grid) -> (Bool, F64) {
  spacing = F64(grid.spacing)
  neighbors = [-spacing, spacing].map(step => @set(design.lens, @value(design.lens) + step))
  blurs = neighbors.filter_map(lens => (try keeping_up(design, lens)).blur)
  (blurs.size == 2, -blurs.sum())
}

// Returns the lens with each value that's worth trying here.
fn Variable.choices(self, entered: Lens, lens: Lens, grid: Grid) -> List<Lens> {
  var values = grid.around(@value(lens), 1)

  // A radius that's too long to have a multiple nearby is all but flat.
  if values.is_empty() and self is :curvature(_) { values.push(F64.infinity()) }
  values.push_unique(@value(entered))
  values.map(value => @set(lens, value))
}

// Adjusts the free values of a variation of the design's lens, to win back what the change has
// cost.
fn make_up_for(design: Design, lens: Lens, free: [Variable]) -> Design? {
  model = Model.of(design, lens, free) else return keeping_up(design, lens)
  var nearest = List<Design>()
  for focal_stride in [some(model.start.focal_error), some(0.0), none] {
    for damping in [1.0, 1e3] {
      proposal = model.propose(design, damping, focal_stride) else continue
      fitted = keeping_up(design, proposal) else continue
      if fitted.has_focal_length() { return fitted }
      nearest.push(fitted)
    }
  }

  if keeping_up(design, lens) is some(unfitted) { nearest.push(unfitted) }
  nearest.min_by(each => (each.focal_error, each.blur))
}

// Returns the lens's design if it's allowed, and loses nothing that this design has.
fn keeping_up(design: Design, lens: Lens) -> Design? {
  next = Design(design.prescription, lens) catch _ { return none }
  if next.keeps_up_with(design) { next } else { none }
}
