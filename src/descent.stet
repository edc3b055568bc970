// Adjusts the marked curves and gaps by damped least squares.
part pursuit, scope, snapping

import math
import parallel
import ./clear_beam { Ring, rings_at_risk }
import ./design { Design, focal_tolerance, is_no_worse, keeps_rays }
import ./grid { Grid }
import ./least_squares { Limit, Problem }
import ./lens { Lens }
import ./paraxial
import ./prescription { Marks }
import ./pull { Pull }
import ./rank { Rank }
import ./reading { Reading }

// Takes up to `max_steps` steps, and returns how many it took.
pub fn descend(edit design: Design, max_steps: Int) -> Int {
  claim is_no_worse(old design, design)

  // A limit that's in the way of the focal length can stall every step, or slow it to a crawl. That
  // needn't hold up the values that have no effect on it, such as the distance to the image, so a
  // tenth of the steps are kept for those.
  steps = adjust(edit design, variables(design.prescription.marks), max_steps - max_steps / 10)
  steps + focus(edit design, max_steps - steps)
}

// Likewise, but adjusts only the values that don't affect the focal length.
pub fn focus(edit design: Design, max_steps: Int) -> Int {
  claim is_no_worse(old design, design)

  adjust(edit design, Scope.focusing.variables(design), max_steps)
}

fn adjust(edit design: Design, free: [Variable], max_steps: Int) -> Int {
  claim is_no_worse(old design, design)

  var damping = 1.0, slow_steps = 0, steps = 0
  while steps < max_steps and slow_steps < 5 {
    blur = design.blur
    focal_error = design.focal_error
    if not take_step(edit design, free, edit damping) { break }
    steps += 1
    is_slow = (design.blur - blur).abs() < 1e-4 * blur and focal_error - design.focal_error < 1e-4
    slow_steps = if is_slow { slow_steps + 1 } else { 0 }
  }

  steps
}

// Offers ever more cautious steps until one is taken.
fn take_step(edit design: Design, free: [Variable], edit damping: F64) -> Bool {
  claim is_no_worse(old design, design)

  model = Model.of(design, design.lens, free) else return false

  // Creeping up on the focal length would let the blur drag a rough lens into a dead end on the
  // way.
  var focal_stride = model.start.focal_error
  for _ in 0..20 {
    if model.propose(design, damping, focal_stride) is some(lens) and design.offer(lens) {
      damping /= 4.0
      return true
    }

    damping *= 4.0
    focal_stride /= 2.0
  }

  false
}

// Adjusts a variation of the design's lens, which may be too thin or block rays, until it's allowed
// and has all of the design's rays. It needn't be any sharper.
pub fn refit(design: Design, lens: Lens) -> Design? {
  model = try Model.of(design, lens, variables(design.prescription.marks))
  for damping in [1.0, 1e2, 1e4, 1e6] {
    proposal = model.propose(design, damping, model.start.focal_error) else continue
    fitted = design.with_lens(proposal) catch _ { continue }
    if keeps_rays(design.picture, fitted.picture) { return fitted }
  }

  none
}

// A value that may change, by its surface's position.
pub type Variable = curvature(Int) | thickness(Int)

fn variables(marks: [Marks]) -> List<Variable> {
  var found = List<Variable>()
  for at, mark in marks {
    if mark.radius { found.push(:curvature(at)) }
    if mark.thickness { found.push(:thickness(at)) }
  }

  found
}

// Amounts are measured against the pupil, so that damping treats any size of lens alike. A beam
// that's narrower than f/10 is taken to be that wide, or damping would all but freeze each
// thickness.
fn usual_size(design: Design) -> F64 {
  max(design.lens.pupil, design.prescription.focal_length.abs() / 10.0)
}

fn Variable.change(self, size: F64, edit lens: Lens, amount: F64) {
  match self {
    :curvature(at) => {
      lens.surfaces[at].radius = 1.0 / (lens.surfaces[at].curvature() + amount / size)
    }
    :thickness(at) => lens.surfaces[at].thickness += amount * size
  }
}

fn Variable.affects_power(self, design: Design) -> Bool {
  var changed = copy design.lens
  @change(usual_size(design), edit changed, 1.0)
  paraxial.power(changed) != paraxial.power(design.lens)
}

// Says whether this is a thickness that's at its maximum, and that a proposal leaves there but
// doesn't keep within its limits.
fn Variable.is_overrun(self, lens: Lens, proposal: Lens) -> Bool {
  :thickness(at) = self else return false
  maximum = lens.surfaces[at].maximum else return false
  proposed = proposal.surfaces[at].thickness
  is_held = min(lens.surfaces[at].thickness, proposed) >= maximum - 2.0 * cushion * lens.pupil
  is_held and (proposed > maximum or not proposal.is_thick_enough(at))
}

// This comes before a lens is judged, so that it can be written down exactly.
fn Variable.round_to_nanometer(self, edit lens: Lens) {
  match self {
    :curvature(at) => {
      radius = lens.surfaces[at].radius
      lens.surfaces[at].radius = if radius.abs() > 1e12 {
        F64.infinity()
      } else {
        radius.round_to(6)
      }
    }
    :thickness(at) => lens.surfaces[at].thickness = lens.surfaces[at].thickness.round_to(6) + 0.0
  }
}

// A lens, and how its reading changes with each variable.
type Model {
  lens: Lens,
  variables: List<Variable>,
  size: F64,          // what the variables are measured against
  rings: List<Ring>,  // those of the clear beam that have to be watched
  pull: Pull?,
  start: Reading,
  slopes: List<Reading>,
  problem: Problem,
  focal_slack: F64 = 0.0,  // how far a step may land from the focal error that it aims for
}

const nudge = 1e-7

fn Model.of(
  design: Design,
  lens: Lens,
  free: [Variable],
  pull: Pull? = none,
  stretch: F64 = 1.0,
) -> Model? {
  size = stretch * usual_size(design)
  rings = design.prescription.clear_width.map(width => rings_at_risk(lens, width)) else []
  start = try reading.read(design, lens, rings, pull)
  slopes = parallel
    .map(free, variable => slope(design, lens, size, rings, pull, start, variable))
    .filter_map(each => each)
  if slopes.size < free.size { return none }
  Model {
    lens,
    variables: free,
    size,
    rings,
    pull,
    start,
    problem: Problem(slopes.map(each => each.errors)),
    slopes,
  }
}

fn slope(
  design: Design,
  lens: Lens,
  size: F64,
  rings: [Ring],
  pull: Pull?,
  start: Reading,
  variable: Variable,
) -> Reading? {
  // A ray that only just arrives may be lost by a nudge in one direction.
  for amount in [nudge, -nudge] {
    var nudged = copy lens
    variable.change(size, edit nudged, amount)
    change = (reading.read(design, nudged, rings, pull) else continue).plus(-1.0, start)
    return Reading {
      errors: change.errors.map(error => error / amount),
      margins: change.margins.map(margin => without_noise(margin) / amount),
      focal_error: change.focal_error / amount,
    }
  }

  none
}

// A limit that no variable affects mustn't seem to have a direction.
fn without_noise(change: F64) -> F64 {
  if change.abs() < 1e-12 { 0.0 } else { change }
}

// Proposes a lens whose focal error is smaller by `focal_stride`, or is anything if that's none.
// Nothing is linear, so a step lands beside where it was aimed. It's aimed again a few times to
// allow for that, which lets it follow a curved valley or limit much farther.
fn Model.propose(self, design: Design, damping: F64, focal_stride: F64?) -> Lens? {
  var origin = copy @start
  var lens = copy @lens
  for _ in 0..5 {
    step = try @problem.solve(origin.errors, damping, @limits(origin, focal_stride))
    lens = @lens
    for at, variable in @variables {
      variable.change(@size, edit lens, step[at])
      variable.round_to_nanometer(edit lens)
    }

    // A thickness at its maximum may have no room to back off. Then rounding, or a compromise
    // between limits, could overrun it in even the most cautious step, so it sits this one out.
    overrun = @variables.filter(variable => variable.is_overrun(@lens, lens))
    if not overrun.is_empty() {
      return @without(overrun).propose(design, damping, focal_stride)
    }

    origin = try reading.read(design, lens, @rings, @pull)
    for at, each in @slopes { origin = origin.plus(-step[at], each) }
  }

  lens
}

fn Model.without(self, locked: [Variable]) -> Model {
  var variables = List<Variable>(), slopes = List<Reading>()
  for at, variable in @variables {
    if locked.has(variable) { continue }
    variables.push(variable)
    slopes.push(@slopes[at])
  }

  Model { ..self, variables, problem: Problem(slopes.map(each => each.errors)), slopes }
}

fn Model.limits(self, origin: Reading, focal_stride: F64?) -> List<Limit> {
  var limits = List.filled_by(origin.margins.size, at => {
    (least, spare) = margin_to_keep(@start.margins[at])
    Limit {
      gradient: @slopes.map(each => each.margins[at]),
      least: least - origin.margins[at],
      spare,
    }
  })

  focal_change = @start.focal_error - (focal_stride else return limits) - origin.focal_error
  for sign in [1.0, -1.0] {
    limits.push(Limit {
      gradient: @slopes.map(each => sign * each.focal_error),
      least: sign * focal_change - @focal_slack,
    })
  }

  limits
}

const cushion = 1e-4

// Steps are aimed a little short of each limit, so that they don't land just past it. A lens that
// starts closer than that may have no way to back off, so it only has to get no closer. Returns the
// least margin, and a little more to try for.
fn margin_to_keep(margin: F64) -> (F64, F64) {
  if margin < 0.0 or margin >= cushion { return (cushion, 0.0) }
  (margin, min(cushion - margin, margin + cushion / 100.0))
}
