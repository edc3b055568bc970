// What draws a lens toward the requirements that it misses: extra errors for least squares to
// shrink along with the blur.
import ./design { Design }
import ./leeway
import ./lens { Lens }

// This is set up afresh for each step, so that the step has one smooth cost to lower.
pub type Pull {
  pub readonly blur_unit: F64,  // what the rays' errors are measured against
  weights: List<F64>,           // one for each gap, which is 0 if the design's can't be measured
}

// Each missed requirement counts for `urgency` times as much as the blur does, however near or far
// it is. At the design, the squares of all the errors add up to 1.
pub fn Pull.new(design: Design, urgency: F64) -> Pull {
  groups = gaps(design, design.lens)
  total = 1.0 + urgency * F64(groups.size)
  Pull {
    // A lens that lets just its middle rays through may have no blur at all.
    blur_unit: max(design.blur, 1e-6) * total.sqrt(),
    weights: groups.flat_map(group => {
      size = size_of(group)
      weight = if size > 0.0 { (urgency / total).sqrt() / size } else { 0.0 }
      group.map(gap => if gap.is_finite() { weight } else { 0.0 })
    }),
  }
}

// Returns none if something that could be measured in the design can't be in this variation of it.
pub fn Pull.errors(self, design: Design, lens: Lens) -> List<F64>? {
  var errors = gaps(design, lens).join([])
  if errors.size != @weights.size { return none }
  for at, edit error in errors {
    error = if @weights[at] > 0.0 { error * @weights[at] } else { 0.0 }
  }

  if errors.all(error => error.is_finite()) { errors } else { none }
}

// How far a design is from meeting its requirements.
pub data Shortfall { unmeasured: Int, size: F64 }

pub fn shortfall(design: Design) -> Shortfall {
  all = gaps(design, design.lens).join([])
  Shortfall { unmeasured: all.count(gap => not gap.is_finite()), size: size_of(all) }
}

// Says whether this is smaller by at least that fraction.
pub fn Shortfall.is_under(self, earlier: Shortfall, fraction: F64) -> Bool {
  (@unmeasured, @size) < (earlier.unmeasured, earlier.size * (1.0 - fraction))
}

// The pull aims this far inside each limit, since it only ever closes part of a gap.
const inset = 1e-3

// Returns how far each margin has to go, for each requirement that the design misses.
fn gaps(design: Design, lens: Lens) -> List<List<F64>> {
  design.missed().map(requirement => {
    leeway.margins(requirement, lens).map(margin => max(inset - margin, 0.0))
  })
}

fn size_of(gaps: [F64]) -> F64 {
  gaps.sum(gap => if gap.is_finite() { gap * gap } else { 0.0 }).sqrt()
}
