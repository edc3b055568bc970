// What draws a lens toward the requirements that it misses: extra errors for least squares to
// shrink along with the blur.
import ./beams { rays_per_field }
import ./design { Design }
import ./leeway
import ./lens { Lens }
import ./requirements

// This is set up afresh for each step, so that the step has one smooth cost to lower.
pub type Pull {
  pub readonly blur_unit: F64,  // what the rays' errors are measured against
  strays: List<Int>,            // the lost rays that are wanted back
  weights: List<F64>,           // one for each gap, which is 0 if the design's can't be measured
}

// Each missed requirement counts for `urgency` times as much as the blur does, however near or far
// it is. At the design, the squares of all the errors add up to 1.
pub fn Pull.new(design: Design, urgency: F64) -> Pull {
  strays = nearest_strays(design)
  groups = gaps(design, design.lens, strays)
  total = 1.0 + urgency * F64(groups.size)
  Pull {
    // A lens that lets just its middle rays through may have no blur at all.
    blur_unit: max(design.blur, 1e-6) * total.sqrt(),
    strays,
    weights: groups.flat_map(group => {
      size = Shortfall.of(group).size
      weight = if size > 0.0 { (urgency / total).sqrt() / size } else { 0.0 }
      group.map(gap => if gap.is_finite() { weight } else { 0.0 })
    }),
  }
}

// Returns none if something that could be measured in the design can't be in this variation of it.
pub fn Pull.errors(self, design: Design, lens: Lens) -> List<F64>? {
  var errors = gaps(design, lens, @strays).join([])
  if errors.size != @weights.size { return none }
  for at, edit error in errors {
    error = if @weights[at] > 0.0 { error * @weights[at] } else { 0.0 }
  }

  if errors.all(error => error.is_finite()) { errors } else { none }
}

// How far a design is from meeting its requirements, or a ray from arriving.
pub data Shortfall { unmeasured: Int, size: F64 }

Shortfall is Ordered

fn Shortfall.of(gaps: [F64]) -> Shortfall {
  Shortfall {
    unmeasured: gaps.count(gap => not gap.is_finite()),
    size: gaps.sum(gap => if gap.is_finite() { gap * gap } else { 0.0 }).sqrt(),
  }
}

pub fn shortfall(design: Design) -> Shortfall {
  Shortfall.of(gaps(design, design.lens, nearest_strays(design)).join([]))
}

// Says whether this is smaller by at least that fraction.
pub fn Shortfall.is_under(self, earlier: Shortfall, fraction: F64) -> Bool {
  self < Shortfall { ..earlier, size: earlier.size * (1.0 - fraction) }
}

// The pull aims this far inside each limit, since it only ever closes part of a gap.
const inset = 1e-3

fn gaps_in(margins: [F64]) -> List<F64> { margins.map(margin => max(inset - margin, 0.0)) }

// Returns how far each margin has to go, for each requirement that the design misses.
fn gaps(design: Design, lens: Lens, strays: [Int]) -> List<List<F64>> {
  design.missed().map(requirement => gaps_in(leeway.margins(requirement, lens, strays)))
}

// Returns just as many lost rays as each field needs, from those that come nearest to arriving.
// Any more would cost blur for nothing, since a ray that's won is never given back.
fn nearest_strays(design: Design) -> List<Int> {
  wanted = design.missed().first_where(requirement => requirement.kind is :light) else return []
  var strays = List<Int>()
  for field in 0..design.lens.fields.size {
    lost = List
      .filled_by(rays_per_field, at => field * rays_per_field + at)
      .filter(ray => design.picture.fates[ray] is not :arrived(_))
    misses = leeway.clearances(design.lens, lost).map(margins => Shortfall.of(gaps_in(margins)))
    var arrived = rays_per_field - lost.size
    for at in List.filled_by(lost.size, at => at).sorted_by(at => misses[at]) {
      if requirements.light(arrived) >= wanted.limit { break }
      strays.push(lost[at])
      arrived += 1
    }
  }

  strays
}
