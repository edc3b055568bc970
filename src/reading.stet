// Turns a lens into numbers that change smoothly with it, for least squares to work on.
import ./beams { Launch }
import ./clear_beam { Ring }
import ./focus { best_focus }
import ./glass { Color }
import ./leeway
import ./lens { Lens }
import ./paraxial
import ./picture { Picture }
import ./pull { Pull }
import ./rays { Bench }
import ./design { Design }

// Readings of two lenses for the same design line up, item by item.
pub data Reading {
  // These are each ray's x and y error, scaled so that their squares add up to 1 at the design.
  // With a pull, its errors follow, and count toward that sum.
  errors: List<F64>,
  // These are how far the lens is from being too thin, too thick or too curved, or from blocking a
  // ray or a ring of the clear beam, as fractions of the pupil, and from missing a requirement that
  // the design meets or a focus that it's held to. A negative one has gone too far.
  margins: List<F64>,
  focal_error: F64,  // This is positive if the lens is too strong.
}

// The top, the sides and the bottom of a beam can each be about to touch an aperture, so each has
// a margin of its own.
const zone_count = 3

fn zone(launch: Launch) -> Int {
  if launch.pupil_point.y > 0.3 { 0 } else if launch.pupil_point.y < -0.3 { 2 } else { 1 }
}

// Reads a variation of a design's lens. It follows just the rays that arrive in the design, and
// ignores the apertures, so no error ever drops out of the sum. Returns none if one of those rays
// misses a surface or is totally reflected, or if a surface is too curved to measure.
pub fn read(design: Design, lens: Lens, rings: [Ring], pull: Pull?) -> Reading? {
  surface_count = lens.surfaces.size
  var reaches = List.filled(lens.fields.size * zone_count * surface_count, 0.0)
  benches = Color.all.map(color => Bench(lens, color))
  picture = try design.picture.retrace(beams.launch(lens), benches, (launch, at, point) => {
    edit reach = reaches[(launch.field * zone_count + zone(launch)) * surface_count + at]
    reach = max(reach, point.xy().length_squared())
  })

  var margins = shape_margins(lens)
  for at, reach in reaches {
    margins.push((lens.surfaces[at % surface_count].aperture - reach.sqrt()) / lens.pupil)
  }

  for ring in rings { margins += ring.clearances(lens) }
  for at, requirement in design.prescription.requirements {
    if design.is_met[at] { margins += leeway.margins(requirement, lens) }
  }

  if design.is_held_in_focus() { margins += focus_margins(picture, design.blur) }
  if not margins.all(margin => margin.is_finite()) { return none }
  var errors = scaled_errors(picture, pull?.blur_unit else design.blur)
  if pull is some(given) { errors += try given.errors(design, lens) }
  Reading {
    errors,
    margins,
    focal_error: paraxial.power(lens) * design.prescription.focal_length - 1.0,
  }
}

fn shape_margins(lens: Lens) -> List<F64> {
  var margins = List<F64>()
  for at, surface in lens.surfaces {
    for thickness in lens.thicknesses(at) {
      margins.push((thickness - surface.minimum) / lens.pupil)
    }

    // A maximum that's too far off to measure is as good as none.
    headroom = ((surface.maximum else F64.infinity()) - surface.thickness) / lens.pupil
    if headroom.is_finite() { margins.push(headroom) }

    margins.push(1.0 - surface.aperture * surface.curvature())
    margins.push(1.0 + surface.aperture * surface.curvature())
  }

  margins
}

// This much defocus adds 0.5% to the blur, so a lens that's held by it is still well in focus.
fn focus_margins(picture: Picture, unit: F64) -> List<F64> {
  focus = best_focus(picture)
  [focus.defocus, -focus.defocus].map(defocus => (0.1 * focus.blur - defocus) / unit)
}

fn scaled_errors(picture: Picture, blur: F64) -> List<F64> {
  errors = picture.errors()
  scale = 1.0 / (blur * F64(errors.size).sqrt())
  var scaled = List<F64>()
  scaled.reserve(2 * errors.size)
  for error in errors {
    scaled.push(error.x * scale)
    scaled.push(error.y * scale)
  }

  scaled
}

// Returns this reading plus `times` the other.
pub fn Reading.plus(take self, times: F64, other: Reading) -> Reading {
  for at, edit error in @errors { error += times * other.errors[at] }
  for at, edit margin in @margins { margin += times * other.margins[at] }
  @focal_error += times * other.focal_error
  self
}
