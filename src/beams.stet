// Chooses the rays to launch: a beam from each field, in each color, that fills the pupil.
import math { tau }
import vectors { Vec2, vec2, vec3 }
import ./glass { Color }
import ./lens { Lens }
import ./paraxial
import ./rays { Bench, Ray }

const ring_count = 6
pub const rays_per_color = 1 + 3 * ring_count * (ring_count + 1)
pub const rays_per_field = 3 * rays_per_color

// A beam's outermost rays are a hair inside its rim, so that rounding can't block them at an
// aperture that's just as wide as the beam.
pub const inside_rim = 1.0 - 1e-9

// Points on the unit disc: its center, and rings of 6, 12, 18 and so on.
const pattern: List<Vec2<F64>> = ring_pattern()

fn ring_pattern() -> List<Vec2<F64>> {
  var points: List<Vec2<F64>> = [vec2(0.0, 0.0)]
  for ring in 1..=ring_count {
    radius = F64(ring) / F64(ring_count) * inside_rim
    for spoke in 0..6 * ring {
      angle = tau * F64(spoke) / F64(6 * ring)
      points.push(vec2(angle.sin(), angle.cos()).scale(radius))
    }
  }

  points
}

pub data Launch { field: Int, color: Color, pupil_point: Vec2<F64>, ray: Ray }

// The order depends only on the fields, so a position names the same ray in any version of a lens.
pub fn launch(lens: Lens) -> List<Launch> {
  claim result.size == lens.fields.size * rays_per_field

  chiefs = lens.fields.map(degrees => aim_at_stop(lens, degrees).ray)
  List.filled_by(lens.fields.size * rays_per_field, at => {
    field = at / rays_per_field
    pupil_point = pattern[at % rays_per_color]
    offset = vec3(pupil_point.x, pupil_point.y, 0.0).scale(lens.pupil / 2.0)
    Launch {
      field,
      color: color_of(at),
      pupil_point,
      ray: Ray { ..chiefs[field], position: chiefs[field].position + offset },
    }
  })
}

pub fn color_of(ray: Int) -> Color { Color.all[ray / rays_per_color % 3] }

// Returns the green ray at this angle that goes through the center of the stop, if one is found.
pub fn chief_ray(lens: Lens, degrees: F64) -> Ray? {
  best = aim_at_stop(lens, degrees)
  if best.is_chief { best.ray } else { none }
}

// Says for each field whether its beam is centered on the stop.
pub fn centered_fields(lens: Lens) -> List<Bool> {
  lens.fields.map(degrees => chief_ray(lens, degrees) is not none)
}

// Returns how far the middle of a beam at this angle passes from the center of the stop, or NaN if
// it doesn't get there.
pub fn aim_error(lens: Lens, degrees: F64) -> F64 {
  (height_at(Bench(lens, :green), lens.stop, aim_at_stop(lens, degrees).ray) else F64.nan()).abs()
}

// The middle of a beam. If no chief ray is found, it heads for the same point as the widest one
// that was, so that the beam's rays are still launched and counted.
data Aim { ray: Ray, is_chief: Bool }

// In a wide lens the chief ray is far from where first-order optics puts it, so the aim is carried
// outward in stages, which get shorter each time that one fails.
fn aim_at_stop(lens: Lens, degrees: F64) -> Aim {
  if degrees == 0.0 { return Aim { ray: ray_toward(0.0, 0.0), is_chief: true } }

  bench = Bench(lens, :green)
  var depth = paraxial.pupil_depth(lens), reached = 0.0, stride = 0.25
  while reached < 1.0 and stride >= shortest_stride {
    if find_depth(bench, lens, degrees * (reached + stride), depth) is some(found) {
      depth = found
      reached += stride
    } else {
      stride /= 2.0
    }
  }

  Aim { ray: ray_toward(degrees, depth), is_chief: reached == 1.0 }
}

// This is a fraction of the field's angle.
const shortest_stride = 1.0 / 128.0

// Returns the ray that heads for the point on the axis at this depth behind the first surface.
fn ray_toward(degrees: F64, depth: F64) -> Ray {
  angle = degrees.to_radians()
  Ray { position: vec3(0.0, 0.0, depth), direction: vec3(0.0, angle.sin(), angle.cos()) }
}

// Finds the depth to head for by Newton's method.
fn find_depth(bench: Bench, lens: Lens, degrees: F64, guess: F64) -> F64? {
  // Rounding grows with the ray's path, however narrow the beam is.
  size = lens.pupil + lens.surfaces[..lens.stop].sum(surface => surface.thickness)
  nudge = 1e-6 * size
  scale = paraxial.scale_at_stop(lens)
  var depth = guess
  for _ in 0..20 {
    miss = try height_at(bench, lens.stop, ray_toward(degrees, depth))
    if miss.abs() <= 1e-13 * size { return depth }
    nudged_miss = try height_at(bench, lens.stop, ray_toward(degrees, depth + nudge))

    // Where rays move the other way than they do near the axis, the beam has folded over. One of
    // them may cross the stop's center too, but it isn't the chief ray.
    if not ((miss - nudged_miss) * scale > 0.0) { return none }
    depth -= miss * nudge / (nudged_miss - miss)
  }

  none
}

fn height_at(bench: Bench, surface: Int, ray: Ray) -> F64? {
  var height: F64? = none
  _ = bench.trace_with(ray, (at, point) => {
    if at == surface { height = point.y }
    at < surface
  })

  height
}
