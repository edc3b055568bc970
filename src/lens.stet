// The shape of a lens. All lengths are in millimeters, and light travels toward +z.
part proofs/thickness

import ./glass { Glass, air }

// A spherical surface, along with the glass or air that follows it.
pub data Surface {
  radius: F64,     // This is positive if the center is toward the image, and infinite for a flat.
  thickness: F64,  // along the axis, to the next surface or the image
  glass: Glass,
  aperture: F64,  // A ray that's farther than this from the axis is blocked.
  minimum: F64,   // the least thickness, anywhere from the center to the rim
  maximum: F64?,  // the most thickness, at the center
}

// A train of surfaces, and the light that it's meant to take in from a distant scene.
pub data Lens {
  surfaces: List<Surface>,
  stop: Size,         // the surface whose center every beam is aimed at
  pupil: F64,         // the diameter of each beam as it enters
  fields: List<F64>,  // each beam's angle from the axis, in degrees
}

pub fn Surface.curvature(self) -> F64 { 1.0 / @radius }

// Returns how far the surface is behind its vertex at this distance from the axis. Outside the
// aperture it's ground flat.
pub fn Surface.sag(self, height: F64) -> F64 {
  reach = min(height, @aperture)
  sine = reach / @radius
  reach * sine / (1.0 + (1.0 - sine * sine).sqrt())
}

// Rounding could put a rim that's exactly at its minimum just under it, so each is given this much.
const rim_allowance = 1e-10

// Returns the thickness after a surface at the center, and at each of its two faces' apertures.
// Between those it only rises or only falls, so the thinnest place is one of them.
pub fn Lens.thicknesses(self, at: Int) -> [F64; 3] {
  front = @surfaces[at]
  back = @surfaces.get(at + 1) else Surface { ..front, radius: F64.infinity() }
  [
    front.thickness,
    front.thickness + back.sag(front.aperture) - front.sag(front.aperture) + rim_allowance,
    front.thickness + back.sag(back.aperture) - front.sag(back.aperture) + rim_allowance,
  ]
}

// A reason why a lens can't be made, with the position of the surface at fault.
pub type Flaw = too_thick(Int) | too_curved(Int) | too_thin(Int)

pub fn Lens.flaw(self) -> Flaw? {
  claim (result is none) == @is_makeable()
  claim if result is none { @is_thick_everywhere() } by { three_places_are_enough(self) }

  if @surfaces.find_where(surface => not surface.is_thin_enough()) is some(at) {
    return :too_thick(at)
  }

  if @surfaces.find_where(surface => not surface.spans_aperture()) is some(at) {
    return :too_curved(at)
  }

  for at in 0..@surfaces.size {
    if not @is_thick_enough(at) { return :too_thin(at) }
  }

  none
}

pub spec fn Lens.is_makeable(self) -> Bool {
  every at, surface in @surfaces {
    surface.radius.abs() > surface.aperture
      and every thickness in @thicknesses(at) { thickness >= surface.minimum }
      and if surface.maximum is some(maximum) { surface.thickness <= maximum }
  }
}

// No glass or gap is under its minimum at any distance from the axis. This and the definitions that
// it uses share nothing with `thicknesses` or `sag`, so that a slip in those can't change it.
pub spec fn Lens.is_thick_everywhere(self) -> Bool {
  opaque
  every at, front in @surfaces {
    front.thickness >= front.minimum and every height: F64 {
      leaves_room(front, @surfaces.get(at + 1) else image_plane, height)
    }
  }
}

const image_plane = Surface {
  radius: F64.infinity(),
  thickness: 0.0,
  glass: air,
  aperture: 0.0,
  minimum: 0.0,
  maximum: none,
}

// The 10 nm allow for rounding.
spec fn leaves_room(front: Surface, back: Surface, height: F64) -> Bool {
  if front.is_ordinary() and back.is_ordinary() and height >= 0.0 {
    front.thickness + back.depth_at(height) - front.depth_at(height) + 1e-5 >= front.minimum
  }
}

// Rounding has no bound in a lens of any size, or at the very edge of a hemisphere.
spec fn Surface.is_ordinary(self) -> Bool {
  @radius.abs() >= 0.1 and is_on_cap(1.0 / @radius, @aperture) and @thickness.abs() <= 1e6
}

spec fn is_on_cap(curvature: F64, height: F64) -> Bool {
  curvature.abs() <= 10.0 and 0.0 <= height <= 1000.0 and curvature.abs() * height <= 0.9999
}

spec fn Surface.depth_at(self, height: F64) -> F64 {
  depth(1.0 / @radius, if height < @aperture { height } else { @aperture })
}

// This is the textbook's formula, and `depth_is_on_sphere` proves that it's right.
spec fn depth(curvature: F64, height: F64) -> F64 {
  opaque
  curvature * height * height / (1.0 + cosine(curvature, height))
}

// This is of the angle between the axis and the normal.
spec fn cosine(curvature: F64, height: F64) -> F64 {
  opaque
  (1.0 - (curvature * height) * (curvature * height)).sqrt()
}

// These three are worded so that a NaN fails them.
fn Surface.spans_aperture(self) -> Bool { @radius.abs() > @aperture }

fn Surface.is_thin_enough(self) -> Bool { @thickness <= (@maximum else return true) }

pub fn Lens.is_thick_enough(self, at: Int) -> Bool {
  [center, front_rim, back_rim] = @thicknesses(at)
  minimum = @surfaces[at].minimum
  center >= minimum and front_rim >= minimum and back_rim >= minimum
}
