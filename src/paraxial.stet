// First-order optics in green light: what a lens would do if it had no aberrations.
import ./lens { Lens }

// The slope is multiplied by the index of the glass that the ray is in.
data Ray { height: F64, slope: F64 }

// Carries a ray from the first surface through this many surfaces and the gaps after them.
fn carry(lens: Lens, ray: Ray, count: Int) -> Ray {
  var height = ray.height, slope = ray.slope, index = 1.0
  for surface in lens.surfaces[..count] {
    slope -= height * surface.curvature() * (surface.glass.green - index)
    index = surface.glass.green
    height += surface.thickness * slope / index
  }

  Ray { height, slope }
}

// Returns 1 over the focal length.
pub fn power(lens: Lens) -> F64 {
  -carry(lens, Ray { height: 1.0, slope: 0.0 }, lens.surfaces.size).slope
}

// Says whether the lens forms an image within itself and focuses that again behind its last
// surface. Its focal length is then under 0, like that of a lens that only spreads light.
pub fn is_relay(lens: Lens) -> Bool {
  last = carry(lens, Ray { height: 1.0, slope: 0.0 }, max(lens.surfaces.size - 1, 0))
  power(lens) < 0.0 and last.height < 0.0
}

// Returns how far behind the first surface the stop appears to be, as seen from the scene.
pub fn pupil_depth(lens: Lens) -> F64 {
  carry(lens, Ray { height: 0.0, slope: 1.0 }, lens.stop).height / scale_at_stop(lens)
}

// Returns how far a ray moves at the stop for each millimeter that it's moved in front of the lens.
pub fn scale_at_stop(lens: Lens) -> F64 {
  carry(lens, Ray { height: 1.0, slope: 0.0 }, lens.stop).height
}

// Returns where the middle of a beam at this angle would land if there were no distortion.
pub fn image_height(lens: Lens, degrees: F64) -> F64 {
  slope = degrees.to_radians().tan()
  carry(lens, Ray { height: -slope * pupil_depth(lens), slope }, lens.surfaces.size).height
}
