// Lenses for the tests to share.
import ./glass { Glass, air }
import ./lens { Lens, Surface }

pub const flat = F64.infinity()
pub const crown = Glass { name: "crown", blue: 1.52, green: 1.5, red: 1.49 }

pub fn surface(radius: F64, thickness: F64, glass: Glass = air, aperture: F64 = 10.0) -> Surface {
  Surface { radius, thickness, glass, aperture, minimum: if glass.is_air() { 0.0 } else { 1.0 } }
}

pub fn lens_of(surfaces: List<Surface>, pupil: F64 = 10.0, fields: List<F64> = [0.0]) -> Lens {
  Lens { surfaces, stop: 0, pupil, fields }
}
