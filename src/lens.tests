import ./samples { crown, flat, lens_of, surface }

expect surface(5.0, 1.0).sag(3.0).is_near(1.0, 1e-12)
expect surface(-5.0, 1.0, aperture: 3.0).sag(4.0).is_near(-1.0, 1e-12)
expect surface(flat, 1.0).sag(3.0) == 0.0

test "a glass may be exactly as thin as its minimum" {
  expect lens_of([surface(flat, 1.0, crown), surface(flat, 5.0)]).flaw() is none
  expect lens_of([surface(flat, 0.999, crown), surface(flat, 5.0)]).flaw() == :too_thin(0)
}

test "a thickness may be exactly at its maximum, which is only for the center" {
  // Both of these are thicker at the rim.
  var lens = lens_of([surface(-20.0, 4.0, crown), surface(20.0, 9.0), surface(15.0, 9.0)])
  at = each(0, 1)
  lens.surfaces[at].maximum = lens.surfaces[at].thickness
  expect lens.flaw() is none
  lens.surfaces[at].thickness = lens.surfaces[at].thickness.nextafter(10.0)
  expect lens.flaw() == :too_thick(at)
}

test "a knife edge, crossed surfaces and an overfull sphere are flaws" {
  expect lens_of([surface(26.0, 2.9, crown), surface(flat, 5.0)]).flaw() == :too_thin(0)
  expect lens_of([surface(flat, 2.0, crown), surface(26.0, 1.9)]).flaw() == :too_thin(1)
  expect lens_of([surface(flat, 50.0, crown), surface(-9.0, 50.0)]).flaw() == :too_curved(1)
  expect lens_of([surface(flat, F64.nan(), crown), surface(flat, 5.0)]).flaw() == :too_thin(0)
}

type Aperture = Int where 1 <= it <= 12
data Face { aperture: Aperture, spare_radius: u8, is_convex: Bool }

fn Face.radius(self) -> F64 {
  (F64(@aperture) + 0.5 + F64(@spare_radius) / 4.0) * if @is_convex { 1.0 } else { -1.0 }
}

// Finds the depth from the circle's equation.
fn Face.depth(self, height: F64) -> F64 {
  reach = min(height, F64(@aperture))
  @radius() - (@radius() * @radius() - reach * reach).sqrt().copysign(@radius())
}

test "the thinnest place agrees with a scan from center to rim" (front: Face, back: Face) {
  lens = lens_of([
    surface(front.radius(), 4.0, crown, F64(front.aperture)),
    surface(back.radius(), 50.0, aperture: F64(back.aperture)),
  ])
  var thinnest = F64.infinity()
  for step in 0..=120 {
    height = F64(step) / 10.0
    thinnest = min(thinnest, 4.0 + back.depth(height) - front.depth(height))
  }

  [center, front_rim, back_rim] = lens.thicknesses(0)
  expect min(center, min(front_rim, back_rim)).is_near(thinnest, 1e-9)
  if not thinnest.is_near(1.0, 1e-9) { expect (lens.flaw() is none) == (thinnest > 1.0) }
}

type Side = Int where 1 <= it <= 9
type Hundredths = Int where 0 <= it <= 300

// These lengths are whole hundredths, since the radius, the aperture and the rim's distance from
// the center of the sphere are the sides of a Pythagorean triangle.
data Cap { short: Side, extra: Side, scale: Side }

fn Cap.long(self) -> Int { @short + @extra }
fn Cap.radius(self) -> Int { 10 * @scale * (@long() * @long() + @short * @short) }
fn Cap.aperture(self) -> Int { 20 * @scale * @long() * @short }
fn Cap.depth(self) -> Int { 20 * @scale * @short * @short }

fn Cap.surface(self, sign: Int, thickness: F64, minimum: F64) -> Surface {
  radius = F64(@radius()) / (100.0 * F64(sign))
  Surface {
    radius,
    thickness,
    glass: crown,
    aperture: F64(@aperture()) / 100.0,
    minimum,
    maximum: none,
  }
}

test "any lens that's exactly at its minimum is allowed, and none that's a nanometer under" (
  cap: Cap,
  least: Hundredths,
) {
  // Each face is the cap, bent either way, or is flat.
  (front, back) = (each(-1, 0, 1), each(-1, 0, 1))
  thickness = F64(least + max(front - back, 0) * cap.depth()) / 100.0
  shortfall = each(0.0, 1e-6)
  lens = lens_of([
    cap.surface(front, thickness - shortfall, F64(least) / 100.0),
    cap.surface(back, 1000.0, 0.0),
  ])
  expect (lens.flaw() is none) == (shortfall == 0.0)
}
