import ./glass { air }
import ./samples { crown, flat, lens_of, surface }

fn ray_at(height: F64, degrees: F64 = 0.0) -> Ray {
  angle = degrees.to_radians()
  Ray { position: vec3(0.0, height, 0.0), direction: vec3(0.0, angle.sin(), angle.cos()) }
}

test "a ray past the aperture is blocked at that surface" {
  lens = lens_of([surface(flat, 2.0, crown), surface(flat, 5.0, aperture: 4.0)])
  bench = Bench(lens, :green)
  expect bench.trace(ray_at(4.0)) is :arrived(_)
  expect bench.trace(ray_at(4.001)) == :blocked(1)
  expect bench.trace(ray_at(-10.001)) == :blocked(0)
}

test "a ray that misses the sphere is blocked, even with no aperture" {
  bench = Bench(lens_of([surface(11.0, 30.0, crown)]), :green)
  expect bench.trace_with(ray_at(11.1), (_, _) => true) == :blocked(0)
  expect bench.trace(ray_at(F64.nan())) == :blocked(0)
}

test "a ray past the critical angle is totally reflected, and blue is the first" {
  lens = lens_of([surface(flat, 9.0, crown), surface(-12.0, 5.0)])
  expect Bench(lens, :green).trace(ray_at(7.99)) is :arrived(_)
  expect Bench(lens, :green).trace(ray_at(8.01)) == :reflected(1)
  expect Bench(lens, :blue).trace(ray_at(7.99)) == :reflected(1)
}

test "a ray that meets only the far half of a sphere is blocked" {
  // This enters the sphere 8 mm from the axis, which is inside the aperture, but 18 mm deep.
  // There's air on both sides, so it would otherwise go straight on to the image.
  expect Bench(lens_of([surface(11.0, 30.0)]), :green).trace(ray_at(-40.0, 60.0)) == :blocked(0)
}

test "a ray that's bent back toward the scene is blocked" {
  bench = Bench(lens_of([surface(11.0, 9.0, crown), surface(flat, 5.0)]), :green)
  expect bench.tilted(1, 0.3).trace(ray_at(-14.0, 60.0)) is :arrived(_)
  expect bench.tilted(1, 0.25).trace(ray_at(-14.0, 60.0)) == :blocked(1)
}

// The textbook trace of a ray in the plane of the axis, by angles. It shares no formula with the
// real one, and needs every surface to be curved.
fn height_by_angles(lens: Lens, color: Color, height: F64, degrees: F64) -> F64 {
  var angle = degrees.to_radians(), index = 1.0
  var miss = height * angle.cos()  // how far from the vertex the ray passes
  for surface in lens.surfaces {
    incidence = (miss / surface.radius + angle.sin()).asin()
    refraction = (incidence.sin() * index / surface.glass.index(color)).asin()
    angle += refraction - incidence
    miss = surface.radius * (refraction.sin() - angle.sin()) + surface.thickness * angle.sin()
    index = surface.glass.index(color)
  }

  miss / angle.cos()
}

data Piece { radius: u8, is_convex: Bool, thickness: u8, is_glass: Bool }
type Small = Int where -9 <= it <= 9

fn lens_from(pieces: [Piece]) -> Lens {
  lens_of(
    pieces.map(
      piece => surface(
        (12.0 + F64(piece.radius)) * if piece.is_convex { 1.0 } else { -1.0 },
        F64(piece.thickness) / 32.0,
        if piece.is_glass { crown } else { air },
      )
    )
  )
}

test "agrees with a trace by angles" (pieces: [Piece; 4], color: Color, y: Small, angle: Small) {
  lens = lens_from(pieces)
  expected = height_by_angles(lens, color, F64(y), F64(angle))
  match Bench(lens, color).trace(ray_at(F64(y), F64(angle))) {
    :arrived(landing) => expect landing.point.y.is_near(expected, 1e-8) and landing.point.x == 0.0
    :reflected(_) => expect expected.is_nan()
    :blocked(_) => {}
  }
}

test "a skew ray keeps its moment about the axis" (pieces: [Piece; 4], x: Small, angle: Small) {
  lens = lens_from(pieces)
  ray = Ray { ..ray_at(1.0, F64(angle)), position: vec3(F64(x), 1.0, 0.0) }
  if Bench(lens, :green).trace(ray) is :arrived(landing) {
    index = lens.surfaces[3].glass.green
    moment =
      index * landing.point.cross(landing.slope) / (1.0 + landing.slope.length_squared()).sqrt()
    expect moment.is_near(F64(x) * ray.direction.y, 1e-9)
  }
}

test "a tilted face bends a ray as a prism does" {
  bench = Bench(lens_of([surface(flat, 2.0, crown), surface(flat, 5.0)]), :green).tilted(1, 0.2)
  :arrived(landing) = bench.trace(ray_at(0.0)) else panic("the ray arrives")
  expect landing.slope.y.is_near((0.2 - (1.5 * 0.2.sin()).asin()).tan(), 1e-12)
}
