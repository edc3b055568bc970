// Traces real rays, by Snell's law with no approximation.
import vectors { Vec2, Vec3, vec2, vec3 }
import ./glass { Color }
import ./lens { Lens }

// The position is relative to the next surface's vertex, and the direction has a length of 1.
pub data Ray { position: Vec3<F64>, direction: Vec3<F64> }

// Where a ray meets the image plane, and how far that moves for each millimeter of refocusing.
pub data Landing { point: Vec2<F64>, slope: Vec2<F64> }

// A ray that's lost has the position of the surface where that happened.
pub type Fate = arrived(Landing) | blocked(Int) | reflected(Int)

// A surface as one color sees it.
data Face {
  curvature: F64,
  axis: Vec3<F64>,  // the normal at the vertex
  aperture: F64,
  thickness: F64,
  index_ratio: F64,  // the index in front, over the index behind
}

// A lens that's set up for tracing one color.
pub type Bench { faces: List<Face> }

pub fn Bench.new(lens: Lens, color: Color) -> Bench {
  var faces = List<Face>(), index_in_front = 1.0
  for surface in lens.surfaces {
    index = surface.glass.index(color)
    faces.push(Face {
      curvature: surface.curvature(),
      axis: vec3(0.0, 0.0, 1.0),
      aperture: surface.aperture,
      thickness: surface.thickness,
      index_ratio: index_in_front / index,
    })

    index_in_front = index
  }

  Bench { faces }
}

// Tips a surface about its vertex, in the plane of the fields. For a sphere, that's also what being
// off center amounts to.
pub fn Bench.tilted(take self, at: Int, radians: F64) -> Bench {
  @faces[at].axis = vec3(0.0, radians.sin(), radians.cos())
  self
}

pub fn Bench.trace(self, ray: Ray) -> Fate {
  @trace_with(ray, (at, point) => point.xy().length_squared() <= @faces[at].aperture.powi(2))
}

// Traces a ray with `lets_through` in place of the apertures. That's given each surface's position,
// and the point where the ray meets it.
pub fn Bench.trace_with(self, ray: Ray, lets_through: fn(Int, Vec3<F64>) -> Bool) -> Fate {
  @walk(ray, (at, point, _) => lets_through(at, point))
}

// Traces a ray that nothing blocks. At each surface, `visit` is also told the sine of the angle at
// which the ray has to leave it. Over 1, it's totally reflected.
pub fn Bench.survey(self, ray: Ray, visit: fn(Int, Vec3<F64>, F64)) -> Fate {
  @walk(ray, (at, point, direction) => {
    face = @faces[at]
    visit(at, point, face.index_ratio * face.normal(point).cross(direction).length())
    true
  })
}

// `lets_through` is also given the direction in which the ray comes to the surface.
fn Bench.walk(self, ray: Ray, lets_through: fn(Int, Vec3<F64>, Vec3<F64>) -> Bool) -> Fate {
  var position = ray.position, direction = ray.direction
  for at, face in @faces {
    point = face.intersect(position, direction) else return :blocked(at)
    if not lets_through(at, point, direction) { return :blocked(at) }
    direction = face.refract(point, direction) else return :reflected(at)

    // A ray that's bent back toward the scene ends in the barrel.
    if not (direction.z > 0.0) { return :blocked(at) }
    position = vec3(point.x, point.y, point.z - face.thickness)
  }

  slope = direction.xy().scale(1.0 / direction.z)
  :arrived(Landing { point: position.xy() - slope.scale(position.z), slope })
}

fn Face.normal(self, point: Vec3<F64>) -> Vec3<F64> { @axis - point.scale(@curvature) }

// Returns none if the ray misses the half of the sphere that has the vertex in it.
fn Face.intersect(self, position: Vec3<F64>, direction: Vec3<F64>) -> Vec3<F64>? {
  // Starting from the vertex's plane keeps the terms small, and this form of the root also holds
  // for a flat.
  start = position - direction.scale(position.z / direction.z)
  offset = @curvature * start.length_squared() - 2.0 * @axis.dot(start)
  approach = @normal(start).dot(direction)
  cosine_squared = approach * approach - @curvature * offset
  if not (cosine_squared > 0.0) { return none }

  point = start + direction.scale(offset / (approach + cosine_squared.sqrt()))
  if @normal(point).z > 0.0 { point } else { none }
}

// Returns none if the ray is totally reflected.
fn Face.refract(self, point: Vec3<F64>, direction: Vec3<F64>) -> Vec3<F64>? {
  normal = @normal(point)
  cosine_in = normal.dot(direction)
  cosine_out_squared = 1.0 - @index_ratio * @index_ratio * (1.0 - cosine_in * cosine_in)
  if cosine_out_squared < 0.0 { return none }

  bend = cosine_out_squared.sqrt() - @index_ratio * cosine_in
  direction.scale(@index_ratio) + normal.scale(bend)
}
