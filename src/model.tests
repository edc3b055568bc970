// A slow, plain model of the optics, written from README.md and NOTES.md. It imports none of the
// program, and uses other formulas where it can, so keep it that way. It's for tame lenses only.
import math { tau }
import vectors { Vec2, Vec3, vec2, vec3 }

pub data Face {
  radius: F64,
  thickness: F64,
  glass: Text,
  indexes: List<F64>,  // in blue, green and red
  aperture: F64,
  tilt: F64 = 0.0,  // in radians
}

pub data Model {
  faces: List<Face>,
  stop: Int,
  pupil: F64,
  fields: List<F64>,
  limits: Map<Text, F64> = Map(),  // by each requirement's keyword
}

pub fn number(word: Str) -> F64 {
  if word == "flat" { F64.infinity() } else { word.to_float() else panic("expected a number") }
}

const keywords: List<Text> = ["max-length", "max-distortion", "min-light"]

// The catalog's columns have to be name, nF, nd and nC.
pub fn read(prescription: Str, catalog: Str) -> Model {
  var model = Model { faces: [], stop: 0, pupil: 0.0, fields: [] }
  for line in prescription.replace("*", "").lines() {
    words = line.cut('#').0.words().list()
    match words {
      ["pupil", diameter] => model.pupil = number(diameter)
      ["fields", ..] => model.fields = words[1..].map(word => number(word))
      [keyword, limit] if keywords.has(keyword) => model.limits[keyword] = number(limit)
      ["surface", radius, thickness, glass, aperture, ..] => {
        if words.has("stop") { model.stop = model.faces.size }
        row = catalog.lines().first_where(each => each.starts_with("{glass},")) else "air,1,1,1"
        model.faces.push(Face {
          radius: number(radius),
          thickness: number(thickness),
          glass,
          indexes: row.split(',').list()[1..].map(cell => number(cell)),
          aperture: number(aperture),
        })
      }
      else => {}
    }
  }

  model
}

// Positions are all measured from the first vertex.
pub data Ray { point: Vec3<F64>, direction: Vec3<F64> }
pub type End = arrived(Ray) | blocked(Int) | reflected(Int)

fn Ray.moved(self, distance: F64) -> Ray {
  Ray { ..self, point: @point + @direction.scale(distance) }
}

fn Ray.at_depth(self, z: F64) -> Ray { @moved((z - @point.z) / @direction.z) }

// Returns the ray where it meets the face, and the normal there. It's found by Newton's method,
// which never settles if the ray misses.
fn Face.meet(self, z: F64, ray: Ray) -> (Ray, Vec3<F64>)? {
  axis = vec3(0.0, @tilt.sin(), @tilt.cos())
  var hit = ray.at_depth(z)
  for _ in 0..40 {
    offset = hit.point - vec3(0.0, 0.0, z)
    normal = axis - offset.scale(1.0 / @radius)
    distance =
      (offset.length_squared() / (2.0 * @radius) - offset.dot(axis)) / ray.direction.dot(normal)
    hit = hit.moved(distance)
    if distance.abs() < 1e-12 { return (hit, normal) }
  }

  none
}

fn Model.trace(self, color: Int, take ray: Ray, has_apertures: Bool) -> End {
  var z = 0.0, index = 1.0
  for at, face in @faces {
    (hit, normal) = face.meet(z, ray) else return :blocked(at)
    if has_apertures and hit.point.xy().length() > face.aperture { return :blocked(at) }

    // Snell's law scales the part of the direction that's along the surface.
    along =
      (hit.direction - normal.scale(hit.direction.dot(normal))).scale(index / face.indexes[color])
    if along.length_squared() > 1.0 { return :reflected(at) }
    ray = Ray { ..hit, direction: along + normal.scale((1.0 - along.length_squared()).sqrt()) }
    if ray.direction.z <= 0.0 { return :blocked(at) }
    z += face.thickness
    index = face.indexes[color]
  }

  :arrived(ray.at_depth(z))
}

fn entering(x: F64, y: F64, degrees: F64) -> Ray {
  angle = degrees.to_radians()
  Ray { point: vec3(x, y, 0.0), direction: vec3(0.0, angle.sin(), angle.cos()) }
}

fn Model.green(self, height: F64, degrees: F64) -> Ray {
  :arrived(ray) = @trace(1, entering(0.0, height, degrees), false) else panic("the lens is tame")
  ray
}

// Returns the height at which the chief ray enters, by the secant method.
fn Model.chief_height(self, degrees: F64) -> F64 {
  front = Model { ..self, faces: @faces[..@stop] }
  var height = 0.0
  for stage in 1..=40 {
    angle = degrees * F64(min(stage, 30)) / 30.0
    miss = front.green(height, angle).point.y
    height -= miss * 1e-6 / (front.green(height + 1e-6, angle).point.y - miss)
  }

  height
}

// First-order figures come from real rays that are this close to the axis.
const tiny = 1e-5

pub fn Model.focal_length(self) -> F64 {
  last = @faces.last() else panic("a lens has a surface")
  -tiny / (last.indexes[1] * @green(tiny, 0.0).direction.y)
}

// Returns how far behind the image the focus is.
pub fn Model.focus_distance(self) -> F64 {
  ray = @green(tiny, 0.0)
  -ray.point.y / ray.direction.y
}

pub fn Model.ideal_height(self, degrees: F64) -> F64 {
  @green(@chief_height(tiny), tiny).point.y * degrees.to_radians().tan() / tiny.to_radians()
}

pub fn Model.real_height(self, degrees: F64) -> F64? {
  end = @trace(1, entering(0.0, @chief_height(degrees), degrees), true)
  if end is :arrived(ray) { ray.point.y } else { none }
}

pub data Shot { color: Int, start: Ray, end: End }
pub data Beam { shots: List<Shot> }

pub fn Model.beams(self) -> List<Beam> {
  @fields.map(degrees => {
    middle = @chief_height(degrees)
    var shots = List<Shot>()
    for color in 0..3 {
      for ring in 0..=6 {
        spokes = max(6 * ring, 1)
        reach = @pupil / 2.0 * F64(ring) / 6.0 * (1.0 - 1e-9)
        for spoke in 0..spokes {
          turn = tau * F64(spoke) / F64(spokes)
          start = entering(reach * turn.sin(), middle + reach * turn.cos(), degrees)
          shots.push(Shot { color, start, end: @trace(color, start, true) })
        }
      }
    }

    Beam { shots }
  })
}

pub fn Model.dark_fields(self) -> List<F64> {
  var dark = List<F64>()
  for at, beam in @beams() {
    if beam.dots().is_empty() { dark.push(@fields[at]) }
  }

  dark
}

// Says whether the light that enters this far across, along the axis, arrives in every color.
fn Model.passes(self, diameter: F64) -> Bool {
  ray = entering(diameter / 2.0 * (1.0 - 1e-9), 0.0, 0.0)
  [0, 1, 2].all(color => @trace(color, ray, true) is :arrived(_))
}

// Returns none if there's no field on the axis. This widens the beam by `stride` micrometers until
// some light is lost, and then by one at a time, so it can miss a ring that's thinner than that.
pub fn Model.clear_width(self, stride: Int = 100) -> F64? {
  if not @fields.has(0.0) { return none }

  var micrometers = 0
  for step in [stride, 1] {
    loop {
      wider = min(F64(micrometers + step) / 1000.0, @pupil)
      if not @passes(wider) { break }
      if wider == @pupil { return @pupil }
      micrometers += step
    }
  }

  F64(micrometers) / 1000.0
}

// A figure that can't be measured is NaN.
pub data Verdict { keyword: Text, limit: F64, figure: F64, is_met: Bool }

pub fn Model.verdicts(self) -> List<Verdict> {
  keywords.filter_map(keyword => {
    limit = try @limits.get(keyword)
    figure = match keyword {
      "max-length" => @faces.sum(face => face.thickness).round_to(9)
      "max-distortion" => @distortion()
      else => @light()
    }

    is_met = if keyword.starts_with("max") { figure <= limit } else { figure >= limit }
    Verdict { keyword, limit, figure, is_met }
  })
}

fn Model.distortion(self) -> F64 {
  var largest = 0.0
  widest = @fields.max() else panic("a lens has a field")
  if widest == 0.0 { return 0.0 }
  for fifths in 1..=5 {
    degrees = F64(fifths) * widest / 5.0
    real = @real_height(degrees) else return F64.nan()
    ideal = @ideal_height(degrees)
    largest = max(largest, ((real - ideal) / ideal * 100.0).abs())
  }

  largest
}

fn Model.light(self) -> F64 {
  fewest = @beams().map(beam => beam.dots().size).min() else panic("a lens has a field")
  F64(fewest) / 381.0 * 100.0
}

// Where a ray lands, from the middle of its spot.
pub data Dot { color: Int, offset: Vec2<F64> }

pub fn Beam.dots(self, refocus: F64 = 0.0) -> List<Dot> {
  var landings = List<Dot>(), sum = vec2(0.0, 0.0)
  for shot in @shots {
    :arrived(ray) = shot.end else continue
    offset = ray.at_depth(ray.point.z + refocus).point.xy()
    landings.push(Dot { color: shot.color, offset })
    sum += offset
  }

  landings.map(dot => Dot { ..dot, offset: dot.offset - sum.scale(1.0 / F64(landings.size)) })
}

// This is NaN if no ray arrives.
pub fn blur(beams: [Beam], refocus: F64 = 0.0) -> F64 {
  dots = beams.flat_map(beam => beam.dots(refocus))
  (dots.sum(dot => dot.offset.length_squared()) / F64(dots.size)).sqrt()
}

// The squared blur is a parabola in the image plane's position, so three planes give its lowest
// point.
fn best_blur(beams: [Beam]) -> F64 {
  near = blur(beams, -10.0).powi(2)
  middle = blur(beams).powi(2)
  far = blur(beams, 10.0).powi(2)
  bend = near - 2.0 * middle + far
  blur(beams, if bend > 1e-13 { 5.0 * (near - far) / bend } else { 0.0 })
}

// Moving the image couldn't take 5% off the blur.
pub fn Model.is_in_focus(self) -> Bool {
  beams = @beams()
  best_blur(beams) > 0.95 * blur(beams)
}

pub type Error = curve | thickness | tilt | index

// The sizes are the ones that the report states.
fn Face.with_error(take self, error: Error, sign: F64) -> Face {
  match error {
    :curve => {
      var depth = sign * 0.002
      if @radius.is_finite() {
        depth += @radius - (@radius * @radius - @aperture * @aperture).sqrt().copysign(@radius)
      }

      @radius = (@aperture * @aperture + depth * depth) / (2.0 * depth)
    }
    :thickness => @thickness += sign * 0.05
    :tilt => @tilt = sign * 0.05 * tau / 360.0
    :index => if @glass != "air" { @indexes = @indexes.map(index => index + sign * 0.0005) }
  }

  self
}

// Returns the blur that an error adds in its worse direction, or infinity if it loses a ray.
pub fn Model.growth(self, beams: [Beam], at: Int, error: Error) -> F64 {
  nominal = best_blur(beams)
  var worst = nominal
  for sign in [1.0, -1.0] {
    var built = copy self
    built.faces[at] = @faces[at].with_error(error, sign)
    var retraced = copy beams
    for edit beam in retraced {
      for edit shot in beam.shots {
        if shot.end is not :arrived(_) { continue }
        shot.end = built.trace(shot.color, shot.start, false)
        if shot.end is not :arrived(_) { return F64.infinity() }
      }
    }

    worst = max(worst, best_blur(retraced))
  }

  worst - nominal
}
