// What becomes of all the rays that are launched through a lens, and how blurred they land.
import vectors { Vec2, Vec3, vec2 }
import ./beams { Launch, rays_per_field }
import ./glass { Color }
import ./lens { Lens }
import ./rays { Bench, Fate }

// There's one fate for each ray, in the order of `beams.launch`.
pub data Picture { fates: List<Fate> }

pub fn photograph(lens: Lens) -> Picture {
  claim result.fates.size == lens.fields.size * rays_per_field

  benches = Color.all.map(color => Bench(lens, color))
  Picture { fates: beams.launch(lens).map(launch => benches[Int(launch.color)].trace(launch.ray)) }
}

// Light arrives in every field that the lens has.
pub spec fn is_lit(lens: Lens) -> Bool {
  every field in 0..lens.fields.size { photograph(lens).has_light(field) }
}

spec fn Picture.has_light(self, field: Int) -> Bool {
  any ray, fate in @fates { ray / rays_per_field == field and fate is :arrived(_) }
}

// Traces just the rays that arrived, through a changed lens with one bench for each color. It
// ignores the apertures, so that the two blurs are over the same rays, and returns none if a ray is
// lost anyway. `visit` is told where each ray meets each surface.
pub fn Picture.retrace(
  self,
  launches: [Launch],
  benches: [Bench],
  visit: fn(Launch, Int, Vec3<F64>),
) -> Picture? {
  var fates = List<Fate>()
  fates.reserve(@fates.size)
  for ray, launch in launches {
    if @fates[ray] is not :arrived(_) {
      fates.push(@fates[ray])
      continue
    }

    fate = benches[Int(launch.color)].trace_with(launch.ray, (at, point) => {
      visit(launch, at, point)
      true
    })

    if fate is not :arrived(_) { return none }
    fates.push(fate)
  }

  Picture { fates }
}

// Returns the part of the picture that comes from one field.
pub fn Picture.spot(self, field: Int) -> Picture {
  Picture { fates: @fates[field * rays_per_field..(field + 1) * rays_per_field] }
}

// Says whether none of a field's rays arrives.
pub fn Picture.is_dark(self, field: Int) -> Bool {
  claim result == not @has_light(field)

  @spot(field).fates.all(fate => fate is not :arrived(_))
}

pub data Tally { arrived: Int, blocked: Int, reflected: Int }

pub fn Picture.tally(self) -> Tally {
  claim result.arrived + result.blocked + result.reflected == @fates.size
  claim result.arrived == @fates.count(fate => fate is :arrived(_))
  claim result.blocked == @fates.count(fate => fate is :blocked(_))
  claim result.reflected == @fates.count(fate => fate is :reflected(_))

  var tally = Tally { arrived: 0, blocked: 0, reflected: 0 }
  for fate in @fates {
    match fate {
      :arrived(_) => tally.arrived += 1
      :blocked(_) => tally.blocked += 1
      :reflected(_) => tally.reflected += 1
    }
  }

  tally
}

// Returns how far each ray that arrived is from the center of its field's spot. All colors share
// that center, so color fringes count as blur.
pub fn Picture.errors(self) -> List<Vec2<F64>> {
  var errors = List<Vec2<F64>>()
  for spot in @fates.chunks(rays_per_field) {
    first = errors.size
    var sum = vec2(0.0, 0.0)
    for fate in spot {
      if fate is :arrived(landing) {
        errors.push(landing.point)
        sum += landing.point
      }
    }

    center = sum.scale(1.0 / F64(errors.size - first))
    for edit error in errors[first..] { error -= center }
  }

  errors
}

// Returns the root mean square of the errors, or none if no ray arrived.
pub fn Picture.blur(self) -> F64? {
  errors = @errors()
  if errors.is_empty() { return none }
  (errors.sum(error => error.length_squared()) / F64(errors.size)).sqrt()
}
