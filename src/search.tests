import ./drawn { Row, Small, rough_text, star }
import ./glass { air }
import ./grid { Spacing }
import ./lens { Lens }
import ./paraxial
import ./picture { photograph }
import ./samples { crown, design_of, f2, fluorite, sk16 }

pub const glasses: List<Glass> = [crown, f2, fluorite, sk16]
pub const plenty = Effort { steps: 100, rounds: 10 }
const patient = Effort { steps: 500, rounds: 0 }

// Runs the whole search on a prescription, with these glasses to swap in.
pub fn searched(
  text: Str,
  catalog: [Glass] = [],
  effort: Effort = patient,
  spacing: Spacing? = none,
) -> Design {
  var design = design_of(text)
  grid = spacing.map(known => Grid { spacing: known })
  _ = improve(edit design, catalog, effort, grid)
  design
}

pub fn glass_names(design: Design) -> List<Text> {
  design.lens.surfaces.map(each => each.glass.name)
}

test "a search slides along the edge of the clear beam, whatever it is that sets it" {
  set_time_limit(120s)
  text = each(
    // The outer light is totally reflected.
    "pupil 18\nfields 0\nsurface flat* 9* crown 10\nsurface -13* 22* air 10",
    // A pinhole blocks a thin ring, and passes the light on both sides of it.
    "pupil 5\nfields 0\nsurface flat* 3* crown 4\nsurface -6* 9.5* air 4\nsurface flat 1* air 0.24379",
  )
  expect searched(text, [], plenty).blur < 0.5 * design_of(text).blur
}

// Scans from the axis to the widest rim, with each depth from the circle's equation.
fn thinnest_after(lens: Lens, at: Int) -> F64 {
  var thinnest = F64.infinity()
  for step in 0..=12 {
    var thickness = lens.surfaces[at].thickness
    for side, face in lens.surfaces[at..].first_items(2) {
      if not face.radius.is_finite() { continue }
      height = min(F64(step) / 2.0, face.aperture)
      depth = height * height
        / (face.radius + (face.radius.powi(2) - height * height).sqrt().copysign(face.radius))
      thickness += if side == 0 { -depth } else { depth }
    }

    thinnest = min(thinnest, thickness)
  }

  thinnest
}

test "whatever the rough design, the rules hold in the result" (rows: [Row; 4]) {
  set_time_limit(120s)
  text = rough_text(:harsh, rows, field: 12)
  start = design_of(text) catch _ { return }
  design = searched(text, [crown, f2], Effort { steps: 3, rounds: 1 })

  for at, surface in design.lens.surfaces {
    entered = start.lens.surfaces[at]
    expect rows[at].marks[0] or surface.radius == entered.radius
    expect rows[at].marks[1] or surface.thickness == entered.thickness
    expect (rows[at].marks[2] and at % 2 == 0) or surface.glass == entered.glass
    expect thinnest_after(design.lens, at) >= (if surface.glass == air { 0.0 } else { 2.0 }) - 1e-9
  }

  for ray, fate in photograph(design.lens).fates {
    expect fate is :arrived(_) or start.picture.fates[ray] is not :arrived(_)
  }

  expect (paraxial.power(design.lens) * 30.0 - 1.0).abs() <= max(start.focal_error, 1e-4)
}

// The curves are locked, so it's mostly up to the glasses to change the focal length.
fn spaced_doublet(choices: [Small; 2], marks: [Bool; 3]) -> Text {
  stars = marks.map(star)
  """
    pupil 10
    fields 0
    max-glass 6
    surface 60   4{stars[0]} {glasses[choices[0]].name}* 6
    surface -35  1{stars[1]} air 6 max=2
    surface -36  2{stars[2]} {glasses[choices[1]].name}* 6
    surface -150 90* air 6

    """
}

test "a focal length that swaps reach with the thicknesses locked is reached with them marked" (
  entered: [Small; 2],
  answer: [Small; 2],
  marks: [Bool; 3],
  is_on_grid: Bool,
) {
  set_time_limit(120s)
  wanted = design_of(spaced_doublet(answer, marks)).prescription.focal_length
  effort = Effort { steps: 10, rounds: 3 }
  spacing = if is_on_grid { some(Spacing(1)) } else { none }
  locked =
    searched("{spaced_doublet(entered, [false; 3])}focal-length {wanted}", glasses, effort, spacing)
  marked =
    searched("{spaced_doublet(entered, marks)}focal-length {wanted}", glasses, effort, spacing)
  expect marked.has_focal_length() or not locked.has_focal_length()
}
