// The report that's printed at the end of a run.
import unicode { Align }
import ./beams
import ./clear_beam { clear_width }
import ./design { Design, Refusal }
import ./distortion
import ./grid { Grid }
import ./lens { Lens }
import ./paraxial
import ./picture { Picture, photograph }
import ./search { Progress }
import ./sensitivity { Error }

pub fn describe(before: Design, after: Design, progress: Progress, grid: Grid?) -> Text {
  [
    work_done(progress, before.lens, after.lens) + grid_line(after, grid),
    summary(before, after) + requirements_table(before, after),
    rays_and_blur("Before", before),
    rays_and_blur("After", after),
    distortion_table(after.lens),
    sensitivity_table(after),
  ].join("\n")
}

// Formats a length in millimeters as micrometers.
pub fn micrometers(length: F64?) -> Text { fixed(length.map(known => known * 1000.0), 2) }

// Adding 0 keeps a tiny negative number from showing as -0.00.
fn fixed(number: F64?, places: Int) -> Text {
  if number is some(known) and known.is_finite() {
    (known.round_to(places) + 0.0).to_fixed(places)
  } else {
    "-"
  }
}

// Lays out a table whose first column is words, and whose others are numbers.
fn tabulate(rows: [List<Text>]) -> Text {
  unicode.format_table(rows, List.filled_by(rows[0].size, at => if at == 0 {
    Align.left
  } else {
    Align.right
  }))
}

fn work_done(progress: Progress, before: Lens, after: Lens) -> Text {
  var text = "Took {progress.steps.with_noun("step", "steps")}, then tried "
    + "{progress.trials.with_noun("glass swap", "glass swaps")} and kept {progress.swaps}.\n"
  for at, surface in after.surfaces {
    entered = before.surfaces[at].glass
    if surface.glass != entered {
      text.add(
        "The glass after surface {at + 1} is now {surface.glass.name}, and was {entered.name}.\n"
      )
    }
  }

  text
}

// This is empty if there's no grid.
fn grid_line(design: Design, grid: Grid?) -> Text {
  given = grid else return ""
  var others = List<Text>()
  for at, surface in design.lens.surfaces {
    marks = design.prescription.marks[at]
    if marks.radius and not given.has(surface.radius) { others.push("radius {at + 1}") }
    if marks.thickness and not given.has(surface.thickness) { others.push("thickness {at + 1}") }
  }

  spacing = given.spacing.text().without_trailing_zeros()
  if others.is_empty() {
    "Every marked radius and thickness is a multiple of {spacing} mm.\n"
  } else {
    "Not a multiple of {spacing} mm: {others.join(", ")}.\n"
  }
}

fn summary(before: Design, after: Design) -> Text {
  tabulate([
    ["", "before", "after"],
    ["Focal length, mm", focal_length(before), focal_length(after)],
    ["Blur (RMS spot radius), µm", micrometers(before.blur), micrometers(after.blur)],
  ])
}

fn focal_length(design: Design) -> Text { fixed(1.0 / paraxial.power(design.lens), 3) }

// This starts with the blank line that sets it apart, and is empty if no requirement is given.
fn requirements_table(before: Design, after: Design) -> Text {
  if after.prescription.requirements.is_empty() { return "" }

  var rows: List<List<Text>> = [["Requirement", "limit", "before", "after", "met"]]
  for at, requirement in after.prescription.requirements {
    rows.push([
      requirement.kind.keyword,
      fixed(requirement.limit, 3),
      fixed(requirement.kind.figure(before.lens, before.picture), 3),
      fixed(requirement.kind.figure(after.lens, after.picture), 3),
      if after.is_met[at] { "yes" } else { "no" },
    ])
  }

  "\n{tabulate(rows)}"
}

fn rays_and_blur(title: Str, design: Design) -> Text {
  var rows: List<List<Text>> = [[title, "launched", "arrived", "blocked", "reflected", "blur, µm"]]
  for field, degrees in design.lens.fields {
    rows.push(tally_row("{degrees}°", design.picture.spot(field)))
  }

  rows.push(tally_row("all", design.picture))
  tabulate(rows) + losses(design) + missed_aims(design) + left_out(design) + clipping(design.lens)
}

fn tally_row(title: Str, picture: Picture) -> List<Text> {
  tally = picture.tally()
  [
    title,
    "{picture.fates.size}",
    "{tally.arrived}",
    "{tally.blocked}",
    "{tally.reflected}",
    micrometers(picture.blur()),
  ]
}

// Says where rays were lost, with a line for each such surface.
fn losses(design: Design) -> Text {
  var text = ""
  for at in 0..design.lens.surfaces.size {
    blocked = design.picture.fates.count(fate => fate == :blocked(at))
    reflected = design.picture.fates.count(fate => fate == :reflected(at))
    if blocked > 0 {
      text.add("Surface {at + 1} blocks {blocked.with_noun("ray", "rays")}.\n")
    }

    if reflected > 0 {
      text.add("Surface {at + 1} totally reflects {reflected.with_noun("ray", "rays")}.\n")
    }
  }

  text
}

// Without a chief ray, a field's figures are for a beam that isn't centered on the stop.
fn missed_aims(design: Design) -> Text {
  var text = ""
  for field, degrees in design.lens.fields {
    if not design.is_centered[field] {
      text.add(
        "At {degrees}°, no ray was found through the center of the stop, so the beam is off center.\n"
      )
    }
  }

  text
}

fn left_out(design: Design) -> Text {
  design.dark_fields()
    .map(degrees => "At {degrees}°, no ray arrives, so the blur leaves that field out.\n")
    .join("")
}

// This is empty unless some of the pupil is lost on the axis.
fn clipping(lens: Lens) -> Text {
  width = clear_width(lens) else return ""
  if width == lens.pupil { return "" }
  "On the axis, only {fixed(width, 3)} mm of the pupil gets through, so the blur may read low.\n"
}

fn distortion_table(lens: Lens) -> Text {
  samples = distortion.measure(lens)
  if samples.is_empty() {
    return "There's no distortion to measure, with no field off the axis.\n"
  }

  var rows: List<List<Text>> = [["Distortion", "ideal height, mm", "real height, mm", "%"]]
  for sample in samples {
    rows.push([
      "{sample.degrees.round_to(6)}°",
      fixed(sample.ideal_height, 4),
      fixed(sample.real_height, 4),
      fixed(sample.percent(), 3),
    ])
  }

  tabulate(rows)
}

fn sensitivity_table(design: Design) -> Text {
  var rows: List<List<Text>> = [["Most sensitive"]]
  for error in Error.all { rows[0].push(error.name) }
  rows[0].push("together")
  for each in sensitivity.rank(design) {
    var row: List<Text> = ["surface {each.surface + 1}"]
    for growth in each.growths + [each.total()] {
      row.push(if growth == F64.infinity() { "loses rays" } else { fixed(growth * 1000.0, 3) })
    }

    rows.push(row)
  }

  sizes = Error.all.map(error => "{error.name} ±{error.size}{error.unit}")
  tabulate(rows)
    + "Each is the blur that's added, in µm, after refocusing. The errors are:\n{sizes.join(", ")}.\n"
}

// Names all that a lens was meant to do and doesn't.
pub fn explain_missed(design: Design) -> Text {
  var misses = design.missed().map(each => "didn't meet {each.kind.keyword} {each.limit}")
  if not design.has_focal_length() {
    misses.insert(0, "didn't reach a focal length of {design.prescription.focal_length} mm")
  }

  "the lens {misses.join(", and ")}"
}

// Explains why a lens with these dark fields can only be measured.
pub fn explain_dark(fields: [F64]) -> Text {
  angles = fields.map(degrees => "{degrees}°").join(", ")
  "no ray arrives at {angles}. Run with --steps 0 to see where the rays are lost"
}

// Explains why a prescription can't be a starting point.
pub fn explain(refusal: Refusal, lens: Lens) -> Text {
  match refusal {
    :changes_locked_value => panic("a prescription's own lens has its locked values")
    :narrows_beam => panic("a prescription's own lens has its clear width")
    :flawed(:too_thick(at)) => {
      surface = lens.surfaces[at]
      maximum = surface.maximum else panic("only a thickness with a maximum is too thick")
      "surface {at + 1}: the {surface.glass.name} after it is {surface.thickness} mm thick,"
        + " which is over its maximum of {maximum} mm"
    }
    :flawed(:too_curved(at)) => "surface {at + 1}: the radius has to be larger than the aperture"
    :flawed(:too_thin(at)) => {
      surface = lens.surfaces[at]
      [center, front_rim, back_rim] = lens.thicknesses(at)
      rim = min(front_rim, back_rim)
      place = if center <= rim { "center" } else { "rim" }
      "surface {at + 1}: the {surface.glass.name} after it is {fixed(min(center, rim), 6).without_trailing_zeros()} mm thick"
        + " at the {place}, which is under its minimum of {surface.minimum} mm"
    }
    :not_a_relay =>
      "a focal length under 0 is only for a lens that relays an image, and this one doesn't"
    :no_picture => {
      picture = photograph(lens)
      tally = picture.tally()
      cause = if beams.centered_fields(lens).has(true) {
        ""
      } else {
        ", and none was found through the center of the stop"
      }

      "there's no picture to measure: of {picture.fates.size} rays, {tally.arrived} arrived, "
        + "{tally.blocked} were blocked and {tally.reflected} were totally reflected{cause}"
    }
  }
}
