// Checks what a run prints against the model, given just the two prescriptions' texts.
import ./model { Beam, Model, blur }

// A printed number has to be the expected one, correctly rounded to the places that it shows.
fn is_shown_as(expected: Str, printed: Str) -> Bool {
  if expected is "NaN" | "Infinity" | "-Infinity" { return printed == "-" }
  if expected == printed { return true }
  (some(exact), some(shown)) = (expected.to_float(), printed.to_float()) else return false
  places = printed.cut('.').1 else return false
  (shown - exact).abs() <= 0.5001 * 10.0.powi(-places.size) + 1e-8 * exact.abs()
}

pub fn expect_lines(printed: Str, expected: [Text]) {
  lines = printed.lines().filter(line => not line.is_blank())
  for at, line in expected {
    wanted = line.words().list()
    words = lines[at].words().list()
    is_match = words.size == wanted.size and every i, word in words { is_shown_as(wanted[i], word) }
    if not is_match { expect lines[at] == line }
  }

  expect lines.size == expected.size
}

pub fn expect_report(report: Str, given: Model, saved: Model, grid_line: Text? = none) {
  var lines = List<Text>()
  for at, face in saved.faces {
    was = given.faces[at].glass
    if face.glass != was {
      lines.push("The glass after surface {at + 1} is now {face.glass}, and was {was}.")
    }
  }

  if grid_line is some(line) { lines.push(line) }
  (before, after) = (given.beams(), saved.beams())
  lines.push("before after")
  lines.push("Focal length, mm {given.focal_length()} {saved.focal_length()}")
  lines.push("Blur (RMS spot radius), µm {blur(before) * 1e3} {blur(after) * 1e3}")
  lines += requirement_lines(given, saved)
  lines += ray_lines("Before", given, before) + ray_lines("After", saved, after)
  lines += distortion_lines(saved) + sensitivity_lines(saved, after, ranked_surfaces(report))

  // The first line counts the search's steps, which the model knows nothing about.
  (_, some(figures)) = report.cut('\n') else panic("the report has several lines")
  expect_lines(figures, lines)
}

fn requirement_lines(given: Model, saved: Model) -> List<Text> {
  if given.limits.is_empty() { return [] }

  var lines: List<Text> = ["Requirement limit before after met"]
  after = saved.verdicts()
  for at, before in given.verdicts() {
    met = if after[at].is_met { "yes" } else { "no" }
    lines.push("{before.keyword} {before.limit} {before.figure} {after[at].figure} {met}")
  }

  lines
}

fn ray_lines(title: Str, lens: Model, beams: [Beam]) -> List<Text> {
  var lines: List<Text> = ["{title} launched arrived blocked reflected blur, µm"]
  for at, degrees in lens.fields {
    lines.push("{degrees}° {counts_and_blur(beams[at..at + 1])}")
  }

  lines.push("all {counts_and_blur(beams)}")

  ends = beams.flat_map(beam => beam.shots.map(shot => shot.end))
  for at in 0..lens.faces.size {
    for (verb, loss) in [("blocks", model.End.blocked(at)), ("totally reflects", :reflected(at))] {
      count = ends.count(end => end == loss)
      if count > 0 {
        lines.push("Surface {at + 1} {verb} {count.with_noun("ray", "rays")}.")
      }
    }
  }

  for degrees in lens.dark_fields() {
    lines.push("At {degrees}°, no ray arrives, so the blur leaves that field out.")
  }

  if lens.clear_width() is some(width) and width < lens.pupil {
    lines.push("On the axis, only {width} mm of the pupil gets through, so the blur may read low.")
  }

  lines
}

fn counts_and_blur(beams: [Beam]) -> Text {
  ends = beams.flat_map(beam => beam.shots.map(shot => shot.end))
  arrived = ends.count(end => end is :arrived(_))
  blocked = ends.count(end => end is :blocked(_))
  reflected = ends.count(end => end is :reflected(_))
  "{381 * beams.size} {arrived} {blocked} {reflected} {blur(beams) * 1e3}"
}

fn distortion_lines(lens: Model) -> List<Text> {
  widest = lens.fields.max() else panic("a lens has a field")
  if widest == 0.0 {
    return ["There's no distortion to measure, with no field off the axis."]
  }

  var lines: List<Text> = ["Distortion ideal height, mm real height, mm %"]
  for fifths in 1..=5 {
    degrees = F64(fifths) * widest / 5.0
    ideal = lens.ideal_height(degrees)
    real = lens.real_height(degrees) else F64.nan()
    lines.push("{degrees.round_to(6)}° {ideal} {real} {(real - ideal) / ideal * 100.0}")
  }

  lines
}

fn ranked_surfaces(report: Str) -> List<Int> {
  report.lines()
    .filter_map(line => (try (try line.strip_prefix("surface ")).words().first()).to_int())
}

// Surfaces that tie may come in any order, so this checks the order that was printed.
fn sensitivity_lines(lens: Model, beams: [Beam], ranking: [Int]) -> List<Text> {
  expect ranking.sorted() == List.filled_by(lens.faces.size, at => at + 1)

  var lines: List<Text> = ["Most sensitive curve thickness tilt index together"]
  var previous = F64.infinity()
  for surface in ranking {
    growths = model.Error.all.map(error => lens.growth(beams, surface - 1, error) * 1e3)
    together = growths.sum(growth => growth * growth).sqrt()
    expect together <= previous + 1e-6
    previous = together
    cells = (growths + [together]).map(each => "{each}".replace("Infinity", "loses rays"))
    lines.push("surface {surface} {cells.join(" ")}")
  }

  lines.push("Each is the blur that's added, in µm, after refocusing. The errors are:")
  lines.push("curve ±0.002 mm deep at the rim, thickness ±0.05 mm, tilt ±0.05°, index ±0.0005.")
  lines
}
