// These tests run the real main on a simulated machine, and cover its files and exit codes. The
// command's other tests are in command/, and share the helpers here.
import server/scenarios { CommandResult, read_file, run_command, write_file }
import ./diagrams
import ./drawn { Offset, Small, TameRow, rough_text, star }
import ./figures
import ./model { Model }
import ./multiples
import ./samples { immersed_text, made_up_triplet, objective_text, overfilled_text, singlet_text }

pub const made_up_glasses = """
  name,nF,nd,nC
  crown,1.52,1.5,1.49
  fluorite,1.437,1.434,1.432
  flint,1.66,1.62,1.6

  """
pub const real_glasses: Str = embed "../examples/glasses.csv"
pub const command = "in.lens -c glasses.csv -o out"

// Runs the scene on a machine that has the two files that `command` names.
pub fn with_lens(text: Str, catalog: Str = made_up_glasses, scene: fn()) {
  scenarios.run(main, autostart: false, files: [("in.lens", text), ("glasses.csv", catalog)], scene)
}

pub fn saved_lens() -> Text {
  read_file("out/improved.lens") else panic("the lens is saved")
}

pub fn is_nothing_saved() -> Bool {
  read_file("out/improved.lens") is none and read_file("out/spots.svg") is none
}

// Reads a prescription into the plain model, with the machine's catalog.
pub fn modeled(text: Str) -> Model {
  model.read(text, read_file("glasses.csv") else panic("the scene has a catalog"))
}

pub fn refusal(message: Str) -> CommandResult {
  CommandResult { exit_code: 2, stderr: "sharpen: {message}\n" }
}

pub fn line_with(text: Str, start: Str) -> List<Str> {
  (text.lines().first_where(line => line.starts_with(start)) else "").words().list()
}

// Returns the figure that a row of the summary has for the result.
pub fn figure_after(report: Str, row: Str) -> F64 {
  model.number(line_with(report, row).last() else panic("the report has that row"))
}

// Runs the command, and checks all that comes out against the files that went in. Any --grid has to
// come last.
pub fn expect_true_results(options: Str) {
  given = read_file("in.lens") else panic("the scene has a lens")
  result = run_command("{command} {options}")
  saved = saved_lens()

  // Adjusted values are rounded to a nanometer.
  expect saved.words().all(word => (word.trim_suffix("*").cut('.').1 else "").size <= 6)
  (before, after) = (modeled(given), modeled(saved))
  verdicts = after.verdicts()
  expect verdicts.all(each => result.stderr.contains(each.keyword) == not each.is_met)
  is_short =
    verdicts.any(each => not each.is_met) or result.stderr.contains("didn't reach a focal length")
  expect result.exit_code == if is_short { 1 } else { 0 }
  spacing = options.cut_text("--grid ").1
  if spacing is some(known) { multiples.expect_only_multiples(given, saved, known) }
  figures.expect_report(
    result.stdout,
    before,
    after,
    spacing.map(known => multiples.line(saved, known)),
  )
  diagrams.expect_diagrams(
    read_file("out/spots.svg") else panic("the spots are saved"),
    before,
    after,
  )
}

test "a glass between two equal curves may be just as thin as its minimum" with scenarios {
  text = """
    pupil 10
    fields 0
    min-glass 2
    surface 30    2   flint 12.7
    surface 30    2   air   12.7
    surface 60*   6   crown 12.7
    surface -300* 97* air   12.7
    """
  with_lens(text, () => expect_true_results("--steps 3"))
}

test "the saved prescription is the lens that the report describes" with scenarios {
  with_lens(singlet_text, () => {
    first = run_command(command)
    expect first.exit_code == 0 and first.stderr == ""
    expect saved_lens().contains(" 4.00  crown  10\n")

    again = run_command("out/improved.lens -c glasses.csv -o again --steps 0")
    [.., before, after] = line_with(first.stdout, "Blur") else panic("the report has a blur")
    expect before != after and line_with(again.stdout, "Blur").last_items(2) == [after, after]
    expect read_file("again/improved.lens") == saved_lens()
  })
}

test "an input is never overwritten" with scenarios {
  with_lens(singlet_text, () => {
    write_file("out/improved.lens", singlet_text)
    expect run_command("out/improved.lens -c glasses.csv -o ./out")
      == refusal("./out/improved.lens is an input, so choose another folder for --out")
    expect saved_lens() == singlet_text
  })
}

test "neither result replaces either input" with scenarios {
  with_lens(singlet_text, () => {
    output = each("out/improved.lens", "out/spots.svg")
    is_catalog = each(true, false)
    text = if is_catalog { made_up_glasses } else { singlet_text }
    inputs = if is_catalog { "in.lens -c {output}" } else { "{output} -c glasses.csv" }
    write_file(output, text)
    expect run_command("{inputs} -o out")
      == refusal("{output} is an input, so choose another folder for --out")
    expect read_file(output) == text
  })
}

test "there's no report unless both results were saved" with scenarios {
  with_lens(singlet_text, () => {
    output = each("out/improved.lens", "out/spots.svg")
    write_file("{output}/in-the-way", "")
    result = run_command("{command} --steps 1")
    expect result.exit_code == 3 and result.stdout == "" and result.stderr.contains(output)
  })
}

test "a missed focal length and a folder that can't be made have their own codes" with scenarios {
  with_lens(singlet_text.replace("*", "") + "\nfocal-length 80", () => {
    missed = run_command(command)
    expect missed.exit_code == 1 and read_file("out/improved.lens") is not none
    expect missed.stderr == "sharpen: the lens didn't reach a focal length of 80 mm\n"
    expect run_command("in.lens -c glasses.csv -o in.lens").exit_code == 3
  })
}

// This has all three fates, and rays that are about to be totally reflected.
const lossy = """
  pupil 15.788
  fields 0 3
  surface flat 9  crown 10
  surface -12  5* air   10
  surface flat 1  air   7
  """

test "the results are true of the two prescriptions" with scenarios {
  set_time_limit(120s)
  options = each("--steps 0", "--steps 8 --rounds 1")
  with_lens(each(made_up_triplet, lossy, immersed_text), () => expect_true_results(options))
}

test "the results are true of a lens that's measured with a dark field" with scenarios {
  with_lens(lossy.replace("0 3", "0 3 60"), () => expect_true_results("--steps 0"))
}

// The first lens forms an image in the gap, and the second relays it, so it ends up erect.
const relay = """
  pupil 5
  fields 0 1
  surface 52*  3   crown* 8
  surface -52* 100 air    8
  surface 26*  4   crown  8
  surface -26* 48* air    8
  """

test "a lens that relays an image is sharpened, at a focal length under 0" with scenarios {
  set_time_limit(120s)
  (line, wanted) = each(("", "-60.419"), ("\nfocal-length -50", "-50.000"))
  with_lens(relay + line, () => {
    result = run_command(command)
    expect result.exit_code == 0 and line_with(result.stdout, "Focal").last() == wanted
    [.., before, after] = line_with(result.stdout, "Blur") else panic("the report has a blur")
    expect model.number(after) < model.number(before) / 2.0
    expect_true_results("--steps 8 --rounds 1")
  })
}

test "the results are true of any tame lens" (rows: [TameRow; 4], stop: Small, field: Small)
    with scenarios {
  set_time_limit(120s)
  text = rough_text(:tame, rows, 1 + 4 * field, stop)
  with_lens(text, () => expect_true_results("--steps 2 --rounds 1"))
}

// The narrower this window is, the fewer of the fields get through it, and some only just do.
fn window_text(fields: [Small; 3], window: Small) -> Text {
  """
    pupil 4
    fields {fields.map(field => "{2.9 * F64(field)}").join(" ")}
    surface flat* 4   crown 10
    surface -50*  40  air   10
    surface flat  50* air   {1 + window}
    """
}

test "a lens is sharpened just if the model finds light in each of its fields" (
  fields: [Small; 3],
  window: Small,
) with scenarios {
  set_time_limit(120s)
  text = window_text(fields, window)
  dark = model.read(text, made_up_glasses).dark_fields().map(degrees => "{degrees}°")
  with_lens(text, () => {
    result = run_command("{command} --steps 2")
    if dark.is_empty() {
      expect result.exit_code == 0 and saved_lens() != text
      expect modeled(saved_lens()).dark_fields() == []
    } else {
      expect result.exit_code == 2 and result.stdout == ""
      expect is_nothing_saved()
      if dark.size < fields.size { expect_true_results("--steps 0") }
      expect result.stderr.contains(
        if dark.size == fields.size {
          "there's no picture to measure"
        } else {
          " at {dark.join(", ")}. Run with --steps 0 "
        }
      )
    }
  })
}

test "a telescope objective is sharpened within its max-glass" with scenarios {
  text = objective_text.replace("0 1", "0 0.5 1") + "focal-length 400\nmin-glass 2\nmax-glass 12\n"
  with_lens(text, real_glasses, () => {
    result = run_command(command)
    expect result.exit_code == 0
    expect line_with(result.stdout, "Blur").last() is some(blur) and model.number(blur) < 11.3
    saved = saved_lens()
    expect modeled(saved).faces[..2].all(face => face.thickness <= 12.0)
    expect saved.ends_with("\nmax-glass 12\n")
  })
}

// Where a limit is set, as a multiple of the entered lens's figure for a maximum.
table Demand | times: F64? {
  absent     | none
  loose      | 1.5
  close      | 1.001
  missed     | 0.9
  hopeless   | 0.01
}

fn with_demands(text: Str, demands: [Demand; 3]) -> Text {
  var demanding = "{text}"
  measured = model.read("{text}max-length 0\nmax-distortion 0\nmin-light 0", made_up_glasses)
  for at, verdict in measured.verdicts() {
    times = demands[at].times else continue
    figure = if verdict.figure.is_nan() { 1.0 } else { verdict.figure + 1e-4 }
    limit = if verdict.keyword == "min-light" { min(figure / times, 100.0) } else { figure * times }
    demanding.add("{verdict.keyword} {limit.to_fixed(6)}\n")
  }

  demanding
}

// Checks the lens that was saved against the one in this text.
fn expect_no_worse(text: Str, has_focal_length: Bool) {
  (before, after) = (modeled(text), modeled(saved_lens()))
  [was_met, is_met] = [before, after].map(lens => lens.verdicts().map(each => each.is_met))
    else panic("there are two lenses")
  expect every at, was_so in was_met { is_met[at] or not was_so }
  if has_focal_length {
    expect (before.focal_length() / after.focal_length()).is_near(1.0, 1.001e-4)
    expect is_met != was_met or model.blur(after.beams()) <= model.blur(before.beams()) + 1e-12
  }
}

test "any tame lens keeps what it met, and is only blurrier if it meets more" (
  rows: [TameRow; 4],
  field: Small,
  demands: [Demand; 3],
) with scenarios {
  set_time_limit(120s)
  var text = rough_text(:tame, rows, 1 + 4 * field, stop: 1)
  own = model.read(text, made_up_glasses).focal_length()
  has_focal_length = 0.0 < own < 1e4
  if has_focal_length { text = text.replace("focal-length 60\n", "") }
  text = with_demands(text, demands)
  with_lens(text, () => {
    expect_true_results("--steps 2 --rounds 0")
    expect_no_worse(text, has_focal_length)
  })
}

table Coarseness | spacing: Str {
  finest         | "0.000001"
  fine           | "0.01"
  odd            | "0.3"
  coarse         | "2"
}

// Makes a tame singlet whose values are on some grids and not others, and which may be in focus.
fn uneven_singlet(rows: [TameRow; 2], focus_error: Offset) -> Text {
  [front, back] = rows.map(row => row.marks.map(star)) else panic("there are two rows")
  thickness = ["3", "3.005", "4.2", "5.5"][rows[0].gap]
  limit = ["", "max={thickness}", "min=2.5 max=5.6", ""][rows[0].aperture]
  text = """
    pupil 7
    fields 3
    surface {60 + 7 * rows[0].bend}.3{front[0]} {thickness}{front[1]} crown 3.5 {limit}
    surface {-90 + 9 * rows[1].bend}.0{rows[1].gap}{back[0]} FOCUS{back[1]} air {3 + rows[1].aperture}

    """
  focus = model.read(text.replace("FOCUS", "0"), made_up_glasses).focus_distance()
  text.replace("FOCUS", (focus + 0.3 * F64(focus_error)).to_fixed(3))
}

test "on any grid, only multiples are written, and the other rules still hold" (
  rows: [TameRow; 2],
  focus_error: Offset,
  coarseness: Coarseness,
  demands: [Demand; 3],
) with scenarios {
  set_time_limit(120s)
  text = with_demands(uneven_singlet(rows, focus_error), demands)
  with_lens(text, () => {
    expect_true_results("--steps 4 --grid {coarseness.spacing}")
    expect_no_worse(text, has_focal_length: true)
  })
}

test "a stop isn't moved into the light between two rings of rays" with scenarios {
  set_time_limit(120s)
  with_lens(overfilled_text, real_glasses, () => {
    result = run_command(command + each("", " --grid 0.01"))
    expect result.exit_code == 0 and figure_after(result.stdout, "Blur") < 3.6

    write_file("in.lens", saved_lens().replace("pupil 27", "pupil 25.4"))
    expect line_with(run_command("{command} --steps 0").stdout, "0°")[1..3] == ["381", "381"]
  })
}

// What a search may be tempted to give up light for.
table Aim      | line: Str         | options: Str {
  sharpness    | ""                | ""
  focal_length | "focal-length 56" | ""
  length       | "max-length 45"   | ""
  grid         | ""                | " --grid 0.5"
}

test "the beam that gets through on the axis is never narrowed" (
  pupil: Offset,
  rim: Offset,
  aim: Aim,
) with scenarios {
  set_time_limit(120s)
  text = """
    pupil {14.0 + 0.25 * F64(pupil)}
    fields 0
    {aim.line}
    surface 30*  4   crown 6.5
    surface -24* 1.5 flint 6.5
    surface -70* 15* air   6.5
    surface flat 38* air   {F64(44 + rim) / 10.0}
    """
  with_lens(text, () => {
    expect_true_results("--steps 6{aim.options}")
    [some(entered), some(kept)] = [text, saved_lens()].map(each => modeled(each).clear_width())
      else panic("there's a field on the axis")
    expect kept >= entered
  })
}

test "a window isn't swapped for 0.2% of the blur, though the focal length is missed"
    with scenarios {
  set_time_limit(120s)
  text = """
    pupil 10
    fields 0 2
    focal-length 120
    surface 60   4   N-BK7  8
    surface -300 90  air    8
    surface flat 0.5 N-BK7* 8 min=0.1
    surface flat 4*  air    8
    """
  with_lens(text, real_glasses, () => {
    result = run_command(command)
    expect result.exit_code == 1 and result.stdout.contains(" and kept 0.\n")
    expect figure_after(result.stdout, "Blur") == 24.92
  })
}

test "a window isn't swapped for what the curves gain while it's tried" with scenarios {
  set_time_limit(120s)
  text = """
    pupil 10
    fields 0 2
    focal-length 40
    surface 60*   2   N-BK7  8
    surface -300* 10  air    8
    surface flat  3   N-SF6* 8
    surface flat  30* air    8
    """
  with_lens(text, real_glasses, () => {
    result = run_command(command)
    expect result.exit_code == 1 and result.stdout.contains(" and kept 0.\n")
  })
}

test "two swaps reach the focal length, whether or not a thickness is marked" with scenarios {
  set_time_limit(120s)
  text = """
    pupil 60
    fields 0 0.5
    focal-length 419.94
    max-glass 15
    surface 360  {each("10", "10*")} N-BK7* 32
    surface -210 1    air    32
    surface -215 6    F2*    32
    surface -900 590* air    32
    """
  with_lens(text, real_glasses, () => {
    result = run_command(command)
    expect result.exit_code == 0 and figure_after(result.stdout, "Focal").is_near(419.94, 0.042)
  })
}

// Expects a run to miss the focal length, and to be in focus with less than this blur in µm.
fn expect_focused_miss(text: Str, most_blur: F64) {
  with_lens(text, real_glasses, () => {
    result = run_command(command)
    expect result.exit_code == 1 and figure_after(result.stdout, "Blur") < most_blur
    expect result.stderr.ends_with(" mm\n")  // No requirement is missed.
    expect modeled(saved_lens()).is_in_focus()
  })
}

test "a glass isn't thickened for the focal length until the focus is inside it" with scenarios {
  set_time_limit(120s)
  text = """
    pupil 10
    fields 0 2
    focal-length 150
    surface 60   4*  N-BK7 8
    surface -300 92* air   8
    """
  expect_focused_miss(text, 27.0)
}

test "the image isn't moved out of focus to hold the distortion, for a focal length that's missed"
    with scenarios {
  set_time_limit(120s)
  text = """
    pupil 10
    fields 0 14
    focal-length 45
    min-glass 0.5
    min-air 0.2
    max-distortion 0.1
    surface 22.01  3.26  N-SK16 9
    surface -435.8 6*    air    9   max=6.5
    surface -22.2  1.2   F2     5
    surface 20.3   4.75* air    5   stop max=5
    surface 79.7   2.95  N-SK16 7.5
    surface -18.4  42.2* air    7.5
    """
  expect_focused_miss(text, 17.0)
}

// Each leaves room to focus the entered lens, which is about 97 mm from its image.
table Housing | line: Str             | limit: Str {
  open        | ""                    | ""
  short       | "max-length 105"      | ""
  capped      | ""                    | "max=101"
  deep        | ""                    | "min=90"
  straight    | "max-distortion 0.05" | ""
}

test "any lens that could be focused is in focus, if it misses the focal length" (
  housing: Housing,
  wanted: Offset,
  marks: [Bool; 3],
) with scenarios {
  set_time_limit(120s)
  stars = marks.map(star)
  text = """
    pupil 10
    fields 3
    focal-length {125 + 20 * wanted}
    {housing.line}
    surface 60{stars[0]} 4{stars[1]} crown{stars[2]} 8
    surface -300 92* air 8 {housing.limit}
    """
  with_lens(text, () => {
    result = run_command("{command} --steps 20 --rounds 1")
    expect_no_worse(text, has_focal_length: false)
    expect result.exit_code == 0 or modeled(saved_lens()).is_in_focus()
  })
}

test "a fine grid costs next to no sharpness against a maximum and a length" with scenarios {
  set_time_limit(120s)
  text = """
    pupil 10
    fields 0 2
    focal-length 120
    max-glass 16
    max-length 99.5
    surface 58.6*   4.3*  N-BK7 8
    surface -288.8* 92.3* air   8
    """
  with_lens(text, real_glasses, () => {
    result = run_command("{command} --grid 0.01")
    expect result.exit_code == 0 and figure_after(result.stdout, "Blur") < 56.0
    expect result.stdout.contains("\nEvery marked radius and thickness is a multiple of 0.01 mm.\n")
  })
}
