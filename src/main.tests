// These tests run the real main on a simulated machine, and cover its files and exit codes. The
// command's other tests are in command/, and share the helpers here.
import server/scenarios { CommandResult, read_file, run_command, write_file }
import ./diagrams
import ./figures
import ./model { Model }
import ./multiples
import ./samples { objective_text, overfilled_text, singlet_text }

pub const made_up_glasses = """
  name,nF,nd,nC
  crown,1.52,1.5,1.49
  fluorite,1.437,1.434,1.432
  flint,1.66,1.62,1.6

  """
pub const real_glasses: Str = embed "../examples/glasses.csv"
pub const command = "in.lens -c glasses.csv -o out"

// Runs the scene on a machine that has the two files that `command` names.
pub fn with_lens(text: Str, catalog: Str = made_up_glasses, scene: fn()) {
  scenarios.run(main, autostart: false, files: [("in.lens", text), ("glasses.csv", catalog)], scene)
}

pub fn saved_lens() -> Text {
  read_file("out/improved.lens") else panic("the lens is saved")
}

pub fn is_nothing_saved() -> Bool {
  read_file("out/improved.lens") is none and read_file("out/spots.svg") is none
}

// Reads a prescription into the plain model, with the machine's catalog.
pub fn modeled(text: Str) -> Model {
  model.read(text, read_file("glasses.csv") else panic("the scene has a catalog"))
}

pub fn refusal(message: Str) -> CommandResult {
  CommandResult { exit_code: 2, stderr: "sharpen: {message}\n" }
}

pub fn line_with(text: Str, start: Str) -> List<Str> {
  (text.lines().first_where(line => line.starts_with(start)) else "").words().list()
}

// Returns the figure that a row of the summary has for the result.
pub fn figure_after(report: Str, row: Str) -> F64 {
  model.number(line_with(report, row).last() else panic("the report has that row"))
}

// Runs the command, and checks all that comes out against the files that went in. Any --grid has to
// come last.
pub fn expect_true_results(options: Str) {
  given = read_file("in.lens") else panic("the scene has a lens")
  result = run_command("{command} {options}")
  saved = saved_lens()

  // Adjusted values are rounded to a nanometer.
  expect saved.words().all(word => (word.trim_suffix("*").cut('.').1 else "").size <= 6)
  (before, after) = (modeled(given), modeled(saved))
  verdicts = after.verdicts()
  expect verdicts.all(each => result.stderr.contains(each.keyword) == not each.is_met)
  is_short =
    verdicts.any(each => not each.is_met) or result.stderr.contains("didn't reach a focal length")
  expect result.exit_code == if is_short { 1 } else { 0 }
  spacing = options.cut_text("--grid ").1
  if spacing is some(known) { multiples.expect_only_multiples(given, saved, known) }
  figures.expect_report(
    result.stdout,
    before,
    after,
    spacing.map(known => multiples.line(saved, known)),
  )
  diagrams.expect_diagrams(
    read_file("out/spots.svg") else panic("the spots are saved"),
    before,
    after,
  )
}

test "the saved prescription is the lens that the report describes" with scenarios {
  with_lens(singlet_text, () => {
    first = run_command(command)
    expect first.exit_code == 0 and first.stderr == ""
    expect saved_lens().contains(" 4.00  crown  10\n")

    again = run_command("out/improved.lens -c glasses.csv -o again --steps 0")
    [.., before, after] = line_with(first.stdout, "Blur") else panic("the report has a blur")
    expect before != after and line_with(again.stdout, "Blur").last_items(2) == [after, after]
    expect read_file("again/improved.lens") == saved_lens()
  })
}

test "an input is never overwritten" with scenarios {
  with_lens(singlet_text, () => {
    write_file("out/improved.lens", singlet_text)
    expect run_command("out/improved.lens -c glasses.csv -o ./out")
      == refusal("./out/improved.lens is an input, so choose another folder for --out")
    expect saved_lens() == singlet_text
  })
}

test "neither result replaces either input" with scenarios {
  with_lens(singlet_text, () => {
    output = each("out/improved.lens", "out/spots.svg")
    is_catalog = each(true, false)
    text = if is_catalog { made_up_glasses } else { singlet_text }
    inputs = if is_catalog { "in.lens -c {output}" } else { "{output} -c glasses.csv" }
    write_file(output, text)
    expect run_command("{inputs} -o out")
      == refusal("{output} is an input, so choose another folder for --out")
    expect read_file(output) == text
  })
}

test "there's no report unless both results were saved" with scenarios {
  with_lens(singlet_text, () => {
    output = each("out/improved.lens", "out/spots.svg")
    write_file("{output}/in-the-way", "")
    result = run_command("{command} --steps 1")
    expect result.exit_code == 3 and result.stdout == "" and result.stderr.contains(output)
  })
}

test "a missed focal length and a folder that can't be made have their own codes" with scenarios {
  with_lens(singlet_text.replace("*", "") + "\nfocal-length 80", () => {
    missed = run_command(command)
    expect missed.exit_code == 1 and read_file("out/improved.lens") is not none
    expect missed.stderr == "sharpen: the lens didn't reach a focal length of 80 mm\n"
    expect run_command("in.lens -c glasses.csv -o in.lens").exit_code == 3
  })
}

// The first lens forms an image in the gap, and the second relays it, so it ends up erect.
const relay = """
  pupil 5
  fields 0 1
  surface 52*  3   crown* 8
  surface -52* 100 air    8
  surface 26*  4   crown  8
  surface -26* 48* air    8
  """

test "a lens that relays an image is sharpened, at a focal length under 0" with scenarios {
  set_time_limit(120s)
  (line, wanted) = each(("", "-60.419"), ("\nfocal-length -50", "-50.000"))
  with_lens(relay + line, () => {
    result = run_command(command)
    expect result.exit_code == 0 and line_with(result.stdout, "Focal").last() == wanted
    [.., before, after] = line_with(result.stdout, "Blur") else panic("the report has a blur")
    expect model.number(after) < model.number(before) / 2.0
    expect_true_results("--steps 8 --rounds 1")
  })
}

test "a telescope objective is sharpened within its max-glass" with scenarios {
  text = objective_text.replace("0 1", "0 0.5 1") + "focal-length 400\nmin-glass 2\nmax-glass 12\n"
  with_lens(text, real_glasses, () => {
    result = run_command(command)
    expect result.exit_code == 0
    expect line_with(result.stdout, "Blur").last() is some(blur) and model.number(blur) < 11.3
    saved = saved_lens()
    expect modeled(saved).faces[..2].all(face => face.thickness <= 12.0)
    expect saved.ends_with("\nmax-glass 12\n")
  })
}

test "a stop isn't moved into the light between two rings of rays" with scenarios {
  set_time_limit(120s)
  with_lens(overfilled_text, real_glasses, () => {
    result = run_command(command + each("", " --grid 0.01"))
    expect result.exit_code == 0 and figure_after(result.stdout, "Blur") < 3.6

    write_file("in.lens", saved_lens().replace("pupil 27", "pupil 25.4"))
    expect line_with(run_command("{command} --steps 0").stdout, "0°")[1..3] == ["381", "381"]
  })
}

test "a window isn't swapped for 0.2% of the blur, though the focal length is missed"
    with scenarios {
  set_time_limit(120s)
  text = """
    pupil 10
    fields 0 2
    focal-length 120
    surface 60   4   N-BK7  8
    surface -300 90  air    8
    surface flat 0.5 N-BK7* 8 min=0.1
    surface flat 4*  air    8
    """
  with_lens(text, real_glasses, () => {
    result = run_command(command)
    expect result.exit_code == 1 and result.stdout.contains(" and kept 0.\n")
    expect figure_after(result.stdout, "Blur") == 24.92
  })
}

test "a window isn't swapped for what the curves gain while it's tried" with scenarios {
  set_time_limit(120s)
  text = """
    pupil 10
    fields 0 2
    focal-length 40
    surface 60*   2   N-BK7  8
    surface -300* 10  air    8
    surface flat  3   N-SF6* 8
    surface flat  30* air    8
    """
  with_lens(text, real_glasses, () => {
    result = run_command(command)
    expect result.exit_code == 1 and result.stdout.contains(" and kept 0.\n")
  })
}

test "two swaps reach the focal length, whether or not a thickness is marked" with scenarios {
  set_time_limit(120s)
  text = """
    pupil 60
    fields 0 0.5
    focal-length 419.94
    max-glass 15
    surface 360  {each("10", "10*")} N-BK7* 32
    surface -210 1    air    32
    surface -215 6    F2*    32
    surface -900 590* air    32
    """
  with_lens(text, real_glasses, () => {
    result = run_command(command)
    expect result.exit_code == 0 and figure_after(result.stdout, "Focal").is_near(419.94, 0.042)
  })
}

// Expects a run to miss the focal length, and to be in focus with less than this blur in µm.
fn expect_focused_miss(text: Str, most_blur: F64) {
  with_lens(text, real_glasses, () => {
    result = run_command(command)
    expect result.exit_code == 1 and figure_after(result.stdout, "Blur") < most_blur
    expect result.stderr.ends_with(" mm\n")  // No requirement is missed.
    expect modeled(saved_lens()).is_in_focus()
  })
}

test "a glass isn't thickened for the focal length until the focus is inside it" with scenarios {
  set_time_limit(120s)
  text = """
    pupil 10
    fields 0 2
    focal-length 150
    surface 60   4*  N-BK7 8
    surface -300 92* air   8
    """
  expect_focused_miss(text, 27.0)
}

test "the image isn't moved out of focus to hold the distortion, for a focal length that's missed"
    with scenarios {
  set_time_limit(120s)
  text = """
    pupil 10
    fields 0 14
    focal-length 45
    min-glass 0.5
    min-air 0.2
    max-distortion 0.1
    surface 22.01  3.26  N-SK16 9
    surface -435.8 6*    air    9   max=6.5
    surface -22.2  1.2   F2     5
    surface 20.3   4.75* air    5   stop max=5
    surface 79.7   2.95  N-SK16 7.5
    surface -18.4  42.2* air    7.5
    """
  expect_focused_miss(text, 17.0)
}

test "a fine grid costs next to no sharpness against a maximum and a length" with scenarios {
  set_time_limit(120s)
  text = """
    pupil 10
    fields 0 2
    focal-length 120
    max-glass 16
    max-length 99.5
    surface 58.6*   4.3*  N-BK7 8
    surface -288.8* 92.3* air   8
    """
  with_lens(text, real_glasses, () => {
    result = run_command("{command} --grid 0.01")
    expect result.exit_code == 0 and figure_after(result.stdout, "Blur") < 56.0
    expect result.stdout.contains("\nEvery marked radius and thickness is a multiple of 0.01 mm.\n")
  })
}
