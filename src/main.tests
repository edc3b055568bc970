// These tests run the real main on a simulated machine, and cover its files and exit codes. The
// command's other tests are in command/, and share the helpers here.
import server/scenarios { CommandResult, read_file, run_command, write_file }
import ./diagrams
import ./figures
import ./model { Model }
import ./multiples
import ./samples { singlet_text }

pub const made_up_glasses = """
  name,nF,nd,nC
  crown,1.52,1.5,1.49
  fluorite,1.437,1.434,1.432
  flint,1.66,1.62,1.6

  """
pub const real_glasses: Str = embed "../examples/glasses.csv"
pub const command = "in.lens -c glasses.csv -o out"

// Runs the scene on a machine that has the two files that `command` names.
pub fn with_lens(text: Str, catalog: Str = made_up_glasses, scene: fn()) {
  scenarios.run(main, autostart: false, files: [("in.lens", text), ("glasses.csv", catalog)], scene)
}

pub fn saved_lens() -> Text {
  read_file("out/improved.lens") else panic("the lens is saved")
}

pub fn is_nothing_saved() -> Bool {
  read_file("out/improved.lens") is none and read_file("out/spots.svg") is none
}

// Reads a prescription into the plain model, with the machine's catalog.
pub fn modeled(text: Str) -> Model {
  model.read(text, read_file("glasses.csv") else panic("the scene has a catalog"))
}

pub fn refusal(message: Str) -> CommandResult {
  CommandResult { exit_code: 2, stderr: "sharpen: {message}\n" }
}

pub fn line_with(text: Str, start: Str) -> List<Str> {
  (text.lines().first_where(line => line.starts_with(start)) else "").words().list()
}

// Returns the figure that a row of the summary has for the result.
pub fn figure_after(report: Str, row: Str) -> F64 {
  model.number(line_with(report, row).last() else panic("the report has that row"))
}

// Runs the command, and checks all that comes out against the files that went in. Any --grid has to
// come last.
pub fn expect_true_results(options: Str) {
  given = read_file("in.lens") else panic("the scene has a lens")
  result = run_command("{command} {options}")
  saved = saved_lens()

  // Adjusted values are rounded to a nanometer.
  expect saved.words().all(word => (word.trim_suffix("*").cut('.').1 else "").size <= 6)
  (before, after) = (modeled(given), modeled(saved))
  verdicts = after.verdicts()
  expect verdicts.all(each => result.stderr.contains(each.keyword) == not each.is_met)
  is_short =
    verdicts.any(each => not each.is_met) or result.stderr.contains("didn't reach a focal length")
  expect result.exit_code == if is_short { 1 } else { 0 }
  spacing = options.cut_text("--grid ").1
  if spacing is some(known) { multiples.expect_only_multiples(given, saved, known) }
  figures.expect_report(
    result.stdout,
    before,
    after,
    spacing.map(known => multiples.line(saved, known)),
  )
  diagrams.expect_diagrams(
    read_file("out/spots.svg") else panic("the spots are saved"),
    before,
    after,
  )
}

test "the saved prescription is the lens that the report describes" with scenarios {
  with_lens(singlet_text, () => {
    first = run_command(command)
    expect first.exit_code == 0 and first.stderr == ""
    expect saved_lens().contains(" 4.00  crown  10\n")

    again = run_command("out/improved.lens -c glasses.csv -o again --steps 0")
    [.., before, after] = line_with(first.stdout, "Blur") else panic("the report has a blur")
    expect before != after and line_with(again.stdout, "Blur").last_items(2) == [after, after]
    expect read_file("again/improved.lens") == saved_lens()
  })
}

test "an input is never overwritten" with scenarios {
  with_lens(singlet_text, () => {
    write_file("out/improved.lens", singlet_text)
    expect run_command("out/improved.lens -c glasses.csv -o ./out")
      == refusal("./out/improved.lens is an input, so choose another folder for --out")
    expect saved_lens() == singlet_text
  })
}

test "neither result replaces either input" with scenarios {
  with_lens(singlet_text, () => {
    output = each("out/improved.lens", "out/spots.svg")
    is_catalog = each(true, false)
    text = if is_catalog { made_up_glasses } else { singlet_text }
    inputs = if is_catalog { "in.lens -c {output}" } else { "{output} -c glasses.csv" }
    write_file(output, text)
    expect run_command("{inputs} -o out")
      == refusal("{output} is an input, so choose another folder for --out")
    expect read_file(output) == text
  })
}

test "there's no report unless both results were saved" with scenarios {
  with_lens(singlet_text, () => {
    output = each("out/improved.lens", "out/spots.svg")
    write_file("{output}/in-the-way", "")
    result = run_command("{command} --steps 1")
    expect result.exit_code == 3 and result.stdout == "" and result.stderr.contains(output)
  })
}

test "a missed focal length and a folder that can't be made have their own codes" with scenarios {
  with_lens(singlet_text.replace("*", "") + "\nfocal-length 80", () => {
    missed = run_command(command)
    expect missed.exit_code == 1 and read_file("out/improved.lens") is not none
    expect missed.stderr == "sharpen: the lens didn't reach a focal length of 80 mm\n"
    expect run_command("in.lens -c glasses.csv -o in.lens").exit_code == 3
  })
}
