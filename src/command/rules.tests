// The rules that hold for any run, as the plain model judges them from the two prescriptions.
import server/scenarios { run_command }
import ../drawn { Offset, Small, TameRow, rough_text, star }
import ../main {
  command, expect_true_results, is_nothing_saved, made_up_glasses, modeled, saved_lens, with_lens,
}
import ../model
import ../samples { immersed_text, made_up_triplet }

// This has all three fates, and rays that are about to be totally reflected.
const lossy = """
  pupil 15.788
  fields 0 3
  surface flat 9  crown 10
  surface -12  5* air   10
  surface flat 1  air   7
  """

test "the results are true of the two prescriptions" with scenarios {
  set_time_limit(120s)
  options = each("--steps 0", "--steps 8 --rounds 1")
  with_lens(each(made_up_triplet, lossy, immersed_text), () => expect_true_results(options))
}

test "the results are true of a lens that's measured with a dark field" with scenarios {
  with_lens(lossy.replace("0 3", "0 3 60"), () => expect_true_results("--steps 0"))
}

test "a glass between two equal curves may be just as thin as its minimum" with scenarios {
  text = """
    pupil 10
    fields 0
    min-glass 2
    surface 30    2   flint 12.7
    surface 30    2   air   12.7
    surface 60*   6   crown 12.7
    surface -300* 97* air   12.7
    """
  with_lens(text, () => expect_true_results("--steps 3"))
}

test "the results are true of any tame lens" (rows: [TameRow; 4], stop: Small, field: Small)
    with scenarios {
  set_time_limit(120s)
  text = rough_text(:tame, rows, 1 + 4 * field, stop)
  with_lens(text, () => expect_true_results("--steps 2 --rounds 1"))
}

// The narrower this window is, the fewer of the fields get through it, and some only just do.
fn window_text(fields: [Small; 3], window: Small) -> Text {
  """
    pupil 4
    fields {fields.map(field => "{2.9 * F64(field)}").join(" ")}
    surface flat* 4   crown 10
    surface -50*  40  air   10
    surface flat  50* air   {1 + window}
    """
}

test "a lens is sharpened just if the model finds light in each of its fields" (
  fields: [Small; 3],
  window: Small,
) with scenarios {
  set_time_limit(120s)
  text = window_text(fields, window)
  dark = model.read(text, made_up_glasses).dark_fields().map(degrees => "{degrees}°")
  with_lens(text, () => {
    result = run_command("{command} --steps 2")
    if dark.is_empty() {
      expect result.exit_code == 0 and saved_lens() != text
      expect modeled(saved_lens()).dark_fields() == []
    } else {
      expect result.exit_code == 2 and result.stdout == ""
      expect is_nothing_saved()
      if dark.size < fields.size { expect_true_results("--steps 0") }
      expect result.stderr.contains(
        if dark.size == fields.size {
          "there's no picture to measure"
        } else {
          " at {dark.join(", ")}. Run with --steps 0 "
        }
      )
    }
  })
}

// Where a limit is set, as a multiple of the entered lens's figure for a maximum.
table Demand | times: F64? {
  absent     | none
  loose      | 1.5
  close      | 1.001
  missed     | 0.9
  hopeless   | 0.01
}

fn with_demands(text: Str, demands: [Demand; 3]) -> Text {
  var demanding = "{text}"
  measured = model.read("{text}max-length 0\nmax-distortion 0\nmin-light 0", made_up_glasses)
  for at, verdict in measured.verdicts() {
    times = demands[at].times else continue
    figure = if verdict.figure.is_nan() { 1.0 } else { verdict.figure + 1e-4 }
    limit = if verdict.keyword == "min-light" { min(figure / times, 100.0) } else { figure * times }
    demanding.add("{verdict.keyword} {limit.to_fixed(6)}\n")
  }

  demanding
}

// Checks the lens that was saved against the one in this text.
fn expect_no_worse(text: Str, has_focal_length: Bool) {
  (before, after) = (modeled(text), modeled(saved_lens()))
  [was_met, is_met] = [before, after].map(lens => lens.verdicts().map(each => each.is_met))
    else panic("there are two lenses")
  expect every at, was_so in was_met { is_met[at] or not was_so }
  if has_focal_length {
    expect (before.focal_length() / after.focal_length()).is_near(1.0, 1.001e-4)
    expect is_met != was_met or model.blur(after.beams()) <= model.blur(before.beams()) + 1e-12
  }
}

test "any tame lens keeps what it met, and is only blurrier if it meets more" (
  rows: [TameRow; 4],
  field: Small,
  demands: [Demand; 3],
) with scenarios {
  set_time_limit(120s)
  var text = rough_text(:tame, rows, 1 + 4 * field, stop: 1)
  own = model.read(text, made_up_glasses).focal_length()
  has_focal_length = 0.0 < own < 1e4
  if has_focal_length { text = text.replace("focal-length 60\n", "") }
  text = with_demands(text, demands)
  with_lens(text, () => {
    expect_true_results("--steps 2 --rounds 0")
    expect_no_worse(text, has_focal_length)
  })
}

table Coarseness | spacing: Str {
  finest         | "0.000001"
  fine           | "0.01"
  odd            | "0.3"
  coarse         | "2"
}

// Makes a tame singlet whose values are on some grids and not others, and which may be in focus.
fn uneven_singlet(rows: [TameRow; 2], focus_error: Offset) -> Text {
  [front, back] = rows.map(row => row.marks.map(star)) else panic("there are two rows")
  thickness = ["3", "3.005", "4.2", "5.5"][rows[0].gap]
  limit = ["", "max={thickness}", "min=2.5 max=5.6", ""][rows[0].aperture]
  text = """
    pupil 7
    fields 3
    surface {60 + 7 * rows[0].bend}.3{front[0]} {thickness}{front[1]} crown 3.5 {limit}
    surface {-90 + 9 * rows[1].bend}.0{rows[1].gap}{back[0]} FOCUS{back[1]} air {3 + rows[1].aperture}

    """
  focus = model.read(text.replace("FOCUS", "0"), made_up_glasses).focus_distance()
  text.replace("FOCUS", (focus + 0.3 * F64(focus_error)).to_fixed(3))
}

test "on any grid, only multiples are written, and the other rules still hold" (
  rows: [TameRow; 2],
  focus_error: Offset,
  coarseness: Coarseness,
  demands: [Demand; 3],
) with scenarios {
  set_time_limit(120s)
  text = with_demands(uneven_singlet(rows, focus_error), demands)
  with_lens(text, () => {
    expect_true_results("--steps 4 --grid {coarseness.spacing}")
    expect_no_worse(text, has_focal_length: true)
  })
}

// What a search may be tempted to give up light for.
table Aim      | line: Str         | options: Str {
  sharpness    | ""                | ""
  focal_length | "focal-length 56" | ""
  length       | "max-length 45"   | ""
  grid         | ""                | " --grid 0.5"
}

test "the beam that gets through on the axis is never narrowed" (
  pupil: Offset,
  rim: Offset,
  aim: Aim,
) with scenarios {
  set_time_limit(120s)
  text = """
    pupil {14.0 + 0.25 * F64(pupil)}
    fields 0
    {aim.line}
    surface 30*  4   crown 6.5
    surface -24* 1.5 flint 6.5
    surface -70* 15* air   6.5
    surface flat 38* air   {F64(44 + rim) / 10.0}
    """
  with_lens(text, () => {
    expect_true_results("--steps 6{aim.options}")
    [some(entered), some(kept)] = [text, saved_lens()].map(each => modeled(each).clear_width())
      else panic("there's a field on the axis")
    expect kept >= entered
  })
}

// Each leaves room to focus the entered lens, which is about 97 mm from its image.
table Housing | line: Str             | limit: Str {
  open        | ""                    | ""
  short       | "max-length 105"      | ""
  capped      | ""                    | "max=101"
  deep        | ""                    | "min=90"
  straight    | "max-distortion 0.05" | ""
}

test "any lens that could be focused is in focus, if it misses the focal length" (
  housing: Housing,
  wanted: Offset,
  marks: [Bool; 3],
) with scenarios {
  set_time_limit(120s)
  stars = marks.map(star)
  text = """
    pupil 10
    fields 3
    focal-length {125 + 20 * wanted}
    {housing.line}
    surface 60{stars[0]} 4{stars[1]} crown{stars[2]} 8
    surface -300 92* air 8 {housing.limit}
    """
  with_lens(text, () => {
    result = run_command("{command} --steps 20 --rounds 1")
    expect_no_worse(text, has_focal_length: false)
    expect result.exit_code == 0 or modeled(saved_lens()).is_in_focus()
  })
}
