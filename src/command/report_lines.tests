// When the report has each of its lines: about the work, the rays, the clear width, the
// requirements and the grid.
import server/scenarios { CommandResult, run_command }
import ../main { command, expect_true_results, real_glasses, saved_lens, with_lens }
import ../samples {
  immersed_text, made_up_triplet, off_center_text, overfilled_text, rough_triplet, singlet_text,
}

test "the work is reported, and keeps within its limits" with scenarios {
  with_lens(singlet_text.replace("crown", "crown*"), () => {
    // The second round finds nothing better, so there's no third.
    expect run_command("{command} --steps 3").stdout
      .starts_with("Took 3 steps, then tried 4 glass swaps and kept 1.\n")
    watched = run_command("{command} --steps 3 --rounds 1", has_terminal: true)
    expect watched.stdout.contains("Took 3 steps, then tried 2 glass swaps and kept 1.")
    expect (watched.stdout + watched.stderr).contains(
      "round 1: blur 93.59 µm, trying glasses after surface 1"
    )
  })
}

test "the report accounts for every ray" with scenarios {
  text = """
    pupil 24
    fields 0 80
    surface flat 9 crown 11
    surface -13  5 air   11
    surface flat 1 air   11
    """
  with_lens(text, () => {
    result = run_command("{command} --steps 0")
    expect result.exit_code == 0
    expect result.stdout.contains("""
      Before  launched  arrived  blocked  reflected  blur, µm
      0°           381      183      108         90   3107.75
      80°          381        0      301         80         -
      all          762      183      409        170   3107.75
      Surface 1 blocks 216 rays.
      Surface 2 blocks 39 rays.
      Surface 2 totally reflects 170 rays.
      Surface 3 blocks 154 rays.
      """)
  })
}

test "a field with no chief ray is pointed out, and gets no distortion" with scenarios {
  with_lens(off_center_text, () => {
    result = run_command("{command} --steps 0")
    expect result.exit_code == 0
    expect result.stdout.count("""
      0°           381      381        0          0    386.38
      10°          381      362        2         17   5588.22
      """)
      == 1
    expect result.stdout.count("""
      Surface 3 blocks 2 rays.
      At 10°, no ray was found through the center of the stop, so the beam is off center.

      """)
      == 2
    expect result.stdout.count("no ray was found") == 2
    expect result.stdout.contains("""
      6°                    1.3984           1.8054  29.102
      8°                    1.8699                -       -
      10°                   2.3460                -       -
      """)
  })
}

test "a dark field's line comes after the one about its aim" with scenarios {
  with_lens(off_center_text.replace("30 stop", "2 stop"), () => {
    expect run_command("{command} --steps 0").stdout.count("""
      so the beam is off center.
      At 10°, no ray arrives, so the blur leaves that field out.


      """)
      == 2
  })
}

// Measures a lens that has its focal length, and expects both tables of rays to end with this line.
fn expect_last_line(text: Str, line: Str) {
  with_lens(text, real_glasses, () => {
    expect_true_results("--steps 0")
    result = run_command("{command} --steps 0")
    expect result.exit_code == 0 and result.stdout.count("\n{line}\n\n") == 2
  })
}

fn only_passing(width: Str) -> Text {
  "On the axis, only {width} mm of the pupil gets through, so the blur may read low."
}

test "a stop that clips the beam between two rings is pointed out" with scenarios {
  text = """
    pupil 27
    fields 0 1
    focal-length 100
    surface 61.424343* 5 N-BK7 12.7
    surface -45.306063* 2.5 N-SF5 12.7
    surface -131.575193* 17.02078* air 12.7
    surface flat 79.377943* air 9 stop
    """
  expect_last_line(text, only_passing("22.511"))
}

test "a beam as wide as an aperture passes it" with scenarios {
  text = overfilled_text.replace("focal-length 100\n", "").replace("pupil 27", "pupil 25.4")
  expect_last_line(text, "Surface 1 blocks 57 rays.")
}

test "there's no clear width without a field on the axis" with scenarios {
  text = overfilled_text.replace("focal-length 100\n", "").replace("fields 0 1", "fields 1")
  expect_last_line(text, "Surface 4 blocks 15 rays.")
}

test "the clear width is given even if only the middle rays arrive" with scenarios {
  text = "pupil 50\nfields 3 0\nsurface 60 4 N-BK7 4\nsurface -300 92 air 4"
  expect_last_line(text, only_passing("8.000"))
}

test "total reflection narrows the clear width" with scenarios {
  text = "pupil 18\nfields 0 10\nsurface flat 11* N-SF6 10\nsurface -11* 12* air 10"
  expect_last_line(text, only_passing("12.036"))
}

test "the clear width comes after the line about a dark field" with scenarios {
  expect_last_line(
    rough_triplet("fields 36 0").replace("pupil 10", "pupil 14"),
    "At 36°, no ray arrives, so the blur leaves that field out.\n{only_passing("11.805")}",
  )
}

// The rest of the report is checked against the model.
fn expect_requirements(text: Str, options: Str, rows: Str, message: Str) {
  with_lens(text, real_glasses, () => {
    expect_true_results(options)
    result = run_command("{command} {options}")
    expect result.stdout.contains("\n\n{rows}\n\nBefore ") and result.stderr == message
  })
}

test "each missed requirement is named, and is judged before it's rounded" with scenarios {
  text = rough_triplet("fields 0 20 14\nmax-length 60\nmax-distortion 1\nmin-light 84.252")
  rows = """
    Requirement      limit  before   after  met
    max-length      60.000  64.500  64.500   no
    max-distortion   1.000   0.872   0.872  yes
    min-light       84.252  84.252  84.252   no
    """
  expect_requirements(
    text,
    "--steps 0",
    rows,
    "sharpen: the lens didn't meet max-length 60, and didn't meet min-light 84.252\n",
  )
}

test "a lens that's exactly at each limit meets it" with scenarios {
  text = """
    pupil 60
    fields 0
    max-length 403.4
    max-distortion 0
    min-light 100
    surface 240* 8.1* N-BK7 32
    surface -180* 5.2* F2 32
    surface -700* 390.1* air 32
    """
  rows = """
    Requirement       limit   before    after  met
    max-length      403.400  403.400  403.400  yes
    max-distortion    0.000    0.000    0.000  yes
    min-light       100.000  100.000  100.000  yes
    """
  expect_requirements(text, "--steps 0", rows, "")
}

test "a distortion with a row missing isn't met" with scenarios {
  text = rough_triplet("fields 0 20 36\nmax-distortion 50\nmin-light 0")
  rows = """
    Requirement      limit  before  after  met
    max-distortion  50.000       -      -   no
    min-light        0.000   0.000  0.000  yes
    """
  expect_requirements(text, "--steps 0", rows, "sharpen: the lens didn't meet max-distortion 50\n")
}

test "a locked lens that's too long is still saved" with scenarios {
  text = rough_triplet("fields 0 14 20\nmax-length 64.499").replace("*", "")
  rows = """
    Requirement   limit  before   after  met
    max-length   64.499  64.500  64.500   no
    """
  expect_requirements(text, "", rows, "sharpen: the lens didn't meet max-length 64.499\n")
}

test "the distortion may be largest short of the edge" with scenarios {
  text = """
    pupil 10
    fields 0 15
    max-distortion 0.015
    surface 16.233035* 6.956442* N-LAK9* 8
    surface 28.290045* 1.798695* air 8
    surface -28.438882* 1.201* N-SF5* 5 min=1.2
    surface 17.787621* 1.546028* air 5 stop
    surface 34.375264* 2.746961* N-LAF21* 7
    surface -24.399136* 41.388393* air 7
    """
  with_lens(text, real_glasses, () => {
    result = run_command("{command} --steps 0")
    expect result.exit_code == 1 and result.stderr.contains("max-distortion")
    expect result.stdout.contains("\nmax-distortion  0.015   0.018  0.018   no\n")
    expect result.stdout.contains("\n15°                  13.3333          13.3323  -0.007\n")
  })
}

test "a missed focal length is named along with a missed requirement" with scenarios {
  with_lens("{made_up_triplet}max-length 60\nmin-light 50", () => {
    expect run_command("{command} --steps 0").stderr
      == "sharpen: the lens didn't reach a focal length of 50 mm, and didn't meet max-length 60\n"
  })
}

// With nothing to change, a grid only adds its line to the report.
fn expect_grid_line(text: Str, options: Str, spacing: Str, exit_code: u8, line: Str) {
  with_lens(text, real_glasses, () => {
    plain = run_command("{command} {options}")
    saved = saved_lens()
    (work, some(rest)) = plain.stdout.cut('\n') else panic("the report has several lines")
    expect run_command("{command} {options} --grid {spacing}")
      == CommandResult { exit_code, stdout: "{work}\n{line}\n{rest}", stderr: plain.stderr }
    expect saved_lens() == saved
  })
}

test "multiples are judged in decimal, and only marked values count" with scenarios {
  text = """
    pupil 60
    fields 0 1
    surface 240.3* 8.1* N-BK7 32
    surface -180.7* 5.255 F2 32
    surface flat* 570.30* air 32
    """
  expect_grid_line(
    text,
    "--steps 0",
    "0.1",
    0,
    "Every marked radius and thickness is a multiple of 0.1 mm.",
  )
}

test "values that aren't multiples are listed by surface, and measuring leaves them"
    with scenarios {
  text = """
    pupil 60
    fields 0 1
    surface 240.005* 8.125* N-BK7* 32
    surface -180.07* 5.001 F2 32
    surface -700.123 397.000001* air 32
    """
  expect_grid_line(
    text,
    "--steps 0",
    "0.010",
    0,
    "Not a multiple of 0.01 mm: radius 1, thickness 1, thickness 3.",
  )
}

test "the grid's line is there even if a requirement is missed" with scenarios {
  text = """
    pupil 10
    fields 0 14 20
    max-length 60
    surface 25.25* 4.1* N-BK7* 8
    surface -200.2* 5* air 8
    surface -25.75* 1.5* F2* 5
    surface 25* 5* air 5 stop
    surface 100.3* 4* N-BK7* 7
    surface -18* 45* air 7
    """
  expect_grid_line(
    text,
    "--steps 0",
    "0.25",
    1,
    "Not a multiple of 0.25 mm: thickness 1, radius 2, radius 5.",
  )
}

test "a lens with nothing marked is on the finest grid" with scenarios {
  text = """
    pupil 60
    fields 0 1
    surface 240.1234567 8 N-BK7 32
    surface -180 5 F2 32
    surface -700 397.5 air 32
    """
  expect_grid_line(
    text,
    "",
    "0.000001",
    0,
    "Every marked radius and thickness is a multiple of 0.000001 mm.",
  )
}

test "the coarsest grid is 10 mm, and 0 is on it" with scenarios {
  text = """
    pupil 60
    fields 0 1
    surface flat 0* air 32 stop
    surface 240* 8* N-BK7 32
    surface -180* 5 F2 32
    surface -700* 400* air 32
    """
  expect_grid_line(text, "--steps 0", "10.0", 0, "Not a multiple of 10 mm: thickness 2.")
}

test "a lens is put on a grid, and the grid's line follows those about its glasses" with scenarios {
  set_time_limit(120s)
  options = "--steps 8 --rounds 1 --grid 0.01"
  (text, swaps) = each((made_up_triplet, 0), (immersed_text, 1))
  with_lens(text, () => {
    expect_true_results(options)
    result = run_command("{command} {options}")
    expect result.exit_code == 0 and result.stdout.count("\nThe glass after") == swaps
    expect result.stdout.contains(
      "\nEvery marked radius and thickness is a multiple of 0.01 mm.\n\n"
    )
  })
}
