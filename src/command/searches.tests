// What the command finds for particular lenses.
import server/scenarios { run_command, write_file }
import ../main {
  command, expect_true_results, figure_after, line_with, modeled, real_glasses, saved_lens,
  with_lens,
}
import ../model
import ../samples { objective_text, overfilled_text }

// The first lens forms an image in the gap, and the second relays it, so it ends up erect.
const relay = """
  pupil 5
  fields 0 1
  surface 52*  3   crown* 8
  surface -52* 100 air    8
  surface 26*  4   crown  8
  surface -26* 48* air    8
  """

test "a lens that relays an image is sharpened, at a focal length under 0" with scenarios {
  set_time_limit(120s)
  (line, wanted) = each(("", "-60.419"), ("\nfocal-length -50", "-50.000"))
  with_lens(relay + line, () => {
    result = run_command(command)
    expect result.exit_code == 0 and line_with(result.stdout, "Focal").last() == wanted
    [.., before, after] = line_with(result.stdout, "Blur") else panic("the report has a blur")
    expect model.number(after) < model.number(before) / 2.0
    expect_true_results("--steps 8 --rounds 1")
  })
}

test "a telescope objective is sharpened within its max-glass" with scenarios {
  text = objective_text.replace("0 1", "0 0.5 1") + "focal-length 400\nmin-glass 2\nmax-glass 12\n"
  with_lens(text, real_glasses, () => {
    result = run_command(command)
    expect result.exit_code == 0
    expect line_with(result.stdout, "Blur").last() is some(blur) and model.number(blur) < 11.3
    saved = saved_lens()
    expect modeled(saved).faces[..2].all(face => face.thickness <= 12.0)
    expect saved.ends_with("\nmax-glass 12\n")
  })
}

test "a stop isn't moved into the light between two rings of rays" with scenarios {
  set_time_limit(120s)
  with_lens(overfilled_text, real_glasses, () => {
    result = run_command(command + each("", " --grid 0.01"))
    expect result.exit_code == 0 and figure_after(result.stdout, "Blur") < 3.6

    write_file("in.lens", saved_lens().replace("pupil 27", "pupil 25.4"))
    expect line_with(run_command("{command} --steps 0").stdout, "0°")[1..3] == ["381", "381"]
  })
}

test "a window isn't swapped for 0.2% of the blur, though the focal length is missed"
    with scenarios {
  set_time_limit(120s)
  text = """
    pupil 10
    fields 0 2
    focal-length 120
    surface 60   4   N-BK7  8
    surface -300 90  air    8
    surface flat 0.5 N-BK7* 8 min=0.1
    surface flat 4*  air    8
    """
  with_lens(text, real_glasses, () => {
    result = run_command(command)
    expect result.exit_code == 1 and result.stdout.contains(" and kept 0.\n")
    expect figure_after(result.stdout, "Blur") == 24.92
  })
}

test "a window isn't swapped for what the curves gain while it's tried" with scenarios {
  set_time_limit(120s)
  text = """
    pupil 10
    fields 0 2
    focal-length 40
    surface 60*   2   N-BK7  8
    surface -300* 10  air    8
    surface flat  3   N-SF6* 8
    surface flat  30* air    8
    """
  with_lens(text, real_glasses, () => {
    result = run_command(command)
    expect result.exit_code == 1 and result.stdout.contains(" and kept 0.\n")
  })
}

test "two swaps reach the focal length, whether or not a thickness is marked" with scenarios {
  set_time_limit(120s)
  text = """
    pupil 60
    fields 0 0.5
    focal-length 419.94
    max-glass 15
    surface 360  {each("10", "10*")} N-BK7* 32
    surface -210 1    air    32
    surface -215 6    F2*    32
    surface -900 590* air    32
    """
  with_lens(text, real_glasses, () => {
    result = run_command(command)
    expect result.exit_code == 0 and figure_after(result.stdout, "Focal").is_near(419.94, 0.042)
  })
}

// Expects a run to miss the focal length, and to be in focus with less than this blur in µm.
fn expect_focused_miss(text: Str, most_blur: F64) {
  with_lens(text, real_glasses, () => {
    result = run_command(command)
    expect result.exit_code == 1 and figure_after(result.stdout, "Blur") < most_blur
    expect result.stderr.ends_with(" mm\n")  // No requirement is missed.
    expect modeled(saved_lens()).is_in_focus()
  })
}

test "a glass isn't thickened for the focal length until the focus is inside it" with scenarios {
  set_time_limit(120s)
  text = """
    pupil 10
    fields 0 2
    focal-length 150
    surface 60   4*  N-BK7 8
    surface -300 92* air   8
    """
  expect_focused_miss(text, 27.0)
}

test "the image isn't moved out of focus to hold the distortion, for a focal length that's missed"
    with scenarios {
  set_time_limit(120s)
  text = """
    pupil 10
    fields 0 14
    focal-length 45
    min-glass 0.5
    min-air 0.2
    max-distortion 0.1
    surface 22.01  3.26  N-SK16 9
    surface -435.8 6*    air    9   max=6.5
    surface -22.2  1.2   F2     5
    surface 20.3   4.75* air    5   stop max=5
    surface 79.7   2.95  N-SK16 7.5
    surface -18.4  42.2* air    7.5
    """
  expect_focused_miss(text, 17.0)
}

test "a fine grid costs next to no sharpness against a maximum and a length" with scenarios {
  set_time_limit(120s)
  text = """
    pupil 10
    fields 0 2
    focal-length 120
    max-glass 16
    max-length 99.5
    surface 58.6*   4.3*  N-BK7 8
    surface -288.8* 92.3* air   8
    """
  with_lens(text, real_glasses, () => {
    result = run_command("{command} --grid 0.01")
    expect result.exit_code == 0 and figure_after(result.stdout, "Blur") < 56.0
    expect result.stdout.contains("\nEvery marked radius and thickness is a multiple of 0.01 mm.\n")
  })
}
