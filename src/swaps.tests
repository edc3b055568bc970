import ./drawn { Small, star }
import ./samples { crown, design_of, f2, fluorite, singlet_text, sk16 }
import ./search { Progress, glass_names, glasses, improve, plenty, searched }

test "a singlet gets the glass that disperses least" {
  var design = design_of(singlet_text.replace("crown", "crown*"))
  progress = improve(edit design, glasses, plenty)
  announced = Onlooker.announce.calls.map(call => (call.args.round, call.args.at))
  expect progress is Progress { trials: 6, swaps: 1, .. } and announced == [(0, 0), (1, 0)]
  expect glass_names(design) == ["fluorite", "air"] and design.has_focal_length()
}

test "a glass stays if it isn't marked, if nothing is better, or if swaps aren't asked for" {
  marked = singlet_text.replace("crown", "crown*")
  for design in [
    searched(singlet_text, glasses, plenty),
    searched(marked, [crown, Glass { ..crown, name: "twin" }], plenty),
    searched(marked, glasses, Effort { ..plenty, rounds: 0 }),
    searched(marked, glasses, Effort { ..plenty, steps: 0 }),
  ] {
    expect glass_names(design)[0] == "crown"
  }
}

test "a glass is swapped even if its surface is just as wide as the beam" {
  design = searched(singlet_text.replace("crown  10", "crown* 5"), glasses, plenty)
  expect glass_names(design) == ["fluorite", "air"]
}

test "a glass that's at its maximum is swapped, and stays within it" {
  text = singlet_text.replace("4.00  crown", "2.1* crown*") + "\nmax-glass 2.1"
  design = searched(
    text + each("", "\nsurface flat 1e-7* air 10 min=1e-7 max=1e-7"),
    [crown, sk16],
    plenty,
  )
  expect glass_names(design)[0] == "N-SK16" and design.lens.surfaces[0].thickness <= 2.1
}

test "a swap has to take 0.5% off the blur" {
  // This far from the focus, the blur is in proportion to the distance from it.
  at_200 = design_of(singlet_text.replace("100*", "200*"))
  expect not is_worthwhile(at_200, design_of(singlet_text.replace("100*", "199.6*")))
  expect is_worthwhile(at_200, design_of(singlet_text.replace("100*", "199.4*")))
}

test "a doublet of one glass becomes an achromat" {
  text = """
    pupil 10
    fields 0
    surface 60*  3   N-SK16  6
    surface -40* 2   N-SK16* 6
    surface flat* 95* air    6
    """
  design = searched(text, [sk16, f2], plenty)
  expect glass_names(design) == ["N-SK16", "F2", "air"]
  expect design.blur < 0.005 and design_of(text).blur > 0.02
}

test "a sharper glass isn't taken if it would miss a requirement" {
  text = singlet_text
    .replace("crown", "crown*")
    .replace("flat*", "flat")
    .replace("100*", "100")
    .replace("0 2", "0 5")
  (line, name) = each(("", "fluorite"), ("\nmax-distortion 0.036", "crown"))
  design = searched(text + line, [crown, fluorite], plenty)
  expect design.meets_all() and glass_names(design)[0] == name
}

table Reach | focal_length: F64 {
  far_short | 40.0
  near      | 100.0
  far_long  | 400.0
}

test "whatever the focal length, a window's swap takes 0.5% off the blur" (
  reach: Reach,
  is_bendable: Bool,
  window: Small,
  glass: Small,
) {
  set_time_limit(120s)
  mark = star(is_bendable)
  text = """
    pupil 10
    fields 2
    focal-length {reach.focal_length}
    surface 60{mark}   2                crown 8
    surface -300{mark} 10               air   8
    surface flat       {1 + 5 * window} {glasses[glass].name}* 8
    surface flat       30*              air   8
    """
  design = searched(text, glasses, Effort { steps: 30, rounds: 2 })
  if design.lens.surfaces[2].glass == glasses[glass] { return }

  // This is the same lens with its first window, and with only the image moved.
  var lens = copy design.lens
  lens.surfaces[2].glass = glasses[glass]
  var unswapped = Design(design.prescription, lens)
  unswapped = unswapped.with_marks(descent.Scope.focusing.marks(unswapped))
  _ = descent.descend(edit unswapped, 100)
  expect design.blur < 0.995 * unswapped.blur
}
