import ./drawn { star }
import ./glass { Glass }
import ./model
import ./paraxial
import ./requirements { Kind, Requirement }
import ./samples { bk7, design_of, f2, singlet_text, triplet_text }

const colorless = Glass { name: "crown", blue: 1.5, green: 1.5, red: 1.5 }

fn descended(take design: Design) -> Design {
  _ = descend(edit design, 100)
  design
}

test "a singlet is bent to the textbook's best form, with radii of 1 to -6" {
  text = singlet_text.replace("0 2", "0").replace("4.00", "1.1").replace("  10", "  3")
  [front, back] = descended(design_of(text.replace("pupil 10", "pupil 5"), [
    colorless,
  ])).lens.surfaces else panic("a singlet has two surfaces")
  expect (back.radius / front.radius).is_near(-6.0, 0.2)
}

test "flat plates are bent to the focal length that's asked for" {
  design = descended(design_of(singlet_text.replace("-50", "flat") + "\nfocal-length 80"))
  expect (1.0 / paraxial.power(design.lens)).is_near(80.0, 0.008)
  expect design.blur < 0.1
}

test "a triplet that starts out diverging still reaches its focal length" {
  text = """
    pupil 10
    fields 0 14 20
    focal-length 50
    min-air 0.2
    surface -25*  4*   N-BK7 8
    surface -200* 5*   air   8
    surface -25*  1.5* F2    5 min=1.2
    surface 25*   5*   air   5 stop
    surface 100*  4*   N-BK7 7
    surface 180*  45*  air   7
    """
  design = descended(design_of(text, [bk7, f2]))
  expect design.has_focal_length() and design.blur < 0.05
}

test "a focal length that's locked out of reach doesn't stop the focusing" {
  text = singlet_text.replace("flat*", "flat").replace("-50*", "-50") + "\nfocal-length 80"
  design = descended(design_of(text))
  expect not design.has_focal_length() and design.lens.surfaces[1].thickness < 99.5
}

test "a focal length that a minimum puts out of reach doesn't stop the focusing" {
  design = descended(design_of("""
    pupil 10
    fields 0
    focal-length 80
    surface 100  4*  crown 8
    surface -100 60* air   8
    """))
  expect not design.has_focal_length() and design.blur < 0.1 and overlooked(design) is none
}

test "two curves that can't part without changing the focal length don't stop the focusing" {
  design = descended(design_of("""
    pupil 10
    fields 3
    surface flat  1*   crown 5
    surface flat* 0    air   8
    surface flat* 4    crown 5
    surface -50   100* air   8
    """))
  expect overlooked(design) is none
}

test "a descent that crawls along a limit still has steps left for focusing" {
  var design = design_of("""
    pupil 10
    fields 3
    surface flat* 1*  crown 5
    surface flat* 0   air   8
    surface flat* 4   crown 5
    surface -50   50* air   8
    """)
  expect descend(edit design, 100) <= 100
  expect overlooked(design) is none
}

test "a narrow beam is brought to its focus" {
  text = "pupil 1\nfields 0\nsurface 1500 3 crown 8\nsurface flat 100* air 8"
  expect descended(design_of(text, [colorless])).lens.surfaces[1].thickness.is_near(2998.0, 0.01)
}

test "a narrow beam's lens is as sharp as a second descent would make it" {
  once = descended(design_of("""
    pupil 0.1
    fields 0 15 25
    focal-length 100
    surface flat 15*  air   4 stop
    surface -35* 4*   crown 14
    surface -22* 100* air   15
    """))
  expect descended(once).blur > 0.95 * once.blur
}

test "with nothing marked, or no steps allowed, nothing changes" {
  var locked = design_of(singlet_text.replace("*", ""))
  expect descend(edit locked, 100) == 0
  var free = design_of(singlet_text)
  expect descend(edit free, 0) == 0 and free.lens == free.prescription.lens
}

test "a scope keeps only its own marks, and adds none" {
  design = design_of("""
    pupil 10
    fields 0
    surface flat* 5*  air    8
    surface 60*   4*  crown* 8
    surface -300  92* air    8
    """)
  (scope, kept) = each(
    (Scope.last_thickness, "--- --- -*-"),
    (Scope.focusing, "**- --- -*-"),
    (Scope.without_inner_thicknesses, "*-- *-* -*-"),
  )
  expect scope.marks(design) == kept.words()
    .map(word => Marks { radius: word[0] == '*', thickness: word[1] == '*', glass: word[2] == '*' })
}

test "glass that would be better thinner stops at its minimum" {
  // The plate's thickness is the only way to move the focus, which is behind the image.
  design = descended(design_of("""
    pupil 10
    fields 0
    surface flat 4  crown 10
    surface -50  50 air   10
    surface flat 9* crown 10 min=3
    surface flat 60 air   10
    """))
  expect 3.0 <= design.lens.surfaces[2].thickness < 3.01
}

test "a thickness that would be better longer stops at its maximum" {
  text = singlet_text.replace("*", "").replace("100  air    10", "60* air 10 max=80")
  expect 79.99 < descended(design_of(text)).lens.surfaces[1].thickness <= 80.0
}

test "a focal length that a maximum puts out of reach doesn't stop the focusing" {
  design = descended(design_of("""
    pupil 10
    fields 0
    focal-length 110
    surface 100  4*  crown 8 max={each(4, 6)}
    surface -100 60* air   8
    """))
  expect not design.has_focal_length() and design.blur < 0.1 and overlooked(design) is none
}

test "a maximum that's far away changes nothing" {
  text = singlet_text.replace("pupil 10", "pupil 0.5").replace("4.00", "4*")
  capped = descended(design_of("{text}\nmax-glass {each("1e6", "1e15", "1.7e308")}"))
  expect capped.blur == descended(design_of(text)).blur
}

test "a gap stops just before a ray would be lost" {
  // The focus is about 100 mm from the lens, but the tilted beam leaves the window before that.
  design = descended(design_of("""
    pupil 4
    fields 0 5
    surface flat 4   crown 10
    surface -50  20* air   10
    surface flat 1   air   6
    """))
  expect design.picture.tally().arrived == 762
  var farther = copy design.lens
  farther.surfaces[1].thickness += 0.05
  expect Design(design.prescription, farther).picture.tally().blocked > 0
}

// Bending the first surface either way would push a tilted beam past its rim.
const snug = """
  pupil 10
  fields 0 3
  surface flat* 4   crown 5
  surface -50*  60* air   8
  """

test "a surface that's just as wide as the beam doesn't stop the rest from changing" {
  design = descended(design_of(snug + each("", "\nfocal-length 90")))
  expect design.has_focal_length() and design.blur < 0.1
}

test "marking a curve that has no room to move costs nothing" {
  text = """
    pupil 8
    fields 0 15 25
    surface flat  15*  air   4 stop
    surface -35*  4    crown 14
    surface -22*  100* air   15
    """
  locked = descended(design_of(text))
  expect descended(design_of(text.replace("flat ", "flat*"))).blur < 1.01 * locked.blur
}

test "a thickness whose minimum is its maximum, or nearly, holds up nothing else" {
  // The glass is at its maximum too, and has to get thinner to bring the focus to the image.
  (least, most) = each(("90", "90"), ("90.0000004", "90.0000004"), ("90.0000006", "90.0000007"))
  text = """
    pupil {each(10.0, 0.02)}
    fields 0
    surface 50   20* crown 8 max=20
    surface flat {most}* air 8 min={least} max={most}
    """
  design = descended(design_of(text, [colorless]))
  expect design.lens.surfaces[0].thickness.is_near(15.0, 0.5)
}

test "a thickness can leave its maximum while another is held at its own" {
  design = descended(design_of("""
    pupil 10
    fields 3
    focal-length 80
    surface flat* 3.1234567* air   5 min=3.1234467 max=3.1234568
    surface flat  4          crown 5
    surface -50   100*       air   8 max=100
    """))
  expect design.lens.surfaces[2].thickness < 99.0 and overlooked(design) is none
}

test "a glass leaves its maximum for a focal length that's past its minimum" {
  design = descended(design_of("""
    pupil {each(10.0, 0.02)}
    fields 3
    focal-length 80
    surface 100  4*   crown 8 max=4
    surface -100 100* air   8
    """))
  expect design.lens.surfaces[0].thickness < 2.0
}

test "a thickness at its maximum costs nothing where the limits around it conflict" {
  // Backing the first surface's rim away from the beam would take a thicker window.
  (start, most) = each(("1.018", "1.018"), ("1.0", "1.001"))
  text = """
    pupil 10
    fields 3
    surface flat*   {start}* crown 5 max={most}
    surface flat    0*       air   8
    surface {each("flat", "flat*")} 4* crown 5
    surface -45.44* 80.488   air   8
    """
  locked = descended(design_of(text.replace("{start}*", start)))
  expect descended(design_of(text)).blur < 1.01 * locked.blur
}

test "a descent slides along a length that the lens starts right at" {
  // At this focal length, the triplet would rather be 80 mm long.
  design = descended(design_of(triplet_text.replace("focal-length 50", "max-length 64.5")))
  expect design.is_met == [true] and design.has_focal_length() and design.blur < 0.1
  expect design.lens.surfaces.sum(surface => surface.thickness) > 64.49
}

test "a descent slides along a distortion that the lens meets" {
  text = """
    pupil 4
    fields 0 15 25
    surface flat  1*   air   4 stop
    surface flat* 4    crown 14
    surface -50*  100* air   15

    """
  held = descended(design_of("{text}max-distortion 2"))
  expect not Design(held.prescription, descended(design_of(text)).lens).is_met[0]
  expect held.is_met == [true] and overlooked(held) is none
}

test "a requirement that's far away changes nothing" {
  text = singlet_text.replace("pupil 10", "pupil 0.5")
  line = each("max-length 1.7e308", "max-length 1e6", "max-distortion 1e308", "min-light 0")
  expect descended(design_of("{text}\n{line}")).lens == descended(design_of(text)).lens
}

// Each of these starts right at a limit: an aperture, a minimum or a neighbor.
table Front | rows: Str {
  bare      | ""
  stop      | "surface flat? 3? air 5\n"
  window    | "surface flat? 1? crown 5\nsurface flat? 0? air 8\n"
}

table Shape | rows: Str {
  snug      | "surface flat? 4? crown 5\nsurface -50?"
  plano     | "surface 50? 4? crown 8\nsurface flat?"
  biconvex  | "surface 100? 4? crown 8\nsurface -100?"
  cemented  | "surface 50? 4? crown 8\nsurface -50? 1? F2 8\nsurface -260?"
}

table Goal | line: Str {
  own      | ""
  near     | "focal-length 100.5\n"
  far      | "focal-length 80\n"
}

table Beam | pupil: F64 {
  full     | 10.0
  narrow   | 0.5
  hairline | 0.02
}

type Distance = Int where 1 <= it <= 3

data Rough {
  front: Front,
  shape: Shape,
  goal: Goal,
  beam: Beam,
  distance: Distance,
  marks: [Bool; 9],
}

// Each ? is a value that may be marked. The distance to the image always is.
fn Rough.text(self) -> Text {
  var text = "pupil {@beam.pupil}\nfields 3\n{@goal.line}"
  for at, piece in "{@front.rows}{@shape.rows}".split('?').list() {
    text.add(star(at > 0 and @marks[at - 1]) + piece)
  }

  "{text} {50 * @distance}* air 8\n"
}

// Tries each marked value by itself, with no slopes or damping, and returns a lens that's allowed
// and is clearly sharper. The search aims at the very focal length, so its tolerance can't be
// spent.
fn overlooked(design: Design) -> Lens? {
  for at, marks in design.prescription.marks {
    for size in [0.01, 0.1, 1.0, 10.0] {
      for amount in [size, -size] {
        var bent = copy design.lens, moved = copy design.lens
        if marks.radius {
          bent.surfaces[at].radius = 1.0 / (1.0 / bent.surfaces[at].radius + amount / 1000.0)
        }

        if marks.thickness { moved.surfaces[at].thickness += amount }
        for lens in [bent, moved] {
          rival = Design(design.prescription, lens) catch _ { continue }
          if rival.focal_error > design.focal_error { continue }
          if rival.improves_on(design) and rival.blur < 0.95 * design.blur { return lens }
        }
      }
    }
  }

  none
}

test "a descent never ends while one marked value could make it clearly sharper" (rough: Rough) {
  set_time_limit(120s)
  var design = design_of(rough.text())
  _ = descend(edit design, 500)
  expect overlooked(design) is none
}

test "a requirement that a lens is right at doesn't keep a value from making it clearly sharper" (
  rough: Rough,
  is_length: Bool,
) {
  set_time_limit(120s)
  start = design_of(rough.text())
  kind = if is_length { Kind.length } else { Kind.distortion }
  limit = kind.figure(start.lens, start.picture) else panic("each chief ray arrives")
  var design = start.under([Requirement { kind, limit }])
  _ = descend(edit design, 500)
  expect design.meets_all() and overlooked(design) is none
}

// How far a thickness's minimum and maximum are from where it starts.
table Cap | below: F64? | above: F64? {
  absent  | none        | none
  pinned  | 0.0         | 0.0
  narrow  | 1e-5        | 1e-7
  reached | none        | 0.0
  close   | none        | 0.5
}

// Makes each thickness a little longer, with more places than it would be rounded to, and caps it.
fn with_caps(text: Str, caps: [Cap; 5]) -> Text {
  var capped = "", at = 0
  for line in text.lines() {
    ["surface", radius, word, glass, aperture] = line.words().list() else {
      capped.add("{line}\n")
      continue
    }

    thickness = model.number(word.trim_suffix("*")) + 0.1234567
    mark = star(word.ends_with("*"))
    capped.add("surface {radius} {thickness}{mark} {glass} {aperture}")

    // A curved glass is thinner at its rim, so it can't start at its minimum.
    if caps[at].below is some(below) and (glass == "air" or thickness < 2.0) {
      capped.add(" min={thickness - below}")
    }

    if caps[at].above is some(above) { capped.add(" max={thickness + above}") }
    capped.add("\n")
    at += 1
  }

  capped
}

// Takes out the maximums, and locks each thickness that ended at its own in this lens.
fn with_locks(text: Str, ended: Lens) -> Text {
  var lines = text.lines().map(line => "{line.cut_text(" max=").0}")
  for at, edit line in lines[lines.size - ended.surfaces.size..] {
    surface = ended.surfaces[at]
    if surface.maximum is some(maximum) and surface.thickness > maximum - 0.01 {
      line = line.replace("* {surface.glass.name}", " {surface.glass.name}")
    }
  }

  lines.join("\n")
}

test "no maximum is passed, or keeps another value from making the lens clearly sharper" (
  rough: Rough,
  caps: [Cap; 5],
) {
  set_time_limit(120s)
  text = with_caps(rough.text(), caps)
  var design = design_of(text)
  _ = descend(edit design, 500)
  for at, surface in design.lens.surfaces {
    above = caps[at].above else continue
    expect surface.thickness <= design.prescription.lens.surfaces[at].thickness + above
  }

  // A rim's minimum that puts the focal length out of reach can leave a value short, though rarely.
  // Then it has to do so in a lens with no maximum too.
  if overlooked(design) is not none {
    var locked = design_of(with_locks(text, design.lens))
    _ = descend(edit locked, 500)
    expect not design.has_focal_length() and overlooked(locked) is not none
  }
}
