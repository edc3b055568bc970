import ./picture { Tally }
import ./samples { design_of, f2, fluorite, off_center_text, singlet_text, triplet_text }
import ./search { glass_names, improve, plenty, searched }

test "a lens that's too long is shortened, and then sharpened" {
  set_time_limit(120s)
  (limit, blur) = each((54, 0.025), (45, 0.05))
  design = searched("{triplet_text}max-length {limit}")
  expect design.is_met == [true] and design.has_focal_length() and design.blur < blur
}

test "a sharp lens is made blurrier to straighten its lines" {
  set_time_limit(120s)
  sharp = searched(triplet_text)
  var design = sharp.under([Requirement { kind: :distortion, limit: 0.01 }])
  _ = improve(edit design, [], plenty)
  expect design.is_met == [true] and design.has_focal_length()
  expect sharp.blur < design.blur < 1.1 * sharp.blur
}

test "a requirement that's out of reach leaves the lens as it would be without it" {
  set_time_limit(120s)
  (line, other) = each(("max-length 3", ""), ("max-distortion 0", "max-length 54"))
  expect searched("{triplet_text}{other}\n{line}").lens == searched(triplet_text + other).lens
}

// A thicker glass is the only way to a longer focal length.
const thick = """
  pupil 10
  fields 0
  surface 100  4*  crown 8
  surface -100 90 air   8

  """

test "the focal length comes before a missed length, but after one that's met" {
  missed = searched("{thick}focal-length 103\nmax-length 93")
  expect missed.has_focal_length() and missed.is_met == [false]
  met = searched("{thick}focal-length 103\nmax-length 100")
  expect not met.has_focal_length() and met.is_met == [true]
  expect met.lens.surfaces[0].thickness > 9.99
}

test "a length is met if the focal length is out of reach anyway" {
  design = searched("{thick.replace("crown 8", "crown 8 max=9")}focal-length 103\nmax-length 93")
  expect design.is_met == [true] and design.lens.surfaces[0].thickness > 2.99
}

test "a length that keeps the focal length out of reach doesn't stop the light being won" {
  // The beam only fits through the window from 40 mm behind the lens.
  design = searched("""
    pupil 10
    fields 0
    focal-length 120
    max-length 60
    min-light 100
    surface 100  4*  crown 8
    surface -100 20* air   8
    surface flat 1   air   3
    """)
  expect design.is_met == [true, true] and not design.has_focal_length()
}

test "the length comes before the distortion, unless that was met to begin with" {
  // Distortion falls as the image moves back, from 0.68% at 50 mm to 0.61% at 100 mm.
  text = singlet_text.replace("*", "").replace("0 2", "20") + "\nmax-length 54\nmax-distortion 0.63"
  expect searched(text.replace("100 ", "60* ")).is_met == [true, false]
  expect searched(text.replace("100 ", "100* ")).is_met == [false, true]
  expect searched(text.replace("100 ", "60* ").replace("54", "3")).is_met == [false, true]
}

test "a distortion that bending the glass can't reach is met by moving the gaps" {
  set_time_limit(120s)
  design = searched("""
    pupil 8
    fields 0 30
    max-distortion 2.8
    surface flat 15*  air   4.2 stop
    surface -35* 4    N-BK7 11
    surface -22* 100* air   12
    """)
  expect design.is_met == [true] and design.has_focal_length()
}

test "a chief ray that's blocked is won back for its distortion" {
  design = searched("""
    pupil 10
    fields 0 10
    max-distortion 5
    surface flat 40* air   6 stop
    surface flat 4   crown 5
    surface -50  99* air   8
    """)
  expect design.is_met == [true] and design.blur < 0.2
}

test "a chief ray that isn't found is won for its distortion" {
  set_time_limit(120s)
  text = "{off_center_text}\nmax-distortion 50"
  expect design_of(text).is_centered == [true, false]
  expect searched(text).is_met == [true]
}

test "lost rays are won back, and no more of them than it takes" {
  set_time_limit(120s)
  design = searched(triplet_text.replace("0 14 20", "0 20 28") + "min-light 95")
  expect design.is_met == [true] and design.has_focal_length() and design.blur < 0.042
  expect design.picture.tally().blocked > 0
}

test "rays that are totally reflected are won back" {
  text = """
    pupil 18
    fields 0
    surface flat* 9   crown 10
    surface -13*  22* air   10

    """
  expect design_of(text).picture.tally() is Tally { blocked: 0, reflected: 108, .. }
  design = searched("{text}min-light 100")
  expect design.is_met == [true] and design.has_focal_length()
}

test "light is won even if the rays that arrive have no blur" {
  text = """
    pupil 10
    fields 0
    min-light 100
    surface flat 4  crown 10
    surface -50  5* air   10
    surface flat 1  air   0.5
    """
  expect design_of(text).blur == 0.0 and searched(text).is_met == [true]
}

test "the length comes before the light, unless that was met to begin with" {
  // The beam only fits through the window from 40 mm behind the lens.
  text = """
    pupil 10
    fields 0.01
    max-length 30
    min-light 100
    surface flat 4   crown 10
    surface -50  35* air   10
    surface flat 1   air   3
    """
  expect searched(text.replace("35*", "50*")).is_met == [false, true]
  expect searched(text.replace("length 30", "length 5.5").replace("35*", "1*")).is_met
    == [true, false]
  expect searched(text.replace("length 30", "length 3")).is_met == [false, true]
}

test "a length isn't met by narrowing the beam on the axis, even with no ray lost" {
  design = searched("""
    pupil 10
    fields 0
    max-length 5.5
    surface flat 4  crown 10
    surface -50  1* air   10
    surface flat 1  air   3
    """)
  expect design.is_met == [false]
}

// A denser glass keeps the tilted beam nearer the axis, and so within the last rim, but F2
// disperses far more than fluorite does.
fn blocks_text(rim: F64) -> Text {
  """
    pupil 10
    fields 0 10
    min-light 100
    surface flat  20   fluorite* 12
    surface flat  20   fluorite* 12
    surface -200* 460* air       {rim}
    """
}

test "glasses are swapped to meet a requirement, though neither swap is enough or is sharper" {
  set_time_limit(120s)
  (rim, swaps) = each((9.7, 1), (9.4, 2))
  unswapped = searched(blocks_text(rim), [], plenty)
  var design = design_of(blocks_text(rim))
  progress = improve(edit design, [fluorite, f2], plenty)
  expect unswapped.is_met == [false] and design.is_met == [true] and design.has_focal_length()
  expect progress.swaps == swaps and glass_names(design).count(name => name == "F2") == swaps
  expect design.blur > unswapped.blur
}

test "the swaps for a requirement that's out of reach are undone" {
  var design = design_of(blocks_text(9.0))
  expect improve(edit design, [fluorite, f2], plenty).swaps == 0
  expect design.is_met == [false] and glass_names(design) == ["fluorite", "fluorite", "air"]
}
