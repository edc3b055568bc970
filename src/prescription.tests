import ./model
import ./samples { catalog, crown, flat, singlet_text, surface }

fn problem_in(text: Str) -> Text {
  _ = parse(text, catalog) catch e { return e.message }
  "none"
}

test "values, marks and defaults are read" {
  prescription = parse(singlet_text, catalog)
  surfaces: List<Surface> = [surface(flat, 4.0, crown), surface(-50.0, 100.0)]
  expect prescription.lens == Lens { surfaces, stop: 0, pupil: 10.0, fields: [0.0, 2.0] }
  expect prescription.marks == [
    Marks { radius: true, thickness: false, glass: false },
    Marks { radius: true, thickness: true, glass: false },
  ]
  expect prescription.focal_length == 100.0
}

test "a surface's own minimum wins over the settings, wherever they are" {
  text = """
    \u{feff}pupil 10 # a comment\r
    surface 50 4 crown* 10 min=2.5
    surface 90 4 F2 10 stop
    \tsurface flat 90 air 10

    fields 0
    min-glass 3
    min-air 0.5
    focal-length 75
    """
  prescription = parse(text, catalog)
  expect prescription.lens.surfaces.map(each => each.minimum) == [2.5, 3.0, 0.5]
  expect prescription.lens.stop == 1 and prescription.marks[0].glass
  expect prescription.focal_length == 75.0
}

test "max-glass caps each glass that has no maximum of its own, and no air" {
  text = """
    pupil 10
    fields 0
    surface 50 4 crown 10 {each("max=20 stop min=2", "min=2 max=20 stop", "stop min=2 max=20")}
    surface 90 4 F2 10 max=5
    surface 90 4 crown 10
    surface flat 20 air 10
    surface flat 0 air 10 max=0

    """
  expect parse(text, catalog).lens.surfaces.map(each => each.maximum)
    == [20.0, 5.0, none, none, 0.0]
  capped = parse("{text}max-glass 8", catalog).lens
  expect capped.surfaces.map(each => each.maximum) == [20.0, 5.0, 8.0, none, 0.0]
  expect capped.surfaces[0].minimum == 2.0
}

test "the requirements are listed by priority, however they're written" {
  expect parse(singlet_text, catalog).requirements == []
  text = "min-light 100\n{singlet_text}\nmax-distortion 0\nmax-length 1e2"
  expect parse(text, catalog).requirements == [
    Requirement { kind: :length, limit: 100.0 },
    Requirement { kind: :distortion, limit: 0.0 },
    Requirement { kind: :light, limit: 100.0 },
  ]
}

test "a requirement takes one number that's 0 or more, once" {
  keyword = each("max-length", "max-distortion", "min-light")
  expect problem_in("{keyword} 9\n".repeat(2)) == "line 2: {keyword} is given twice"
  expect problem_in(keyword + each("", " 1 2")) == "line 1: expected one number"
  expect problem_in("{keyword} {each("-1", "5*", "5%", "inf", "nan")}")
    .starts_with("line 1: {keyword} has to be a number ")
}

table Mistake | line: Str                            | message: Str {
  keyword     | "lens 5"                             | "expected surface, pupil"
  repeat      | "pupil 4"                            | "pupil is given twice"
  two_values  | "min-air 1 2"                        | "expected one number"
  no_focus    | "focal-length 0"                     | "focal-length has to be a number other than 0"
  sideways    | "fields 0 90"                        | "expected one or more angles"
  short_row   | "surface 5 1 air"                    | "expected surface RADIUS"
  zero_radius | "surface 0 1 air 5"                  | "the radius has to be flat"
  two_marks   | "surface 9** 1 air 5"                | "the radius has to be flat"
  backward    | "surface flat -1 air 5"              | "the thickness has to be"
  huge        | "surface flat 1e999 air 5"           | "the thickness has to be"
  unknown     | "surface flat 1 BK8 5"               | `"BK8" isn't in the catalog`
  free_air    | "surface flat 1 air* 5"              | "air can't be swapped"
  free_rim    | "surface flat 1 air 5*"              | "the aperture has to be"
  option      | "surface flat 1 air 5 top"           | "expected stop, min=THICKNESS or max="
  minimums    | "surface flat 1 air 5 min=1 min=0.5" | "min is given twice"
  maximums    | "surface flat 1 air 5 max=2 max=2"   | "max is given twice"
  no_maximum  | "surface flat 1 air 5 max="          | "max has to be a number that's 0 or more"
  free_cap    | "surface flat 1 air 5 max=2*"        | "max has to be a number that's 0 or more"
  under_zero  | "surface flat 1 air 5 max=-1"        | "max has to be a number that's 0 or more"
  endless     | "max-glass inf"                      | "max-glass has to be a number that's 0 or more"
  too_bright  | "min-light 100.5"                    | "min-light has to be a number from 0 to 100"
  two_caps    | "max-glass 1 2"                      | "expected one number"
}

test "a mistake is reported with its line" {
  mistake = each(Mistake.all)
  expect problem_in("{singlet_text}\n{mistake.line}").starts_with("line 5: {mistake.message}")
}

expect problem_in("max-glass 9\n".repeat(2)) == "line 2: max-glass is given twice"
expect problem_in("") == "there are no surface lines"
expect problem_in("surface 9 1 air 5\nfields 0") == "there's no pupil line"
expect problem_in("surface 9 1 air 5\npupil 1") == "there's no fields line"
expect problem_in("surface 9 1 air 5 stop\n".repeat(2)) == "line 2: there's already a stop"
expect problem_in(singlet_text.replace("-50", each("50", "flat"))).contains("focal-length line")

type Bend = Int where -5 <= it <= 5
type Gap = Int where 0 <= it <= 6

// The model's real rays say where the focus is. These radii never put it at a surface or infinity.
test "any lens that brings light to a focus keeps its own focal length" (
  bends: [Bend; 2],
  gap: Gap,
) {
  var text = "pupil 1\nfields 0\n"
  for at, bend in bends {
    text.add(
      "surface {101.0 / (F64(bend) + 0.3)} 3 crown 5\nsurface flat {(1 - at) * 50 * gap} air 5\n"
    )
  }

  traced = model.read(text, "crown,1.52,1.5,1.49")
  if traced.focus_distance() > 0.0 {
    expect parse(text, catalog).focal_length.is_near(traced.focal_length(), 1e-3)
  } else if traced.focal_length() < 0.0 {
    expect problem_in(text).contains("doesn't bring light to a focus")
  }
}
