import ./drawn { star }
import ./samples { catalog, f2, flat, singlet_text }

test "marked values are replaced, and every other byte stays" {
  text = """
    \u{feff}surface  +50.00*     4.000  crown*  1e1  # a *star*\r
    # surface 1* 1* crown* 1
      surface\t-0050  9e1* air\t10 stop
    pupil 10.0
    fields 0 2.50
    """
  var lens = prescription.parse(text, catalog).lens
  lens.surfaces[0].radius = 61.234567
  lens.surfaces[0].glass = f2
  lens.surfaces[1].thickness = 45.000001
  expect rewrite(text, lens, catalog) == """
    \u{feff}surface  61.234567*  4.000  F2*     1e1  # a *star*\r
    # surface 1* 1* crown* 1
      surface\t-0050  45.000001* air\t10 stop
    pupil 10.0
    fields 0 2.50
    """
}

test "any radius and thickness read back exactly" (radius: F64, thickness: F64) {
  text = "pupil 1\nfields 0\nfocal-length 9\nsurface 50* 4* crown 10\n"
  var lens = prescription.parse(text, catalog).lens
  lens.surfaces[0].radius = if radius.is_finite() and radius != 0.0 { radius } else { flat }
  if thickness.is_finite() { lens.surfaces[0].thickness = thickness.abs() }
  expect prescription.parse(rewrite(text, lens, catalog), catalog).lens == lens
}

test "the last check refuses any change to a word that isn't marked" {
  text = "min-glass 2\nsurface 50.0 4* crown 10\n"
  expect keeps_locked_words(text, "min-glass 2\nsurface 50.0 3.5*  crown 10\n")
  expect not keeps_locked_words(
    text,
    each(
      "min-glass 1\nsurface 50.0 4* crown 10\n",
      "min-glass 2\nsurface 50 4* crown 10\n",
      "min-glass 2\nsurface 50.0* 4* crown 10\n",
      "min-glass 2\nsurface 50.0 4 crown 10\n",
      "min-glass 2\nsurface 50.0 4* crown 10 min=0\n",
      "surface 50.0 4* crown 10\n",
    ),
  )
}

test "the last check refuses a text that isn't the lens" {
  lens = prescription.parse(singlet_text, catalog).lens
  expect reads_back(singlet_text, lens, catalog)
  expect not reads_back(singlet_text.replace("-50", each("-50.000001", "")), lens, catalog)
}

table Gap | text: Str {
  space   | " "
  wide    | "      "
  tab     | "\t"
  feed    | "\u{c}"
}

table Ending | text: Str {
  plain      | "\n"
  windows    | "\r\n"
  comment    | "# surface 4* µ\n"
  blank      | " \n\n"
}

table Spelling | text: Str {
  plain        | "40"
  padded       | "+040.00"
  exponent     | "4E1"
  long         | "40.000000000000000000001"
}

data Line { gaps: [Gap; 4], spelling: Spelling, marks: [Bool; 3], ending: Ending }

// The glasses' names are also a number and a keyword, to catch a word that's replaced elsewhere.
const odd_glasses: List<Glass> = [Glass { ..f2, name: "40" }, Glass { ..f2, name: "surface" }]

fn Line.text(self, is_changed: Bool) -> Text {
  number = @spelling.text
  changed = ["-61.234567", "0.5", "surface"]
  var text = "surface"
  for at, word in [number, number, "40"] {
    text.add(@gaps[at].text + if is_changed and @marks[at] { changed[at] } else { word })
    text.add(star(@marks[at]))
  }

  "{text}{@gaps[3].text}{number}{@ending.text}"
}

// The last checks panic, so this is what shows that they pass a fair result.
test "however it's spelled, only the marked words and the spaces after them change" (
  lines: [Line; 2],
) {
  settings = "pupil 1e1\nfields 0.0\nfocal-length 9\nmin-glass .50"
  given = "\u{feff}{lines[0].text(false)}{lines[1].text(false)}{settings}"
  wanted = "\u{feff}{lines[0].text(true)}{lines[1].text(true)}{settings}"
  saved = rewrite(given, prescription.parse(wanted, odd_glasses).lens, odd_glasses)
  expect saved.split('*').map(part => part.trim_start())
    == wanted.split('*').map(part => part.trim_start())
}
