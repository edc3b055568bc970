// The text in which a designer gives a lens, and marks what may change. README.md has the format.
import ./clear_beam { clear_width }
import ./glass { Glass, air }
import ./lens { Lens, Surface }
import ./paraxial
import ./requirements { Requirement }
import ./wording { entries, setting, worded }

// Which of a surface's values may change.
pub data Marks { radius: Bool, thickness: Bool, glass: Bool }

pub type Prescription {
  pub readonly lens: Lens,
  pub readonly marks: List<Marks>,               // one for each surface
  pub readonly focal_length: F64,                // the one to hold
  pub readonly clear_width: F64?,                // the least to keep, if a field is on the axis
  pub readonly requirements: List<Requirement>,  // those that are given, in order of priority
}

pub fn Prescription.with_requirements(self, requirements: [Requirement]) -> Prescription {
  Prescription { ..copy self, requirements }
}

pub fn Prescription.starting_from(self, lens: Lens, marks: [Marks]) -> Prescription {
  Prescription { ..copy self, lens, marks }
}

pub data BadPrescription { message: Text }

const default_min_glass = 1.0

// A `surface` line. Its minimum and maximum may come from a setting further down.
data Row { surface: Surface, marks: Marks, minimum: F64?, maximum: F64?, is_stop: Bool }

spec fn Row.is_read_from(self, words: [[u8]]) -> Bool {
  wording.has_values(words, @surface)
    and wording.has_marks(words, @marks)
    and @minimum == wording.own_minimum(words[4..])
    and @maximum == wording.own_maximum(words[4..])
    and @is_stop == wording.is_stop(words)
}

// What the lines have said so far.
data Draft {
  rows: List<Row> = [],
  pupil: F64? = none,
  fields: List<F64>? = none,
  focal_length: F64? = none,
  min_glass: F64? = none,
  min_air: F64? = none,
  max_glass: F64? = none,
  max_length: F64? = none,
  max_distortion: F64? = none,
  min_light: F64? = none,
}

spec fn Draft.is_read_from(self, lines: [[[u8]]]) -> Bool {
  opaque
  rows = entries(lines, "surface")
  @rows.size == rows.size
    and (every at, row in @rows { row.is_read_from(rows[at]) })
    and @pupil == setting(lines, "pupil")
    and (if @fields is some(fields) { wording.has_fields(lines, fields) })
    and @focal_length == setting(lines, "focal-length")
    and @min_glass == setting(lines, "min-glass")
    and @min_air == setting(lines, "min-air")
    and @max_glass == setting(lines, "max-glass")
    and identical(@max_length, setting(lines, "max-length"))
    and identical(@max_distortion, setting(lines, "max-distortion"))
    and identical(@min_light, setting(lines, "min-light"))
}

pub fn parse(text: Str, catalog: [Glass]) -> Prescription {
  claim if succeeds { wording.describes(text, result.lens) }
  claim if succeeds { wording.lists(text, result.requirements) }
  claim if succeeds { identical(result.clear_width, clear_width(result.lens)) }
  spec rows = entries(worded(text), "surface")
  claim if succeeds {
    result.marks.size == rows.size
      and every at, marks in result.marks { wording.has_marks(rows[at], marks) }
  }

  claim if succeeds and setting(worded(text), "focal-length") is some(wanted) {
    result.focal_length == wanted
  }

  var draft = Draft {}
  for index, line in text.split('\n').list() {
    invariant draft.is_read_from(worded(text)[..index])

    draft.read_line(words_of(line), catalog) catch e { fail bad("line {index + 1}: {e.message}") }
  }

  lens = draft.lens()
  Prescription {
    lens,
    marks: draft.rows.map(row => row.marks),
    focal_length: draft.focal_length else own_focal_length(lens),
    clear_width: clear_width(lens),
    requirements: draft.requirements(),
  }
}

// Returns a line's words, without its comment or a byte-order mark.
pub fn words_of(line: Str) -> List<Str> {
  claim result == wording.words_on(line)

  line.trim_prefix("\u{feff}").cut('#').0.words().list()
}

fn bad(message: Str) -> BadPrescription { BadPrescription { message } }

fn Draft.read_line(edit self, words: [Str], catalog: [Glass]) {
  claim every earlier: List<List<List<u8>>> {
    if succeeds and (old self).is_read_from(earlier) { @is_read_from(earlier + [words]) }
  }

  keyword = words.first() else return
  values = words[1..]
  match keyword {
    "surface" => {
      row = read_row(values, catalog)
      if row.is_stop and @rows.any(each => each.is_stop) { fail bad("there's already a stop") }
      @rows.push(row)
    }
    "pupil" => set_once(edit @pupil, keyword, positive(only(values), keyword))
    "fields" => set_once(edit @fields, keyword, read_fields(values))
    "focal-length" => set_once(edit @focal_length, keyword, not_zero(only(values), keyword))
    "min-glass" => set_once(edit @min_glass, keyword, not_negative(only(values), keyword))
    "min-air" => set_once(edit @min_air, keyword, not_negative(only(values), keyword))
    "max-glass" => set_once(edit @max_glass, keyword, not_negative(only(values), keyword))
    "max-length" => set_once(edit @max_length, keyword, not_negative(only(values), keyword))
    "max-distortion" => set_once(edit @max_distortion, keyword, not_negative(only(values), keyword))
    "min-light" => set_once(edit @min_light, keyword, percentage(only(values), keyword))
    else => fail bad(
      "expected surface, pupil, fields, focal-length, min-glass, min-air, max-glass, max-length,"
        + " max-distortion or min-light"
    )
  }
}

fn set_once<T>(edit setting: T?, keyword: Str, take value: T) {
  if setting is not none { fail bad("{keyword} is given twice") }
  setting = value
}

fn only(values: [Str]) -> Str {
  [value] = values else fail bad("expected one number")
  value
}

fn read_fields(values: [Str]) -> List<F64> {
  claim if succeeds { wording.are_numbers(values, result) }

  angles = values.map(word => not_negative(word, "a field"))
  if angles.is_empty() or angles.any(angle => angle >= 90.0) {
    fail bad("expected one or more angles, each under 90 degrees")
  }

  angles
}

fn read_row(values: [Str], catalog: [Glass]) -> Row {
  claim if succeeds { result.is_read_from(values) }

  [radius, thickness, glass, aperture, ..] =
    values else fail bad("expected surface RADIUS THICKNESS GLASS APERTURE")
  var row = Row {
    surface: Surface {
      radius: read_radius(radius.trim_suffix("*")),
      thickness: not_negative(thickness.trim_suffix("*"), "the thickness"),
      glass: find_glass(glass.trim_suffix("*"), catalog),
      aperture: positive(aperture, "the aperture"),
      minimum: 0.0,
      maximum: none,
    },
    marks: Marks {
      radius: radius.ends_with("*"),
      thickness: thickness.ends_with("*"),
      glass: glass.ends_with("*"),
    },
    minimum: none,
    maximum: none,
    is_stop: false,
  }

  if row.marks.glass and row.surface.glass.is_air() { fail bad("air can't be swapped for a glass") }

  prove wording.has_values(values, row.surface)
  prove wording.has_marks(values, row.marks)
  for at, option in values[4..] {
    invariant row.minimum == wording.own_minimum(values[4..][..at])
    invariant row.maximum == wording.own_maximum(values[4..][..at])
    invariant row.is_stop == values[4..][..at].has("stop")

    if option.strip_prefix("min=") is some(minimum) {
      set_once(edit row.minimum, "min", not_negative(minimum, "min"))
    } else if option.strip_prefix("max=") is some(maximum) {
      set_once(edit row.maximum, "max", not_negative(maximum, "max"))
    } else if option == "stop" {
      row.is_stop = true
    } else {
      fail bad("expected stop, min=THICKNESS or max=THICKNESS, and not \"{option}\"")
    }
  }

  row
}

fn read_radius(word: Str) -> F64 {
  claim if succeeds { wording.radius(word) == result }

  if word == "flat" { return F64.infinity() }
  if word.to_float() is some(radius) and radius != 0.0 { return radius }
  fail bad("the radius has to be flat or a number other than 0, and not \"{word}\"")
}

fn find_glass(name: Str, catalog: [Glass]) -> Glass {
  claim if succeeds { result.name == name }

  if name == air.name { return air }
  catalog.first_where(glass => glass.name == name) else fail bad("\"{name}\" isn't in the catalog")
}

fn positive(word: Str, what: Str) -> F64 {
  claim if succeeds { wording.number(word) == result }

  if word.to_float() is some(number) and number > 0.0 { return number }
  fail bad("{what} has to be a number over 0, and not \"{word}\"")
}

fn not_zero(word: Str, what: Str) -> F64 {
  claim if succeeds { wording.number(word) == result }

  if word.to_float() is some(number) and number != 0.0 { return number }
  fail bad("{what} has to be a number other than 0, and not \"{word}\"")
}

fn not_negative(word: Str, what: Str) -> F64 {
  claim if succeeds { wording.number(word) == result }

  if word.to_float() is some(number) and number >= 0.0 { return number }
  fail bad("{what} has to be a number that's 0 or more, and not \"{word}\"")
}

fn percentage(word: Str, what: Str) -> F64 {
  claim if succeeds { wording.number(word) == result }

  if word.to_float() is some(number) and 0.0 <= number <= 100.0 { return number }
  fail bad("{what} has to be a number from 0 to 100, and not \"{word}\"")
}

fn Draft.requirements(self) -> List<Requirement> {
  var given = List<Requirement>()
  if @max_length is some(limit) { given.push(Requirement { kind: :length, limit }) }
  if @max_distortion is some(limit) { given.push(Requirement { kind: :distortion, limit }) }
  if @min_light is some(limit) { given.push(Requirement { kind: :light, limit }) }
  given
}

fn Draft.lens(self) -> Lens {
  if @rows.is_empty() { fail bad("there are no surface lines") }
  Lens {
    surfaces: @rows.map(row => Surface {
      ..row.surface,
      minimum: @minimum_of(row),
      maximum: @maximum_of(row),
    }),
    stop: @rows.find_where(row => row.is_stop) else 0,
    pupil: @pupil else fail bad("there's no pupil line"),
    fields: @fields else fail bad("there's no fields line"),
  }
}

fn Draft.minimum_of(self, row: Row) -> F64 {
  if row.minimum is some(minimum) { return minimum }
  if row.surface.glass.is_air() { @min_air else 0.0 } else { @min_glass else default_min_glass }
}

fn Draft.maximum_of(self, row: Row) -> F64? {
  row.maximum else if row.surface.glass.is_air() { none } else { @max_glass }
}

fn own_focal_length(lens: Lens) -> F64 {
  focal_length = 1.0 / paraxial.power(lens)
  if focal_length.is_finite() and (focal_length > 0.0 or paraxial.is_relay(lens)) {
    return focal_length
  }

  fail bad("this lens doesn't bring light to a focus, so it needs a focal-length line to aim for")
}
