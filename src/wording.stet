// What a prescription's text says, as README.md gives it, for claims about the files themselves. It
// shares nothing with the code that reads or writes them, so keep it that way.
import ./grid { Grid, changes_only_to_multiples }
import ./lens { Lens, Surface }
import ./prescription { Marks }
import ./requirements { Kind, Requirement }

pub spec fn words_on(line: [u8]) -> [[u8]] {
  (if line.starts_with("\u{feff}") { line[3..] } else { line }).cut('#').0.word_list()
}

// Returns the words on each line.
pub spec fn worded(text: [u8]) -> [[[u8]]] { text.parts('\n').map(line => words_on(line)) }

// Returns what follows the keyword on each line that starts with it.
pub spec fn entries(lines: [[[u8]]], keyword: [u8]) -> [[[u8]]] {
  lines.filter(words => words.size > 0 and words[0] == keyword).map(words => words[1..])
}

pub spec fn setting(lines: [[[u8]]], keyword: [u8]) -> F64? {
  number(try (try entries(lines, keyword).last()).first())
}

// Every value of the lens is the one that's written, apart from the indexes in the catalog.
pub spec fn describes(text: [u8], lens: Lens) -> Bool {
  opaque
  lines = worded(text)
  rows = entries(lines, "surface")
  rows.size == lens.surfaces.size
    and (every at, surface in lens.surfaces {
      has_values(rows[at], surface)
        and surface.minimum == minimum(lines, rows[at])
        and surface.maximum == maximum(lines, rows[at])
    })
    and lens.stop == (rows.find_where(row => is_stop(row)) else 0)
    and setting(lines, "pupil") == lens.pupil
    and has_fields(lines, lens.fields)
}

pub spec fn has_fields(lines: [[[u8]]], fields: [F64]) -> Bool {
  entries(lines, "fields").last() is some(words) and are_numbers(words, fields)
}

pub spec fn are_numbers(words: [[u8]], numbers: [F64]) -> Bool {
  words.size == numbers.size and every at, value in numbers { number(words[at]) == value }
}

pub spec fn has_values(row: [[u8]], surface: Surface) -> Bool {
  row.size >= 4
    and radius(unmarked(row[0])) == surface.radius
    and number(unmarked(row[1])) == surface.thickness
    and unmarked(row[2]) == surface.glass.name
    and number(row[3]) == surface.aperture
}

spec fn unmarked(word: [u8]) -> [u8] {
  if word.ends_with("*") { word[..word.size - 1] } else { word }
}

// No text that a program can hold is over the limit.
pub spec fn number(word: [u8]) -> F64? {
  if word.size <= Size.max_items() { word.to_float() } else { none }
}

pub spec fn radius(word: [u8]) -> F64? {
  if word == "flat" { F64.infinity() } else { number(word) }
}

pub spec fn has_marks(row: [[u8]], marks: Marks) -> Bool {
  row.size >= 3
    and marks.radius == row[0].ends_with("*")
    and marks.thickness == row[1].ends_with("*")
    and marks.glass == row[2].ends_with("*")
}

pub spec fn is_stop(row: [[u8]]) -> Bool { row.size >= 4 and row[4..].has("stop") }

pub spec fn minimum(lines: [[[u8]]], row: [[u8]]) -> F64 {
  if row.size >= 4 and own_minimum(row[4..]) is some(own) { return own }
  if row.size > 2 and unmarked(row[2]) == "air" {
    setting(lines, "min-air") else 0.0
  } else {
    setting(lines, "min-glass") else 1.0
  }
}

pub spec fn own_minimum(options: [[u8]]) -> F64? {
  option = try options.filter(word => word.starts_with("min=")).last()
  number(option[4..])
}

pub spec fn maximum(lines: [[[u8]]], row: [[u8]]) -> F64? {
  if row.size >= 4 and own_maximum(row[4..]) is some(own) { return own }
  if row.size > 2 and unmarked(row[2]) == "air" { none } else { setting(lines, "max-glass") }
}

pub spec fn own_maximum(options: [[u8]]) -> F64? {
  option = try options.filter(word => word.starts_with("max=")).last()
  number(option[4..])
}

// The two texts have the same words in the same places, except that one marked word may stand for
// another.
pub spec fn keeps_locked_words(given: [u8], saved: [u8]) -> Bool {
  opaque
  worded(saved).size == worded(given).size
    and every at, words in worded(given) { keeps_locked_line(words, worded(saved)[at]) }
}

pub spec fn keeps_locked_line(given: [[u8]], saved: [[u8]]) -> Bool {
  saved.size == given.size and every at, word in given {
    if word.ends_with("*") { saved[at].ends_with("*") } else { saved[at] == word }
  }
}

// What a designer relies on in the file that they get, against the file that they gave: no locked
// word has changed, and the lens that it describes keeps the minimums and maximums that they wrote.
pub spec fn honors(given: [u8], saved: [u8]) -> Bool {
  keeps_locked_words(given, saved) and any lens: Lens {
    describes(saved, lens)
      and has_minimums(given, lens)
      and lens.is_thick_everywhere()
      and is_within_maximums(given, lens)
  }
}

pub spec fn has_minimums(text: [u8], lens: Lens) -> Bool {
  rows = entries(worded(text), "surface")
  rows.size == lens.surfaces.size
    and every at, surface in lens.surfaces { surface.minimum == minimum(worded(text), rows[at]) }
}

pub spec fn is_within_maximums(text: [u8], lens: Lens) -> Bool {
  rows = entries(worded(text), "surface")
  rows.size == lens.surfaces.size and every at, surface in lens.surfaces {
    if maximum(worded(text), rows[at]) is some(most) { surface.thickness <= most }
  }
}

// Each radius and thickness in the saved text is the number that was given, or else a multiple.
pub spec fn keeps_to_grid(given: [u8], saved: [u8], grid: Grid) -> Bool {
  any entered: Lens {
    describes(given, entered) and any lens: Lens {
      describes(saved, lens) and changes_only_to_multiples(grid, entered, lens)
    }
  }
}

spec fn limit(text: [u8], kind: Kind) -> F64? {
  match kind {
    :length => setting(worded(text), "max-length")
    :distortion => setting(worded(text), "max-distortion")
    :light => setting(worded(text), "min-light")
  }
}

// These are the requirements that are written, and no others.
pub spec fn lists(text: [u8], wanted: [Requirement]) -> Bool {
  (every each in wanted { identical(limit(text, each.kind), some(each.limit)) })
    and every kind: Kind {
      limit(text, kind) is none or any each in wanted { each.kind == kind }
    }
}
