// A plain model of --grid, which goes by the digits in a prescription's text. It imports none of
// the program, so keep it that way.
import ./model

// Returns none if the number has more than six decimals.
fn nanometers(word: Str) -> Int? {
  (whole, decimals) = word.cut('.')
  digits = (decimals else "").pad_end(6, '0')
  if digits.size > 6 { none } else { "{whole}{digits}".to_int() }
}

fn is_multiple(word: Str, spacing: Str) -> Bool {
  step = nanometers(spacing) else panic("a spacing has at most six decimals")
  word == "flat" or (nanometers(word) is some(length) and length % step == 0)
}

// Returns the name and the digits of each marked radius and thickness.
fn marked(text: Str) -> List<(Text, Text)> {
  var found = List<(Text, Text)>()
  for at, row in text.lines().filter(each => each.starts_with("surface")) {
    words = row.words().list()
    for (name, word) in [("radius", words[1]), ("thickness", words[2])] {
      if word.strip_suffix("*") is some(digits) { found.push(("{name} {at + 1}", digits)) }
    }
  }

  found
}

pub fn expect_only_multiples(given: Str, saved: Str, spacing: Str) {
  entered = marked(given)
  expect marked(saved).size == entered.size
  for at, (_, word) in marked(saved) {
    expect model.number(word) == model.number(entered[at].1) or is_multiple(word, spacing)
    expect not (word.contains(".") and word.ends_with("0")) and word != "-0"
  }
}

// Returns the report's line about the grid.
pub fn line(saved: Str, spacing: Str) -> Text {
  others = marked(saved).filter(((_, word)) => not is_multiple(word, spacing)).map(each => each.0)
  if others.is_empty() {
    return "Every marked radius and thickness is a multiple of {spacing} mm."
  }

  "Not a multiple of {spacing} mm: {others.join(", ")}."
}
