// Writes a lens into the prescription that it came from. Only the marked words are replaced, so
// locked values keep their very digits, and comments and layout stay too.
import ./glass { Glass }
import ./lens { Lens, Surface }
import ./prescription { words_of }
import ./wording

// `text` has to be the prescription that the lens is a variation of.
pub fn rewrite(text: Str, lens: Lens, catalog: [Glass]) -> Text {
  claim reads_back(result, lens, catalog)
  claim wording.describes(result, lens)
  claim wording.keeps_locked_words(text, result)

  var lines = List<Text>(), next_surface = 0
  for line in text.split('\n') {
    if words_of(line).first() == "surface" {
      lines.push(rewrite_row(line, lens.surfaces[next_surface]))
      next_surface += 1
    } else {
      lines.push(line)
    }
  }

  rewritten = lines.join("\n")
  if not reads_back(rewritten, lens, catalog) { panic("the prescription doesn't match the lens") }
  if not keeps_locked_words(text, rewritten) { panic("a locked value was rewritten") }
  rewritten
}

fn reads_back(text: Str, lens: Lens, catalog: [Glass]) -> Bool {
  claim if result { wording.describes(text, lens) }

  read_back = prescription.parse(text, catalog) catch _ { return false }
  read_back.lens == lens
}

fn keeps_locked_words(text: Str, rewritten: Str) -> Bool {
  claim if result { wording.keeps_locked_words(text, rewritten) }

  before = text.split('\n').list()
  after = rewritten.split('\n').list()
  if after.size != before.size { return false }
  for at, line in before {
    invariant every done in 0..at {
      wording.keeps_locked_line(wording.worded(text)[done], wording.worded(rewritten)[done])
    }

    if not changes_only_marked(words_of(line), words_of(after[at])) { return false }
  }

  true
}

fn changes_only_marked(before: [Str], after: [Str]) -> Bool {
  claim result == wording.keeps_locked_line(before, after)

  after.size == before.size and every at, word in before {
    after[at] == word or (word.ends_with("*") and after[at].ends_with("*"))
  }
}

fn rewrite_row(line: Str, surface: Surface) -> Text {
  radius: Text = if surface.radius.is_finite() { surface.radius.without_exponent() } else { "flat" }
  values = ["surface", radius, surface.thickness.without_exponent(), surface.glass.name]
  words = words_of(line)
  var row = "", rest = line
  for at, value in values {
    (before, some(after)) = rest.cut_text(words[at]) else panic("a line has its own words")
    row.add(before)
    rest = after
    if words[at].ends_with("*") {
      // The new word takes up or gives back spaces, so that the next stays in its column.
      spaces = rest.skip(0, " ")
      row.add("{value}* ".pad_end(words[at].char_count() + spaces))
      rest = rest[spaces..]
    } else {
      row.add(words[at])
    }
  }

  row + rest
}
