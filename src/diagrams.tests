// Checks spots.svg against the model, by where each thing is on the page.
import vectors { Vec2, vec2 }
import ./figures { expect_lines }
import ./model { Beam, Model, blur, number }

// A tag's own text, and the text that follows it.
data Element { tag: Text, text: Text }

fn Element.attribute(self, name: Str) -> Str {
  (_, some(rest)) = @tag.cut_text(" {name}=\"") else return ""
  rest.cut('"').0
}

fn Element.number(self, name: Str) -> F64 { number(@attribute(name)) }

pub fn expect_diagrams(svg: Str, given: Model, saved: Model) {
  elements = svg.split('<').map(piece => {
    (tag, text) = piece.cut('>')
    Element { tag, text: text else "" }
  })

  // The legend says which paint is which color.
  paints = ["486.1 nm", "587.6 nm", "656.3 nm"].map(label => {
    at = elements.find_where(each => each.text == label) else panic("the legend has each color")
    copy elements[at - 1].attribute("fill")
  })

  // A paint is #rrggbb, so blue is strongest in its last part, and red in its first.
  for color, paint in paints {
    parts: List<Str> = [paint[5..7], paint[3..5], paint[1..3]]
    expect parts.find_max_by(part => part) == color
  }

  expect_column(elements, paints, "Before", given)
  expect_column(elements, paints, "After", saved)
}

fn expect_column(elements: [Element], paints: [Text], title: Str, lens: Model) {
  heading = elements.first_where(each => each.text == title) else panic("a column has a title")
  var column = elements.filter(each => each.attribute("x") == heading.attribute("x"))
  column.sort_by(each => each.number("y"))

  // Under the title is the scale, and then each field's box and its caption.
  expect column.size == 2 + 2 * lens.fields.size
  ["Each", "box", "is", micrometers, "µm", "across."] =
    column[1].text.words().list() else panic("a column has a scale")
  for field, beam in lens.beams() {
    expect_dots(elements, paints, column[2 + 2 * field], number(micrometers) / 1e3, beam)
    count = beam.dots().size
    state: Text = if count == 0 { "dark" } else { "blur {blur([beam]) * 1e3} µm" }
    expect_lines(column[3 + 2 * field].text, [
      "{lens.fields[field]}°: {state}, {count} of 381 rays",
    ])
  }
}

fn expect_dots(elements: [Element], paints: [Text], box: Element, span: F64, beam: Beam) {
  side = box.number("width")
  expect box.number("height") == side
  middle = vec2(box.number("x") + side / 2.0, box.number("y") + side / 2.0)

  // Each dot in the box is measured from its middle, with y upward.
  var drawn = List<(Text, Vec2<F64>)>()
  for each in elements {
    if not each.tag.starts_with("circle ") { continue }
    offset = vec2(each.number("cx") - middle.x, middle.y - each.number("cy"))
    if max(offset.x.abs(), offset.y.abs()) < side / 2.0 {
      drawn.push((each.attribute("fill"), offset))
    }
  }

  dots = beam.dots()
  expect drawn.size == dots.size
  for at, (paint, offset) in drawn {
    expect paint == paints[dots[at].color]
    expect (offset - dots[at].offset.scale(side / span)).length() < 0.01
  }
}
