import vectors { vec2 }
import ./rays { Fate, Landing }
import ./samples { design_of, singlet_text }

test "there's a dot for each ray that arrived, and a dark field says so" {
  before = design_of(singlet_text)
  after = design_of(singlet_text.replace("0 2", "0 45") + "\nsurface flat 1 air 9")
  svg = draw(before, after)
  expect svg.count("<circle") == 3 + 762 + 381
  expect svg.count(paint(each(Color.all))) == 1 + 3 * 127
  expect svg.contains("45°: dark, 0 of 381 rays")
}

test "a box holds its spot without dwarfing it" (nanometers: u32) {
  farthest = (F64(nanometers) + 1.0) / 1e6
  expect 2.0 * farthest < box_span(farthest) < 3.2 * farthest
}

test "up is away from the axis" {
  landings = [-1.0, 1.0].map(y => Landing { point: vec2(0.0, y), slope: vec2(0.0, 0.0) })
  spot = Picture { fates: landings.map(landing => Fate.arrived(landing)) }
  expect dots(spot, 10.0, 50, 50)[1].text().contains(`cx="50" cy="40"`)
}

expect box_span(0.0) > 0.0
