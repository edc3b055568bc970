// What the generated tests draw, and the prescriptions that they make from it.
pub type Small = Int where 0 <= it <= 3
pub type Offset = Int where -4 <= it <= 4

pub fn star(is_marked: Bool) -> Str {
  if is_marked { "*" } else { "" }
}

pub type Bend = Int where -8 <= it <= 8

// One surface. The marks are for its radius, its thickness and its glass.
pub data Row { bend: Bend, gap: Small, aperture: Small, marks: [Bool; 3] }

// The plain model can only follow rays through gentle curves.
pub type TameRow = Row where -4 <= it.bend <= 4

// Both often lose rays. A tame lens of tame rows can always be made, and a harsh one is often near
// its limits or past them.
pub table Build | settings: Str                           | longest_radius: Int | least_gap: Int | second_glass: Str {
  tame          | "pupil 7\nfocal-length 60"              | 120                 | 3              | "flint"
  harsh         | "pupil 8\nfocal-length 30\nmin-glass 2" | 100                 | 4              | "crown"
}

// Makes two lenses with a gap between them, from four rows.
pub fn rough_text(build: Build, rows: [Row], field: Int, stop: Int? = none) -> Text {
  var text = "{build.settings}\nfields {field}\n"
  for at, row in rows {
    stars = row.marks.map(star)
    radius: Text = if row.bend == 0 { "flat" } else { "{build.longest_radius / row.bend}" }
    thickness = build.least_gap + row.gap
    glass: Text = match at {
      0 => "crown{stars[2]}"
      2 => "{build.second_glass}{stars[2]}"
      else => "air"
    }

    text.add("surface {radius}{stars[0]} {thickness}{stars[1]} {glass} {3 + row.aperture}")
    text.add(if stop == at { " stop\n" } else { "\n" })
  }

  text
}
