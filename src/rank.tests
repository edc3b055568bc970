import ./samples { design_of, singlet_text }

// The focus is about 99 mm behind the lens.
fn at_distance(distance: Int, lines: Str = "") -> Design {
  design_of(singlet_text.replace("100*", "{distance}*") + lines)
}

test "missing a requirement by less comes before the blur in a pursuit, but not on a grid" {
  sharp = at_distance(99, "\nmax-length 50")
  short = at_distance(60, "\nmax-length 50")
  entered = at_distance(200, "\nmax-length 50")
  expect in_pursuit(short) < in_pursuit(sharp)
  expect on_grid(sharp, entered, 0) < on_grid(short, entered, 0)
}

test "a multiple comes before the blur, unless that's worse than it was entered" {
  entered = at_distance(110)
  sharp = on_grid(at_distance(99), entered, off_grid: 1)
  expect on_grid(at_distance(105), entered, off_grid: 0) < sharp
  expect on_grid(at_distance(115), entered, off_grid: 0) > sharp
}
