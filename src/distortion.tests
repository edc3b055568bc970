import ./samples { crown, flat, lens_of, surface }

fn edge_percent(lens: Lens) -> F64 { measure(lens)[4].percent() else panic("the ray arrives") }

test "a pinhole has no distortion, and a pinhole on a block of glass has Snell's" {
  expect edge_percent(lens_of([surface(flat, 20.0)], fields: [30.0, 0.0])).abs() < 1e-12

  angle = 30.0.to_radians()
  expected = 100.0 * ((angle.sin() / 1.5).asin().tan() / (angle.tan() / 1.5) - 1.0)
  block = lens_of([surface(flat, 20.0, crown)], fields: [30.0])
  expect edge_percent(block).is_near(expected, 1e-9)
}

test "a stop in front of a singlet gives barrel distortion, and one behind it gives pincushion" {
  glass = surface(50.0, 4.0, crown)
  in_front = lens_of([surface(flat, 15.0), glass, surface(-50.0, 49.0)], fields: [15.0])
  behind = lens_of([glass, surface(-50.0, 15.0), surface(flat, 34.0)], fields: [15.0])
  expect edge_percent(in_front) < -1.0
  expect edge_percent(Lens { ..behind, stop: 2 }) > 1.0
}

test "a blocked chief ray has no distortion to report" {
  samples = measure(lens_of([surface(flat, 20.0), surface(flat, 5.0)], fields: [40.0]))
  expect samples.map(sample => sample.percent() is none) == [false, false, false, true, true]
}

expect measure(lens_of([surface(flat, 20.0)])).is_empty()
