import ./samples { crown, flat, lens_of, surface }

test "a thick lens follows the lensmaker's equation" {
  lens = lens_of([surface(50.0, 6.0, crown), surface(-30.0, 40.0)])
  expected = 0.5 * (1.0 / 50.0 + 1.0 / 30.0 - 0.5 * 6.0 / (1.5 * 50.0 * 30.0))
  expect power(lens).is_near(expected, 1e-15)
}

test "a stop behind a plate looks closer than it is" {
  lens = Lens { ..lens_of([surface(flat, 6.0, crown), surface(flat, 40.0)]), stop: 1 }
  expect pupil_depth(lens) == 4.0
}

test "at the focus, the image height is the focal length times the angle's tangent" {
  lens = lens_of([surface(flat, 3.0, crown), surface(-25.0, 50.0)])
  expect image_height(lens, 45.0).is_near(50.0, 1e-12)
}
