import ./samples { cooke_triplet, crown, flat, lens_of, surface }

test "each color of each field gets the whole pattern" {
  launches = launch(cooke_triplet())
  field = each(0..3)
  color = each(Color.all)
  beam = launches.filter(launch => launch.field == field and launch.color == color)
  expect beam.map(launch => launch.pupil_point) == pattern
}

test "the chief ray goes through the center of the stop, even at a wide angle" {
  lens = Lens {
    ..lens_of([
      surface(40.0, 2.0, crown, 30.0),
      surface(13.0, 20.0, aperture: 12.9),
      surface(flat, 9.0),
    ]),
    stop: 2,
  }

  height = height_at(Bench(lens, :green), 2, chief_ray(lens, each(0.0, 1.0, 30.0, 70.0)))
  expect height is some(miss) and miss.abs() < 1e-9
}
