import ./lens { Surface }
import ./samples { cooke_triplet, crown, design_of, flat, lens_of, off_center_text, surface }

test "each color of each field gets the whole pattern" {
  launches = launch(cooke_triplet())
  field = each(0..3)
  color = each(Color.all)
  beam = launches.filter(launch => launch.field == field and launch.color == color)
  expect beam.map(launch => launch.pupil_point) == pattern
}

test "the chief ray goes through the center of the stop, even at a wide angle" {
  lens = Lens {
    ..lens_of([
      surface(40.0, 2.0, crown, 30.0),
      surface(13.0, 20.0, aperture: 12.9),
      surface(flat, 9.0),
    ]),
    stop: 2,
  }

  expect goes_through_stop(lens, each(0.0, 1.0, 30.0, 70.0))
}

fn goes_through_stop(lens: Lens, degrees: F64) -> Bool {
  ray = chief_ray(lens, degrees) else return false
  height_at(Bench(lens, :green), lens.stop, ray) is some(miss) and miss.abs() < 1e-9
}

test "the chief ray is found however narrow the beam is" {
  lens = Lens { ..cooke_triplet(), pupil: each(0.1, 0.01, 0.001, 1e-6) }
  expect goes_through_stop(lens, each(5.0, 14.0, 20.0, 30.0))
}

test "the chief ray is found where a quarter of the angle is too far to go at once" {
  surfaces: List<Surface> = [
    surface(22.0, 30.0, crown, 18.0),
    surface(-30.0, 11.0, aperture: 24.0),
    surface(-40.0, 11.0, crown, 32.0),
    surface(-37.0, 31.0, aperture: 29.0),
  ]
  expect goes_through_stop(Lens { ..lens_of(surfaces), stop: 3 }, 33.0)
}

test "the beam along the axis is aimed even if the stop is at the focus" {
  surfaces: List<Surface> = [surface(flat, 3.0, crown), surface(-32.0, 64.0), surface(flat, 5.0)]
  expect goes_through_stop(Lens { ..lens_of(surfaces), stop: 2 }, 0.0)
}

test "with no chief ray, the whole beam heads for where the widest one that's found does" {
  lens = design_of(off_center_text).lens
  expect chief_ray(lens, 10.0) is none

  // The stages are multiples of the shortest.
  found = List.filled_by(128, at => chief_ray(lens, 10.0 * F64(at) / 128.0)).filter_map(ray => ray)
  widest = found.last() else panic("the axis has a chief ray")
  for each in launch(lens)[rays_per_field..] {
    expect each.ray.position.z.is_near(widest.position.z, 1e-6)
    expect each.ray.direction.y == 10.0.to_radians().sin()
  }
}

test "a ray that crosses the stop's center from a folded beam isn't taken for the chief ray" {
  lens = design_of(off_center_text).lens

  // Rays that are traced backward from the center of the stop leave at no more than 6.23°.
  for tenth in 0..=100 {
    expect (chief_ray(lens, F64(tenth) / 10.0) is none) == (tenth > 62)
  }
}
