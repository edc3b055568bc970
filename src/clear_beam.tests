import ./model
import ./samples { design_of, flat, lens_of, surface }

fn through_window(pupil: F64, aperture: F64) -> F64? {
  clear_width(lens_of([surface(flat, 5.0, aperture: aperture)], pupil))
}

test "the clear width is the whole pupil, or else is rounded down" {
  expect through_window(10.0, 5.0) == 10.0
  expect through_window(10.0, 4.99999) == 9.999
  expect through_window(10.0005, 5.00025) == 10.0005
  expect through_window(10.0005, 5.0001) == 10.0
  expect through_window(10.0, 0.0004) == 0.0
  expect through_window(0.0005, 1.0) == 0.0005
  expect through_window(25.401, 12.7) == 25.4
  expect through_window(1e6, 0.35) == 0.7
  expect through_window(1.7e308, 12.7) == 25.4
}

test "a lens that loses even its middle ray has a clear width of 0" {
  expect clear_width(lens_of([surface(5e-324, 5.0)])) == 0.0
}

// The pinhole is near where the rim's rays cross the axis, so those farther in pass it less easily.
fn pinhole_text(distance: F64, aperture: F64) -> Text {
  """
    pupil 5
    fields 0
    surface flat 3          crown 4
    surface -6   {distance} air   4
    surface flat 1          air   {aperture}
    """
}

fn modeled_width(text: Str) -> F64? {
  model.read(text, "crown,1.52,1.5,1.49").clear_width(stride: 1)
}

test "a thin ring that's lost ends the clear beam, though every launched ray arrives" {
  text = pinhole_text(9.5, 0.24379)
  design = design_of(text)
  expect design.picture.tally().blocked == 0
  expect clear_width(design.lens) == modeled_width(text) and modeled_width(text) != 5.0
}

type Hundredths = Int where 0 <= it <= 400

test "the clear width is what trying each micrometer finds" (
  distance: Hundredths,
  aperture: Hundredths,
) {
  text = pinhole_text(8.0 + F64(distance) / 100.0, 0.05 + F64(aperture) / 500.0)
  expect clear_width(design_of(text).lens) == modeled_width(text)
}
