// Where a picture would be sharpest, if its image could be moved anywhere.
import ./picture { Picture }
import ./rays { Fate, Landing }

pub data Focus {
  shift: F64,    // from the image, away from the lens
  blur: F64,     // what's left there
  defocus: F64,  // the rest of the picture's blur, which adds in quadrature, with the shift's sign
}

// Moving the image couldn't take 5% off the blur.
pub fn is_in_focus(picture: Picture) -> Bool {
  focus = best_focus(picture)
  focus.blur >= 0.95 * focus.blur.hypot(focus.defocus)
}

// Each error moves in a straight line with the image plane, so the best plane has a closed form.
pub fn best_focus(picture: Picture) -> Focus {
  errors = picture.errors()
  drifts = Picture { fates: picture.fates.map(fate => slope_as_point(fate)) }.errors()
  var along = 0.0
  for at, drift in drifts { along += drift.dot(errors[at]) }
  spread = drifts.sum(drift => drift.length_squared())

  // Parallel rays look the same on every plane.
  shift = if spread > 1e-20 { -along / spread } else { 0.0 }
  var squares = 0.0
  for at, drift in drifts {
    squares += (errors[at] + drift.scale(shift)).length_squared()
  }

  count = F64(errors.size)
  Focus { shift, blur: (squares / count).sqrt(), defocus: shift * (spread / count).sqrt() }
}

fn slope_as_point(fate: Fate) -> Fate {
  if fate is :arrived(landing) {
    :arrived(Landing { ..landing, point: landing.slope })
  } else {
    fate
  }
}
