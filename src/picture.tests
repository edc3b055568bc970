import ./paraxial
import ./samples { cooke_triplet, crown, flat, lens_of, surface }

test "the Cooke triplet has its known focal length and spot sizes" {
  expect (1.0 / paraxial.power(cooke_triplet())).is_near(50.02, 0.01)
  picture = photograph(cooke_triplet())
  expect picture.tally() == Tally { arrived: 1143, blocked: 0, reflected: 0 }
  expect picture.spot(0).blur() is some(center) and 0.004 < center < 0.007
  expect picture.spot(1).blur() is some(zone) and 0.014 < zone < 0.019
}

test "with no lens, the blur is that of the pupil's pattern, wherever the spot lands" {
  picture = photograph(lens_of([surface(flat, 50.0)], fields: [0.0, 30.0]))
  squares = 6.0 * (1.0 + 8.0 + 27.0 + 64.0 + 125.0 + 216.0) / 36.0
  expect picture.blur() is some(blur) and blur.is_near(5.0 * (squares / 127.0).sqrt(), 1e-7)
}

test "an aperture as wide as the beam blocks nothing, and a narrower one blocks the outer ring" {
  expect photograph(lens_of([surface(flat, 5.0, aperture: 5.0)])).tally().blocked == 0
  expect photograph(lens_of([surface(flat, 5.0, aperture: 4.9)])).tally().blocked == 3 * 36
}

test "all three fates are counted" {
  lens = lens_of([surface(flat, 9.0, crown, 11.0), surface(-13.0, 5.0, aperture: 11.0)], 24.0)
  expect photograph(lens).tally() == Tally { arrived: 3 * 61, blocked: 3 * 36, reflected: 3 * 30 }
}

test "any one ray is enough to light its field, and no other" {
  arrived = photograph(cooke_triplet()).fates[0]
  var picture = Picture { fates: List.filled(3 * 381, each(Fate.blocked(0), Fate.reflected(0))) }
  picture.fates[381 + each(0..381)] = arrived
  expect picture.is_dark(0) and not picture.is_dark(1) and picture.is_dark(2)
}

test "a dark field has no blur, and adds none" {
  lens = lens_of([surface(flat, 50.0), surface(flat, 5.0)], fields: [0.0, 45.0])
  picture = photograph(lens)
  expect picture.spot(1).blur() is none
  expect picture.blur() == picture.spot(0).blur()
}
