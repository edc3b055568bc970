import ./picture { photograph }
import ./samples { cooke_triplet, crown, flat, lens_of, surface }

fn figure_of(kind: Kind, lens: Lens) -> F64? { kind.figure(lens, photograph(lens)) }

fn meets(lens: Lens, kind: Kind, limit: F64) -> Bool {
  Requirement { kind, limit }.is_met(lens, photograph(lens))
}

fn gaps(thicknesses: [F64]) -> Lens { lens_of(thicknesses.map(each => surface(flat, each))) }

expect written_length(gaps([8.1, 5.2, 390.1])) == 403.4
expect written_length(gaps([0.0, 300.0, 1e-7])) == 300.0000001
expect written_length(gaps([1e300, 5e-324])) == 1e300
expect written_length(gaps([1.7e308, 1.7e308])) is none

type Nanometers = Int where 0 <= it <= 1_000_000_000

fn millimeters(length: Int) -> F64 { F64.from_decimal(length, -6) }

test "any thicknesses meet the length that they add up to, and no less" (lengths: [Nanometers; 6]) {
  lens = gaps(lengths.map(length => millimeters(length)))
  expect meets(lens, :length, millimeters(lengths.sum()))
  expect not meets(lens, :length, millimeters(lengths.sum()).nextafter(-1.0))
}

test "the distortion is the largest row's, without its sign" {
  block = lens_of([surface(flat, 20.0, crown)], fields: [30.0, 0.0])
  edge = distortion.measure(block)[4].percent() else panic("the ray arrives")
  expect edge < 0.0 and figure_of(:distortion, block) == -edge
  expect meets(block, :distortion, -edge)
  expect not meets(block, :distortion, (-edge).nextafter(0.0))
}

test "the distortion is 0 with no field off the axis, and is never met with a row missing" {
  expect meets(Lens { ..cooke_triplet(), fields: [0.0] }, :distortion, 0.0)
  blocked = lens_of([surface(flat, 20.0), surface(flat, 5.0)], fields: [40.0])
  expect figure_of(:distortion, blocked) is none and not meets(blocked, :distortion, 1e300)
}

test "the light is the lowest field's, wherever that's listed" {
  window = lens_of([surface(flat, 20.0), surface(flat, 5.0)], fields: [0.0, 25.0, 20.0])
  arrived = photograph(window).spot(1).tally().arrived
  expect 0 < arrived < photograph(window).spot(2).tally().arrived
  share = F64(arrived) * 100.0 / 381.0
  expect figure_of(:light, window) == share
  expect meets(window, :light, share) and not meets(window, :light, share.nextafter(100.0))
  expect meets(Lens { ..window, fields: [0.0] }, :light, 100.0)
  expect meets(Lens { ..window, fields: [0.0, 60.0] }, :light, 0.0)
}
