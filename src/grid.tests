fn grid(spacing: Spacing) -> Grid { Grid { spacing } }

expect grid(0.1).has(each(8.1, -8.1, 0.0, -0.0, 570.3, 1e300, F64.infinity()))
expect not grid(0.1).has(each(8.15, 0.1 + 0.2, 30.200000000000003, 1e-300, F64.nan()))
expect grid(0.25).has(25.75) and not grid(0.25).has(4.1)
expect grid(0.000001).has(397.000001) and not grid(0.000001).has(240.1234567)
expect grid(10).has(-700.0) and not grid(10).has(8.0)
expect grid(3).has(3e300) and not grid(3).has(1e300)

expect grid(0.1).around(30.23, 2) == [30.1, 30.2, 30.3, 30.4]
expect grid(0.1).around(8.1, 1) == [8.1, 8.2]
expect grid(0.25).around(-0.0000001, 1) == [-0.25, 0.0]
expect grid(0.01).around(each(F64.infinity(), 1e300), 1) == []

type Nanometers = Int where -1_000_000_000_000 <= it <= 1_000_000_000_000

test "a length is a multiple just when its nanometers are" (
  spacing: Spacing,
  nanometers: Nanometers,
  is_rounded: Bool,
) {
  exact = if is_rounded { nanometers - nanometers % spacing.units } else { nanometers }
  length = "{exact}e-6".to_float() else panic("that's a number")
  expect grid(spacing).has(length) == (exact % spacing.units == 0)

  [below, above] = grid(spacing).around(length, 1) else panic("an F64 holds 13 digits")
  expect below <= length < above and (above - below).is_near(F64(spacing), 1e-9)
}
