// The spacing that a workshop's drawing keeps to, and the lengths that are multiples of it.
import big { Division, Integer, power }
import ./lens { Lens }

pub type Millimeters = Decimal(6)
pub type Spacing = Millimeters where 0 < it <= 10, "has to be over 0 and at most 10"

pub data Grid { spacing: Spacing }

// The length's shortest decimal digits and the spacing, counted in a unit that makes both whole,
// divide with nothing left over.
pub spec fn is_multiple(length: F64, spacing: Spacing) -> Bool {
  opaque
  (digits, exponent) = length.decimal_digits() else return length == F64.infinity()
  unit = min(exponent, -6)
  divides(spacing.units * power(10, -6 - unit), digits * power(10, exponent - unit))
}

spec fn divides(divisor: Int, dividend: Int) -> Bool {
  opaque
  divisor > 0 and dividend % divisor == 0
}

proof fn remainder_decides(dividend: Integer, divisor: Integer, division: Division) {
  require division.quotient.value() * divisor.value() + division.remainder.value()
    == dividend.value()
  require 0 <= division.remainder.value() < divisor.value()
  claim divides(divisor.value(), dividend.value()) == (division.remainder.value() == 0)
}

// Says whether a length is a whole multiple in decimal, as it's written. In binary, 8.1 wouldn't be
// a multiple of 0.1. A flat's radius is a multiple of anything.
pub fn Grid.has(self, length: F64) -> Bool {
  claim result == is_multiple(length, @spacing)

  (digits, exponent) = length.decimal_digits() else return length == F64.infinity()
  ten = Integer.from_int(10)
  dividend = ten.pow(max(exponent + 6, 0)).mul_int(digits)
  divisor = ten.pow(max(-exponent - 6, 0)).mul_int(@spacing.units)
  division = dividend.div_rem_floor(divisor) else panic("a spacing isn't 0")
  proof remainder_decides(dividend, divisor, division)
  division.remainder.is_zero()
}

// Returns up to this many multiples on each side of a length, in order. One that's exactly at it
// counts as below. There are fewer if they'd need more digits than an F64 holds.
pub fn Grid.around(self, length: F64, count: Int) -> List<F64> {
  rounded = Millimeters.from_float(length, :floor) else return []
  below = rounded.units.floor_div(@spacing.units)
  List
    .filled_by(2 * count, at => below - count + 1 + at)
    .filter_map(times => F64.from_decimal(try times.checked_mul(@spacing.units), -6))
    .filter(multiple => @has(multiple))
}

// Says whether each radius and thickness that differs in a variation of a lens is a multiple.
pub fn Grid.allows(self, entered: Lens, lens: Lens) -> Bool {
  claim result == changes_only_to_multiples(self, entered, lens)

  lens.surfaces.size == entered.surfaces.size and every at, surface in lens.surfaces {
    (surface.radius == entered.surfaces[at].radius or @has(surface.radius))
      and (surface.thickness == entered.surfaces[at].thickness or @has(surface.thickness))
  }
}

pub spec fn changes_only_to_multiples(grid: Grid, entered: Lens, lens: Lens) -> Bool {
  lens.surfaces.size == entered.surfaces.size and every at, was in entered.surfaces {
    now = lens.surfaces[at]
    (if now.radius != was.radius { is_multiple(now.radius, grid.spacing) })
      and if now.thickness != was.thickness { is_multiple(now.thickness, grid.spacing) }
  }
}
