// What a designer can require of the whole lens, and the figure that each is judged by.
import big { Integer }
import ./beams { rays_per_field }
import ./distortion { Sample }
import ./lens { Lens }
import ./picture { Picture, photograph }

// Where two conflict, the earlier one comes first.
pub table Kind | keyword: Str {
  length       | "max-length"
  distortion   | "max-distortion"
  light        | "min-light"
}

pub data Requirement { kind: Kind, limit: F64 }

// What each requirement asks, in README.md's words, without the figure that the code judges it by.
pub spec fn satisfies(lens: Lens, kind: Kind, limit: F64) -> Bool {
  opaque
  match kind {
    :length => written_length(lens) is some(length) and length <= limit
    :distortion => are_within(distortion.measure(lens), limit)
    :light => has_light(photograph(lens), lens.fields.size, limit)
  }
}

spec fn are_within(rows: [Sample], limit: F64) -> Bool {
  limit >= 0.0 and every row in rows {
    row.percent() is some(percent) and percent.is_finite() and percent.abs() <= limit
  }
}

spec fn has_light(picture: Picture, field_count: Int, limit: F64) -> Bool {
  field_count > 0 and every field in 0..field_count {
    F64(100 * picture.spot(field).tally().arrived) / 381.0 >= limit
  }
}

pub fn Requirement.is_met(self, lens: Lens, picture: Picture) -> Bool {
  claim if identical(picture, photograph(lens)) { result == satisfies(lens, @kind, @limit) }

  figure = @kind.figure(lens, picture) else return false
  if @kind is :light { figure >= @limit } else { figure <= @limit }
}

// The picture has to be the lens's own. Returns none if the figure can't be measured.
pub fn Kind.figure(self, lens: Lens, picture: Picture) -> F64? {
  match self {
    :length => written_length(lens)
    :distortion => largest_percent(distortion.measure(lens))
    :light => least_light(lens, picture)
  }
}

// Adds up the thicknesses in decimal, as they're written. In binary, 8.1 + 5.2 + 390.1 would be
// over a limit of 403.4.
pub fn written_length(lens: Lens) -> F64? {
  var terms = List<(Int, Int)>()
  for surface in lens.surfaces { terms.push(try surface.thickness.decimal_digits()) }
  finest = terms.map(((_, exponent)) => exponent).min() else return 0.0
  var total = Integer.from_int(0)
  for (digits, exponent) in terms {
    total = total.add(Integer.from_int(10).pow(exponent - finest).mul_int(digits))
  }

  "{total.decimal()}e{finest}".to_float()
}

fn largest_percent(rows: [Sample]) -> F64? {
  claim every limit: F64 {
    (result is some(figure) and figure <= limit) == are_within(rows, limit)
  }

  var largest = 0.0
  for row in rows {
    percent = try row.percent()
    if not percent.is_finite() { return none }
    largest = max(largest, percent.abs())
  }

  largest
}

fn least_light(lens: Lens, picture: Picture) -> F64? {
  claim every limit: F64 {
    (result is some(figure) and figure >= limit) == has_light(picture, lens.fields.size, limit)
  }

  List.filled_by(lens.fields.size, field => light(picture.spot(field).tally().arrived)).min()
}

// Returns the percentage of a field's rays that this many are.
pub fn light(arrived: Int) -> F64 { F64(100 * arrived) / F64(rays_per_field) }
