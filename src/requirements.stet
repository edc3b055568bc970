// What a designer can require of the whole lens, and the figure that each is judged by.
import big { Integer }
import ./beams { rays_per_field }
import ./distortion
import ./lens { Lens }
import ./picture { Picture }

// Where two conflict, the earlier one comes first.
pub table Kind | keyword: Str {
  length       | "max-length"
  distortion   | "max-distortion"
  light        | "min-light"
}

pub data Requirement { kind: Kind, limit: F64 }

pub fn Requirement.is_met(self, lens: Lens, picture: Picture) -> Bool {
  figure = @kind.figure(lens, picture) else return false
  if @kind is :light { figure >= @limit } else { figure <= @limit }
}

// The picture has to be the lens's own. Returns none if the figure can't be measured.
pub fn Kind.figure(self, lens: Lens, picture: Picture) -> F64? {
  match self {
    :length => written_length(lens)
    :distortion => largest_distortion(lens)
    :light => least_light(lens, picture)
  }
}

// Adds up the thicknesses in decimal, as they're written. In binary, 8.1 + 5.2 + 390.1 would be
// over a limit of 403.4.
pub fn written_length(lens: Lens) -> F64? {
  var terms = List<(Int, Int)>()
  for surface in lens.surfaces { terms.push(try surface.thickness.decimal_digits()) }
  finest = terms.map(((_, exponent)) => exponent).min() else return 0.0
  var total = Integer.from_int(0)
  for (digits, exponent) in terms {
    total = total.add(Integer.from_int(10).pow(exponent - finest).mul_int(digits))
  }

  "{total.decimal()}e{finest}".to_float()
}

fn largest_distortion(lens: Lens) -> F64? {
  var largest = 0.0
  for sample in distortion.measure(lens) {
    percent = try sample.percent()
    if not percent.is_finite() { return none }
    largest = max(largest, percent.abs())
  }

  largest
}

fn least_light(lens: Lens, picture: Picture) -> F64? {
  List.filled_by(lens.fields.size, field => light(picture.spot(field).tally().arrived)).min()
}

// Returns the percentage of a field's rays that this many are.
pub fn light(arrived: Int) -> F64 { F64(100 * arrived) / F64(rays_per_field) }
