// The widest beam along the axis whose light all arrives, including the light between the rings of
// rays. A lens is the same all the way around, so one ray stands for a whole ring.
import vectors { vec3 }
import ./beams { inside_rim }
import ./course { follow }
import ./glass { Color }
import ./lens { Lens }
import ./rays { Bench, Ray }

// Returns the pupil if all of it gets through in each color, and otherwise the diameter that does,
// rounded down to 0.001 mm. Returns none if no field is on the axis.
pub fn clear_width(lens: Lens) -> F64? {
  if not lens.fields.has(0.0) { return none }

  var width = lens.pupil
  for color in Color.all {
    // A narrower beam is scanned more finely, so each is scanned again.
    bench = Bench(lens, color)
    while width > 0.0 and narrowest_lost(lens, bench, width) is some(lost) {
      width = edge_inside(bench, lost)
    }
  }

  width
}

// The light of one color that enters at one diameter.
pub data Ring { color: Color, diameter: F64 }

// Returns the rings that a change to the lens would lose first, in a beam this wide. The pupil's
// own rim is left out, since it's among the launched rays.
pub fn rings_at_risk(lens: Lens, width: F64) -> List<Ring> {
  Color.all.flat_map(color => {
    var diameters = pinches(lens, Bench(lens, color), width)
    if width < lens.pupil { diameters.push(width) }
    diameters.map(diameter => Ring { color, diameter })
  })
}

// Returns the margins by which it arrives. These only steer the search.
pub fn Ring.clearances(self, lens: Lens) -> List<F64> {
  follow(lens, Bench(lens, @color), ray_on(@diameter)).clearances
}

// Within one color, a ring is named by its diameter as it enters.
fn ray_on(ring: F64) -> Ray {
  Ray { position: vec3(0.0, ring / 2.0 * inside_rim, 0.0), direction: vec3(0.0, 0.0, 1.0) }
}

fn arrives(bench: Bench, ring: F64) -> Bool { bench.trace(ray_on(ring)) is :arrived(_) }

fn narrowest_lost(lens: Lens, bench: Bench, width: F64) -> F64? {
  (scan(width) + pinches(lens, bench, width)).filter(ring => not arrives(bench, ring)).min()
}

// Returns a multiple of 0.001 mm that's under a lost ring, and is the last before the light stops.
fn edge_inside(bench: Bench, lost: F64) -> F64 {
  var inside = 0.0, outside = lost
  loop {
    middle = (inside / 2.0 + outside / 2.0).round_to(3)
    if not (inside < middle < outside) { return inside }
    if arrives(bench, middle) { inside = middle } else { outside = middle }
  }
}

const scan_steps = 16

// Returns rings from the axis to the rim. The last but one shows which way things change at the
// rim.
fn scan(width: F64) -> List<F64> {
  List.filled_by(scan_steps, at => width * (F64(at) / F64(scan_steps))) + [width * 0.999999, width]
}

// Near a focus, the rim's rays can clear an aperture that blocks a ring farther in, however thin
// that ring is. Returns each ring that comes nearer to being lost than those on both sides of it.
fn pinches(lens: Lens, bench: Bench, width: F64) -> List<F64> {
  rings = scan(width)
  rows = rings.map(ring => follow(lens, bench, ray_on(ring)).clearances)
  var found = List<F64>()
  for i in 1..rings.size - 1 {
    for at, clearance in rows[i] {
      is_dip = clearance < rows[i - 1][at] and clearance <= rows[i + 1][at]

      // One that has half of the middle ray's clearance left is in no danger.
      if is_dip and clearance < rows[0][at] / 2.0 {
        found.push(tightest_near(rings[i], width, ring => {
          follow(lens, bench, ray_on(ring)).clearances[at]
        }))
      }
    }
  }

  found
}

// Returns the ring that has the least clearance, within one step of the scan.
fn tightest_near(start: F64, width: F64, clearance: fn(F64) -> F64) -> F64 {
  var tightest = start, step = width / F64(scan_steps)
  for _ in 0..16 {
    step /= 2.0
    for ring in [tightest - step, min(tightest + step, width)] {
      if clearance(ring) < clearance(tightest) { tightest = ring }
    }
  }

  tightest
}
