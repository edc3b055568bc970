// How far the picture is stretched or squeezed toward its edge.
import ./beams
import ./lens { Lens }
import ./paraxial
import ./rays { Bench }

// The real height is the green chief ray's, and is none if that ray isn't found or doesn't arrive.
// Both heights are on the actual image plane, so being out of focus doesn't count as distortion.
pub data Sample { degrees: F64, ideal_height: F64, real_height: F64? }

// This is positive for pincushion distortion, and negative for barrel.
pub fn Sample.percent(self) -> F64? { 100.0 * ((try @real_height) / @ideal_height - 1.0) }

const sample_count = 5

// Returns angles in equal steps out to the widest field, or none at all if that's on the axis.
pub fn angles(lens: Lens) -> List<F64> {
  widest = lens.fields.max() else panic("a lens has a field")
  if widest == 0.0 { return [] }
  List.filled_by(sample_count, at => widest * F64(at + 1) / F64(sample_count))
}

pub fn measure(lens: Lens) -> List<Sample> {
  bench = Bench(lens, :green)
  angles(lens).map(degrees => {
    fate = beams.chief_ray(lens, degrees).map(ray => bench.trace(ray))
    Sample {
      degrees,
      ideal_height: paraxial.image_height(lens, degrees),
      real_height: if fate is some(:arrived(landing)) { landing.point.y } else { none },
    }
  })
}
