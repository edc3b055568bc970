// How far a lens is inside a requirement, as margins that change smoothly with it. A negative one
// has gone too far, and a NaN can't be measured. These only steer the search, and judge nothing.
import ./beams
import ./course { Course, follow }
import ./distortion { Sample }
import ./glass { Color }
import ./lens { Lens }
import ./paraxial
import ./rays { Bench }
import ./requirements { Requirement }

// `strays` are the lost rays that are wanted back. Those that arrive are kept anyway, so the light
// needs no margins for them.
pub fn margins(requirement: Requirement, lens: Lens, strays: [Int] = []) -> List<F64> {
  match requirement.kind {
    :length => length_margins(requirement.limit, lens)
    :distortion => distortion_margins(requirement.limit, lens)
    :light => clearances(lens, strays).join([])
  }
}

fn length_margins(limit: F64, lens: Lens) -> List<F64> {
  headroom = (limit - lens.surfaces.sum(surface => surface.thickness)) / lens.pupil

  // A limit that's too far off to measure is as good as none.
  if headroom.is_finite() { [headroom] } else { [] }
}

// Each row has to be within the limit either way, and its chief ray has to be found and to arrive.
fn distortion_margins(limit: F64, lens: Lens) -> List<F64> {
  // The margins are fractions of the limit, so that a tight one is approached just as closely.
  unit = max(limit, 0.01)
  bench = Bench(lens, :green)
  var found = List<F64>()
  for degrees in distortion.angles(lens) {
    chief = beams.chief_ray(lens, degrees)
    course = chief.map(ray => follow(lens, bench, ray)) else Course.unknown(lens)

    // A chief ray that's found gives no warning of being lost, so its margin is just a wide one.
    found.push(if chief is none { -beams.aim_error(lens, degrees) / lens.pupil } else { 1.0 })

    ideal_height = paraxial.image_height(lens, degrees)
    percent = Sample { degrees, ideal_height, real_height: course.height }.percent() else F64.nan()
    found += [(limit - percent) / unit, (limit + percent) / unit]
    found += course.clearances
  }

  found
}

// Returns the margins by which each of these rays arrives. They're named as in `beams.launch`.
pub fn clearances(lens: Lens, rays: [Int]) -> List<List<F64>> {
  if rays.is_empty() { return [] }

  launches = beams.launch(lens)
  benches = Color.all.map(color => Bench(lens, color))
  rays.map(ray => follow(lens, benches[Int(launches[ray].color)], launches[ray].ray).clearances)
}
