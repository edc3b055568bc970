// Where a ray would go if nothing blocked it, and how near it comes to being lost on the way.
import ./lens { Lens }
import ./rays { Bench, Ray }

pub data Course {
  // Each surface has two: from its aperture, as a fraction of the pupil, and from total reflection.
  clearances: List<F64>,
  height: F64?,  // on the image
}

pub fn Course.unknown(lens: Lens) -> Course {
  Course { clearances: List.filled(2 * lens.surfaces.size, F64.nan()), height: none }
}

pub fn follow(lens: Lens, bench: Bench, ray: Ray) -> Course {
  var course = Course.unknown(lens)
  fate = bench.survey(ray, (at, point, sine) => {
    course.clearances[2 * at] = (lens.surfaces[at].aperture - point.xy().length()) / lens.pupil
    course.clearances[2 * at + 1] = 1.0 - sine
  })

  if fate is :arrived(landing) { course.height = landing.point.y }
  course
}
