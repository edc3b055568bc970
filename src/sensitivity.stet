// Finds the surfaces that have to be made most carefully, by making one small error at a time.
import parallel
import ./beams
import ./design { Design }
import ./focus { best_focus }
import ./glass { Color }
import ./lens { Lens }
import ./rays { Bench }

// Errors that are usual in a workshop. Each is tried in both directions.
pub table Error | size: F64 | unit: Str {
  curve         | 0.002     | " mm deep at the rim"
  thickness     | 0.05      | " mm"
  tilt          | 0.05      | "°"
  index         | 0.0005    | ""
}

// How much the blur grows with each of `Error.all`. That's infinite if a ray is lost.
pub data Sensitivity { surface: Int, growths: List<F64> }

// Independent errors add in quadrature.
pub fn Sensitivity.total(self) -> F64 { @growths.sum(growth => growth * growth).sqrt() }

// Returns every surface, the most sensitive first. A built lens gets focused, so each blur is
// measured at its own best focus.
pub fn rank(design: Design) -> List<Sensitivity> {
  launches = beams.launch(design.lens)
  nominal = best_focus(design.picture).blur
  ranking = parallel.filled_by(design.lens.surfaces.size, at => Sensitivity {
    surface: at,
    growths: Error.all.map(error => {
      var growth = 0.0
      for amount in [error.size, -error.size] {
        benches = Color.all.map(color => bench_with(design.lens, color, at, error, amount))
        picture =
          design.picture.retrace(launches, benches, (_, _, _) => {}) else return F64.infinity()
        growth = max(growth, best_focus(picture).blur - nominal)
      }

      growth
    }),
  })

  ranking.sorted_by(each => -each.total())
}

fn bench_with(take lens: Lens, color: Color, at: Int, error: Error, amount: F64) -> Bench {
  var tilt = 0.0
  edit surface = lens.surfaces[at]
  match error {
    :curve => {
      depth = surface.sag(surface.aperture) + amount
      surface.radius = (surface.aperture.powi(2) + depth * depth) / (2.0 * depth)
    }
    :thickness => surface.thickness += amount
    :tilt => tilt = amount.to_radians()
    :index => if not surface.glass.is_air() {
      surface.glass.blue += amount
      surface.glass.green += amount
      surface.glass.red += amount
    }
  }

  Bench(lens, color).tilted(at, tilt)
}
