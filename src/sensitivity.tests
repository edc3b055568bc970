import ./descent
import ./samples { design_of, singlet_text }

test "the best focus is the one that a descent finds" {
  var design = design_of(singlet_text.replace("flat*", "flat").replace("-50*", "-50"))
  predicted = best_focus(design.picture).blur
  _ = descent.descend(edit design, 100)
  expect design.blur.is_near(predicted, 1e-7)
}

test "errors that refocusing undoes, or that are in thin air, cost nothing" {
  ranking = rank(design_of("{singlet_text}\nsurface flat 1 air 10"))
  expect ranking[0].total() > ranking[1].total() > 1e-5
  expect ranking[2].surface == 2 and ranking[2].total() < 1e-12
  expect sensitivity_of(1, ranking).growths[Int(Error.thickness)] < 1e-12
}

fn sensitivity_of(surface: Int, ranking: [Sensitivity]) -> Sensitivity {
  ranking.first_where(each => each.surface == surface) else panic("every surface is ranked")
}

test "a curve's error costs what making the lens that way does" {
  // A radius of 25 m is 2 µm deep at 10 mm from the axis.
  blurs = ["flat", "25000", "-25000"].map(radius => {
    best_focus(design_of(singlet_text.replace("flat*", radius)).picture).blur
  })

  growth = sensitivity_of(0, rank(design_of(singlet_text))).growths[Int(Error.curve)]
  expect growth > 1e-7 and growth.is_near(max(blurs[1], blurs[2]) - blurs[0], 1e-12)
}

test "an error that loses a ray ranks first, and isn't taken for a gain" {
  // The blue rim ray is just short of total reflection at the second surface.
  ranking = rank(design_of("""
    pupil 15.788
    fields 0
    surface flat 9 crown 10
    surface -12  5 air   10
    """))
  expect ranking.all(each => each.total() == F64.infinity())
}
