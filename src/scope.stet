// The ways in which a stage of the search narrows the marks.
part of descent

pub type Scope =
  | last_thickness             // just the distance to the image
  | focusing                   // the radii and thicknesses that don't affect the focal length
  | without_inner_thicknesses  // the radii, the glasses and the last thickness

// Returns the design's marks, less those that are outside this scope.
pub fn Scope.marks(self, design: Design) -> List<Marks> {
  var marks = copy design.prescription.marks
  for at, edit each in marks {
    each.radius = each.radius and @covers(:curvature(at), design)
    each.thickness = each.thickness and @covers(:thickness(at), design)
    each.glass = each.glass and self is :without_inner_thicknesses
  }

  marks
}

pub fn Scope.variables(self, design: Design) -> List<Variable> { variables(@marks(design)) }

fn Scope.covers(self, variable: Variable, design: Design) -> Bool {
  is_last = variable == :thickness(design.lens.surfaces.size - 1)
  match self {
    :last_thickness => is_last
    :focusing => not variable.affects_power(design)
    :without_inner_thicknesses => is_last or variable is :curvature(_)
  }
}
