import ./samples { design_of }
import ./search { plenty, searched }

test "a lens is focused across distances at which it would miss its distortion" {
  set_time_limit(120s)

  // The chief rays cross the axis about 75 mm behind the lens, where the distortion has no bound.
  entered = design_of("""
    pupil 2
    fields 2
    focal-length 150
    max-distortion 5
    surface flat 150  air   2 stop
    surface 50   4*   crown 9
    surface -50  300* air   9
    """)
  expect entered.meets_all() and refocused(Attempt { design: entered }, plenty) is not none
}

test "a lens is left out of focus if its last thickness alone couldn't focus it" {
  set_time_limit(120s)
  text = "pupil 10\nfields 2\nfocal-length 150\nsurface 60 4* crown 8\nsurface -300 92"
  design = searched(text + each(" air 8", "* air 8 max=92"))
  expect not is_in_focus(design.picture) and design.lens.surfaces[0].thickness > 200.0
}
