import ./drawn { Small }
import ./grid { Grid }
import ./lens { Surface }
import ./rewriting
import ./samples { crown, design_of, fluorite, singlet_text, triplet_text }
import ./search { glass_names, glasses, plenty, searched }

// Returns the marked values that aren't multiples.
fn off_grid(spacing: Spacing, design: Design) -> List<F64> {
  var values = List<F64>()
  for at, marks in design.prescription.marks {
    if marks.radius { values.push(design.lens.surfaces[at].radius) }
    if marks.thickness { values.push(design.lens.surfaces[at].thickness) }
  }

  values.filter(value => not Grid { spacing }.has(value))
}

test "a fine grid costs next to no sharpness, even against a requirement" {
  set_time_limit(120s)
  text = triplet_text + each("", "max-length 54")
  design = searched(text, [], plenty, spacing: 0.001)
  expect design.has_focal_length() and design.meets_all() and off_grid(0.001, design) == []
  expect design.blur < 1.005 * searched(text).blur
}

const doublet_text = """
  pupil 10
  fields 0
  focal-length 100
  surface 60.3*  3   N-SK16 6
  surface -40.3* 2   F2     6
  surface flat*  95* air    6

  """

test "on a coarse grid, a lens is found that has the focal length and is in focus" {
  set_time_limit(120s)
  spacing = each(Spacing(0.25), Spacing(1))
  design = searched(doublet_text, [], plenty, spacing)
  expect design.has_focal_length() and off_grid(spacing, design) == []
  expect design.blur < 1.2 * searched(doublet_text).blur
}

test "a lens that's already at its sharpest is put on a fine grid, and is no blurrier" {
  set_time_limit(120s)
  sharp = searched(doublet_text)
  text = rewriting.rewrite(doublet_text, sharp.lens, glasses)
  entered = design_of(text)
  design = searched(text, [], plenty, spacing: 0.001)
  expect off_grid(0.001, entered).size == 4 and off_grid(0.001, design) == []
  expect design.has_focal_length() and design.blur <= entered.blur
}

test "a thickness with no multiple within its limits stays, and the others get onto the grid" {
  set_time_limit(120s)
  limits = each("min=2.01 max=2.09", "min=2.05 max=2.05")
  design =
    searched(doublet_text.replace("2   F2     6", "2.05* F2 6 {limits}"), [], plenty, spacing: 0.1)
  expect off_grid(0.1, design) == [2.05] and design.has_focal_length() and design.blur < 0.01
}

test "a thickness may go right up to a maximum or a length that's a multiple" {
  text = singlet_text.replace("*", "").replace("100 ", "80.03* ")
  design = searched(text + each(" max=90.1", "\nmax-length 94.1"), [], plenty, spacing: 0.1)
  expect design.lens.surfaces[1].thickness == 90.1
}

// Only its radius of -50.03 gives this the focal length that it has, on a grid of 0.1.
fn bent_singlet() -> Text {
  singlet_text.replace("flat*", "flat").replace("-50", "-50.03")
}

test "a radius stays off the grid to keep the focal length, and the lens is still focused" {
  design = searched(bent_singlet().replace("100*", "120.04*"), [], plenty, spacing: 0.1)
  expect off_grid(0.1, design) == [-50.03] and design.has_focal_length()
  expect design.blur < 1.01 * searched(bent_singlet()).blur
}

test "a swap is dropped if no multiple gives it the focal length, and the lens is still focused" {
  text = singlet_text.replace("flat*", "flat").replace("crown", "crown*").replace("100*", "120*")
  design = searched(text, [crown, fluorite], plenty, spacing: 1)
  expect glass_names(design) == ["crown", "air"] and design.has_focal_length()
  expect design.blur <= design_of(text.replace("120*", "{each(97..=100)}")).blur
}

test "a missed length is still met if no curve can change" {
  design = searched("{bent_singlet()}\nmax-length 90.05", [], plenty, spacing: 0.1)
  expect design.has_focal_length() and design.meets_all()
  expect design.lens.surfaces[1].thickness == 86.0
}

test "a focal length between two multiples is missed by as little as it can be" {
  design = searched("{bent_singlet()}\nfocal-length 120.6", [], plenty, spacing: 1)
  expect design.lens.surfaces[1].radius == -60.0 and not design.has_focal_length()
  expect off_grid(1, design) == [] and design.blur < 0.2
}

test "a grid's search widens for any added blur, if the focal error overflows" {
  set_time_limit(120s)
  text = """
    pupil 0.1
    fields 0
    min-glass 0.01
    focal-length 1.7e308
    surface 0.5297  0.0528* N-BK7 0.08
    surface -0.8381 0.5011* air   0.08
    """
  design = searched(text, [], plenty, spacing: 0.0001)
  expect design.lens.surfaces.map(each => each.thickness) == [0.0529, 0.5013]
}

test "a lens in focus stays there, and a value that costs nothing is still put on the grid" {
  text = "pupil 10\nfields 0\nsurface flat 2.5* air 10\nsurface flat 4 crown 10\n"
    + "surface -50 99* air 10"
  sharp = searched(text.replace("2.5*", "2.5"))
  design = searched(rewriting.rewrite(text, sharp.lens, glasses), [], plenty, spacing: 1)
  expect off_grid(1, design) == [sharp.lens.surfaces[2].thickness] and design.blur <= sharp.blur
}

test "the last try snaps the values that are left over, if the lens has room for that" {
  // The image is too far back, so the gaps may get shorter but no longer.
  (last, first) = each(("2.5*", "99.1"), ("2.95*", "97.6*"))
  entered = design_of("""
    pupil 2
    fields 0
    surface flat 4        crown 10
    surface -50  {first}  air   10
    surface flat {last}  air   10
    """)
  var search = GridSearch {
    snapper: Snapper { entered, grid: Grid { spacing: 1 } },
    best: Attempt { design: entered },
  }

  search.try_leftovers()
  expect off_grid(1, search.best.design) == [] and search.best.design.blur <= entered.blur
}

type Nudge = Int where 0 <= it <= 9

test "no value that's left off the grid could be moved onto it by itself" (
  nudges: [Nudge; 3],
  is_sharp: Bool,
  is_coarse: Bool,
) {
  set_time_limit(120s)
  var text = """
    pupil 6
    fields 0
    surface 8{nudges[0]}.05*    3.{nudges[1]}5* crown 4
    surface -10{nudges[2]}.125* 90.25*          air   4
    """
  if is_sharp { text = rewriting.rewrite(text, searched(text).lens, glasses) }
  entered = design_of(text)
  grid = Grid { spacing: if is_coarse { 5 } else { 0.1 } }
  design = searched(text, [], plenty, grid.spacing)
  for at, surface in design.lens.surfaces {
    for is_radius in [true, false] {
      value = if is_radius { surface.radius } else { surface.thickness }
      if grid.has(value) { continue }
      for multiple in grid.around(value, 1) {
        var lens = copy design.lens, judge = copy entered
        lens.surfaces[at] = if is_radius {
          Surface { ..surface, radius: multiple }
        } else {
          Surface { ..surface, thickness: multiple }
        }

        expect not judge.offer_on(grid, lens)
      }
    }
  }
}

// Each of these ends as a thick meniscus that's at both limits, and whose curves nearly cancel.
test "a fine grid costs under 5% of the blur, even at a lens's limits" (
  glass: Small,
  length: Small,
  focal_length: Small,
  is_finer: Bool,
) {
  set_time_limit(120s)
  text = """
    pupil 10
    fields 2
    focal-length {120 + focal_length}
    max-glass {16 - glass}
    max-length {99.5 + 0.5 * F64(length)}
    surface 58.6*   4.3*  N-BK7 8
    surface -288.8* 92.3* air   8
    """
  spacing = if is_finer { Spacing(0.01) } else { Spacing(0.02) }
  design = searched(text, [], plenty, spacing)
  expect design.has_focal_length() and design.meets_all() and off_grid(spacing, design) == []
  expect design.blur < 1.05 * searched(text).blur
}
