// Lenses for the tests to share.
import ./design { Design }
import ./glass { Glass, air }
import ./lens { Lens, Surface }
import ./prescription

pub const flat = F64.infinity()
pub const crown = Glass { name: "crown", blue: 1.52, green: 1.5, red: 1.49 }
pub const fluorite = Glass { name: "fluorite", blue: 1.437, green: 1.434, red: 1.432 }

pub fn surface(radius: F64, thickness: F64, glass: Glass = air, aperture: F64 = 10.0) -> Surface {
  minimum = if glass.is_air() { 0.0 } else { 1.0 }
  Surface { radius, thickness, glass, aperture, minimum, maximum: none }
}

pub fn lens_of(surfaces: List<Surface>, pupil: F64 = 10.0, fields: List<F64> = [0.0]) -> Lens {
  Lens { surfaces, stop: 0, pupil, fields }
}

pub const sk16 = Glass { name: "N-SK16", blue: 1.62756, green: 1.62041, red: 1.61727 }
pub const bk7 = Glass { name: "N-BK7", blue: 1.52238, green: 1.5168, red: 1.51432 }
pub const f2 = Glass { name: "F2", blue: 1.63208, green: 1.62004, red: 1.61503 }

// The textbook 50 mm f/5 Cooke triplet.
pub fn cooke_triplet() -> Lens {
  Lens {
    surfaces: [
      surface(22.01359, 3.25896, sk16, 9.0),
      surface(-435.76044, 6.00755, air, 9.0),
      surface(-22.21328, 1.0, f2, 5.0),
      surface(20.29192, 4.75041, air, 5.0),
      surface(79.6836, 2.95208, sk16, 7.5),
      surface(-18.39533, 42.20778, air, 7.5),
    ],
    stop: 3,
    pupil: 10.0,
    fields: [0.0, 14.0, 20.0],
  }
}

pub const catalog: List<Glass> = [crown, sk16, f2, bk7, fluorite]

pub const singlet_text = """
  pupil 10
  fields 0 2
  surface flat*  4.00  crown  10
  surface -50*   100*  air    10
  """

// This has no chief ray past about 6°, but its stop is so wide that most rays still arrive.
pub const off_center_text = """
  pupil 4
  fields 0 10
  surface 42*  20  crown 25
  surface -37* 20* air   25
  surface flat 5*  air   30 stop
  """

// The curves and gaps of examples/triplet.lens. `limit` is for the middle glass.
pub fn rough_triplet(
  settings: Str,
  glasses: [Str; 3] = ["N-BK7*", "F2*", "N-BK7*"],
  limit: Str = "",
) -> Text {
  """
    pupil 10
    {settings}
    surface 25*   4*   {glasses[0]} 8
    surface -200* 5*   air 8
    surface -25*  1.5* {glasses[1]} 5 {limit}
    surface 25*   5*   air 5 stop
    surface 100*  4*   {glasses[2]} 7
    surface -18*  45*  air 7

    """
}

// This is examples/triplet.lens, which is 64.5 mm long and has 0.872% of distortion.
pub const triplet_text =
  rough_triplet("fields 0 14 20\nfocal-length 50\nmin-air 0.2", limit: "min=1.2")

// This is in the glasses of the command's made-up catalog, and only its first may be swapped.
pub const made_up_triplet =
  rough_triplet("fields 0 20 14\nfocal-length 50", ["crown*", "flint", "crown"])

// This has a field on the axis only, a glass to swap, and its image inside a glass.
pub const immersed_text = """
  pupil 10
  fields 0
  surface 40*  4   flint* 6
  surface -90* 20  air    6
  surface flat 50* crown  6
  """

pub const objective_text = """
  pupil 60
  fields 0 1
  surface 240* 8* N-BK7 32
  surface -180* 5* F2 32
  surface -700* 390* air 32

  """

// Its apertures pass 25.4 mm of the pupil, which is between the fifth ring of rays and the sixth.
pub const overfilled_text = """
  pupil 27
  fields 0 1
  focal-length 100
  surface 61*   5   N-BK7 12.7
  surface -48*  2.5 N-SF5 12.7
  surface -147* 30* air   12.7
  surface flat  67* air   9 stop
  """

pub fn design_of(text: Str, glasses: [Glass] = catalog) -> Design {
  entered = prescription.parse(text, glasses)
  Design(entered, entered.lens)
}
