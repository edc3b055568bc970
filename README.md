# sharpen

Sharpens a rough lens design. It traces real rays in three colors from several parts of a distant
scene, adjusts the curves and gaps that you mark by damped least squares, and tries other glasses
from your catalog.

    stet build -o tmp/sharpen
    tmp/sharpen examples/triplet.lens --catalog examples/glasses.csv --out tmp/triplet

That takes the blur from 1,211 µm to 5.3 µm in a second or so. It saves `improved.lens` and the spot
diagrams, `spots.svg`, in the `--out` folder. It prints what became of the rays, the blur in each
field, the distortion, and the surfaces in order of their sensitivity to workshop errors.

- `--steps N` limits each descent (500). With 0, the lens is only measured.
- `--rounds N` limits the passes through the catalog (10). With 0, no glass is swapped. A round
  takes about two minutes on four cores for 20 surfaces and 120 glasses.
- It exits with 1 if the focal length wasn't reached, though the results are still saved, with 2
  for bad input, and with 3 if it can't write.

## The prescription
Lengths are in millimeters. **A radius, thickness or glass with a `*` may change,** and the rest is
locked.

    pupil         30       # the diameter of the beam that enters
    fields        0 0.5 1  # degrees from the axis
    focal-length  200      # optional: by default, it keeps the one that it has
    min-glass     2        # optional: 1 by default
    min-air       0.2      # optional: 0 by default

    #        radius  thickness  glass   aperture
    surface  120*    6          N-BK7   16        stop
    surface  -90*    3*         F2*     16        min=2.5
    surface  flat*   190*       air     16

Surfaces are spherical, and are numbered from 1. A radius is positive if its center is toward the
image. The thickness and the glass are what follows the surface, and the last thickness ends at the
image. The aperture is a distance from the axis, past which rays are blocked. Beams are aimed at the
center of the `stop`, or else of the first surface. If no ray is found through it, a beam keeps the
last aim that worked, and the report says so. `min=` sets one thickness's own minimum.

The catalog is a CSV with the columns `name`, `nF`, `nd` and `nC`: the indexes at 486.1, 587.6 and
656.3 nm. The one in examples/ is only a sample, so take real figures from your glass maker.

## What you can rely on
**Proved,** for every search that ends:
- There's one fate for each ray that's launched, and the counts of arrived, blocked and totally
  reflected rays are exact and add up.
- Every ray that arrived through your lens arrives through the result, and every beam that was
  centered on the stop still is.
- Every value that isn't marked is the same number or glass in the result.
- The result's glasses and gaps are at least their minimums: exactly at the center, and to within
  10 nm at every other distance from the axis. Away from the center, that's for radii of at least
  0.1 mm, apertures of at most 1 m and 99.99% of the radius, and thicknesses of at most 1 km.
- If your lens had the focal length that's wanted, the result has it too and is no blurrier.

The last four hold because each proposed lens is checked as the program runs. The proofs show that
those checks are enough, and that the search can't get around them.

**Checked on every run:** `improved.lens` reads back as exactly the lens that was found.

**Only tested:** the optics themselves (tracing, focal length, blur, distortion and sensitivity),
reading the files and their marks, keeping the digits of locked values, the report, the diagrams,
and that the search finds a good lens. It finds a nearby best, and another start may do better.
