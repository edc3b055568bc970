# sharpen

Sharpens a rough lens design. It traces real rays in three colors from several parts of a distant
scene, adjusts the curves and gaps that you mark by damped least squares, and tries other glasses
from your catalog.

    stet build -o tmp/sharpen
    tmp/sharpen examples/triplet.lens --catalog examples/glasses.csv --out tmp/triplet

That takes the blur from 1,211 µm to 5.3 µm in a second or so. It saves `improved.lens` and the spot
diagrams, `spots.svg`, in the `--out` folder. It prints what became of the rays, the blur in each
field, the distortion, and the surfaces in order of their sensitivity to workshop errors.

- `--steps N` limits each descent (500), and a tenth of them are kept for focusing. With 0, the lens
  is only measured.
- `--rounds N` limits the passes through the catalog (10). With 0, no glass is swapped. A round
  takes about two minutes on four cores for 20 surfaces and 120 glasses.
- `--grid MM` changes each radius and thickness only to a multiple of MM. See below.
- A requirement that's in the way takes several more descents and series of rounds, and those limits
  are for each. The run may take ten times as long. So may one that misses the focal length, since
  it tries the swaps again with the inner thicknesses locked, and may have to search again in focus.
- It exits with 1 if the focal length or a requirement is missed, though the results are still
  printed and saved, with 2 for bad input, and with 3 if it can't write.
- A lens with a dark field, in which no ray arrives, is bad input. `--steps 0` still measures it, and
  shows where the rays are lost, so long as some field has light.

## The prescription
Lengths are in millimeters. **A radius, thickness or glass with a `*` may change,** and the rest is
locked.

    pupil         30       # the diameter of the beam that enters
    fields        0 0.5 1  # degrees from the axis
    focal-length  200      # optional: by default, it keeps the one that it has
    min-glass     2        # optional: 1 by default
    min-air       0.2      # optional: 0 by default
    max-glass     12       # optional: no limit by default

    #        radius  thickness  glass   aperture
    surface  120*    6          N-BK7   16        stop
    surface  -90*    3*         F2*     16        min=2.5
    surface  flat*   190*       air     16        max=195

Surfaces are spherical, and are numbered from 1. A radius is positive if its center is toward the
image. The thickness and the glass are what follows the surface, and the last thickness ends at the
image. The aperture is a distance from the axis, past which rays are blocked. Beams are aimed at the
center of the `stop`, or else of the first surface. If no ray is found through it, a beam keeps the
last aim that worked, and the report says so. The aim may miss a chief ray that meets a surface very
steeply, from about 58°. A lens that forms an image within itself and relays it has a focal length
under 0.

`min=` and `max=` set one thickness's own minimum and maximum, whether it's glass or air, in place of
the settings above. They and `stop` may come in any order. A minimum holds from the center out to the
rim, and a maximum is for the center only.

The catalog is a CSV with the columns `name`, `nF`, `nd` and `nC`: the indexes at 486.1, 587.6 and
656.3 nm. The one in examples/ is only a sample, so take real figures from your glass maker.

## A beam that's wider than an aperture
Each field is traced by one middle ray and six rings. If 0 is among the fields, a lens's **clear
width** is the diameter of the widest beam along the axis, up to the pupil, whose light all arrives
in all three colors, rounded down to 0.001 mm. The result's is never under your lens's, and if not
all of the pupil gets through, a line under that lens's table of rays gives it.

Light between the rings of rays is otherwise unseen, by the counts and by the blur. So the blur may
read low, and a field off the axis may lose some light with no ray lost. To sharpen all the light
that passes on the axis, enter the clear width as the pupil.

## A focal length that's out of reach
The lens gets as near as the search can take it, and the run exits with 1. If the last thickness is
marked, and alone could focus your lens within its limits and requirements, focus comes first:
moving the result's image couldn't take 5% off its blur. That isn't promised with `--grid`, with too
few `--steps`, or if the result meets a requirement that yours missed.

## Requirements
Each of these optional lines holds the whole lens to a limit, as in examples/wide.lens. A figure
that's exactly at its limit meets it.

    max-length      60  # all the thicknesses, including the last, add up to at most 60 mm
    max-distortion  10  # each of the distortion table's five rows is within 10% either way
    min-light       80  # in every field, at least 80% of the rays arrive, all colors together

The distortion is 0 with no field off the axis. If any of its rows is "-", it isn't met.

A lens that starts outside a requirement is brought inside, even at a cost in blur, and then
sharpened there. That cost has no limit, so a tight length or distortion may be met by moving the
image out of focus. One that your lens meets is never given up. Where others conflict, the focal
length comes first, then length, distortion and light. One that the search can't reach is given up,
and the lens is sharpened under the others. The report has a row for each, with its figure before
and after, and whether the saved lens meets it.

## Numbers for a workshop
With `--grid 0.01`, each radius and thickness that the program changes is a multiple of 0.01 mm, with
no needless digits. The grid is a multiple of 0.000001 that's over 0 and at most 10. Multiples are
judged in decimal, so 8.1, -8.1, 0 and `flat` are all multiples of 0.1.

The lens is sharpened as usual. Then its marked values are rounded one at a time, and the others are
adjusted to make up for each. A line in the report says that every marked value is a multiple, or
lists those that aren't, which doesn't affect the exit code. A value is left as you entered it if no
multiple is found that keeps the other rules, such as the focal length or a minimum.

- A fine grid costs next to no sharpness or time. The triplet has 5.3 µm of blur on a grid of 0.01,
  5.6 µm on 0.1 and 25 µm on 1. If a grid of 0.1 or finer does cost over 5% of the blur, as it can
  at a lens's limits, a longer search follows.
- On a coarse grid, the focal length and the multiples both come before the blur, whatever that
  costs. If no lens on the grid is found with the focal length or a requirement that yours missed,
  it exits with 1. It's slower too: for 20 surfaces, a grid of 1 adds about a minute, and 10 adds
  three.
- A lens isn't made blurrier than you entered it just to round it, if it had the focal length. So
  use `--grid` on your rough lens. An earlier `improved.lens` may have no blur to spare, and then
  keeps some of its digits.

## What you can rely on
**Proved,** for every run that gets as far as saving:
- Your prescription is read as it's written: its numbers, glass names, marks, minimums, maximums,
  requirements and stop.
- There's one fate for each ray that's launched, and the counts of arrived, blocked and totally
  reflected rays are exact and add up.
- A run exits with 0 only if the saved lens has the focal length and meets every requirement.
- Nothing is saved but `improved.lens` and `spots.svg`.

**Checked on every run,** with a proof that the checks are enough and that nothing gets around them.
A proposed lens that fails one is dropped, so at worst you get your own lens back. If the text of
`improved.lens` fails one, the run stops before it's saved.
- `improved.lens` has each word of your file that isn't marked, spelled the same and in the same
  place.
- The report and the diagrams are made from the lens in your file and the very lens in
  `improved.lens`, in that order.
- No glass or gap in `improved.lens` is under its minimum in your file: not at all at the center,
  and by no more than 10 nm elsewhere. A surface counts as flat outside its aperture.
- No thickness that's written in `improved.lens` is over its maximum in your file.
- With `--grid`, each radius and thickness in `improved.lens` is the number in your file, or else a
  multiple of the grid.
- Every ray that arrived through your lens arrives through the result, and no field loses its chief
  ray, which is the one through the center of the stop.
- The result's clear width is at least your lens's.
- If your lens was adjusted at all, at least one ray arrives in each of your fields.
- A requirement that your lens met is met by the result.
- If your lens had the focal length that's wanted, the result has it too, and is blurrier only if it
  meets a requirement that yours missed.

**What those proofs leave out:**
- They take the optics as given. They don't say that a ray's fate, a chief ray, a focal length, a
  blur, a clear width, a total length or a row's distortion is worked out correctly, or how the
  report and the diagrams show it.
- They don't say that "has the focal length" means to within 0.01%, or that a file with no
  `focal-length` line is held to its own. Both are only tested.
- They set no limit on the blur if your lens lacked the focal length, or if the result meets a
  requirement that yours missed. So exit 0 doesn't mean that the lens is sharp, or even in focus.
- Away from the center, they don't cover the minimums of an extreme lens: one with a radius under
  0.1 mm, an aperture over 1 m or over 99.99% of its radius, or a thickness over 1 km. Its rims are
  still checked, but only tests say that's enough.

**Only tested:**
- The optics, and the figures that come out. For fixed and generated lenses, a separate, plain ray
  tracer reads the two prescriptions, and has to agree with each ray count, focal length, blur,
  clear width, distortion, requirement and sensitivity in the report, and with each dot in the
  diagrams. It doesn't cover a field with no chief ray, which has examples only.
- That the clear width misses no light. It's found by scanning the beam, and closing in on each ring
  that comes nearer to being lost than its neighbors do.
- Reading the catalog and looking up a glass's indexes, keeping your comments and layout, refusing
  a mistake, and never replacing an input.
- That a fair lens passes the checks, even if it's exactly at a minimum, a maximum or a length.
- That the search finds a good lens. On generated lenses, changing any one marked value of the
  result can't take 5% off the blur. It finds a nearby best, so another start, or running it again
  on the result, may do better. Rarely, if a rim's minimum puts the focal length out of reach, a
  value that barely affects the focal length is left short of its best.
- That a lens that misses the focal length is in focus, that marking a thickness loses no focal
  length that swaps reach, and that a swap gains enough to be worth it.
- That a multiple of the grid is written with no needless digits, and the report's line about the
  grid.
- That a fine grid costs next to no sharpness: under 5% on generated lenses at their limits. It can
  cost more if few values are marked, or if rounding lets in rays that were only just blocked.
- That as many values as can be get onto the grid. On generated lenses, none that's left could be
  moved to a multiple beside it by itself. Moving several at once is a limited search, which may
  miss a lens with more multiples or less blur, or on a coarse grid, one with the focal length.
- That a thickness at its maximum holds up the other values no more than locking it would.
- That a missed requirement is met if it's in reach, and in the order above. This too is a nearby
  search, so it can give up on one that a very different lens would meet, or meet it with more blur
  than that lens has.
