# sharpen

`sharpen` is a command that helps an optical designer turn a rough lens into a sharp one. You give
it a prescription, which lists the lens's curved surfaces, spacings and glasses, and you mark the
values that may change. It traces real rays in three colors from several parts of a distant scene,
adjusts the marked curves and gaps by damped least squares, and tries other glasses from your
catalog. You get the improved prescription, spot diagrams, and a report on the blur, the distortion
and the surfaces that are most sensitive to a workshop's errors.

## A first run
This prescription is examples/triplet.lens. Each `surface` line is one face of a glass, in the order
that light meets them.

    # A rough Cooke triplet, 50 mm at f/5. Values with a * may change.
    pupil         10
    fields        0 14 20
    focal-length  50
    min-glass     1
    min-air       0.2

    #        radius        thickness     glass      aperture
    surface  25*           4*            N-BK7*     8
    surface  -200*         5*            air        8
    surface  -25*          1.5*          F2*        5     min=1.2
    surface  25*           5*            air        5     stop
    surface  100*          4*            N-BK7*     7
    surface  -18*          45*           air        7

Build the program and sharpen that lens by running these from the project's folder:

    stet build -o tmp/sharpen
    tmp/sharpen examples/triplet.lens --catalog examples/glasses.csv --out tmp/triplet

The run takes a second or so, and saves two files in tmp/triplet. `improved.lens` is your
prescription with the new values in it. `spots.svg` shows where each field's rays land, before and
after, and opens in a browser.

### Reading the report
The report begins with the glasses that were changed and the two figures that matter most.

    Took 17 steps, then tried 66 glass swaps and kept 3.
    The glass after surface 1 is now N-LAK9, and was N-BK7.
    The glass after surface 3 is now N-SF5, and was F2.
    The glass after surface 5 is now N-LAF21, and was N-BK7.

                                 before   after
    Focal length, mm             70.945  50.000
    Blur (RMS spot radius), µm  1211.46    5.30

The lens now has the 50 mm focal length that was asked for, and its blur has fallen from 1,211 µm to
5.3 µm. The blur is the root-mean-square distance of the rays that arrive from the center of their
field's spot, over all fields and colors together, so smaller is sharper.

Two tables then say what became of the rays in each field, which is a direction in the scene. A
field launches 127 rays in each color, as one middle ray and six rings. Each ray arrives at the
image, is blocked, or is totally reflected inside a glass. Here the rough lens lost 60 rays, and the
result loses none.

    Before  launched  arrived  blocked  reflected  blur, µm
    0°           381      381        0          0   1183.05
    14°          381      381        0          0   1244.47
    20°          381      321       60          0   1205.06
    all         1143     1083       60          0   1211.46
    Surface 1 blocks 27 rays.
    Surface 6 blocks 33 rays.

    After  launched  arrived  blocked  reflected  blur, µm
    0°          381      381        0          0      4.14
    14°         381      381        0          0      5.93
    20°         381      381        0          0      5.64
    all        1143     1143        0          0      5.30

The last two tables describe the result. The first compares where a point lands with where a perfect
lens would put it, so at the edge this picture is 0.166% too small. The second ranks the surfaces by
the blur that a small error in each would add, so surface 3 needs the most care in the workshop.

    Distortion  ideal height, mm  real height, mm       %
    4°                    3.4796           3.4798   0.005
    8°                    6.9934           6.9945   0.016
    12°                  10.5769          10.5787   0.017
    16°                  14.2686          14.2651  -0.024
    20°                  18.1113          18.0812  -0.166

    Most sensitive  curve  thickness   tilt  index  together
    surface 3       0.414      0.483  0.813  0.019     1.033
    surface 4       0.200      0.661  0.573  0.000     0.898
    surface 6       0.115      0.000  0.846  0.000     0.854
    surface 5       0.136      0.158  0.451  0.025     0.497
    surface 2       0.018      0.279  0.169  0.000     0.327
    surface 1       0.025      0.085  0.292  0.005     0.305
    Each is the blur that's added, in µm, after refocusing. The errors are:
    curve ±0.002 mm deep at the rim, thickness ±0.05 mm, tilt ±0.05°, index ±0.0005.

## Writing a prescription
Lengths are in millimeters. **A radius, thickness or glass with a `*` may change,** and the rest is
locked.

    pupil         30       # the diameter of the beam that enters
    fields        0 0.5 1  # degrees from the axis
    focal-length  200      # optional: by default, it keeps the one that it has
    min-glass     2        # optional: 1 by default
    min-air       0.2      # optional: 0 by default
    max-glass     12       # optional: no limit by default

    #        radius  thickness  glass   aperture
    surface  120*    6          N-BK7   16        stop
    surface  -90*    3*         F2*     16        min=2.5
    surface  flat*   190*       air     16        max=195

Surfaces are spherical, and are numbered from 1. A radius is positive if its center is toward the
image. The thickness and the glass are what follows the surface, and the last thickness ends at the
image. The aperture is a distance from the axis, past which rays are blocked. Beams are aimed at the
center of the `stop`, or else of the first surface.

The focal length is held to within 0.01%. A lens that forms an image within itself and relays it has
a focal length under 0.

`min=` and `max=` set one thickness's own minimum and maximum, whether it's glass or air, in place
of the settings above. They and `stop` may come in any order. A minimum holds from the center out to
the rim, and a maximum is for the center only.

The catalog is a CSV with the columns `name`, `nF`, `nd` and `nC`: the indexes at 486.1, 587.6 and
656.3 nm. The one in examples/ is only a sample, so take real figures from your glass maker.

## Options and exit codes
The prescription, `--catalog` and `--out` are required, and these options are not:
- `--steps N` limits each descent, which is one series of adjustments, to N steps. The default is
  500, and a tenth of them are kept for focusing. With 0, the lens is only measured.
- `--rounds N` limits the passes through the catalog, and the default is 10. With 0, no glass is
  swapped.
- `--grid MM` changes each radius and thickness only to a multiple of MM, as "Numbers for a
  workshop" explains.

The program exits with 0 if the saved lens has its focal length and meets every requirement. If it
misses one of those, the results are still printed and saved, and it exits with 1. It exits with 2
for bad input, and with 3 if it can't write its results.

A lens with a dark field, in which no ray arrives, is bad input. `--steps 0` still measures it, and
shows where the rays are lost, so long as some field has light.

## Requirements
Each of these optional lines holds the whole lens to a limit, as in examples/wide.lens. A figure
that's exactly at its limit meets it.

    max-length      60  # all the thicknesses, including the last, add up to at most 60 mm
    max-distortion  10  # each of the distortion table's five rows is within 10% either way
    min-light       80  # in every field, at least 80% of the rays arrive, all colors together

The distortion is 0 with no field off the axis. If any of its rows is "-", it isn't met.

A lens that starts outside a requirement is brought inside, even at a cost in blur, and then
sharpened there. That cost has no limit, so a tight length or distortion may be met by moving the
image out of focus. One that your lens meets is never given up. Where others conflict, the focal
length comes first, then length, distortion and light. One that the search can't reach is given up,
and the lens is sharpened under the others. The report has a row for each, with its figure before
and after, and whether the saved lens meets it.

## Numbers for a workshop
With `--grid 0.01`, each radius and thickness that the program changes is a multiple of 0.01 mm,
with no needless digits. The grid is a multiple of 0.000001 that's over 0 and at most 10. Multiples
are judged in decimal, so 8.1, -8.1, 0 and `flat` are all multiples of 0.1.

The lens is sharpened as usual. Then its marked values are put on the grid one at a time, and the
others are adjusted to make up for each. A line in the report says that every marked value is a
multiple, or lists those that aren't, which doesn't affect the exit code. A value is left as you
entered it if no multiple is found that keeps the other rules, such as the focal length or a
minimum.

- A fine grid costs next to no sharpness or time. The triplet has 5.3 µm of blur on a grid of 0.01,
  5.6 µm on 0.1 and 25 µm on 1. If a grid of 0.1 or finer does cost over 5% of the blur, the focal
  length or a requirement, as it can at a lens's limits, a longer search follows.
- On a coarse grid, the focal length and the multiples both come before the blur, whatever that
  costs. If no lens on the grid is found with the focal length or a requirement that yours missed,
  it exits with 1. It's slower too: for 20 surfaces, a grid of 1 adds about a minute, and 10 adds
  three.
- A lens isn't made blurrier than you entered it just to get it onto the grid, if it had the focal
  length. So use `--grid` on your rough lens. An earlier `improved.lens` may have no blur to spare,
  and then keeps some of its digits.

## A beam that's wider than an aperture
If 0 is among the fields, a lens's **clear width** is the diameter of the widest beam along the
axis, up to the pupil, whose light all arrives in all three colors, rounded down to 0.001 mm. The
result's is never under your lens's, and if not all of the pupil gets through, a line under that
lens's table of rays gives it.

Light between the rings of rays is otherwise unseen, by the counts and by the blur. So the blur may
read low, and a field off the axis may lose some light with no ray lost. To sharpen all the light
that passes on the axis, enter the clear width as the pupil.

## A focal length that's out of reach
The lens gets as near as the search can take it, and the run exits with 1. If the last thickness is
marked, and alone could focus your lens within its limits and the requirements that it meets, focus
comes first: moving the result's image couldn't take 5% off its blur. That isn't promised with
`--grid`, with too few `--steps`, or if the result meets a requirement that yours missed.

If swaps reach the focal length with every thickness but the last locked, they reach it with those
marked too.

## Limits
- The scene is at infinity and the image is flat. There are no mirrors or aspheres, and the blur
  ignores diffraction.
- A ray is only tested where it meets the sphere, so the flat rim around a deep hollow blocks none.
- The report doesn't say that the steps ran out. A count of nine tenths of `--steps` or more may
  mean that they did, so try again with more.
- The report doesn't say what a grid or a requirement cost, so compare with a run without it.
- The aim may miss a chief ray, which is the one through the center of the stop, if it meets a
  surface very steeply, from about 58°. A beam with no chief ray keeps the last aim that worked, and
  the report says so.
- A large lens is slow. For 20 surfaces and 120 glasses, a round takes about two minutes on four
  cores.
- A requirement that's in the way takes several more descents and series of rounds, and `--steps`
  and `--rounds` limit each of them, so the run may take ten times as long. So may a run that misses
  the focal length, since it tries the swaps again and may have to search again in focus.

## What you can rely on
Some rules are proved for every input, some are checked each time the program runs, and the rest are
only tested.

**These are proved,** for every run that gets as far as saving:
- Your prescription is read as it's written: its numbers, glass names, marks, minimums, maximums,
  requirements and stop.
- There's one fate for each ray that's launched, and the counts of arrived, blocked and totally
  reflected rays are exact and add up.
- A run exits with 0 only if the saved lens has the focal length and meets every requirement.
- Nothing is saved but `improved.lens` and `spots.svg`.

**These are checked on every run,** with a proof that the checks are enough and that nothing gets
around them. A proposed lens that fails one is dropped, so at worst you get your own lens back. If
the text of `improved.lens` fails one, the run stops before it's saved.
- `improved.lens` has each word of your file that isn't marked, spelled the same and in the same
  place.
- The report and the diagrams are made from the lens in your file and the very lens in
  `improved.lens`, in that order.
- No glass or gap in `improved.lens` is under its minimum in your file: not at all at the center,
  and by no more than 10 nm elsewhere. A surface counts as flat outside its aperture.
- No thickness that's written in `improved.lens` is over its maximum in your file.
- With `--grid`, each radius and thickness in `improved.lens` is the number in your file, or else a
  multiple of the grid.
- Every ray that arrived through your lens arrives through the result, and no field loses its chief
  ray.
- The result's clear width is at least your lens's.
- If your lens was adjusted at all, at least one ray arrives in each of your fields.
- A requirement that your lens met is met by the result.
- If your lens had the focal length that's wanted, the result has it too, and is blurrier only if it
  meets a requirement that yours missed.

**Those proofs leave some things out:**
- They take the optics as given. They don't say that a ray's fate, a chief ray, a focal length, a
  blur, a clear width, a total length or a row's distortion is worked out correctly, or how the
  report and the diagrams show it.
- They don't say that "has the focal length" means to within 0.01%, or that a file with no
  `focal-length` line is held to its own. Both are only tested.
- They set no limit on the blur if your lens lacked the focal length, or if the result meets a
  requirement that yours missed. So exit 0 doesn't mean that the lens is sharp, or even in focus.
- Away from the center, they don't cover the minimums of an extreme lens: one with a radius under
  0.1 mm, an aperture over 1 m or over 99.99% of its radius, or a thickness over 1 km. Its rims are
  still checked, but only tests say that's enough.

**The rest is only tested:**
- The optics and the figures that come out are compared with a separate, plain ray tracer. For fixed
  and generated lenses, it reads the two prescriptions, and has to agree with each ray count, focal
  length, blur, clear width, distortion, requirement and sensitivity in the report, and with each
  dot in the diagrams. It doesn't cover a field with no chief ray, which has examples only.
- The clear width misses no light. It's found by scanning the beam, and closing in on each ring
  that comes nearer to being lost than its neighbors do.
- The catalog is read and a glass's indexes are looked up correctly, your comments and layout are
  kept, a mistake is refused, and an input is never replaced.
- A fair lens passes the checks, even if it's exactly at a minimum, a maximum or a length.
- The search finds a good lens. On generated lenses, changing any one marked value of the result
  can't take 5% off the blur. It finds a nearby best, so another start, or running it again on the
  result, may do better. Rarely, if a rim's minimum puts the focal length out of reach, a value that
  barely affects the focal length is left short of its best.
- A lens that misses the focal length is in focus, marking a thickness loses no focal length that
  swaps reach, and a swap gains enough to be worth it.
- A multiple of the grid is written with no needless digits, and the report's line about the
  grid is true.
- A fine grid costs next to no sharpness: under 5% on generated lenses at their limits. It can
  cost more if few values are marked, or if rounding lets in rays that were only just blocked.
- Each value gets onto the grid if it can. On generated lenses, none that's left off it could be
  moved to a multiple beside it by itself. Moving several at once is a limited search, which may
  miss a lens with more multiples or less blur, or on a coarse grid, one with the focal length.
- A thickness at its maximum holds up the other values no more than locking it would.
- A missed requirement is met if it's in reach, and in the order above. This too is a nearby
  search, so it can give up on one that a very different lens would meet, or meet it with more blur
  than that lens has.

## Working on the code
`stet test` runs the quick tests. A change has to pass `stet prove --thorough`, and then
`stet test --thorough --scripts`. NOTES.md has the rules that it must keep.

- src/main.stet is the command, and its claims are about the files that it saves.
- src/design.stet decides whether a lens is allowed, and whether it may replace another. The
  searches only propose lenses to it.
- src/search.stet puts the search's stages in order, and names the module for each.
- The tests in src/main.tests and src/command/ run the whole command on a simulated machine, and the
  scripts in test/ run the built program.
- The spec functions, src/wording.stet, src/model.tests and src/multiples.tests resemble the code
  that they check on purpose. Keep them apart from it.
