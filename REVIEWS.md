# Reviews
Bugs 1 to 3 have since been fixed, and the owner has settled questions 2, 5, 6 and 7. NOTES.md has
the rules that hold today.

## 2027-01-09, after `--grid`
I ran about 1,070 generated lenses of 2 to 11 surfaces with no grid, on a grid of 0.001 to 0.1, and
again on their own results, many with tight apertures, maximums and requirements. About 1,500 more
had locked curves, and a focal length that a known choice of glasses reaches. By hand I tried odd
`--grid` values, numbers, line ends and catalog headers, an output that's an input (also through a
link or standard input), a save that fails halfway, steep fields, and 20 surfaces with a grid.

Nothing panicked, no locked word changed, no changed value was off its grid, and no input was
replaced. There are two bugs, both in the search. Each run below uses examples/glasses.csv.

### Bug 1: a fine grid can leave a lens 11 times blurrier, with exit 0 and no warning

    pupil 10
    fields 0 2
    focal-length 120
    max-glass 16
    max-length 99.5
    surface 58.6*   4.3*  N-BK7 8
    surface -288.8* 92.3* air   8

- **Right:** about 53 µm with `--grid 0.01`, since the ticket and README.md say that a fine grid costs
  next to no sharpness. With no grid it's 53.20 µm. `--grid 0.05` finds `20.05* 15.75*` and
  `21.7* 83.75*`, at 53.73 µm. Those are multiples of 0.01 too, and that lens exits with 0 under
  `--steps 0 --grid 0.01`.
- **Seen:** `--grid 0.01` saves `34.4* 5.58*` and `72.99* 93.92*`, at **588.63 µm**. It prints "Took 0
  steps" and the "Every marked" line, and exits with 0.

It's rare. The next worst at 0.01 was a triplet of 4.9 mm focal length, at 3.7 times the blur.

### Bug 2: marking a thickness stops the glass swaps that reach the focal length

    pupil 60
    fields 0 0.5
    focal-length 419.94
    max-glass 15
    surface 360  10*  N-BK7* 32
    surface -210 1    air    32
    surface -215 6    F2*    32
    surface -900 590* air    32

- **Right:** exit 0, at the focal length. With `10` in place of `10*`, the program keeps two swaps (F2
  and SF2), reaches 419.941 mm and exits with 0. The mark still allows that lens, and NOTES.md puts
  the focal length first, and keeps a swap that helps to reach it.
- **Seen:** "tried 22 glass swaps and kept 0". It ends at **586.092 mm**, and exits with 1.

It's common where the curves are locked and the focal length needs two swaps. Of 299 such lenses, 43
missed it. In over half of those, locking the marked inner thicknesses ended far nearer to it.

### For the owner to decide
These follow the rules as they're written, but could hurt a user.
1. **Should the report say what a grid or a requirement cost?** It only compares with the entered
   lens, which is what hides bug 1. The triplet exits with 0 at 24.58 µm with `--grid 1`, and at
   1,490.76 µm with `max-length 10`. Neither report shows the 5.30 µm that it has without them.
2. **Should a focal length that's missed anyway be chased until the lens can't be focused?** Take
   `pupil 10`, `fields 0 2`, `focal-length 150`, `surface 60 4* N-BK7 8` and
   `surface -300 92* air 8`. It ends at 127 mm with exit 1, with 252 mm of glass and the focus inside
   it, and the blur goes from 99 to 1,663 µm. NOTES.md says that such a lens "is still focused".
3. **Is a field's middle ray enough light to sharpen by?** Take `pupil 50`, `fields 0 3`,
   `focal-length 100`, `surface 60* 4 N-BK7 4` and `surface -300* 92* air 4`. It exits with 0 at a blur
   of 0.00 µm, from 6 of 762 rays. Only the ray counts show that the blur means nothing.
4. **Should the flat rim around a deep hollow block rays?** A ray is only tested where it meets the
   sphere. Take `pupil 9`, `fields 0 40`, `focal-length 30` and the surfaces `-10 5 N-BK7 9.5`,
   `-14 5 air 13`, `60 14 N-SF6 28` and `-100 30 air 28`. With `--steps 0`, all 381 rays at 40° arrive,
   though 30 of them first cross the rim of surface 1, up to 10.27 mm from the axis.
5. **The open question in NOTES.md matters at 0.01 too.** From their own improved.lens, the triplet
   keeps two values off that grid and examples/wide.lens keeps one. At 0.1, each keeps nine.

## 2027-01-09, a second look
The review above used generated lenses, so I started from 11 real kinds, among them a double Gauss,
a fisheye, a relay and an immersed image. I scaled them, reversed their fields and flattened their
curves. I also ran about 1,100 roughened copies against the originals, 700 with one marked glass
against each glass entered by hand, 300 under six ever tighter limits, and 800 with a beam wider than
the apertures. By hand I tried odd glass names and columns, repeated glasses, files that were doubled
or cut short, 300 fields, 1,000 glasses (75 s), a full disk for the report, and several runs at once.

Nothing panicked, and a tighter limit was never met where a looser one was missed. A ray tracer of my
own agreed with the blur and the ray count of about 1,900 results, and none had lost a launched ray.
There's one small bug. The numbers go on from those above, and each run uses examples/glasses.csv.

### Bug 3: if the focal length is out of reach, a glass is swapped for nothing

    pupil 10
    fields 0 2
    focal-length 120
    surface 60   4   N-BK7  8
    surface -300 90  air    8
    surface flat 0.5 N-BK7* 8 min=0.1
    surface flat 4*  air    8

- **Right:** the window stays N-BK7. NOTES.md keeps a swap only if it takes 0.5% off the blur, or
  helps with the focal length or a requirement, and a flat window can't change the focal length.
  Without the `focal-length` line, it does stay.
- **Seen:** it's **swapped to N-SF6** for 0.2% of the blur, 24.87 µm against 24.92 with `--rounds 0`.
  Both runs end at 97.117 mm, and exit with 1.

The swap can be for the worse. Take `focal-length 40` and the surfaces `60* 2 N-BK7 8`,
`-300* 10 air 8`, `flat 3 N-SF6* 8` and `flat 30* air 8`. The window becomes N-FK51A, at 27.78 µm.
With N-SF6 put back and `--rounds 0`, that result has the same 62.545 mm, at 27.29 µm.

### For the owner to decide
These follow the rules as they're written, but could hurt a user. Each run exits with 0.

6. **Should light that's lost between the rings of rays count as lost?** Take `pupil 27`,
   `fields 0 1`, `focal-length 100` and the surfaces `61* 5 N-BK7 12.7`, `-48* 2.5 N-SF5 12.7`,
   `-147* 30* air 12.7` and `flat 67* air 9 stop`. The search moves the stop forward until it just
   clears the fifth ring. **The lens loses a fifth of its light,** from 88% of the beam to 70% by 4,000
   even rays, yet the report has 546 rays arriving both before and after. To see it, measure both
   files with `pupil 25` and `--steps 0`: 717 rays arrive through the entered lens, and 546 through
   the result.
7. **Should the blur cover the light outside the last ring that arrives?** Take `pupil 30`,
   `fields 0 1`, `focal-length 100` and the surfaces `62.8* 4* N-BK7 12.4`, `-45.7* 2.5* N-SF5 12.4`
   and `-128.2* 97* air 12.4`. Only the middle 20 mm of the 24.8 mm opening is traced and sharpened.
   The report says **1.85 µm**, but the saved lens has 4.2 µm by 4,000 even rays, and 6.47 µm when
   it's measured with `pupil 24.6`. For 6 and 7, it takes a beam that's wider than an aperture.
8. **Should the report say when the steps ran out?** Take `pupil 5`, `fields 0 1 2`,
   `focal-length -44.8` and the surfaces `31* 3* N-BK7 6`, `-23* 1.5* N-SF5 6`, `-64* 148* air 6`,
   `64* 1.5* N-SF5 12`, `23* 8* N-BK7 12` and `-31* 98* air 12`. It ends at 12.45 µm with "Took 452
   steps", which looks finished under a limit of 500. But 50 of those are kept for focusing, so it
   was cut off. `--steps 5000` gives 0.78 µm in 8 s, or 7.90 µm with `max-glass 12`.
9. **Must a ray that the search gains by chance be kept?** Take `pupil 14.3`, `fields 0 14 20`,
   `focal-length 50`, `min-glass 0.5` and the surfaces `22 3.3 N-SK16 9.5`, `-436 4.5* air 9.5`,
   `-22.2 1 F2 5`, `17* 4.75 air 5 stop`, `63.5* 3 N-SK16 7.5` and `-18.4 28* air 7.5`. It goes from
   714 rays to 819, and ends at 82.38 µm. Starting the marked values at 6, 20.3, 80 and 42.4 gives
   18.80 µm with 795 rays, which include all of those 714. The search can't give the other 24 back
   to get there.
