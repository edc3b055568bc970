# Reviews

## 2027-01-09, after `--grid`
I ran about 1,070 generated lenses of 2 to 11 surfaces with no grid, on a grid of 0.001 to 0.1, and
again on their own results, many with tight apertures, maximums and requirements. About 1,500 more
had locked curves, and a focal length that a known choice of glasses reaches. By hand I tried odd
`--grid` values, numbers, line ends and catalog headers, an output that's an input (also through a
link or standard input), a save that fails halfway, steep fields, and 20 surfaces with a grid.

Nothing panicked, no locked word changed, no changed value was off its grid, and no input was
replaced. There are two bugs, both in the search. Each run below uses examples/glasses.csv.

### Bug 1: a fine grid can leave a lens 11 times blurrier, with exit 0 and no warning

    pupil 10
    fields 0 2
    focal-length 120
    max-glass 16
    max-length 99.5
    surface 58.6*   4.3*  N-BK7 8
    surface -288.8* 92.3* air   8

- **Right:** about 53 µm with `--grid 0.01`, since the ticket and README.md say that a fine grid costs
  next to no sharpness. With no grid it's 53.20 µm. `--grid 0.05` finds `20.05* 15.75*` and
  `21.7* 83.75*`, at 53.73 µm. Those are multiples of 0.01 too, and that lens exits with 0 under
  `--steps 0 --grid 0.01`.
- **Seen:** `--grid 0.01` saves `34.4* 5.58*` and `72.99* 93.92*`, at **588.63 µm**. It prints "Took 0
  steps" and the "Every marked" line, and exits with 0.

It's rare. The next worst at 0.01 was a triplet of 4.9 mm focal length, at 3.7 times the blur.

### Bug 2: marking a thickness stops the glass swaps that reach the focal length

    pupil 60
    fields 0 0.5
    focal-length 419.94
    max-glass 15
    surface 360  10*  N-BK7* 32
    surface -210 1    air    32
    surface -215 6    F2*    32
    surface -900 590* air    32

- **Right:** exit 0, at the focal length. With `10` in place of `10*`, the program keeps two swaps (F2
  and SF2), reaches 419.941 mm and exits with 0. The mark still allows that lens, and NOTES.md puts
  the focal length first, and keeps a swap that helps to reach it.
- **Seen:** "tried 22 glass swaps and kept 0". It ends at **586.092 mm**, and exits with 1.

It's common where the curves are locked and the focal length needs two swaps. Of 299 such lenses, 43
missed it. In over half of those, locking the marked inner thicknesses ended far nearer to it.

### For the owner to decide
These follow the rules as they're written, but could hurt a user.
1. **Should the report say what a grid or a requirement cost?** It only compares with the entered
   lens, which is what hides bug 1. The triplet exits with 0 at 24.58 µm with `--grid 1`, and at
   1,490.76 µm with `max-length 10`. Neither report shows the 5.30 µm that it has without them.
2. **Should a focal length that's missed anyway be chased until the lens can't be focused?** Take
   `pupil 10`, `fields 0 2`, `focal-length 150`, `surface 60 4* N-BK7 8` and
   `surface -300 92* air 8`. It ends at 127 mm with exit 1, with 252 mm of glass and the focus inside
   it, and the blur goes from 99 to 1,663 µm. NOTES.md says that such a lens "is still focused".
3. **Is a field's middle ray enough light to sharpen by?** Take `pupil 50`, `fields 0 3`,
   `focal-length 100`, `surface 60* 4 N-BK7 4` and `surface -300* 92* air 4`. It exits with 0 at a blur
   of 0.00 µm, from 6 of 762 rays. Only the ray counts show that the blur means nothing.
4. **Should the flat rim around a deep hollow block rays?** A ray is only tested where it meets the
   sphere. Take `pupil 9`, `fields 0 40`, `focal-length 30` and the surfaces `-10 5 N-BK7 9.5`,
   `-14 5 air 13`, `60 14 N-SF6 28` and `-100 30 air 28`. With `--steps 0`, all 381 rays at 40° arrive,
   though 30 of them first cross the rim of surface 1, up to 10.27 mm from the axis.
5. **The open question in NOTES.md matters at 0.01 too.** From their own improved.lens, the triplet
   keeps two values off that grid and examples/wide.lens keeps one. At 0.1, each keeps nine.
