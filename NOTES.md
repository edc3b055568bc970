# Notes

## Rules that must always hold
1. Every ray that's launched is counted once: as arrived, blocked or totally reflected.
2. Losing a ray never counts as an improvement, even if it's the only way to the focal length. Each
   ray that arrived has to arrive again, so none is traded for another. Losing a chief ray is losing
   a ray, since that beam is then aimed elsewhere.
3. The search never narrows the beam that gets through on the axis, even for the focal length, a
   requirement or a grid. It's held to the entered lens's clear width, so any that the search gains
   between two rings of rays may be given back.
4. If the program adjusted my lens, light arrives in every field that I asked for.
5. A value that I didn't mark stays exactly as I entered it, and so does every aperture.
6. No glass is ever thinner than its minimum, and no two surfaces cross.
7. No thickness in the lens that I get is over its maximum, even to reach the focal length.
8. If my lens had the focal length that I want, I get back one that still has it. It's blurrier only
   if it meets a requirement that mine missed, and never just to get onto a grid.
9. A requirement that my lens met is met by the lens that I get, even if that costs the focal length
   that mine lacked. Exit 0 means that every one is met.
10. With `--grid`, each radius and thickness that the program changes is a multiple of it.
11. The prescription that I get is the very lens that the report describes.

## Other rules that a user would notice
These are the ones that neither SPEC.md nor README.md gives.

### Rays and figures
- The pupil is measured square to the axis, and the outer ring of rays is at its rim.
- A field's chief ray is green, and is followed outward from the axis. If none is found, the beam
  heads for the same point on the axis as the widest one that was, or else for the paraxial pupil.
  Its rays are still counted, and the distortion there is "-".
- A ray that misses a surface, or is bent back toward the scene, counts as blocked.
- Distortion is the chief ray's height against the paraxial one's, on the actual image plane.
- Sensitivity is the worse of an error's two directions, with the apertures ignored. Tilts are in
  the plane of the fields.
- A requirement's figure is judged before it's rounded for the report. The length is added up in
  decimal, so 8.1 + 5.2 + 390.1 is just 403.4.
- The report counts every glass that was tried, but only the steps and swaps that led to the result.

### Input and files
- A lens that starts too thin or too thick is refused, with the surface named, whether or not that
  thickness is marked. It isn't repaired.
- A surface's radius has to be larger than its aperture.
- A focal length under 0 is refused unless the lens relays an image, and the result still does.
- A field is only dark if no ray arrives in any color. A refusal names each dark field, and with
  `--steps 0`, a line under each table says that the blur leaves it out.
- Results replace those of an earlier run. Each file is saved whole, and the two are saved one after
  the other, so a run that fails between them leaves the earlier diagrams.

### The search
- Reaching the focal length comes before the blur, so a lens that starts at another one may end up
  blurrier. The search aims at the very focal length, and only spends the 0.01% on sharpness to make
  up for a grid.
- The search only tries to win more rays for a requirement. Any that it gains are kept from then on,
  unless it drops that whole attempt.
- The focal length is held through a glass swap too, so with every curve locked, a glass is all but
  never swapped. Glasses are swapped one at a time, and never with air.
- A swap is kept only if it takes at least 0.5% off the blur, or helps to reach the focal length or
  to meet a missed requirement. That holds if the focal length is missed too, and what the same lens
  would gain with the old glass doesn't count.
- If the lens that's found with no requirement meets them all, that's the result.
- If the focal length is out of reach anyway, a missed requirement may be met at the price of ending
  farther from it.
- When a requirement is given up, so are any swaps that were made for it.
- Without a grid, adjusted values are rounded to a nanometer, and stop about 0.01% of the pupil
  short of a limit, where there's room to. A distortion stops about 0.01% of its limit short of it.

### The grid
- The focal length and the requirements come first, then how many values are multiples, and then the
  blur.
- A grid never leaves a lens farther from the focal length than it was entered, unless it's within
  the 0.01% or meets one more requirement.
- A value is judged a multiple by the digits that improved.lens has for it.
- Glasses are chosen before the lens is put on the grid. If that lens can't be put there without
  giving something up, one with the entered glasses may be used instead.
- Putting a lens on the grid isn't counted among the report's steps, and `--steps` doesn't limit it,
  unless that's 0.
