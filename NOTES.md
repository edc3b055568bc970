# Notes

## Rules that must always hold
1. Every ray that's launched is counted once: as arrived, blocked or totally reflected.
2. Losing a ray never counts as an improvement.
3. A value that I didn't mark stays exactly as I entered it.
4. No glass is ever thinner than its minimum, and no two surfaces cross.
5. If my lens had the focal length that I want, I get back one that still has it, and it's blurrier
   only if it meets a requirement that mine missed.
6. The prescription that I get is the very lens that the report describes.
7. No thickness in the lens that I get is over its maximum.
8. If the program adjusted my lens, light arrives in every field that I asked for.
9. A requirement that my lens met is met by the lens that I get, and exit 0 means that every one is
   met.
10. With `--grid`, each radius and thickness that the program changes is a multiple of it.
11. A lens that has the focal length is never made blurrier than entered just to get onto a grid.
12. The search never narrows the beam that gets through on the axis, even for the focal length, a
    requirement or a grid.

## Other rules that a user would notice
- The scene is at infinity, the image is flat, and there are no mirrors or aspheres.
- Each field launches 127 rays in each color: one at the center of the pupil, and six rings out to
  its rim. The pupil is measured square to the axis.
- A field's chief ray is the green one through the center of the stop, followed outward from the
  axis. If none is found, the beam heads for the same point on the axis as the widest one that was,
  or else for the paraxial pupil. Its rays are counted as usual, the report says that it's off
  center, and the distortion there is "-".
- Blur is the RMS distance of the rays that arrive from their field's center, over all fields and
  colors together. It's geometric, and ignores diffraction.
- A ray that misses a surface, or is bent back toward the scene, counts as blocked.
- Rays that are lost at the start are reported, and the search only tries to win them back for a
  requirement. Any that it gains are kept from then on, unless it drops that whole attempt.
- The clear width is held to the entered lens's, so any that the search gains between two rings of
  rays may be given back.
- No ray is traded for another: each one that arrived has to arrive again.
- Losing a chief ray is losing a ray, since that beam is then aimed elsewhere. Such a step is
  refused, even if it's the only way to the focal length.
- A field is dark if none of its rays arrives, in any color. A lens with a dark field is refused,
  with each such field named, unless it's only measured by `--steps 0`. Then a line under each table
  says that the blur leaves that field out. If every field is dark, it's refused even then.
- A minimum holds from the center out to the rim. A maximum is for the center only. A thickness may
  be exactly at either.
- A lens that starts too thin or too thick is refused, with the surface named, whether or not that
  thickness is marked. It isn't repaired.
- No step or swap goes over a maximum, even to reach the focal length. A thickness that's held by its
  maximum doesn't hold up the other values, even if its minimum is the same.
- The focal length is held to 0.01%, at the prescription's `focal-length` or else at its starting
  value. Reaching it comes before the blur, so a lens that starts at another focal length may end up
  blurrier. The search aims at the very focal length, and only spends the 0.01% on sharpness to make
  up for a grid.
- If the focal length is missed, and the last thickness alone could focus the entered lens within its
  limits and the requirements that it meets, the result is in focus: moving the image couldn't take
  5% off the blur. It's then as near the focal length as the search gets in focus. That isn't
  promised with `--grid` or too few `--steps`, or of a result that meets one more requirement.
- A focal length under 0 is only for a lens that relays an image, and the result still does.
- The focal length is held through a glass swap too, so with every curve locked, a glass is all but
  never swapped. A swap is kept only if it takes at least 0.5% off the blur, or helps to reach the
  focal length or to meet a missed requirement. That holds if the focal length is missed too, and
  what the same lens would gain with the old glass doesn't count. Glasses are swapped one at a time,
  and never with air.
- If swaps reach the focal length with every thickness but the last locked, they reach it with those
  marked too.
- A lens that starts outside a requirement isn't refused. It's brought inside, even at a cost in
  blur, and then sharpened there.
- A requirement that the entered lens meets is never given up, even for the focal length. Where
  others conflict, the focal length comes first, then length, distortion and light.
- If the focal length is out of reach anyway, a missed requirement may be met at the price of ending
  farther from it.
- A requirement that's out of reach is given up, with any swaps that were made for it, and the lens
  is sharpened under the others. Out of reach means that the search found no way to it.
- If the lens that's found with no requirement meets them all, that's the result.
- The report counts every glass that was tried, but only the steps and swaps that led to the result.
- A figure that's exactly at its limit meets it, and is judged before it's rounded for the report.
  The length is added up in decimal, so 8.1 + 5.2 + 390.1 is just 403.4.
- Apertures never change. Outside its aperture a surface is taken to be flat, and its radius has to
  be larger than its aperture.
- Without a grid, adjusted values are rounded to a nanometer, and stop about 0.01% of the pupil short
  of a limit, where there's room to. A distortion stops about 0.01% of its limit short of it.
- With a grid, each marked value ends as a multiple or just as it was entered. The focal length and
  the requirements come first, then how many values are multiples, and then the blur.
- A grid never leaves a lens farther from the focal length than it was entered, unless it's within
  the 0.01% or meets one more requirement.
- A grid of 0.1 or finer that costs over 5% of the blur, the focal length or a requirement gets a
  longer search.
- A value is judged a multiple by the digits that improved.lens has for it.
- Glasses are chosen before the lens is put on the grid. If that lens can't be put there without
  giving something up, one with the entered glasses may be used instead.
- Putting a lens on the grid isn't counted among the report's steps, and `--steps` doesn't limit it,
  unless that's 0.
- Distortion is the green chief ray's height against the paraxial one's, on the actual image plane.
- Sensitivity is the worse of an error's two directions, after refocusing and with the apertures
  ignored. Tilts are in the plane of the fields.
- Results replace those of an earlier run, but never an input. Each file is saved whole, and the two
  are saved one after the other, so a run that fails between them leaves the earlier diagrams.
