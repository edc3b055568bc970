# Notes

## Open questions about the spec
- **What stops the blur from shrinking just because the picture does?** The spec doesn't say. The
  focal length is held, at the prescription's `focal-length` or else at its starting value.
- **Where is a glass's thickness measured?** Everywhere from its center to its rim, since a lens
  with a knife edge can't be made either.
- **What if the rough design is already too thin?** It's refused, with the surface named. It isn't
  repaired.
- **May a step lose one ray and gain another?** No. Each ray that arrived has to arrive again.

## Rules that must always hold
1. Every ray that's launched is counted once: as arrived, blocked or totally reflected.
2. Losing a ray never counts as an improvement.
3. A value that I didn't mark stays exactly as I entered it.
4. No glass is ever thinner than its minimum, and no two surfaces cross.
5. If my lens had the focal length that I want, I get back one that still has it and is no blurrier.
6. The prescription that I get is the very lens that the report describes.
