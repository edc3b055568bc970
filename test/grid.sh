#!/bin/sh
# Puts the examples on grids, fine and coarse.
set -eu
. "$(dirname "$0")"/blur.sh
cp "$(dirname "$0")"/../examples/* .

# Sharpens an example on a grid. Its blur has to end up under a limit in micrometers, and each marked
# value may have only so many decimals.
expect_on_grid() {
  "$PROGRAM" "$1.lens" --catalog glasses.csv --out "$1" --grid "$2" > report
  grep -qx "Every marked radius and thickness is a multiple of $2 mm." report
  expect_blur_under report "$3"
  test "$(grep -cE "\.[0-9]{$4}[0-9]+\*|\.[0-9]*0\*" "$1/improved.lens")" = 0
}

expect_on_grid doublet 0.01 3.8 2
expect_on_grid triplet 0.001 5.5 3
expect_on_grid triplet 0.1 6 1
expect_on_grid doublet 1 4.5 0

# This one ends against a distortion, several minimums and the curves that its apertures allow.
expect_on_grid wide 0.01 44.5 2

# The sharpest form of this lens is too hemmed in by its apertures to round, so a plainer one is used.
cat > hemmed.lens <<END
pupil 10
fields 0 14 20
min-air 0.2
surface 24   4   N-BK7 8
surface -215 5*  air   8
surface -27  2*  F2    5
surface 26   6   air   5 stop
surface 97*  4*  N-BK7 7
surface -19  49* air   7
END
expect_on_grid hemmed 0.1 100 1

# The last stage gives each value that's left off the grid another try. This lens has no blur to
# spare, and only that stage gets its first radius onto the grid.
cat > sharp.lens <<END
pupil 4
fields 3
surface 33293.468367* 1.619913    air   6 stop
surface flat          1.828407    N-BK7 10
surface -60.8*        116.910238* air   10
END
"$PROGRAM" sharp.lens --catalog glasses.csv --out sharp --grid 0.01 > report
grep -qx 'Not a multiple of 0.01 mm: thickness 3.' report

# Here it gets no more values onto the grid, but each try focuses the lens again, and one of them is
# a little sharper. Without that stage, the first radius is 784595.
cat > oblique.lens <<END
pupil 6.4
fields 25
min-glass 0
surface flat*  11.6  air   3 stop
surface -36.75 3.9*  N-BK7 12
surface -16.5* 71.7* air   12
END
"$PROGRAM" oblique.lens --catalog glasses.csv --out oblique --grid 5 > report
grep -qx 'Not a multiple of 5 mm: thickness 2, radius 3.' report
grep -q '^surface 783875\* ' oblique/improved.lens
