#!/bin/sh
# Sharpens a lens of 20 surfaces with all 40 of its curves and gaps marked, and one of its glasses.
set -eu
. "$(dirname "$0")"/blur.sh
cp "$(dirname "$0")"/../examples/glasses.csv .

printf 'pupil 25\nfields 0 4 8 11 14\nfocal-length 100\nmin-glass 2\nmin-air 0.2\n' > large.lens
for glass in N-SK16 'F2*' N-SK16 N-SK16 F2 N-SK16 N-SK16 F2 N-SK16 N-SK16; do
  case $glass in
    F2*) printf 'surface -300* 3* %s 22\nsurface 150* 3* air 22\n' "$glass" ;;
    *) printf 'surface 120* 5* %s 22\nsurface -300* 3* air 22\n' "$glass" ;;
  esac
done | sed '10s/$/ stop/' >> large.lens

"$PROGRAM" large.lens --catalog glasses.csv --out best --rounds 1 > report
expect_blur_under report 3
test "$(grep -c '^all  *1905  *1905  *0  *0 ' report)" = 2

# With every glass capped, it's still as sharp.
{ cat large.lens; echo 'max-glass 6'; } > capped.lens
"$PROGRAM" capped.lens --catalog glasses.csv --out capped --rounds 1 > report
expect_blur_under report 3
awk '/^surface/ && $4 != "air" && $3 + 0 > 6 { exit 1 }' capped/improved.lens

# It would be 151 mm long with 1% of distortion, and it's still as sharp with less of each.
{ cat large.lens; printf 'max-length 130\nmax-distortion 0.5\nmin-light 100\n'; } > held.lens
"$PROGRAM" held.lens --catalog glasses.csv --out held --steps 40 --rounds 0 > report
expect_blur_under report 3

# On a fine grid it's as sharp, and a gap that can't get onto the grid doesn't prolong the search.
sed '7s/3\* air 22/3.005* air 22 min=3.005 max=3.005/' large.lens > spaced.lens
"$PROGRAM" spaced.lens --catalog glasses.csv --out spaced --rounds 0 --grid 0.01 > report
expect_blur_under report 3
grep -qx 'Not a multiple of 0.01 mm: thickness 2.' report

# With a beam that's wider than its apertures, none of the light that passes on the axis is lost.
sed 's/^pupil.*/pupil 50/; s/^fields.*/fields 0 4/' large.lens > overfilled.lens
"$PROGRAM" overfilled.lens --catalog glasses.csv --out overfilled --steps 40 --rounds 0 > report
awk '/^On the axis/ { widths[++n] = $5 } END { exit !(n == 2 && widths[2] >= widths[1]) }' report
