#!/bin/sh
# Runs the built program, $PROGRAM, on the examples. It starts in an empty folder.
set -eu
. "$(dirname "$0")"/blur.sh
cp "$(dirname "$0")"/../examples/* .

# Sharpens an example, and checks that its blur ends up under a limit in micrometers.
expect_sharpened() {
  "$PROGRAM" "$1.lens" --catalog glasses.csv --out "$1" > "$1.txt"
  expect_blur_under "$1.txt" "$2"
  grep -q '^all  *1143  *1143  *0  *0 ' "$1.txt"
  grep -q '^Distortion' "$1.txt"
  grep -q '^Most sensitive' "$1.txt"
  grep -q '</svg>' "$1/spots.svg"

  # Measuring the saved lens gives the same figures, from its rays to its sensitivities.
  "$PROGRAM" "$1/improved.lens" --catalog glasses.csv --out again --steps 0 > again.txt
  test "$(sed -n '/^After/,$p' "$1.txt")" = "$(sed -n '/^After/,$p' again.txt)"
}

expect_sharpened triplet 6
expect_sharpened doublet 4
