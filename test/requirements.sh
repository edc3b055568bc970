#!/bin/sh
# Holds the examples to requirements, with glass swaps and without.
set -eu
. "$(dirname "$0")"/blur.sh
cp "$(dirname "$0")"/../examples/* .

# Sharpens a lens, and checks its exit code, and that its blur is under a limit in micrometers.
expect_search() {
  code=0
  "$PROGRAM" "$1.lens" --catalog glasses.csv --out "$1" --rounds "$rounds" > report || code=$?
  test "$code" = "$2"
  expect_blur_under report "$3"
}

{ cat triplet.lens; echo 'max-length 54'; } > short.lens
{ sed 's/^fields.*/fields 0 20 28/' triplet.lens; echo 'min-light 95'; } > dim.lens
{ cat triplet.lens; echo 'max-length 3'; } > hopeless.lens

for rounds in 0 10; do
  expect_search short 0 25
  expect_search dim 0 42
done

rounds=10

# This has no glass to swap, so the rounds make no difference.
expect_search wide 0 75

# The sharpest lens is within this limit, though the way to it isn't.
{ cat triplet.lens; echo 'max-distortion 0.2'; } > straight.lens
expect_search straight 0 5.5

expect_search hopeless 1 5.5
grep -q '^Focal length.* 50.000$' report
