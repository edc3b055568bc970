#!/bin/sh
# Runs the built program, $PROGRAM, on the examples. It starts in an empty folder.
set -eu
cp "$(dirname "$0")"/../examples/* .

"$PROGRAM" triplet.lens --catalog glasses.csv --out best > report
grep -q '^all  *1143  *1143  *0  *0 ' report
awk '/^Blur/ { exit !($NF < 10) }' report
