#!/bin/sh
# Runs the largest sides that are allowed through the built program. White gives the largest sums.
set -eu

white() { head -c "$1" /dev/zero | tr '\0' '\377'; }

# Converts one white picture, and checks that the thumbnail is white too.
convert() {
  rm -rf lib
  mkdir -p lib/a/originals
  { echo "P6 $1 $2 255"; white $(($1 * $2 * 3)); } > lib/a/originals/p.ppm
  "$PROGRAM" lib --size "s=$3x$4"
  test "$(tail -n +5 lib/a/thumbnails/s.p.ppm | cksum)" = "$(white $(($3 * $4 * 3)) | cksum)"
}

convert 16777216 1 10000 1
convert 1 16777216 1 10000
convert 10000 10000 1 1
convert 1 1 10000 10000
rm -r lib

# These sparse files claim more bytes than can be counted. Only their own album is kept.
mkdir -p lib/huge/originals lib/huge/thumbnails lib/usual/originals
(cd lib/huge/thumbnails && truncate -s 15T $(seq 4400))
code=0
"$PROGRAM" lib --size s=1x1 > out || code=$?
rm -r lib
test "$code" = 1
grep -q '^kept huge' out
grep -q '^switched usual' out
