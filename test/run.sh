#!/bin/sh
# Tests the output and exit codes of the built program, $PROGRAM. It runs in an empty folder.
set -eu

# Runs a command, saves what it prints in the files out and err, and checks its exit code.
expect_exit() {
  expected_code=$1
  shift
  code=0
  "$@" > out 2> err || code=$?
  if [ "$code" != "$expected_code" ]; then
    echo "$*: expected exit code $expected_code, but got $code: $(cat err)"
    exit 1
  fi
}

expect_text() {
  grep -qF -- "$2" "$1" || { echo "expected '$2' in $1, but got: $(cat "$1")"; exit 1; }
}

mkdir -p lib/trip/originals lib/trip/thumbnails
printf 'P6 2 1 255\nrgbRGB' > lib/trip/originals/a.ppm
echo '1 0 a.ppm' > lib/trip/focus.txt
echo old > lib/trip/thumbnails/small.a.ppm
chmod 750 lib/trip/thumbnails
chmod 640 lib/trip/thumbnails/small.a.ppm

# Another process holds the lock.
expect_exit 2 flock lib "$PROGRAM" lib --size small=1x1
expect_text err 'another run'
expect_exit 2 flock lib "$PROGRAM" lib --size small=1x1 --dry-run

expect_exit 0 "$PROGRAM" lib --size small=1x1
expect_text out 'switched trip'
test "$(tail -c 3 lib/trip/thumbnails/small.a.ppm)" = RGB
test "$(stat -c %a lib/trip/thumbnails)" = 750
test "$(stat -c %a lib/trip/thumbnails/small.a.ppm)" = 640

# A pipe among the originals mustn't hang the run.
mkfifo lib/trip/originals/pipe
expect_exit 1 "$PROGRAM" lib --size small=2x2
expect_text out 'kept trip'

expect_exit 0 "$PROGRAM" --help
expect_text out usage
