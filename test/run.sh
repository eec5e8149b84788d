#!/bin/sh
# Runs the built program, $PROGRAM, in an empty folder.
set -eu

# Checks that a file is a whole PPM picture of this width and height.
expect_ppm() {
  printf 'P6\n%s %s\n255\n' "$2" "$3" > header
  head -n 3 "$1" | cmp - header
  test "$(wc -c < "$1")" -eq $(($(wc -c < header) + $2 * $3 * 3))
}

"$PROGRAM" sea Ama Kofi Esi --format ppm > sea.ppm
expect_ppm sea.ppm 512 512
"$PROGRAM" sea Esi Ama Kofi --format ppm --out again.ppm
cmp sea.ppm again.ppm
