#!/bin/sh
# Runs the built program, $PROGRAM, in an empty folder.
set -eu

# Checks that a file is a whole PPM picture of this width and height.
expect_ppm() {
  printf 'P6\n%s %s\n255\n' "$2" "$3" > header
  head -n 3 "$1" | cmp - header
  test "$(wc -c < "$1")" -eq $(($(wc -c < header) + $2 * $3 * 3))
}

"$PROGRAM" sea Ama Kofi Esi --format ppm > sea.ppm
expect_ppm sea.ppm 512 512
"$PROGRAM" sea Esi Ama Kofi --format ppm --out again.ppm
cmp sea.ppm again.ppm
"$PROGRAM" sea Ama Kofi Esi --out ending.PPM
cmp sea.ppm ending.PPM

# A river's sheet is the same in another run, alone or with its family.
"$PROGRAM" all Ama Kofi Esi --format ppm --out family
expect_ppm family/2-kofi.ppm 3072 3168
expect_ppm family/queue.ppm 1368 288
cmp family/sea.ppm sea.ppm
"$PROGRAM" sheet Kofi --format ppm | cmp - family/2-kofi.ppm

# A pasted name has the plain name's sheet, and a file's name keeps its accents and vowel signs.
"$PROGRAM" all "$(printf '\357\273\277Kofi')" Adébáyọ̀ प्रिया --format ppm --out pasted
cmp pasted/1-kofi.ppm family/2-kofi.ppm
test -f pasted/2-adébáyọ̀.ppm
test -f pasted/3-प्रिया.ppm

# A second run names the sheets that it didn't save, and leaves them as they were.
"$PROGRAM" all Kofi --format ppm --out family 2> error
printf 'rivers: "family/%s.ppm" isn'\''t from this run\n' 1-ama 2-kofi 3-esi | cmp - error
cmp family/1-kofi.ppm family/2-kofi.ppm

# The optimized program draws the river that src/known_rivers.tests records, and so does its PPM.
test "$("$PROGRAM" sheet Ama | sha256sum | cut -c 1-16)" = da0e42681bb24c3d
test "$(sha256sum < family/1-ama.ppm | cut -c 1-16)" = 7a3dbd19b0d4bb54
test "$(sha256sum < sea.ppm | cut -c 1-16)" = 08a0906a590f7008

# A crowd still fits in one tile, and in one queue.
"$PROGRAM" sea $(seq 2000) --format ppm > crowd.ppm
expect_ppm crowd.ppm 512 512
"$PROGRAM" queue $(seq 40) --format ppm > crowd.ppm
expect_ppm crowd.ppm 1752 2880

# A sea has the size that's asked for, up to the largest, and the usual size changes nothing.
"$PROGRAM" sea Ama Kofi Esi --size 4096x4096 --out cloth.ppm
expect_ppm cloth.ppm 4096 4096
"$PROGRAM" sea $(seq 100) --size 4096x4001 --out cloth.ppm
expect_ppm cloth.ppm 4096 4001
"$PROGRAM" sea $(seq 2000) --size 256x257 --out crowd.ppm
expect_ppm crowd.ppm 256 257
"$PROGRAM" sea Ama Kofi Esi --size 512x512 --format ppm | cmp - sea.ppm

# The longest procession keeps within 8 MB a name, and its last frame can be kept.
ahead=$(seq -f '--ahead %g' 2 12)
"$PROGRAM" procession $(seq 12) $ahead --out procession.svg
test "$(wc -c < procession.svg)" -le 96000000
"$PROGRAM" procession $(seq 12) $ahead --frame 1088 --out card.ppm
expect_ppm card.ppm 2172 432

# A timetable spells a name as it was given, even in Latin-1.
"$PROGRAM" procession "$(printf 'Zo\353')" --timetable > timetable
printf '0 everyone waits\n32 Zo\353 enters\n64 the end\n' | cmp - timetable

# A picture that's lost to a full disk is a failure.
status=0
"$PROGRAM" sea Ama > /dev/full 2> error || status=$?
test $status -eq 1
grep -q 'the disk is full' error
