#!/bin/sh
# Runs the built program, $PROGRAM, in an empty folder.
set -eu

# Checks that a file is a whole PPM picture of this width and height.
expect_ppm() {
  test "$(head -n 3 "$1" | tr '\n' ' ')" = "P6 $2 $3 255 "
  test "$(wc -c < "$1")" -eq $(($(head -n 3 "$1" | wc -c) + $2 * $3 * 3))
}

expect_whole_svg() {
  test "$(tail -n 1 "$1")" = '</svg>'
}

"$PROGRAM" --roughness 0
expect_ppm print.ppm 1600 1600
expect_whole_svg underside.svg

# Another run makes the same pictures, and the print can go down a pipe.
"$PROGRAM" --roughness 0 --print /dev/stdout --diagram again.svg | cat > again.ppm
cmp print.ppm again.ppm
cmp underside.svg again.svg

# So can either picture by another descriptor, which is how a shell passes >(command).
"$PROGRAM" --roughness 0 --print /dev/fd/3 --diagram new.svg 3>&1 | cmp - print.ppm
"$PROGRAM" --roughness 0 --print new.ppm --diagram /dev/fd/3 3>&1 | cmp - underside.svg

# A refusal leaves the earlier pictures alone.
code=0
"$PROGRAM" --print print.ppm --diagram ./print.ppm 2> error || code=$?
test "$code" = 2
grep -q 'same file' error
cmp print.ppm again.ppm

# The largest cap with the finest gills and pores, the largest picture, and the longest night.
"$PROGRAM" --size 400 --spacing 0.3 --stem-width 0.5 --stem 0,-190 --hours 1
expect_whole_svg underside.svg
"$PROGRAM" --size 400 --spacing 0.3 --pores --hours 1
expect_whole_svg underside.svg
"$PROGRAM" --roughness 0 --pixels 6000 --hours 1
expect_ppm print.ppm 6000 6000
"$PROGRAM" --roughness 0 --pixels 400 --hours 72 --draft 100 --draft-toward 45
expect_ppm print.ppm 400 400

# The same cap and spacing, with the deepest dips that radii allow, among 5,000 of them.
radii=$(seq 5000 | awk '{ print ($1 % 500 == 0 ? 0.1 : 1000) }' | paste -sd , -)
"$PROGRAM" --outline "$radii" --roughness 0 --size 400 --spacing 0.3 --hours 1
expect_whole_svg underside.svg
