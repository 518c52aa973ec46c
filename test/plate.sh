#!/bin/sh
# Runs the built program, $PROGRAM, on the largest plates.
set -eu

# A hundred caps of different colors, in rows of ten that are this many millimeters apart.
hundred_caps() {
  seq 0 99 | awk -v step="$1" '{
    printf "--at %g,%g --turn %d --seed %d --color #%02x40%02x\n",
      step * ($1 % 10 + 0.5), step * (int($1 / 10) + 0.5), $1 * 7 - 350, $1, $1 * 2, 200 - $1 * 2
  }'
}

expect_plate() {
  test "$(head -n 3 print.ppm | tr '\n' ' ')" = "P6 $1 $2 255 "
  test "$(wc -c < print.ppm)" -eq $(($(head -n 3 print.ppm | wc -c) + $1 * $2 * 3))
  test "$(grep -c '^<g id="line-[0-9]*" ' underside.svg)" = 100
  test "$(tail -n 1 underside.svg)" = '</svg>'
}

# Small caps on the largest sheet and picture, and then caps that fill it.
hundred_caps 100 > plate.txt
"$PROGRAM" --plate plate.txt --sheet 1000,1000 --pixels 6000 --size 10 --draft 100
expect_plate 6000 6000
"$PROGRAM" --plate plate.txt --sheet 1000,1000 --size 90 --hours 2
expect_plate 1600 1600

# A hundred varied caps have a hundred seeds, and writing them on the lines changes nothing.
hundred_caps 100 | sed 's/ --seed [0-9]*//' > places.txt
set -- --vary --sheet 1000,1000 --pixels 6000 --size 10 --draft 100
"$PROGRAM" --plate places.txt --seed 9223372036854775807 "$@"
expect_plate 6000 6000
sed -n 's|^<title>seed \(.*\)</title>$|--seed \1|p' underside.svg > seeds.txt
test "$(sort -u seeds.txt | wc -l)" -eq 100
paste places.txt seeds.txt | "$PROGRAM" --plate /dev/stdin --print kept.ppm --diagram kept.svg "$@"
cmp print.ppm kept.ppm
cmp underside.svg kept.svg

# Close caps whose wisps mingle print the same with their lines reversed, and read from a pipe.
hundred_caps 20 > plate.txt
set -- --size 17 --pixels 594 --draft 100 --hours 24
"$PROGRAM" --plate plate.txt "$@"
expect_plate 420 594
tac plate.txt | "$PROGRAM" --plate /dev/stdin --print reversed.ppm "$@"
cmp print.ppm reversed.ppm

# A hundred of the largest and finest caps in one place are refused without growing them all.
seq 100 | sed 's/.*/--at 500,500 --size 400 --spacing 0.3/' > heap.txt
code=0
"$PROGRAM" --plate heap.txt --sheet 1000,1000 2> error || code=$?
test "$code $(grep -c overlap error)" = '2 99'
cmp print.ppm reversed.ppm

# No other name for the plate's file can take a picture.
cp plate.txt before.txt
ln -s plate.txt link
ln plate.txt twin
for option in --print --diagram; do
  for name in "$PWD/plate.txt" link twin; do
    code=0
    "$PROGRAM" --plate plate.txt --size 10 "$option" "$name" 2> error || code=$?
    test "$code $(cat error)" = "2 sporeprint: a picture would be saved over the plate's file"
  done
done
cmp plate.txt before.txt
