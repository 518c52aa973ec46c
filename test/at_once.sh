#!/bin/sh
# Runs the built program, $PROGRAM, several times at once.
set -eu

# Saves a small cap's pictures, given its seed and their names.
save() {
  timeout 60 "$PROGRAM" --size 20 --pixels 100 --seed "$1" --print "$2" --diagram "$3"
}

expect_only() {
  test "$(ls -A out | tr '\n' ' ')" = "$*"' '
}

mkdir out links
ln -s ../out/a.ppm links/print
ln -s ../out/a.svg links/diagram
for seed in 1 2 3; do save "$seed" "$seed.ppm" "$seed.svg"; done

# Two runs save to one pair under different names, and a third to another in the same folder.
for try in $(seq 100); do
  if [ $((try % 2)) = 0 ]; then rm out/*; fi
  save 1 out/a.ppm out/a.svg & first=$!
  save 2 links/print "$PWD/links/diagram" & second=$!
  save 3 out/b.ppm out/b.svg
  wait "$first"
  wait "$second"
  if cmp -s out/a.ppm 1.ppm; then seed=1; else seed=2; fi
  cmp out/a.ppm "$seed.ppm"
  cmp out/a.svg "$seed.svg"
  cmp out/b.ppm 3.ppm
  cmp out/b.svg 3.svg
  expect_only a.ppm a.svg b.ppm b.svg
done

# A run that's killed while it saves doesn't block the next, which clears away its hidden file.
rm out/*
"$PROGRAM" --pixels 6000 --hours 0 --print out/a.ppm --diagram out/a.svg & killed=$!
timeout 60 sh -c 'until [ -n "$(ls -A out)" ]; do :; done'
kill -KILL "$killed" 2> /dev/null || true
wait "$killed" 2> /dev/null || true
save 1 out/a.ppm out/a.svg
expect_only a.ppm a.svg

# A run that's waiting for a pipe's reader doesn't hold up another in its folder.
mkfifo out/pipe
save 2 out/b.ppm out/pipe & waiting=$!
timeout 60 sh -c 'until ls -A out | grep -q b.ppm; do :; done'
save 3 out/a.ppm out/a.svg
timeout 60 cmp out/pipe 2.svg
wait "$waiting"
expect_only a.ppm a.svg b.ppm pipe
