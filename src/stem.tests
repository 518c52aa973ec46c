import ./plane { point }

test "a line doesn't miss a stem that it starts in or passes through" {
  (start, end) =
    each((point(0.5, 0), point(3, 0)), (point(3, 0), point(1, 0)), (point(-3, 0.5), point(3, 0.5)))
  expect not Stem.new(1).misses_line(start, end)
}

expect Stem.new(1).misses_line(point(1.001, 0), point(3, 0.5))
expect Stem.new(1.0001).radius == 1001
expect Spot.of(point(-0.0016, 0.0014)) == Spot { x: -2, y: 1 }
expect Spot.of(each(point(1001, 0), point(0, F64.infinity()))) is none
