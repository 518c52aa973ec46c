test "a face sheds in proportion to its length and depth" {
  var faces = Faces.new(Stem.new(1))
  faces.add(point(2, 0), point(4, 0), point(0, 1), 0.5)
  faces.add(point(0, 2), point(0, 5), point(1, 0), 1.0)
  expect faces.area() == 4.0
  expect faces.release(each(0.0, 0.24), 250).place() == point(2.5, 0)
  expect faces.release(each(0.26, 1.0), 1000) == Release { x: 0, y: 5_000_000, throw: point(1, 0) }
}
