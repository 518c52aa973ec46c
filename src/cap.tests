import ./outline { Shape }

test "the stem is measured right and up from the middle of the cap" {
  cap = Cap.new(Description { roughness: 0, stem: StemPosition { right: 10, up: 5 } })
  expect (cap.bounds().middle() - point(-10, 5)).length() < 1e-6
  expect cap.reach().is_near(40.0 + 125.0.sqrt(), 1e-3)
  expect cap.stem_radius == 6.0
}

test "a stem outside the cap is refused" {
  stem = StemPosition { right: each(41.0, -41.0, 1e308), up: each(0.0, 1e308, -1e308) }
  expect Cap.new(Description { stem }) fails StemOutsideCap {}
}

test "the usual stem is inside the cap" (outline: Outline, roughness: Percent, seed: Int) {
  for tried in [outline] + Shape.all.map(shape => Outline.named(shape)) {
    expect Cap.new(Description { outline: tried, roughness, seed }).rim.contains(point(0, 0))
  }
}

expect StemPosition.read("-3, 4.5") == StemPosition { right: -3, up: 4.5 }
expect StemPosition.read(each("", "3", "3,", "3,4,5", "inf,0", "0,nan")) is none
