import ./outline { Shape }

test "the stem is measured right and up from the middle of the cap" {
  cap = Cap.new(Description { roughness: 0, stem: StemPosition { right: 10, up: 5 } })
  expect (cap.bounds().middle() - point(-10, 5)).length() < 1e-6
  expect cap.reach().is_near(40.0 + 125.0.sqrt(), 1e-3)
  expect cap.stem_radius == 6.0
}

test "a stem outside the cap is refused" {
  stem = StemPosition { right: each(41.0, -41.0, 1e308), up: each(0.0, 1e308, -1e308) }
  expect Cap.new(Description { stem }) fails StemOutsideCap {}
}

test "the usual stem is inside the cap" (outline: Outline, roughness: Percent, seed: Int) {
  for tried in [outline] + Shape.all.map(shape => Outline.named(shape)) {
    expect Cap.new(Description { outline: tried, roughness, seed }).rim.contains(point(0, 0))
  }
}

test "a rough fan with a short base keeps its rim, and has its stem at that base" {
  (seed, size) = (each(1226, 1527, 2302, 4635), each(5.0, 80.0, 400.0))
  cap = Cap.new(Description { outline: :named(:fan), size, roughness: 100, seed })
  rim = Rim.new(:named(:fan), size, 1, seed)
  for index, corner in cap.rim.corners {
    expect (corner - cap.rim.hub - (rim.corners[index] - rim.hub)).length() < 1e-9
  }

  // Most rough fans have it 75% to 90% of the way from the hub to the bottom of the rim.
  base = cap.rim.corners[360]
  expect base.x.abs() < 1e-9 and 0.75 < cap.rim.hub.y / (cap.rim.hub.y - base.y) < 0.9
}

expect StemPosition.read("-3, 4.5") == StemPosition { right: -3, up: 4.5 }
expect StemPosition.read(each("", "3", "3,", "3,4,5", "inf,0", "0,nan")) is none
