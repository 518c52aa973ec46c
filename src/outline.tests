import ./ruler { Line, is_inside_polygon, lines_around }

test "an outline is a name or a list of radii" {
  expect Outline.read("fan") == :named(:fan)
  expect Outline.read("40, 35.5,42") == :custom([40, 35.5, 42])
  expect Outline.read(each("", "square", "1,2", "1,2,0", "1,2,-3", "1,2,nan", "1,2,3,")) is none
}

test "a smooth round rim is a circle" {
  rim = Rim.new(:named(:round), 80, 0, 1)
  expect rim.corners.all(corner => corner.length().is_near(40, 1e-6))
  toward = heading(F64(each(0..16)) / 16.0)
  expect rim.contains(toward * 39.9) and not rim.contains(toward * 40.1)
}

test "radii go clockwise from the top" {
  rim = Rim.new(:custom([10, 30, 20, 15]), 45, 0, 1)
  reaches = [0, 180, 360, 540].map(index => rim.corners[index] - rim.hub)
  scale = -reaches[0].y / 10.0
  for index, expected in [point(0, -10), point(30, 0), point(0, 20), point(-15, 0)] {
    expect (reaches[index] - expected * scale).length() < 1e-6
  }
}

test "any rim has the chosen size, and is centered" (outline: Outline, seed: Int) {
  bounds = Bounds.around(Rim.new(outline, 60, 1, seed).corners)
  expect bounds.longer_side().is_near(60, 1e-6) and bounds.middle().length() < 1e-6
}

test "a rim contains just what its polygon does" (outline: Outline, seed: Int) {
  rim = Rim.new(outline, 60, 1, seed).moved(point(3, -7))
  var rng = random.new(seed)
  for _ in 0..50 {
    place = point(rng.float() - 0.5, rng.float() - 0.5) * 80
    expect rim.contains(place) == is_inside_polygon(rim.corners, place)
  }
}

fn expect_same_lines_as_polygon(outline: Outline, seed: Int) {
  rim = Rim.new(outline, 60, 1, seed).moved(point(3, -7))
  edges = lines_around(rim.corners)
  var rng = random.new(seed)
  for _ in 0..50 {
    ends =
      List.filled_by(2, _ => rim.hub.mix(rim.corners[rng.below(edges.size)], 1.1 * rng.float()))
    line = Line { start: ends[0], end: ends[1] }
    are_ends_inside = ends.all(end => is_inside_polygon(rim.corners, end))
    expect rim.contains_path(ends)
      == (are_ends_inside and not edges.any(edge => line.crosses(edge)))
  }
}

test "a rim contains just the lines that its polygon does" (outline: Outline, seed: Int) {
  expect_same_lines_as_polygon(outline, seed)
}

// One of this seed's lines leaves exactly through a corner, and so crosses neither edge beside it.
test "a line can't leave through a corner" { expect_same_lines_as_polygon(:named(:fan), -20) }

test "a path can run along a spoke or through the hub, but not over a notch" {
  rim = Rim.new(:named(:kidney), 80, 0, 1)
  for corner in rim.corners {
    expect rim.contains_path([-0.3, 0.2, 0.99, 0.0].map(share => rim.hub.mix(corner, share)))
  }

  left = rim.hub.mix(rim.corners[450], 0.99)
  right = rim.hub.mix(rim.corners[270], 0.99)
  expect rim.contains_path([left, rim.hub, right])
  expect not rim.contains_path([rim.hub, left, right]) and not rim.contains_path([right, left])
}
