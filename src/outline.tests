import random
import ./cap { CapSize }
import ./ruler { Line, is_inside_polygon, lines_around }
import ./specimens { Steps }

test "an outline is a name or a list of radii" {
  expect Outline.read("fan") == :named(:fan)
  expect Outline.read("40, 35.5,42") == :custom([40, 35.5, 42])
  expect Outline.read(each("", "square", "1,2", "1,2,0", "1,2,-3", "1,2,nan", "1,2,3,")) is none
}

test "a smooth round rim is a circle" {
  rim = Rim.new(:named(:round), 80, 0, 1)
  expect rim.corners.all(corner => corner.length().is_near(40, 1e-6))
  toward = heading(F64(each(0..16)) / 16.0)
  expect rim.contains(toward * 39.9) and not rim.contains(toward * 40.1)
}

test "radii go clockwise from the top" {
  rim = Rim.new(:custom([10, 30, 20, 15]), 45, 0, 1)
  reaches = [0, 180, 360, 540].map(index => rim.corners[index] - rim.hub)
  scale = -reaches[0].y / 10.0
  for index, expected in [point(0, -10), point(30, 0), point(0, 20), point(-15, 0)] {
    expect (reaches[index] - expected * scale).length() < 1e-6
  }
}

// The way from the hub to each corner of a rim with no roughness, in the radii's own unit.
fn spokes_of(radii: Radii) -> List<Point> {
  rim = Rim.new(:custom(radii), 60, 0, 1)
  scale = radii[0] / (rim.corners[0] - rim.hub).length()
  rim.corners.map(corner => (corner - rim.hub) * scale)
}

fn expect_radii_kept(radii: Radii) {
  spokes = spokes_of(radii)
  for index, radius in radii {
    given = heading(F64(index) / F64(radii.size)) * radius
    expect spokes.any(spoke => (spoke - given).length() < radius * 1e-9)
  }

  for spoke in spokes {
    index = floor(bearing(spoke) * F64(radii.size))
    before = radii[index.floor_mod(radii.size)]
    after = radii[(index + 1).floor_mod(radii.size)]
    expect min(before, after) * (1.0 - 1e-9) <= spoke.length() <= max(before, after) * (1.0 + 1e-9)
  }
}

test "a rim passes through any radii, and stays between each pair" (radii: Radii, steps: Steps) {
  expect_radii_kept(radii)
  expect_radii_kept(steps.radii())
}

test "a rim keeps to the most extreme radii, however many there are" {
  count = each(3, 7, 359, 719, 720, 721, 2000)
  lengths: [Radius; 7] = [1000, 0.1, 0.1, 999, 1000, 1000, 0.11]
  expect_radii_kept(List.filled_by(count, index => lengths[index % 7]))
}

// A curve's change of slope from one edge to the next falls with the square of their number, and a
// corner's only in proportion to it. 12 is the most for a cubic that rises by 1 and never falls.
fn expect_smooth(radii: Radii) {
  logs = spokes_of(radii).map(spoke => spoke.length().ln())
  edges = logs.size / radii.size  // from one radius to the next
  for index, here in logs {
    bend = logs[(index - 1).floor_mod(logs.size)] - 2.0 * here + logs[(index + 1) % logs.size]
    rises = [index - 1, index].map(edge => {
      before = edge.floor_mod(logs.size) / edges
      (radii[(before + 1) % radii.size] / radii[before]).ln().abs()
    })

    expect bend.abs() <= 12.0 * max(rises[0], rises[1]) / F64(edges * edges) + 1e-9
  }
}

test "a rim has no corner, at a radius or between two" (radii: Radii, steps: Steps) {
  expect_smooth(radii)
  expect_smooth(steps.radii())
}

test "a gentle outline flows through its radii, with no flat spot at each one" {
  // These are every 15 degrees along a Catmull-Rom curve, such as a named outline has.
  flowing: List<F64> = [
    40.0, 41.1, 43.2, 45.2, 46.0, 44.9, 42.8, 40.3, 38.0, 35.6, 33.1, 31.1, 30.0, 30.1, 31.0, 32.4,
    34.0, 36.2, 39.2, 42.2, 44.0, 43.8, 42.3, 40.6,
  ]
  spokes = spokes_of([40, 46, 38, 30, 34, 44])
  for index, radius in flowing {
    expect spokes[index * spokes.size / flowing.size].length().is_near(radius, 0.5)
  }
}

test "any rim has the chosen size, and is centered" (outline: Outline, seed: Int) {
  bounds = Bounds.around(Rim.new(outline, 60, 1, seed).corners)
  expect bounds.longer_side().is_near(60, 1e-6) and bounds.middle().length() < 1e-6
}

test "a rim contains just what its polygon does" (outline: Outline, seed: Int) {
  rim = Rim.new(outline, 60, 1, seed).moved(point(3, -7))
  var rng = random.new(seed)
  for _ in 0..50 {
    place = point(rng.float() - 0.5, rng.float() - 0.5) * 80
    expect rim.contains(place) == is_inside_polygon(rim.corners, place)
  }
}

// Roughness seldom distorts a rim much, so this gives each outline the rims of others too.
test "the usual stem is inside any rim" (other: Outline, size: CapSize, seed: Int) {
  rim = Rim.new(other, size, 1, seed)
  for outline in [other] + Shape.all.map(shape => Outline.named(shape)) {
    expect is_inside_polygon(rim.corners, outline.usual_stem(rim, size))
  }
}

fn expect_same_lines_as_polygon(outline: Outline, seed: Int) {
  rim = Rim.new(outline, 60, 1, seed).moved(point(3, -7))
  edges = lines_around(rim.corners)
  var rng = random.new(seed)
  for _ in 0..50 {
    ends =
      List.filled_by(2, _ => rim.hub.mix(rim.corners[rng.below(edges.size)], 1.1 * rng.float()))
    line = Line { start: ends[0], end: ends[1] }
    are_ends_inside = ends.all(end => is_inside_polygon(rim.corners, end))
    expect rim.contains_path(ends)
      == (are_ends_inside and not edges.any(edge => line.crosses(edge)))
  }
}

test "a rim contains just the lines that its polygon does" (outline: Outline, seed: Int) {
  expect_same_lines_as_polygon(outline, seed)
}

// One of this seed's lines leaves exactly through a corner, and so crosses neither edge beside it.
test "a line can't leave through a corner" { expect_same_lines_as_polygon(:named(:fan), -20) }

test "a path can run along a spoke or through the hub, but not over a notch" {
  rim = Rim.new(:named(:kidney), 80, 0, 1)
  for corner in rim.corners {
    expect rim.contains_path([-0.3, 0.2, 0.99, 0.0].map(share => rim.hub.mix(corner, share)))
  }

  left = rim.hub.mix(rim.corners[450], 0.99)
  right = rim.hub.mix(rim.corners[270], 0.99)
  expect rim.contains_path([left, rim.hub, right])
  expect not rim.contains_path([rim.hub, left, right]) and not rim.contains_path([right, left])
}
