import ./cap { Description, Percent, StemPosition }
import ./outline { Radius }
import ./ruler { Grid, is_inside_polygon, lines_around }
import ./specimens { Specimen, Steps }

test "a placement turns clockwise about the stem, and then moves" {
  (turn, top) = each((0.0, point(50, 60)), (90.0, point(60, 70)), (-90.0, point(40, 70)))
  placement = Placement.new(point(50, 70), turn)
  expect (placement.on_sheet(point(0, -10)) - top).length() < 1e-9
  expect (placement.on_cap(top) - point(0, -10)).length() < 1e-9
}

fn laid(description: Description, x: F64, y: F64, turn: Degrees = 0) -> Footprint {
  Footprint.new(Cap.new(description), Placement.new(point(x, y), turn))
}

const disk = Description { size: 40, roughness: 0 }

// Its stem sticks out 3 mm beyond the right of its rim.
const side_stem = Description { ..disk, stem: StemPosition { right: 18, up: 0 }, stem_width: 10 }

test "a cap fits until its rim or its stem passes any edge" {
  (x, y, turn) = each((1.0, 0.0, 0.0), (0.0, 1.0, 90.0), (-1.0, 0.0, 180.0), (0.0, -1.0, -90.0))
  (description, reach) = each((disk, 20.0), (side_stem, 5.0))
  for gap in [0.01, -0.01] {
    at = point(50 + x * (50.0 - reach - gap), 70 + y * (70.0 - reach - gap))
    expect laid(description, at.x, at.y, turn).fits(point(100, 140)) == (gap > 0.0)
  }
}

test "rims and stems overlap as soon as they touch" {
  (left, right, turn, distance) = each(
    (disk, disk, 17.0, 40.0),
    (side_stem, disk, 0.0, 25.0),
    (disk, side_stem, 180.0, 25.0),
    (side_stem, side_stem, 180.0, 10.0),
  )

  // They lie along a diagonal, so that their bounds don't settle it.
  for gap in [0.01, -0.01] {
    at = heading(0.375) * (distance + gap)
    expect laid(left, 0, 0, 45).overlaps(laid(right, at.x, at.y, turn + 45.0)) == (gap < 0.0)
  }
}

test "a cap within another overlaps it" {
  (large, small) = (laid(disk, 0, 0), laid(Description { size: 5 }, 11, 0))
  expect large.overlaps(small) and small.overlaps(large)
}

test "two needles overlap where they cross, with no corner inside the other" {
  radii = List.filled_by(720, index => if index % 360 == 0 { Radius(1000) } else { Radius(0.1) })
  needle = Description { outline: :custom(radii), roughness: 0, stem_width: 0.5 }
  expect laid(needle, 0, 0).overlaps(laid(needle, 20, 20, 90))
  expect not laid(needle, 0, 0, 45).overlaps(laid(needle, 1, 1, 45))
}

// The rim on the sheet, by the textbook formula.
fn plain_rim(footprint: Footprint) -> List<Point> {
  (sin, cos) =
    (footprint.placement.turn.to_radians().sin(), footprint.placement.turn.to_radians().cos())
  footprint.cap.rim.corners.map(
    at => footprint.placement.at + point(at.x * cos - at.y * sin, at.x * sin + at.y * cos)
  )
}

fn plainly_overlap(a: Footprint, b: Footprint) -> Bool {
  (a_rim, b_rim) = (plain_rim(a), plain_rim(b))
  a_grid = Grid.of(lines_around(a_rim), 10)
  (a.placement.at - b.placement.at).length() < a.cap.stem_radius + b.cap.stem_radius
    or is_inside_polygon(a_rim, b.placement.at)
    or is_inside_polygon(b_rim, a.placement.at)
    or lines_around(a_rim).any(line => line.distance_to(b.placement.at) < b.cap.stem_radius)
    or lines_around(b_rim).any(line => line.distance_to(a.placement.at) < a.cap.stem_radius)
    or lines_around(b_rim).any(line => a_grid.is_crossed_by(line))
}

test "any two caps overlap just when plain geometry says so" (
  first: Specimen,
  second: Specimen,
  steps: Steps,
  turns: [Degrees; 2],
  toward: Percent,
) {
  for cap in [first.cap(), first.stepped(steps).cap()] {
    still = Footprint.new(cap, Placement.new(point(300, 200), turns[0]))
    other = second.cap()

    // Halving the distance leads to where they nearly touch. The odd angle avoids exact ties.
    var near = 0.0, far = 1601.0
    while far - near > 0.02 {
      middle = (near + far) / 2.0
      at = point(300, 200) + heading(F64(toward) / 100.0 + 0.00123) * middle
      moved = Footprint.new(other, Placement.new(at, turns[1]))
      is_overlap = plainly_overlap(still, moved)
      expect still.overlaps(moved) == is_overlap and moved.overlaps(still) == is_overlap
      if is_overlap { near = middle } else { far = middle }
    }
  }
}
