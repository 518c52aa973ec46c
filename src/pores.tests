import ./cap { Description }
import ./outline { Shape }
import ./ruler { Grid, Line, lines_around }
import ./specimens { FewAcross, Specimen, Steps, dipping_caps, largest, notched, open_places }

fn centers_of(pores: [Pore], spacing: F64) -> Grid {
  Grid.of(pores.map(pore => Line { start: pore.center, end: pore.center }), spacing * 3.0)
}

fn expect_apart(pores: [Pore], spacing: F64) {
  centers = centers_of(pores, spacing)
  for index, pore in pores {
    for near in centers.lines_within(spacing * 3.0, pore.center) {
      if near == index { continue }
      expect (pore.center - pores[near].center).length() > spacing
      expect keeps_to_its_side(pore, pores[near])
    }
  }
}

test "pores are more than the spacing apart, and never run together" (specimen: Specimen) {
  expect_apart(grow(specimen.cap()), specimen.spacing())
}

fn keeps_to_its_side(pore: Pore, other: Pore) -> Bool {
  pore.mouth.all(corner => (corner - pore.center).length() < (corner - other.center).length())
}

fn expect_inside(cap: Cap, pores: [Pore]) {
  rim = Grid.of(lines_around(cap.rim.corners), cap.reach() / 50.0)
  for pore in pores {
    expect pore.mouth.size >= 3
    expect pore.mouth.all(corner => corner.length() > cap.stem_radius and cap.rim.contains(corner))
    expect lines_around(pore.mouth).filter(line => rim.is_crossed_by(line)) == []
    expect lines_around(pore.mouth).all(line => line.distance_to(point(0, 0)) > cap.stem_radius)
  }
}

test "pores stay between the stem and the rim" (specimen: Specimen) {
  cap = specimen.cap()
  expect_inside(cap, grow(cap))
}

test "a pore doesn't straddle a notch in the rim" {
  cap = Cap.new(Description { ..notched(), spacing: each(1.2, 5.0) })
  expect_inside(cap, grow(cap))
}

fn expect_rules_kept(cap: Cap) {
  spacing = cap.description.spacing
  pores = grow(cap)
  expect_apart(pores, spacing)
  expect_inside(cap, pores)

  centers = centers_of(pores, spacing)
  for place in open_places(cap, spacing * 2.0) {
    expect centers.has_line_within(spacing * 1.5, place)
  }
}

// Pores are slower to grow than gills, so the largest cap has a test of its own.
test "pores keep every rule on a finely spaced cap" (specimen: Specimen, across: FewAcross) {
  set_time_limit(120s)
  expect_rules_kept(specimen.refined(across))
}

test "pores keep every rule beside a sudden dip" {
  for cap in dipping_caps() { expect_rules_kept(cap) }
}

test "pores keep every rule on a cap of arcs and steps" (
  specimen: Specimen,
  steps: Steps,
  across: FewAcross,
) {
  set_time_limit(120s)
  expect_rules_kept(specimen.stepped(steps).refined(across))
}

test "pores keep every rule on the largest cap" {
  set_time_limit(5m)
  expect_rules_kept(largest())
}

test "pores fill the cap" {
  cap = Cap.new(Description { size: 30, outline: :named(each(Shape.all)), spacing: 1 })
  pores = grow(cap)
  for x in -30..=30 {
    for y in -30..=30 {
      place = point(F64(x), F64(y))
      if cap.rim.inset(place) > 2.0 and place.length() > cap.stem_radius + 2.0 {
        expect pores.any(pore => (pore.center - place).length() < 1.5)
      }
    }
  }
}

expect cut([point(0, 0), point(4, 0), point(0, 4)], point(1, 0), 1)
  == [point(0, 0), point(1, 0), point(1, 3), point(0, 4)]
