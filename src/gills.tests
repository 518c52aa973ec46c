// These tests measure the finished gills as lines on the paper, and know nothing of their angles.
import ./cap { Description, StemPosition }
import ./outline { Shape }
import ./plane { bearing, point }
import ./ruler { Grid, Line, lines_along, lines_around }
import ./specimens {
  FewAcross, ManyAcross, Specimen, Steps, dipping_caps, largest, notched, open_places,
}

fn expect_no_crossing(gills: [Gill], spacing: F64) {
  lines = gills.flat_map(gill => lines_along(gill.path))
  grid = Grid.of(lines, spacing)
  for line in lines {
    expect (line.end - line.start).dot(line.start) > 0.0
    expect not grid.is_crossed_by(line)
  }
}

test "gills never cross" (specimen: Specimen) {
  expect_no_crossing(grow(specimen.cap()), specimen.spacing())
}

fn expect_inside(cap: Cap, gills: [Gill]) {
  rim = Grid.of(lines_around(cap.rim.corners), cap.reach() / 50.0)
  for gill in gills {
    expect gill.path.all(place => place.length() > cap.stem_radius and cap.rim.contains(place))
    expect lines_along(gill.path).filter(line => rim.is_crossed_by(line)) == []
    expect lines_along(gill.path).all(line => line.distance_to(point(0, 0)) > cap.stem_radius)

    // Only the rim stops a gill, so it ends within a step of it. A step leans by under 25 degrees.
    step = gill.path[1].length() - gill.path[0].length()
    expect rim.has_line_within(step * 1.1, gill.end())
  }
}

test "gills stay between the stem and the rim" (specimen: Specimen) {
  expect_inside(specimen.cap(), grow(specimen.cap()))
}

test "a gill doesn't jump a notch in the rim" {
  cap = Cap.new(Description { ..notched(), forking: each(0, 100) })
  expect_inside(cap, grow(cap))
}

// Where a gill meets a ring, and where it goes from there.
type Passing { place: Point, bearing: F64, next: Point? }

// The length of the arc that a gill starts in, between the nearest of `others` on each side.
fn gap_entered(gill: Gill, others: [Passing]) -> F64 {
  start = gill.path[0]
  ring = tau * start.length()
  if gill.kind != :fork { return turns_around(bearing(start), others) * ring }

  // A fork starts on its parent, so look just to the side of it that the fork grows on.
  parent = others.first_where(other => other.place == start) else panic("a fork has a parent")
  before = turns_around(parent.bearing - 1e-10, others) * ring
  after = turns_around(parent.bearing + 1e-10, others) * ring
  end = parent.next else return max(before, after)
  is_clockwise = Line { start, end }.side(gill.path[1]) > 0.0
  if is_clockwise { after } else { before }
}

fn turns_around(turns: F64, others: [Passing]) -> F64 {
  clockwise = others.map(other => (other.bearing - turns).floor_mod(1.0))
  (clockwise.min() else 0.0) + 1.0 - (clockwise.max() else 0.0)
}

fn expect_spacing_kept(gills: [Gill], spacing: F64) {
  var older = Map<Int, List<Passing>>()  // by the ring's radius
  for gill in gills {
    expect gap_entered(gill, older.get(micrometers(gill.path[0].length())) else []) > spacing
    for index, place in gill.path {
      passing = Passing { place, bearing: bearing(place), next: gill.path.get(index + 1) }
      older.get_or_insert(micrometers(place.length()), []).push(passing)
    }
  }
}

test "a gill starts only where the gap between older ones exceeds the spacing" (
  specimen: Specimen,
) {
  expect_spacing_kept(grow(specimen.cap()), specimen.spacing())
}

fn expect_filled(cap: Cap, gills: [Gill], spacing: F64) {
  grid = Grid.of(gills.flat_map(gill => lines_along(gill.path)), spacing * 4.0)
  for place in open_places(cap, spacing * 2.0) { expect grid.has_line_within(spacing * 1.5, place) }
}

test "gills fill any cap" (specimen: Specimen) {
  expect_filled(specimen.cap(), grow(specimen.cap()), specimen.spacing())
}

fn expect_rules_kept(cap: Cap) {
  spacing = cap.description.spacing
  gills = grow(cap)
  expect_no_crossing(gills, spacing)
  expect_spacing_kept(gills, spacing)
  expect_inside(cap, gills)
  expect_filled(cap, gills, spacing)
}

test "gills keep every rule on a finely spaced cap" (specimen: Specimen, across: ManyAcross) {
  set_time_limit(120s)
  expect_rules_kept(specimen.refined(across))
}

test "gills keep every rule beside a sudden dip" {
  for cap in dipping_caps() { expect_rules_kept(cap) }
}

test "gills keep every rule on a cap of arcs and steps" (
  specimen: Specimen,
  steps: Steps,
  across: FewAcross,
) {
  set_time_limit(120s)
  expect_rules_kept(specimen.stepped(steps).refined(across))
}

test "gills keep every rule on the largest cap" {
  set_time_limit(120s)
  expect_rules_kept(largest())
}

test "gills fill the cap, even the lobes that the stem can't see" {
  description = each(
    Description { size: 40 },
    Description { size: 40, outline: :named(each(Shape.all)), stem_width: 0.5 },
    Description { size: 40, outline: :named(:kidney), stem: StemPosition { right: 11, up: -11 } },
    Description {
      size: 40,
      outline: :custom([9, 3, 9, 3, 9, 3, 9, 3]),
      stem: StemPosition { right: 0, up: 17 },
    },
  )
  cap = Cap.new(Description { ..description, spacing: 1, forking: each(0, 100) })
  points = grow(cap).flat_map(gill => gill.path)
  for x in -40..=40 {
    for y in -40..=40 {
      place = point(F64(x), F64(y))
      if cap.rim.inset(place) > 1.0 and place.length() > cap.stem_radius {
        expect points.any(near => (near - place).length() < 1.0)
      }
    }
  }
}

test "a round cap has full gills from stem to rim, and shorter ones between" {
  gills = grow(Cap.new(Description { roughness: 0, spacing: 1, forking: 0 }))
  expect 26 <= gills.count(gill => gill.kind == :full) <= 76
  expect 174 <= gills.size <= 360
  expect gills.all(gill => gill.path[gill.path.size - 1].length() > 39.7)
}

test "a fork starts on an older gill, and a short gill doesn't" {
  gills = grow(Cap.new(Description { size: 30, spacing: 1, forking: 50 }))
  for index, gill in gills {
    expect gills[..index].any(older => older.path.has(gill.path[0])) == (gill.kind == :fork)
  }
}

test "forking chooses between forks and short gills" {
  expect grow(Cap.new(Description { spacing: 1, forking: 0 })).all(gill => gill.kind != :fork)
  forked = grow(Cap.new(Description { spacing: 1, forking: 100 }))
  expect forked.count(gill => gill.kind == :fork) > 10 * forked.count(gill => gill.kind == :short)
}

test "a gill knows which side its wider gap is on" {
  gills = grow(Cap.new(Description { spacing: 1, forking: 100 }))
  for gill in gills.filter(gill => gill.kind == :fork) {
    // On its first step, a fork leans away from its parent, into the gap that it was started for.
    start = gill.path[0]
    parent =
      gills.first_where(other => other.path[1..].has(start)) else panic("a fork has a parent")
    next = (parent.path.find(start) else panic("it was just found")) + 1
    if parent.path.get(next) is some(sibling) {
      is_clockwise = sibling.cross(gill.path[1]) > 0.0
      expect is_clockwise == (gill.gap_widths[0].after > gill.gap_widths[0].before)
    }
  }
}

// Here a step is several times the first ring's radius, so a small lean could be a wide angle.
test "gills head outward even from a thin stem on a huge cap" {
  description = Description {
    size: 400,
    outline: :custom([100, 3, 100, 3]),
    stem_width: 0.5,
    spacing: each(1.0, 1.4, 1.8),
    forking: 100,
    seed: each(0..8),
  }

  for gill in grow(Cap.new(description)) {
    for index in 1..gill.path.size {
      start = gill.path[index - 1]
      expect (gill.path[index] - start).normalize_or_zero().dot(start) > 0.85 * start.length()
    }
  }
}
