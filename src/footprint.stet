// Where a cap lies on a plate, and the paper that its rim and its stem cover there.
import ./cap { Cap }
import ./draft { Degrees }
import ./plane { Bounds, Point, heading, point }
import ./rim_distance

// A cap keeps its own frame, whose (0, 0) is the center of its stem. On the sheet, that frame is
// turned clockwise by `turn`, and moved to `at`.
pub type Placement { pub readonly at: Point, pub readonly turn: Degrees, rightward: Point }

pub fn Placement.new(at: Point, turn: Degrees) -> Placement {
  Placement { at, turn, rightward: heading(turn / 360.0).perpendicular() }
}

pub fn Placement.on_sheet(self, place: Point) -> Point { @at + place.rotate(@rightward) }

fn Placement.on_cap(self, place: Point) -> Point {
  (place - @at).rotate(point(@rightward.x, -@rightward.y))
}

pub type Footprint {
  pub readonly cap: Cap,
  pub readonly placement: Placement,
  rim: List<Point>,  // on the sheet, with the first corner again at the end
  bounds: Bounds,    // around the rim and the stem
}

pub fn Footprint.new(take cap: Cap, placement: Placement) -> Footprint {
  rim = (cap.rim.corners + [cap.rim.corners[0]]).map(corner => placement.on_sheet(corner))
  stem = point(cap.stem_radius, cap.stem_radius)
  bounds = Bounds.around(rim + [placement.at - stem, placement.at + stem])
  Footprint { cap, placement, rim, bounds }
}

pub fn Footprint.fits(self, sheet_size: Point) -> Bool {
  Bounds { low, high } = @bounds
  low.x >= 0.0 and low.y >= 0.0 and high.x <= sheet_size.x and high.y <= sheet_size.y
}

// Asking both ways finds either cap within the other, and gives one answer in either order.
pub fn Footprint.overlaps(self, other: Footprint) -> Bool {
  @bounds.meets(other.bounds) and (@is_entered_by(other) or other.is_entered_by(self))
}

pub proof fn overlap_is_mutual(a: Footprint, b: Footprint) { claim a.overlaps(b) == b.overlaps(a) }

// A stem's center is inside its own rim. So if the rims are apart, a stem can only reach in over
// this rim, or touch this stem.
fn Footprint.is_entered_by(self, other: Footprint) -> Bool {
  other_stem = @placement.on_cap(other.placement.at)
  other_stem.length() < @cap.stem_radius + other.cap.stem_radius
    or rim_distance.measure(@cap.rim, other_stem) < other.cap.stem_radius
    or @cap.rim.meets_path(other.rim.map(corner => @placement.on_cap(corner)))
}
