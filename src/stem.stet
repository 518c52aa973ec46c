// The patch of paper that the stem stands on, and what it takes to keep clear of it. Places are
// whole numbers here, so that no rounding can put one in the stem.
import ./front { Micrometers }
import ./plane { Point }

type Coordinate = Int where -1_000_000 <= it <= 1_000_000  // in micrometers
pub data Spot { x: Coordinate, y: Coordinate }

// Returns none for a place that's over a meter from the stem, and so on no cap.
pub fn Spot.of(place: Point) -> Spot? {
  Spot { x: try coordinate(place.x), y: try coordinate(place.y) }
}

fn coordinate(millimeters: F64) -> Coordinate? {
  try (millimeters * 1000.0 + 0.5).floor().to_int(-1_000_000, 1_000_000)
}

pub fn Spot.dot(self, other: Spot) -> Int { @x * other.x + @y * other.y }

pub data Stem { radius: Micrometers }

// `radius` is in millimeters.
pub fn Stem.new(radius: F64) -> Stem {
  require 0.0 <= radius <= 1000.0

  // Rounding never makes the stem thinner.
  claim F64(result.radius) >= radius * 1000.0

  Stem { radius: (radius * 1000.0).ceil().to_int() else panic("the radius is in range") }
}

// Both ends are outside the stem, and close enough together that the line between them is too.
pub fn Stem.misses_spots(self, start: Spot, end: Spot) -> Bool {
  limit = @radius * @radius
  start.dot(start) > limit and end.dot(end) > limit and start.dot(end) > limit
}

pub fn Stem.misses_line(self, start: Point, end: Point) -> Bool {
  Spot.of(start) is some(from) and Spot.of(end) is some(to) and @misses_spots(from, to)
}

pub spec fn Stem.misses_path(self, path: [Point]) -> Bool {
  every i in 1..path.size { @misses_line(path[i - 1], path[i]) }
}

pub spec fn Stem.misses_sides(self, corners: [Point]) -> Bool {
  every i in 0..corners.size { @misses_line(corners[i], corners[(i + 1) % corners.size]) }
}
