// Places on the paper. They're in millimeters, with x to the right and y down, as in a picture.
import math { tau }
import vectors

pub type Point = vectors.Vec2<F64>

pub fn point(x: F64, y: F64) -> Point { vectors.vec2(x, y) }

// Returns the unit vector that's this many turns clockwise from straight up.
pub fn heading(turns: F64) -> Point { point((turns * tau).sin(), -(turns * tau).cos()) }

// The reverse of `heading`, from -0.5 to 0.5.
pub fn bearing(toward: Point) -> F64 { toward.x.atan2(-toward.y) / tau }

// Rounds down a number that's known to be finite.
pub fn floor(x: F64) -> Int { x.floor().to_int() else panic("a measurement isn't finite") }

pub fn micrometers(millimeters: F64) -> Int { floor(millimeters * 1000.0 + 0.5) }

// Reads two finite numbers, as in "10,-5".
pub fn read_pair(text: Str) -> (F64, F64)? {
  (before, after) = text.cut(',')
  first = try before.trim().to_float()
  second = try (try after).trim().to_float()
  if first.is_finite() and second.is_finite() { (first, second) } else { none }
}

// Whether the line from a to b meets the one from c to d. A point that's on a line counts as left
// of it, so a line can't slip between two others where they join.
pub fn lines_meet(a: Point, b: Point, c: Point, d: Point) -> Bool {
  is_right_of(a, b, c) != is_right_of(a, b, d) and is_right_of(c, d, a) != is_right_of(c, d, b)
}

fn is_right_of(start: Point, end: Point, place: Point) -> Bool {
  (end - start).cross(place - start) > 0.0
}

pub data Bounds { low: Point, high: Point }

pub fn Bounds.around(points: [Point]) -> Bounds {
  require not points.is_empty()

  var low = points[0], high = points[0]
  for each_point in points {
    low = low.min(each_point)
    high = high.max(each_point)
  }

  Bounds { low, high }
}

pub fn Bounds.size(self) -> Point { @high - @low }
pub fn Bounds.middle(self) -> Point { (@low + @high) / 2 }
pub fn Bounds.longer_side(self) -> F64 { @size().max_abs_component() }

pub fn Bounds.meets(self, other: Bounds) -> Bool {
  @low.x <= other.high.x
    and other.low.x <= @high.x
    and @low.y <= other.high.y
    and other.low.y <= @high.y
}

expect (heading(0.25) - point(1, 0)).length() < 1e-9
expect bearing(heading(-0.3)).is_near(-0.3, 1e-9)
expect Bounds.around([point(1, 5), point(-3, 7)]).size() == point(4, 2)
