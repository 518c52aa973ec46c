// The surfaces that spores fall from, seen from above as short lines. Every spore comes from
// `Faces.release`.
import ./plane { Point, point }
import ./stem { Spot, Stem }

// `throw` is the farthest that the face shoots a spore into the gap beside it.
type Face { start: Spot, end: Spot, throw: Point }

pub type Faces {
  pub readonly stem: Stem,
  faces: List<Face> = [],
  running_areas: List<F64> = [],  // For each face, its area and that of all before it.
}
  claim every face in @faces { @stem.misses_spots(face.start, face.end) }

pub fn Faces.new(stem: Stem) -> Faces { Faces { stem } }

// Adds a face. `depth` is how freely it sheds, where 1 is a full, ripe gill.
pub fn Faces.add(edit self, start: Point, end: Point, throw: Point, depth: F64) {
  require depth > 0.0
  proved require @stem.misses_line(start, end)

  claim never panics

  @running_areas.push(@area() + (end - start).length() * depth)
  @faces.push(Face { start: Spot.of(start) else never, end: Spot.of(end) else never, throw })
}

pub fn Faces.is_empty(self) -> Bool { @faces.is_empty() }

// The faces' lengths in millimeters, each times its depth.
pub fn Faces.area(self) -> F64 { @running_areas.last() else 0.0 }

pub type Thousandths = Int where 0 <= it <= 1000

// Where a spore leaves its face, in nanometers, and the farthest that it may be shot from there.
pub data Release { x: Int, y: Int, throw: Point }

pub fn Release.place(self) -> Point { point(F64(@x), F64(@y)) / 1e6 }

// `share`, from 0 to 1, picks a face by area, and `along` picks a place on it.
pub fn Faces.release(self, share: F64, along: Thousandths) -> Release {
  require not @is_empty()

  // No spore is released from the stem.
  spec radius = @stem.radius * 1000
  claim result.x * result.x + result.y * result.y > radius * radius

  // The last face takes whatever the others don't.
  area = share * @area()
  face = @faces[@running_areas[..@faces.size - 1].partition_point(before => before <= area)]
  proof line_misses_stem(@stem, face.start, face.end, along)
  Release {
    x: face.start.x * (1000 - along) + face.end.x * along,
    y: face.start.y * (1000 - along) + face.end.y * along,
    throw: face.throw,
  }
}

proof fn line_misses_stem(stem: Stem, start: Spot, end: Spot, along: Thousandths) {
  require stem.misses_spots(start, end)

  spec rest = 1000 - along
  spec x = start.x * rest + end.x * along
  spec y = start.y * rest + end.y * along
  spec limit = stem.radius * stem.radius
  claim x * x + y * y > limit * 1_000_000

  // A place's squared distance from the center is a weighted sum of the three products that
  // `misses_spots` tests.
  prove x * x + y * y - (limit + 1) * 1_000_000
    == rest * rest * (start.dot(start) - limit - 1)
      + 2 * rest * along * (start.dot(end) - limit - 1)
      + along * along * (end.dot(end) - limit - 1)

  // None of its terms is negative.
  prove rest * rest * (start.dot(start) - limit - 1) >= 0
    and 2 * rest * along * (start.dot(end) - limit - 1) >= 0
    and along * along * (end.dot(end) - limit - 1) >= 0
}
