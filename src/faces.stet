// The surfaces that spores fall from, seen from above as short lines. Every spore comes from
// `Faces.release`. Places are whole numbers here, so that no rounding can put one in the stem.
import ./front { Micrometers }
import ./plane { Point, floor, micrometers, point }

type Coordinate = Int where -1_000_000 <= it <= 1_000_000  // in micrometers
type Spot { x: Coordinate, y: Coordinate }

fn Spot.of(place: Point) -> Spot { Spot { x: micrometers(place.x), y: micrometers(place.y) } }
fn Spot.dot(self, other: Spot) -> Int { @x * other.x + @y * other.y }

// `throw` is the farthest that the face shoots a spore into the gap beside it.
type Face { start: Spot, end: Spot, throw: Point }

// Both ends are outside the stem, and close enough together that the line between them is too.
fn Face.clears(self, stem_radius: Micrometers) -> Bool {
  limit = stem_radius * stem_radius
  @start.dot(@start) > limit and @end.dot(@end) > limit and @start.dot(@end) > limit
}

pub type Faces {
  pub readonly stem_radius: Micrometers,
  faces: List<Face> = [],
  running_areas: List<F64> = [],  // For each face, its area and that of all before it.
}
  claim every face in @faces { face.clears(@stem_radius) }

pub fn Faces.new(stem_radius: F64) -> Faces { Faces { stem_radius: -floor(-stem_radius * 1000.0) } }

// Adds a face. `depth` is how freely it sheds, where 1 is a full, ripe gill.
pub fn Faces.add(edit self, start: Point, end: Point, throw: Point, depth: F64) {
  require depth > 0.0

  face = Face { start: Spot.of(start), end: Spot.of(end), throw }
  if not face.clears(@stem_radius) { panic("nothing grows in the stem") }
  @running_areas.push(@area() + (end - start).length() * depth)
  @faces.push(face)
}

pub fn Faces.is_empty(self) -> Bool { @faces.is_empty() }

// The faces' lengths in millimeters, each times its depth.
pub fn Faces.area(self) -> F64 { @running_areas.last() else 0.0 }

pub type Thousandths = Int where 0 <= it <= 1000

// Where a spore leaves its face, in nanometers, and the farthest that it may be shot from there.
pub data Release { x: Int, y: Int, throw: Point }

pub fn Release.place(self) -> Point { point(F64(@x), F64(@y)) / 1e6 }

// `share`, from 0 to 1, picks a face by area, and `along` picks a place on it.
pub fn Faces.release(self, share: F64, along: Thousandths) -> Release {
  require not @is_empty()

  // No spore is released from the stem.
  spec stem = @stem_radius * 1000
  claim result.x * result.x + result.y * result.y > stem * stem

  // The last face takes whatever the others don't.
  area = share * @area()
  face = @faces[@running_areas[..@faces.size - 1].partition_point(before => before <= area)]
  Release {
    x: face.start.x * (1000 - along) + face.end.x * along,
    y: face.start.y * (1000 - along) + face.end.y * along,
    throw: face.throw,
  }
}
