// Grows pores outward from the stem. Each one starts in a gap, and widens until it meets the
// others.
import math { tau }
import ./cap { Cap, Description }
import ./outline { Rim }
import ./plane { Bounds, Point, floor, heading, point }
import ./stem { Stem }
import ./streams { Stream }

// The mouth is a convex polygon around the center.
pub data Pore { center: Point, mouth: List<Point> }

// These are shares of the spacing.
const wall = 0.16           // between two mouths
const widest_radius = 0.75  // of a mouth that meets no others

pub fn grow(cap: Cap) -> List<Pore> {
  claim every pore in result { cap.stem().misses_sides(pore.mouth) }

  spacing = cap.description.spacing

  // A line's ends have to be farther from the stem the longer it is (see `Stem.misses_spots`), and
  // a mouth's side is at most twice its radius.
  inner_radius = cap.bare_radius().hypot(spacing * widest_radius * 1.5)
  room = Room { rim: cap.rim, stem: cap.stem(), inner_radius }
  grid = place_centers(cap, inner_radius + spacing * 0.3)
  grid.centers.filter_map(center => room.fit(center, open_mouth(grid, center)))
}

// The pores' centers, with a grid to find the nearby ones. A cell is too small to hold two.
type CenterGrid {
  spacing: F64,
  corner: Point,
  columns: Int,
  cells: List<u32?>,  // indexes into `centers`
  centers: List<Point> = [],
}

fn CenterGrid.new(bounds: Bounds, spacing: F64) -> CenterGrid {
  // The margin lets a search around any center stay on the grid.
  margin = point(spacing, spacing) * 3
  cells_across = (bounds.size() + margin * 2) / (spacing * 0.7)
  columns = floor(cells_across.x) + 1
  cells = List<u32?>.filled(columns * (floor(cells_across.y) + 1), none)
  CenterGrid { spacing, corner: bounds.low - margin, columns, cells }
}

fn CenterGrid.cell_at(self, place: Point) -> (Int, Int) {
  offset = (place - @corner) / (@spacing * 0.7)
  (floor(offset.x), floor(offset.y))
}

// Calls `found` for the centers within `distance` of a place, and stops if it returns true.
fn CenterGrid.any_near(self, place: Point, distance: F64, found: fn(Point) -> Bool) -> Bool {
  (left, top) = @cell_at(place - point(distance, distance))
  (right, bottom) = @cell_at(place + point(distance, distance))
  for row in top..=bottom {
    for column in left..=right {
      index = @cells[row * @columns + column] else continue
      if (@centers[index] - place).length() <= distance and found(@centers[index]) { return true }
    }
  }

  false
}

fn CenterGrid.add(edit self, center: Point) {
  (column, row) = @cell_at(center)
  @cells[row * @columns + column] = u32(@centers.size)
  @centers.push(center)
}

// Tries places around ever wider rings, and starts a pore wherever no other is within the spacing.
fn place_centers(cap: Cap, first_radius: F64) -> CenterGrid {
  Description { spacing, seed, .. } = cap.description
  var rng = Stream.growth.start(seed), grid = CenterGrid.new(cap.bounds(), spacing)
  step = spacing * 0.3
  for ring in 0..floor((cap.reach() - first_radius) / step) + 1 {
    radius = first_radius + F64(ring) * step
    tries = floor(tau * radius / step) + 1
    first_turn = rng.float()
    for attempt in 0..tries {
      turns = first_turn + (F64(attempt) + rng.float()) / F64(tries)
      place = heading(turns) * (radius + rng.float() * step)
      if cap.rim.contains(place) and not grid.any_near(place, spacing, _ => true) {
        grid.add(place)
      }
    }
  }

  grid
}

// Starts with a round mouth, and cuts it back to the wall that it shares with each neighbor.
fn open_mouth(grid: CenterGrid, center: Point) -> List<Point> {
  radius = grid.spacing * widest_radius
  var mouth = List.filled_by(10, corner => center + heading(F64(corner) / 10.0) * radius)
  _ = grid.any_near(center, radius * 2.0 + grid.spacing * wall, neighbor => {
    if (neighbor - center).normalize() is some(toward) {
      limit = center.mix(neighbor, 0.5).dot(toward) - grid.spacing * wall / 2.0
      mouth = cut(mouth, toward, limit)
    }

    false
  })

  mouth
}

// Keeps the part of a convex polygon that's no farther than `limit` in the direction `toward`.
fn cut(polygon: [Point], toward: Point, limit: F64) -> List<Point> {
  var kept = List<Point>()
  for index, corner in polygon {
    next = polygon[(index + 1) % polygon.size]
    over = corner.dot(toward) - limit
    next_over = next.dot(toward) - limit
    if over <= 0.0 { kept.push(corner) }
    if over * next_over < 0.0 { kept.push(corner.mix(next, over / (over - next_over))) }
  }

  kept
}

// The part of the cap that's open to pores.
type Room { rim: read Rim, stem: Stem, inner_radius: F64 }

// Shrinks a pore that's beside the stem or the rim until it fits. It closes if even a small one
// won't.
fn Room.fit(self, center: Point, mouth: [Point]) -> Pore? {
  claim if result is some(pore) { @stem.misses_sides(pore.mouth) }

  for scale in [1.0, 0.85, 0.7, 0.55, 0.4] {
    shrunk = mouth.map(corner => center.mix(corner, scale))
    if @holds(shrunk) { return Pore { center, mouth: shrunk } }
  }

  none
}

fn Room.holds(self, mouth: [Point]) -> Bool {
  for index, corner in mouth {
    next = mouth[(index + 1) % mouth.size]
    if corner.length() <= @inner_radius or not @stem.misses_line(corner, next) { return false }
  }

  @rim.contains_path(mouth + [mouth[0]])
}
