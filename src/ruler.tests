// Plain geometry, for measuring what grew. It shares no code with the growers, and knows nothing of
// their rings, angles or sectors.
import ./plane { Point, floor, point }

pub data Line { start: Point, end: Point }

pub fn lines_along(path: [Point]) -> List<Line> {
  List.filled_by(path.size - 1, index => Line { start: path[index], end: path[index + 1] })
}

pub fn lines_around(corners: [Point]) -> List<Line> { lines_along(corners + [corners[0]]) }

// Positive on one side of the line, and negative on the other.
pub fn Line.side(self, place: Point) -> F64 { (@end - @start).cross(place - @start) }

// Lines that only share an end don't cross.
pub fn Line.crosses(self, other: Line) -> Bool {
  @side(other.start) * @side(other.end) < 0.0 and other.side(@start) * other.side(@end) < 0.0
}

test "lines cross only where each passes through the other" {
  line = Line { start: point(0, 0), end: point(2, 2) }
  expect line.crosses(Line { start: point(0, 2), end: point(2, 0) })
  expect not line.crosses(Line { start: each(point(0, 0), point(1.5, 0.5)), end: point(2, 0) })
  expect not line.crosses(Line { start: point(0, 6), end: point(6, 0) })
}

pub fn Line.distance_to(self, place: Point) -> F64 {
  run = @end - @start
  along = (place - @start).dot(run)
  nearest = if along <= 0.0 { @start } else { @start.mix(@end, min(along / run.dot(run), 1.0)) }
  (place - nearest).length()
}

test "the distance to a line is to its nearest point" {
  line = Line { start: point(0, 0), end: point(10, 0) }
  expect line.distance_to(each(point(-3, 4), point(5, -5), point(14, 3))) == 5.0
}

// The textbook test: a place is inside if a ray from it crosses the polygon an odd number of times.
pub fn is_inside_polygon(corners: [Point], place: Point) -> Bool {
  var is_inside = false
  for index, a in corners {
    b = corners[(index + 1) % corners.size]
    if (a.y > place.y) != (b.y > place.y)
        and place.x < a.x + (b.x - a.x) * (place.y - a.y) / (b.y - a.y) {
      is_inside = not is_inside
    }
  }

  is_inside
}

// Files lines under the squares that they may pass through, so that a million can be compared.
pub type Grid { square_size: F64, lines: List<Line> = [], squares: Map<Int, List<Size>> = Map() }

pub fn Grid.of(lines: [Line], square_size: F64) -> Grid {
  var grid = Grid { square_size, lines }
  for index, line in lines {
    for square in grid.squares_under(line) { grid.squares.get_or_insert(square, []).push(index) }
  }

  grid
}

fn Grid.squares_under(self, line: Line) -> List<Int> {
  low = line.start.min(line.end) / @square_size
  high = line.start.max(line.end) / @square_size
  var squares = List<Int>()
  for row in floor(low.y)..=floor(high.y) {
    for column in floor(low.x)..=floor(high.x) { squares.push(row * 1_000_000 + column) }
  }

  squares
}

pub fn Grid.is_crossed_by(self, line: Line) -> Bool {
  @squares_under(line).any(square => {
    @squares.get(square) is some(near) and near.any(index => line.crosses(@lines[index]))
  })
}

// Returns the indexes of the lines that come this close to a place. One may be listed twice.
pub fn Grid.lines_within(self, distance: F64, place: Point) -> List<Size> {
  corner = point(distance, distance)
  var found = List<Size>()
  for square in @squares_under(Line { start: place - corner, end: place + corner }) {
    near = @squares.get(square) else continue
    for index in near {
      if @lines[index].distance_to(place) <= distance { found.push(index) }
    }
  }

  found
}

pub fn Grid.has_line_within(self, distance: F64, place: Point) -> Bool {
  not @lines_within(distance, place).is_empty()
}

test "a grid finds just the lines that a full search does" (ends: List<(i8, i8, i8, i8)>) {
  lines =
    ends.map(((a, b, c, d)) => Line { start: point(F64(a), F64(b)), end: point(F64(c), F64(d)) })
  grid = Grid.of(lines, 9)
  for line in lines {
    expect grid.is_crossed_by(line) == lines.any(other => line.crosses(other))
    place = line.start + line.end
    expect grid.has_line_within(12, place) == lines.any(other => other.distance_to(place) <= 12.0)
  }
}
