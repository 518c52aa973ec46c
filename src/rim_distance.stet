// How far places are from the nearest part of a rim. Every spore in a draft asks, so it's measured
// once on a grid, and blended in between.
import ./outline { Rim }
import ./plane { Bounds, Point, floor, point }

// With this many, a distance within the rim's bounds is off by at most 1.2% of the rim's size.
const cells_across = 64

pub type RimDistance {
  bounds: Bounds,
  cell_size: Point,
  distances: List<F64>,  // at the cells' corners, row by row
}

pub fn RimDistance.new(rim: Rim) -> RimDistance {
  bounds = Bounds.around(rim.corners)
  cell_size = bounds.size() / F64(cells_across)
  var distances = List<F64>()
  for row in 0..=cells_across {
    for column in 0..=cells_across {
      offset = point(F64(column) * cell_size.x, F64(row) * cell_size.y)
      distances.push(measure(rim, bounds.low + offset))
    }
  }

  RimDistance { bounds, cell_size, distances }
}

// A place beyond the rim's bounds is measured by way of the nearest one within them.
pub fn RimDistance.at(self, place: Point) -> F64 {
  within = place.max(@bounds.low).min(@bounds.high)
  x = (within.x - @bounds.low.x) / @cell_size.x
  y = (within.y - @bounds.low.y) / @cell_size.y
  column = min(floor(x), cells_across - 1)
  row = min(floor(y), cells_across - 1)
  above = @along_row(row, column, x - F64(column))
  below = @along_row(row + 1, column, x - F64(column))
  above + (below - above) * (y - F64(row)) + (place - within).length()
}

fn RimDistance.along_row(self, row: Int, column: Int, share: F64) -> F64 {
  left = row * (cells_across + 1) + column
  @distances[left] + (@distances[left + 1] - @distances[left]) * share
}

// The exact distance, which takes a look at every edge.
pub fn measure(rim: Rim, place: Point) -> F64 {
  var least_square = F64.infinity(), start = rim.corners[rim.corners.size - 1]
  for end in rim.corners {
    edge = end - start
    along = ((place - start).dot(edge) / edge.dot(edge)).clamp(0.0, 1.0)
    away = place - start - edge * along
    least_square = min(least_square, away.dot(away))
    start = end
  }

  least_square.sqrt()
}
