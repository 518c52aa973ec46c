// Reads the saved pictures as another program would, and lays the print over the diagram.
import ./plane { Point, floor, point }
import ./ruler { Grid, lines_along, lines_around }

pub data Print { columns: Int, rows: Int, channels: List<u8> }

pub fn Print.read(ppm: [u8]) -> Print? {
  (size, rest) = (try ppm.strip_prefix("P6\n")).cut('\n')
  (width, height) = size.cut(' ')
  columns = try width.to_int()
  rows = try (try height).to_int()
  channels = try (try rest).strip_prefix("255\n")
  if channels.size == columns * rows * 3 { Print { columns, rows, channels } } else { none }
}

pub data Diagram {
  corner: Point,
  size: Point,
  rim: List<Point>,
  stem_radius: F64,
  gills: List<List<Point>>,
  pores: List<List<Point>>,
  scale_bar: List<Point>,
}

// On a plate, it reads the cap whose parts' names begin with `prefix`, in that cap's own frame.
pub fn Diagram.read(svg: Str, prefix: Str = "") -> Diagram? {
  [left, top, width, height] = between(svg, `viewBox="`, `"`).words().map(number) else return none
  Diagram {
    corner: point(left, top),
    size: point(width, height),
    rim: points(between(svg, "<path id=\"{prefix}cap\" d=\"M", "Z")),
    stem_radius: number(between(svg, "<circle id=\"{prefix}stem\" r=\"", `"`)),
    gills: ["full", "short", "fork"].flat_map(kind => paths_in(svg, "{prefix}{kind}-gills")),
    pores: paths_in(svg, "{prefix}pores"),
    scale_bar: try paths_in(svg, "scale").first(),
  }
}

// Reads the cap of a plate's line, and moves it onto the sheet as its group's transform says.
pub fn Diagram.read_line(svg: Str, line: Int) -> Diagram? {
  drawn = try Diagram.read(svg, "line-{line}-")
  transform = between(svg, "<g id=\"line-{line}\" transform=\"", `"`)
  [right, down] = between(transform, "translate(", ")").words().map(number) else return none
  angle = number(between(transform, "rotate(", ")")).to_radians()
  at = point(right, down)
  Diagram {
    ..drawn,
    rim: transformed(drawn.rim, at, angle),
    gills: drawn.gills.map(gill => transformed(gill, at, angle)),
    pores: drawn.pores.map(pore => transformed(pore, at, angle)),
  }
}

fn transformed(path: [Point], at: Point, angle: F64) -> List<Point> {
  (sin, cos) = (angle.sin(), angle.cos())
  path.map(place => at + point(place.x * cos - place.y * sin, place.x * sin + place.y * cos))
}

fn between(text: Str, opening: Str, closing: Str) -> Text {
  (text.cut_text(opening).1 else "").cut_text(closing).0
}

fn number(word: Str) -> F64 { word.to_float() else panic("the diagram has a bad number") }

fn points(pairs: Str) -> List<Point> {
  pairs.words().map(pair => point(number(pair.cut(',').0), number(pair.cut(',').1 else "")))
}

fn paths_in(svg: Str, group: Str) -> List<List<Point>> {
  contents = between(svg, "<g id=\"{group}\"", "</g>")
  contents.lines()
    .filter(line => line.starts_with("<path"))
    .map(line => { points(between(line, `d="M`, `"`).trim_suffix("Z")) })
}

// The print, of black spores on white paper, stretched over the diagram's frame.
pub data Overlay { print: Print, diagram: Diagram }

pub fn Overlay.pixel_size(self) -> Point {
  point(@diagram.size.x / F64(@print.columns), @diagram.size.y / F64(@print.rows))
}

fn Overlay.ink_at(self, place: Point) -> F64 {
  column = floor((place.x - @diagram.corner.x) / @pixel_size().x)
  row = floor((place.y - @diagram.corner.y) / @pixel_size().y)
  F64(255 - @print.channels[(row * @print.columns + column) * 3])
}

// The share of the ink that's on the pixels whose centers pass this test.
pub fn Overlay.share_of_ink(self, is_counted: fn(Point) -> Bool) -> F64 {
  var counted = 0.0, total = 0.0
  for row in 0..@print.rows {
    for column in 0..@print.columns {
      offset = point((F64(column) + 0.5) * @pixel_size().x, (F64(row) + 0.5) * @pixel_size().y)
      ink = @ink_at(@diagram.corner + offset)
      total += ink
      if ink > 0.0 and is_counted(@diagram.corner + offset) { counted += ink }
    }
  }

  counted / total
}

pub fn Overlay.share_near_growth(self, distance: F64) -> F64 {
  lines = @diagram.gills.flat_map(gill => lines_along(gill))
    + @diagram.pores.flat_map(pore => lines_around(pore))
  grid = Grid.of(lines, distance)
  @share_of_ink(place => grid.has_line_within(distance, place))
}

// The average ink where a gill or pore sheds, and right under its walls, where few spores fall.
pub data Tone { shed: F64, wall: F64 }

pub fn contrast(tones: [Tone]) -> F64 {
  tones.sum(tone => tone.shed) / tones.sum(tone => tone.wall)
}

// A tone for each pore, and for each side of each gill that's long enough to have ripened.
pub fn Overlay.tones(self, spacing: F64) -> List<Tone> {
  var tones = List<Tone>()
  for gill in @diagram.gills {
    if (gill[gill.size - 1] - gill[0]).length() < spacing * 2.0 { continue }
    for aside in [-0.2 * spacing, 0.2 * spacing] {
      beside = lines_along(gill).map(line => {
        line.start + (line.end - line.start).perpendicular().normalize_or_zero() * aside
      })

      tones.push(Tone { shed: @mean_ink(beside), wall: @mean_ink(gill) })
    }
  }

  for pore in @diagram.pores {
    middle = point(pore.sum(corner => corner.x), pore.sum(corner => corner.y)) / F64(pore.size)
    within = [0.2, 0.35, 0.5, 0.65].flat_map(scale => pore.map(corner => middle.mix(corner, scale)))
    tones.push(Tone { shed: @mean_ink(within), wall: @mean_ink(pore) })
  }

  tones
}

fn Overlay.mean_ink(self, places: [Point]) -> F64 {
  places.sum(place => @ink_at(place)) / F64(places.size)
}
