// The sheet of paper. The print and the diagram share it, so that one can be laid over the other.
import ./cap { Cap }
import ./draft { Draft }
import ./plane { Bounds, Point, floor, point, read_pair }

pub type Pixels = Int where 50 <= it <= 6000, "must be from 50 to 6000"
pub const usual_pixels = 1600

pub type Side = F64 where 20.0 <= it <= 1000.0  // in millimeters
pub data SheetSize { width: Side, height: Side }
pub const a4 = SheetSize { width: 210, height: 297 }

pub SheetSize is Shown {
  fn text(self) -> Text { "{@width},{@height}" }
}

pub SheetSize is FromText {
  misfit = "must be two numbers from 20 to 1000, as in 210,297"

  fn read(text: Str) -> SheetSize? {
    (width, height) = try read_pair(text)
    SheetSize { width: try Side.of(width), height: try Side.of(height) }
  }
}

pub data Sheet {
  corner: Point,  // the top left one
  pixel_size: F64,
  columns: Int where 1 <= it <= 6000,
  rows: Int where 1 <= it <= 6000,
}

// Cuts a sheet with a margin around the cap and its trail, and `pixels` along its longer side.
pub fn Sheet.under(cap: Cap, draft: Draft, pixels: Pixels) -> Sheet {
  Bounds { low, high } = cap.bounds()
  cap_size = cap.bounds().longer_side()
  trail = draft.trail(cap_size)
  bounds = Bounds.around([low, high, low + trail, high + trail])
  margin = cap_size * 0.15
  size = bounds.size() + point(margin, margin) * 2
  pixel_size = size.max_abs_component() / F64(pixels)
  columns = floor(size.x / pixel_size + 0.5)
  rows = floor(size.y / pixel_size + 0.5)
  corner = bounds.middle() - point(F64(columns), F64(rows)) * (pixel_size / 2.0)
  Sheet { corner, pixel_size, columns, rows }
}

// A plate's sheet, whose top left corner is (0, 0), and has `pixels` along its longer side.
pub fn Sheet.of_size(size: Point, pixels: Pixels) -> Sheet {
  longer_side = size.max_abs_component()
  Sheet {
    corner: point(0, 0),
    pixel_size: longer_side / F64(pixels),
    columns: floor(size.x * F64(pixels) / longer_side + 0.5),
    rows: floor(size.y * F64(pixels) / longer_side + 0.5),
  }
}

pub fn Sheet.size(self) -> Point { point(F64(@columns), F64(@rows)) * @pixel_size }

// Returns the index of the pixel at a place, counting row by row, or none if it's off the sheet.
pub fn Sheet.pixel_at(self, place: Point) -> Size? {
  offset = (place - @corner) / @pixel_size
  column = try offset.x.floor().to_int(0, @columns - 1)
  row = try offset.y.floor().to_int(0, @rows - 1)
  row * @columns + column
}

test "pixels are counted row by row from the top left" {
  sheet = Sheet { corner: point(-2, -1), pixel_size: 0.5, columns: 8, rows: 4 }
  expect sheet.pixel_at(point(-2, -1)) == 0 and sheet.pixel_at(point(-1.4, 0.1)) == 17
  expect sheet.pixel_at(each(point(-2.1, 0), point(2, 0), point(0, -1.1), point(0, 1))) is none
}

test "a plate's shorter side is rounded to the nearest pixel" {
  (size, pixels, expected) = each(
    (point(210, 297), 1600, (1131, 1600)),
    (point(297, 210), 301, (301, 213)),
    (point(200, 101), 100, (100, 51)),
    (point(20, 1000), 50, (1, 50)),
    (point(333.3, 333.3), 6000, (6000, 6000)),
  )
  sheet = Sheet.of_size(size, pixels)
  expect (sheet.columns, sheet.rows) == expected
  expect sheet.size().max_abs_component().is_near(size.max_abs_component(), 1e-9)
}
