// The sheet of paper. The print and the diagram share it, so that one can be laid over the other.
import ./cap { Cap }
import ./plane { Point, floor, point }

pub type Pixels = Int where 50 <= it <= 6000, "must be from 50 to 6000"

pub data Sheet {
  corner: Point,  // the top left one
  pixel_size: F64,
  columns: Int where 1 <= it <= 6000,
  rows: Int where 1 <= it <= 6000,
}

// Cuts a sheet with a margin around the cap, and `pixels` along its longer side.
pub fn Sheet.under(cap: Cap, pixels: Pixels) -> Sheet {
  bounds = cap.bounds()
  margin = bounds.longer_side() * 0.15
  size = bounds.size() + point(margin, margin) * 2
  pixel_size = size.max_abs_component() / F64(pixels)
  columns = floor(size.x / pixel_size + 0.5)
  rows = floor(size.y / pixel_size + 0.5)
  corner = bounds.middle() - point(F64(columns), F64(rows)) * (pixel_size / 2.0)
  Sheet { corner, pixel_size, columns, rows }
}

pub fn Sheet.size(self) -> Point { point(F64(@columns), F64(@rows)) * @pixel_size }
