// Chooses a seed for a cap on a plate. It goes by where the cap stands, and not by its line's
// number or its other options, so that nothing else on the plate can change the specimen.
import ./plane { Point }

// The largest sheet is ruled into squares so small that two stems centered in one would overlap.
const squares_per_millimeter = 4.0
const squares_across = 4001

// The squares are numbered row by row, and each batch goes on from the one before.
pub fn choose(batch: Int, stem: Point) -> Int {
  // A batch has an odd number of squares, so even after wrapping, no two give a square one seed.
  (batch *% squares_across +% square(stem.y)) *% squares_across +% square(stem.x)
}

// A stem beyond the squares is off the sheet, so its cap is refused whatever the seed.
fn square(millimeters: F64) -> Int {
  (millimeters * squares_per_millimeter).to_int_clamped(0, squares_across - 1)
}
