// Chooses a seed for a cap on a plate. It goes by where the cap stands, and not by its line's
// number or its other options, so that nothing else on the plate can change the specimen.
part proofs/seeds

import ./plane { Point }

// The largest sheet is ruled into squares so small that two stems centered in one would overlap.
const squares_per_millimeter = 4.0
const squares_across = 4001

// The squares are numbered row by row, and each batch goes on from the one before.
pub fn choose(batch: Int, stem: Point) -> Int {
  // A batch has an odd number of squares, so even after wrapping, no two give a square one seed.
  (batch *% squares_across +% square(stem.y)) *% squares_across +% square(stem.x)
}

// A stem beyond the squares is off the sheet, so its cap is refused whatever the seed.
fn square(millimeters: F64) -> Int {
  (millimeters * squares_per_millimeter).to_int_clamped(0, squares_across - 1)
}

// Stems are at least 0.5 mm wide, so two that don't overlap are over 0.35 mm apart across or down.
pub proof fn stems_apart_get_different_seeds(batch: Int, first: Point, second: Point) {
  require is_on_largest_sheet(first), is_on_largest_sheet(second)
  require (first.x - second.x).abs() >= 0.3 or (first.y - second.y).abs() >= 0.3

  claim choose(batch, first) != choose(batch, second)
}

spec fn is_on_largest_sheet(place: Point) -> Bool {
  0.0 <= place.x <= 1000.0 and 0.0 <= place.y <= 1000.0
}

pub proof fn another_batch_gives_another_seed(batch: Int, other: Int, stem: Point) {
  require batch != other

  claim choose(batch, stem) != choose(other, stem)

  scaling_keeps_apart(batch, other)
  scaling_keeps_apart(
    batch *% squares_across +% square(stem.y),
    other *% squares_across +% square(stem.y),
  )
}
