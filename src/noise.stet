// Smooth random variation across the paper.
import random
import shading
import ./plane { Point, point }

pub type Noise { offset: Point, bump_size: F64 }

pub fn Noise.new(edit rng: random.Rng, bump_size: F64) -> Noise {
  Noise { offset: point(rng.float(), rng.float()) * 500, bump_size }
}

// From -1 to 1.
pub fn Noise.at(self, place: Point) -> F64 {
  2.0 * F64(shading.noise((place / @bump_size + @offset).to_f32())) - 1.0
}
