// Generated caps for the tests. They have any shape, but are coarse enough to grow quickly.
import ./cap { Cap, CapSize, Description, Percent, StemPosition }
import ./outline { Outline, Radius, Rim }
import ./underside { Habit }

pub data Specimen {
  outline: Outline,
  size: CapSize,
  roughness: Percent,
  stem_corner: u16,      // The stem is toward this corner of the rim,
  stem_offset: Percent,  // and this far from the hub.
  stem_width: Percent,
  gills_across: Int where 1 <= it <= 20,
  has_pores: Bool,
  forking: Percent,
  seed: Int,
}

pub fn Specimen.cap(self) -> Cap {
  rim = Rim.new(@outline, @size, F64(@roughness) / 100.0, @seed)
  stem = rim.hub.mix(rim.corners[Int(@stem_corner) % rim.corners.size], F64(@stem_offset) / 100.1)
  description = Description {
    outline: @outline,
    size: @size,
    roughness: @roughness,
    stem: StemPosition { right: stem.x, up: -stem.y },
    stem_width: max(@size * (F64(@stem_width) / 100.0).powi(2), 0.5),
    seed: @seed,
  }

  Cap.new(description) catch _ { panic("the stem is between the hub and the rim") }
}

pub fn Specimen.spacing(self) -> F64 { (@size / F64(@gills_across)).clamp(0.3, 50.0) }

pub fn Specimen.habit(self) -> Habit {
  Habit { has_pores: @has_pores, spacing: @spacing(), forking: @forking, seed: @seed }
}

// The stem is in one lobe, so gills head across the narrow clefts toward the others.
pub fn notched_cap() -> Cap {
  radii = List.filled_by(90, index => if index % 15 == 7 { Radius(1) } else { Radius(40) })
  description = Description { outline: :custom(radii), stem: StemPosition { right: 0, up: 25 } }
  Cap.new(description) catch _ { panic("the stem is in the top lobe") }
}
