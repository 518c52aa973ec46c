import ./cap { Cap, Description, Percent, StemPosition }
import ./draft { Degrees }
import ./footprint { Footprint, Placement }
import ./plane { point }

test choose {
  1, point(35, 35)                       => 16_568_281
  1, point(35.24, 35.24)                 => 16_568_281
  1, point(35.25, 35)                    => 16_568_282
  1, point(35, 35.25)                    => 16_572_282
  2, point(62, 68)                       => 33_104_522
  0, point(1000, 1000)                   => 16_008_000
  1, point(0, 0)                         => 16_008_001
  -1, point(0, 0)                        => -16_008_001
  Int.max_value(), point(0, 0)           => 9_223_372_036_838_767_807
  Int.max_value(), point(1000, 1000)     => Int.max_value()
  Int.min_value(), point(-1e308, -1e308) => Int.min_value()
}

// The thinnest stem, at the very edge of the smallest cap, so that another stem can touch it.
fn edge_stem(x: F64, y: F64, turn: Degrees) -> Footprint {
  stem = StemPosition { right: 2.49, up: 0 }
  cap = Cap.new(Description { size: 5, roughness: 0, stem, stem_width: 0.5 })
  Footprint.new(cap, Placement.new(point(x, y), turn))
}

test "the closest caps that don't overlap get different seeds" (
  batch: Int,
  right: Percent,
  down: Percent,
  turn: Degrees,
) {
  first = edge_stem(500.0 + F64(right) / 101.0, 500.0 + F64(down) / 101.0, turn)
  for distance in [0.499, 0.501] {
    at = first.placement.on_sheet(point(distance, 0))
    second = edge_stem(at.x, at.y, (turn + 180.0) % 360.0)
    expect first.overlaps(second) == (distance < 0.5)
    expect choose(batch, first.placement.at) != choose(batch, at)
  }
}
