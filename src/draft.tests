import ./cap { Description }
import ./specimens { Specimen, open_places }

fn mean_drift(draft: Draft) -> Point {
  cap = Cap.new(Description {})
  air = Air.new(draft, cap)
  var rng = random.new(1), total = point(0, 0)
  for spore in 0..3000 {
    start = heading(rng.float()) * (40.0 * rng.float())
    total = total + air.carry(start, spore / 5, edit rng) - start
  }

  total / 3000
}

test "still air moves nothing" { expect mean_drift(Draft {}).length() < 1e-9 }

test "spores drift the way that the draft blows" {
  (toward, expected) = each((0.0, point(0, -1)), (90.0, point(1, 0)), (-90.0, point(-1, 0)))
  expect mean_drift(Draft { strength: 50, toward }).normalize_or_zero().dot(expected) > 0.9
}

test "a stronger draft carries them farther" {
  drifts = [5, 30, 100].map(strength => mean_drift(Draft { strength }).length())
  expect 0.0 < drifts[0] < drifts[1] < drifts[2]
}

test "any cap is exposed at its rim, and sheltered far from it" (specimen: Specimen) {
  cap = specimen.cap()
  air = Air.new(Draft { strength: 50 }, cap)
  for corner in cap.rim.corners { expect air.exposure(corner) > 0.9 }
  for place in open_places(cap, cap.bounds().longer_side() * 0.15) {
    expect air.exposure(place) < 0.5
  }
}
