import ./cap { Description }
import ./specimens { Specimen, open_places }

test "spores are released from under the cap, and not from the stem" (specimen: Specimen) {
  underside = Underside.grow(specimen.cap()) catch NothingGrew(_) { return }
  for index in 0..=200 {
    release = underside.faces.release(F64(index) / 200.0, index % 2 * 1000)
    expect release.place().length() > underside.cap.stem_radius
    expect underside.cap.rim.inset(release.place()) > -0.001  // Faces are rounded to micrometers.
  }
}

test "a cap with no room for gills is refused" {
  expect Underside.grow(Cap.new(Description { stem_width: 100 })) fails NothingGrew {}
  expect Underside.grow(Cap.new(Description { size: 5, spacing: 50 })) fails NothingGrew {}
}

test "fine pores keep clear of a very wide stem" {
  cap = Cap.new(Description {
    size: 100,
    roughness: 0,
    stem_width: 97.0007,
    has_pores: true,
    spacing: 0.3,
  })

  expect not Underside.grow(cap).faces.is_empty()
}

test "any cap thins at its rim, and not far from it" (specimen: Specimen) {
  cap = specimen.cap()
  var rng = random.new(specimen.seed)
  ripeness = Ripeness.new(cap, edit rng)
  for corner in cap.rim.corners { expect 0.0 < ripeness.thinning_at_rim(corner) < 0.25 }
  for place in open_places(cap, cap.bounds().longer_side() * 0.15) {
    expect ripeness.thinning_at_rim(place) > 0.9
  }
}
