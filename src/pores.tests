import ./cap { Description }
import ./outline { Shape }
import ./ruler { Grid, lines_around }
import ./specimens { Specimen, notched_cap }

test "pores are more than the spacing apart, and never run together" (specimen: Specimen) {
  pores = grow(specimen.cap(), specimen.spacing(), specimen.seed)
  for index, pore in pores {
    for other in pores[..index] {
      distance = (pore.center - other.center).length()
      expect distance > specimen.spacing()
      if distance < specimen.spacing() * 3.0 {
        expect keeps_to_its_side(pore, other) and keeps_to_its_side(other, pore)
      }
    }
  }
}

fn keeps_to_its_side(pore: Pore, other: Pore) -> Bool {
  pore.mouth.all(corner => (corner - pore.center).length() < (corner - other.center).length())
}

fn expect_inside(cap: Cap, pores: [Pore]) {
  rim = Grid.of(lines_around(cap.rim.corners), cap.reach() / 50.0)
  for pore in pores {
    expect pore.mouth.size >= 3
    expect pore.mouth.all(corner => corner.length() > cap.stem_radius and cap.rim.contains(corner))
    expect lines_around(pore.mouth).filter(line => rim.is_crossed_by(line)) == []
    expect lines_around(pore.mouth).all(line => line.distance_to(point(0, 0)) > cap.stem_radius)
  }
}

test "pores stay between the stem and the rim" (specimen: Specimen) {
  cap = specimen.cap()
  expect_inside(cap, grow(cap, specimen.spacing(), specimen.seed))
}

test "a pore doesn't straddle a notch in the rim" {
  cap = notched_cap()
  expect_inside(cap, grow(cap, each(1.2, 5.0), 1))
}

test "pores fill the cap" {
  cap = Cap.new(Description { size: 30, outline: :named(each(Shape.all)) })
  pores = grow(cap, 1.0, 1)
  for x in -30..=30 {
    for y in -30..=30 {
      place = point(F64(x), F64(y))
      if cap.rim.inset(place) > 2.0 and place.length() > cap.stem_radius + 2.0 {
        expect pores.any(pore => (pore.center - place).length() < 1.5)
      }
    }
  }
}

expect cut([point(0, 0), point(4, 0), point(0, 4)], point(1, 0), 1)
  == [point(0, 0), point(1, 0), point(1, 3), point(0, 4)]
