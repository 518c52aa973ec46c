fn front_with(spacing: Micrometers, radius: Micrometers, angles: [Int]) -> Front {
  Front {
    spacing,
    radius,
    tips: List.filled_by(angles.size, gill => Tip { gill, angle: angles[gill] }),
  }
}

fn Front.angles(self) -> List<Int> { @tips.map(tip => tip.angle) }

test "a gap has to exceed the spacing" {
  // A quarter of a ring with a radius of 10 mm is 15.708 mm long.
  var wide = front_with(15_690, 10_000, [0, turn / 4])
  var narrow = front_with(15_708, 10_000, [0, turn / 4])
  tip = Tip { gill: 2, angle: turn / 8 }
  expect wide.admit(0, tip) and wide.angles() == [0, turn / 8, turn / 4]
  expect not narrow.admit(0, tip) and narrow.angles() == [0, turn / 4]
}

test "the first gill waits until the whole ring exceeds the spacing" {
  var front = Front.new(7_000, 1_000)
  expect not front.admit(0, Tip { gill: 0, angle: 5 })
  front.advance(1_200, [])
  expect front.admit(0, Tip { gill: 0, angle: 5 })
}

test "the last gap reaches around to the first tip" {
  var front = front_with(1, 10_000, [100, 200])
  expect not front.admit(1, Tip { gill: 2, angle: each(50, 150, 200, turn + 100) })
  expect front.admit(1, Tip { gill: 2, angle: turn + 50 })
}

test "tips that head for each other stop short" {
  var front = front_with(1, 10_000, [0, 10, turn - 10])
  front.advance(10_100, [-1000, -3, 1000])
  expect front.angles() == [-4, 7, turn - 6]
}

test "a gill that ends leaves its gaps to its neighbors" {
  var front = front_with(20_000, 10_000, [0, turn / 4, turn / 2])
  tip = Tip { gill: 3, angle: turn / 8 }
  expect not front.admit(0, tip)

  front.retain(kept => kept.gill != 1)
  expect front.tips == [Tip { gill: 0, angle: 0 }, Tip { gill: 2, angle: turn / 2 }]
  expect front.admit(0, tip)
}
