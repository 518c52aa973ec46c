// The growing tips of the gills, which are all on one widening ring around the stem. The rules on
// crossing and on spacing are kept here, in whole numbers, whatever the grower asks for.

pub const turn = 1 << 28  // Angles are in these parts of a turn, clockwise, and don't wrap around.

pub type Micrometers = Int where 0 <= it <= 1_000_000

pub data Tip { gill: Size, angle: Int }

// The open stretch of the ring between two angles, such as the gap between two tips.
pub data Arc { start: Int, end: Int }

pub type Front {
  pub readonly spacing: Micrometers,
  pub readonly radius: Micrometers,
  pub readonly tips: List<Tip> = [],
}
  // The tips are in clockwise order, within one turn.
  claim every i in 0..@tips.size {
    every j in i + 1..@tips.size { @tips[i].angle < @tips[j].angle < @tips[i].angle + turn }
  }

pub fn Front.new(spacing: Micrometers, radius: Micrometers) -> Front { Front { spacing, radius } }

// The gap that's clockwise from a tip. A ring with no tips is all one gap, whose index is 0.
pub fn Front.gap(self, index: Size) -> Arc {
  require index < max(@tips.size, 1)

  if @tips.is_empty() { return Arc { start: 0, end: turn } }
  end = if index + 1 < @tips.size { @tips[index + 1].angle } else { @tips[0].angle + turn }
  Arc { start: @tips[index].angle, end }
}

// The gap that's counterclockwise from a tip.
pub fn Front.gap_before(self, index: Size) -> Arc {
  require index < @tips.size

  start = if index > 0 { @tips[index - 1].angle } else { @tips[@tips.size - 1].angle - turn }
  Arc { start, end: @tips[index].angle }
}

// Whether an arc of the ring is longer than the spacing. 6.28 is a little under two pi, so an arc
// that passes really is longer.
spec fn Front.exceeds_spacing(self, angle: Int) -> Bool {
  628 * @radius * angle > 100 * @spacing * turn
}

// Starts a gill in the gap with this index, if the rules allow it. Nothing else adds a tip.
pub fn Front.admit(edit self, index: Size, tip: Tip) -> Bool {
  require index < max(@tips.size, 1)

  // A gill is admitted just when it's inside the gap, and the gap exceeds the spacing.
  spec chosen = (old self).gap(index)
  claim result
    == (chosen.start < tip.angle < chosen.end and @exceeds_spacing(chosen.end - chosen.start))

  // It's never squeezed in between two gills that are close enough already.
  claim if result {
    every left in old @tips {
      every right in old @tips {
        if left.angle <= tip.angle <= right.angle { @exceeds_spacing(right.angle - left.angle) }
      }
    }
  }

  // Nor between the last gill and the first, one turn later.
  claim if result and old @tips.size > 0 and tip.angle > (old @tips)[old @tips.size - 1].angle {
    @exceeds_spacing((old @tips)[0].angle + turn - (old @tips)[old @tips.size - 1].angle)
  }

  // Nor is even the first one started on a ring that's too short.
  claim if result { @exceeds_spacing(turn) }

  spec slot = min(index + 1, old @tips.size)
  claim @tips == if result { (old @tips)[..slot] + [tip] + (old @tips)[slot..] } else { old @tips }
  claim @radius == old @radius and @spacing == old @spacing

  Arc { start, end } = @gap(index)
  is_wide = 628 * @radius * (end - start) > 100 * @spacing * turn
  if not (is_wide and start < tip.angle < end) { return false }
  @tips.insert(min(index + 1, @tips.size), tip)
  true
}

// Moves out to a wider ring. Each tip turns by its swerve, but only within its own lane, which ends
// short of halfway to each neighbor.
pub fn Front.advance(edit self, radius: Micrometers, swerves: [Int]) {
  require radius > @radius, swerves.size == @tips.size

  claim @radius == radius and @spacing == old @spacing and @tips.size == old @tips.size
  claim every i in 0..@tips.size { @tips[i].gill == (old @tips)[i].gill }

  // No two gills pass through the same angle on the way, so they can't cross or touch.
  claim every i in 0..@tips.size {
    every j in i + 1..@tips.size {
      are_apart((old @tips)[i].angle, @tips[i].angle, (old @tips)[j].angle, @tips[j].angle)
    }
  }

  @tips = List.filled_by(@tips.size, index => @swerved(index, swerves[index]))
  @radius = radius
}

// Whether the angles from a to b all come before those from c to d, and within one turn of them.
spec fn are_apart(a: Int, b: Int, c: Int, d: Int) -> Bool {
  max(a, b) < min(c, d) and max(c, d) < min(a, b) + turn
}

fn Front.swerved(self, index: Size, swerve: Int) -> Tip {
  require index < @tips.size

  tip = @tips[index]
  room_before = (tip.angle - @gap_before(index).start - 1) / 2
  room_after = (@gap(index).end - tip.angle - 1) / 2
  Tip { ..tip, angle: tip.angle + swerve.clamp(-room_before, room_after) }
}

// Ends the gills that can't go on.
pub fn Front.retain(edit self, goes_on: fn(Tip) -> Bool) {
  claim @tips == (old @tips).filter(goes_on)
  claim @radius == old @radius and @spacing == old @spacing

  // No gill is started or moved here, where nothing would check its gap or its lane.
  claim every tip in @tips { (old @tips).has(tip) }

  // Nor is one cut short that could have gone on.
  claim every tip in old @tips { @tips.has(tip) == goes_on(tip) }

  @tips.retain(goes_on)
}
