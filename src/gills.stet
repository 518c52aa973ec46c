// Grows gills outward from the stem, one ring at a time.
import math { tau }
import random
import ./cap { Cap, Description }
import ./front { Front, Arc, Tip, turn }
import ./noise { Noise }
import ./plane { Point, floor, heading, micrometers }
import ./stem { Stem }
import ./streams { Stream }

// A full gill starts at the stem, a short one in the open, and a fork on the side of another gill.
pub type Kind = full | short | fork

// The path has a point on each ring that the gill reached, and each segment has its gap widths.
pub data Gill { kind: Kind, path: List<Point>, gap_widths: List<GapWidths> = [] }

fn Gill.end(self) -> Point { @path[@path.size - 1] }

// How wide the gaps are on a gill's counterclockwise and clockwise sides, as shares of the spacing.
pub data GapWidths { before: F64, after: F64 }

pub fn grow(cap: Cap) -> List<Gill> {
  claim every gill in result { cap.stem().misses_path(gill.path) }

  Description { spacing, forking, seed, .. } = cap.description
  reach = cap.reach()
  step = micrometers((reach / 200.0).clamp(0.05, spacing))
  var rng = Stream.growth.start(seed)
  var grower = Grower {
    cap,
    stem: cap.stem(),
    spacing,
    fork_chance: F64(forking) / 100.0,
    step: F64(step) / 1000.0,
    sway: Noise.new(edit rng, reach * 0.3),
    wobble: Noise.new(edit rng, spacing * 3.0),
    rng,
    front: Front.new(micrometers(spacing), micrometers(cap.bare_radius())),
  }

  grower.fill_gaps(:full)
  while grower.radius() < reach {
    grower.advance(grower.front.radius + step)
    grower.fill_gaps(:short)
  }

  grower.shoots.map(shoot => shoot.gill).filter(gill => gill.path.size >= 2)
}

// A gill as it grows. It puts up with a clockwise gap as wide as `tolerance`, which is a little
// over the spacing and differs from gill to gill, so that new gills don't all start on one ring.
// A fork takes a while to spread into its gap, which is left to it until the radius `settled_at`.
type Shoot { gill: Gill, tolerance: F64, settled_at: F64 }

type Grower {
  cap: Cap,
  stem: Stem,
  spacing: F64,
  fork_chance: F64,
  step: F64,      // between rings
  sway: Noise,    // bends whole groups of gills
  wobble: Noise,  // bends a few at a time
  rng: random.Rng,
  front: Front,
  shoots: List<Shoot> = [],  // A tip's `gill` is an index into these.
}
  claim every shoot in @shoots {
    shoot.gill.path.size > 0 and @stem.misses_path(shoot.gill.path)
  }

  // The front holds new gills to this grower's spacing, and no narrower one.
  claim @front.spacing == micrometers(@spacing)

  // Each tip has a gill of its own, so no gill is drawn back and forth between two tips.
  claim every tip in @front.tips { tip.gill < @shoots.size }
  claim every i in 0..@front.tips.size {
    every j in i + 1..@front.tips.size { @front.tips[i].gill != @front.tips[j].gill }
  }

fn Grower.radius(self) -> F64 { F64(@front.radius) / 1000.0 }

fn Grower.width(self, gap: Arc) -> F64 { F64(gap.end - gap.start) / F64(turn) * tau * @radius() }

// The angle of an arc of the ring that has this length.
fn Grower.angle_of(self, length: F64) -> Int { floor(length / (tau * @radius()) * F64(turn)) }

fn place_at(radius: F64, angle: Int) -> Point { heading(F64(angle) / F64(turn)) * radius }

// Extends each gill to the next ring, or ends it if it would cross the rim or the stem on the way.
fn Grower.advance(edit self, next_radius: Int) {
  swerves = List.filled_by(@front.tips.size, index => @swerve(index))
  @front.advance(next_radius, swerves)

  radius = @radius()
  @front.retain(tip => {
    from = @shoots[tip.gill].gill.end()
    to = place_at(radius, tip.angle)
    @stem.misses_line(from, to) and @cap.rim.contains_path([from, to])
  })

  for index, tip in @front.tips {
    invariant every later in index..@front.tips.size {
      @stem.misses_line(
        @shoots[@front.tips[later].gill].gill.end(),
        place_at(radius, @front.tips[later].angle),
      )
    }

    widths = @widths_beside(index)
    edit gill = @shoots[tip.gill].gill
    gill.path.push(place_at(radius, tip.angle))
    gill.gap_widths.push(widths)
  }
}

// A gill only feels so much of a gap, since the one beside the rim may run on around the ring.
fn Grower.widths_beside(self, index: Size) -> GapWidths {
  GapWidths {
    before: min(@width(@front.gap_before(index)) / @spacing, 1.3),
    after: min(@width(@front.gap(index)) / @spacing, 1.3),
  }
}

// A tip leans away from its nearer neighbor, which evens out the gaps, and wanders a little.
fn Grower.swerve(self, index: Size) -> Int {
  GapWidths { before, after } = @widths_beside(index)
  place = place_at(@radius(), @front.tips[index].angle)
  slope = 0.2 * (after - before) + 0.12 * @sway.at(place) + 0.05 * @wobble.at(place)

  // The lean is measured on the next ring. Beside a thin stem, it would be a wide angle on this
  // one.
  @angle_of(slope * @step * @radius() / (@radius() + @step))
}

fn Grower.fill_gaps(edit self, kind: Kind) {
  if @front.tips.is_empty() { @fill_gap(0, kind) }

  // A new gill adds a gap right after this one, so a very wide gap is split again and again.
  var index = 0
  while index < @front.tips.size {
    @fill_gap(index, kind)
    index += 1
  }
}

// Divides a gap into equal parts that are narrow enough, and starts a gill at the first division
// that's on the cap. Some aren't, since the ring may run outside the rim.
fn Grower.fill_gap(edit self, index: Size, kind: Kind) {
  gap = @front.gap(index)
  tolerance = if @front.tips.get(index) is some(tip) {
    @shoots[tip.gill].tolerance
  } else {
    @spacing
  }

  parts = floor(@width(gap) / tolerance) + 1
  if parts < 2 or @is_beside_new_fork(index) { return }
  if parts == 2 and @rng.chance(@fork_chance) and @fork(index) { return }

  for part in 1..parts {
    angle = gap.start + (gap.end - gap.start) * part / parts
    if @has_room(angle) {
      _ = @start_gill(index, angle, Gill { kind, path: [place_at(@radius(), angle)] })
      return
    }
  }
}

fn Grower.is_beside_new_fork(self, index: Size) -> Bool {
  tips = @front.tips
  not tips.is_empty()
    and [index, (index + 1) % tips.size].any(
      side => @shoots[tips[side].gill].settled_at > @radius()
    )
}

// Forks the gill on one side of a gap. The new tip starts a hair from its parent's, and they then
// lean apart. Returns false if there's no gill that's old enough, or no room.
fn Grower.fork(edit self, index: Size) -> Bool {
  // Close to a thin stem, a gap widens faster than a fork could spread into it.
  if @front.tips.is_empty() or @radius() < @spacing * 3.0 { return false }

  gap = @front.gap(index)
  (side, angle) = if @rng.chance(0.5) {
    (index, gap.start + 1)
  } else {
    ((index + 1) % @front.tips.size, gap.end - 1)
  }

  parent = @shoots[@front.tips[side].gill].gill
  if parent.path.size < 2 or not @has_room((gap.start + gap.end) / 2) { return false }
  @start_gill(index, angle, Gill { kind: :fork, path: [parent.end()] })
}

// Whether there's cap on both sides of a place on the ring, and some ahead of it to grow into.
fn Grower.has_room(self, angle: Int) -> Bool {
  aside = @angle_of(@spacing / 2.0)
  [angle, angle - aside, angle + aside].all(near => @cap.rim.contains(place_at(@radius(), near)))
    and @cap.rim.contains(place_at(@radius() + @spacing, angle))
}

fn Grower.start_gill(edit self, index: Size, angle: Int, take gill: Gill) -> Bool {
  require gill.path.size == 1

  radius = @radius()
  if not @front.admit(index, Tip { gill: @shoots.size, angle }) { return false }

  settled_at = if gill.kind == :fork { radius + min(@spacing * 3.0, radius * 0.4) } else { 0.0 }
  @shoots.push(Shoot { gill, tolerance: @spacing * (1.05 + 0.4 * @rng.float()), settled_at })
  true
}
