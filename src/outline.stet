// The shape of a cap's rim, which is given by its radii at equal angles, clockwise from the top.
import math { tau }
import ./plane { Bounds, Point, bearing, floor, heading, lines_meet, point }
import ./streams { Stream }

// Only the proportions matter, so the radii can be in any unit.
pub type Radius = F64 where 0.1 <= it <= 1000.0
pub type Radii = List<Radius> where it.size >= 3

pub type Outline = named(Shape) | custom(Radii)

// `stem_drop` is how far below the hub the stem usually is, as a share of the cap's size.
pub table Shape | stem_drop: F64 | radii: [F64] {
  round         | 0.0            | [1, 1, 1]
  oval          | 0.0            | [70, 80, 100, 80, 70, 80, 100, 80]
  wavy          | 0.0            | [100, 86, 98, 83, 96, 100, 85, 97, 84, 101, 88, 95, 99, 84]
  kidney        | 0.09           | [76, 78, 86, 96, 100, 94, 76, 52, 36, 52, 76, 94, 100, 96, 86, 78]
  fan           | 0.36           | [80, 84, 94, 100, 86, 64, 58, 68, 84, 68, 58, 64, 86, 100, 94, 84]
}

pub Outline is Shown {
  fn text(self) -> Text {
    match self {
      :named(shape) => shape.name
      :custom(radii) => radii.map(radius => "{radius}").join(",")
    }
  }
}

pub Outline is FromText {
  misfit = "must be round, oval, wavy, kidney, fan, or three or more radii from 0.1 to 1000, as in 40,35,42"

  fn read(text: Str) -> Outline? {
    if Shape.from_name(text) is some(shape) { return :named(shape) }

    var radii = List<Radius>()
    for word in text.split(',') { radii.push(try Radius.of(try word.trim().to_float())) }
    :custom(try Radii.of(radii))
  }
}

fn Outline.radii(self) -> List<F64> {
  match self {
    :named(shape) => copy shape.radii
    :custom(radii) => radii.map(radius => radius)
  }
}

// Where the stem goes if the user doesn't say. `rim` is this outline, traced at `size`.
pub fn Outline.usual_stem(self, rim: Rim, size: F64) -> Point {
  claim rim.contains(result)

  usual = match self {
    :named(shape) => rim.hub + point(0, shape.stem_drop * size)
    :custom(_) => rim.hub
  }

  if rim.contains(usual) { return usual }

  // Roughness has drawn the base up past that place. A smooth fan's stem is this far along to it.
  near_base = rim.hub.mix(rim.corners[rim.corners.size / 2], 0.8)
  if not rim.contains(near_base) { panic("a rim contains the way from its hub to each corner") }
  near_base
}

const least_corners = 720  // This many makes a polygon look like a curve.

// A polygon whose corners are at equal angles around `hub`, clockwise from the top.
pub type Rim { pub readonly hub: Point, pub readonly corners: List<Point> }

// Traces an outline around (0, 0), so that the longer of its width and its height is `size`.
// `roughness`, from 0 to 1, makes it uneven in a way that depends on the seed.
pub fn Rim.new(outline: Outline, size: F64, roughness: F64, seed: Int) -> Rim {
  // A curve through the logarithms can't dip to a radius of zero.
  knots = outline.radii().map(radius => radius.ln())
  count = least_corners.round_up(knots.size)
  ripples = random_ripples(seed)
  corners = List.filled_by(count, index => {
    turns = F64(index) / F64(count)
    unevenness = ripples.sum(ripple => ripple.height_at(turns))
    heading(turns) * (outline.curve_at(knots, turns) + roughness * unevenness).exp()
  })

  bounds = Bounds.around(corners)
  scale = size / bounds.longer_side()
  Rim { hub: -bounds.middle() * scale, corners: corners.map(at => (at - bounds.middle()) * scale) }
}

pub fn Rim.moved(self, by: Point) -> Rim {
  Rim { hub: @hub + by, corners: @corners.map(corner => corner + by) }
}

pub fn Rim.contains(self, place: Point) -> Bool { @inset(place) > 0.0 }

// Whether all of a path is inside. Its points may be when it isn't, if it passes over a notch.
pub fn Rim.contains_path(self, path: [Point]) -> Bool { @has_on_one_side(path, is_inside: true) }

// Whether any of a path is inside. It may be when its points aren't, if it passes over a lobe.
pub fn Rim.meets_path(self, path: [Point]) -> Bool { not @has_on_one_side(path, is_inside: false) }

// Whether the whole of a path is inside, or else whether the whole of it is outside. It's inline
// because every step of every gill asks.
inline fn Rim.has_on_one_side(self, path: [Point], is_inside: Bool) -> Bool {
  var sector_before = 0
  for index, place in path {
    sector = @sector_at(place)
    if (@inset_in(sector, place) > 0.0) != is_inside { return false }
    if index > 0 and @has_edge_between(path[index - 1], sector_before, place, sector) {
      return false
    }

    sector_before = sector
  }

  true
}

// Whether the line between two places on one side of the rim meets the edge of a sector that it
// passes.
fn Rim.has_edge_between(self, a: Point, a_sector: Int, b: Point, b_sector: Int) -> Bool {
  if a_sector == b_sector { return false }

  count = @corners.size
  is_clockwise = (a - @hub).cross(b - @hub) > 0.0
  (first, last) = if is_clockwise { (a_sector, b_sector) } else { (b_sector, a_sector) }
  for sector in first..=first + (last - first).floor_mod(count) {
    if lines_meet(a, b, @corners[sector % count], @corners[(sector + 1) % count]) { return true }
  }

  false
}

// Returns how far a place is from the line through the edge that's straight out from the hub. It's
// negative outside. That line may run far from the rim, so a distance comes from `RimDistance`.
pub fn Rim.inset(self, place: Point) -> F64 { @inset_in(@sector_at(place), place) }

// A sector is the triangle between the hub, the corner with the same index, and the next one.
fn Rim.sector_at(self, place: Point) -> Int {
  floor(bearing(place - @hub) * F64(@corners.size)).floor_mod(@corners.size)
}

fn Rim.inset_in(self, sector: Int, place: Point) -> F64 {
  start = @corners[sector]
  edge = @corners[(sector + 1) % @corners.size] - start
  edge.cross(place - start) / edge.length()
}

// A smooth curve through values that are spread evenly around one turn. The named shapes were drawn
// for one that swings past its values, but the user's radii are limits.
fn Outline.curve_at(self, knots: [F64], turns: F64) -> F64 {
  position = turns * F64(knots.size)
  index = floor(position)
  t = position - F64(index)
  a = knots[(index - 1).floor_mod(knots.size)]
  b = knots[index % knots.size]
  c = knots[(index + 1) % knots.size]
  d = knots[(index + 2) % knots.size]
  match self {
    :named(_) => catmull_rom(a, b, c, d, t)
    :custom(_) => monotone_cubic(a, b, c, d, t)
  }
}

// Goes from b to c as t goes from 0 to 1. The knots before and after those are a and d.
fn catmull_rom(a: F64, b: F64, c: F64, d: F64, t: F64) -> F64 {
  b + 0.5 * t * (c - a + t * (2.0 * a - 5.0 * b + 4.0 * c - d + t * (3.0 * (b - c) + d - a)))
}

// The same, but it never leaves the range from b to c.
fn monotone_cubic(a: F64, b: F64, c: F64, d: F64, t: F64) -> F64 {
  require a.abs() <= 7.0, b.abs() <= 7.0, c.abs() <= 7.0, d.abs() <= 7.0  // ln(1000) is 6.9.
  require 0.0 <= t <= 1.0

  claim if t == 0.0 or b == c { result == b }
  claim min(b, c) - 1e-9 <= result <= max(b, c) + 1e-9

  rise = c - b
  if rise == 0.0 { return b }
  share = ease(handle((b - a) / rise), handle((d - c) / rise), t)
  proof share_stays_between(b, c, share)
  b + rise * share
}

// Without this, the prover follows the rounding through all of `ease` again, which is slow.
proof fn share_stays_between(b: F64, c: F64, share: F64) {
  require b.abs() <= 7.0, c.abs() <= 7.0, -1e-12 <= share <= 1.0 + 1e-12

  claim min(b, c) - 1e-9 <= b + (c - b) * share <= max(b, c) + 1e-9
}

// A third of the slope at one end of a rise of 1, given the rise beyond that end. It's the slope of
// Catmull-Rom, unless that would overshoot on either side. Both sides agree, so there's no corner.
fn handle(beyond: F64) -> F64 {
  claim 0.0 <= result <= 1.0

  if beyond > 0.0 { min((beyond + 1.0) / 6.0, min(beyond, 1.0)) } else { 0.0 }
}

// A Bezier curve whose control points are 0, `leaving`, 1 - `arriving` and 1.
fn ease(leaving: F64, arriving: F64, t: F64) -> F64 {
  require 0.0 <= leaving <= 1.0, 0.0 <= arriving <= 1.0, 0.0 <= t <= 1.0

  claim if t == 0.0 { result == 0.0 }
  claim -1e-12 <= result <= 1.0 + 1e-12

  rest = 1.0 - t
  t * (t * t + 3.0 * rest * (rest * leaving + t * (1.0 - arriving)))
}

type Ripple { waves: F64, height: F64, phase: F64 }

fn Ripple.height_at(self, turns: F64) -> F64 { @height * ((@waves * turns + @phase) * tau).sin() }

fn random_ripples(seed: Int) -> List<Ripple> {
  var rng = Stream.rim.start(seed)
  List.filled_by(30, index => {
    waves = F64(index + 2)
    Ripple { waves, height: 0.2 * rng.float() / waves.pow(1.2), phase: rng.float() }
  })
}
