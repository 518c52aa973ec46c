// A cap with its gills fully grown, and how freely each part of them sheds spores.
import random
import ./cap { Cap, Percent, Spacing }
import ./faces { Faces }
import ./gills { Gaps, Gill }
import ./noise { Noise }
import ./plane { Point, heading }

pub data Habit { spacing: Spacing = 1.2, forking: Percent = 15, seed: Int = 1 }

pub type NothingGrew {}

pub type Underside {
  pub readonly cap: Cap,
  pub readonly spacing: Spacing,
  pub readonly gills: List<Gill>,
  pub readonly faces: Faces,
}

pub fn Underside.grow(take cap: Cap, habit: Habit) -> Underside {
  grown = gills.grow(cap, habit.spacing, habit.forking, habit.seed)
  var rng = random.stream(habit.seed, 2)
  ripeness = Ripeness.new(cap, edit rng)
  var faces = Faces.new(cap.stem_radius)
  for gill in grown {
    add_gill(edit faces, gill, habit.spacing, 0.45 + 0.75 * rng.float(), ripeness)
  }

  if faces.is_empty() { fail NothingGrew {} }
  Underside { cap, spacing: habit.spacing, gills: grown, faces }
}

// A gill has a face on each side. It starts shallow, and deepens over its first few spacings.
fn add_gill(edit faces: Faces, gill: Gill, spacing: F64, vigor: F64, ripeness: Ripeness) {
  var length = 0.0, gaps = gill.gaps[0]
  for index in 1..gill.path.size {
    start = gill.path[index - 1]
    end = gill.path[index]
    stretch = (end - start).length()
    length += stretch
    depth = vigor * ramp(length, spacing * 3.0) * ripeness.at(start)

    // A new neighbor is too shallow to stop spores at first, so a gap seems to narrow gradually.
    lag = (-stretch / (spacing * 3.0)).exp()
    Gaps { before, after } = gill.gaps[index - 1]
    gaps = Gaps { before: eased(gaps.before, before, lag), after: eased(gaps.after, after, lag) }

    // Spores are shot to just past the middle of each gap, and a narrow gap lets fewer out.
    throw = (end - start).perpendicular() * (spacing * 0.56 / stretch)
    faces.add(start, end, throw * gaps.after, depth * gaps.after.sqrt())
    faces.add(start, end, -throw * gaps.before, depth * gaps.before.sqrt())
  }
}

fn eased(previous: F64, width: F64, lag: F64) -> F64 { width + max(previous - width, 0.0) * lag }

// How much a cap sheds from place to place. It ripens in patches, rests a little to one side, and
// thins toward the stem and the rim.
type Ripeness { cap: read Cap, size: F64, tilt: Point, patches: Noise, mottling: Noise }

fn Ripeness.new(cap: Cap, edit rng: random.Rng) -> Ripeness {
  size = cap.bounds().longer_side()
  Ripeness {
    cap,
    size,
    tilt: heading(rng.float()) * (0.6 / size),
    patches: Noise.new(edit rng, size * 0.2),
    mottling: Noise.new(edit rng, size * 0.045),
  }
}

fn Ripeness.at(self, place: Point) -> F64 {
  unevenness = 0.6 * @patches.at(place) + 0.25 * @mottling.at(place) + @tilt.dot(place)
  from_stem = place.length() - @cap.stem_radius
  unevenness.exp() * ramp(from_stem, @size * 0.07) * ramp(@cap.rim.inset(place), @size * 0.06)
}

// Rises from 0.04 to nearly 1, most of the way within `scale`.
fn ramp(distance: F64, scale: F64) -> F64 { 1.0 - 0.96 * (-distance / scale).exp() }
