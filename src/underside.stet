// A cap with its gills or pores fully grown, and how freely each part of them sheds spores.
import random
import ./cap { Cap, Description }
import ./faces { Faces }
import ./gills { GapWidths, Gill }
import ./noise { Noise }
import ./plane { Point, heading }
import ./pores { Pore }
import ./rim_distance { RimDistance }
import ./streams { Stream }

pub type Growth = gills(List<Gill>) | pores(List<Pore>)
pub type NothingGrew {}

pub NothingGrew is Shown {
  fn text(self) -> LogLine {
    "nothing has room to grow: try a smaller --stem-width or --spacing"
  }
}

pub type Underside { pub readonly cap: Cap, pub readonly growth: Growth, pub readonly faces: Faces }
  // The stem that no spore is released from is all of this cap's stem.
  claim F64(@faces.stem.radius) >= @cap.stem_radius * 1000.0

pub fn Underside.grow(take cap: Cap) -> Underside {
  Description { has_pores, spacing, seed, .. } = cap.description
  growth: Growth = if has_pores { :pores(pores.grow(cap)) } else { :gills(gills.grow(cap)) }

  var rng = Stream.ripeness.start(seed)
  ripeness = Ripeness.new(cap, edit rng)
  var faces = Faces.new(cap.stem())
  match growth {
    :gills(all) => for gill in all {
      add_gill(edit faces, gill, spacing, random_vigor(edit rng), ripeness)
    }
    :pores(all) => for pore in all { add_pore(edit faces, pore, random_vigor(edit rng), ripeness) }
  }

  if faces.is_empty() { fail NothingGrew {} }
  Underside { cap, growth, faces }
}

pub fn Underside.spacing(self) -> F64 { @cap.description.spacing }

// Some gills and pores shed more freely than their neighbors.
fn random_vigor(edit rng: random.Rng) -> F64 { 0.45 + 0.75 * rng.float() }

// Each side of a pore is a face, which shoots its spores to just past the center.
fn add_pore(edit faces: Faces, pore: Pore, vigor: F64, ripeness: Ripeness) {
  proved require faces.stem.misses_sides(pore.mouth)

  depth = vigor * ripeness.at(pore.center)
  for index, start in pore.mouth {
    end = pore.mouth[(index + 1) % pore.mouth.size]
    faces.add(start, end, (pore.center - start.mix(end, 0.5)) * 1.3, depth * 0.7)
  }
}

// A gill has a face on each side. It starts shallow, and deepens over its first few spacings.
fn add_gill(edit faces: Faces, gill: Gill, spacing: F64, vigor: F64, ripeness: Ripeness) {
  proved require faces.stem.misses_path(gill.path)

  var length = 0.0, widths = gill.gap_widths[0]
  for index in 1..gill.path.size {
    start = gill.path[index - 1]
    end = gill.path[index]
    stretch = (end - start).length()
    length += stretch
    depth = vigor * ramp(length, spacing * 3.0) * ripeness.at(start)

    // A new neighbor is too shallow to stop spores at first, so a gap seems to narrow gradually.
    lag = (-stretch / (spacing * 3.0)).exp()
    GapWidths { before, after } = gill.gap_widths[index - 1]
    widths = GapWidths {
      before: eased(widths.before, before, lag),
      after: eased(widths.after, after, lag),
    }

    // Spores are shot to just past the middle of each gap, and a narrow gap lets fewer out. They
    // go along the ring, since shots that were square to the gill would leave a notch at each bend.
    throw = start.perpendicular() * (spacing * 0.56 / start.length())
    faces.add(start, end, throw * widths.after, depth * widths.after.sqrt())
    faces.add(start, end, -throw * widths.before, depth * widths.before.sqrt())
  }
}

fn eased(previous: F64, width: F64, lag: F64) -> F64 { width + max(previous - width, 0.0) * lag }

// How much a cap sheds from place to place. It ripens in patches, rests a little to one side, and
// thins toward the stem and the rim.
type Ripeness {
  cap: read Cap,
  from_rim: RimDistance,
  size: F64,
  tilt: Point,
  patches: Noise,
  mottling: Noise,
}

fn Ripeness.new(cap: Cap, edit rng: random.Rng) -> Ripeness {
  size = cap.bounds().longer_side()
  Ripeness {
    cap,
    from_rim: RimDistance.new(cap.rim),
    size,
    tilt: heading(rng.float()) * (0.6 / size),
    patches: Noise.new(edit rng, size * 0.2),
    mottling: Noise.new(edit rng, size * 0.045),
  }
}

fn Ripeness.at(self, place: Point) -> F64 {
  unevenness = 0.6 * @patches.at(place) + 0.25 * @mottling.at(place) + @tilt.dot(place)
  from_stem = place.length() - @cap.stem_radius
  unevenness.exp() * ramp(from_stem, @size * 0.07) * @thinning_at_rim(place)
}

fn Ripeness.thinning_at_rim(self, place: Point) -> F64 { ramp(@from_rim.at(place), @size * 0.06) }

// Rises from 0.04 to nearly 1, most of the way within `scale`.
fn ramp(distance: F64, scale: F64) -> F64 { 1.0 - 0.96 * (-distance / scale).exp() }
