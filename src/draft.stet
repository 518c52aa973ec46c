// A draft that slips under the cap. It smudges the print a little, and lifts some spores away in
// wisps that follow its eddies.
import random
import ./cap { Cap, Percent }
import ./noise { Noise }
import ./plane { Point, heading, point }
import ./rim_distance { RimDistance }
import ./streams { Stream }

pub type Degrees = F64 where -360.0 <= it <= 360.0, "must be from -360 to 360"

// `toward` is clockwise from the top of the picture.
pub data Draft { strength: Percent = 0, toward: Degrees = 60 }

fn Draft.share(self) -> F64 { F64(@strength) / 100.0 }

// How far the wisps mostly reach beyond a cap of this size.
pub fn Draft.trail(self, size: F64) -> Point { heading(@toward / 360.0) * (size * 0.45 * @share()) }

pub type Air {
  draft: Draft,
  from_rim: RimDistance,
  size: F64,
  eddies: Noise,
  ripples: Noise,
  channels: Noise,  // where the rim lets air under it, across the wind
  gusts: Noise,     // changes by the minute, and not by place
}

pub fn Air.new(draft: Draft, cap: Cap) -> Air {
  var rng = Stream.air.start(cap.description.seed)
  size = cap.bounds().longer_side()
  Air {
    draft,
    from_rim: RimDistance.new(cap.rim),
    size,
    eddies: Noise.new(edit rng, size * 0.3),
    ripples: Noise.new(edit rng, size * 0.08),
    channels: Noise.new(edit rng, size * 0.09),
    gusts: Noise.new(edit rng, 150),
  }
}

// The middle of the cap is sheltered, and the rim isn't.
fn Air.exposure(self, place: Point) -> F64 {
  0.2 + 0.8 * (-@from_rim.at(place) / (@size * 0.14)).exp()
}

const flight_steps = 8

// Returns where the air leaves a spore that falls through `place` at this minute of the night.
pub fn Air.carry(self, place: Point, minute: Int, edit rng: random.Rng) -> Point {
  if @draft.strength == 0 { return place }

  strength = @draft.share()
  course = @draft.toward / 360.0 + 0.035 * @gusts.at(point(F64(minute), 0))
  wind = heading(course)
  flow = @exposure(place) * (1.0 + 0.8 * @channels.at(point(wind.cross(place), 0)))
  if not rng.chance(0.75 * strength.sqrt() * flow) {
    return place + wind * (@size * 0.012 * strength * flow * rng.float())
  }

  // Most flights are short, and a few are long.
  flight = -(1.0 - rng.float()).ln() * @size * (0.03 + 0.22 * strength)
  var at = place
  for _ in 0..flight_steps {
    veer = 0.12 * @eddies.at(at) + 0.04 * @ripples.at(at)
    at = at + heading(course + veer) * (flight / F64(flight_steps))
  }

  at + point(rng.normal(), rng.normal()) * (flight * 0.012)
}
