// The fall of spores. They're numbered in the order of their release, and each one's fate follows
// from its number. A Night doesn't know how long it will last, so that can't move a spore.
import ./draft { Air, Draft }
import ./plane { Point, floor, point }
import ./sheet { Sheet }
import ./streams { Stream }
import ./underside { Underside }

pub type Hours = F64 where 0.0 <= it <= 72.0, "must be from 0 to 72"
pub type Minutes = Int where 0 <= it <= 72 * 60

pub fn minutes_in(hours: Hours) -> Minutes {
  // It's the nearest whole minute.
  claim (F64(result) - hours * 60.0).abs() <= 0.500001

  floor(hours * 60.0 + 0.5)
}

pub proof fn more_hours_are_no_fewer_minutes(shorter: Hours, longer: Hours) {
  require shorter <= longer

  claim minutes_in(shorter) <= minutes_in(longer)

  prove shorter * 60.0 <= longer * 60.0
  prove shorter * 60.0 + 0.5 <= longer * 60.0 + 0.5

  floor_keeps_order(shorter * 60.0 + 0.5, longer * 60.0 + 0.5)
}

proof fn floor_keeps_order(low: F64, high: F64) {
  require 0.0 <= low <= high <= 1e6

  claim floor(low) <= floor(high)
}

// The spores that a pixel under full, ripe gills gets in an hour.
const spores_per_pixel_hour = 1.2

// A rate is the number of spores that are released in this many minutes.
const rate_minutes = 1_000_000
type Rate = Int where 1 <= it <= 1_000_000_000 * rate_minutes

pub type Night { underside: read Underside, air: Air, pub readonly sheet: Sheet, rate: Rate }

// A cap that has the sheet to itself sheds a whole number of spores each minute.
pub fn Night.alone(underside: Underside, draft: Draft, sheet: Sheet) -> Night {
  rate = (floor(spores_per_minute(underside, sheet)) + 1) * rate_minutes
  Night.at_rate(underside, draft, sheet, rate)
}

// On a plate, a cap may cover so few pixels that rounding up to whole spores would darken it.
pub fn Night.on_plate(underside: Underside, draft: Draft, sheet: Sheet) -> Night {
  rate = floor(spores_per_minute(underside, sheet) * F64(rate_minutes)) + 1
  Night.at_rate(underside, draft, sheet, rate)
}

fn Night.at_rate(underside: Underside, draft: Draft, sheet: Sheet, rate: Rate) -> Night {
  Night { underside, air: Air.new(draft, underside.cap), sheet, rate }
}

// A larger picture gets more and finer spores, so that each pixel gets about as many.
fn spores_per_minute(underside: Underside, sheet: Sheet) -> F64 {
  // Each face dusts a strip that's about half the spacing wide.
  pixels =
    underside.faces.area() * underside.spacing() / 2.0 / (sheet.pixel_size * sheet.pixel_size)
  pixels * spores_per_pixel_hour / 60.0
}

pub fn Night.released(self, minutes: Minutes) -> Size {
  // The cap sheds at a steady rate, and only whole spores count.
  claim result * rate_minutes <= minutes * @rate < (result + 1) * rate_minutes

  minutes * @rate / rate_minutes
}

// Returns where a spore comes to rest, or none if it sticks to the side of the stem.
pub fn Night.landing(self, spore: Size) -> Point? {
  var rng = Stream.spore(spore).start(@underside.cap.description.seed)
  release = @underside.faces.release(rng.float(), rng.below(1001))

  // It's shot clear of the gill's edge, which leaves a pale line, and then wavers as it falls. A
  // few waver a long way, and make a haze.
  shot = release.throw * (0.2 + 0.8 * rng.float() * rng.float().sqrt().sqrt())
  waver = @underside.spacing() * if rng.chance(0.09) { 2.5 * rng.float() } else { 0.035 }
  falling = release.place() + shot + point(rng.normal(), rng.normal()) * waver
  place = @air.carry(falling, spore * rate_minutes / @rate, edit rng)
  if place.length() > @underside.cap.stem_radius { place } else { none }
}

// Returns the pixel that a spore lands on, or none if it misses the sheet.
fn Night.pixel_hit(self, spore: Size) -> Size? { @sheet.pixel_at(try @landing(spore)) }

// Counts the spores on each pixel, row by row, after the cap has rested for this long.
pub fn Night.deposit(self, minutes: Minutes) -> List<u32> {
  // It has every spore that was released in that time and landed, and no others.
  claim result.size == @sheet.columns * @sheet.rows
  claim every pixel in 0..result.size {
    result[pixel] == range_list(0, @released(minutes)).count(spore => @pixel_hit(spore) == pixel)
  }

  var counts = List.filled(@sheet.columns * @sheet.rows, u32(0))
  for spore in 0..@released(minutes) {
    invariant every pixel in 0..counts.size {
      counts[pixel] == range_list(0, spore).count(earlier => @pixel_hit(earlier) == pixel)
    }

    if @pixel_hit(spore) is some(pixel) { counts[pixel] += 1 }
  }

  counts
}

// A longer night keeps every spore of a shorter one in the same place.
pub proof fn longer_night_keeps_every_spore(night: Night, shorter: Minutes, longer: Minutes) {
  require shorter <= longer

  claim if night.deposit(shorter) returns early and night.deposit(longer) returns late {
    early.size == late.size and every pixel in 0..early.size { early[pixel] <= late[pixel] }
  }
}
