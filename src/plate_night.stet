// The fall of spores on a plate. Each cap sheds in its own frame, as it would alone, and all that
// it knows of the others is where their stems stand.
part proofs/plate_night

import colors { Color }
import ./draft { Draft }
import ./footprint { Placement }
import ./night { Minutes, Night, minutes_in }
import ./plane { Point }
import ./plate { PlacedCap, Plate }
import ./sheet { Sheet }

// The spores on one pixel, and the sums of their colors. Whole numbers add up to the same in any
// order.
pub data Dust { spores: u32 = 0, red: u32 = 0, green: u32 = 0, blue: u32 = 0 }

pub fn Dust.add(edit self, color: Color) {
  @spores += 1
  @red += color.red()
  @green += color.green()
  @blue += color.blue()
}

// The spores' colors, mixed in proportion to their numbers, or none if there are no spores.
pub fn Dust.color(self) -> Color? {
  if @spores == 0 { return none }
  colors.rgb(mean(@red, @spores), mean(@green, @spores), mean(@blue, @spores))
}

fn mean(sum: Int, count: Int) -> u8 {
  require sum >= 0, count > 0

  // It's the nearest whole number.
  claim 2 * (result * count - sum).abs() <= count

  u8((sum + count / 2) / count)
}

// Returns the dust on each pixel, row by row.
pub fn deposit(plate: Plate, draft: Draft, sheet: Sheet) -> List<Dust> {
  falls = plate.caps.map(cap => Fall.new(cap, draft, sheet))
  pile_up(falls, plate.caps.map(cap => Patch.under(cap)), sheet.columns * sheet.rows)
}

fn pile_up(falls: [Fall], stems: [Patch], pixels: Size) -> List<Dust> {
  // Each pixel has every spore that was released in its cap's hours and landed there, and no
  // others.
  claim result.size == pixels
  claim every pixel in 0..pixels { is_dust_of(result[pixel], falls, stems, pixel) }

  var dust = List.filled(pixels, Dust {})
  for fall in falls { fall.add_to(edit dust, stems) }

  dust
}

// The paper that a stem stands on.
type Patch { center: Point, radius: F64 }

fn Patch.under(cap: PlacedCap) -> Patch {
  Patch { center: cap.footprint.placement.at, radius: cap.underside.cap.stem_radius }
}

fn Patch.covers(self, place: Point) -> Bool {
  (place - @center).length_squared() <= @radius * @radius
}

// One cap's spores.
type Fall { night: Night, placement: Placement, color: Color, minutes: Minutes }

fn Fall.new(cap: PlacedCap, draft: Draft, sheet: Sheet) -> Fall {
  placement = cap.footprint.placement

  // Turning the cap one way turns the draft that it feels the other way.
  felt = Draft { ..draft, toward: (draft.toward - placement.turn) % 360.0 }
  night = Night.on_plate(cap.underside, felt, sheet)
  Fall { night, placement, color: cap.color, minutes: minutes_in(cap.hours) }
}

// Returns where a spore comes to rest on the sheet, or none if a stem stops it.
fn Fall.landing(self, spore: Size, stems: [Patch]) -> Point? {
  claim if result is some(place) {
    every stem in stems { not stem.covers(place) }
  }

  place = @placement.on_sheet(try @night.landing(spore))
  if stems.any(stem => stem.covers(place)) { none } else { place }
}

fn Fall.pixel_hit(self, spore: Size, stems: [Patch]) -> Size? {
  @night.sheet.pixel_at(try @landing(spore, stems))
}

fn Fall.add_to(self, edit dust: [Dust], stems: [Patch]) {
  claim every pixel in 0..dust.size {
    gains((old dust)[pixel], dust[pixel], @total_on(pixel, stems), @color)
  }

  for spore in 0..@night.released(@minutes) {
    invariant every pixel in 0..dust.size {
      gains((old dust)[pixel], dust[pixel], @count_on(pixel, spore, stems), @color)
    }

    if @pixel_hit(spore, stems) is some(pixel) { dust[pixel].add(@color) }
  }
}

// How many of the first spores land on a pixel.
spec fn Fall.count_on(self, pixel: Int, released: Size, stems: [Patch]) -> Int {
  range_list(0, released).count(spore => @pixel_hit(spore, stems) == pixel)
}

spec fn gains(before: Dust, after: Dust, count: Int, color: Color) -> Bool {
  after.spores == before.spores + count
    and after.red == before.red + count * color.red()
    and after.green == before.green + count * color.green()
    and after.blue == before.blue + count * color.blue()
}

spec fn Fall.total_on(self, pixel: Int, stems: [Patch]) -> Int {
  @count_on(pixel, @night.released(@minutes), stems)
}

spec fn is_dust_of(dust: Dust, falls: [Fall], stems: [Patch], pixel: Int) -> Bool {
  dust.spores == falls.sum(fall => fall.total_on(pixel, stems))
    and dust.red == falls.sum(fall => fall.total_on(pixel, stems) * fall.color.red())
    and dust.green == falls.sum(fall => fall.total_on(pixel, stems) * fall.color.green())
    and dust.blue == falls.sum(fall => fall.total_on(pixel, stems) * fall.color.blue())
}

// Another cap's stem stops the spores that would land under it, and moves no others.
pub proof fn a_stem_only_stops_spores(fall: Fall, spore: Size, stems: [Patch]) {
  claim if fall.landing(spore, []) is some(place) and not stems.any(stem => stem.covers(place)) {
    identical(fall.landing(spore, stems), fall.landing(spore, []))
  } else {
    fall.landing(spore, stems) is none
  }
}

// A longer night, for one cap or for all, keeps every spore in the same place.
pub proof fn longer_night_keeps_every_spore(
  falls: [Fall],
  longer: [Fall],
  stems: [Patch],
  pixels: Size,
) {
  require longer.size == falls.size
  require every i in 0..falls.size {
    identical(longer[i], Fall { ..falls[i], minutes: longer[i].minutes })
      and falls[i].minutes <= longer[i].minutes
  }

  claim every i in 0..falls.size {
    every pixel: Int {
      falls[i].total_on(pixel, stems) <= longer[i].total_on(pixel, stems)
    }
  }

  claim if pile_up(falls, stems, pixels) returns early
      and pile_up(longer, stems, pixels) returns late {
    every pixel in 0..pixels { early[pixel].spores <= late[pixel].spores }
  }

  prove every i in 0..falls.size {
    every pixel: Int {
      falls[i].total_on(pixel, stems) <= longer[i].total_on(pixel, stems)
    }
  } by {
    more_minutes_only_add(falls[i], longer[i], pixel, stems)
  }
}

// The order of the caps never changes the dust.
pub proof fn order_is_ignored(
  falls: [Fall],
  stems: [Patch],
  other_falls: [Fall],
  other_stems: [Patch],
  pixels: Size,
) {
  require is_permutation(falls, other_falls), is_permutation(stems, other_stems)

  claim if pile_up(falls, stems, pixels) returns first
      and pile_up(other_falls, other_stems, pixels) returns second {
    first == second
  }

  prove every fall: Fall, pixel: Int {
    fall.total_on(pixel, stems) == fall.total_on(pixel, other_stems)
  } by {
    order_of_stems_is_ignored(fall, pixel, stems, other_stems)
  }

  prove every pixel: Int, dust: Dust {
    is_dust_of(dust, falls, stems, pixel) == is_dust_of(dust, falls, other_stems, pixel)
  }
}
