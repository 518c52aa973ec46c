// The fall of spores on a plate. Each cap sheds in its own frame, as it would alone, and all that
// it knows of the others is where their stems stand.
import colors { Color }
import ./draft { Draft }
import ./footprint { Placement }
import ./night { Minutes, Night, minutes_in }
import ./plane { Point }
import ./plate { PlacedCap, Plate }
import ./sheet { Sheet }

// The spores on one pixel, and the sums of their colors. Whole numbers add up to the same in any
// order.
pub data Dust { spores: u32 = 0, red: u32 = 0, green: u32 = 0, blue: u32 = 0 }

pub fn Dust.add(edit self, color: Color) {
  @spores += 1
  @red += color.red()
  @green += color.green()
  @blue += color.blue()
}

// The spores' colors, mixed in proportion to their numbers, or none if there are no spores.
pub fn Dust.color(self) -> Color? {
  if @spores == 0 { return none }
  colors.rgb(mean(@red, @spores), mean(@green, @spores), mean(@blue, @spores))
}

fn mean(sum: Int, count: Int) -> u8 { u8((sum + count / 2) / count) }

// Returns the dust on each pixel, row by row.
pub fn deposit(plate: Plate, draft: Draft, sheet: Sheet) -> List<Dust> {
  stems = plate.caps.map(cap => Patch.under(cap))
  var dust = List.filled(sheet.columns * sheet.rows, Dust {})
  for cap in plate.caps {
    Fall.new(cap, draft, sheet).add_to(edit dust, minutes_in(cap.hours), stems)
  }

  dust
}

// The paper that a stem stands on.
type Patch { center: Point, radius: F64 }

fn Patch.under(cap: PlacedCap) -> Patch {
  Patch { center: cap.footprint.placement.at, radius: cap.underside.cap.stem_radius }
}

fn Patch.covers(self, place: Point) -> Bool {
  (place - @center).length_squared() <= @radius * @radius
}

// One cap's spores. Like a Night, it doesn't know how long it will last.
type Fall { night: Night, placement: Placement, color: Color }

fn Fall.new(cap: PlacedCap, draft: Draft, sheet: Sheet) -> Fall {
  placement = cap.footprint.placement

  // Turning the cap one way turns the draft that it feels the other way.
  felt = Draft { ..draft, toward: (draft.toward - placement.turn) % 360.0 }
  Fall { night: Night.on_plate(cap.underside, felt, sheet, cap.seed), placement, color: cap.color }
}

// Returns where a spore comes to rest on the sheet, or none if a stem stops it.
fn Fall.landing(self, spore: Size, stems: [Patch]) -> Point? {
  claim if result is some(place) {
    every stem in stems { not stem.covers(place) }
  }

  place = @placement.on_sheet(try @night.landing(spore))
  if stems.any(stem => stem.covers(place)) { none } else { place }
}

fn Fall.pixel_hit(self, spore: Size, stems: [Patch]) -> Size? {
  @night.sheet.pixel_at(try @landing(spore, stems))
}

fn Fall.add_to(self, edit dust: [Dust], minutes: Minutes, stems: [Patch]) {
  // Each pixel gains the spores that were released in that time and landed on it, and no others.
  claim every pixel in 0..dust.size {
    gains((old dust)[pixel], dust[pixel], @count_on(pixel, @night.released(minutes), stems), @color)
  }

  for spore in 0..@night.released(minutes) {
    invariant every pixel in 0..dust.size {
      gains((old dust)[pixel], dust[pixel], @count_on(pixel, spore, stems), @color)
    }

    if @pixel_hit(spore, stems) is some(pixel) { dust[pixel].add(@color) }
  }
}

// How many of the first spores land on a pixel.
spec fn Fall.count_on(self, pixel: Int, released: Size, stems: [Patch]) -> Int {
  range_list(0, released).count(spore => @pixel_hit(spore, stems) == pixel)
}

spec fn gains(before: Dust, after: Dust, count: Int, color: Color) -> Bool {
  after.spores == before.spores + count
    and after.red == before.red + count * color.red()
    and after.green == before.green + count * color.green()
    and after.blue == before.blue + count * color.blue()
}
