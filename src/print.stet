// Develops the fallen spores into a PPM picture.
part proofs/print

import colors { Color }
import ./night {
  Hours, Night, longer_night_keeps_every_spore, minutes_in, more_hours_are_no_fewer_minutes,
}
import ./plate_night { Dust }
import ./sheet { Sheet }

// Each spore hides this share of the paper that still shows in its pixel. It's fixed, and not
// fitted to the print, so that a short night looks faint and a spore never fades in a longer one.
const spore_cover = 0.17

// The share of the paper that shows under each number of spores. After this many, it's too little
// to change a color.
const most_spores_seen = 40

const paper_showing =
  List.filled_by(most_spores_seen + 1, count => (1.0 - spore_cover).pow(F64(count)))

fn shade(count: u32, spores: Color, paper: Color) -> [u8; 3] {
  showing = paper_showing[min(count, most_spores_seen)]
  [
    blend(spores.red(), paper.red(), showing),
    blend(spores.green(), paper.green(), showing),
    blend(spores.blue(), paper.blue(), showing),
  ]
}

fn blend(over: u8, under: u8, showing: F64) -> u8 {
  u8((F64(over) + (F64(under) - F64(over)) * showing).round().to_int_clamped(0, 255))
}

fn header(sheet: Sheet) -> Text { "P6\n{sheet.columns} {sheet.rows}\n255\n" }

// `pixels` has what lies on each pixel of the sheet, and `color_of` turns one into its color.
fn develop<T>(sheet: Sheet, pixels: [T], color_of: pure fn(T) -> [u8; 3]) -> List<u8> {
  require pixels.size == sheet.columns * sheet.rows

  claim is_ppm_of(result, sheet, pixels, color_of)

  var picture = header(sheet).into_bytes()
  picture.reserve(pixels.size * 3)
  for pixel in pixels { picture.extend(color_of(pixel)) }

  picture
}

spec fn is_ppm_of<T>(
  ppm: [u8],
  sheet: Sheet,
  pixels: [T],
  color_of: pure fn(T) -> [u8; 3],
) -> Bool {
  start = header(sheet).size
  ppm.size == start + pixels.size * 3
    and ppm[..start] == header(sheet).bytes
    and every i in start..ppm.size { ppm[i] == color_of(pixels[(i - start) / 3])[(i - start) % 3] }
}

// The picture that's left when a lone cap has rested for this long.
pub fn after(night: Night, hours: Hours, spores: Color, paper: Color) -> List<u8> {
  of_counts(night.sheet, night.deposit(minutes_in(hours)), spores, paper)
}

fn of_counts(sheet: Sheet, counts: [u32], spores: Color, paper: Color) -> List<u8> {
  // A pixel's color depends on its own spores, and on no others.
  claim is_ppm_of(result, sheet, counts, count => shade(count, spores, paper))

  develop(sheet, counts, count => shade(count, spores, paper))
}

// The picture of a plate.
pub fn of_dust(sheet: Sheet, dust: [Dust], paper: Color) -> List<u8> {
  // A pixel is shaded as if all of its spores had their mixed color.
  claim is_ppm_of(result, sheet, dust, here => shade_dust(here, paper))

  develop(sheet, dust, here => shade_dust(here, paper))
}

fn shade_dust(dust: Dust, paper: Color) -> [u8; 3] {
  shade(dust.spores, dust.color() else paper, paper)
}

// A longer night has the same frame, and no pixel's red, green or blue fades back toward the paper.
pub proof fn longer_night_never_fades(
  night: Night,
  shorter: Hours,
  longer: Hours,
  spores: Color,
  paper: Color,
) {
  require shorter <= longer

  spec start = header(night.sheet).size
  claim if after(night, shorter, spores, paper) returns early
      and after(night, longer, spores, paper) returns late {
    early.size == late.size and early[..start] == late[..start] and every i in start..early.size {
      is_between(early[i], late[i], channel_of(spores, (i - start) % 3))
    }
  }

  more_hours_are_no_fewer_minutes(shorter, longer)
  longer_night_keeps_every_spore(night, minutes_in(shorter), minutes_in(longer))
  prove every fewer: u32, more: u32, channel: Channel {
    if fewer <= more {
      is_between(
        shade(fewer, spores, paper)[channel],
        shade(more, spores, paper)[channel],
        channel_of(spores, channel),
      )
    }
  } by {
    more_spores_never_fade(fewer, more, spores, paper, channel)
  }
}

type Channel = Int where 0 <= it <= 2

spec fn channel_of(color: Color, channel: Channel) -> Int {
  [color.red(), color.green(), color.blue()][channel]
}

spec fn is_between(first: Int, middle: Int, last: Int) -> Bool {
  first <= middle <= last or first >= middle >= last
}
