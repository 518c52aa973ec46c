// Develops the fallen spores into a PPM picture.
part proofs/print

import colors { Color }
import ./night {
  Hours, Night, longer_night_keeps_every_spore, minutes_in, more_hours_are_no_fewer_minutes,
}
import ./plate_night { Dust }
import ./sheet { Sheet }

// Each spore hides this share of the paper that still shows in its pixel. It's fixed, and not
// fitted to the print, so that a short night looks faint and a spore never fades in a longer one.
const spore_cover = 0.17

// The share of the paper that shows under each number of spores. After this many, it's too little
// to change a color.
const most_spores_seen = 40

const paper_showing =
  List.filled_by(most_spores_seen + 1, count => (1.0 - spore_cover).pow(F64(count)))

fn shade(count: u32, spores: Color, paper: Color) -> [u8; 3] {
  showing = paper_showing[min(count, most_spores_seen)]
  [
    blend(spores.red(), paper.red(), showing),
    blend(spores.green(), paper.green(), showing),
    blend(spores.blue(), paper.blue(), showing),
  ]
}

fn blend(over: u8, under: u8, showing: F64) -> u8 {
  u8((F64(over) + (F64(under) - F64(over)) * showing).round().to_int_clamped(0, 255))
}

fn header(sheet: Sheet) -> Text { "P6\n{sheet.columns} {sheet.rows}\n255\n" }

// `counts` has the number of spores on each pixel of the sheet.
fn develop(sheet: Sheet, counts: [u32], spores: Color, paper: Color) -> List<u8> {
  require counts.size == sheet.columns * sheet.rows

  // A pixel's color depends on its own spores, and on no others.
  spec start = header(sheet).size
  claim result.size == start + counts.size * 3 and result[..start] == header(sheet).bytes
  claim every i in start..result.size {
    result[i] == shade(counts[(i - start) / 3], spores, paper)[(i - start) % 3]
  }

  var picture = header(sheet).into_bytes()
  picture.reserve(counts.size * 3)
  for count in counts { picture.extend(shade(count, spores, paper)) }

  picture
}

// The picture that's left when the cap has rested for this long.
pub fn after(night: Night, hours: Hours, spores: Color, paper: Color) -> List<u8> {
  develop(night.sheet, night.deposit(minutes_in(hours)), spores, paper)
}

fn shade_dust(dust: Dust, paper: Color) -> [u8; 3] {
  shade(dust.spores, dust.color() else paper, paper)
}

// The picture of a plate. `dust` has what lies on each pixel of the sheet.
pub fn of_dust(sheet: Sheet, dust: [Dust], paper: Color) -> List<u8> {
  require dust.size == sheet.columns * sheet.rows

  // A pixel is shaded as if all of its spores had their mixed color.
  spec start = header(sheet).size
  claim result.size == start + dust.size * 3 and result[..start] == header(sheet).bytes
  claim every i in start..result.size {
    result[i] == shade_dust(dust[(i - start) / 3], paper)[(i - start) % 3]
  }

  var picture = header(sheet).into_bytes()
  picture.reserve(dust.size * 3)
  for here in dust { picture.extend(shade_dust(here, paper)) }

  picture
}

// A longer night has the same frame, and no pixel's red, green or blue fades back toward the paper.
pub proof fn longer_night_never_fades(
  night: Night,
  shorter: Hours,
  longer: Hours,
  spores: Color,
  paper: Color,
) {
  require shorter <= longer

  spec start = header(night.sheet).size
  claim if after(night, shorter, spores, paper) returns early
      and after(night, longer, spores, paper) returns late {
    early.size == late.size and early[..start] == late[..start] and every i in start..early.size {
      is_between(early[i], late[i], channel_of(spores, (i - start) % 3))
    }
  }

  more_hours_are_no_fewer_minutes(shorter, longer)
  longer_night_keeps_every_spore(night, minutes_in(shorter), minutes_in(longer))
  prove every fewer: u32, more: u32, channel: Channel {
    if fewer <= more {
      is_between(
        shade(fewer, spores, paper)[channel],
        shade(more, spores, paper)[channel],
        channel_of(spores, channel),
      )
    }
  } by {
    more_spores_never_fade(fewer, more, spores, paper, channel)
  }
}

type Channel = Int where 0 <= it <= 2

spec fn channel_of(color: Color, channel: Channel) -> Int {
  [color.red(), color.green(), color.blue()][channel]
}

spec fn is_between(first: Int, middle: Int, last: Int) -> Bool {
  first <= middle <= last or first >= middle >= last
}
