// Develops the fallen spores into a PPM picture.
import colors { Color }
import ./sheet { Sheet }

pub type Opaque = Color where it.alpha() == 255, "can't be transparent"

pub const rust_brown = colors.rgb(0x5a, 0x2e, 0x1a)
const cream = colors.rgb(0xf6, 0xf1, 0xe6)
const charcoal = colors.rgb(0x16, 0x15, 0x18)

// Pale spores only show on dark paper.
pub fn paper_for(spores: Color) -> Color {
  if spores.to_oklab().0 > 0.68 { charcoal } else { cream }
}

// Each spore hides this share of the paper that still shows in its pixel. It's fixed, and not
// fitted to the print, so that a short night looks faint and a spore never fades in a longer one.
const spore_cover = 0.17

fn shade(count: u32, spores: Color, paper: Color) -> [u8; 3] {
  showing = (1.0 - spore_cover).pow(F64(count))
  [
    blend(spores.red(), paper.red(), showing),
    blend(spores.green(), paper.green(), showing),
    blend(spores.blue(), paper.blue(), showing),
  ]
}

fn blend(over: u8, under: u8, showing: F64) -> u8 {
  u8((F64(over) + (F64(under) - F64(over)) * showing).round().to_int_clamped(0, 255))
}

// `counts` has the number of spores on each pixel of the sheet.
pub fn develop(sheet: Sheet, counts: [u32], spores: Color, paper: Color) -> List<u8> {
  require counts.size == sheet.columns * sheet.rows

  var picture = concat(["P6\n{sheet.columns} {sheet.rows}\n255\n"])
  picture.reserve(counts.size * 3)
  for count in counts { picture.extend(shade(count, spores, paper)) }
  picture
}
