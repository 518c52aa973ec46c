// The colors of the spores and the paper, and those that are used if none is given.
import colors { Color }

pub type Opaque = Color where it.alpha() == 255, "can't be transparent"

pub const rust_brown = colors.rgb(0x5a, 0x2e, 0x1a)
const cream = colors.rgb(0xf6, 0xf1, 0xe6)
const charcoal = colors.rgb(0x16, 0x15, 0x18)

// Pale spores only show on dark paper.
pub fn paper_for(spores: [Color]) -> Color {
  if spores.all(color => color.to_oklab().0 > 0.68) { charcoal } else { cream }
}
