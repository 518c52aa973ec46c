// All that belongs to one cap, and not to the sheet, whether it's alone or on a plate.
import colors { Color }
import ./cap { Description }
import ./night { Hours }
import ./palette

// The color and the hours are kept out of the description, so that nothing that grows can depend on
// them.
pub data Recipe {
  description: Description = Description {},
  color: Color = palette.rust_brown,
  hours: Hours = 10,
}
