// What the pictures show: a cap that has the sheet to itself, or a plate of them.
import colors { Color }
import ./diagram
import ./draft { Draft }
import ./night { Hours, Night }
import ./plate { Plate }
import ./plate_night
import ./print
import ./sheet { Pixels, Sheet }
import ./underside { Underside }

pub type Subject = lone(Underside, color: Color, hours: Hours) | plate(Plate, shows_seeds: Bool)

pub fn Subject.spore_colors(self) -> List<Color> {
  match self {
    :lone(_, color, _) => [color]
    :plate(plate, _) => plate.caps.map(cap => cap.color)
  }
}

// Lets the spores fall, which is the slow part, and returns the print and the diagram.
pub fn Subject.pictures(self, draft: Draft, pixels: Pixels, paper: Color) -> (List<u8>, Text) {
  match self {
    :lone(underside, color, hours) => {
      sheet = Sheet.under(underside.cap, draft, pixels)
      picture = print.after(Night.alone(underside, draft, sheet), hours, color, paper)
      (picture, diagram.draw(underside, sheet))
    }
    :plate(plate, shows_seeds) => {
      sheet = Sheet.of_size(plate.size, pixels)
      picture = print.of_dust(sheet, plate_night.deposit(plate, draft, sheet), paper)
      (picture, diagram.draw_plate(plate, sheet, shows_seeds))
    }
  }
}
