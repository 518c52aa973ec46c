// The command line's options. The comments on Options and its fields are what --help prints.
import cli
import ./cap { CapSize, Description, Percent, Spacing, StemPosition, StemWidth }
import ./draft { Degrees, Draft }
import ./night { Hours }
import ./outline { Outline }
import ./palette { Opaque }
import ./recipe { Recipe }
import ./saving { Destinations }
import ./sheet { Pixels, SheetSize, usual_pixels }

const usual = Recipe {}
const usual_cap = usual.description
const still_air = Draft {}

// Grows the underside of an imaginary mushroom cap, and saves a diagram of it and its spore print.
pub data Options {
  // round, oval, wavy, kidney, fan, or radii clockwise from the top
  outline: Outline = usual_cap.outline,
  size: CapSize = usual_cap.size,  // the cap's width or height, whichever is longer
  roughness: Percent = usual_cap.roughness,  // how uneven the rim is
  stem: StemPosition?,  // how far the stem is from the middle (default: to suit the outline)
  stem_width: StemWidth?,  // the stem's diameter (default: 15% of the size)
  pores: Bool,  // grow pores in place of gills
  // a new gill or pore starts only in a gap that is wider than this
  spacing: Spacing = usual_cap.spacing,
  forking: Percent = usual_cap.forking,  // how many of the new gills are forks
  color: Opaque?,  // the spores' color, as in CSS (default: rust brown)
  paper: Opaque?,  // the paper's color (default: cream, or charcoal for pale spores)
  hours: Hours = usual.hours,  // how long the cap rests
  draft: Percent = still_air.strength,  // how strong the draft is
  draft_toward: Degrees = still_air.toward,  // where it blows to, clockwise from the top
  seed: Int = usual_cap.seed,  // another number grows another specimen
  pixels: Pixels = usual_pixels,  // the longer side of the pictures
  print: cli.File?,  // where to save the print (default: print.ppm)
  diagram: cli.File?,  // where to save the diagram (default: underside.svg)
  // lay out several caps, one to a line, as in: --at RIGHT,DOWN --turn DEGREES --size 90
  plate: cli.File?,
  sheet: SheetSize?,  // the plate's size in millimeters (default: 210,297)
  vary: Bool,  // choose a seed for each cap whose line has none, from the batch that --seed picks
}
  where sheet is none or plate is not none, "--sheet needs --plate",
    not vary or plate is not none, "--vary needs --plate"

pub Options is cli.Cli {
  outline as "--outline SHAPE"
  size as "--size MM"
  roughness as "--roughness PERCENT"
  stem as "--stem RIGHT,UP"
  stem_width as "--stem-width MM"
  spacing as "--spacing MM"
  forking as "--forking PERCENT"
  color as "--color COLOR"
  paper as "--paper COLOR"
  draft as "--draft PERCENT"
  draft_toward as "--draft-toward DEGREES"
  sheet as "--sheet WIDTH,HEIGHT"
}

// The lone cap, or the defaults for each of a plate's lines.
pub fn Options.recipe(self) -> Recipe {
  description = Description {
    outline: @outline,
    size: @size,
    roughness: @roughness,
    stem: @stem,
    stem_width: @stem_width,
    has_pores: @pores,
    spacing: @spacing,
    forking: @forking,
    seed: @seed,
  }

  Recipe { description, color: @color else usual.color, hours: @hours }
}

pub fn Options.breeze(self) -> Draft { Draft { strength: @draft, toward: @draft_toward } }

pub fn Options.destinations(self) -> Destinations {
  Destinations {
    print: if @print is some(file) { file.path() } else { "print.ppm" },
    diagram: if @diagram is some(file) { file.path() } else { "underside.svg" },
  }
}
