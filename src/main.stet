// The command line: reads the description of a cap or a plate of them, and saves its pictures.
import cli
import colors { Color }
import file_details
import io
import system
import ./cap { Cap, CapSize, Description, Percent, Spacing, StemPosition, StemWidth }
import ./diagram
import ./draft { Degrees, Draft }
import ./night { Hours, Night }
import ./outline { Outline }
import ./plane { point }
import ./plate { Plate }
import ./plate_file { Recipe }
import ./plate_night
import ./print { Opaque }
import ./saving { Clash, Destinations }
import ./sheet { Pixels, Sheet, SheetSize }
import ./underside { Underside }

// Grows the underside of an imaginary mushroom cap, and saves a diagram of it and its spore print.
data Options {
  // round, oval, wavy, kidney, fan, or radii clockwise from the top
  outline: Outline = :named(:round),
  size: CapSize = 80,          // the cap's width or height, whichever is longer
  roughness: Percent = 30,     // how uneven the rim is
  stem: StemPosition?,         // how far the stem is from the middle (default: to suit the outline)
  stem_width: StemWidth?,      // the stem's diameter (default: 15% of the size)
  pores: Bool,                 // grow pores in place of gills
  spacing: Spacing = 1.2,      // a new gill or pore starts only in a gap that is wider than this
  forking: Percent = 15,       // how many of the new gills are forks
  color: Opaque?,              // the spores' color, as in CSS (default: rust brown)
  paper: Opaque?,              // the paper's color (default: cream, or charcoal for pale spores)
  hours: Hours = 10,           // how long the cap rests
  draft: Percent = 0,          // how strong the draft is
  draft_toward: Degrees = 60,  // where it blows to, clockwise from the top
  seed: Int = 1,               // another number grows another specimen
  pixels: Pixels = 1600,       // the longer side of the pictures
  print: cli.File?,            // where to save the print (default: print.ppm)
  diagram: cli.File?,          // where to save the diagram (default: underside.svg)
  // lay out several caps, one to a line, as in: --at RIGHT,DOWN --turn DEGREES --size 90
  plate: cli.File?,
  sheet: SheetSize?,  // the plate's size in millimeters (default: 210,297)
  vary: Bool,  // choose a seed for each cap whose line has none, from the batch that --seed picks
}
  where sheet is none or plate is not none, "--sheet needs --plate",
    not vary or plate is not none, "--vary needs --plate"

Options is cli.Cli {
  outline as "--outline SHAPE"
  size as "--size MM"
  roughness as "--roughness PERCENT"
  stem as "--stem RIGHT,UP"
  stem_width as "--stem-width MM"
  spacing as "--spacing MM"
  forking as "--forking PERCENT"
  color as "--color COLOR"
  paper as "--paper COLOR"
  draft as "--draft PERCENT"
  draft_toward as "--draft-toward DEGREES"
  sheet as "--sheet WIDTH,HEIGHT"
}

fn Options.description(self) -> Description {
  Description {
    outline: @outline,
    size: @size,
    roughness: @roughness,
    stem: @stem,
    stem_width: @stem_width,
    has_pores: @pores,
    spacing: @spacing,
    forking: @forking,
    seed: @seed,
  }
}

fn Options.spore_color(self) -> Color { @color else print.rust_brown }
fn Options.breeze(self) -> Draft { Draft { strength: @draft, toward: @draft_toward } }

fn Options.destinations(self) -> Destinations {
  Destinations {
    print: if @print is some(file) { file.path() } else { "print.ppm" },
    diagram: if @diagram is some(file) { file.path() } else { "underside.svg" },
  }
}

fn run(options: Options) {
  claim before Destinations.save(files, _, _) { identical(files, options.destinations()) }

  // No spores fall until both pictures have somewhere to go.
  claim before print.after(_, _, _, _) { Destinations.check_folders returned _ }

  // Stopping it during the slow work can't leave a new picture beside an old one.
  claim before Destinations.save(_, _, _) { print.after returned _ and diagram.draw returned _ }

  grown = Underside.grow(Cap.new(options.description()))
  paper = Sheet.under(grown.cap, options.breeze(), options.pixels)
  options.destinations().check_clashes()
  options.destinations().check_folders()

  fall = Night.new(grown, options.breeze(), paper)
  paper_color: Color = options.paper else print.paper_for([options.spore_color()])
  picture = print.after(fall, options.hours, options.spore_color(), paper_color)
  options.destinations().save(picture, diagram.draw(grown, paper))
}

fn run_plate(options: Options, plate_path: Path) {
  claim before Destinations.save(files, _, _) { identical(files, options.destinations()) }

  // No spores fall until both pictures have somewhere to go.
  claim before plate_night.deposit(_, _, _) { Destinations.check_folders returned _ }

  // A plate that's refused, or stopped during the slow work, saves nothing.
  claim before Destinations.save(_, _, _) {
    Plate.lay_out returned _ and print.of_dust returned _ and diagram.draw_plate returned _
  }

  contents = io.read(plate_path)
  options.destinations().check_clashes(plate_path)

  defaults = Recipe {
    description: options.description(),
    color: options.spore_color(),
    hours: options.hours,
  }

  size = options.sheet else SheetSize { width: 210, height: 297 }
  batch: Int? = if options.vary { options.seed } else { none }
  laid_out = Plate.lay_out(contents, defaults, point(size.width, size.height), batch)
  options.destinations().check_folders()

  paper = Sheet.of_size(laid_out.size, options.pixels)
  paper_color: Color = options.paper else print.paper_for(laid_out.caps.map(each => each.color))
  picture =
    print.of_dust(paper, plate_night.deposit(laid_out, options.breeze(), paper), paper_color)
  options.destinations()
    .save(picture, diagram.draw_plate(laid_out, paper, shows_seeds: options.vary))
}

fn main() -> u8 {
  claim never uses files except [files.read, file_details.with_parent, Destinations.save]

  options = cli.read<Options>("sporeprint") catch e { return cli.report(e) }
  {
    if options.plate is some(file) { run_plate(options, file.path()) } else { run(options) }
  } catch e {
    return match e {
      cap.StemOutsideCap(reason) => io.report(2, "sporeprint: {reason}")
      underside.NothingGrew(reason) => io.report(2, "sporeprint: {reason}")
      Clash(clash) => io.report(2, "sporeprint: {clash.message}")
      plate.Refused(refused) => {
        for message in refused.messages { Log.line("sporeprint: {system.unquoted_line(message)}") }
        2
      }
      io.Error(reason) => io.report(1, "sporeprint: {reason}")
    }
  }

  0
}
