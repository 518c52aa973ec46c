// Reads the description of a cap or a plate of them, and saves its pictures.
import cli
import colors { Color }
import file_details
import io
import system
import ./cap { Cap }
import ./diagram
import ./night { Night }
import ./options { Options }
import ./palette
import ./plane { point }
import ./plate { Plate }
import ./plate_night
import ./print
import ./saving { Clash, Destinations }
import ./sheet { Sheet, a4 }
import ./underside { Underside }

fn run(options: Options) {
  claim before Destinations.save(files, _, _) { identical(files, options.destinations()) }

  // No spores fall until both pictures have somewhere to go.
  claim before print.after(_, _, _, _) { Destinations.check_folders returned _ }

  // Stopping it during the slow work can't leave a new picture beside an old one.
  claim before Destinations.save(_, _, _) { print.after returned _ and diagram.draw returned _ }

  recipe = options.recipe()
  grown = Underside.grow(Cap.new(recipe.description))
  paper = Sheet.under(grown.cap, options.breeze(), options.pixels)
  options.destinations().check_clashes()
  options.destinations().check_folders()

  fall = Night.new(grown, options.breeze(), paper)
  paper_color: Color = options.paper else palette.paper_for([recipe.color])
  picture = print.after(fall, recipe.hours, recipe.color, paper_color)
  options.destinations().save(picture, diagram.draw(grown, paper))
}

fn run_plate(options: Options, plate_path: Path) {
  claim before Destinations.save(files, _, _) { identical(files, options.destinations()) }

  // No spores fall until both pictures have somewhere to go.
  claim before plate_night.deposit(_, _, _) { Destinations.check_folders returned _ }

  // A plate that's refused, or stopped during the slow work, saves nothing.
  claim before Destinations.save(_, _, _) {
    Plate.lay_out returned _ and print.of_dust returned _ and diagram.draw_plate returned _
  }

  contents = io.read(plate_path)
  options.destinations().check_clashes(plate_path)

  size = options.sheet else a4
  batch: Int? = if options.vary { options.seed } else { none }
  laid_out = Plate.lay_out(contents, options.recipe(), point(size.width, size.height), batch)
  options.destinations().check_folders()

  paper = Sheet.of_size(laid_out.size, options.pixels)
  paper_color: Color = options.paper else palette.paper_for(laid_out.caps.map(each => each.color))
  picture =
    print.of_dust(paper, plate_night.deposit(laid_out, options.breeze(), paper), paper_color)
  options.destinations()
    .save(picture, diagram.draw_plate(laid_out, paper, shows_seeds: options.vary))
}

fn main() -> u8 {
  claim never uses files except [files.read, file_details.with_parent, Destinations.save]

  options = cli.read<Options>("sporeprint") catch e { return cli.report(e) }
  {
    if options.plate is some(file) { run_plate(options, file.path()) } else { run(options) }
  } catch e {
    return match e {
      cap.StemOutsideCap(reason) => io.report(2, "sporeprint: {reason}")
      underside.NothingGrew(reason) => io.report(2, "sporeprint: {reason}")
      Clash(clash) => io.report(2, "sporeprint: {clash.message}")
      plate.Refused(refused) => {
        for message in refused.messages { Log.line("sporeprint: {system.unquoted_line(message)}") }
        2
      }
      io.Error(reason) => io.report(1, "sporeprint: {reason}")
    }
  }

  0
}
