// Reads the description of a cap or a plate of them, and saves its pictures.
import cli
import colors { Color }
import file_details
import io
import system
import ./cap { Cap }
import ./diagram
import ./options { Options }
import ./palette
import ./plane { point }
import ./plate { Plate }
import ./plate_night
import ./print
import ./recipe { Recipe }
import ./saving { Clash, Destinations }
import ./sheet { a4 }
import ./subject { Subject }
import ./underside { Underside }

fn grow_alone(options: Options) -> Subject {
  Recipe { description, color, hours } = options.recipe()
  underside = Underside.grow(Cap.new(description))

  // A lone cap's own faults are reported before a clash of names, and a plate's after one.
  options.destinations().check_clashes()
  :lone(underside, color, hours)
}

fn read_plate(options: Options, path: Path) -> Subject {
  contents = io.read(path)
  options.destinations().check_clashes(path)

  size = options.sheet else a4
  batch: Int? = if options.vary { options.seed } else { none }
  plate = Plate.lay_out(contents, options.recipe(), point(size.width, size.height), batch)
  :plate(plate, shows_seeds: options.vary)
}

fn run(options: Options) {
  // No spores fall until both pictures have somewhere to go.
  claim before print.after(_, _, _, _) { Destinations.check_folders returned _ }
  claim before plate_night.deposit(_, _, _) { Destinations.check_folders returned _ }

  // A run that's refused, or stopped during the slow work, saves nothing.
  claim before Destinations.save(_, _, _) {
    if options.plate is none {
      print.after returned _ and diagram.draw returned _
    } else {
      Plate.lay_out returned _ and print.of_dust returned _ and diagram.draw_plate returned _
    }
  }

  // It saves only where the options say.
  claim before Destinations.save(where_to, _, _) { identical(where_to, options.destinations()) }

  subject = if options.plate is some(file) {
    read_plate(options, file.path())
  } else {
    grow_alone(options)
  }

  options.destinations().check_folders()

  paper: Color = options.paper else palette.paper_for(subject.spore_colors())
  (picture, drawing) = subject.pictures(options.breeze(), options.pixels, paper)
  options.destinations().save(picture, drawing)
}

fn main() -> u8 {
  claim never uses files except [files.read, file_details.with_parent, Destinations.save]

  options = cli.read<Options>("sporeprint") catch e { return cli.report(e) }
  run(options) catch e {
    return match e {
      cap.StemOutsideCap(reason) => io.report(2, "sporeprint: {reason}")
      underside.NothingGrew(reason) => io.report(2, "sporeprint: {reason}")
      Clash(clash) => io.report(2, "sporeprint: {clash.message}")
      plate.Refused(refused) => {
        for message in refused.messages { Log.line("sporeprint: {system.unquoted_line(message)}") }
        2
      }
      io.Error(reason) => io.report(1, "sporeprint: {reason}")
    }
  }

  0
}
