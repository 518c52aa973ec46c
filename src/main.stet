// The command line: reads the description of a cap, and saves its pictures.
import cli
import io
import ./cap { Cap, CapSize, Description, Percent, Spacing, StemPosition, StemWidth }
import ./diagram
import ./outline { Outline }
import ./sheet { Pixels, Sheet }
import ./underside { Habit, Underside }

// Grows the underside of an imaginary mushroom cap. Lengths are in millimeters.
data Options {
  // round, oval, wavy, kidney, fan, or radii clockwise from the top
  outline: Outline = :named(:round),
  size: CapSize = 80,       // the cap's width or height, whichever is longer
  roughness: Percent = 30,  // how uneven the rim is
  stem: StemPosition?,      // how far the stem is from the middle (default: to suit the outline)
  stem_width: StemWidth?,   // the stem's diameter (default: 15% of the size)
  spacing: Spacing = 1.2,   // a new gill starts only in a gap that is wider than this
  forking: Percent = 15,    // how many of the new gills are forks
  seed: Int = 1,            // another number grows another specimen
  pixels: Pixels = 1600,    // the longer side of the pictures
  diagram: cli.File?,       // where to save the diagram (default: underside.svg)
}

Options is cli.Cli {
  outline as "--outline SHAPE"
  size as "--size MM"
  roughness as "--roughness PERCENT"
  stem as "--stem RIGHT,UP"
  stem_width as "--stem-width MM"
  spacing as "--spacing MM"
  forking as "--forking PERCENT"
}

fn Options.description(self) -> Description {
  Description {
    outline: @outline,
    size: @size,
    roughness: @roughness,
    stem: @stem,
    stem_width: @stem_width,
    seed: @seed,
  }
}

fn Options.habit(self) -> Habit { Habit { spacing: @spacing, forking: @forking, seed: @seed } }

fn run(options: Options) {
  grown = Underside.grow(Cap.new(options.description()), options.habit())
  paper = Sheet.under(grown.cap, options.pixels)
  diagram_path: Path = if options.diagram is some(file) { file.path() } else { "underside.svg" }
  io.save_or_print(diagram_path, add => add(diagram.draw(grown, paper)))
}

const no_room: LogLine = "nothing has room to grow: try a smaller --stem-width or --spacing"

fn main() -> u8 {
  options = cli.read<Options>("sporeprint") catch e { return cli.report(e) }
  run(options) catch e {
    return match e {
      cap.StemOutsideCap(_) => io.report(2, "sporeprint: --stem is outside the cap")
      underside.NothingGrew(_) => io.report(2, "sporeprint: {no_room}")
      io.Error(reason) => io.report(1, "sporeprint: {reason}")
    }
  }

  0
}
