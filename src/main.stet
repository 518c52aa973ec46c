// The command line: reads the description of a cap, and saves its pictures.
import cli
import colors { Color }
import file_changes
import file_details
import io
import ./cap { Cap, CapSize, Description, Percent, Spacing, StemPosition, StemWidth }
import ./diagram
import ./draft { Degrees, Draft }
import ./night { Hours, Night }
import ./outline { Outline }
import ./print { Opaque }
import ./sheet { Pixels, Sheet }
import ./underside { Habit, Underside }

// Grows the underside of an imaginary mushroom cap, and saves a diagram of it and its spore print.
data Options {
  // round, oval, wavy, kidney, fan, or radii clockwise from the top
  outline: Outline = :named(:round),
  size: CapSize = 80,          // the cap's width or height, whichever is longer
  roughness: Percent = 30,     // how uneven the rim is
  stem: StemPosition?,         // how far the stem is from the middle (default: to suit the outline)
  stem_width: StemWidth?,      // the stem's diameter (default: 15% of the size)
  pores: Bool,                 // grow pores in place of gills
  spacing: Spacing = 1.2,      // a new gill or pore starts only in a gap that is wider than this
  forking: Percent = 15,       // how many of the new gills are forks
  color: Opaque?,              // the spores' color, as in CSS (default: rust brown)
  paper: Opaque?,              // the paper's color (default: cream, or charcoal for pale spores)
  hours: Hours = 10,           // how long the cap rests
  draft: Percent = 0,          // how strong the draft is
  draft_toward: Degrees = 60,  // where it blows to, clockwise from the top
  seed: Int = 1,               // another number grows another specimen
  pixels: Pixels = 1600,       // the longer side of the pictures
  print: cli.File?,            // where to save the print (default: print.ppm)
  diagram: cli.File?,          // where to save the diagram (default: underside.svg)
}

Options is cli.Cli {
  outline as "--outline SHAPE"
  size as "--size MM"
  roughness as "--roughness PERCENT"
  stem as "--stem RIGHT,UP"
  stem_width as "--stem-width MM"
  spacing as "--spacing MM"
  forking as "--forking PERCENT"
  color as "--color COLOR"
  paper as "--paper COLOR"
  draft as "--draft PERCENT"
  draft_toward as "--draft-toward DEGREES"
}

fn Options.description(self) -> Description {
  Description {
    outline: @outline,
    size: @size,
    roughness: @roughness,
    stem: @stem,
    stem_width: @stem_width,
    seed: @seed,
  }
}

fn Options.habit(self) -> Habit {
  Habit { has_pores: @pores, spacing: @spacing, forking: @forking, seed: @seed }
}

type SameFile {}

// Whether two paths lead to one file, or would once it was made.
fn is_one_file(first: Path, second: Path) -> Bool {
  if io.stat(first) is not none or io.stat(second) is not none {
    return io.is_same_file(first, second)
  }

  // The targets are only compared, so a link can't choose a file to write here.
  first_target = file_details.resolve_link(first)
  second_target = file_details.resolve_link(second)
  io.is_within(first_target, second_target) and io.is_within(second_target, first_target)
}

// Writes a file out in full, calls `other_save`, and only then puts the file in place. So if either
// can't be written, neither is replaced.
fn save_after(path: Path, contents: [u8], other_save: fn() fails io.Error | SameFile) {
  var is_file = false
  file_changes.save_by_writer(path, writer => {
    is_file = true
    writer.add(contents)
    writer.sync()
    other_save()
  }) catch io.Error(failure) {
    if is_file or failure.reason is not :invalid | :not_file { fail failure }

    // What goes to a pipe or a device can't be held back, so it's sent first.
    io.save_or_print(path, add => add(contents))
    other_save()
  }
}

fn run(options: Options) {
  // Stopping it during the slow work can't leave a new picture beside an old one.
  claim before io.save_or_print(_, _) { print.after returned _ and diagram.draw returned _ }
  claim before save_after(_, _, _) { print.after returned _ and diagram.draw returned _ }
  claim never uses files except [files.read, io.save_or_print, save_after]

  grown = Underside.grow(Cap.new(options.description()), options.habit())
  breeze = Draft { strength: options.draft, toward: options.draft_toward }
  paper = Sheet.under(grown.cap, breeze, options.pixels)
  print_path: Path = if options.print is some(file) { file.path() } else { "print.ppm" }
  diagram_path: Path = if options.diagram is some(file) { file.path() } else { "underside.svg" }

  if is_one_file(print_path, diagram_path) { fail SameFile {} }

  fall = Night.new(grown, breeze, paper, options.seed)
  spore_color: Color = options.color else print.rust_brown
  paper_color: Color = options.paper else print.paper_for([spore_color])
  picture = print.after(fall, options.hours, spore_color, paper_color)
  drawing = diagram.draw(grown, paper)
  save_after(print_path, picture, () => {
    io.save_or_print(diagram_path, add => add(drawing))

    // On a disk that ignores case, two spellings only show as one file once it exists.
    if is_one_file(print_path, diagram_path) { fail SameFile {} }
  })
}

fn main() -> u8 {
  options = cli.read<Options>("sporeprint") catch e { return cli.report(e) }
  run(options) catch e {
    return match e {
      cap.StemOutsideCap(reason) => io.report(2, "sporeprint: {reason}")
      underside.NothingGrew(reason) => io.report(2, "sporeprint: {reason}")
      SameFile(_) => io.report(2, "sporeprint: --print and --diagram are the same file")
      io.Error(reason) => io.report(1, "sporeprint: {reason}")
    }
  }

  0
}
