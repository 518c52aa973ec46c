// The command line: reads the description of a cap or a plate of them, and saves its pictures.
import cli
import colors { Color }
import file_changes
import file_details
import io
import system
import ./cap { Cap, CapSize, Description, Percent, Spacing, StemPosition, StemWidth }
import ./diagram
import ./draft { Degrees, Draft }
import ./night { Hours, Night }
import ./outline { Outline }
import ./plane { point }
import ./plate { Plate }
import ./plate_file { Recipe }
import ./plate_night
import ./print { Opaque }
import ./sheet { Pixels, Sheet, SheetSize }
import ./underside { Habit, Underside }

// Grows the underside of an imaginary mushroom cap, and saves a diagram of it and its spore print.
data Options {
  // round, oval, wavy, kidney, fan, or radii clockwise from the top
  outline: Outline = :named(:round),
  size: CapSize = 80,          // the cap's width or height, whichever is longer
  roughness: Percent = 30,     // how uneven the rim is
  stem: StemPosition?,         // how far the stem is from the middle (default: to suit the outline)
  stem_width: StemWidth?,      // the stem's diameter (default: 15% of the size)
  pores: Bool,                 // grow pores in place of gills
  spacing: Spacing = 1.2,      // a new gill or pore starts only in a gap that is wider than this
  forking: Percent = 15,       // how many of the new gills are forks
  color: Opaque?,              // the spores' color, as in CSS (default: rust brown)
  paper: Opaque?,              // the paper's color (default: cream, or charcoal for pale spores)
  hours: Hours = 10,           // how long the cap rests
  draft: Percent = 0,          // how strong the draft is
  draft_toward: Degrees = 60,  // where it blows to, clockwise from the top
  seed: Int = 1,               // another number grows another specimen
  pixels: Pixels = 1600,       // the longer side of the pictures
  print: cli.File?,            // where to save the print (default: print.ppm)
  diagram: cli.File?,          // where to save the diagram (default: underside.svg)
  // lay out several caps, one to a line, as in: --at RIGHT,DOWN --turn DEGREES --size 90
  plate: cli.File?,
  sheet: SheetSize?,  // the plate's size in millimeters (default: 210,297)
  vary: Bool,  // choose a seed for each cap whose line has none, from the batch that --seed picks
}
  where sheet is none or plate is not none, "--sheet needs --plate",
    not vary or plate is not none, "--vary needs --plate"

Options is cli.Cli {
  outline as "--outline SHAPE"
  size as "--size MM"
  roughness as "--roughness PERCENT"
  stem as "--stem RIGHT,UP"
  stem_width as "--stem-width MM"
  spacing as "--spacing MM"
  forking as "--forking PERCENT"
  color as "--color COLOR"
  paper as "--paper COLOR"
  draft as "--draft PERCENT"
  draft_toward as "--draft-toward DEGREES"
  sheet as "--sheet WIDTH,HEIGHT"
}

fn Options.description(self) -> Description {
  Description {
    outline: @outline,
    size: @size,
    roughness: @roughness,
    stem: @stem,
    stem_width: @stem_width,
    seed: @seed,
  }
}

fn Options.habit(self) -> Habit {
  Habit { has_pores: @pores, spacing: @spacing, forking: @forking, seed: @seed }
}

fn Options.spore_color(self) -> Color { @color else print.rust_brown }
fn Options.breeze(self) -> Draft { Draft { strength: @draft, toward: @draft_toward } }

fn Options.print_path(self) -> Path {
  if @print is some(file) { file.path() } else { "print.ppm" }
}

fn Options.diagram_path(self) -> Path {
  if @diagram is some(file) { file.path() } else { "underside.svg" }
}

type SameFile {}
type OverPlate {}

// Whether two paths lead to one file, or would once it was made.
fn is_one_file(first: Path, second: Path) -> Bool {
  if io.stat(first) is not none or io.stat(second) is not none {
    // It asks twice, since a file that another run has just saved may have the other's old inode.
    return io.is_same_file(first, second) and io.is_same_file(second, first)
  }

  // The targets are only compared, so a link can't choose a file to write here.
  first_target = file_details.resolve_link(first)
  second_target = file_details.resolve_link(second)
  io.is_within(first_target, second_target) and io.is_within(second_target, first_target)
}

// Fails if a picture's name is a folder, or if its folder is missing. It changes nothing.
fn check_destination(path: Path) {
  if io.stat(path) is some(found) {
    if found.kind is :folder { fail io.error(path, :is_folder) }
    return
  }

  // A link into a missing folder can't be resolved.
  target = file_details.resolve_link(path)
  file_details.with_parent(target, (_, _) => {}) catch io.Error(failure) {
    // Whether anything else stops it is for the save to say.
    if failure.reason is :missing | :not_folder { fail io.error(path, failure.reason) }
  }
}

// Keeps out other runs that save to these two files, until the result is dropped. A folder holds
// the lock, since the files may be missing and get replaced.
fn take_turn(first: Path, second: Path) -> io.Lock? {
  // A pipe or a device leaves no pair to mix up, and its reader could keep other runs waiting.
  if is_stream(first) or is_stream(second) { return none }

  file_details.with_parent(file_details.resolve_link(first), (one, _) => {
    file_details.with_parent(file_details.resolve_link(second), (other, _) => {
      // Every run picks the same folder, whichever picture it saves there.
      if identity(one) <= identity(other) { one.lock() } else { other.lock() }
    })
  }) catch io.Error { reason: :denied | :unsupported, .. } {
    none  // A folder that can't be locked may still take the pictures.
  }
}

fn is_stream(path: Path) -> Bool { io.stat(path) is some(found) and found.kind is not :file }

fn identity(folder: io.Folder) -> (Int, Int) {
  details = file_details.metadata_of(folder)
  (details.device, details.inode)
}

// Writes a file out in full, calls `other_save`, and only then puts the file in place. So if either
// can't be written, neither is replaced.
fn save_after(path: Path, contents: [u8], other_save: fn() fails io.Error | SameFile) {
  var is_file = false
  file_changes.save_by_writer(path, writer => {
    is_file = true
    writer.add(contents)
    writer.sync()
    other_save()
  }) catch io.Error(failure) {
    if is_file or failure.reason is not :invalid | :not_file { fail failure }

    // What goes to a pipe or a device can't be held back, so it's sent first.
    io.save_or_print(path, add => add(contents))
    other_save()
  }
}

fn Options.check_destinations(self) {
  check_destination(@print_path())
  check_destination(@diagram_path())
}

fn run(options: Options) {
  // No spores fall until both pictures have somewhere to go.
  claim before print.after(_, _, _, _) { Options.check_destinations returned _ }

  // Stopping it during the slow work can't leave a new picture beside an old one.
  claim before io.save_or_print(_, _) { print.after returned _ and diagram.draw returned _ }
  claim before save_after(_, _, _) { print.after returned _ and diagram.draw returned _ }
  claim never uses files except [
    files.read,
    io.save_or_print,
    save_after,
    file_details.with_parent,
    io.Folder.lock,
  ]

  grown = Underside.grow(Cap.new(options.description()), options.habit())
  paper = Sheet.under(grown.cap, options.breeze(), options.pixels)
  if is_one_file(options.print_path(), options.diagram_path()) { fail SameFile {} }
  options.check_destinations()

  fall = Night.new(grown, options.breeze(), paper, options.seed)
  paper_color: Color = options.paper else print.paper_for([options.spore_color()])
  picture = print.after(fall, options.hours, options.spore_color(), paper_color)
  save_both(options, picture, diagram.draw(grown, paper))
}

fn run_plate(options: Options, plate_path: Path) {
  // No spores fall until both pictures have somewhere to go.
  claim before plate_night.deposit(_, _, _) { Options.check_destinations returned _ }

  // A plate that's refused, or stopped during the slow work, saves nothing.
  claim before io.save_or_print(_, _) { print.of_dust returned _ and diagram.draw_plate returned _ }
  claim before save_after(_, _, _) {
    Plate.lay_out returned _ and print.of_dust returned _ and diagram.draw_plate returned _
  }

  claim never uses files except [
    files.read,
    io.save_or_print,
    save_after,
    file_details.with_parent,
    io.Folder.lock,
  ]

  contents = io.read(plate_path)
  if is_one_file(options.print_path(), plate_path) { fail OverPlate {} }
  if is_one_file(options.diagram_path(), plate_path) { fail OverPlate {} }
  if is_one_file(options.print_path(), options.diagram_path()) { fail SameFile {} }

  defaults = Recipe {
    description: options.description(),
    habit: options.habit(),
    color: options.spore_color(),
    hours: options.hours,
  }

  size = options.sheet else SheetSize { width: 210, height: 297 }
  batch: Int? = if options.vary { options.seed } else { none }
  laid_out = Plate.lay_out(contents, defaults, point(size.width, size.height), batch)
  options.check_destinations()

  paper = Sheet.of_size(laid_out.size, options.pixels)
  paper_color: Color = options.paper else print.paper_for(laid_out.caps.map(each => each.color))
  picture =
    print.of_dust(paper, plate_night.deposit(laid_out, options.breeze(), paper), paper_color)
  save_both(options, picture, diagram.draw_plate(laid_out, paper, shows_seeds: options.vary))
}

fn save_both(options: Options, picture: [u8], drawing: Str) {
  // package.stet can't name the pictures' folders, so this is what limits where files are saved.
  claim before file_changes.save_by_writer(path, _, _) { identical(path, options.print_path()) }
  claim before io.save_or_print(path, _) {
    path is some(named)
      and (identical(named, options.print_path()) or identical(named, options.diagram_path()))
  }

  claim never uses files except [
    files.read,
    file_changes.save_by_writer,
    file_changes.Writer.add,
    file_changes.Writer.sync,
    io.save_or_print,
    file_details.with_parent,
    io.Folder.lock,
  ]

  _turn = take_turn(options.print_path(), options.diagram_path())
  save_after(options.print_path(), picture, () => {
    io.save_or_print(options.diagram_path(), add => add(drawing))

    // On a disk that ignores case, two spellings only show as one file once it exists.
    if is_one_file(options.print_path(), options.diagram_path()) { fail SameFile {} }
  })
}

fn main() -> u8 {
  claim never uses files except [files.read, file_details.with_parent, save_both]

  options = cli.read<Options>("sporeprint") catch e { return cli.report(e) }
  {
    if options.plate is some(file) { run_plate(options, file.path()) } else { run(options) }
  } catch e {
    return match e {
      cap.StemOutsideCap(reason) => io.report(2, "sporeprint: {reason}")
      underside.NothingGrew(reason) => io.report(2, "sporeprint: {reason}")
      SameFile(_) => io.report(2, "sporeprint: --print and --diagram are the same file")
      OverPlate(_) => io.report(2, "sporeprint: a picture would be saved over the plate's file")
      plate.Refused(refused) => {
        for message in refused.messages { Log.line("sporeprint: {system.unquoted_line(message)}") }
        2
      }
      io.Error(reason) => io.report(1, "sporeprint: {reason}")
    }
  }

  0
}
