// Checks where the two pictures are to go, and saves them as a pair.
import file_changes
import file_details
import io

pub data Destinations { print: Path, diagram: Path }

pub table Clash | message: LogLine {
  same_file     | "--print and --diagram are the same file"
  over_plate    | "a picture would be saved over the plate's file"
}

// Fails if a picture would be saved over the plate's file, or over the other picture.
pub fn Destinations.check_clashes(self, plate: Path? = none) {
  if plate is some(path) and (is_one_file(@print, path) or is_one_file(@diagram, path)) {
    fail Clash.over_plate
  }

  if is_one_file(@print, @diagram) { fail Clash.same_file }
}

// Whether two paths lead to one file, or would once it was made.
fn is_one_file(first: Path, second: Path) -> Bool {
  if io.stat(first) is not none or io.stat(second) is not none {
    // It asks twice, since a file that another run has just saved may have the other's old inode.
    return io.is_same_file(first, second) and io.is_same_file(second, first)
  }

  // The targets are only compared, so a link can't choose a file to write here.
  first_target = file_details.resolve_link(first)
  second_target = file_details.resolve_link(second)
  io.is_within(first_target, second_target) and io.is_within(second_target, first_target)
}

pub fn Destinations.check_folders(self) {
  check_folder(@print)
  check_folder(@diagram)
}

// Fails if a picture's name is a folder, or if its folder is missing. It changes nothing.
fn check_folder(path: Path) {
  if io.stat(path) is some(found) {
    if found.kind is :folder { fail io.error(path, :is_folder) }
    return
  }

  // A link into a missing folder can't be resolved.
  target = file_details.resolve_link(path)
  file_details.with_parent(target, (_, _) => {}) catch io.Error(failure) {
    // Whether anything else stops it is for the save to say.
    if failure.reason is :missing | :not_folder { fail io.error(path, failure.reason) }
  }
}

pub fn Destinations.save(self, picture: [u8], drawing: Str) {
  // package.stet can't name the pictures' folders, so this is what limits where files are saved.
  claim before file_changes.save_by_writer(path, _, _) { identical(path, @print) }
  claim before io.save_or_print(path, _) {
    path is some(named) and (identical(named, @print) or identical(named, @diagram))
  }

  claim never uses files except [
    files.read,
    file_changes.save_by_writer,
    file_changes.Writer.add,
    file_changes.Writer.sync,
    io.save_or_print,
    file_details.with_parent,
    io.Folder.lock,
  ]

  _turn = take_turn(@print, @diagram)
  save_after(@print, picture, () => {
    io.save_or_print(@diagram, add => add(drawing))

    // On a disk that ignores case, two spellings only show as one file once it exists.
    @check_clashes()
  })
}

// Writes a file out in full, calls `other_save`, and only then puts the file in place. So if either
// can't be written, neither is replaced.
fn save_after(path: Path, contents: [u8], other_save: fn() fails io.Error | Clash) {
  var is_file = false
  file_changes.save_by_writer(path, writer => {
    is_file = true
    writer.add(contents)
    writer.sync()
    other_save()
  }) catch io.Error(failure) {
    if is_file or failure.reason is not :invalid | :not_file { fail failure }

    // What goes to a pipe or a device can't be held back, so it's sent first.
    io.save_or_print(path, add => add(contents))
    other_save()
  }
}

// Keeps out other runs that save to these two files, until the result is dropped. A folder holds
// the lock, since the files may be missing and get replaced.
fn take_turn(first: Path, second: Path) -> io.Lock? {
  // A pipe or a device leaves no pair to mix up, and its reader could keep other runs waiting.
  if is_stream(first) or is_stream(second) { return none }

  file_details.with_parent(file_details.resolve_link(first), (one, _) => {
    file_details.with_parent(file_details.resolve_link(second), (other, _) => {
      // Every run picks the same folder, whichever picture it saves there.
      if identity(one) <= identity(other) { one.lock() } else { other.lock() }
    })
  }) catch io.Error { reason: :denied | :unsupported, .. } {
    none  // A folder that can't be locked may still take the pictures.
  }
}

fn is_stream(path: Path) -> Bool { io.stat(path) is some(found) and found.kind is not :file }

fn identity(folder: io.Folder) -> (Int, Int) {
  details = file_details.metadata_of(folder)
  (details.device, details.inode)
}
