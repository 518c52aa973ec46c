// What the end-to-end tests share: ways to set up a run, and to fetch what it saved.
import codec
import file_details
import io
import sha256
import server/scenarios {
  CommandResult, main_host, read_file, read_file_bytes, run_command, write_file,
}
import /src/overlay { Diagram, Print }

pub fn run_on_plate(contents: Str, arguments: Str) -> CommandResult {
  write_file("plate.txt", contents)
  run_command("--plate plate.txt {arguments}")
}

pub fn refusal(message: Str) -> CommandResult {
  CommandResult { exit_code: 2, stderr: "sporeprint: {message}\n" }
}

pub fn all_files() -> Map<Text, List<u8>> { main_host().edit_disk(disk => copy disk.files) }

pub fn saved(name: Str) -> Text { read_file(name) else panic("the file wasn't saved") }

pub fn saved_ppm() -> List<u8> {
  read_file_bytes("print.ppm") else panic("the print wasn't saved")
}

pub fn saved_print() -> Print {
  Print.read(saved_ppm()) else panic("the print isn't a whole PPM")
}

pub fn saved_diagram(prefix: Str = "") -> Diagram {
  Diagram.read(saved("underside.svg"), prefix) else panic("the diagram has no frame")
}

pub fn saved_pair() -> (Print, Text) { (saved_print(), saved("underside.svg")) }

// The start of the SHA-256 of the diagram and then the print.
pub fn fingerprint(arguments: Str) -> Text {
  expect run_command("--size 30 --hours 2 --pixels 100 {arguments}") == CommandResult {}
  codec.hex(sha256.sha256(concat([saved("underside.svg"), saved_ppm()]))[..8])
}

pub const small_sheet = "--sheet 100,100 --roughness 0 --pixels 100"
pub const tiny_cap = "--size 10 --spacing 2 --hours 1 --pixels 50"

// Pictures in two folders, which links and a linked folder also lead to.
pub fn make_two_folders() {
  main_host().run_function(() => {
    {
      for name in ["one", "two", "links"] { io.make_folders("./{name}") }
      file_details.make_symlink("../one/a", "links/a")
      file_details.make_symlink("../two/b", "links/b")
      file_details.make_symlink("one", "alias")
    } catch _ {
      panic("the disk has room")
    }
  })
}
