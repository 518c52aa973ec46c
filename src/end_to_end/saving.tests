// Pictures that can't be saved, which exit with 1 and leave the earlier pair alone.
import file_details
import server/scenarios { CommandResult, main_host, run_command, write_file }
import /src/main { with_tool }
import ./helpers { all_files, make_two_folders, saved_pair, tiny_cap }

fn failure(path: Str, reason: Str) -> CommandResult {
  CommandResult { exit_code: 1, stderr: "sporeprint: \"{path}\": {reason}\n" }
}

// Letting these spores fall would take far longer than a test may.
const long_night = "--pixels 6000 --hours 72 --draft 100"

test "any name that's a folder, or has none, is reported before any spores fall" with scenarios {
  option = each("--print", "--diagram")
  plate = each("", "--plate plate.txt --sheet 100,100")
  with_tool(() => {
    make_two_folders()
    write_file("plate.txt", "--at 50,50")
    write_file("one/keep.txt", "kept\n")
    main_host().run_function(() => {
      file_details.make_symlink("nodir/x", "dangling") catch _ { panic("the disk has room") }
    })

    expect run_command(tiny_cap) == CommandResult {}
    earlier = all_files()
    cases: List<(Text, List<Text>)> = [
      ("no such file or folder", ["nodir/x", "one/nodir/x", "nodir/../x", "nodir/", "nodir/."]),
      ("access is denied", ["dangling"]),
      ("it isn't a folder", ["plate.txt/x", "plate.txt/x/y", "plate.txt/x/", "plate.txt/x/."]),
      ("it isn't a folder", ["print.ppm/a"]),
      ("it's a folder", ["one", "one/", "one/..", "alias", "."]),
    ]
    for (reason, paths) in cases {
      for path in paths {
        expect run_command("{long_night} {plate} {option} {path}") == failure(path, reason)
      }
    }

    expect all_files() == earlier
  })
}

const small_cap = "--size 20 --spacing 3 --hours 1"

// The print's folder is there, so nothing goes wrong until the save itself.
test "a print that can't be saved leaves the earlier diagram too" with scenarios {
  is_writable = each(false, true)
  with_tool(() => {
    make_two_folders()
    expect run_command(tiny_cap) == CommandResult {}
    earlier = all_files()
    if is_writable {
      main_host().edit_disk(disk => { disk.failing_syncs = 1 })
    } else {
      main_host().run_function(() => {
        file_details.chmod("one", 0o500) catch _ { panic("the folder is there") }
      })
    }

    reason = if is_writable { "the system reported an error" } else { "access is denied" }
    expect run_command("{tiny_cap} --seed 2 --print one/a") == failure("one/a", reason)
    expect all_files() == earlier
  })
}

test "neither picture is replaced if one of them can't be" with scenarios {
  locked = each("print.ppm", "underside.svg")
  with_tool(() => {
    expect run_command("{small_cap} --pixels 50") == CommandResult {}
    earlier = saved_pair()
    main_host().edit_disk(disk => { disk.denied = [locked] })
    expect run_command("{small_cap} --pixels 50 --seed 2").exit_code == 1
    main_host().edit_disk(disk => { disk.denied = [] })
    expect saved_pair() == earlier
  })
}

test "both pictures are replaced or neither is, wherever the disk fills up" with scenarios {
  set_time_limit(120s)
  command = "{small_cap} --pixels {each(140, 200)}"  // One print fits in a save's buffer.
  with_tool(() => {
    expect run_command("{command} --seed 2") == CommandResult {}
    later = saved_pair()
    expect run_command(command) == CommandResult {}
    earlier = saved_pair()

    needed = later.0.channels.size + later.1.size
    for twentieths in 0..=20 {
      main_host().edit_disk(disk => { disk.free_bytes = needed * twentieths / 20 })
      exit_code = run_command("{command} --seed 2").exit_code
      expect (exit_code, saved_pair()) == if exit_code == 0 { (0, later) } else { (1, earlier) }
      if exit_code == 0 { break }
    }
  })
}
