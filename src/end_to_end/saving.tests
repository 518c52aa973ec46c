// Pictures that can't be saved, which exit with 1 and leave the earlier pair alone.
import file_details
import server/scenarios { CommandResult, main_host, run_command, write_file }
import /src/main { with_tool }
import ./helpers { make_two_folders, saved_pair, tiny_cap }

// Letting these spores fall would take far longer than a test may.
const long_night = "--pixels 6000 --hours 72 --draft 100"

test "any name that's a folder, or has none, is reported before any spores fall" with scenarios {
  option = each("--print", "--diagram")
  plate = each("", "--plate plate.txt --sheet 100,100")
  with_tool(() => {
    make_two_folders()
    write_file("plate.txt", "--at 50,50")
    main_host().run_function(() => {
      file_details.make_symlink("nodir/x", "dangling") catch _ { panic("the disk has room") }
    })

    expect run_command(tiny_cap) == CommandResult {}
    earlier = main_host().edit_disk(disk => copy disk.files)
    cases: List<(Text, List<Text>)> = [
      ("no such file or folder", ["one/nodir/x", "nodir/../x", "nodir/", "nodir/."]),
      ("access is denied", ["dangling"]),
      ("it isn't a folder", ["plate.txt/x", "plate.txt/x/y", "plate.txt/x/", "plate.txt/x/."]),
      ("it's a folder", ["one", "one/", "one/..", "alias", "."]),
    ]
    for (reason, paths) in cases {
      for path in paths {
        expect run_command("{long_night} {plate} {option} {path}")
          == CommandResult { exit_code: 1, stderr: "sporeprint: \"{path}\": {reason}\n" }
      }
    }

    expect main_host().edit_disk(disk => copy disk.files) == earlier
  })
}

test "a picture that can't be saved is reported" with scenarios {
  with_tool(() => {
    expect run_command("--pixels 50 --diagram missing/a.svg") == CommandResult {
      exit_code: 1,
      stderr: "sporeprint: \"missing/a.svg\": no such file or folder\n",
    }
  })
}

test "a missing folder is reported before any spores fall" with scenarios {
  (arguments, path) =
    each(("--print", "nodir/x.ppm"), ("--plate plate.txt --sheet 100,100 --diagram", "nodir/x.svg"))
  with_tool(() => {
    write_file("plate.txt", "--at 50,50\n")
    expect run_command("{long_night} {arguments} {path}")
      == CommandResult { exit_code: 1, stderr: "sporeprint: \"{path}\": no such file or folder\n" }
  })
}

test "a bad name for one picture leaves the other alone" with scenarios {
  bad_option = "{each("--print", "--diagram")} {each("missing/a", "new/", ".", "print.ppm/a")}"
  with_tool(() => {
    expect run_command("{small_cap} --pixels 50") == CommandResult {}
    earlier = saved_pair()
    expect run_command("{small_cap} --pixels 50 --seed 2 {bad_option}").exit_code == 1
    expect saved_pair() == earlier
  })
}

const small_cap = "--size 20 --spacing 3 --hours 1"

test "a print that can't be saved leaves the earlier diagram too" with scenarios {
  with_tool(() => {
    expect run_command("{small_cap} --pixels 50") == CommandResult {}
    earlier = saved_pair()
    expect run_command("{small_cap} --pixels 50 --seed 2 --print missing/a.ppm").exit_code == 1
    expect saved_pair() == earlier
  })
}

test "neither picture is replaced if one of them can't be" with scenarios {
  locked = each("print.ppm", "underside.svg")
  with_tool(() => {
    expect run_command("{small_cap} --pixels 50") == CommandResult {}
    earlier = saved_pair()
    main_host().edit_disk(disk => { disk.denied = [locked] })
    expect run_command("{small_cap} --pixels 50 --seed 2").exit_code == 1
    main_host().edit_disk(disk => { disk.denied = [] })
    expect saved_pair() == earlier
  })
}

test "both pictures are replaced or neither is, wherever the disk fills up" with scenarios {
  set_time_limit(120s)
  command = "{small_cap} --pixels {each(140, 200)}"  // One print fits in a save's buffer.
  with_tool(() => {
    expect run_command("{command} --seed 2") == CommandResult {}
    later = saved_pair()
    expect run_command(command) == CommandResult {}
    earlier = saved_pair()

    needed = later.0.channels.size + later.1.size
    for twentieths in 0..=20 {
      main_host().edit_disk(disk => { disk.free_bytes = needed * twentieths / 20 })
      exit_code = run_command("{command} --seed 2").exit_code
      expect (exit_code, saved_pair()) == if exit_code == 0 { (0, later) } else { (1, earlier) }
      if exit_code == 0 { break }
    }
  })
}
