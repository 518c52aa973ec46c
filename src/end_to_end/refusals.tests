// Caps, plates and names that are refused, and what's only just accepted.
import server/scenarios {
  CommandResult, main_host, read_file, read_file_bytes, run_command, write_file,
}
import /src/main { with_tool }
import /src/specimens { bitten, bracket, four_lobes }
import ./helpers { all_files, refusal, run_on_plate, saved, small_sheet }

test "a description that makes no sense is refused, and nothing is saved" with scenarios {
  with_tool(() => {
    expect run_command("--stem 50,0") == refusal("--stem is outside the cap")
    expect run_command("--stem-width 100")
      == refusal("nothing has room to grow: try a smaller --stem-width or --spacing")
    for arguments in [
      "--size 0",
      "--size nan",
      "--outline square",
      "--stem 3",
      "--roughness 101",
      "--hours -1",
      "--color transparent",
      "--paper mauvish",
    ] {
      expect run_command(arguments).exit_code == 2
    }

    expect read_file("underside.svg") is none
  })
}

test "a stem is accepted just where the radii put the cap" with scenarios {
  outside = refusal("--stem is outside the cap")
  (arguments, expected) = each(
    ("--outline {bitten} --stem -27.5,-27.5", CommandResult {}),
    ("--outline {bitten} --stem 13,39", outside),
    ("--outline {bitten} --stem -38,10 --pores", CommandResult {}),
    ("--outline {four_lobes} --stem 6.6,6.6", CommandResult {}),
    ("--outline {four_lobes} --stem 7.5,7.5", outside),
    ("--outline {bracket} --stem 0,21", CommandResult {}),
    ("--outline 4,1,1,4,1,1,4,1,1,4,1,1 --stem -13.2,-13.2 --size 160", CommandResult {}),
  )
  with_tool(() => {
    expect run_command("{arguments} --roughness 0 --stem-width 2 --pixels 100") == expected
  })
}

test "a rough fan is refused only for a stem that was given" with scenarios {
  fan = "--outline fan --roughness 100 --pixels 200"
  with_tool(() => {
    expect run_command("{fan} --seed 1226") == CommandResult {}
    expect run_on_plate("--at 180,25\n", "--vary {fan} --size 20 --seed 19") == CommandResult {}
    expect run_command("{fan} --seed 1226 --stem 0,-45") == refusal("--stem is outside the cap")
  })
}

test "a sheet needs a plate, and a place needs a line" with scenarios {
  with_tool(() => {
    expect run_command("--sheet 210,297") == refusal("--sheet needs --plate (see --help)")
    for arguments in [
      "--sheet 19.9,100", "--sheet 100,1000.1", "--sheet 100", "--at 9,9", "--turn 9",
    ] {
      expect run_on_plate("--at 9,9 --size 5", arguments).exit_code == 2
    }

    expect read_file("underside.svg") is none
    expect run_on_plate("--at 9,9 --size 5", "--sheet 20,1000 --pixels 50") == CommandResult {}
  })
}

test "a plate that can't be read is reported" with scenarios {
  with_tool(() => {
    expect run_command("--plate missing.txt") == CommandResult {
      exit_code: 1,
      stderr: "sporeprint: \"missing.txt\": no such file or folder\n",
    }

    expect all_files().is_empty()
  })
}

test "a plate is refused just where its caps overlap or leave the sheet" with scenarios {
  overlap = refusal("line 2: the cap overlaps line 1")
  in_notch = "--at 76,35 --size 8 --spacing 0.5\n"
  (contents, defaults, expected) = each(
    ("--at 30,30\n--at 59,59\n", "--size 40", CommandResult {}),
    ("--at 30,30\n--at 58,58\n", "--size 40", overlap),
    ("--at 50,50 --outline {bitten} --turn 90\n{in_notch}", "", CommandResult {}),
    ("--at 50,50 --outline {bitten} --turn -90\n{in_notch}", "", overlap),
    (
      "--at 96,50 --size 40 --stem 18,0 --stem-width 10\n",
      "",
      refusal("line 1: the cap's rim or stem goes past the edge of the sheet"),
    ),
    (
      "# Two caps\n\n--at 25,25\n--at 70,70 --draft 20\n",
      "--size 30",
      refusal("line 4: --draft isn't an option for one cap"),
    ),
    (
      "--at 5\n--at 6,6 --help",
      "",
      refusal(
        "line 1: --at must be two numbers, as in 70,80\nsporeprint: line 2: --help isn't an option for one cap"
      ),
    ),
    (
      "--at 50,50\n--at 69,50\n--at 88,50\n",
      "--size 20 --sheet 210,297",
      refusal("line 2: the cap overlaps line 1\nsporeprint: line 3: the cap overlaps line 2"),
    ),
    ("", "", refusal("the plate has no caps")),
    ("# Nothing yet\n\n", "", refusal("the plate has no caps")),
  )
  with_tool(() => {
    expect run_on_plate(contents, "{small_sheet} {defaults}") == expected
    for name in ["print.ppm", "underside.svg"] {
      expect (read_file_bytes(name) is none) == (expected.exit_code == 2)
    }
  })
}

test "a bad line is named among mixed line endings, and two joined lines are bad" with scenarios {
  (contents, message) = each(
    (
      "--at 50,50\r\n# Next\r--at 150,50\n\r--at 100,200 --size 2\r\n",
      "line 5: --size: must be from 5 to 400",
    ),
    ("--at 150,220\n--at 40,40 --size 30 --pores --at 100,100\n", "line 2: --at was given twice"),
  )
  with_tool(() => {
    expect run_on_plate(contents, "--pixels 100") == refusal(message)
  })
}

test "one picture isn't saved over the other" with scenarios {
  with_tool(() => {
    expect run_command("--pixels 50 --print both --diagram ./both")
      == refusal("--print and --diagram are the same file")
    expect all_files().is_empty()
  })
}

test "naming one new file for both pictures saves nothing" with scenarios {
  with_tool(() => {
    expect run_command("--pixels 50 --diagram print.ppm")
      == refusal("--print and --diagram are the same file")
    expect read_file_bytes("print.ppm")?.size is none
  })
}

test "one picture isn't saved over the other on a disk that ignores case" with scenarios {
  with_tool(() => {
    main_host().edit_disk(disk => { disk.ignores_case = true })
    expect run_command("--pixels 50 --print BOTH --diagram both")
      == refusal("--print and --diagram are the same file")
  })
}

test "no picture is saved over the plate's file, or over the other" with scenarios {
  over_plate = refusal("a picture would be saved over the plate's file")
  (name, arguments, expected) = each(
    ("plate.txt", "--diagram plate.txt", over_plate),
    ("plate.txt", "--print ./plate.txt", over_plate),
    ("print.ppm", "", over_plate),
    ("underside.svg", "", over_plate),
    ("plate.txt", "--diagram print.ppm", refusal("--print and --diagram are the same file")),
  )
  with_tool(() => {
    write_file(name, "--at 50,50\n")
    expect run_command("--plate {name} {small_sheet} {arguments}") == expected
    expect saved(name) == "--at 50,50\n"
    for other in ["print.ppm", "underside.svg"] {
      expect other == name or read_file_bytes(other) is none
    }
  })
}

test "a refusal comes before a missing folder" with scenarios {
  with_tool(() => {
    write_file("plate.txt", "--at 50,50")
    for arguments in [
      "--size 4",
      "--stem 50,0",
      "--stem-width 100",
      "--diagram nodir/x",
      "--plate plate.txt --size 200",
      "--plate plate.txt --stem-width 90",
      "--plate plate.txt --diagram nodir/x",
      "--plate plate.txt --diagram plate.txt",
    ] {
      expect run_command("--pixels 50 --print nodir/x {arguments}").exit_code == 2
    }
  })
}

test "of two faults, the same one is always reported" with scenarios {
  no_room = "nothing has room to grow: try a smaller --stem-width or --spacing"
  same_file = "--print and --diagram are the same file"
  over_plate = "a picture would be saved over the plate's file"
  (arguments, message) = each(
    ("--stem-width 100 --pixels 100 --print nodir/x.ppm", no_room),
    ("--stem-width 100 --print both --diagram both", no_room),
    ("--plate plate.txt --stem-width 90 --print both --diagram both", same_file),
    ("--plate plate.txt --print plate.txt --diagram plate.txt", over_plate),
  )
  with_tool(() => {
    write_file("plate.txt", "--at 50,50")
    expect run_command(arguments) == refusal(message)
    expect all_files().size == 1
  })
}
