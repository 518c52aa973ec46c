// These tests run the real main on a simulated machine.
import tasks
import server/scenarios {
  CommandResult, check_concurrent, main_host, read_file, read_file_bytes, remove_file, run_command,
  write_file,
}
import ./end_to_end/helpers {
  fingerprint, refusal, run_on_plate, saved, saved_diagram, saved_pair, saved_ppm, saved_print,
  small_sheet,
}
import ./overlay { Diagram, Overlay, Print, contrast }
import ./ruler { is_inside_polygon }
import ./specimens { bitten, bracket, four_lobes, lopsided_caps }

pub fn with_tool(scene: fn()) { scenarios.run(main, autostart: false, scene) }

test "a stem is accepted just where the radii put the cap" with scenarios {
  outside = refusal("--stem is outside the cap")
  (arguments, expected) = each(
    ("--outline {bitten} --stem -27.5,-27.5", CommandResult {}),
    ("--outline {bitten} --stem 13,39", outside),
    ("--outline {bitten} --stem -38,10 --pores", CommandResult {}),
    ("--outline {four_lobes} --stem 6.6,6.6", CommandResult {}),
    ("--outline {four_lobes} --stem 7.5,7.5", outside),
    ("--outline {bracket} --stem 0,21", CommandResult {}),
    ("--outline 4,1,1,4,1,1,4,1,1,4,1,1 --stem -13.2,-13.2 --size 160", CommandResult {}),
  )
  with_tool(() => {
    expect run_command("{arguments} --roughness 0 --stem-width 2 --pixels 100") == expected
  })
}

test "one picture isn't saved over the other" with scenarios {
  with_tool(() => {
    expect run_command("--pixels 50 --print both --diagram ./both")
      == refusal("--print and --diagram are the same file")
  })
}

test "naming one new file for both pictures saves nothing" with scenarios {
  with_tool(() => {
    expect run_command("--pixels 50 --diagram print.ppm")
      == refusal("--print and --diagram are the same file")
    expect read_file_bytes("print.ppm")?.size is none
  })
}

test "one picture isn't saved over the other on a disk that ignores case" with scenarios {
  with_tool(() => {
    main_host().edit_disk(disk => { disk.ignores_case = true })
    expect run_command("--pixels 50 --print BOTH --diagram both")
      == refusal("--print and --diagram are the same file")
  })
}

test "a description that makes no sense is refused, and nothing is saved" with scenarios {
  with_tool(() => {
    expect run_command("--stem 50,0") == refusal("--stem is outside the cap")
    expect run_command("--stem-width 100")
      == refusal("nothing has room to grow: try a smaller --stem-width or --spacing")
    for arguments in [
      "--size 0",
      "--size nan",
      "--outline square",
      "--stem 3",
      "--roughness 101",
      "--hours -1",
      "--color transparent",
      "--paper mauvish",
    ] {
      expect run_command(arguments).exit_code == 2
    }

    expect read_file("underside.svg") is none
  })
}

test "a rough fan is refused only for a stem that was given" with scenarios {
  fan = "--outline fan --roughness 100 --pixels 200"
  with_tool(() => {
    expect run_command("{fan} --seed 1226") == CommandResult {}
    expect run_on_plate("--at 180,25\n", "--vary {fan} --size 20 --seed 19") == CommandResult {}
    expect run_command("{fan} --seed 1226 --stem 0,-45") == refusal("--stem is outside the cap")
  })
}

// Other runs replace both pictures between two looks, and the new diagram gets the old print's
// inode.
test "two files aren't taken for one when a disk reuses an inode"
    with Fs, Disk, FileInfo, FileControl = system.FakeDisk.new() {
  io.save("print.ppm", "a print")
  io.save("underside.svg", "a diagram")
  reused = file_details.metadata("print.ppm", follow: true) else panic("it was just saved")
  for _ in 0..3 { FileInfo.stat.answer_next(:ok(reused)) }
  expect not is_one_file("print.ppm", "underside.svg")
}

test "a refusal comes before a missing folder" with scenarios {
  with_tool(() => {
    write_file("plate.txt", "--at 50,50")
    for arguments in [
      "--size 4",
      "--stem 50,0",
      "--stem-width 100",
      "--diagram nodir/x",
      "--plate plate.txt --size 200",
      "--plate plate.txt --stem-width 90",
      "--plate plate.txt --diagram nodir/x",
      "--plate plate.txt --diagram plate.txt",
    ] {
      expect run_command("--pixels 50 --print nodir/x {arguments}").exit_code == 2
    }
  })
}

const woodland = """
  # Woodland
  --at 70,80 --size 90 --color '#b5761a'

  --at 140,200 --outline fan --turn 30 --hours 6
  --at 50,240 --size 50 --pores --color "rgb(90, 80, 32)" --seed 4
  --at 160,50 --size 20 --spacing 0.6 --color #402030

  """

test "a plate is A4 by default, in both pictures, whatever the draft" with scenarios {
  with_tool(() => {
    expect run_on_plate(woodland, "--draft 40 --hours 8 --pixels 300") == CommandResult {}
    (picture, svg) = saved_pair()
    expect picture.columns == 212 and picture.rows == 300
    expect svg.contains(`width="212" height="300" viewBox="0.000 0.000 209.880 297.000"`)
    expect (List.filled_by(8, line => line)).filter(line => svg.contains("<g id=\"line-{line}\" "))
      == [2, 4, 5, 6]
  })
}

test "a plate keeps its pictures, byte for byte" with scenarios {
  with_tool(() => {
    write_file("plate.txt", woodland)
    expect fingerprint("--plate plate.txt") == "cc63e1c41c5c3ade"
    expect fingerprint("--plate plate.txt --seed 7 --draft 40") == "4a983dbc6ba4639b"
  })
}

test "a plate is refused just where its caps overlap or leave the sheet" with scenarios {
  overlap = refusal("line 2: the cap overlaps line 1")
  in_notch = "--at 76,35 --size 8 --spacing 0.5\n"
  (contents, defaults, expected) = each(
    ("--at 30,30\n--at 59,59\n", "--size 40", CommandResult {}),
    ("--at 30,30\n--at 58,58\n", "--size 40", overlap),
    ("--at 50,50 --outline {bitten} --turn 90\n{in_notch}", "", CommandResult {}),
    ("--at 50,50 --outline {bitten} --turn -90\n{in_notch}", "", overlap),
    (
      "--at 96,50 --size 40 --stem 18,0 --stem-width 10\n",
      "",
      refusal("line 1: the cap's rim or stem goes past the edge of the sheet"),
    ),
    (
      "# Two caps\n\n--at 25,25\n--at 70,70 --draft 20\n",
      "--size 30",
      refusal("line 4: --draft isn't an option for one cap"),
    ),
    (
      "--at 5\n--at 6,6 --help",
      "",
      refusal(
        "line 1: --at must be two numbers, as in 70,80\nsporeprint: line 2: --help isn't an option for one cap"
      ),
    ),
    ("", "", refusal("the plate has no caps")),
  )
  with_tool(() => {
    expect run_on_plate(contents, "{small_sheet} {defaults}") == expected
    for name in ["print.ppm", "underside.svg"] {
      expect (read_file_bytes(name) is none) == (expected.exit_code == 2)
    }
  })
}

test "a plate is the same with carriage returns as with line feeds" with scenarios {
  lines = "--at 50,50 --color red\n--at 150,50\n--at 100,200\n"
  with_tool(() => {
    expect run_on_plate(lines.replace("\n", "\r"), "--pixels 300") == CommandResult {}
    with_returns = saved_pair()
    for line in 1..=3 { expect with_returns.1.count("<g id=\"line-{line}\" ") == 1 }
    expect run_on_plate(lines, "--pixels 300") == CommandResult {}
    expect saved_pair() == with_returns
  })
}

test "a bad line is named among mixed line endings, and two joined lines are bad" with scenarios {
  (contents, message) = each(
    (
      "--at 50,50\r\n# Next\r--at 150,50\n\r--at 100,200 --size 2\r\n",
      "line 5: --size: must be from 5 to 400",
    ),
    ("--at 150,220\n--at 40,40 --size 30 --pores --at 100,100\n", "line 2: --at was given twice"),
  )
  with_tool(() => {
    expect run_on_plate(contents, "--pixels 100") == refusal(message)
  })
}

test "no picture is saved over the plate's file, or over the other" with scenarios {
  over_plate = refusal("a picture would be saved over the plate's file")
  (name, arguments, expected) = each(
    ("plate.txt", "--diagram plate.txt", over_plate),
    ("plate.txt", "--print ./plate.txt", over_plate),
    ("print.ppm", "", over_plate),
    ("underside.svg", "", over_plate),
    ("plate.txt", "--diagram print.ppm", refusal("--print and --diagram are the same file")),
  )
  with_tool(() => {
    write_file(name, "--at 50,50\n")
    expect run_command("--plate {name} {small_sheet} {arguments}") == expected
    expect saved(name) == "--at 50,50\n"
    for other in ["print.ppm", "underside.svg"] {
      expect other == name or read_file_bytes(other) is none
    }
  })
}

test "a plate that can't be read is reported" with scenarios {
  with_tool(() => {
    expect run_command("--plate missing.txt") == CommandResult {
      exit_code: 1,
      stderr: "sporeprint: \"missing.txt\": no such file or folder\n",
    }
  })
}

test "a sheet needs a plate, and a place needs a line" with scenarios {
  with_tool(() => {
    expect run_command("--sheet 210,297") == refusal("--sheet needs --plate (see --help)")
    for arguments in [
      "--sheet 19.9,100", "--sheet 100,1000.1", "--sheet 100", "--at 9,9", "--turn 9",
    ] {
      expect run_on_plate("--at 9,9 --size 5", arguments).exit_code == 2
    }

    expect read_file("underside.svg") is none
    expect run_on_plate("--at 9,9 --size 5", "--sheet 20,1000 --pixels 50") == CommandResult {}
  })
}

test "the command line's options are each line's defaults, and no more" with scenarios {
  options = "--outline kidney --size 30 --roughness 70 --stem 3,4 --stem-width 2 --spacing 2 "
    + "--color teal --hours 3 --seed 9 {each("--pores", "--forking 90")}"
  others = "--outline oval --size 9 --roughness 1 --stem 0,0 --stem-width 1 --spacing 1 "
    + "--color white --hours 1 --seed 2 --forking 1"
  with_tool(() => {
    air = "--sheet 60,50 --pixels 60 --draft 50"
    expect run_on_plate("--at 30,25", "{air} {options}") == CommandResult {}
    expected = saved_pair()
    expect run_on_plate("--at 30,25 {options}", "{air} {others}") == CommandResult {}
    expect saved_pair() == expected
  })
}

test "a plate's paper is dark only if all its spores are pale" with scenarios {
  (second, arguments, red) = each(
    ("--color ivory", "", 0x16),
    ("--color black --hours 0", "", 0xf6),
    ("", "--paper #204060", 0x20),
  )
  with_tool(() => {
    settings = "{small_sheet} --size 20 --color white {arguments}"
    expect run_on_plate("--at 30,30\n--at 70,70 {second}", settings) == CommandResult {}
    expect saved_print().channels[0] == red
  })
}

test "a plate's spores lie where its diagram has each cap's gills or pores" with scenarios {
  set_time_limit(120s)
  contents = "--at 35,40 --turn 75 {lopsided_caps[0]}\n--at 95,45 --turn -140 --outline fan --pores"
  with_tool(() => {
    settings = "--size 45 --spacing 3 --sheet 130,90 --pixels 800 --color black --paper white"
    expect run_on_plate(contents, settings) == CommandResult {}
    var share_inside = 0.0
    for line in 1..=2 {
      drawn = Diagram.read_line(saved("underside.svg"), line) else panic("the cap isn't drawn")
      both = Overlay { print: saved_print(), diagram: drawn }
      tones = both.tones(3)
      expect tones.size > 30 and tones.all(tone => tone.shed > 0.0) and contrast(tones) > 3.0
      share_inside += both.share_of_ink(place => is_inside_polygon(drawn.rim, place))
    }

    expect share_inside > 0.95
  })
}
