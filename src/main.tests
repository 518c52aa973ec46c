// These tests run the real main on a simulated machine.
import tasks
import server/scenarios {
  CommandResult, check_concurrent, main_host, read_file, read_file_bytes, remove_file, run_command,
  write_file,
}
import ./end_to_end/helpers {
  fingerprint, refusal, run_on_plate, saved, saved_diagram, saved_pair, saved_ppm, saved_print,
}
import ./overlay { Diagram, Overlay, Print, contrast }
import ./ruler { is_inside_polygon }
import ./specimens { bitten, bracket, four_lobes, lopsided_caps }

pub fn with_tool(scene: fn()) { scenarios.run(main, autostart: false, scene) }

test "a stem is accepted just where the radii put the cap" with scenarios {
  outside = refusal("--stem is outside the cap")
  (arguments, expected) = each(
    ("--outline {bitten} --stem -27.5,-27.5", CommandResult {}),
    ("--outline {bitten} --stem 13,39", outside),
    ("--outline {bitten} --stem -38,10 --pores", CommandResult {}),
    ("--outline {four_lobes} --stem 6.6,6.6", CommandResult {}),
    ("--outline {four_lobes} --stem 7.5,7.5", outside),
    ("--outline {bracket} --stem 0,21", CommandResult {}),
    ("--outline 4,1,1,4,1,1,4,1,1,4,1,1 --stem -13.2,-13.2 --size 160", CommandResult {}),
  )
  with_tool(() => {
    expect run_command("{arguments} --roughness 0 --stem-width 2 --pixels 100") == expected
  })
}

test "one picture isn't saved over the other" with scenarios {
  with_tool(() => {
    expect run_command("--pixels 50 --print both --diagram ./both")
      == refusal("--print and --diagram are the same file")
  })
}

test "naming one new file for both pictures saves nothing" with scenarios {
  with_tool(() => {
    expect run_command("--pixels 50 --diagram print.ppm")
      == refusal("--print and --diagram are the same file")
    expect read_file_bytes("print.ppm")?.size is none
  })
}

test "one picture isn't saved over the other on a disk that ignores case" with scenarios {
  with_tool(() => {
    main_host().edit_disk(disk => { disk.ignores_case = true })
    expect run_command("--pixels 50 --print BOTH --diagram both")
      == refusal("--print and --diagram are the same file")
  })
}

test "a description that makes no sense is refused, and nothing is saved" with scenarios {
  with_tool(() => {
    expect run_command("--stem 50,0") == refusal("--stem is outside the cap")
    expect run_command("--stem-width 100")
      == refusal("nothing has room to grow: try a smaller --stem-width or --spacing")
    for arguments in [
      "--size 0",
      "--size nan",
      "--outline square",
      "--stem 3",
      "--roughness 101",
      "--hours -1",
      "--color transparent",
      "--paper mauvish",
    ] {
      expect run_command(arguments).exit_code == 2
    }

    expect read_file("underside.svg") is none
  })
}

test "a rough fan is refused only for a stem that was given" with scenarios {
  fan = "--outline fan --roughness 100 --pixels 200"
  with_tool(() => {
    expect run_command("{fan} --seed 1226") == CommandResult {}
    expect run_on_plate("--at 180,25\n", "--vary {fan} --size 20 --seed 19") == CommandResult {}
    expect run_command("{fan} --seed 1226 --stem 0,-45") == refusal("--stem is outside the cap")
  })
}

// Other runs replace both pictures between two looks, and the new diagram gets the old print's
// inode.
test "two files aren't taken for one when a disk reuses an inode"
    with Fs, Disk, FileInfo, FileControl = system.FakeDisk.new() {
  io.save("print.ppm", "a print")
  io.save("underside.svg", "a diagram")
  reused = file_details.metadata("print.ppm", follow: true) else panic("it was just saved")
  for _ in 0..3 { FileInfo.stat.answer_next(:ok(reused)) }
  expect not is_one_file("print.ppm", "underside.svg")
}

test "a refusal comes before a missing folder" with scenarios {
  with_tool(() => {
    write_file("plate.txt", "--at 50,50")
    for arguments in [
      "--size 4",
      "--stem 50,0",
      "--stem-width 100",
      "--diagram nodir/x",
      "--plate plate.txt --size 200",
      "--plate plate.txt --stem-width 90",
      "--plate plate.txt --diagram nodir/x",
      "--plate plate.txt --diagram plate.txt",
    ] {
      expect run_command("--pixels 50 --print nodir/x {arguments}").exit_code == 2
    }
  })
}

const woodland = """
  # Woodland
  --at 70,80 --size 90 --color '#b5761a'

  --at 140,200 --outline fan --turn 30 --hours 6
  --at 50,240 --size 50 --pores --color "rgb(90, 80, 32)" --seed 4
  --at 160,50 --size 20 --spacing 0.6 --color #402030

  """

test "a plate is A4 by default, in both pictures, whatever the draft" with scenarios {
  with_tool(() => {
    expect run_on_plate(woodland, "--draft 40 --hours 8 --pixels 300") == CommandResult {}
    (picture, svg) = saved_pair()
    expect picture.columns == 212 and picture.rows == 300
    expect svg.contains(`width="212" height="300" viewBox="0.000 0.000 209.880 297.000"`)
    expect (List.filled_by(8, line => line)).filter(line => svg.contains("<g id=\"line-{line}\" "))
      == [2, 4, 5, 6]
  })
}

test "a plate keeps its pictures, byte for byte" with scenarios {
  with_tool(() => {
    write_file("plate.txt", woodland)
    expect fingerprint("--plate plate.txt") == "cc63e1c41c5c3ade"
    expect fingerprint("--plate plate.txt --seed 7 --draft 40") == "4a983dbc6ba4639b"
  })
}

const small_sheet = "--sheet 100,100 --roughness 0 --pixels 100"

test "a plate is refused just where its caps overlap or leave the sheet" with scenarios {
  overlap = refusal("line 2: the cap overlaps line 1")
  in_notch = "--at 76,35 --size 8 --spacing 0.5\n"
  (contents, defaults, expected) = each(
    ("--at 30,30\n--at 59,59\n", "--size 40", CommandResult {}),
    ("--at 30,30\n--at 58,58\n", "--size 40", overlap),
    ("--at 50,50 --outline {bitten} --turn 90\n{in_notch}", "", CommandResult {}),
    ("--at 50,50 --outline {bitten} --turn -90\n{in_notch}", "", overlap),
    (
      "--at 96,50 --size 40 --stem 18,0 --stem-width 10\n",
      "",
      refusal("line 1: the cap's rim or stem goes past the edge of the sheet"),
    ),
    (
      "# Two caps\n\n--at 25,25\n--at 70,70 --draft 20\n",
      "--size 30",
      refusal("line 4: --draft isn't an option for one cap"),
    ),
    (
      "--at 5\n--at 6,6 --help",
      "",
      refusal(
        "line 1: --at must be two numbers, as in 70,80\nsporeprint: line 2: --help isn't an option for one cap"
      ),
    ),
    ("", "", refusal("the plate has no caps")),
  )
  with_tool(() => {
    expect run_on_plate(contents, "{small_sheet} {defaults}") == expected
    for name in ["print.ppm", "underside.svg"] {
      expect (read_file_bytes(name) is none) == (expected.exit_code == 2)
    }
  })
}

test "a plate is the same with carriage returns as with line feeds" with scenarios {
  lines = "--at 50,50 --color red\n--at 150,50\n--at 100,200\n"
  with_tool(() => {
    expect run_on_plate(lines.replace("\n", "\r"), "--pixels 300") == CommandResult {}
    with_returns = saved_pair()
    for line in 1..=3 { expect with_returns.1.count("<g id=\"line-{line}\" ") == 1 }
    expect run_on_plate(lines, "--pixels 300") == CommandResult {}
    expect saved_pair() == with_returns
  })
}

test "a bad line is named among mixed line endings, and two joined lines are bad" with scenarios {
  (contents, message) = each(
    (
      "--at 50,50\r\n# Next\r--at 150,50\n\r--at 100,200 --size 2\r\n",
      "line 5: --size: must be from 5 to 400",
    ),
    ("--at 150,220\n--at 40,40 --size 30 --pores --at 100,100\n", "line 2: --at was given twice"),
  )
  with_tool(() => {
    expect run_on_plate(contents, "--pixels 100") == refusal(message)
  })
}

test "no picture is saved over the plate's file, or over the other" with scenarios {
  over_plate = refusal("a picture would be saved over the plate's file")
  (name, arguments, expected) = each(
    ("plate.txt", "--diagram plate.txt", over_plate),
    ("plate.txt", "--print ./plate.txt", over_plate),
    ("print.ppm", "", over_plate),
    ("underside.svg", "", over_plate),
    ("plate.txt", "--diagram print.ppm", refusal("--print and --diagram are the same file")),
  )
  with_tool(() => {
    write_file(name, "--at 50,50\n")
    expect run_command("--plate {name} {small_sheet} {arguments}") == expected
    expect saved(name) == "--at 50,50\n"
    for other in ["print.ppm", "underside.svg"] {
      expect other == name or read_file_bytes(other) is none
    }
  })
}

test "a plate that can't be read is reported" with scenarios {
  with_tool(() => {
    expect run_command("--plate missing.txt") == CommandResult {
      exit_code: 1,
      stderr: "sporeprint: \"missing.txt\": no such file or folder\n",
    }
  })
}

test "a sheet needs a plate, and a place needs a line" with scenarios {
  with_tool(() => {
    expect run_command("--sheet 210,297") == refusal("--sheet needs --plate (see --help)")
    for arguments in [
      "--sheet 19.9,100", "--sheet 100,1000.1", "--sheet 100", "--at 9,9", "--turn 9",
    ] {
      expect run_on_plate("--at 9,9 --size 5", arguments).exit_code == 2
    }

    expect read_file("underside.svg") is none
    expect run_on_plate("--at 9,9 --size 5", "--sheet 20,1000 --pixels 50") == CommandResult {}
  })
}

test "the command line's options are each line's defaults, and no more" with scenarios {
  options = "--outline kidney --size 30 --roughness 70 --stem 3,4 --stem-width 2 --spacing 2 "
    + "--color teal --hours 3 --seed 9 {each("--pores", "--forking 90")}"
  others = "--outline oval --size 9 --roughness 1 --stem 0,0 --stem-width 1 --spacing 1 "
    + "--color white --hours 1 --seed 2 --forking 1"
  with_tool(() => {
    air = "--sheet 60,50 --pixels 60 --draft 50"
    expect run_on_plate("--at 30,25", "{air} {options}") == CommandResult {}
    expected = saved_pair()
    expect run_on_plate("--at 30,25 {options}", "{air} {others}") == CommandResult {}
    expect saved_pair() == expected
  })
}

test "a plate's paper is dark only if all its spores are pale" with scenarios {
  (second, arguments, red) = each(
    ("--color ivory", "", 0x16),
    ("--color black --hours 0", "", 0xf6),
    ("", "--paper #204060", 0x20),
  )
  with_tool(() => {
    settings = "{small_sheet} --size 20 --color white {arguments}"
    expect run_on_plate("--at 30,30\n--at 70,70 {second}", settings) == CommandResult {}
    expect saved_print().channels[0] == red
  })
}

test "a plate's spores lie where its diagram has each cap's gills or pores" with scenarios {
  set_time_limit(120s)
  contents = "--at 35,40 --turn 75 {lopsided_caps[0]}\n--at 95,45 --turn -140 --outline fan --pores"
  with_tool(() => {
    settings = "--size 45 --spacing 3 --sheet 130,90 --pixels 800 --color black --paper white"
    expect run_on_plate(contents, settings) == CommandResult {}
    var share_inside = 0.0
    for line in 1..=2 {
      drawn = Diagram.read_line(saved("underside.svg"), line) else panic("the cap isn't drawn")
      both = Overlay { print: saved_print(), diagram: drawn }
      tones = both.tones(3)
      expect tones.size > 30 and tones.all(tone => tone.shed > 0.0) and contrast(tones) > 3.0
      share_inside += both.share_of_ink(place => is_inside_polygon(drawn.rim, place))
    }

    expect share_inside > 0.95
  })
}

// The paper that the saved print of black on white has hidden, in square millimeters.
fn hidden_paper(prefix: Str) -> F64 {
  both = Overlay { print: saved_print(), diagram: saved_diagram(prefix) }
  hidden = both.print.channels.sum(channel => F64(255 - channel)) / (255.0 * 3.0)
  hidden * both.pixel_size().x * both.pixel_size().y
}

test "a cap hides as much paper on a plate as alone, beside a larger one" with scenarios {
  set_time_limit(120s)
  small = "--size 20 --roughness 0 --hours {each(2, 10)} --color black {each("", "--pores")}"
  with_tool(() => {
    // Both have four pixels to a millimeter.
    expect run_command("{small} --paper white --pixels 104") == CommandResult {}
    alone = hidden_paper("")
    contents = "--at 20,30 --turn 40 {small}\n--at 90,45 --hours 0"
    expect run_on_plate(contents, "--sheet 140,90 --paper white --pixels 560") == CommandResult {}
    expect hidden_paper("line-1-").is_near(alone, alone * 0.02)
  })
}

// The paper that a cap hides on a plate, over what it hides alone at the same pixels to a
// millimeter. Its lone picture is 1.3 times its size, and has these pixels.
fn plate_over_alone(size: Int, growth: Str, pixels: Int) -> F64 {
  cap = "--size {size} --spacing 0.3 {growth} --color black --paper white"
  expect run_command("{cap} --pixels {pixels}") == CommandResult {}
  alone = hidden_paper("")

  // The cap is turned, and out of step with the pixels.
  side = F64(size) * 1.3 * 1.5
  contents = "--at {side / 2.0 + 0.13},{side / 2.0 - 0.31} --turn 40"
  expect run_on_plate(contents, "{cap} --sheet {side},{side} --pixels {pixels * 3 / 2}")
    == CommandResult {}
  hidden_paper("line-1-") / alone
}

test "fine pores and gills have their lone tone on a plate, on coarse and fine pixels"
    with scenarios {
  set_time_limit(120s)

  // These have 2, 5.4 and 20 pixels to a millimeter.
  (size, pixels) = each((50, 130), (30, 210), (15, 390))
  with_tool(() => {
    expect plate_over_alone(size, each("", "--pores"), pixels).is_near(1, 0.01)
  })
}

// Alone, a cap's spores are rounded up to a whole number each minute.
test "the smallest lone print is a little darker than the same cap on a plate" with scenarios {
  set_time_limit(120s)
  with_tool(() => {
    expect 0.95 < plate_over_alone(50, each("", "--pores"), 50) < 1.0
  })
}

test "README.md's preview has the tone of the default plate" with scenarios {
  set_time_limit(120s)
  cap = "--size 50 --pores --spacing 0.3 --color black --paper white"
  with_tool(() => {
    expect run_on_plate("--at 100,100", cap) == CommandResult {}
    on_plate = hidden_paper("line-1-")
    expect run_command("{cap} --pixels 350") == CommandResult {}
    expect hidden_paper("").is_near(on_plate, on_plate * 0.002)
  })
}

const six_places: List<Text> = [
  "--at 35,35", "--at 95,40", "--at 155,33", "--at 45,95", "--at 105,100", "--at 160,92",
]

const one_species = "--sheet 210,135 --size 40 --outline wavy --roughness 70 --draft 50"

test "--vary grows six different caps from six places" with scenarios {
  (vary, kinds) = each(("--vary", 6), ("", 1))
  with_tool(() => {
    expect run_on_plate(six_places.join("\n"), "{vary} {one_species} --pixels 400")
      == CommandResult {}
    caps = List.filled_by(6, index => saved_diagram("line-{index + 1}-"))
    expect Set.of(caps.map(cap => "{cap.rim.map(corner => corner.x)}")).size == kinds
    expect Set.of(caps.map(cap => "{cap.gills[0].map(place => place.x)}")).size == kinds
  })
}

test "the batch changes a varied print, and the order of the lines doesn't" with scenarios {
  with_tool(() => {
    settings = "--vary {one_species} --spacing 3 --pixels 100"
    expect run_on_plate(six_places.join("\n"), settings) == CommandResult {}
    first = saved_print()
    expect run_on_plate(six_places.reversed().join("\n"), settings) == CommandResult {}
    expect saved_print() == first
    expect run_on_plate(six_places.join("\n"), "{settings} --seed 2") == CommandResult {}
    expect saved_print() != first
  })
}

const tight_sheet = "--sheet 60.2,53.7 --size 60 --roughness 100 --pixels 100"

test "a varied plate is refused just where the specimens that grew don't fit" with scenarios {
  (contents, arguments, expected) = each(
    ("--at 30.37,26.76 --seed 8\n", "{tight_sheet} --seed 7", CommandResult {}),
    (
      "--at 30.37,26.76 --seed 7\n",
      "{tight_sheet} --seed 8",
      refusal("line 1: the cap's rim or stem goes past the edge of the sheet"),
    ),
    (
      "--at 30.37,26.76\n",
      "{tight_sheet} --seed 8",
      refusal("line 1: the cap's rim or stem goes past the edge of the sheet"),
    ),
    (
      "--at 1e308,-1e308\n",
      "{small_sheet}",
      refusal("line 1: the cap's rim or stem goes past the edge of the sheet"),
    ),
    (
      "--at 25,25\n--at 70,70\n",
      "--sheet 100,100 --size 30 --pixels 100 --seed 9223372036854775807",
      CommandResult {},
    ),
    (
      "--at 30,30\n--at 58,58\n",
      "{small_sheet} --size 40",
      refusal("line 2: the cap overlaps line 1"),
    ),
  )
  with_tool(() => {
    expect run_on_plate(contents, "--vary {arguments}") == expected
  })
}

test "--vary needs a plate, takes no value and isn't for a line" with scenarios {
  with_tool(() => {
    expect run_command("--vary --pixels 100") == refusal("--vary needs --plate (see --help)")
    expect run_on_plate("--at 50,50", each("--vary=3", "--vary 3")).exit_code == 2
    expect run_on_plate("--at 25,25\n--at 70,70 --vary\n", "--sheet 100,100 --size 30 --pixels 100")
      == refusal("line 2: --vary isn't an option for one cap")
    expect read_file("underside.svg") is none
  })
}

// The seed in the title that begins a line's group, in the saved diagram.
fn reported_seed(line: Int) -> Int? {
  svg = saved("underside.svg")
  group = try (try svg.cut_text("<g id=\"line-{line}\" ").1).cut('>').1
  (try group.trim_start().strip_prefix("<title>seed ")).cut_text("</title>").0.to_int()
}

test "the diagram gives each cap's seed, chosen or its own, only with --vary" with scenarios {
  with_tool(() => {
    expect run_on_plate(six_places.join("\n"), "--vary {one_species} --pixels 400")
      == CommandResult {}
    expect Set.of([1, 2, 3, 4, 5, 6].filter_map(line => reported_seed(line))).size == 6
    expect reported_seed(1) == 16_568_281

    own = "--at 30.37,26.76 --seed 8\n"
    expect run_on_plate(own, "--vary {tight_sheet} --seed 7") == CommandResult {}
    expect reported_seed(1) == 8
    expect run_on_plate(own, "{tight_sheet} --seed 7") == CommandResult {}
    expect reported_seed(1) is none
  })
}

test "writing any of the reported seeds on their lines changes neither picture" with scenarios {
  set_time_limit(120s)
  batch = each(1, -3, Int.max_value(), Int.min_value())
  lines: List<Text> = ["--at 15,15", "--at 45,20 --pores", "--at 30,45 --turn 70 --outline fan"]
  settings = "--sheet 60,60 --size 20 --spacing 2 --draft 50 --pixels 60"
  with_tool(() => {
    expect run_on_plate(lines.join("\n"), "--vary --seed {batch} {settings}") == CommandResult {}
    expected = saved_pair()
    written = List.filled_by(3, index => {
      "{lines[index]} --seed {reported_seed(index + 1) else panic("the cap has no title")}"
    })

    for choice in 1..8 {
      mixed = List.filled_by(3, index => {
        if ((choice >> index) & 1) == 1 { written[index] } else { lines[index] }
      })

      expect run_on_plate(mixed.join("\n"), "--vary --seed {batch} {settings}") == CommandResult {}
      expect saved_pair() == expected
    }

    // Without --vary, the same specimens grow, and only their titles are gone.
    expect run_on_plate(written.join("\n"), settings) == CommandResult {}
    expect saved_print() == expected.0
    expect saved("underside.svg").lines()
      == expected.1.lines().filter(line => not line.starts_with("<title>seed "))
  })
}
