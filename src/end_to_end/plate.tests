// The two pictures of a plate of several caps.
import server/scenarios { CommandResult, write_file }
import /src/main { with_tool }
import /src/overlay { Diagram, Overlay, contrast }
import /src/plane { Bounds }
import /src/ruler { is_inside_polygon }
import /src/specimens { lopsided_caps }
import ./helpers {
  fingerprint, run_on_plate, saved, saved_diagram, saved_pair, saved_print, small_sheet,
}

const woodland = """
  # Woodland
  --at 70,80 --size 90 --color '#b5761a'

  --at 140,200 --outline fan --turn 30 --hours 6
  --at 50,240 --size 50 --pores --color "rgb(90, 80, 32)" --seed 4
  --at 160,50 --size 20 --spacing 0.6 --color #402030

  """

test "a plate is A4 by default, in both pictures, whatever the draft" with scenarios {
  with_tool(() => {
    expect run_on_plate(woodland, "--draft 40 --hours 8 --pixels 300") == CommandResult {}
    (picture, svg) = saved_pair()
    expect picture.columns == 212 and picture.rows == 300
    expect svg.contains(`width="212" height="300" viewBox="0.000 0.000 209.880 297.000"`)
    expect (List.filled_by(8, line => line)).filter(line => svg.contains("<g id=\"line-{line}\" "))
      == [2, 4, 5, 6]
  })
}

test "a plate keeps its pictures, byte for byte" with scenarios {
  with_tool(() => {
    write_file("plate.txt", woodland)
    expect fingerprint("--plate plate.txt") == "cc63e1c41c5c3ade"
    expect fingerprint("--plate plate.txt --seed 7 --draft 40") == "4a983dbc6ba4639b"
  })
}

test "the narrowest bare plate is printed whole" with scenarios {
  settings = "--sheet 20,1000 --pixels 50 --hours 0 --paper #414243 --print /dev/stdout"
  with_tool(() => {
    expect run_on_plate("--at 10,10 --size 8\n", settings)
      == CommandResult { stdout: "P6\n1 50\n255\n" + "ABC".repeat(50) }
  })
}

test "a line may follow a marked comment, repeat an option and escape a character" with scenarios {
  line = `--at=25,25 --size 400 --size 30 --color rgb\(90,80,32\)`
  with_tool(() => {
    expect run_on_plate("\u{feff}  # An indented comment\n{line}", "--sheet 50,50 --pixels 100")
      == CommandResult {}
    expect saved("underside.svg").count("transform=") == 1
    expect Bounds.around(saved_diagram("line-2-").rim).longer_side().is_near(30, 0.002)
  })
}

test "a plate is the same with carriage returns as with line feeds" with scenarios {
  lines = "--at 50,50 --color red\n--at 150,50\n--at 100,200\n"
  with_tool(() => {
    expect run_on_plate(lines.replace("\n", "\r"), "--pixels 300") == CommandResult {}
    with_returns = saved_pair()
    for line in 1..=3 { expect with_returns.1.count("<g id=\"line-{line}\" ") == 1 }
    expect run_on_plate(lines, "--pixels 300") == CommandResult {}
    expect saved_pair() == with_returns
  })
}

test "the command line's options are each line's defaults, and no more" with scenarios {
  options = "--outline kidney --size 30 --roughness 70 --stem 3,4 --stem-width 2 --spacing 2 "
    + "--color teal --hours 3 --seed 9 {each("--pores", "--forking 90")}"
  others = "--outline oval --size 9 --roughness 1 --stem 0,0 --stem-width 1 --spacing 1 "
    + "--color white --hours 1 --seed 2 --forking 1"
  with_tool(() => {
    air = "--sheet 60,50 --pixels 60 --draft 50"
    expect run_on_plate("--at 30,25", "{air} {options}") == CommandResult {}
    expected = saved_pair()
    expect run_on_plate("--at 30,25 {options}", "{air} {others}") == CommandResult {}
    expect saved_pair() == expected
  })
}

test "a plate's paper is dark only if all its spores are pale" with scenarios {
  (second, arguments, red) = each(
    ("--color ivory", "", 0x16),
    ("--color black --hours 0", "", 0xf6),
    ("", "--paper #204060", 0x20),
  )
  with_tool(() => {
    settings = "{small_sheet} --size 20 --color white {arguments}"
    expect run_on_plate("--at 30,30\n--at 70,70 {second}", settings) == CommandResult {}
    expect saved_print().channels[0] == red
  })
}

test "a plate's spores lie where its diagram has each cap's gills or pores" with scenarios {
  set_time_limit(120s)
  contents = "--at 35,40 --turn 75 {lopsided_caps[0]}\n--at 95,45 --turn -140 --outline fan --pores"
  with_tool(() => {
    settings = "--size 45 --spacing 3 --sheet 130,90 --pixels 800 --color black --paper white"
    expect run_on_plate(contents, settings) == CommandResult {}
    var share_inside = 0.0
    for line in 1..=2 {
      drawn = Diagram.read_line(saved("underside.svg"), line) else panic("the cap isn't drawn")
      both = Overlay { print: saved_print(), diagram: drawn }
      tones = both.tones(3)
      expect tones.size > 30 and tones.all(tone => tone.shed > 0.0) and contrast(tones) > 3.0
      share_inside += both.share_of_ink(place => is_inside_polygon(drawn.rim, place))
    }

    expect share_inside > 0.95
  })
}
