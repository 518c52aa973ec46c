// The two pictures of a cap that has the sheet to itself.
import colors
import server/scenarios { CommandResult, run_command }
import /src/diagram
import /src/draft { Draft }
import /src/main { with_tool }
import /src/night { Hours, Night }
import /src/overlay { Overlay, contrast }
import /src/plane { bearing, point }
import /src/print
import /src/ruler { is_inside_polygon }
import /src/sheet { Sheet }
import /src/specimens { Specimen, bitten, bracket, lopsided_caps }
import /src/underside { NothingGrew, Underside }
import ./helpers { fingerprint, saved, saved_diagram, saved_ppm, saved_print }

test "the diagram shows the cap and its stem on the sheet" with scenarios {
  with_tool(() => {
    expect run_command(
      "--size 100 --roughness 0 --stem 10,20 --stem-width 8 --pixels 100"
    ).exit_code == 0
    svg = saved("underside.svg")
    expect svg.contains(`width="100" height="100" viewBox="-75.000 -45.000 130.000 130.000"`)
    expect svg.contains(`<path id="cap" d="M-10.000,-30.000 `)
    expect svg.contains(`<circle id="stem" r="4.000"`)
  })
}

test "the saved rim is an arc of a circle between equal radii" with scenarios {
  (radii, from_degrees, arc_degrees) = each((bracket, 270.0, 180.0), (bitten, 0.0, 300.0))
  with_tool(() => {
    expect run_command("--outline {radii} --roughness 0 --pixels 100") == CommandResult {}
    drawn = saved_diagram()
    arc = drawn.rim.filter(
      corner => (bearing(corner) * 360.0 - from_degrees).floor_mod(360.0) <= arc_degrees
    )
    expect F64(arc.size) > arc_degrees
    for corner in arc { expect corner.length().is_near(40, 0.01) }
  })
}

test "a draft gets more paper downwind, in both pictures" with scenarios {
  with_tool(() => {
    arguments = "--size 20 --roughness 0 --pixels 70 --draft 100 --draft-toward 90"
    expect run_command(arguments) == CommandResult {}
    expect saved("underside.svg")
      .contains(`width="70" height="52" viewBox="-13.000 -13.000 35.000 26.000"`)
    expect saved_ppm().starts_with("P6\n70 52\n")
  })
}

test "every option reaches the pictures that are saved" (
  specimen: Specimen,
  breeze: Draft,
  hours: Hours,
) with scenarios {
  grown = Underside.grow(specimen.cap()) catch NothingGrew(_) { return }
  sheet = Sheet.under(grown.cap, breeze, 50)
  night = Night.alone(grown, breeze, sheet)
  expected = print.after(night, hours, colors.rgb(255, 0, 0), colors.rgb(0, 0, 255))
  air = "--draft {breeze.strength} --draft-toward {breeze.toward}"
  with_tool(() => {
    settings = "--hours {hours} --pixels 50 --color red --paper blue"
    expect run_command("{specimen.arguments()} {air} {settings}") == CommandResult {}
    expect saved("underside.svg") == diagram.draw(grown, sheet)
    expect saved_ppm() == expected
  })
}

test "spores lie where the diagram has gills or pores, on a lopsided cap" with scenarios {
  set_time_limit(120s)
  arguments = "{each(lopsided_caps)} {each("", "--pores")}"
  with_tool(() => {
    settings = "--size 50 --spacing 3 --pixels 500 --color black --paper white"
    expect run_command("{settings} {arguments}") == CommandResult {}
    drawn = saved_diagram()
    var both = Overlay { print: saved_print(), diagram: drawn }
    pixel = both.pixel_size()
    expect pixel.x.is_near(pixel.y, 1e-4)

    // There's no ink under the stem, and only a haze away from what grew.
    expect both.share_of_ink(place => place.length() < drawn.stem_radius - pixel.x) == 0.0
    expect both.share_of_ink(place => is_inside_polygon(drawn.rim, place)) > 0.95
    expect both.share_near_growth(1.5) > 0.85

    // Everything that's drawn has shed, and left a pale line under its walls.
    tones = both.tones(3)
    expect tones.size > 30 and tones.all(tone => tone.shed > 0.0)
    expect tones.count(tone => tone.shed > tone.wall) * 100 > tones.size * 95
    expect contrast(tones) > 3.0

    // The pictures fit worse if one is slid over the other by two pixels.
    for slide in [point(2, 0), point(-2, 0), point(0, 2), point(0, -2)] {
      both.diagram.corner = drawn.corner + slide * pixel.x
      expect contrast(both.tones(3)) < contrast(tones)
    }
  })
}

// Runs the tool on a small round cap, and returns the red of each pixel, row by row.
fn reds(arguments: Str) -> List<u8> {
  expect run_command("--size 20 --roughness 0 --pixels 60 {arguments}") == CommandResult {}
  picture = saved_print()
  expect picture.columns == 60 and picture.rows == 60
  List.filled_by(60 * 60, pixel => picture.channels[pixel * 3])
}

test "the diagram has gills or pores, and either leaves a print" with scenarios {
  with_tool(() => {
    expect reds("--forking 50").any(red => red < 0x80)
    for kind in ["full", "short", "fork"] {
      group = saved("underside.svg").split_text("<g id=\"{kind}-gills\"").get(1) else ""
      expect group.cut_text("</g>").0.contains("<path")
    }

    expect reds("--pores").any(red => red < 0xa0)
    svg = saved("underside.svg")
    expect svg.contains(`<g id="pores"`) and svg.count("<path") > 100 and not svg.contains("gills")
  })
}

test "pale spores get dark paper, unless another is chosen" with scenarios {
  with_tool(() => {
    pale = reds("--color white")
    expect pale[0] == 0x16 and pale.any(red => red > 0xe0)
    expect reds("--color white --paper #204060")[0] == 0x20
  })
}

test "the seed alone chooses the specimen" with scenarios {
  with_tool(() => {
    expect reds("--seed 7") == reds("--seed 7")
    expect reds("--seed 7") != reds("--seed -7")
  })
}

test "a named outline keeps its pictures, byte for byte" with scenarios {
  (name, smooth_gills, rough_pores) = each(
    ("round", "64a0741eb18de42d", "9b062e84e6c06255"),
    ("oval", "4fdd637faa7224ae", "17e2da277033712b"),
    ("wavy", "5ede154170e990e9", "3652748374e72052"),
    ("kidney", "37c7e828af9ee6f1", "24f32a7183356e6c"),
    ("fan", "34df9dd25366ddf5", "93050fc70acfd2d4"),
  )
  with_tool(() => {
    expect fingerprint("--outline {name} --roughness 0") == smooth_gills
    expect fingerprint("--outline {name} --pores --seed 7 --draft 40") == rough_pores
  })
}

test "a fan whose usual stem is only just inside keeps its pictures" with scenarios {
  with_tool(() => {
    expect fingerprint("--outline fan --roughness 100 --seed 583") == "e3bab3097c063e0d"
  })
}

test "a longer night darkens the same print, under the same underside" with scenarios {
  with_tool(() => {
    var before = reds("--hours 0")
    underside_before = saved("underside.svg")
    expect before.all(red => red == 0xf6)
    for hours in ["0.5", "0.55", "3", "12"] {
      after = reds("--hours {hours}")
      expect after != before and saved("underside.svg") == underside_before
      for pixel, red in after { expect red <= before[pixel] }
      before = after
    }

    expect before[30 * 60 + 30] == 0xf6  // under the stem
  })
}

data Ink { red: u8, green: u8, blue: u8 }

fn Ink.channels(self) -> [Int; 3] { [@red, @green, @blue] }
fn Ink.css(self) -> Text { "#" + @channels().map(channel => channel.hex(2)).join("") }

// Saves a print after each of these nights, which get longer, and returns how many differed from
// the one before. Every channel of every pixel has to move from the paper toward the spores.
fn count_deepenings(arguments: Str, spores: Ink, paper: Ink, nights: [F64]) -> Int {
  command = "{arguments} --color {spores.css()} --paper {paper.css()}"
  expect run_command("{command} --hours 0") == CommandResult {}
  first_diagram = saved("underside.svg")
  var before = saved_print(), deepenings = 0
  for index, channel in before.channels { expect channel == paper.channels()[index % 3] }

  for hours in nights {
    expect run_command("{command} --hours {hours}") == CommandResult {}
    after = saved_print()
    expect saved("underside.svg") == first_diagram
    expect after.columns == before.columns and after.rows == before.rows
    for index, now in after.channels {
      (was, goal) = (Int(before.channels[index]), spores.channels()[index % 3])
      expect min(was, goal) <= now <= max(was, goal)
    }

    if after != before { deepenings += 1 }
    before = after
  }

  deepenings
}

test "a longer night deepens the print in any draft, up to three days" with scenarios {
  set_time_limit(120s)
  growth = each("--forking 60", "--pores")
  air = each("--draft 0", "--draft 20 --draft-toward 200", "--draft 100")
  with_tool(() => {
    arguments = "--outline kidney --size 30 --stem 8,2 --pixels 80 {growth} {air}"
    spores = Ink { red: 255, green: 10, blue: 200 }
    paper = Ink { red: 0, green: 240, blue: 90 }
    nights = [0.02, 0.5, 0.52, 11.99, 12.02, 24, 48, 71.9, 72]
    expect count_deepenings(arguments, spores, paper, nights) == nights.size
  })
}

test "a longer night keeps the saved print of any cap, in any colors" (
  specimen: Specimen,
  breeze: Draft,
  spores: Ink,
  paper: Ink,
  nights: [Hours; 2],
) with scenarios {
  _ = Underside.grow(specimen.cap()) catch NothingGrew(_) { return }
  air = "--draft {breeze.strength} --draft-toward {breeze.toward}"
  with_tool(() => {
    in_order = [min(nights[0], nights[1]), max(nights[0], nights[1])]
    _ = count_deepenings("{specimen.arguments()} {air} --pixels 50", spores, paper, in_order)
  })
}
