// How dark a cap prints on a plate, compared with the same cap alone.
import server/scenarios { CommandResult, run_command }
import /src/main { with_tool }
import /src/overlay { Overlay }
import ./helpers { run_on_plate, saved_diagram, saved_print }

// The paper that the saved print of black on white has hidden, in square millimeters.
fn hidden_paper(prefix: Str) -> F64 {
  both = Overlay { print: saved_print(), diagram: saved_diagram(prefix) }
  hidden = both.print.channels.sum(channel => F64(255 - channel)) / (255.0 * 3.0)
  hidden * both.pixel_size().x * both.pixel_size().y
}

test "a cap hides as much paper on a plate as alone, beside a larger one" with scenarios {
  set_time_limit(120s)
  small = "--size 20 --roughness 0 --hours {each(2, 10)} --color black {each("", "--pores")}"
  with_tool(() => {
    // Both have four pixels to a millimeter.
    expect run_command("{small} --paper white --pixels 104") == CommandResult {}
    alone = hidden_paper("")
    contents = "--at 20,30 --turn 40 {small}\n--at 90,45 --hours 0"
    expect run_on_plate(contents, "--sheet 140,90 --paper white --pixels 560") == CommandResult {}
    expect hidden_paper("line-1-").is_near(alone, alone * 0.02)
  })
}

// The paper that a cap hides on a plate, over what it hides alone at the same pixels to a
// millimeter. Its lone picture is 1.3 times its size, and has these pixels.
fn plate_over_alone(size: Int, growth: Str, pixels: Int) -> F64 {
  cap = "--size {size} --spacing 0.3 {growth} --color black --paper white"
  expect run_command("{cap} --pixels {pixels}") == CommandResult {}
  alone = hidden_paper("")

  // The cap is turned, and out of step with the pixels.
  side = F64(size) * 1.3 * 1.5
  contents = "--at {side / 2.0 + 0.13},{side / 2.0 - 0.31} --turn 40"
  expect run_on_plate(contents, "{cap} --sheet {side},{side} --pixels {pixels * 3 / 2}")
    == CommandResult {}
  hidden_paper("line-1-") / alone
}

test "fine pores and gills have their lone tone on a plate, on coarse and fine pixels"
    with scenarios {
  set_time_limit(120s)

  // These have 2, 5.4 and 20 pixels to a millimeter.
  (size, pixels) = each((50, 130), (30, 210), (15, 390))
  with_tool(() => {
    expect plate_over_alone(size, each("", "--pores"), pixels).is_near(1, 0.01)
  })
}

// Alone, a cap's spores are rounded up to a whole number each minute.
test "the smallest lone print is a little darker than the same cap on a plate" with scenarios {
  set_time_limit(120s)
  with_tool(() => {
    expect 0.95 < plate_over_alone(50, each("", "--pores"), 50) < 1.0
  })
}

test "README.md's preview has the tone of the default plate" with scenarios {
  set_time_limit(120s)
  cap = "--size 50 --pores --spacing 0.3 --color black --paper white"
  with_tool(() => {
    expect run_on_plate("--at 100,100", cap) == CommandResult {}
    on_plate = hidden_paper("line-1-")
    expect run_command("{cap} --pixels 350") == CommandResult {}
    expect hidden_paper("").is_near(on_plate, on_plate * 0.002)
  })
}
