import ./cap { Description }
import ./draft { Degrees }
import ./plane { point }
import ./specimens { Specimen }
import ./underside { Habit, NothingGrew }

const disks = Recipe {
  description: Description { size: 20, roughness: 0 },
  habit: Habit { spacing: 3 },
  color: colors.rgb(0, 0, 0),
  hours: 1,
}

fn faults(lines: [Text]) -> List<Text> {
  _ = Plate.lay_out(lines.join("\n"), disks, point(300, 200)) catch e { return e.messages }
  []
}

test "a plate has from 1 to 100 caps" {
  lines = List.filled_by(101, index => "--at {15 + index % 13 * 22},{15 + index / 13 * 22}")
  expect faults(["# A comment", ""]) == ["the plate has no caps"]
  expect faults(lines[..each(1, 100)]) == []
  expect faults(["# A comment"] + lines) == ["line 102: a plate has at most 100 caps"]
}

test "every line at fault is named, and no other" {
  lines: List<Text> = [
    "# Woodland",
    "--at 50,50",
    "",
    "--at 100,100 --size 4",
    "--at 100,100 --stem 11,0",
    "--at 100,100 --stem-width 30",
    "--at 100,191",
    "--at 69,50",
    "--at 88,50",
    "--at 200,150",
    "--at 60,60",
    "--at 1e308,-1e308",
  ]
  expect faults(lines) == [
    "line 4: --size: must be from 5 to 400",
    "line 5: --stem is outside the cap",
    "line 6: nothing has room to grow: try a smaller --stem-width or --spacing",
    "line 7: the cap's rim or stem goes past the edge of the sheet",
    "line 8: the cap overlaps line 2",
    "line 9: the cap overlaps line 8",
    "line 11: the cap overlaps line 2 and line 8",
    "line 12: the cap's rim or stem goes past the edge of the sheet",
  ]
}

test "a cap has the underside that it has alone" (specimen: Specimen, turn: Degrees) {
  alone = Underside.grow(specimen.cap(), specimen.habit()) catch NothingGrew(_) { return }
  contents = "--at 20,20 --seed 9\n--at 700,700 --turn {turn} {specimen.arguments()}"
  placed = Plate.lay_out(contents, disks, point(1400, 1400)).caps[1]
  expect placed.underside.cap == alone.cap and placed.underside.growth == alone.growth
  expect placed.underside.faces == alone.faces
}

fn seeds_of(lines: [Text], batch: Int) -> List<Int> {
  Plate.lay_out(lines.join("\n"), disks, point(300, 200), batch).caps.map(cap => cap.seed)
}

test "a full plate has no seed twice, and none that the next batch has" {
  set_time_limit(120s)
  lines = List.filled_by(100, index => "--at {15 + index % 13 * 22},{15 + index / 13 * 22}")
  batch = each(1, -1, Int.max_value())
  expect Set.of(seeds_of(lines, batch) + seeds_of(lines, batch +% 1)).size == 200
}

test "a chosen seed ignores the other lines, and all of its own but the place" (batch: Int) {
  [seed] = seeds_of(["--at 50,50"], batch) else panic("there's one cap")
  expect seeds_of(["# A comment", "", "--at 20,20", "--at 50,50"], batch)[1] == seed
  expect seeds_of(["--at 50,50", "--at 90,90"], batch)[0] == seed
  expect seeds_of(["--at 20,20 --seed {seed}", "--at 50,50"], batch) == [seed, seed]
  expect seeds_of(["--hours 9 --color red --turn 40 --size 9 --at '5e1, 50.0'"], batch) == [seed]
}
