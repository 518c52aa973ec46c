import ./cap { Description }
import ./draft { Degrees }
import ./plane { point }
import ./specimens { Specimen }
import ./underside { NothingGrew }

const disks = Recipe {
  description: Description { size: 20, roughness: 0, spacing: 3 },
  color: colors.rgb(0, 0, 0),
  hours: 1,
}

fn faults(lines: [Text]) -> List<Text> {
  _ = Plate.lay_out(lines.join("\n"), disks, point(300, 200)) catch e { return e.messages }
  []
}

test "a plate has from 1 to 100 caps" {
  lines = List.filled_by(101, index => "--at {15 + index % 13 * 22},{15 + index / 13 * 22}")
  expect faults(["# A comment", ""]) == ["the plate has no caps"]
  expect faults(lines[..each(1, 100)]) == []
  expect faults(["# A comment"] + lines) == ["line 102: a plate has at most 100 caps"]
}

test "every line at fault is named, and no other" {
  lines: List<Text> = [
    "# Woodland",
    "--at 50,50",
    "",
    "--at 100,100 --size 4",
    "--at 100,100 --stem 11,0",
    "--at 100,100 --stem-width 30",
    "--at 100,191",
    "--at 69,50",
    "--at 88,50",
    "--at 200,150",
    "--at 60,60",
    "--at 1e308,-1e308",
  ]
  expect faults(lines) == [
    "line 4: --size: must be from 5 to 400",
    "line 5: --stem is outside the cap",
    "line 6: nothing has room to grow: try a smaller --stem-width or --spacing",
    "line 7: the cap's rim or stem goes past the edge of the sheet",
    "line 8: the cap overlaps line 2",
    "line 9: the cap overlaps line 8",
    "line 11: the cap overlaps line 2 and line 8",
    "line 12: the cap's rim or stem goes past the edge of the sheet",
  ]
}

test "the lines that a cap overlaps are named in order, whether or not they were refused" {
  expect faults(["--at 50,50 --stem-width 21", "--at 80,50", "--at 65,50"]) == [
    "line 1: nothing has room to grow: try a smaller --stem-width or --spacing",
    "line 3: the cap overlaps line 1 and line 2",
  ]
}

test "a cap has the underside that it has alone" (specimen: Specimen, turn: Degrees) {
  alone = Underside.grow(specimen.cap()) catch NothingGrew(_) { return }
  contents = "--at 20,20 --seed 9\n--at 700,700 --turn {turn} {specimen.arguments()}"
  placed = Plate.lay_out(contents, disks, point(1400, 1400)).caps[1]
  expect placed.underside.cap == alone.cap and placed.underside.growth == alone.growth
  expect placed.underside.faces == alone.faces
}

fn seeds_of(lines: [Text], batch: Int) -> List<Int> {
  Plate.lay_out(lines.join("\n"), disks, point(300, 200), batch).caps.map(cap => cap.seed())
}

test "a full plate has no seed twice, and none that the next batch has" {
  set_time_limit(120s)
  lines = List.filled_by(100, index => "--at {15 + index % 13 * 22},{15 + index / 13 * 22}")
  batch = each(1, -1, Int.max_value())
  expect Set.of(seeds_of(lines, batch) + seeds_of(lines, batch +% 1)).size == 200
}

test "a chosen seed ignores the other lines, and all of its own but the place" (batch: Int) {
  [seed] = seeds_of(["--at 50,50"], batch) else panic("there's one cap")
  expect seeds_of(["# A comment", "", "--at 20,20", "--at 50,50"], batch)[1] == seed
  expect seeds_of(["--at 50,50", "--at 90,90"], batch)[0] == seed
  expect seeds_of(["--at 20,20 --seed {seed}", "--at 50,50"], batch) == [seed, seed]
  expect seeds_of(["--hours 9 --color red --turn 40 --size 9 --at '5e1, 50.0'"], batch) == [seed]
}

type Piece = place | joined_place | color | comment | line_feed | carriage_return

// Writes a plate's file piece by piece. Also returns the line and the distance across of each place
// that it gives outside comments.
fn write_plate(pieces: [Piece]) -> (Text, List<(Int, F64)>) {
  var contents = "", places = List<(Int, F64)>(), line = 1, is_blank = true, is_comment = false
  for index, piece in pieces {
    right = 15.0 + 22.0 * F64(index)
    match piece {
      :place => contents.add("--at {right},50 ")
      :joined_place => contents.add("--at={right},50 ")
      :color => contents.add("--color red ")
      :comment => contents.add("# ")
      :line_feed => contents.add("\n")
      :carriage_return => contents.add("\r")
    }

    if piece is :place | :joined_place and not is_comment { places.push((line, right)) }
    if piece is :comment and is_blank { is_comment = true }
    is_blank = piece is :line_feed | :carriage_return
    if is_blank {
      is_comment = false
      if not contents.ends_with("\r\n") { line += 1 }
    }
  }

  (contents, places)
}

test "an accepted plate has one cap for each place that its file gives" (pieces: List<Piece>) {
  (contents, places) = write_plate(pieces)
  plate = Plate.lay_out(contents, disks, point(30.0 + 22.0 * F64(pieces.size), 100)) catch _ {
    return
  }

  expect plate.caps.map(cap => (cap.line, cap.footprint.placement.at.x)) == places
}

type Ending = lf | cr | cr_lf

test "good lines are accepted, however each ends" (lines: List<(Bool, Ending)>) {
  (contents, places) = write_plate(lines.flat_map(((is_comment, ending)) => {
    start: List<Piece> = if is_comment { [:comment, :place] } else { [:color, :place] }
    end: List<Piece> = match ending {
      :lf => [:line_feed]
      :cr => [:carriage_return]
      :cr_lf => [:carriage_return, :line_feed]
    }

    start + end
  }))

  if not (1 <= places.size <= most_caps) { return }
  plate = Plate.lay_out(contents, disks, point(30.0 + 88.0 * F64(lines.size), 100))
  expect plate.caps.map(cap => (cap.line, cap.footprint.placement.at.x)) == places
}
