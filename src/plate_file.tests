import colors

const plain = Recipe {}

fn read_line(text: Str, defaults: Recipe = plain, batch: Int? = none) -> (Placement, Recipe) {
  Line { number: 1, bytes: text.bytes }.read(defaults, batch)
}

test "blank lines and comments are skipped, but counted" {
  end = each("\n", "\r", "\r\n")
  lines = ["\u{feff}# Woodland", "--at 1,2", "", " \t", "  # indented", " --at 3,4 "]
  expect cap_lines(lines.join(end) + each("", end))
    == [Line { number: 2, bytes: "--at 1,2".bytes }, Line { number: 6, bytes: "--at 3,4".bytes }]
}

test "only a cap's line has to be UTF-8" {
  [line] = cap_lines(['#', 0xe9, '\n', '-', 0xe9]) else panic("the comment wasn't skipped")
  expect line.read(plain) fails BadLine { reason: "it isn't UTF-8 text" }
}

test "quotes hold a word together, and a color's # isn't a comment" {
  color = each("#5a5020", "'#5a5020'", `"rgb(90, 80, 32)"`, "'rgb(90, 80, 32)'")
  (placement, recipe) = read_line("--color {color}  --at '7, -8.5'\t--turn -30")
  expect placement.at == point(7, -8.5) and placement.turn == -30.0
  expect recipe == Recipe { ..plain, color: colors.rgb(90, 80, 32) }
}

const unusual = Recipe {
  description: Description {
    outline: :named(:fan),
    size: 33,
    roughness: 4,
    stem: StemPosition { right: 5, up: -6 },
    stem_width: 7,
    has_pores: true,
    spacing: 0.9,
    forking: 11,
    seed: -8,
  },
  color: colors.rgb(255, 0, 0),
  hours: 1.5,
}

test "a line has the defaults, except for what it says" {
  (placement, recipe) = read_line("--at 1,2", unusual)
  expect placement.turn == 0.0 and recipe == unusual

  shape = "--outline fan --size 33 --roughness 4 --stem 5,-6 --stem-width 7 --seed -8"
  rest = "--pores --spacing 0.9 --forking 11 --color red --hours 1.5"
  expect read_line("--at 1,2 {shape} {rest}").1 == unusual

  // A line's value wins even if it's the usual one.
  expect read_line("--at 1,2 --size 80 --hours 10", unusual).1
    == Recipe { ..unusual, description: Description { ..unusual.description, size: 80 }, hours: 10 }
}

test "a repeated option has its last value" {
  expect read_line("--size 9 --turn 5 --pores --at 1,2 --size 33 --turn 6 --pores")
    == read_line("--at 1,2 --size 33 --turn 6 --pores")
}

test "a chosen seed is read as if it were on the line" (batch: Int) {
  chosen = seeds.choose(batch, point(7, 8.5))
  expect read_line("--at 7,8.5", unusual, batch) == read_line("--at 7,8.5 --seed {chosen}", unusual)
}

test "a line keeps its own seed in any batch" (seed: Int, batch: Int) {
  line = "--at 7,8.5 --seed {seed}"
  expect read_line(line, unusual, batch) == read_line(line, unusual)
}

fn reason_against(text: Str) -> Text {
  _ = read_line(text) catch e { return e.reason }
  "none"
}

test reason_against {
  "--size 40"                => "--at is needed"
  "--at 5"                   => "--at must be two numbers, as in 70,80"
  "--at 5,inf"               => "--at must be two numbers, as in 70,80"
  "--at 5,5 --at 5,5"        => "--at was given twice"
  "--at=x '--at' 5,5"        => "--at was given twice"
  "--at 5,5 --turn 361"      => "--turn: must be from -360 to 360"
  "--at 5,5 --turn nan"      => "--turn has to be a number, such as 0.5 or 1e-8"
  "--at 5,5 --size 4"        => "--size: must be from 5 to 400"
  "--at 5,5 --color #0008"   => "--color: can't be transparent"
  "--at 5,5 --color 'red"    => "a quote is left open"
  "--at 5,5 # a chanterelle" => "a word isn't an option, or an option's value"
  "--at 5,5 --help"          => "--help isn't an option for one cap"
}

test "the sheet's options aren't for a line" {
  option =
    each("draft", "draft-toward", "paper", "pixels", "print", "diagram", "sheet", "plate", "vary")
  expect reason_against("--at 5,5 --{option} 60") == "--{option} isn't an option for one cap"
}
