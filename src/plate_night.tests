import random
import ./cap { Percent }
import ./draft { Degrees }
import ./outline { Shape }
import ./plane { heading, point }
import ./recipe { Recipe }

const sheet_size = point(120, 120)

fn laid_out(lines: [Text]) -> Plate {
  Plate.lay_out(lines.join("\n"), Recipe { color: colors.rgb(0, 0, 0), hours: 10 }, sheet_size)
}

fn dust_of(lines: [Text], draft: Draft) -> List<Dust> {
  deposit(laid_out(lines), draft, Sheet.of_size(sheet_size, 60))
}

fn middle_of(pixel: Int) -> Point { point(F64(pixel % 60) + 0.5, F64(pixel / 60) + 0.5) * 2 }

fn center_of(dust: [Dust]) -> Point {
  var total = point(0, 0)
  for pixel, here in dust { total = total + middle_of(pixel) * F64(here.spores) }
  total / dust.sum(here => F64(here.spores))
}

test "a cap's spores are those that it sheds alone, moved and turned" (strength: Percent) {
  cap = laid_out(["--at 50,70 --turn 90 --outline fan --size 30 --spacing 3 --seed 5"]).caps[0]
  expect cap.seed() == 5
  sheet = Sheet.of_size(sheet_size, 300)
  alone = Night.alone(cap.underside, Draft { strength, toward: 20 }, sheet)
  fall = Fall.new(cap, Draft { strength, toward: 110 }, sheet)
  for spore in 0..fall.night.released(1) {
    expected = alone.landing(spore).map(place => point(50.0 - place.y, 70.0 + place.x))
    actual = fall.landing(spore, [])
    expect (actual is none) == (expected is none)
    if actual is some(a) and expected is some(b) { expect (a - b).length() < 1e-9 }
  }
}

test "the draft blows one way on the sheet, however a cap is turned" (
  turn: Degrees,
  toward: Degrees,
) {
  lines: List<Text> = ["--at 60,60 --size 40 --spacing 3 --turn {turn}"]
  drift =
    center_of(dust_of(lines, Draft { strength: 80, toward })) - center_of(dust_of(lines, Draft {}))
  expect drift.normalize_or_zero().dot(heading(toward / 360.0)) > 0.9
}

test "wisps drift beneath another cap, but not its stem, even if it sheds nothing" {
  draft = Draft { strength: 100, toward: 90 }
  upwind: Text = "--at 30,60 --size 50 --spacing 3 --hours 72"
  alone = dust_of([upwind], draft)
  both = dust_of([upwind, "--at 69,60 --size 20 --stem-width 12 --hours 0"], draft)
  var stopped = 0, beneath = 0
  for pixel, here in both {
    from_stem = (middle_of(pixel) - point(69, 60)).length()
    if from_stem < 4.5 {
      expect here == Dust {}
      stopped += alone[pixel].spores
    } else if from_stem > 7.5 {
      expect here == alone[pixel]
      if from_stem < 10.0 { beneath += here.spores }
    }
  }

  expect stopped > 20 and beneath > 20
}

// A cap that's small enough to stay in its own quarter of the sheet.
data Guest {
  shape: Shape,
  size: Int where 15 <= it <= 25,
  stem_width: Int where 1 <= it <= 8,
  has_pores: Bool,
  seed: Int,
  turn: Degrees,
  color: [u8; 3],
  quarter_hours: Int where 0 <= it <= 144,
}

fn Guest.line(self, quarter: Int, hours: F64) -> Text {
  color = colors.rgb(@color[0], @color[1], @color[2])
  growth = if @has_pores { "--pores" } else { "" }
  "--at {30 + quarter % 2 * 60},{30 + quarter / 2 * 60} --turn {@turn} --color {color} "
    + "--outline {@shape.name} --size {@size} --stem-width {@stem_width} --seed {@seed} "
    + "--spacing 2 --hours {hours} {growth}"
}

fn lines_of(guests: [Guest; 4], extra_minutes: [u8; 4] = [0; 4]) -> List<Text> {
  List.filled_by(4, index => {
    hours = F64(guests[index].quarter_hours) / 4.0 + F64(extra_minutes[index]) / 60.0
    guests[index].line(index, hours)
  })
}

test "the order of the lines changes nothing" (guests: [Guest; 4], draft: Draft, seed: Int) {
  var lines = lines_of(guests), rng = random.new(seed)
  before = dust_of(lines, draft)
  rng.shuffle(edit lines)
  expect dust_of(lines, draft) == before
}

test "a plate has just each cap's own spores, away from the stems" (
  guests: [Guest; 4],
  draft: Draft,
) {
  lines = lines_of(guests)
  stems =
    laid_out(lines).caps.map(cap => (cap.footprint.placement.at, cap.footprint.cap.stem_radius))
  apart = lines.map(line => (dust_of([line], draft), laid_out([line]).caps[0].color))
  for pixel, here in dust_of(lines, draft) {
    var expected = Dust {}
    for (dust, color) in apart {
      for _ in 0..dust[pixel].spores { expected.add(color) }
    }

    from_stems = stems.map(((at, radius)) => (middle_of(pixel) - at).length() - radius)
    expect here.spores <= expected.spores
    if from_stems.all(distance => distance > 1.5) { expect here == expected }
    if from_stems.any(distance => distance < -1.5) { expect here == Dust {} }
  }
}

test "a longer night for any of the caps only adds spores" (
  guests: [Guest; 4],
  extra_minutes: [u8; 4],
  draft: Draft,
) {
  early = dust_of(lines_of(guests), draft)
  for pixel, late in dust_of(lines_of(guests, extra_minutes), draft) {
    Dust { spores, red, green, blue } = early[pixel]
    expect spores <= late.spores and red <= late.red and green <= late.green and blue <= late.blue
  }
}
