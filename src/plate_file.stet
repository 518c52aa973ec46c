// Reads a plate's file, which describes one cap on each line.
import cli
import shlex
import ./cap { CapSize, Description, Percent, Spacing, StemPosition, StemWidth }
import ./draft { Degrees }
import ./footprint { Placement }
import ./night { Hours }
import ./outline { Outline }
import ./palette { Opaque }
import ./plane { Point, point, read_pair }
import ./recipe { Recipe }
import ./seeds

// `number` counts every line of the file, from 1.
pub data Line { number: Int, bytes: List<u8> }

const byte_order_mark = "\u{feff}"

// Leaves out the blank lines and the comments. A line ends with LF, CR or CR LF.
pub fn cap_lines(contents: [u8]) -> List<Line> {
  unmarked = contents.strip_prefix(byte_order_mark) else contents
  with_line_feeds = unmarked.replace("\r\n", "\n").replace("\r", "\n")
  var lines = List<Line>(), number = 0
  for line in with_line_feeds.split('\n') {
    number += 1
    bytes = line.trim()
    if not bytes.is_empty() and not bytes.starts_with("#") { lines.push(Line { number, bytes }) }
  }

  lines
}

pub data BadLine { reason: Text }

pub BadLine is Shown {
  fn text(self) -> Text { @reason }
}

// `defaults` has whatever the line doesn't say, except that a `batch` chooses a missing seed.
pub fn Line.read(self, defaults: Recipe, batch: Int? = none) -> (Placement, Recipe) {
  text = @bytes.utf8() else fail BadLine { reason: "it isn't UTF-8 text" }
  words = shlex.split(text) else fail BadLine { reason: "a quote is left open" }
  options = cli.parse<LineOptions>("sporeprint", words.map(word => word[..])) catch e {
    fail BadLine { reason: explain(e) }
  }

  // Any other option's last value wins, but a second place would lose a cap.
  if words.count(word => word.cut('=').0 == "--at") > 1 {
    fail BadLine { reason: "--at was given twice" }
  }

  (Placement.new(options.place(), options.turn), options.over(defaults, batch))
}

fn explain(error: cli.Error) -> Text {
  match error.reason {
    :unknown_option => "{error.name} isn't an option for one cap"
    :help => "--help isn't an option for one cap"
    :no_operands => "a word isn't an option, or an option's value"
    else => "{error}".trim_suffix(" (see --help)")
  }
}

// The stem's distance from the sheet's top left corner, in millimeters.
data Position { right: F64, down: F64 }

Position is Shown {
  fn text(self) -> Text { "{@right},{@down}" }
}

Position is FromText {
  misfit = "must be two numbers, as in 70,80"

  fn read(text: Str) -> Position? {
    (right, down) = try read_pair(text)
    Position { right, down }
  }
}

data LineOptions {
  at: Position,
  turn: Degrees = 0,
  outline: Outline?,
  size: CapSize?,
  roughness: Percent?,
  stem: StemPosition?,
  stem_width: StemWidth?,
  pores: Bool,
  spacing: Spacing?,
  forking: Percent?,
  color: Opaque?,
  hours: Hours?,
  seed: Int?,
}

LineOptions is cli.Cli { at as "--at RIGHT,DOWN", outline as "--outline SHAPE" }

fn LineOptions.place(self) -> Point { point(@at.right, @at.down) }

fn LineOptions.over(self, defaults: Recipe, batch: Int?) -> Recipe {
  // In a batch, a line keeps its own seed if it has one.
  claim if batch is some(number) {
    result.description.seed == (@seed else seeds.choose(number, @place()))
  }

  Recipe { description, color, hours } = defaults
  seed = @seed else batch.map(number => seeds.choose(number, @place()))
  Recipe {
    description: Description {
      outline: @outline else description.outline,
      size: @size else description.size,
      roughness: @roughness else description.roughness,
      stem: @stem else description.stem,
      stem_width: @stem_width else description.stem_width,
      has_pores: @pores or description.has_pores,
      spacing: @spacing else description.spacing,
      forking: @forking else description.forking,
      seed: seed else description.seed,
    },
    color: @color else color,
    hours: @hours else hours,
  }
}

// A cap's recipe is the same once its seed is written on its line, with the batch or without it.
pub proof fn writing_the_seed_changes_nothing(line: LineOptions, defaults: Recipe, batch: Int) {
  claim if line.over(defaults, batch) returns recipe {
    every kept: Int? {
      identical(LineOptions { ..line, seed: recipe.description.seed }.over(defaults, kept), recipe)
    }
  }
}
