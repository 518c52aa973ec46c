// Lays out several caps on one sheet, or says which lines are at fault.
import colors { Color }
import ./cap { Cap }
import ./footprint { Footprint }
import ./night { Hours }
import ./plane { Point }
import ./plate_file { Line, cap_lines }
import ./recipe { Recipe }
import ./underside { Underside }

const most_caps = 100

// The underside is grown as it would be alone, and knows nothing of its place on the sheet.
pub data PlacedCap {
  line: Int,
  footprint: Footprint,
  underside: Underside,
  color: Color,
  hours: Hours,
}

pub fn PlacedCap.seed(self) -> Int { @underside.cap.description.seed }

// `size` is the sheet's, in millimeters.
pub type Plate { pub readonly size: Point, pub readonly caps: List<PlacedCap> }
  claim 1 <= @caps.size <= most_caps
  claim every cap in @caps { cap.footprint.fits(@size) }
  claim are_apart(@caps)

spec fn are_apart(caps: [PlacedCap]) -> Bool {
  every i in 0..caps.size {
    every j in i + 1..caps.size { not caps[i].footprint.overlaps(caps[j].footprint) }
  }
}

pub data Refused { messages: List<Text> }

// With a `batch`, each cap whose line has no seed gets one of its own.
pub fn Plate.lay_out(contents: [u8], defaults: Recipe, size: Point, batch: Int? = none) -> Plate {
  // No line's cap is left out.
  claim if succeeds {
    result.caps.size == cap_lines(contents).size and identical(result.size, size)
  }

  lines = cap_lines(contents)
  if lines.is_empty() { fail Refused { messages: ["the plate has no caps"] } }
  if lines.get(most_caps) is some(extra) {
    fail Refused { messages: ["line {extra.number}: a plate has at most {most_caps} caps"] }
  }

  var layout = Layout { size }, messages = List<Text>()
  for line in lines {
    layout.add(line, defaults, batch) catch e { messages.push("line {line.number}: {e}") }
  }

  if not messages.is_empty() { fail Refused { messages } }
  Plate { size, caps: take layout.caps }
}

type Layout { size: Point, caps: List<PlacedCap> = [], rejects: List<Reject> = [] }
  claim every cap in @caps { cap.footprint.fits(@size) }
  claim are_apart(@caps)

// A cap that was refused once it was on the sheet. It's kept so that a line that overlaps it is
// named.
type Reject { line: Int, footprint: Footprint }

type Misplaced = off_sheet | overlapping(List<Int>)

Misplaced is Shown {
  fn text(self) -> Text {
    match self {
      :off_sheet => "the cap's rim or stem goes past the edge of the sheet"
      :overlapping(lines) => "the cap overlaps " + lines.map(line => "line {line}").join(" and ")
    }
  }
}

fn Layout.add(edit self, line: Line, defaults: Recipe, batch: Int?) {
  claim identical(@size, old @size) and if succeeds { @caps.size == old @caps.size + 1 }

  (placement, recipe) = line.read(defaults, batch)
  Recipe { description, color, hours } = recipe
  footprint = Footprint.new(Cap.new(description), placement)
  if not footprint.fits(@size) { fail Misplaced.off_sheet }

  // Growing comes last, so that there's never more to grow than would fill the sheet.
  underside = {
    @check_clear(footprint)
    Underside.grow(footprint.cap)
  } catch e {
    @rejects.push(Reject { line: line.number, footprint })
    fail e
  }

  @caps.push(PlacedCap { line: line.number, footprint, underside, color, hours })
}

// Fails with every earlier line whose cap is in the way.
fn Layout.check_clear(self, footprint: Footprint) {
  claim if succeeds {
    every cap in @caps { not cap.footprint.overlaps(footprint) }
  }

  lines = @caps.filter_map(cap => if cap.footprint.overlaps(footprint) { cap.line } else { none })
    + @rejects.filter_map(cap => if cap.footprint.overlaps(footprint) { cap.line } else { none })
  if not lines.is_empty() { fail Misplaced.overlapping(lines.sorted()) }
}
