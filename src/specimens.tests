// Generated caps for the tests. They have any shape, and are coarse enough to grow quickly unless
// they're `refined`.
import random
import ./cap { Cap, CapSize, Description, Percent, StemPosition }
import ./outline { Outline, Radii, Radius, Rim }
import ./plane { Point }
import ./ruler { Grid, lines_around }

pub data Specimen {
  outline: Outline,
  size: CapSize,
  roughness: Percent,
  stem_corner: u16,      // The stem is toward this corner of the rim,
  stem_offset: Percent,  // and this far from the hub.
  stem_width: Percent,
  gills_across: Int where 1 <= it <= 20,
  has_pores: Bool,
  forking: Percent,
  seed: Int,
}

fn Specimen.stem(self) -> StemPosition {
  rim = Rim.new(@outline, @size, F64(@roughness) / 100.0, @seed)
  stem = rim.hub.mix(rim.corners[Int(@stem_corner) % rim.corners.size], F64(@stem_offset) / 100.1)
  StemPosition { right: stem.x, up: -stem.y }
}

fn Specimen.stem_diameter(self) -> F64 { max(@size * (F64(@stem_width) / 100.0).powi(2), 0.5) }

fn Specimen.description(self) -> Description {
  Description {
    outline: @outline,
    size: @size,
    roughness: @roughness,
    stem: @stem(),
    stem_width: @stem_diameter(),
    has_pores: @has_pores,
    spacing: @spacing(),
    forking: @forking,
    seed: @seed,
  }
}

fn cap_of(description: Description) -> Cap {
  Cap.new(description) catch _ { panic("the stem is inside the rim") }
}

pub fn Specimen.cap(self) -> Cap { cap_of(@description()) }

pub fn Specimen.spacing(self) -> F64 { (@size / F64(@gills_across)).clamp(0.3, 50.0) }

// The command line that grows this specimen.
pub fn Specimen.arguments(self) -> Text {
  growth = "--forking {@forking}" + if @has_pores { " --pores" } else { "" }
  "--outline {@outline} --size {@size} --roughness {@roughness} --seed {@seed} "
    + "--stem {@stem()} --stem-width {@stem_diameter()} --spacing {@spacing()} {growth}"
}

type Level = Int where 0 <= it <= 2

// Radii with only three lengths among them, which make arcs with sudden steps in between.
pub data Steps { lengths: [Radius; 3], levels: List<Level> where it.size >= 3 }

pub fn Steps.radii(self) -> Radii { @levels.map(level => @lengths[level]) }

// The same specimen, but with exactly these steps for its rim.
pub fn Specimen.stepped(self, steps: Steps) -> Specimen {
  Specimen { ..self, outline: :custom(steps.radii()), roughness: 0 }
}

// Values for --outline.
pub const bracket = "40,40,40,40,8,6,6,6,8,40,40,40"
pub const bitten = "40,40,40,40,40,40,40,40,40,40,40,2"
pub const four_lobes = "40,10,10,40,10,10,40,10,10,40,10,10"

// None of these looks the same in a mirror, or has its stem in the middle of the sheet.
pub const lopsided_caps: List<Text> = [
  "--outline 40,55,20,30,12,44 --stem 7,5",
  "--outline kidney --stem -12,-6 --stem-width 3 --forking 100 --seed 5",
  "--outline fan --roughness 100 --seed -3 --draft 4 --draft-toward -110",
]

// A bracket, a bitten cap, four lobes, and the deepest dips that radii can give.
const dipping_outlines: List<Radii> = [
  [40, 40, 40, 40, 8, 6, 6, 6, 8, 40, 40, 40],
  [40, 40, 40, 40, 40, 40, 40, 40, 40, 40, 40, 2],
  [40, 10, 10, 40, 10, 10, 40, 10, 10, 40, 10, 10],
  [1000, 1000, 1000, 0.1, 1000, 1000, 1000],
  [1000, 1000, 0.1, 0.1, 1000, 0.1, 0.1],
]

pub fn dipping_caps() -> List<Cap> {
  dipping_outlines.flat_map(radii => [0.5, 12.0].map(stem_width => {
    cap_of(Description { outline: :custom(radii), roughness: 0, stem_width })
  }))
}

// How many spacings a cap is across. The default cap is 67, and the limits allow 1,333.
pub type ManyAcross = Int where 21 <= it <= 1333
pub type FewAcross = Int where 8 <= it <= 150  // This keeps a test quick.

// The same specimen, but this many spacings across. It's enlarged if the finest spacing needs that.
pub fn Specimen.refined(self, across: Int) -> Cap {
  size = max(@size, F64(across) * 0.3)
  spacing = max(size / F64(across), 0.3)
  cap_of(Description { ..Specimen { ..self, size }.description(), spacing })
}

// The most that can grow: the largest cap at the finest spacing, with a thin stem near its rim.
pub fn largest() -> Cap {
  stem = StemPosition { right: 0, up: -180 }
  cap_of(Description { size: 400, stem, stem_width: 0.5, spacing: 0.3, forking: 50 })
}

// The stem is in one lobe, so gills head across the narrow clefts toward the others.
pub fn notched() -> Description {
  radii = List.filled_by(90, index => if index % 15 == 7 { Radius(1) } else { Radius(40) })
  Description { outline: :custom(radii), stem: StemPosition { right: 0, up: 25 } }
}

// Scattered places on a cap that are farther than `margin` from its rim and its stem.
pub fn open_places(cap: Cap, margin: F64) -> List<Point> {
  rim = Grid.of(lines_around(cap.rim.corners), margin)
  var rng = random.new(1)
  places = cap.rim.corners.map(corner => cap.rim.hub.mix(corner, rng.float().sqrt()))
  places.filter(
    place => place.length() > cap.stem_radius + margin and not rim.has_line_within(margin, place)
  )
}
