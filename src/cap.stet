// A cap, as its rim and its stem. From here on, (0, 0) is the center of the stem.
import ./outline { Outline, Rim }
import ./plane { Bounds, point, read_pair }
import ./stem { Stem }

// These are in millimeters, and take in the smallest and largest caps that are usually printed.
pub type CapSize = F64 where 5.0 <= it <= 400.0, "must be from 5 to 400"
pub type StemWidth = F64 where 0.5 <= it <= 400.0, "must be from 0.5 to 400"
pub type Spacing = F64 where 0.3 <= it <= 50.0, "must be from 0.3 to 50"

pub type Percent = Int where 0 <= it <= 100, "must be from 0 to 100"

// The stem's distance from the middle of the cap, in millimeters.
pub data StemPosition { right: F64, up: F64 }

pub StemPosition is Shown {
  fn text(self) -> Text { "{@right},{@up}" }
}

pub StemPosition is FromText {
  misfit = "must be two numbers, as in 10,-5"

  fn read(text: Str) -> StemPosition? {
    (right, up) = try read_pair(text)
    StemPosition { right, up }
  }
}

// All that decides which specimen grows.
pub data Description {
  outline: Outline = :named(:round),
  size: CapSize = 80,
  roughness: Percent = 30,
  stem: StemPosition? = none,
  stem_width: StemWidth? = none,
  has_pores: Bool = false,
  spacing: Spacing = 1.2,
  forking: Percent = 15,  // the chance that a widening gap gets a fork, and not a short gill
  seed: Int = 1,
}

pub type StemOutsideCap {}

pub StemOutsideCap is Shown {
  fn text(self) -> LogLine { "--stem is outside the cap" }
}

pub type Cap {
  pub readonly description: Description,
  pub readonly rim: Rim,
  pub readonly stem_radius: F64,
}

pub fn Cap.new(description: Description) -> Cap {
  // Only a stem that was given can be refused.
  claim if description.stem is none { succeeds }

  Description { outline, size, roughness, seed, .. } = description
  rim = Rim.new(outline, size, F64(roughness) / 100.0, seed)
  stem = if description.stem is some(given) {
    point(given.right, -given.up)
  } else {
    outline.usual_stem(rim, size)
  }

  if not rim.contains(stem) { fail StemOutsideCap {} }
  stem_width: F64 = description.stem_width else size * 0.15
  Cap { description, rim: rim.moved(-stem), stem_radius: stem_width / 2.0 }
}

pub fn Cap.stem(self) -> Stem { Stem.new(@stem_radius) }

// Nothing grows within this of the stem's center. It leaves room for rounding to micrometers.
pub fn Cap.bare_radius(self) -> F64 { @stem_radius + 0.05 }

// The distance from the center of the stem to the farthest part of the rim.
pub fn Cap.reach(self) -> F64 {
  @rim.corners.map(corner => corner.length()).max() else panic("a rim has corners")
}

pub fn Cap.bounds(self) -> Bounds {
  stem = point(@stem_radius, @stem_radius)
  Bounds.around(@rim.corners + [stem, -stem])
}
