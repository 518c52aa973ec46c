import ./cap { Cap, Description }
import ./specimens { Specimen }
import ./underside { Habit, NothingGrew }

test minutes_in {
  0.008 => 0
  0.009 => 1
  72    => 4320
}

test "a longer night only adds spores" (specimen: Specimen, draft: Draft, first: u8, more: u8) {
  underside = Underside.grow(specimen.cap(), specimen.habit()) catch NothingGrew(_) { return }
  night = Night.new(underside, draft, Sheet.under(underside.cap, draft, 50), specimen.seed)
  early = night.deposit(first)
  late = night.deposit(Int(first) + more)
  for pixel, count in early { expect count <= late[pixel] }
}

test "nearly every spore reaches the paper, and none lands under the stem" {
  underside = Underside.grow(Cap.new(Description {}), Habit {})
  draft = Draft { strength: each(0, 100) }
  night = Night.new(underside, draft, Sheet.under(underside.cap, draft, 200), 1)
  released = 120 * Int(night.spores_per_minute)
  least_percent = if draft.strength == 0 { 99 } else { 90 }
  expect released * least_percent / 100 < night.deposit(120).sum(count => Int(count)) <= released
  expect night.deposit(0).all(count => count == 0)
  for spore in 0..released {
    if night.landing(spore) is some(place) { expect place.length() > 6.0 }
  }
}

test "spores fall beside the gills, and leave a pale line under each one" {
  underside = Underside.grow(Cap.new(Description { size: 30 }), Habit { spacing: 3, forking: 0 })
  sheet = Sheet.under(underside.cap, Draft {}, 400)
  counts = Night.new(underside, Draft {}, sheet, 1).deposit(600)
  var under = 0, beside = 0
  :gills(gills) = underside.growth else panic("gills were asked for")
  for gill in gills {
    for index in 1..gill.path.size {
      place = gill.path[index]
      aside = (place - gill.path[index - 1]).perpendicular().normalize_or_zero() * 0.5
      under += counts[sheet.pixel_at(place) else panic("the cap is on the sheet")]
      beside += counts[sheet.pixel_at(place + aside) else panic("the cap is on the sheet")]
    }
  }

  expect beside > 5 * under
}
