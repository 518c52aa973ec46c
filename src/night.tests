import ./cap { Cap, Description }
import ./outline { Radius }
import ./specimens { Specimen }
import ./underside { NothingGrew }

test minutes_in {
  0.008 => 0
  0.009 => 1
  72    => 4320
}

test "a longer night only adds spores" (specimen: Specimen, draft: Draft, first: u8, more: u8) {
  underside = Underside.grow(specimen.cap()) catch NothingGrew(_) { return }
  night = Night.alone(underside, draft, Sheet.under(underside.cap, draft, 50))
  early = night.deposit(first)
  late = night.deposit(Int(first) + more)
  for pixel, count in early { expect count <= late[pixel] }
}

test "nearly every spore reaches the paper, and none lands under the stem" {
  underside = Underside.grow(Cap.new(Description {}))
  draft = Draft { strength: each(0, 100) }
  night = Night.alone(underside, draft, Sheet.under(underside.cap, draft, 200))
  released = night.released(120)
  least_percent = if draft.strength == 0 { 99 } else { 90 }
  expect released * least_percent / 100 < night.deposit(120).sum(count => Int(count)) <= released
  expect night.deposit(0).all(count => count == 0)
  for spore in 0..released {
    if night.landing(spore) is some(place) { expect place.length() > 6.0 }
  }
}

test "spores fall beside the gills, and leave a pale line under each one" {
  underside = Underside.grow(Cap.new(Description { size: 30, spacing: 3, forking: 0 }))
  sheet = Sheet.under(underside.cap, Draft {}, 400)
  counts = Night.alone(underside, Draft {}, sheet).deposit(600)
  var under = 0, beside = 0
  :gills(gills) = underside.growth else panic("gills were asked for")
  for gill in gills {
    for index in 1..gill.path.size {
      place = gill.path[index]
      aside = (place - gill.path[index - 1]).perpendicular().normalize_or_zero() * 0.5
      under += counts[sheet.pixel_at(place) else panic("the cap is on the sheet")]
      beside += counts[sheet.pixel_at(place + aside) else panic("the cap is on the sheet")]
    }
  }

  expect beside > 5 * under
}

test "a split in the rim leaves no pale line across the rest of the print" {
  // The split is on the right, and runs in to 30 mm from the middle.
  radii = List.filled_by(180, index => if index == 45 { Radius(30) } else { Radius(40) })
  cap = Cap.new(Description { outline: :custom(radii), roughness: 0, spacing: 0.3 })
  underside = Underside.grow(cap)
  night = Night.alone(underside, Draft {}, Sheet.under(cap, Draft {}, 50))
  places = List.filled_by(500_000, spore => night.landing(spore)).filter_map(place => place)
  strips = [-1.5, 0.0, 1.5].map(y => {
    places.count(place => 12.0 < place.x < 22.0 and (place.y - y).abs() < 0.4)
  })

  expect strips[1] * 100 > min(strips[0], strips[2]) * 80
}

test "on a plate, a cap sheds as much for its area however few pixels it covers" {
  underside = Underside.grow(Cap.new(Description { size: 10 }))
  own_sheet = Sheet.under(underside.cap, Draft {}, 6000)
  alone = Night.alone(underside, Draft {}, own_sheet).released(600)
  pixel_size = each(0.1, 1.0, 4.0, 20.0)
  on_plate = Night.on_plate(underside, Draft {}, Sheet { ..own_sheet, pixel_size }).released(600)
  expected = F64(alone) * (own_sheet.pixel_size / pixel_size).powi(2)
  expect (F64(on_plate) - expected).abs() < 1.0 + expected * 1e-4
}
