import ./cap { Cap, CapSize, Description, Percent }
import ./draft { Draft }
import ./outline { Radius }
import ./overlay { Diagram }
import ./sheet { Pixels }
import ./specimens { Specimen }
import ./underside { Habit, NothingGrew }

test "the diagram has each gill or pore that sheds, and no others" (specimen: Specimen) {
  underside = Underside.grow(specimen.cap(), specimen.habit()) catch NothingGrew(_) { return }
  expected = match underside.growth {
    :gills(all) => all.map(gill => "<path d=\"{path(gill.path)}\"/>")
    :pores(all) => all.map(pore => "<path d=\"{path(pore.mouth)}Z\"/>")
  }

  svg = draw(underside, Sheet.under(underside.cap, Draft {}, 100))
  drawn = svg.lines().filter(line => line.starts_with("<path d=") and not line.contains("stroke"))
  expect drawn.map(line => "{line}").sorted() == expected.sorted()
}

fn expect_true_scale_bar(svg: Str) {
  drawn = Diagram.read(svg) else panic("the diagram has no frame or no scale")
  [start, end] = drawn.scale_bar else panic("the bar isn't one line")
  expect svg.contains(">{(end - start).length().round()} mm<")
  for at in [start, end] {
    expect at.max(drawn.corner).min(drawn.corner + drawn.size) == at
  }
}

test "the scale bar isn't cut short on a narrow sheet" {
  radii = List.filled_by(120, index => if index % 60 == 0 { Radius(100) } else { Radius(1) })
  cap = Cap.new(Description { outline: :custom(radii), size: 72, stem_width: 0.5 })
  sheet = Sheet.under(cap, Draft { strength: 100, toward: 0 }, 400)
  expect_true_scale_bar(draw(Underside.grow(cap, Habit { spacing: 0.3 }), sheet))
}

test "the scale bar is whole and true to its label on any sheet" (
  size: CapSize,
  width: Radius,
  strength: Percent,
  pixels: Pixels,
) {
  underside = Underside.grow(Cap.new(Description { size: 5 }), Habit {})
  for across in [width, Radius(0.1)] {
    radii = List.filled_by(120, index => if index % 60 == 0 { Radius(100) } else { across })
    cap = Cap.new(Description { outline: :custom(radii), size, stem_width: 0.5 })
    for toward in [0.0, 45.0, 90.0] {
      expect_true_scale_bar(draw(underside, Sheet.under(cap, Draft { strength, toward }, pixels)))
    }
  }
}
