import ./draft { Draft }
import ./specimens { Specimen }
import ./underside { NothingGrew }

test "the diagram has each gill or pore that sheds, and no others" (specimen: Specimen) {
  underside = Underside.grow(specimen.cap(), specimen.habit()) catch NothingGrew(_) { return }
  expected = match underside.growth {
    :gills(all) => all.map(gill => "<path d=\"{path(gill.path)}\"/>")
    :pores(all) => all.map(pore => "<path d=\"{path(pore.mouth)}Z\"/>")
  }

  svg = draw(underside, Sheet.under(underside.cap, Draft {}, 100))
  drawn = svg.lines().filter(line => line.starts_with("<path d=") and not line.contains("stroke"))
  expect drawn.map(line => "{line}").sorted() == expected.sorted()
}
