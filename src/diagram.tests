import colors
import ./cap { Cap, CapSize, Description, Percent }
import ./outline { Radius }
import ./overlay { Diagram }
import ./recipe { Recipe }
import ./sheet { Pixels, Side }
import ./specimens { Specimen }
import ./underside { NothingGrew }

test "the diagram has each gill or pore that sheds, and no others" (specimen: Specimen) {
  underside = Underside.grow(specimen.cap()) catch NothingGrew(_) { return }
  expected = match underside.growth {
    :gills(all) => all.map(gill => "<path d=\"{path(gill.path)}\"/>")
    :pores(all) => all.map(pore => "<path d=\"{path(pore.mouth)}Z\"/>")
  }

  svg = draw(underside, Sheet.under(underside.cap, Draft {}, 100))
  drawn = svg.lines().filter(line => line.starts_with("<path d=") and not line.contains("stroke"))
  expect drawn.map(line => "{line}").sorted() == expected.sorted()
}

fn expect_true_scale_bar(svg: Str, prefix: Str = "") {
  drawn = Diagram.read(svg, prefix) else panic("the diagram has no frame or no scale")
  [start, end] = drawn.scale_bar else panic("the bar isn't one line")
  expect svg.contains(">{(end - start).length().round()} mm<")
  for at in [start, end] {
    expect at.max(drawn.corner).min(drawn.corner + drawn.size) == at
  }
}

test "the scale bar isn't cut short on a narrow sheet" {
  radii = List.filled_by(120, index => if index % 60 == 0 { Radius(100) } else { Radius(1) })
  cap = Cap.new(Description { outline: :custom(radii), size: 72, stem_width: 0.5, spacing: 0.3 })
  sheet = Sheet.under(cap, Draft { strength: 100, toward: 0 }, 400)
  expect_true_scale_bar(draw(Underside.grow(cap), sheet))
}

test "the scale bar is whole and true to its label on any sheet" (
  size: CapSize,
  width: Radius,
  strength: Percent,
  pixels: Pixels,
) {
  underside = Underside.grow(Cap.new(Description { size: 5 }))
  for across in [width, Radius(0.1)] {
    radii = List.filled_by(120, index => if index % 60 == 0 { Radius(100) } else { across })
    cap = Cap.new(Description { outline: :custom(radii), size, stem_width: 0.5 })
    for toward in [0.0, 45.0, 90.0] {
      expect_true_scale_bar(draw(underside, Sheet.under(cap, Draft { strength, toward }, pixels)))
    }
  }
}

fn laid_out(contents: Str, size: Point) -> Plate {
  Plate.lay_out(contents, Recipe { color: colors.rgb(0, 0, 0), hours: 1 }, size)
}

const three_caps = """
  # Three caps
  --at 500,400 --size 150 --spacing 5

  --at 20.25,30 --turn -12.5 --size 8 --spacing 0.4 --outline fan
  --at 900,100 --size 20 --pores
  """

test "each cap of a plate is a group that holds its own diagram's parts, with its own pens" {
  plate = laid_out(three_caps, point(1000, 600))
  svg = draw_plate(plate, Sheet.of_size(plate.size, 100))
  (index, name, transform) = each(
    (0, "line-2", "translate(500 400) rotate(0)"),
    (1, "line-4", "translate(20.25 30) rotate(-12.5)"),
    (2, "line-5", "translate(900 100) rotate(0)"),
  )
  underside = plate.caps[index].underside
  own = draw(underside, Sheet.under(underside.cap, Draft {}, 100)).lines().map(line => "{line}")
  parts = own[3..own.size - 5].join("\n").replace(` id="`, " id=\"{name}-")
  expect parts.contains("{name}-cap") and parts.contains("{name}-stem")
  expect svg.contains("<g id=\"{name}\" transform=\"{transform}\">\n{parts}\n</g>")
}

test "a plate's diagram has one scale bar, and uses no name twice" {
  plate = laid_out(three_caps, point(1000, 600))
  svg = draw_plate(plate, Sheet.of_size(plate.size, 100))
  names = svg.split_text(` id="`).map(rest => "{rest.cut('"').0}")[1..].sorted()
  expect names.size == 18 and Set.of(names).size == 18
  expect names.has("scale") and svg.count(" mm<") == 1
}

test "a plate's scale bar and its label are whole on any sheet" (side: Side, pixels: Pixels) {
  plate = laid_out("--at 10,10 --size 5", point(20, 20))
  for other in [20.0, 297.0, 1000.0] {
    for size in [point(side, other), point(other, side)] {
      sheet = Sheet.of_size(size, pixels)
      svg = draw_plate(plate, sheet)
      expect_true_scale_bar(svg, "line-1-")

      // No letter is wider or taller than the font's size.
      font = attribute(svg, `font-size="`)
      expect attribute(svg, `<text x="`) + 5.0 * font <= sheet.size().x
      expect attribute(svg.cut_text("<text").1 else "", ` y="`) >= font
    }
  }
}

fn attribute(svg: Str, opening: Str) -> F64 {
  (svg.cut_text(opening).1 else "").cut('"').0.to_float() else panic("there's no such number")
}
