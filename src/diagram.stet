// Draws the underside as an SVG picture, whose units are millimeters.
import markup
import ./draft { Draft }
import ./gills { Gill, Kind }
import ./plane { Point, point }
import ./plate { PlacedCap, Plate }
import ./pores { Pore }
import ./sheet { Sheet, usual_pixels }
import ./underside { Underside }

pub fn draw(underside: Underside, sheet: Sheet) -> Text {
  picture(sheet, "The underside of a mushroom cap", draw_cap(underside, pen_for(sheet), ""))
}

pub fn draw_plate(plate: Plate, sheet: Sheet, shows_seeds: Bool = false) -> Text {
  groups = plate.caps.map(cap => draw_placed(cap, shows_seeds))
  picture(sheet, "The undersides of a plate of mushroom caps", Html.join(groups))
}

// A cap is drawn in its own frame, and with the pen of its own diagram, however large the plate is.
fn draw_placed(cap: PlacedCap, shows_seed: Bool) -> Html {
  pen = pen_for(Sheet.under(cap.underside.cap, Draft {}, usual_pixels))
  placement = cap.footprint.placement
  name = "line-{cap.line}"
  title: Html = if shows_seed { "<title>seed {cap.seed()}</title>\n" } else { "" }
  """
    <g id="{name}" transform="translate({placement.at.x} {placement.at.y}) rotate({placement.turn})">
    {title}{draw_cap(cap.underside, pen, "{name}-")}
    </g>

    """
}

fn pen_for(sheet: Sheet) -> F64 { sheet.size().max_abs_component() / 500.0 }

fn picture(sheet: Sheet, title: Str, caps: Html) -> Text {
  size = sheet.size()
  left = number(sheet.corner.x)
  top = number(sheet.corner.y)
  width = number(size.x)
  height = number(size.y)
  svg: Html = """
    <svg xmlns="http://www.w3.org/2000/svg" width="{sheet.columns}" height="{sheet.rows}" viewBox="{left} {top} {width} {height}" stroke-linecap="round" stroke-linejoin="round">
    <title>{title}</title>
    <rect id="paper" x="{left}" y="{top}" width="{width}" height="{height}" fill="#fdfbf6"/>
    {caps}
    {scale_bar(sheet)}
    </svg>

    """
  svg.xml()
}

// Each part's name begins with `prefix`.
fn draw_cap(underside: Underside, pen: F64, prefix: Str) -> Html {
  cap = underside.cap
  growth = match underside.growth {
    :gills(all) => Html.join(draw_gills(all, min(underside.spacing() * 0.2, pen * 1.5), prefix))
    :pores(all) => draw_pores(all, prefix)
  }

  """
    <path id="{prefix}cap" d="{path(cap.rim.corners)}Z" fill="#f4ead7" stroke="#3a2a20" stroke-width="{number(pen)}"/>
    {growth}
    <circle id="{prefix}stem" r="{number(cap.stem_radius)}" fill="#dfcfb2" stroke="#3a2a20" stroke-width="{number(pen)}"/>
    """
}

table ink(kind: Kind) -> Str {
  :full  => "#3a2a20"
  :short => "#a9763f"
  :fork  => "#b23a2b"
}

// Each kind of gill has its own group, so that it's easy to restyle.
fn draw_gills(gills: [Gill], pen: F64, prefix: Str) -> List<Html> {
  Kind.all.map(kind => {
    var lines = List<Html>()
    for gill in gills {
      if gill.kind == kind { lines.push("<path d=\"{path(gill.path)}\"/>\n") }
    }

    """
      <g id="{prefix}{kind.name}-gills" fill="none" stroke="{ink(kind)}" stroke-width="{number(pen)}">
      {lines}</g>

      """
  })
}

fn draw_pores(pores: [Pore], prefix: Str) -> Html {
  var mouths: Html = ""
  for pore in pores { mouths.add("<path d=\"{path(pore.mouth)}Z\"/>\n") }
  "<g id=\"{prefix}pores\" fill=\"#7d5533\">\n{mouths}</g>\n"
}

// A bar of a round length, in the bottom left corner.
fn scale_bar(sheet: Sheet) -> Html {
  // The bar and its label need 64 pens each way. Only a plate can be too narrow for that.
  pen = min(pen_for(sheet), min(sheet.size().x, sheet.size().y) / 64.0)
  room = min(pen * 80.0, sheet.size().x - pen * 32.0)
  length = [50.0, 20.0, 10.0, 5.0, 2.0].first_where(length => length <= room) else 1.0
  start = sheet.corner + point(pen * 16.0, sheet.size().y - pen * 14.0)
  """
    <g id="scale" fill="#3a2a20" font-family="Georgia, serif" font-size="{number(pen * 9.0)}">
    <path d="{path([start, start + point(length, 0)])}" stroke="#3a2a20" stroke-width="{number(pen * 1.5)}" stroke-linecap="butt"/>
    <text x="{number(start.x)}" y="{number(start.y - pen * 5.0)}">{length} mm</text>
    </g>
    """
}

fn path(points: [Point]) -> Text {
  "M" + points.map(at => "{number(at.x)},{number(at.y)}").join(" ")
}

fn number(millimeters: F64) -> Text { millimeters.to_fixed(3) }

expect path([point(1, -2), point(0.12345, 30)]) == "M1.000,-2.000 0.123,30.000"
