// Draws spot diagrams as SVG, with a row for each field, before on the left and after on the right.
import markup
import ./beams
import ./design { Design }
import ./glass { Color }
import ./picture { Picture }
import ./report { micrometers }

// These are in pixels.
const box = 280
const margin = 24
const heading_height = 84
const row_height = box + 44

table paint(color: Color) -> Str {
  :blue  => "#2563eb"
  :green => "#16a34a"
  :red   => "#dc2626"
}

pub fn draw(before: Design, after: Design) -> Text {
  width = 2 * box + 3 * margin
  height = heading_height + after.lens.fields.size * row_height
  svg: Html = """
    <svg xmlns="http://www.w3.org/2000/svg" width="{width}" height="{height}" font-family="sans-serif" font-size="13">
    <title>Spot diagrams</title>
    <rect width="{width}" height="{height}" fill="white"/>
    {legend()}
    {column("Before", before, margin)}
    {column("After", after, box + 2 * margin)}
    </svg>

    """
  svg.xml()
}

fn legend() -> List<Html> {
  var entries = List<Html>()
  for at, color in Color.all {
    entries.push("""
      <circle cx="{margin + 4 + 100 * at}" cy="20" r="4" fill="{paint(color)}"/>
      <text x="{margin + 14 + 100 * at}" y="25">{color.nanometers} nm</text>
      """)
  }

  entries
}

// A column has one scale, so that its fields can be compared. The two columns don't share it, since
// a rough design's spots may be hundreds of times as large.
fn column(title: Str, design: Design, left: Int) -> Html {
  farthest = design.picture.errors().map(error => max(error.x.abs(), error.y.abs())).max()
    else panic("a design has a ray that arrives")
  span = box_span(farthest)
  panels = List.filled_by(design.lens.fields.size, field => panel(design, field, span, left))
  """
    <text x="{left}" y="56" font-size="18" font-weight="bold">{title}</text>
    <text x="{left}" y="74" fill="#555">Each box is {(span * 1000.0).round_to(6)} µm across.</text>
    {panels}
    """
}

// Returns a round width in millimeters that holds a spot that reaches this far from its center.
fn box_span(farthest: F64) -> F64 {
  needed = max(2.1 * farthest, 1e-6)
  decade = 10.0.pow(needed.log10().floor())
  decade
    * ([1.0, 1.5, 2.0, 3.0, 4.0, 5.0, 6.0, 8.0].first_where(step => step * decade >= needed)
      else 10.0)
}

fn panel(design: Design, field: Int, span: F64, left: Int) -> Html {
  top = heading_height + field * row_height
  spot = design.picture.spot(field)
  blur: Text = if spot.blur() is some(known) { "blur {micrometers(known)} µm" } else { "dark" }
  """
    <rect x="{left}" y="{top}" width="{box}" height="{box}" fill="none" stroke="#999"/>
    <line x1="{left}" x2="{left + box}" y1="{top + box / 2}" y2="{top + box / 2}" stroke="#e5e5e5"/>
    <line x1="{left + box / 2}" x2="{left + box / 2}" y1="{top}" y2="{top + box}" stroke="#e5e5e5"/>
    {dots(spot, F64(box) / span, left + box / 2, top + box / 2)}
    <text x="{left}" y="{top + box + 20}">{design.lens.fields[field]}°: {blur}, {spot.tally().arrived} of {spot.fates.size} rays</text>

    """
}

// Where the colors land together, each later dot is smaller, so that it doesn't hide the others.
table dot_radius(color: Color) -> F64 {
  :blue  => 2.2
  :green => 1.7
  :red   => 1.2
}

fn dots(spot: Picture, scale: F64, center_x: Int, center_y: Int) -> List<Html> {
  errors = spot.errors()
  var dots = List<Html>()
  for ray, fate in spot.fates {
    if fate is not :arrived(_) { continue }
    error = errors[dots.size]
    x = (F64(center_x) + error.x * scale).round_to(2)
    y = (F64(center_y) - error.y * scale).round_to(2)
    color = beams.color_of(ray)
    dots.push("<circle cx=\"{x}\" cy=\"{y}\" r=\"{dot_radius(color)}\" fill=\"{paint(color)}\"/>\n")
  }

  dots
}
