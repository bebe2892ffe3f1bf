// The pieces of SVG that the poster is made from.
import markup
import ./geometry { Point }

// Hundredths of a pixel are finer than any print.
pub fn number(value: F64) -> Text { "{value.round_to(2) + 0}" }

pub fn pair(spot: Point) -> Text { "{number(spot.x)},{number(spot.y)}" }

pub fn polygon(corners: [Point], fill: Str) -> Html {
  points = corners.map(corner => pair(corner)).join(" ")
  "<polygon points='{points}' fill='{fill}'/>"
}

pub fn disc(center: Point, radius: F64, fill: Str) -> Html {
  "<circle cx='{number(center.x)}' cy='{number(center.y)}' r='{number(radius)}' fill='{fill}'/>"
}

pub data Area { left: F64, top: F64, width: F64, height: F64 }

pub fn Area.bottom(self) -> F64 { @top + @height }

pub fn Area.inset(self, by: F64) -> Area {
  Area { left: @left + by, top: @top + by, width: @width - 2 * by, height: @height - 2 * by }
}

// Returns the point on the center line that's this far below the top.
pub fn Area.middle(self, down: F64) -> Point { Point { x: @left + @width / 2, y: @top + down } }

fn Area.outline(self) -> Text {
  "M{number(@left)},{number(@top)}h{number(@width)}v{number(@height)}h{number(-@width)}z"
}

pub fn rectangle(area: Area, fill: Str) -> Html { "<path d='{area.outline()}' fill='{fill}'/>" }

pub fn border(area: Area, stroke: Str, thickness: F64) -> Html {
  "<path d='{area.outline()}' fill='none' stroke='{stroke}' stroke-width='{number(thickness)}'/>"
}

// Puts each part on a line of its own.
pub fn lines(parts: [Html]) -> Html { Html.join(parts.map(part => line(part))) }

fn line(part: Html) -> Html { "{part}\n" }

pub fn document(page: Area, title: Str, fonts: Str, body: [Html]) -> Text {
  (across, down) = (number(page.width), number(page.height))
  image: Html = """
    <svg xmlns='http://www.w3.org/2000/svg' viewBox='0 0 {across} {down}' font-family='{fonts}' font-weight='bold'>
    <title>{title}</title>
    {lines(body)}</svg>

    """
  image.xml()
}
