// The pieces of SVG that the poster is made from.
import markup
import ./geometry { Point }

// Hundredths of a pixel are finer than any print.
pub fn number(value: F64) -> Text { "{value.round_to(2) + 0}" }

pub fn pair(spot: Point) -> Text { "{number(spot.x)},{number(spot.y)}" }

pub fn polygon(corners: [Point], fill: Str) -> Html {
  points = corners.map(corner => pair(corner)).join(" ")
  "<polygon points='{points}' fill='{fill}'/>"
}

pub fn disc(center: Point, radius: F64, fill: Str) -> Html {
  "<circle cx='{number(center.x)}' cy='{number(center.y)}' r='{number(radius)}' fill='{fill}'/>"
}

// Puts each part on a line of its own.
pub fn lines(parts: [Html]) -> Html { Html.join(parts.map(part => line(part))) }

fn line(part: Html) -> Html { "{part}\n" }

pub fn document(width: F64, height: F64, title: Str, body: [Html]) -> Text {
  (across, down) = (number(width), number(height))
  image: Html = """
    <svg xmlns='http://www.w3.org/2000/svg' viewBox='0 0 {across} {down}'>
    <title>{title}</title>
    {lines(body)}</svg>

    """
  image.xml()
}
