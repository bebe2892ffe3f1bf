// The circus around the crystal. Nothing here depends on the table, and nothing is drawn on the
// floor of the ring.
import markup
import math { pi, tau }
import ./geometry { Circle, Point, point, step }
import ./paint
import ./svg { Area, number, pair }

fn burst(center: Point, radius: F64, points: Size, depth: F64, fill: Str) -> Html {
  corners = List.filled_by(2 * points, corner => {
    reach = if corner % 2 == 0 { radius } else { radius * depth }
    step(center, F64(corner) * pi / F64(points) - pi / 2, reach)
  })

  svg.polygon(corners, fill)
}

pub fn star(center: Point, radius: F64, fill: Str) -> Html { burst(center, radius, 5, 0.42, fill) }

pub fn rosette(center: Point, radius: F64) -> Html {
  svg.lines([
    burst(center + point(5, 6), radius, 22, 0.86, paint.ink),
    burst(center, radius, 22, 0.86, paint.red),
    svg.disc(center, 0.79 * radius, paint.gold),
    svg.disc(center, 0.76 * radius, paint.deep_red),
  ])
}

// The rays run off the page, so the frame has to be drawn over them.
pub fn sunburst(page: Area, center: Point) -> Html {
  rays = List.filled_by(28, ray => {
    angle = (F64(ray) - 0.25) * tau / 28
    reach = page.width + page.height
    svg.polygon(
      [center, step(center, angle, reach), step(center, angle + pi / 28, reach)],
      paint.straw,
    )
  })

  "<svg width='{number(page.width)}' height='{number(page.height)}'>{svg.rectangle(page, paint.cream)}{rays}</svg>"
}

pub fn frame(page: Area) -> Html {
  svg.lines([
    svg.border(page.inset(14), paint.deep_red, 28),
    svg.border(page.inset(19), paint.gold, 4),
  ])
}

// The scalloped edge of the big top.
pub fn valance(width: F64) -> Html {
  var parts = List<Html>()
  span = (width - 56) / 19
  for flap in 0..19 {
    left = 28 + span * F64(flap)
    (fill, trim) = if flap % 2 == 0 { (paint.red, paint.gold) } else { (paint.gold, paint.red) }
    outline = "M{number(left)},20v42a{number(span / 2)},40 0 0 0 {number(span)},0v-42z"
    parts.push("<path d='{outline}' fill='{fill}' stroke='{paint.deep_red}' stroke-width='3'/>")
    parts.push(star(point(left + span / 2, 64), 18, trim))
  }

  svg.lines(parts)
}

// A curb of painted blocks, around an empty floor.
pub fn ring(floor: Circle) -> Html {
  (center, radius) = (floor.center, floor.radius)
  var parts: List<Html> = [
    svg.disc(center + point(7, 9), radius + 58, paint.ink),
    svg.disc(center, radius + 58, paint.deep_red),
    svg.disc(center, radius + 54, paint.gold),
    svg.disc(center, radius + 47, paint.red),
  ]

  for block in 0..48 {
    angle = F64(block) * tau / 48
    if block % 2 == 0 {
      parts.push(star(step(center, angle, radius + 27), 15, paint.gold))
    } else {
      (left, right) = (angle - pi / 60, angle + pi / 60)
      corners = [
        step(center, left, radius),
        step(center, left, radius + 47.5),
        step(center, angle, radius + 47.5),
        step(center, right, radius + 47.5),
        step(center, right, radius),
      ]
      parts.push(svg.polygon(corners, paint.cream))
    }
  }

  parts.push(svg.disc(center, radius + 7, paint.old_gold))
  parts.push(svg.disc(center, radius, paint.night))
  svg.lines(parts)
}

// A spray of stars along the outside of a circle, with the largest at `angle`.
pub fn spray(circle: Circle, angle: F64) -> Html {
  var parts = List<Html>()
  for place in -3..=3 {
    size = 46 * 0.68.powi(place.abs())
    spot =
      step(circle.center, angle + 0.115 * F64(place) * 0.9.powi(place.abs()), circle.radius + size)
    parts.push(star(spot + point(3, 3), size, paint.ink))
    parts.push(star(spot, size, if place % 2 == 0 { paint.red } else { paint.gold }))
  }

  svg.lines(parts)
}

// A board with scooped corners and an inset rule.
pub fn placard(area: Area, fill: Str, trim: Str) -> Html {
  shadow = Area { ..area, left: area.left + 6, top: area.top + 7 }
  svg.lines([
    "<path d='{scooped(shadow)}' fill='{paint.ink}'/>",
    "<path d='{scooped(area)}' fill='{fill}' stroke='{paint.deep_red}' stroke-width='5'/>",
    "<path d='{scooped(area.inset(12))}' fill='none' stroke='{trim}' stroke-width='3'/>",
  ])
}

fn scooped(area: Area) -> Text {
  (across, down, scoop) = (number(area.width - 44), number(area.height - 44), "a22,22 0 0 0")
  "M{pair(point(area.left + 22, area.top))}h{across}{scoop} 22,22v{down}{scoop} -22,22"
    + "h-{across}{scoop} -22,-22v-{down}{scoop} 22,-22z"
}

// A banner whose swallow tails stick out on both sides of `area`.
pub fn ribbon(area: Area) -> Html {
  var parts = List<Html>()
  for side in [-1.0, 1.0] {
    end = area.middle(18) + point(side * area.width / 2, 0)
    tail = [(-50.0, 0.0), (110.0, 0.0), (72.0, 0.5), (110.0, 1.0), (-50.0, 1.0)]
    parts.push(
      svg.polygon(tail.map(((out, down)) => end + point(side * out, down * area.height)), paint.red)
    )
  }

  parts.push(svg.rectangle(area, paint.deep_red))
  parts.push(svg.border(area.inset(6), paint.gold, 2))
  svg.lines(parts)
}
