// Puts the poster together.
import markup
import math { pi }
import ./acts
import ./bills
import ./callouts
import ./geometry { Circle, Point, point }
import ./ice { Chart }
import ./lettering
import ./ornament
import ./paint
import ./show { Show }
import ./small_print { Notice }
import ./svg { Area }

const width = 1600.0
const floor = Circle { center: point(800, 1020), radius: 640 }

// The centers of the drops stay within this.
const stage = Circle { ..floor, radius: 600 }

const ribbon = Area { left: 250, top: 1676, width: 1100, height: 74 }
const billboard = Area { left: 60, top: 1794, width: width - 120, height: bills.height }

fn boast(center: Point, above: Str, figure: Str, below: Str) -> Html {
  svg.lines([
    ornament.rosette(center, 128),
    lettering.line(above, :cream, 20, center + point(0, -44), 130),
    lettering.line(figure, :gold_wood, 66, center + point(0, 24), 165),
    lettering.line(below, :cream, 20, center + point(0, 60), 130),
  ])
}

fn masthead(show: Show) -> Html {
  count = show.drops.size
  svg.lines([
    lettering.arch("THE ASTOUNDING", :gold_wood, 66, floor.center, 838),
    lettering.arch("INSTANT ICE CHART", :red_wood, 104, floor.center, 724),
    boast(
      point(180, 262),
      "STARRING",
      count.with_commas(),
      if count == 1 { "DROP" } else { "DROPS" },
    ),
    boast(point(width - 180, 262), "WITH BUT", "ONE", "TAP!"),
  ])
}

pub fn draw(show: Show) -> Text {
  chart = Chart(show, stage)
  found = acts.find(show)
  notice = Notice(show, ice.count_hidden(show, chart), billboard.width)
  key = Area { ..billboard, top: billboard.bottom() + 28, height: small_print.key_height }
  footer = Area { ..key, top: key.bottom(), height: notice.height() }
  page = Area { left: 0, top: 0, width, height: footer.bottom() + 56 }
  curb = Circle { ..floor, radius: floor.radius + 80 }
  svg.document(page, "The Astounding Instant Ice Chart", lettering.fonts, [
    ornament.sunburst(page, floor.center),
    ornament.valance(width),
    ornament.frame(page),
    ornament.ring(floor),
    ornament.spray(curb, 0.22 * pi),
    ornament.spray(curb, 0.78 * pi),
    masthead(show),
    bills.tapped(show, ribbon),
    bills.draw(show, found, billboard),
    small_print.key(show.drops.size, chart.scale, key),
    notice.draw(footer),
    ice.draw(show, chart, paint.night),
    callouts.draw(show, chart, found, floor),
  ])
}
