// Puts the poster together.
import ./geometry { Circle, point }
import ./ice { Chart }
import ./show { Show }
import ./svg

const width = 1600.0
const night = "#0a1030"

// The crystal's drops stay within `stage`.
const stage = Circle { center: point(800, 800), radius: 590 }

pub fn draw(show: Show) -> Text {
  chart = Chart(show, stage)
  svg.document(width, width, "The Astounding Instant Ice Chart", [
    svg.disc(stage.center, stage.radius + 45, night),
    ice.draw(show, chart, night),
  ])
}
