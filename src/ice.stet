// Draws the crystal. Every shape made here is a row or the needle that seized one, and nothing else
// in the ring may have these colours.
import markup
import math { pi }
import ./geometry { Circle, Point, distance, point, step }
import ./mention { Mention }
import ./pose { pose }
import ./show { Show }
import ./svg

pub data Colour { red: u8, green: u8, blue: u8 }

pub fn Colour.hex(self) -> Text { "#{@red.hex(2)}{@green.hex(2)}{@blue.hex(2)}" }

// The side of a needle that faces away from the light.
fn Colour.shaded(self) -> Colour {
  Colour { red: @red - @red / 3, green: @green - @green / 3, blue: @blue - @blue / 5 }
}

// From the first drop to the last: white, aqua, sky, blue, violet and orchid.
const ramp = [
  Colour { red: 255, green: 255, blue: 255 },
  Colour { red: 140, green: 255, blue: 235 },
  Colour { red: 70, green: 215, blue: 255 },
  Colour { red: 100, green: 155, blue: 255 },
  Colour { red: 170, green: 135, blue: 255 },
  Colour { red: 235, green: 125, blue: 255 },
]

fn blend(from: u8, to: u8, part: u8) -> u8 {
  u8((Int(from) * (256 - Int(part)) + Int(to) * part) / 256)
}

pub fn colour(turn: Size, count: Size) -> Colour {
  require turn < count

  // Ice is never red or gold.
  claim result.blue >= 235 and result.blue >= result.red

  if turn + 1 == count and turn > 0 { return ramp[ramp.size - 1] }
  progress = if turn == 0 { 0 } else { turn * (ramp.size - 1) * 256 / (count - 1) }
  (from, to, part) = (ramp[progress / 256], ramp[progress / 256 + 1], u8(progress % 256))
  Colour {
    red: blend(from.red, to.red, part),
    green: blend(from.green, to.green, part),
    blue: blend(from.blue, to.blue, part),
  }
}

// The crystal on the page: where each drop lies by its turn, and the pixels in a gap of 1.
pub data Chart { spots: List<Point>, scale: F64, drop_radius: F64 }

pub fn Chart.new(show: Show, ring: Circle) -> Chart {
  posed = pose(show.drops)
  bounds = geometry.enclose(posed)

  // If all the rows are the same, there's no length to fit, and any scale is honest.
  scale = if bounds.radius > 0 { ring.radius / bounds.radius } else { ring.radius }
  gaps = show.drops.map(drop => drop.bond.gap()).filter(gap => gap > 0).sorted()
  typical_length = scale * (gaps.get(gaps.size / 2) else 1)

  // Drops are sized to suit their needles, but a crowd needs smaller ones.
  elbow_room = 75 / F64(posed.size).sqrt()
  Chart {
    spots: posed.map(spot => ring.center + (spot - bounds.center).scale(scale)),
    scale,
    drop_radius: (0.14 * typical_length).clamp(
      elbow_room.clamp(0.7, 7),
      (1.5 * elbow_room).clamp(0.7, 11),
    ),
  }
}

// A needle is a shard with two facets, whose points are at the centers of its two drops.
fn needle(from: Point, to: Point, half_width: F64, tint: Colour) -> Html {
  length = distance(from, to)
  across = (to - from).perpendicular().scale(min(half_width / length, 0.25))
  shoulder = from.mix(to, 0.3)
  outline = svg.polygon([from, shoulder + across, to, shoulder - across], tint.hex())
  dark_side = if across.x + across.y > 0 { shoulder + across } else { shoulder - across }
  shade = svg.polygon([from, dark_side, to], tint.shaded().hex())
  "<g class='needle' stroke='{tint.hex()}'>{outline}{shade}</g>"
}

fn hexagon(center: Point, radius: F64) -> List<Point> {
  List.filled_by(6, corner => step(center, F64(corner) * pi / 3, radius))
}

// A drop's size and the width of its dark edge, as parts of the usual radius.
data Nest { size: F64, edge: F64 }

// Twins and near twins share a spot, so each is drawn inside the one before it. Here, a near twin
// is within half a radius of the eldest. `touching` in pose.stet has to take in all such drops.
fn nesting(show: Show, chart: Chart) -> List<Nest> {
  var eldest = List<Size>(), remaining = List.filled(show.drops.size, 0)
  for turn, drop in show.drops {
    elder = if turn == 0 { turn } else { eldest[drop.anchor] }
    would_hide = distance(chart.spots[turn], chart.spots[elder]) < 0.5 * chart.drop_radius
    eldest.push(if would_hide { elder } else { turn })
    remaining[eldest[turn]] += 1
  }

  family_sizes = copy remaining
  var nests = List<Nest>()
  for family in eldest {
    remaining[family] -= 1
    spacing = min(0.7, 2.5 / F64(family_sizes[family]))
    nests.push(Nest { size: 1 + spacing * F64(remaining[family]), edge: spacing / 4.5 })
  }

  nests
}

// Returns the drops' turns with the largest first, or a nest would cover the drops beside it.
fn painting_order(nests: [Nest]) -> List<Int> {
  List.filled_by(nests.size, turn => turn).sorted_by(turn => -nests[turn].size)
}

// It has its colour within the hexagon of radius `inner`, and its edge ends at `outer`.
data PaintedDrop { center: Point, inner: F64, outer: F64 }

// Corners are written to a hundredth of a pixel, so a sliver this thin may not be painted at all.
const sliver = 0.02

fn PaintedDrop.covers(self, spot: Point) -> Bool {
  (across, down) = ((spot.x - @center.x).abs(), (spot.y - @center.y).abs() / 3.0.sqrt())
  max(across + down, 2 * down) < @outer + sliver
}

// Needles can't be stretched to make room, so a crowd may bury some drops. This counts those that
// have every corner covered, which takes in all that can't be seen.
pub fn count_hidden(show: Show, chart: Chart) -> Int {
  nests = nesting(show, chart)
  painted = painting_order(nests).map(turn => {
    radius = nests[turn].size * chart.drop_radius
    rim = nests[turn].edge * chart.drop_radius / 3.0.sqrt()
    PaintedDrop { center: chart.spots[turn], inner: radius - rim, outer: radius + rim }
  })

  var hidden = 0
  for at, drop in painted {
    corners = hexagon(drop.center, drop.inner)
    if corners.all(corner => painted[at + 1..].any(above => above.covers(corner))) { hidden += 1 }
  }

  hidden
}

fn caption(show: Show, turn: Size) -> Text {
  own = Mention(show.row(turn)).in_full()
  if turn == 0 { return "{own}: tapped" }
  "{own}: drop {turn + 1}, seized by {Mention(show.row(show.drops[turn].anchor)).in_full()}"
}

// `floor` is the colour behind the crystal.
pub fn draw(show: Show, chart: Chart, floor: Str) -> Html {
  var needles = List<Html>(), drops = List<Html>()
  nests = nesting(show, chart)
  for turn, nest in nests {
    (from, to) = (chart.spots[show.drops[turn].anchor], chart.spots[turn])
    tint = colour(turn, show.drops.size)
    if from != to {
      needles.push(needle(from, to, 0.85 * chart.drop_radius, tint))
    }

    face = svg.polygon(hexagon(to, nest.size * chart.drop_radius), tint.hex())
    rim = svg.number(nest.edge * chart.drop_radius)
    drops.push(
      "<g class='drop' stroke-width='{rim}'><title>{caption(show, turn)}</title>{face}</g>"
    )
  }

  edge = svg.number(0.16 * chart.drop_radius)
  """
    <g id='ice' stroke-width='{edge}' stroke-linejoin='round'>
    <filter id='glow' filterUnits='userSpaceOnUse'><feGaussianBlur stdDeviation='7'/><feMerge><feMergeNode/><feMergeNode in='SourceGraphic'/></feMerge></filter>
    <g filter='url(#glow)'>
    {svg.lines(needles)}</g>
    <g stroke='{floor}'>
    {svg.lines(painting_order(nests).map(turn => drops[turn]))}</g>
    </g>
    """
}
