// Points out the acts in the ring. All of this is gold, and its lines are dashed, so that it can't
// be taken for ice.
import markup
import math { tau }
import ./acts { Acts }
import ./geometry { Circle, Point, Segment, distance, point, step }
import ./ice { Chart }
import ./lettering
import ./paint
import ./show { Show }
import ./svg { number, pair }

const type_size = 21.0

// A label leads to a hoop, or if the radius is 0, straight to the hoop's center.
data Callout { label: Str, hoop: Circle }

fn callouts(show: Show, chart: Chart, found: Acts?) -> List<Callout> {
  radius = chart.drop_radius + 9
  tap = Callout { label: "THE TAP", hoop: Circle { center: chart.spots[0], radius } }
  billed = found else return [tap]
  (pair_needle, leap) = (needle(show, chart, billed.pair), needle(show, chart, billed.leap))

  // In a small table, the Pair may be too far apart for one hoop.
  half = distance(pair_needle.from, pair_needle.to) / 2
  pair_radius = if half < 30 { half + radius } else { 0.0 }
  [
    Callout { label: "THE LAST DROP", hoop: Circle { center: chart.spots[billed.last], radius } },
    Callout { label: "THE LEAP", hoop: Circle { center: leap.from.mix(leap.to, 0.5), radius: 0 } },
    Callout {
      label: "THE PAIR",
      hoop: Circle { center: pair_needle.from.mix(pair_needle.to, 0.5), radius: pair_radius },
    },
    tap,
  ]
}

fn needle(show: Show, chart: Chart, turn: Size) -> Segment {
  Segment { from: chart.spots[show.drops[turn].anchor], to: chart.spots[turn] }
}

// The line through the middle of a label's letters.
fn spine(label: Str, center: Point) -> Segment {
  half = point(lettering.width(label, type_size) / 2, 0)
  Segment { from: center - half, to: center + half }
}

fn is_near(first: Segment, second: Segment, margin: F64) -> Bool {
  first.crosses(second)
    or min(first.distance_to(second.from), first.distance_to(second.to)) < margin
    or min(second.distance_to(first.from), second.distance_to(first.to)) < margin
}

// Finds a place on the floor for a label, close to its hoop and clear of what's been drawn.
fn find_room(callout: Callout, floor: Circle, needles: [Segment], taken: [Segment]) -> Segment {
  target = callout.hoop.center
  var best = spine(callout.label, floor.center), least = F64.infinity()
  for reach in [55.0, 85.0, 120.0, 160.0, 210.0, 270.0, 350.0, 450.0] {
    for direction in 0..24 {
      center = step(target, F64(direction) * tau / 24, callout.hoop.radius + reach)
      label = spine(callout.label, center)
      farthest = max(distance(label.from, floor.center), distance(label.to, floor.center))
      if farthest > floor.radius - type_size { continue }
      if label.distance_to(target) < callout.hoop.radius + 40 { continue }

      leader = Segment { from: target, to: center }
      covered = 400 * needles.count(other => is_near(label, other, 26))
        + 4000 * taken.count(other => is_near(label, other, 32))
      crossed = 15 * needles.count(other => is_near(leader, other, 6))
        + 200 * taken.count(other => leader.crosses(other))
      cost = reach + F64(covered + crossed)
      if cost < least { (best, least) = (label, cost) }
    }
  }

  best
}

fn Callout.draw(self, label: Segment) -> Html {
  (target, center) = (@hoop.center, label.from.mix(label.to, 0.5))
  nearest = point(target.x.clamp(label.from.x, label.to.x), center.y).mix(center, 0.3)
  along = (nearest - target).normalize_or_zero()
  (from, to) = (target + along.scale(max(@hoop.radius, 6)), nearest - along.scale(22))
  """
    <g fill='none' stroke='{paint.gold}' stroke-width='1.8' stroke-dasharray='5 4'>
    <circle cx='{number(target.x)}' cy='{number(target.y)}' r='{number(@hoop.radius)}'/>
    <path d='M{pair(from)}L{pair(to)}'/>
    </g>
    {lettering.line(@label, :gold, type_size, center + point(0, 0.36 * type_size), 400)}
    """
}

pub fn draw(show: Show, chart: Chart, found: Acts?, floor: Circle) -> Html {
  needles = List.filled_by(show.drops.size, turn => needle(show, chart, turn))
  var taken = List<Segment>(), parts = List<Html>()
  for callout in callouts(show, chart, found) {
    label = find_room(callout, floor, needles, taken)
    taken.push(label)
    taken.push(Segment { from: callout.hoop.center, to: label.from.mix(label.to, 0.5) })
    parts.push(callout.draw(label))
  }

  "<g id='callouts' pointer-events='none'>{svg.lines(parts)}</g>"
}
