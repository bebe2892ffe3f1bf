// Lays the crystal out like frost on a window. It's cut into fronds, each a chain of needles along
// a faceted arc, and the bulkiest are placed first. Only angles are chosen here: every needle is as
// long as its gap.
import math { pi, tau }
import ./freeze { Drop }
import ./geometry { Circle, Point, Segment, distance, point, step }
import ./meetings { Meeting, find_meetings }

// What grows from one drop. `reach` is the longest chain and `bulk` is the total length, both with
// the drop's own needle. The `heir` carries on the longest chain, and `side_reach` is the next
// longest.
data Growth { length: F64, reach: F64, bulk: F64, heir: Size? = none, side_reach: F64 = 0 }

fn survey(drops: [Drop]) -> List<Growth> {
  var growths = drops.map(drop => {
    length = drop.bond.gap()
    Growth { length, reach: length, bulk: length }
  })

  for turn in reverse 1..drops.size {
    child = growths[turn]
    edit anchor = growths[drops[turn].anchor]
    anchor.bulk += child.bulk
    if anchor.heir is none or anchor.length + child.reach > anchor.reach {
      anchor.side_reach = anchor.reach - anchor.length
      anchor.reach = anchor.length + child.reach
      anchor.heir = turn
    } else {
      anchor.side_reach = max(anchor.side_reach, child.reach)
    }
  }

  growths
}

// Returns the length of the longest way through the crystal, from tip to tip.
fn measure_longest_chain(growths: [Growth]) -> F64 {
  growths.map(growth => growth.reach - growth.length + growth.side_reach).max()
    else panic("a crystal has its tapped drop")
}

// A chain of drops, by their turns, which grows from the drop at turn `base`.
data Frond { base: Size, turns: List<Size>, growths: List<Growth> }

fn Frond.reach(self) -> F64 { @growths[0].reach }
fn Frond.bulk(self) -> F64 { @growths[0].bulk }

// A frond comes after the one that it grows from, which is bulkier or else froze earlier.
fn cut_fronds(drops: [Drop], growths: [Growth]) -> List<Frond> {
  var fronds = List<Frond>()
  for first in 1..drops.size {
    base = drops[first].anchor
    if base != 0 and growths[base].heir == first { continue }
    var turns: List<Size> = [first], last: Size = first
    while growths[last].heir is some(heir) {
      turns.push(heir)
      last = heir
    }

    fronds.push(Frond { base, turns, growths: turns.map(turn => growths[turn]) })
  }

  fronds.sorted_by(frond => -frond.bulk())
}

// A frond leaves its base at the angle `fork`, and bends through `curl`, a facet at a time.
data Shape { fork: F64, curl: F64 }

const facet = pi / 6

// Ice likes to branch at 60 degrees. The likeliest shapes come first, to cut the search short.
const fork_degrees = [60.0, 120.0, 30.0, 90.0, 150.0, 180.0, 45.0, 75.0, 15.0, 105.0, 135.0, 165.0]
const curls = [0.0, 0.4, -0.4, 0.8, -0.8, 1.3, -1.3, 1.9, -1.9, 2.6, -2.6, 3.4, -3.4, 4.2, -4.2]

// A lone needle can't bend. Each drop along a frond is a joint, and lets it curl two steps further
// to either side.
fn Frond.possible_curls(self) -> [F64] { curls.first_items(1 + 4 * (@turns.size - 1)) }

// How unlike ice a shape looks. From the tapped drop, fronds would rather point away from the
// first.
fn Shape.ugliness(self, frond: Frond) -> F64 {
  degrees = @fork.to_degrees().abs().round()
  curling = 0.12 * @curl.abs()
  if frond.base == 0 { return curling + (180 - degrees) / 400 }
  curling + if degrees == 60 { 0.0 } else if degrees == 120 { 0.9 } else { 0.5 + degrees / 150 }
}

data Placement { spot: Point, heading: F64 }

fn Frond.follow(self, base: Placement, shape: Shape) -> List<Placement> {
  var path = List<Placement>(), spot = base.spot, bend = 0.0
  for at, growth in @growths {
    if at > 0 and shape.curl != 0 {
      bend += shape.curl * (@growths[at - 1].length + growth.length) / (2 * @reach())
    }

    heading = base.heading + shape.fork + (bend / facet).round() * facet
    spot = step(spot, heading, growth.length)
    path.push(Placement { spot, heading })
  }

  path
}

// Joins needles that are in line into strokes, so that even a huge frond has only a few to test.
fn Frond.strokes(self, base: Point, path: [Placement]) -> List<Segment> {
  var strokes = List<Segment>(), from = base
  for at, placement in path {
    is_corner = at + 1 == path.size or path[at + 1].heading != placement.heading
    if is_corner or distance(from, placement.spot) > @reach() / 8 {
      strokes.push(Segment { from, to: placement.spot })
      from = placement.spot
    }
  }

  strokes
}

// Widens a circle to hold a frond, and some room for what will grow from it.
fn Frond.widen(self, circle: Circle, path: [Placement]) -> Circle {
  var widened = circle
  for at, placement in reverse path {
    room = Circle { center: placement.spot, radius: 0.45 * @growths[at].side_reach }
    widened = widened.joined(room)
  }

  widened
}

// Lying along another needle would hide it, which is even worse than crossing it.
const crossing_cost = 300.0
const hiding_cost = 3000.0

// A stroke that's been placed, and how far it is from the base of the frond that's being tried.
data Neighbor { away: F64, stroke: Segment }

// Compares how far a stroke is from its frond's base with how close it comes to other ice. It's 1
// in the open, and it doesn't depend on the frond's size. The neighbors come nearest first, and the
// search stops once the pinch is over `limit`.
fn pinch(base: Point, stroke: Segment, neighbors: [Neighbor], limit: F64) -> F64 {
  var worst = 1.0
  out = distance(base, stroke.to)
  farthest = max(out, distance(base, stroke.from))
  for neighbor in neighbors {
    if worst > limit or neighbor.away > farthest + out / worst { break }
    other = neighbor.stroke
    if stroke.crosses(other) { worst = max(worst, crossing_cost) }
    clearance = other.distance_to(stroke.to)
    if out > worst * clearance { worst = out / clearance }
    other_out = min(distance(base, other.to), out)
    other_clearance = stroke.distance_to(other.to)
    if other_out > worst * other_clearance { worst = other_out / other_clearance }
  }

  min(worst, hiding_cost)
}

// Returns a frond's mean pinch, or some number over `limit` as soon as it's known to be over.
fn Frond.crowding(self, strokes: [Segment], neighbors: [Neighbor], limit: F64) -> F64 {
  var total = 0.0
  for stroke in strokes {
    if total > limit { break }
    share = distance(stroke.from, stroke.to) / @reach()
    pinched = pinch(strokes[0].from, stroke, neighbors, (limit - total) / share)
    total += if pinched >= crossing_cost { pinched } else { pinched * share }
  }

  total
}

// In a crystal of up to this many drops, needles that meet are always kept apart. There every
// heading is on a grid of 15 degrees, so each of the 18 other needles rules out at most one of a
// straight frond's 23 forks, and some shape is always left.
const small_crystal = 20

// Needles meet across a gap of up to this part of the crystal's longest chain. It stands in for the
// near twins that ice.stet nests, which it finds in pixels, once there's a pose and so a scale. The
// longest chain spans the stage at least, so this comes to about 24 pixels or more, and a drop is
// at most 22 wide. So it takes in any drops that are nested, or even touch.
const touching = 0.02

// A small crystal keeps to its grid, and never lets one of its meetings be too narrow. A large one
// may use any angle.
type Discipline = small(meetings: List<Meeting>) | large

fn choose_discipline(drops: [Drop], longest_chain: F64) -> Discipline {
  if drops.size > small_crystal { return :large }
  :small(find_meetings(drops, touching * longest_chain))
}

// A crystal that's being laid out. It tries to keep its `extent` within `ring_radius`.
type Layout {
  ring_radius: F64,
  discipline: Discipline,
  placements: List<Placement?>,  // By turn. A drop has none until its frond is placed.
  extent: Circle,
  strokes: List<Segment> = [],
  crowding: F64 = 0,
}

// Each tapped row starts off in a direction of its own.
const golden_angle = pi * (3 - 5.0.sqrt())

fn Layout.new(drops: [Drop], ring_radius: F64, discipline: Discipline) -> Layout {
  start = Placement {
    spot: point(0, 0),
    heading: (F64(drops[0].row) * golden_angle).floor_mod(tau),
  }

  Layout {
    ring_radius,
    discipline,
    placements: List.filled_by(drops.size, turn => if turn == 0 { some(start) } else { none }),
    extent: Circle { center: start.spot, radius: 0 },
  }
}

fn Layout.base_of(self, frond: Frond) -> Placement {
  @placements[frond.base] else panic("a frond comes after the one that it grows from")
}

// Returns the heading that a needle would have if a frond took this path, unless it's yet to come.
fn Layout.heading(self, turn: Size, frond: Frond, path: [Placement]) -> F64? {
  if @placements[turn] is some(placement) { return placement.heading }
  path[try frond.turns.find(turn)].heading
}

fn Layout.would_lie_along(self, frond: Frond, path: [Placement]) -> Bool {
  @discipline is :small(meetings) and meetings.any(meeting => {
    @heading(meeting.earlier, frond, path) is some(earlier)
      and @heading(meeting.later, frond, path) is some(later)
      and meeting.is_too_narrow(earlier, later)
  })
}

data Trial { shape: Shape, cost: F64 = F64.infinity(), crowding: F64 = 0 }

// Tries a shape for a frond, and keeps it in `best` if it's better.
fn Layout.audition(self, frond: Frond, shape: Shape, neighbors: [Neighbor], edit best: Trial) {
  // A bushy frond cares more about room than a bare one does.
  bushiness = (frond.bulk() / frond.reach()).sqrt()
  var cost = shape.ugliness(frond)
  if cost + bushiness > best.cost { return }

  base = @base_of(frond)
  path = frond.follow(base, shape)
  if @would_lie_along(frond, path) { return }
  overflow = frond.widen(@extent, path).radius - max(@ring_radius, @extent.radius)
  if overflow > 0 {
    cost += 20 * overflow / (frond.reach() * @ring_radius).sqrt()
  }

  limit = (best.cost - cost) / bushiness
  crowding = frond.crowding(frond.strokes(base.spot, path), neighbors, limit)
  if crowding < limit {
    best = Trial { shape, cost: cost + bushiness * crowding, crowding }
  }
}

// A needle that forks from another has a pinch of 1 over the sine of their angle, which is about 4
// at the grid's 15 degrees. This is the pinch at about 10, so the grid has left no good angle.
const cramped = 6.0

fn Layout.choose_shape(self, frond: Frond) -> Trial {
  var best = Trial { shape: Shape { fork: 0, curl: 0 } }
  if frond.reach() == 0 { return best }

  base = @base_of(frond).spot
  var neighbors = List<Neighbor>()
  for stroke in @strokes {
    away = stroke.distance_to(base)
    if away < 2 * frond.reach() { neighbors.push(Neighbor { away, stroke }) }
  }

  neighbors.sort_by(neighbor => neighbor.away)
  for curl in frond.possible_curls() {
    for degrees in fork_degrees {
      for side in [1.0, -1.0] {
        @audition(frond, Shape { fork: side * degrees.to_radians(), curl }, neighbors, edit best)
      }
    }
  }

  // Around a busy drop the usual angles run out, so look between them. A small crystal has to
  // stay on its grid.
  if best.crowding > cramped and @discipline is :large {
    for attempt in 0..48 {
      fork = (F64(frond.turns[0] + attempt) * golden_angle).floor_mod(tau) - pi
      @audition(frond, Shape { fork, curl: 0 }, neighbors, edit best)
    }
  }

  best
}

// A frond's crowding counts for no more than this when rehearsals are compared. It's a tenth of
// `crossing_cost`, or one crossed twig would outweigh the room that all the other fronds have.
const most_crowding = 30.0

fn Layout.place(edit self, frond: Frond) {
  best = @choose_shape(frond)
  base = @base_of(frond)
  path = frond.follow(base, best.shape)
  for at, turn in frond.turns { @placements[turn] = path[at] }
  if frond.reach() > 0 { @strokes.append(frond.strokes(base.spot, path)) }
  @extent = frond.widen(@extent, path)
  @crowding += min(best.crowding, most_crowding) * frond.bulk()
}

// The bulkiest fronds are rehearsed in rings of these radii, as parts of the crystal's longest
// chain.
const ring_sizes = [0.24, 0.32, 0.38, 0.45, 0.7]
const rehearsed_fronds = 300

// Returns where each drop lies, by its turn, in the same units as the gaps.
pub fn pose(drops: [Drop]) -> List<Point> {
  growths = survey(drops)
  fronds = cut_fronds(drops, growths)
  longest_chain = measure_longest_chain(growths)
  discipline = choose_discipline(drops, longest_chain)
  leading = fronds.first_items(rehearsed_fronds)
  var rehearsals = ring_sizes.map(size => {
    var rehearsal = Layout(drops, size * longest_chain, discipline)
    for frond in leading { rehearsal.place(frond) }
    rehearsal
  })

  // A tighter pose can be drawn larger, but its plumes may tangle.
  edit layout = rehearsals.min_by(rehearsal => rehearsal.extent.radius * rehearsal.crowding)
    else panic("there was a rehearsal")
  for frond in fronds[leading.size..] { layout.place(frond) }
  layout.placements.map(placement => placement?.spot else panic("each drop is in a frond"))
}
