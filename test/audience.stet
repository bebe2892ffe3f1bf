// Reads a finished poster back, so that tests can check what someone would really see.
import html
import math { pi }
import /src/geometry { Circle, Point, distance, point, step }

// `groups` has the id or class of the element, and of each one around it.
pub data Element { tag: html.Tag, groups: List<Text>, text: Text = "" }

pub fn elements(image: Str) -> List<Element> {
  var found = List<Element>(), open = List<Text>()
  for token in html.tokens(image) {
    match token {
      :start(tag) => {
        open.push(tag.get("id") else tag.get("class") else "")
        found.push(Element { tag, groups: open })
        if tag.is_self_closing { _ = open.pop() }
      }
      :end(_) => _ = open.pop()
      :text(text) => if edit found.last() is some(latest) and latest.groups.size == open.size {
        latest.text.add(text)
      }
      :comment(_) => {}
    }
  }

  found
}

pub fn within(page: [Element], group: Str, name: Str) -> List<Element> {
  page.filter(element => element.tag.name == name and element.groups.any(each => each == group))
}

// Returns the lines of lettering in a group, without the copies that make their shadows.
pub fn words(page: [Element], group: Str) -> List<Text> {
  var lines = within(page, group, "text").map(element => element.text)
  lines.dedup()
  lines
}

// The lettering on the card of the Pair or the Leap, below its title.
pub data Card { first: Text, second: Text, patter: Text }

fn card(page: [Element], group: Str) -> Card {
  [_title, first, second, patter] = words(page, group) else panic("a card has four lines")
  Card { first, second, patter }
}

pub fn pair(page: [Element]) -> Card { card(page, "pair") }
pub fn leap(page: [Element]) -> Card { card(page, "leap") }

// The lettering on the Last Drop's board. The `headline` bills the strange column.
pub data Finale { opening: Text, title: Text, name: Text, headline: Text, evidence: Text }

pub fn finale(page: [Element]) -> Finale {
  [opening, title, name, headline, evidence] =
    words(page, "last") else panic("the finale has five lines")
  Finale { opening, title, name, headline, evidence }
}

// Returns the name on the board of a poster that has only one drop.
pub fn soloist(page: [Element]) -> Text {
  [_opening, _title, name, _apology] = words(page, "last") else panic("a solo has four lines")
  name
}

pub fn small_print(page: [Element]) -> Text { words(page, "small-print").join(" ") }

fn float(text: Str?) -> F64 { text?.to_float() else panic("that should be a number") }

pub fn Element.number(self, attribute: Str) -> F64 { float(@tag.get(attribute)) }
pub fn Element.fill(self) -> Text { @tag.get("fill") else "" }

pub fn Element.corners(self) -> List<Point> {
  points = @tag.get("points") else panic("that should be a polygon")
  points.words().map(spot => point(float(spot.cut(',').0), float(spot.cut(',').1)))
}

// The center of a hexagon.
pub fn Element.center(self) -> Point { @corners()[0].mix(@corners()[3], 0.5) }

pub fn Element.circle(self) -> Circle {
  Circle { center: point(@number("cx"), @number("cy")), radius: @number("r") }
}

// Returns a polygon's corners, a circle's center, or where a path or a line of lettering begins.
pub fn Element.landmarks(self) -> List<Point> {
  if @tag.name == "polygon" { return @corners() }
  if @tag.name == "circle" { return [@circle().center] }
  start = @tag.get("d")?.strip_prefix("M")
    else @tag.get("transform")?.strip_prefix("translate(")
    else return []
  numbers = start.split_in(not_in_numbers).list()
  [point(float(numbers[0]), float(numbers[1]))]
}

const not_in_numbers = ascii_set(",)hvL")

pub fn Element.is_floor(self) -> Bool { @tag.name == "circle" and @fill() == "#090d29" }

pub fn floor(page: [Element]) -> Circle {
  page.first_where(element => element.is_floor())?.circle() else panic("the ring has a floor")
}

// A rectangle's path is "Mleft,tophwidthvheight…".
pub fn Element.left(self) -> F64 { float(@tag.get("d")?.trim_prefix("M").cut(',').0) }
pub fn Element.width(self) -> F64 { float(@tag.get("d")?.cut('h').1?.cut('v').0) }

const punctuation = ascii_set(".,:)%")

// Returns the word after each `marker`.
pub fn words_after(text: Str, marker: Str) -> List<Text> {
  text.split_text(marker).list()[1..].map(rest => "{rest.cut(' ').0.trim_chars(punctuation)}")
}

pub fn numbers_after(text: Str, marker: Str) -> List<F64> {
  words_after(text, marker).map(word => float(word))
}

pub fn integers_after(text: Str, marker: Str) -> List<Int> {
  words_after(text, marker).map(word => word.to_int() else panic("that should be a whole number"))
}

// `row` and `seizer` are the numbers in its caption. The tapped drop is its own seizer.
pub data Drop { caption: Text, row: Int, seizer: Int, center: Point, radius: F64, colour: Text }

// Returns the drops in the order that they're painted.
pub fn painted_drops(page: [Element]) -> List<Drop> {
  (captions, hexagons) = (within(page, "drop", "title"), within(page, "drop", "polygon"))
  if captions.size != hexagons.size { panic("each drop should have one caption and one hexagon") }
  List.filled_by(hexagons.size, at => {
    (hexagon, rows) = (hexagons[at], integers_after(captions[at].text, "(row "))
    Drop {
      caption: captions[at].text,
      row: rows[0],
      seizer: rows[rows.size - 1],
      center: hexagon.center(),
      radius: distance(hexagon.center(), hexagon.corners()[0]),
      colour: hexagon.fill(),
    }
  })
}

// Whether a spot is inside all six sides of a drop's hexagon.
pub fn Drop.covers(self, spot: Point) -> Bool {
  distance(spot, @center) < @radius and [1.0, 3.0, 5.0].all(side => {
    (spot - @center).dot(step(point(0, 0), side * pi / 6, 1)).abs() < @radius * (pi / 6).cos()
  })
}

// Counts the drops that have every corner under some drop that's painted later.
pub fn count_buried(painted: [Drop], is_under: fn(Point, Drop) -> Bool) -> Int {
  var buried = 0
  for at, drop in painted {
    corners = List.filled_by(6, corner => step(drop.center, F64(corner) * pi / 3, drop.radius))
    if corners.all(corner => painted[at + 1..].any(above => is_under(corner, above))) {
      buried += 1
    }
  }

  buried
}

// Returns the drops in the order that their captions say they froze.
pub fn drops(page: [Element]) -> List<Drop> {
  painted_drops(page).sorted_by(drop => integers_after(drop.caption, "): drop ").first() else 1)
}

// Returns each two rows that a poster joins, with the lower number first.
pub fn joined_rows(image: Str) -> Set<(Int, Int)> {
  seized = drops(elements(image))[1..]
  Set.of(seized.map(drop => (min(drop.row, drop.seizer), max(drop.row, drop.seizer))))
}

pub data Needle { from: Point, to: Point, colour: Text }

// A needle's outline has four corners, and its shading has three.
pub fn needles(page: [Element]) -> List<Needle> {
  within(page, "needle", "polygon").filter(shard => shard.corners().size == 4).map(shard => {
    Needle { from: shard.corners()[0], to: shard.corners()[2], colour: shard.fill() }
  })
}

// Returns the angle between two directions, from 0 to 180.
pub fn degrees_between(one: Point, other: Point) -> F64 {
  one.cross(other).atan2(one.dot(other)).abs().to_degrees()
}

// In pixels.
pub fn ruler_length(page: [Element]) -> F64 { within(page, "ruler", "path")[0].width() }

// Returns the pixels in a gap of 1, by the ruler.
pub fn scale(page: [Element]) -> F64 {
  ruler_length(page) / numbers_after(words(page, "ruler")[0], "A NEEDLE THIS LONG IS A GAP OF ")[0]
}

// Reads a list such as "2, 5–9".
pub fn numbers_in_runs(list: Str) -> List<Int> {
  list.split_text(", ").list().flat_map(run => {
    ends = run.split_text("–").map(end => end.to_int() else panic("that should be a row"))
    List.filled_by(ends[ends.size - 1] - ends[0] + 1, at => ends[0] + at)
  })
}
