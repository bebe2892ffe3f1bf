// Reads a finished poster back, so that tests can check what someone would really see.
import html
import ./geometry { Point, point }

// `groups` has the id or class of the element, and of each one around it.
pub data Element { tag: html.Tag, groups: List<Text>, text: Text = "" }

pub fn elements(image: Str) -> List<Element> {
  var found = List<Element>(), open = List<Text>()
  for token in html.tokens(image) {
    match token {
      :start(tag) => {
        open.push(tag.get("id") else tag.get("class") else "")
        found.push(Element { tag, groups: open })
        if tag.is_self_closing { _ = open.pop() }
      }
      :end(_) => _ = open.pop()
      :text(text) => if found.size > 0 and text != "\n" { found[found.size - 1].text.add(text) }
      :comment(_) => {}
    }
  }

  found
}

pub fn within(page: [Element], group: Str, name: Str) -> List<Element> {
  page.filter(element => element.tag.name == name and element.groups.any(each => each == group))
}

// Returns the lines of lettering in a group, without the copies that make their shadows.
pub fn words(page: [Element], group: Str) -> List<Text> {
  var lines = within(page, group, "text").map(element => element.text)
  lines.dedup()
  lines
}

fn float(text: Str?) -> F64 { text?.to_float() else panic("that should be a number") }

pub fn Element.number(self, attribute: Str) -> F64 { float(@tag.get(attribute)) }
pub fn Element.fill(self) -> Text { @tag.get("fill") else "" }

pub fn Element.corners(self) -> List<Point> {
  points = @tag.get("points") else panic("that should be a polygon")
  points.words().map(pair => point(float(pair.cut(',').0), float(pair.cut(',').1)))
}

// The center of a hexagon.
pub fn Element.center(self) -> Point { @corners()[0].mix(@corners()[3], 0.5) }
