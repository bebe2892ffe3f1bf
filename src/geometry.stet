// Points, segments and circles in the plane. Angles are in radians, clockwise from the right, since
// y runs down the page.
import vectors

pub type Point = vectors.Vec2<F64>

pub fn point(x: F64, y: F64) -> Point { Point { x, y } }

pub fn step(from: Point, angle: F64, length: F64) -> Point {
  from + point(angle.cos(), angle.sin()).scale(length)
}

pub fn distance(a: Point, b: Point) -> F64 { (a - b).length() }

pub data Segment { from: Point, to: Point }

pub fn Segment.distance_to(self, spot: Point) -> F64 {
  along = @to - @from
  progress = (spot - @from).dot(along)
  if progress <= 0 { return distance(spot, @from) }
  if progress >= along.length_squared() { return distance(spot, @to) }
  along.cross(spot - @from).abs() / along.length()
}

// The margin keeps an end that lies on the line from being rounded to one side of it.
fn Segment.separates(self, other: Segment) -> Bool {
  along = @to - @from
  margin = 1e-9 * along.length_squared()
  (first, second) = (along.cross(other.from - @from), along.cross(other.to - @from))
  min(first, second) < -margin and max(first, second) > margin
}

// Segments that only touch don't cross.
pub fn Segment.crosses(self, other: Segment) -> Bool { @separates(other) and other.separates(self) }

pub data Circle { center: Point, radius: F64 }

// Returns the smallest circle that holds both circles.
pub fn Circle.joined(self, other: Circle) -> Circle {
  apart = distance(@center, other.center)
  if apart + other.radius <= @radius { return self }
  if apart + @radius <= other.radius { return other }
  radius = (apart + @radius + other.radius) / 2
  Circle { center: @center.mix(other.center, (radius - @radius) / apart), radius }
}

// Returns a circle that holds all the points, and is within a few percent of the smallest. Its
// center takes ever shorter steps toward the farthest point (Badoiu and Clarkson's method).
pub fn enclose(points: [Point]) -> Circle {
  require points.size > 0

  var center = points[0]
  for round in 2..600 {
    center = center.mix(farthest(points, center), 1 / F64(round))
  }

  Circle { center, radius: distance(center, farthest(points, center)) }
}

fn farthest(points: [Point], from: Point) -> Point {
  points.max_by(spot => (spot - from).length_squared()) else panic("there's a point")
}
