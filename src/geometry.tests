const rail = Segment { from: point(0, 0), to: point(10, 0) }

test "a segment's distance is to its nearest point" {
  expect rail.distance_to(point(4, -3)) == 3
  expect rail.distance_to(point(13, 4)) == 5 and rail.distance_to(point(-3, 4)) == 5
}

test "segments cross only if each passes through the other" {
  expect rail.crosses(Segment { from: point(5, -1), to: point(5, 1) })
  expect not rail.crosses(Segment { from: point(5, -1e-14), to: point(5, 1) })
  expect not rail.crosses(Segment { from: point(11, -1), to: point(11, 1) })
}

test "joined circles just hold both" {
  left = Circle { center: point(0, 0), radius: 1 }
  expect left.joined(left) == left
  expect left.joined(Circle { center: point(5, 0), radius: 2 })
    == Circle { center: point(3, 0), radius: 4 }
}

test "an enclosing circle holds every point, and is nearly the smallest" {
  points = [point(-10, 0), point(9, 1), point(9, 2), point(10, 0), point(0, 3)]
  circle = enclose(points)
  expect points.all(spot => distance(spot, circle.center) <= circle.radius)
  expect circle.radius < 10.2
}
