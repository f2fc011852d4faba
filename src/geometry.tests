// The claims say that no collision is missed. These tests also show that none is made up.

type Small = Int where 0 <= it <= 4

// Within so small a square, every meeting point is at a fraction with at most this denominator.
const most_steps = 32

fn line(ends: [Small; 4]) -> Line {
  Line { from: Point { x: ends[0], y: ends[1] }, to: Point { x: ends[2], y: ends[3] } }
}

// The points at each step along the line, times `steps`.
fn points_along(path: Line, steps: Int) -> List<Point> {
  List.filled_by(steps + 1, step => Point {
    x: path.from.x * steps + (path.to.x - path.from.x) * step,
    y: path.from.y * steps + (path.to.y - path.from.y) * step,
  })
}

test "lines meet exactly when they have a point in common" (a: [Small; 4], b: [Small; 4]) {
  var found = false
  for steps in 1..=most_steps {
    others = points_along(line(b), steps)
    if points_along(line(a), steps).any(point => others.has(point)) { found = true }
  }

  expect line(a).meets(line(b)) == found
}

test "a line touches a rectangle exactly when it has a point in it" (a: [Small; 4], r: [Small; 4]) {
  rect = Rect.at(r[0], r[1], r[2] + 1, r[3] + 1)
  steps = 12  // This line reaches every whole x and y at a twelfth of its length.
  found = points_along(line(a), steps).any(point => {
    rect.left * steps <= point.x <= rect.right * steps
      and rect.top * steps <= point.y <= rect.bottom * steps
  })

  expect line(a).touches(rect) == found
}

test "rectangles may share an edge, but not a pixel" {
  expect not Rect.at(0, 0, 10, 10).overlaps(Rect.at(10, 0, 10, 10))
  expect Rect.at(0, 0, 10, 10).overlaps(Rect.at(9, 9, 10, 10))
  expect Rect.at(0, 0, 10, 10).contains(Rect.at(0, 0, 10, 10))
  expect not Rect.at(0, 0, 10, 10).contains(Rect.at(1, 0, 10, 10))
}
