// Exact geometry in whole pixels. x grows to the right, and y grows downward.
part geometry_spec

// A corner of a pixel. The pixel (x, y) lies below and to the right of the point (x, y).
pub data Point { x: Int, y: Int }

// The pixels from left up to right, and from top up to bottom, without right and bottom themselves.
pub data Rect { left: Int, top: Int, right: Int, bottom: Int } where left < right and top < bottom

// A straight line, including both of its ends.
pub data Line { from: Point, to: Point }

// Rounded down.
pub fn Point.distance_to(self, other: Point) -> Int {
  (across, down) = (other.x - @x, other.y - @y)
  (across * across + down * down).isqrt()
}

pub fn Rect.at(left: Int, top: Int, width: Int, height: Int) -> Rect {
  Rect { left, top, right: left + width, bottom: top + height }
}

pub fn Rect.width(self) -> Int { @right - @left }
pub fn Rect.height(self) -> Int { @bottom - @top }

pub fn Rect.grown(self, margin: Int) -> Rect {
  Rect {
    left: @left - margin,
    top: @top - margin,
    right: @right + margin,
    bottom: @bottom + margin,
  }
}

pub fn Rect.extended_to(self, point: Point) -> Rect {
  Rect {
    left: min(@left, point.x),
    top: min(@top, point.y),
    right: max(@right, point.x),
    bottom: max(@bottom, point.y),
  }
}

// The smallest rectangle around both.
pub fn Rect.union(self, other: Rect) -> Rect {
  @extended_to(Point { x: other.left, y: other.top })
    .extended_to(Point { x: other.right, y: other.bottom })
}

// The two have to overlap.
pub fn Rect.intersection(self, other: Rect) -> Rect {
  Rect {
    left: max(@left, other.left),
    top: max(@top, other.top),
    right: min(@right, other.right),
    bottom: min(@bottom, other.bottom),
  }
}

pub fn Rect.nearest_to(self, point: Point) -> Point {
  Point { x: point.x.clamp(@left, @right), y: point.y.clamp(@top, @bottom) }
}

pub fn Rect.overlaps(self, other: Rect) -> Bool {
  claim result == share_a_pixel(self, other)

  spec x = max(@left, other.left)
  spec y = max(@top, other.top)
  overlap =
    @left < other.right and other.left < @right and @top < other.bottom and other.top < @bottom
  prove overlap == (has_pixel(self, x, y) and has_pixel(other, x, y))
  overlap
}

pub fn Rect.space_to(self, other: Rect) -> Int {
  claim result == space_between(self, other)

  max(max(other.left - @right, @left - other.right), max(other.top - @bottom, @top - other.bottom))
}

pub fn Rect.is_closer_than(self, space: Size, other: Rect) -> Bool {
  claim result == (space_between(self, other) < space)

  @left - space < other.right
    and other.left < @right + space
    and @top - space < other.bottom
    and other.top < @bottom + space
}

pub fn Rect.contains(self, inner: Rect) -> Bool {
  claim result == has_every_pixel(self, inner)

  prove has_pixel(inner, inner.left, inner.top)
    and has_pixel(inner, inner.right - 1, inner.bottom - 1)
  @left <= inner.left and inner.right <= @right and @top <= inner.top and inner.bottom <= @bottom
}

// Positive on one side of the endless line through this one, negative on the other, and 0 on it.
fn Line.side(self, x: Int, y: Int) -> Int {
  claim result == side_of(self, x, y, 1)

  (@to.x - @from.x) * (y - @from.y) - (@to.y - @from.y) * (x - @from.x)
}

fn Line.has_on_one_side(self, other: Line) -> Bool {
  first = @side(other.from.x, other.from.y)
  second = @side(other.to.x, other.to.y)
  (first > 0 and second > 0) or (first < 0 and second < 0)
}

fn are_apart(a: Int, b: Int, c: Int, d: Int) -> Bool {
  max(a, b) < min(c, d) or max(c, d) < min(a, b)
}

// Whether the lines cross, or even touch.
pub fn Line.meets(self, other: Line) -> Bool {
  claim if not result { not share_a_point(self, other) }

  proof lines_that_meet(self, other)
  not (are_apart(@from.x, @to.x, other.from.x, other.to.x)
    or are_apart(@from.y, @to.y, other.from.y, other.to.y)
    or @has_on_one_side(other)
    or other.has_on_one_side(self))
}

// Whether the line enters the rectangle, or even touches its edge.
pub fn Line.touches(self, rect: Rect) -> Bool {
  claim if not result { not has_a_point_in(self, rect) }

  proof line_that_touches(self, rect)
  if are_apart(@from.x, @to.x, rect.left, rect.right) { return false }
  if are_apart(@from.y, @to.y, rect.top, rect.bottom) { return false }
  a = @side(rect.left, rect.top)
  b = @side(rect.right, rect.top)
  c = @side(rect.left, rect.bottom)
  d = @side(rect.right, rect.bottom)
  not ((a > 0 and b > 0 and c > 0 and d > 0) or (a < 0 and b < 0 and c < 0 and d < 0))
}
