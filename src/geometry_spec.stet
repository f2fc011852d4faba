// What it means for shapes to meet, in terms of single pixels and points, and the lemmas that tie
// the quick tests in geometry.stet to those meanings.
part of geometry

pub spec fn has_pixel(rect: Rect, x: Int, y: Int) -> Bool {
  rect.left <= x < rect.right and rect.top <= y < rect.bottom
}

pub spec fn share_a_pixel(a: Rect, b: Rect) -> Bool {
  any x: Int, y: Int { has_pixel(a, x, y) and has_pixel(b, x, y) }
}

pub spec fn has_every_pixel(outer: Rect, inner: Rect) -> Bool {
  every x: Int, y: Int {
    if has_pixel(inner, x, y) { has_pixel(outer, x, y) }
  }
}

// The empty columns or rows between the two, whichever are more. It's negative if they overlap.
pub spec fn space_between(a: Rect, b: Rect) -> Int {
  max(max(b.left - a.right, a.left - b.right), max(b.top - a.bottom, a.top - b.bottom))
}

// A coordinate that's `step` steps of `steps` along the way from `from` to `to`, times `steps`.
// Lines with whole ends can meet only at such a fraction of their lengths.
pub spec fn along(from: Int, to: Int, step: Int, steps: Int) -> Int {
  from * (steps - step) + to * step
}

pub spec fn meet_at(a: Line, a_step: Int, b: Line, b_step: Int, steps: Int) -> Bool {
  steps > 0
    and 0 <= a_step <= steps
    and 0 <= b_step <= steps
    and along(a.from.x, a.to.x, a_step, steps) == along(b.from.x, b.to.x, b_step, steps)
    and along(a.from.y, a.to.y, a_step, steps) == along(b.from.y, b.to.y, b_step, steps)
}

pub spec fn share_a_point(a: Line, b: Line) -> Bool {
  any a_step: Int, b_step: Int, steps: Int { meet_at(a, a_step, b, b_step, steps) }
}

pub spec fn is_within_at(line: Line, step: Int, steps: Int, rect: Rect) -> Bool {
  steps > 0
    and 0 <= step <= steps
    and rect.left * steps <= along(line.from.x, line.to.x, step, steps) <= rect.right * steps
    and rect.top * steps <= along(line.from.y, line.to.y, step, steps) <= rect.bottom * steps
}

pub spec fn has_a_point_in(line: Line, rect: Rect) -> Bool {
  any step: Int, steps: Int { is_within_at(line, step, steps, rect) }
}

// `Line.side` for the point (x / scale, y / scale), times scale.
spec fn side_of(line: Line, x: Int, y: Int, scale: Int) -> Int {
  (line.to.x - line.from.x) * (y - line.from.y * scale)
    - (line.to.y - line.from.y) * (x - line.from.x * scale)
}

spec fn ranges_meet(a: Int, b: Int, c: Int, d: Int) -> Bool {
  max(a, b) >= min(c, d) and max(c, d) >= min(a, b)
}

spec fn straddles(line: Line, other: Line) -> Bool {
  ranges_meet(
    side_of(line, other.from.x, other.from.y, 1),
    side_of(line, other.to.x, other.to.y, 1),
    0,
    0,
  )
}

spec fn straddles_corners(line: Line, rect: Rect) -> Bool {
  a = side_of(line, rect.left, rect.top, 1)
  b = side_of(line, rect.right, rect.top, 1)
  c = side_of(line, rect.left, rect.bottom, 1)
  d = side_of(line, rect.right, rect.bottom, 1)
  min(min(a, b), min(c, d)) <= 0 <= max(max(a, b), max(c, d))
}

proof fn along_is_between(from: Int, to: Int, step: Int, steps: Int) {
  require 0 <= step <= steps
  claim min(from, to) * steps <= along(from, to, step, steps) <= max(from, to) * steps
}

proof fn own_point_has_no_side(line: Line, step: Int, steps: Int) {
  claim side_of(
    line,
    along(line.from.x, line.to.x, step, steps),
    along(line.from.y, line.to.y, step, steps),
    steps,
  ) == 0
}

// Along b, the side of a changes evenly from that of one end to that of the other, and it's 0 where
// they meet.
proof fn meeting_straddles(a: Line, a_step: Int, b: Line, b_step: Int, steps: Int) {
  require meet_at(a, a_step, b, b_step, steps)
  claim straddles(a, b)

  first = side_of(a, b.from.x, b.from.y, 1)
  second = side_of(a, b.to.x, b.to.y, 1)
  x = along(b.from.x, b.to.x, b_step, steps)
  y = along(b.from.y, b.to.y, b_step, steps)
  own_point_has_no_side(a, a_step, steps)
  prove side_of(a, x, y, steps) == along(first, second, b_step, steps)
}

spec fn may_meet(a: Line, b: Line) -> Bool {
  ranges_meet(a.from.x, a.to.x, b.from.x, b.to.x)
    and ranges_meet(a.from.y, a.to.y, b.from.y, b.to.y)
    and straddles(a, b)
    and straddles(b, a)
}

proof fn lines_that_meet_at(a: Line, a_step: Int, b: Line, b_step: Int, steps: Int) {
  claim if meet_at(a, a_step, b, b_step, steps) { may_meet(a, b) }

  if meet_at(a, a_step, b, b_step, steps) {
    // The point is between the ends of a line, and each line straddles the other.
    along_is_between(a.from.x, a.to.x, a_step, steps)
    meeting_straddles(a, a_step, b, b_step, steps)
    meeting_straddles(b, b_step, a, a_step, steps)
  }
}

proof fn lines_that_meet(a: Line, b: Line) {
  claim if share_a_point(a, b) { may_meet(a, b) }

  prove every a_step: Int, b_step: Int, steps: Int {
    if meet_at(a, a_step, b, b_step, steps) { may_meet(a, b) }
  } by {
    lines_that_meet_at(a, a_step, b, b_step, steps)
  }
}

proof fn product_is_between(factor: Int, low: Int, high: Int, value: Int, scale: Int) {
  require low * scale <= value <= high * scale
  claim if factor >= 0 {
    factor * low * scale <= factor * value <= factor * high * scale
  } else {
    factor * high * scale <= factor * value <= factor * low * scale
  }
}

// The side is largest and smallest at two of a rectangle's corners.
proof fn inside_straddles(line: Line, rect: Rect, x: Int, y: Int, scale: Int) {
  require scale > 0, side_of(line, x, y, scale) == 0
  require rect.left * scale <= x <= rect.right * scale, rect.top * scale <= y <= rect.bottom * scale
  claim straddles_corners(line, rect)

  across = line.to.x - line.from.x
  down = line.to.y - line.from.y
  product_is_between(across, rect.top, rect.bottom, y, scale)
  product_is_between(down, rect.left, rect.right, x, scale)
  low = side_of(
    line,
    if down >= 0 { rect.right } else { rect.left },
    if across >= 0 { rect.top } else { rect.bottom },
    1,
  )
  high = side_of(
    line,
    if down >= 0 { rect.left } else { rect.right },
    if across >= 0 { rect.bottom } else { rect.top },
    1,
  )
  prove low * scale <= 0 <= high * scale
}

spec fn may_touch(line: Line, rect: Rect) -> Bool {
  ranges_meet(line.from.x, line.to.x, rect.left, rect.right)
    and ranges_meet(line.from.y, line.to.y, rect.top, rect.bottom)
    and straddles_corners(line, rect)
}

proof fn line_that_touches_at(line: Line, step: Int, steps: Int, rect: Rect) {
  claim if is_within_at(line, step, steps, rect) { may_touch(line, rect) }

  if is_within_at(line, step, steps, rect) {
    x = along(line.from.x, line.to.x, step, steps)
    y = along(line.from.y, line.to.y, step, steps)

    // The point is on the line, so the corners can't all be on one side of it.
    own_point_has_no_side(line, step, steps)
    inside_straddles(line, rect, x, y, steps)
  }
}

proof fn line_that_touches(line: Line, rect: Rect) {
  claim if has_a_point_in(line, rect) { may_touch(line, rect) }

  prove every step: Int, steps: Int {
    if is_within_at(line, step, steps, rect) { may_touch(line, rect) }
  } by {
    line_that_touches_at(line, step, steps, rect)
  }
}
