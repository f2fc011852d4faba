type Start = Int where -3 <= it <= 14
type Length = Int where 1 <= it <= 8
data Drawn { left: Start, top: Start, width: Length, height: Length }

fn Drawn.rect(self) -> Rect { Rect.at(@left, @top, @width, @height) }

test "room is found exactly when trying every pixel finds some" (drawn: List<Drawn>, label: Drawn) {
  frame = Rect.at(0, 0, 12, 10)
  obstacles = drawn.map(obstacle => obstacle.rect())
  var open = List<Rect>()
  for top in 0..=10 - label.height {
    for left in 0..=12 - label.width {
      rect = Rect.at(left, top, label.width, label.height)
      if not obstacles.any(obstacle => obstacle.overlaps(rect)) { open.push(rect) }
    }
  }

  found = find(frame, obstacles, label.rect())
  expect found.is_empty() == open.is_empty()
  expect found.all(rect => open.has(rect))
}

test "obstacles in the same columns block them until the lowest has ended" {
  obstacles = [Rect.at(0, 0, 10, 8), Rect.at(0, 1, 10, 2)]
  expect find(Rect.at(0, 0, 10, 10), obstacles, Rect.at(0, 0, 10, 2)) == [Rect.at(0, 8, 10, 2)]
}
