// These reach past the frame on every side.
type Start = Int where -40 <= it <= 140
type Length = Int where 1 <= it <= 70
data Drawn { left: Start, top: Start, width: Length, height: Length }

fn Drawn.rect(self) -> Rect { Rect.at(@left, @top, @width, @height) }

test "whatever touches the bounds is found, until it's removed" (things: List<Drawn>, near: Drawn) {
  var grid = Grid.new(Rect.at(0, 0, 100, 96))
  for id, thing in things { grid.add(id, thing.rect()) }

  for id, thing in things {
    if thing.rect().overlaps(near.rect().grown(1)) {
      expect grid.find_near(near.rect(), found => found == id) == id
      expect grid.all_near(near.rect()).has(id)
    }

    grid.remove(id, thing.rect())
    expect grid.find_near(thing.rect(), found => found == id) is none
  }
}
