// A name has tens of thousands of positions. A block stands for many of them at once.
import ./geometry { Line, Point, Rect }
import ./layout { Label }
import ./reach
import ./scene { Scene, Site }
import ./spots

// The positions of one form from `near` to `far`, both sideways and up or down. In each of those
// directions, going from near to far never brings the label closer to its marker.
pub data Block { form: Size, near: Rect, far: Rect }

// Every line from one of the starts to one of the tips.
pub data Fan { starts: [Point; 4], tips: [Point; 4] }

// A convex shape that meets all of these boxes meets every box in the block, and likewise for the
// lines. There's no fan if some position in the block has no line.
pub data Extremes { boxes: [Rect; 4], lines: Fan? }

// Blocks for every position of the form that's in the frame, on the name's side if it has one, and
// within reach unless it may go far. That may include those on top of the marker.
pub fn around(scene: Scene, index: Size, form: Size, may_go_far: Bool) -> List<Block> {
  site = scene.sites[index]
  size = site.forms[form]
  nearby = reach.of_form(site, form, scene.gap).intersection(scene.frame)
  bounds =
    site.clip_to_side(if may_go_far { scene.frame } else { nearby }, scene.gap) else return []
  if bounds.width() < size.width or bounds.height() < size.height { return [] }

  lefts = [bounds.left, bounds.right - size.width]
  tops = [bounds.top, bounds.bottom - size.height]
  near = Rect.at(
    (site.center().x - size.width / 2).clamp(lefts[0], lefts[1]),
    (site.center().y - size.height / 2).clamp(tops[0], tops[1]),
    size.width,
    size.height,
  )

  lefts.flat_map(left => tops.map(top => Block { form, near, far: moved(near, left, top) }))
}

fn moved(rect: Rect, left: Int, top: Int) -> Rect {
  Rect.at(left, top, rect.width(), rect.height())
}

// The nearer half and the farther one, unless the block is a single position.
pub fn Block.halves(self) -> (Block, Block)? {
  if @near == @far { return none }
  across = @far.left - @near.left
  down = @far.top - @near.top

  // Labels are wide, so a wide block is likelier than a tall one to have a core.
  (end, start) = if across.abs() > 2 * down.abs() {
    left = @near.left + across / 2
    (moved(@far, left, @far.top), moved(@near, left + across.sign(), @near.top))
  } else {
    top = @near.top + down / 2
    (moved(@far, @far.left, top), moved(@near, @near.left, top + down.sign()))
  }

  (Block { ..self, far: end }, Block { ..self, near: start })
}

// The part of the label that's in the same place in all of the block's positions.
pub fn Block.core(self) -> Label? {
  if not @near.overlaps(@far) { return none }
  Label { form: @form, rect: @near.intersection(@far), pointer: none }
}

pub fn Block.extremes(self, site: Site, gap: Int) -> Extremes {
  flattest = moved(@near, @far.left, @near.top)
  steepest = moved(@near, @near.left, @far.top)
  boxes = [@near, @far, flattest, steepest]
  if @near.is_closer_than(gap + 1, site.marker) { return Extremes { boxes, lines: none } }

  // As a line gets steeper, its start goes steadily around the rim, in spite of rounding.
  center = site.center()
  lines = Fan {
    starts: corners(
      spots.rim_toward(site, flattest.nearest_to(center)),
      spots.rim_toward(site, steepest.nearest_to(center)),
    ),
    tips: corners(flattest.nearest_to(center), steepest.nearest_to(center)),
  }

  Extremes { boxes, lines }
}

fn corners(a: Point, b: Point) -> [Point; 4] {
  [a, b, Point { x: a.x, y: b.y }, Point { x: b.x, y: a.y }]
}

// Whether these convex obstacles are sure to stop every line in the fan's block.
pub fn Fan.is_stopped_by<T>(self, obstacles: [T], stops: fn(T, Line) -> Bool) -> Bool {
  (first, last) = (@starts[0], @starts[1])
  if (first.x - last.x).abs() > 1 or (first.y - last.y).abs() > 1 {
    return obstacles.any(obstacle => {
      @starts.all(from => @tips.all(to => stops(obstacle, Line { from, to })))
    })
  }

  // With so few starts, each may have an obstacle of its own. Otherwise a block where the start
  // changes would be halved down to single positions, right across the frame.
  for x in min(first.x, last.x)..=max(first.x, last.x) {
    for y in min(first.y, last.y)..=max(first.y, last.y) {
      from = Point { x, y }
      if not obstacles.any(obstacle => @tips.all(to => stops(obstacle, Line { from, to }))) {
        return false
      }
    }
  }

  true
}
