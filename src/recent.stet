// Neighboring positions tend to meet the same few obstacles. So a walk over a name's positions
// keeps the last ones at hand, and seldom has to ask the board.
import ./blocks { Extremes }
import ./geometry { Line }
import ./layout { Label }
import ./obstacles { Shape }
import ./scene { Site }

const most_kept = 8

pub type Recent {
  site: read Site,
  gap: Size,
  must_miss_markers: Bool,   // Whether markers stop even an essential name's line
  shapes: List<Shape> = [],  // The latest first
}

pub fn Recent.new(site: Site, gap: Size, must_miss_markers: Bool = false) -> Recent {
  Recent { site, gap, must_miss_markers }
}

pub fn Recent.add(edit self, shape: Shape) {
  @shapes.insert(0, shape)
  @shapes.truncate(most_kept)
}

pub fn Recent.blocks(self, label: Label) -> Bool {
  @shapes.any(shape => {
    shape.blocks_box(label.rect, @gap) or (label.pointer is some(line) and @stops(shape, line))
  })
}

// Whether they're sure to rule out every position in the block that has these extremes.
pub fn Recent.blocks_all(self, extremes: Extremes) -> Bool {
  @shapes.any(shape => extremes.boxes.all(rect => shape.blocks_box(rect, @gap)))
    or (extremes.lines is some(fan)
      and fan.is_stopped_by(@shapes, (shape, line) => @stops(shape, line)))
}

fn Recent.stops(self, shape: Shape, line: Line) -> Bool {
  if @must_miss_markers and shape is :marker(marker) {
    return obstacles.passes_over(@site, line, marker)
  }

  shape.blocks_line(@site, line)
}
