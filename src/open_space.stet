// Finds room for a label anywhere in the frame, down to a gap that it fills exactly.
import ./geometry { Rect }

// Returns rectangles of the same size as `ideal` that lie in the frame and overlap no obstacle.
// There's at least one if any such rectangle exists, since that one could slide up and to the left
// until it met something.
pub fn find(frame: Rect, obstacles: [Rect], ideal: Rect) -> List<Rect> {
  width = ideal.width()
  height = ideal.height()
  var tops = Set.of([ideal.top, frame.top, frame.bottom - height])
  for obstacle in obstacles { tops.extend([obstacle.bottom, obstacle.top - height]) }

  from_left = obstacles.sorted_by(obstacle => obstacle.left)
  var found = List<Rect>()
  for top in tops {
    if top < frame.top or top + height > frame.bottom { continue }

    for (start, end) in stretches(frame, from_left, top, top + height) {
      if end - start < width { continue }
      var lefts: List<Int> = [start, ideal.left.clamp(start, end - width), end - width]
      lefts.dedup()
      for left in lefts { found.push(Rect.at(left, top, width, height)) }
    }
  }

  found
}

// Where each open stretch starts and ends, in the row from top to bottom.
fn stretches(frame: Rect, from_left: [Rect], top: Int, bottom: Int) -> List<(Int, Int)> {
  var open = List<(Int, Int)>(), start = frame.left
  for obstacle in from_left {
    if obstacle.bottom <= top or obstacle.top >= bottom { continue }
    end = min(obstacle.left, frame.right)
    if start < end { open.push((start, end)) }
    start = max(start, obstacle.right)
  }

  if start < frame.right { open.push((start, frame.right)) }
  open
}
