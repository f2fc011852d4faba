// Finds room for a label anywhere in the frame, down to a gap that it fills exactly.
import ./geometry { Rect }

// Returns rectangles of the same size as `ideal` that lie in the frame and overlap no obstacle.
// There's at least one if any such rectangle exists, since that one could slide up and to the left
// until it met something.
pub fn find(frame: Rect, obstacles: [Rect], ideal: Rect) -> List<Rect> {
  width = ideal.width()
  height = ideal.height()
  var tops = Set.of([ideal.top, frame.top, frame.bottom - height])
  for obstacle in obstacles { tops.extend([obstacle.bottom, obstacle.top - height]) }

  // Going down the frame, obstacles join the row as it reaches them and leave as it passes them.
  var below = obstacles.sorted_by(obstacle => -obstacle.top), in_row = List<Rect>()
  var found = List<Rect>()
  for top in tops.keys().sorted() {
    if top < frame.top or top + height > frame.bottom { continue }

    while below.last() is some(next) and next.top < top + height {
      join_row(edit in_row, next)
      _ = below.pop()
    }

    in_row.retain(obstacle => obstacle.bottom > top)
    for (start, end) in stretches(frame, in_row) {
      if end - start < width { continue }
      var lefts: List<Int> = [start, ideal.left.clamp(start, end - width), end - width]
      lefts.dedup()
      for left in lefts { found.push(Rect.at(left, top, width, height)) }
    }
  }

  found
}

// Obstacles with the same columns share an entry, so a row stays short under thousands of markers.
fn join_row(edit in_row: List<Rect>, next: Rect) {
  at = in_row.partition_point(obstacle => (obstacle.left, obstacle.right) < (next.left, next.right))
  if in_row.get(at) is some(same) and same.left == next.left and same.right == next.right {
    in_row[at] = same.union(next)
  } else {
    in_row.insert(at, next)
  }
}

// Where each open stretch starts and ends, in a row whose obstacles are listed from the left.
fn stretches(frame: Rect, in_row: [Rect]) -> List<(Int, Int)> {
  var open = List<(Int, Int)>(), start = frame.left
  for obstacle in in_row {
    end = min(obstacle.left, frame.right)
    if start < end { open.push((start, end)) }
    start = max(start, obstacle.right)
  }

  if start < frame.right { open.push((start, frame.right)) }
  open
}
