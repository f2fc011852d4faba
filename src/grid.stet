// Finds the things near a rectangle without looking at all of them.
import ./geometry { Rect }

const smallest_cell = 32
const most_cells_across = 128

// Each cell lists the ids whose bounds reach into it. The outer cells extend beyond the frame.
pub type Grid { cell_size: Int, columns: Int, rows: Int, cells: List<List<Size>> }

pub fn Grid.new(frame: Rect) -> Grid {
  cell_size = max(smallest_cell, max(frame.right, frame.bottom).ceil_div(most_cells_across))
  columns = frame.right.ceil_div(cell_size)
  rows = frame.bottom.ceil_div(cell_size)
  Grid { cell_size, columns, rows, cells: List.filled(columns * rows, List<Size>()) }
}

// The columns and rows of the cells that these bounds reach into.
fn Grid.cells_under(self, bounds: Rect) -> Rect {
  Rect {
    left: (bounds.left / @cell_size).clamp(0, @columns - 1),
    top: (bounds.top / @cell_size).clamp(0, @rows - 1),
    right: (bounds.right / @cell_size).clamp(0, @columns - 1) + 1,
    bottom: (bounds.bottom / @cell_size).clamp(0, @rows - 1) + 1,
  }
}

pub fn Grid.add(edit self, id: Size, bounds: Rect) {
  under = @cells_under(bounds)
  for row in under.top..under.bottom {
    for column in under.left..under.right { @cells[row * @columns + column].push(id) }
  }
}

// `bounds` are those that the id was added with.
pub fn Grid.remove(edit self, id: Size, bounds: Rect) {
  under = @cells_under(bounds)
  for row in under.top..under.bottom {
    for column in under.left..under.right {
      @cells[row * @columns + column].retain(other => other != id)
    }
  }
}

// Returns an id that `is_wanted` accepts. It's offered every id whose bounds overlap or touch
// these, perhaps more than once, and some that are merely close.
pub fn Grid.find_near(self, bounds: Rect, is_wanted: fn(Size) -> Bool) -> Size? {
  under = @cells_under(bounds)
  for row in under.top..under.bottom {
    for column in under.left..under.right {
      for id in @cells[row * @columns + column] {
        if is_wanted(id) { return id }
      }
    }
  }

  none
}

// Every id whose bounds overlap or touch these, and some that are merely close.
pub fn Grid.all_near(self, bounds: Rect) -> Set<Size> {
  var found = Set<Size>()
  _ = @find_near(bounds, id => {
    found.add(id)
    false
  })

  found
}
