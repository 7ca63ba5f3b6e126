// A thick liquid in free fall, which is the only time that it doesn't keep to its pace.
import ./board { Board }
import ./grid { Grid, Point }
import ./materials { MaterialId, Table }
import ./stability { is_all_stuck }

// Drops each run of thick liquid in a row that's in free fall, and adds where it went to `flying`.
pub fn drop_row(edit board: Board, table: Table, y: Int, edit flying: List<Point>) {
  var end = 0, is_free = false
  board.sweep(y, false, (edit swept, at, material) => {
    below = at.plus(0, 1)
    if table.viscosity(:material(material)) is none or not is_clear(swept.grid, table, below) {
      return
    }

    if at.x >= end {
      end = run_end(swept.grid, at, 1) + 1
      is_free = falls_freely(swept, table, y, run_end(swept.grid, at, -1), end)
    }

    if not is_free or swept.change_at(at) is not none { return }
    swept.transfer(at, below, :fall)
    swept.hold(at, 0)
    swept.hold(below, 1)
    flying.push(below)
  })
}

// The column of the last cell, going to one side, that holds the same as `at`.
fn run_end(grid: Grid, at: Point, side: Int) -> Int {
  var last = at
  while grid.get(last.plus(side, 0)) == grid.get(at) { last = last.plus(side, 0) }
  last.x
}

// A run is in free fall if nothing holds up any of it. One that's hemmed in on both sides is in a
// channel, so it has to have been falling already.
fn falls_freely(board: Board, table: Table, y: Int, start: Int, end: Int) -> Bool {
  var is_in_flight = true
  for x in start..end {
    below = Point { x, y: y + 1 }
    if not is_clear(board.grid, table, below) or not board.can_yield(below) { return false }

    // It was resting on a unit that has just crept away.
    if board.is_waiting(below) { return false }
    if not board.is_in_flight(Point { x, y }) { is_in_flight = false }
  }

  is_in_flight or [start - 1, end].any(x => {
    is_clear(board.grid, table, Point { x, y })
      and is_clear(board.grid, table, Point { x, y: y + 1 })
  })
}

// Whether a cell is empty, or holds only a gas.
fn is_clear(grid: Grid, table: Table, at: Point) -> Bool {
  :material(material) = grid.get(at) else return grid.get(at) is :empty
  table.phase(material) is :gas
}
