// A thick liquid in free fall, which is the only time that it doesn't keep to its pace.
import ./board { Board }
import ./grid { Grid, Point }
import ./materials { Table }
import ./runs { Run, Runs, Span }
import ./stability { is_all_stuck }

// Starts the free fall of each body of thick liquid that has nothing to cling to.
pub fn release(edit board: Board, table: Table) {
  proved require board.grid.has_materials_below(table.size())
  claim never panics
  claim identical(board.start, old board.start) and board.is_unmoved_since(old board)

  runs = Runs.of(board.grid)
  prove every run in runs.all { runs.grid.get(run.span.first()) == run.cell }
  is_thick = runs.all.map(run => table.viscosity(run.cell) is not none)
  leaders = runs.leaders(is_thick)
  var is_loose = copy is_thick
  for at, run in runs.all {
    if is_loose[leaders[at]] and clings(board, table, run) { is_loose[leaders[at]] = false }
  }

  for at, run in runs.all {
    if is_loose[leaders[at]] { board.launch(run.span) }
  }
}

// Whether a run rests on something other than its own liquid, or has a ledge. It also clings for a
// while if it has just crept there, or what it rested on has just crept away.
fn clings(board: Board, table: Table, run: Run) -> Bool {
  proved require board.grid.has_materials_below(table.size()), run.is_in(board.grid)
  claim never panics

  Span { y, start, end } = run.span
  for x in start..end {
    below = Point { x, y: y + 1 }
    if board.grid.get(below) != run.cell and not is_clear(board.grid, table, below) { return true }
    if board.is_waiting(Point { x, y }) or board.is_waiting(below) { return true }
  }

  has_ledge(board.grid, table, run.span)
}

// Whether there's something to cling to at either end of a span, or diagonally below it. Another
// thick liquid doesn't count, or two that were side by side would hang in midair.
fn has_ledge(grid: Grid, table: Table, span: Span) -> Bool {
  proved require grid.has_materials_below(table.size()), span.is_inside(grid)
  claim never panics

  for x in [span.start - 1, span.end] {
    for at in [Point { x, y: span.y }, Point { x, y: span.y + 1 }] {
      if not is_clear(grid, table, at) and table.viscosity(grid.get(at)) is none { return true }
    }
  }

  false
}

// Drops each run of thick liquid in a row that's in free fall, and adds where it went to `flying`.
pub fn drop_row(edit board: Board, table: Table, y: Int, edit flying: List<Point>) {
  proved require board.start.has_materials_below(table.size()), 0 <= y < board.grid.height
  claim never panics
  claim identical(board.start, old board.start) and board.adds_no_pressure_to(old board)
  claim if is_all_stuck(old board.grid, table) { board.is_unmoved_since(old board) }

  var end = 0, is_free = false
  board.sweep(y, false, (edit swept, at, material) => {
    below = at.plus(0, 1)
    if table.viscosity(:material(material)) is none or not is_clear(swept.grid, table, below) {
      return
    }

    if at.x >= end {
      end = run_end(swept.grid, at, 1) + 1
      is_free = falls_freely(swept, table, Span { y, start: run_end(swept.grid, at, -1), end })
    }

    if not is_free or swept.change_at(at) is not none { return }
    swept.transfer(at, below, :fall)
    swept.hold(at, 0)
    swept.hold(below, 1)
    flying.push(below)
  })
}

// The column of the last cell, going to one side, that holds the same as `at`.
fn run_end(grid: Grid, at: Point, side: Int) -> Int {
  proved require grid.get(at) is :material(_), side.abs() == 1
  claim never panics
  claim terminates
  claim 0 <= result < grid.width and if side > 0 { result >= at.x } else { result <= at.x }

  var last = at
  while grid.get(last.plus(side, 0)) == grid.get(at) {
    decreases if side > 0 { grid.width - last.x } else { last.x }

    last = last.plus(side, 0)
  }

  last.x
}

// A run falls as one, so a stream is caught as soon as its row joins a pool or lands on a ledge.
fn falls_freely(board: Board, table: Table, span: Span) -> Bool {
  proved require board.grid.has_materials_below(table.size()), span.is_inside(board.grid)
  claim never panics

  for x in span.start..span.end {
    (at, below) = (Point { x, y: span.y }, Point { x, y: span.y + 1 })
    if not board.is_in_flight(at) or not is_clear(board.grid, table, below) { return false }
    if not board.can_yield(below) { return false }

    // In a channel, a drop has to keep its distance from a unit that's creeping ahead of it.
    if board.is_waiting(below) and has_ledge(board.grid, table, span) { return false }
  }

  true
}

// Whether a cell is empty, or holds only a gas.
fn is_clear(grid: Grid, table: Table, at: Point) -> Bool {
  :material(material) = grid.get(at) else return grid.get(at) is :empty
  table.phase(material) is :gas
}
