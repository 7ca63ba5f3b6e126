// A thick liquid in free fall, which is the only time that it doesn't keep to its pace.
import ./board { Board }
import ./grid { Grid, Point }
import ./materials { Table }
import ./pace
import ./runs { Run, Runs, Span }
import ./stability { is_all_stuck }

// Lowers all that's in free fall by one cell. This comes first in a step, so that nothing can move
// into a lump's way and stop a part of it.
pub fn run(edit board: Board, table: Table) {
  proved require board.start.has_materials_below(table.size())
  claim never panics
  claim terminates
  claim identical(board.start, old board.start) and board.adds_no_pressure_to(old board)
  claim if is_all_stuck(old board.grid, table) { board.is_unmoved_since(old board) }

  release(edit board, table)
  for y in reverse 0..board.grid.height { lower_row(edit board, table, y) }
}

// Starts the free fall of each body of thick liquid that has nothing to cling to.
fn release(edit board: Board, table: Table) {
  proved require board.grid.has_materials_below(table.size())
  claim never panics
  claim terminates
  claim identical(board.start, old board.start) and board.is_unmoved_since(old board)

  runs = Runs.of(board.grid)
  prove every run in runs.all { runs.grid.get(run.span.first()) == run.cell }
  is_thick = runs.all.map(run => table.viscosity(run.cell) is not none)
  leaders = runs.leaders(is_thick)

  // A body is known by its leader. One that rests on another is loose only if that one is too.
  var is_loose = copy is_thick, loads = Map<Size, List<Size>>(), stacks = Map<Int, Stack>()
  for at, run in runs.all {
    body = leaders[at]
    if is_loose[body] and has_just_crept(board, run.span) { is_loose[body] = false }
    if not is_loose[body] { continue }
    for place in places_to_cling(board.grid, table, run) {
      support = support_of(board, table, place, edit stacks)
      if is_clear(board.grid, table, support) or board.is_in_flight(support) { continue }
      match runs.find(support) {
        some(under) => loads.get_or_insert(leaders[under], []).push(body)
        none => is_loose[body] = false
      }
    }
  }

  anchor_loads(loads, edit is_loose)
  for at, run in runs.all {
    if is_loose[leaders[at]] { board.launch(run.span) }
  }
}

// A body clings for a while if it has just crept there, or what it rested on has just crept away.
// Otherwise the lumps in a draining tank would fall through its hole on top of what that carries.
fn has_just_crept(board: Board, span: Span) -> Bool {
  proved require span.is_inside(board.grid)
  claim never panics

  for y in span.y..min(span.y + 2, board.grid.height) {
    for x in span.start..span.end {
      if board.is_waiting(Point { x, y }) { return true }
    }
  }

  false
}

// The cells that a run could cling to: its ledges, and all that's under it but its own liquid.
fn places_to_cling(grid: Grid, table: Table, run: Run) -> List<Point> {
  proved require grid.has_materials_below(table.size()), run.span.is_inside(grid)
  claim never panics

  var found = ledges(grid, table, run.span)
  for x in run.span.start..run.span.end {
    below = Point { x, y: run.span.y + 1 }
    if grid.get(below) != run.cell { found.push(below) }
  }

  found
}

// What there is to cling to at either end of a span, or diagonally below it. Another thick liquid
// doesn't count.
fn ledges(grid: Grid, table: Table, span: Span) -> List<Point> {
  proved require grid.has_materials_below(table.size()), span.is_inside(grid)
  claim never panics

  var found = List<Point>()
  for x in [span.start - 1, span.end] {
    for at in [Point { x, y: span.y }, Point { x, y: span.y + 1 }] {
      if grid.get(at) is :wall or is_runny(grid, table, at) { found.push(at) }
    }
  }

  found
}

// Goes down from `top` through the runny units that lie one on another, and returns the first cell
// that has none, or whose unit `stops_at` picks out.
fn foot_of(grid: Grid, table: Table, top: Point, stops_at: fn(Point) -> Bool) -> Point {
  proved require grid.has_materials_below(table.size())
  claim never panics
  claim terminates

  var foot = top
  while is_runny(grid, table, foot) and not stops_at(foot) {
    decreases max(grid.height - foot.y, 0)

    foot.y += 1
  }

  foot
}

// Some units that lie one on another, from the row `top` down to what's in the row `foot`.
data Stack { top: Int, foot: Int }

// What a cell's content stands on in the end: a wall, a clear cell, a thick unit or one in flight.
// `stacks` has the last that was found in each column, so that none is followed twice.
fn support_of(board: Board, table: Table, start: Point, edit stacks: Map<Int, Stack>) -> Point {
  proved require board.grid.has_materials_below(table.size())
  claim never panics
  claim terminates

  if not is_runny(board.grid, table, start) { return start }
  if stacks.get(start.x) is some(stack) and stack.top <= start.y < stack.foot {
    return Point { x: start.x, y: stack.foot }
  }

  foot = foot_of(board.grid, table, start, at => board.is_in_flight(at))
  if foot != start { stacks[start.x] = Stack { top: start.y, foot: foot.y } }
  foot
}

// Anchors each body that rests on one that isn't loose, however many lie between.
fn anchor_loads(take loads: Map<Size, List<Size>>, edit is_loose: [Bool]) {
  proved require are_below(loads, is_loose.size)
  claim never panics
  claim terminates

  var anchored = List<Size>()
  for body, _ in loads {
    if not is_loose[body] { anchored.push(body) }
  }

  while anchored.pop() is some(body) {
    invariant are_below(loads, is_loose.size)
    decreases (loads.size, anchored.size)

    above = loads.swap_remove(body) else continue
    for load in above { is_loose[load] = false }
    anchored.append(above)
  }
}

spec fn are_below(loads: Map<Size, List<Size>>, count: Int) -> Bool {
  every body, above in loads {
    body < count and every load in above { load < count }
  }
}

// Lowers each run of thick liquid in a row that's in free fall.
fn lower_row(edit board: Board, table: Table, y: Int) {
  proved require board.start.has_materials_below(table.size()), 0 <= y < board.grid.height
  claim never panics
  claim terminates
  claim identical(board.start, old board.start) and board.adds_no_pressure_to(old board)
  claim if is_all_stuck(old board.grid, table) { board.is_unmoved_since(old board) }

  var end = 0, is_free = false
  board.sweep(y, false, (edit swept, at, material) => {
    if table.viscosity(:material(material)) is none or not swept.is_in_flight(at) { return }
    if at.x >= end {
      end = run_end(swept.grid, at, 1) + 1
      span = Span { y, start: run_end(swept.grid, at, -1), end }
      for x in span.start..span.end { lower_stack(edit swept, table, Point { x, y: y + 1 }) }
      is_free = falls_freely(swept, table, span)
    }

    below = at.plus(0, 1)
    if not is_free
        or swept.grid.get(at) != :material(material)
        or not is_clear(swept.grid, table, below) {
      return
    }

    swept.transfer(at, below, :fall)
    pace.note_free_fall(edit swept, at, below)
  })
}

// Lowers the units that are stacked under a lump, if there's room below them.
fn lower_stack(edit board: Board, table: Table, top: Point) {
  proved require board.start.has_materials_below(table.size())
  claim never panics
  claim terminates
  claim identical(board.start, old board.start) and board.adds_no_pressure_to(old board)
  claim if is_all_stuck(old board.grid, table) { board.is_unmoved_since(old board) }

  // Units that are in flight themselves go too, since the lump falls before they would.
  foot = foot_of(board.grid, table, top, _ => false)
  for y in reverse top.y..foot.y {
    (at, below) = (Point { x: top.x, y }, Point { x: top.x, y: y + 1 })
    if not is_runny(board.grid, table, at) or not is_clear(board.grid, table, below) { return }
    board.transfer(at, below, :fall)
  }
}

// The column of the last cell, going to one side, that holds the same as `at`.
fn run_end(grid: Grid, at: Point, side: Int) -> Int {
  proved require grid.get(at) is :material(_), side.abs() == 1
  claim never panics
  claim terminates
  claim 0 <= result < grid.width and if side > 0 { result >= at.x } else { result <= at.x }

  var last = at
  while grid.get(last.plus(side, 0)) == grid.get(at) {
    decreases if side > 0 { grid.width - last.x } else { last.x }

    last = last.plus(side, 0)
  }

  last.x
}

// A run falls as one, so a stream is caught as soon as its row joins a pool or lands on a ledge.
fn falls_freely(board: Board, table: Table, span: Span) -> Bool {
  proved require board.grid.has_materials_below(table.size()), span.is_inside(board.grid)
  claim never panics

  for x in span.start..span.end {
    (at, below) = (Point { x, y: span.y }, Point { x, y: span.y + 1 })
    if not board.is_in_flight(at) or not is_clear(board.grid, table, below) { return false }

    // In a channel, a falling unit has to keep its distance from one that's creeping ahead of it.
    if board.is_waiting(below)
        and ledges(board.grid, table, span).any(ledge => not board.is_in_flight(ledge)) {
      return false
    }
  }

  true
}

// Whether a cell is empty, or holds only a gas.
fn is_clear(grid: Grid, table: Table, at: Point) -> Bool {
  :material(material) = grid.get(at) else return grid.get(at) is :empty
  table.phase(material) is :gas
}

// Whether a cell holds a grain or a liquid that isn't thick. Those cling to nothing.
fn is_runny(grid: Grid, table: Table, at: Point) -> Bool {
  :material(material) = grid.get(at) else return false
  table.phase(material) is not :gas and table.viscosity(grid.get(at)) is none
}
