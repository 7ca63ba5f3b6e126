// When a thick liquid may move. A unit of viscosity v stays for v steps in each cell that it comes
// to, and leaves it only through a side. So a cell passes one unit in v steps, and a channel no
// more than one for each cell of its width.
//
// It also waits for a beat, which comes every v steps. That keeps a pool's units in time with each
// other, so that they can move in file, and it sets the pace of whatever passes through them.
import ./board { Board, Cause }
import ./grid { Grid, Point }
import ./materials { Table, Viscosity }
import ./paths { is_short_move, share_side }

// The viscosity that sets the pace if two cells swap, or none if neither holds a thick liquid.
pub fn between(grid: Grid, table: Table, a: Point, b: Point) -> Viscosity? {
  proved require grid.has_materials_below(table.size())
  claim never panics

  if not table.has_thick_liquid() { return none }
  thicker(table.viscosity(grid.get(a)), table.viscosity(grid.get(b)))
}

pub fn thicker(a: Viscosity?, b: Viscosity?) -> Viscosity? {
  first = a else return b
  second = b else return a
  if first >= second { first } else { second }
}

// Whether a thick liquid keeps two cells from swapping in this step.
pub fn must_wait(board: Board, table: Table, a: Point, b: Point) -> Bool {
  proved require board.grid.has_materials_below(table.size())
  proved require board.grid.has(a), board.grid.has(b)
  claim never panics

  viscosity = between(board.grid, table, a, b) else return false
  not board.is_beat_of(viscosity) or is_busy(board, table, a) or is_busy(board, table, b)
}

// Whether a cell has a thick unit that's waiting, or one has crept out of it in this step. If the
// next could follow at once, a whole column would sink as one and leave pressure no lane.
fn is_busy(board: Board, table: Table, at: Point) -> Bool {
  board.is_waiting(at)
    and (table.viscosity(board.grid.get(at)) is not none or board.change_at(at) is not none)
}

// Makes a transfer, and if it moves a thick unit, starts a wait in both cells.
pub fn transfer(edit board: Board, table: Table, from: Point, to: Point, cause: Cause) {
  proved require is_short_move(board.grid, from, to)
  proved require board.grid.get(from) is :material(_), board.grid.get(to) is not :wall
  proved require board.grid.has_materials_below(table.size())

  // No caller moves a thick unit out of turn, or round a corner.
  proved require not must_wait(board, table, from, to)
  proved require between(board.grid, table, from, to) is none or share_side(from, to)
  claim never panics
  claim cause is :pressure or board.adds_no_pressure_to(old board)

  board.transfer(from, to, cause)
  viscosity = between(board.grid, table, from, to) else return
  for at in [from, to] {
    board.set_wait(at, table.viscosity(board.grid.get(at)) else viscosity)
  }
}

// Sets the waits after a thick unit has fallen freely, which doesn't count toward a channel's
// limit.
pub fn note_free_fall(edit board: Board, from: Point, to: Point) {
  proved require board.grid.has(from), board.grid.has(to)
  claim never panics

  // A wait here would be taken for a unit's having crept away, and stop what's falling behind it.
  board.set_wait(from, 0)

  // The unit has had its move, so it mustn't be pushed or slide in this step too. The wait is over
  // by the next step, so it doesn't make the unit cling.
  board.set_wait(to, 1)
}

// Whether a lane leads from one cell to another, through units that can all move up. They're of one
// liquid, but for those whose positions are in `drops`.
pub fn can_shift(board: Board, lane: [Point], drops: [Size], from: Point, to: Point) -> Bool {
  claim never panics
  claim if result {
    every at in lane { board.grid.has(at) }
  }

  claim if result {
    lane.first() == from and lane.last() == to and every i in 1..lane.size {
      share_side(lane[i - 1], lane[i])
        and (board.grid.get(lane[i - 1]) == board.grid.get(from) or drops.has(i - 1))
        and not board.is_waiting(lane[i - 1])
    }
  }

  if not lane.all(at => board.grid.has(at)) { return false }
  if lane.first() != from or lane.last() != to { return false }
  for i in 1..lane.size {
    (at, next) = (lane[i - 1], lane[i])
    if board.grid.get(at) != board.grid.get(from) and not drops.has(i - 1) { return false }
    if board.is_waiting(at) { return false }
    if (at.x - next.x).abs() + (at.y - next.y).abs() != 1 { return false }
  }

  true
}

// One transfer takes a unit from end to end of a lane, but each unit in it waits as if it had
// moved.
pub fn start_lane_wait(edit board: Board, lane: [Point], viscosity: Viscosity) {
  proved require every at in lane { board.grid.has(at) }
  claim never panics
  claim board.has_changes_of(old board)

  for i in 1..lane.size { board.set_wait(lane[i], viscosity) }
}
