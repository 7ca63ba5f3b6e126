// Powders and liquids fall, and gases rise, by one cell a step.
import random { Rng }
import ./board { Board }
import ./dripping
import ./grid { Grid, Point }
import ./materials { MaterialId, Pull, Table }
import ./pace
import ./paths { is_short_move, share_side }
import ./stability { is_all_stuck, is_stuck }

pub fn run(edit board: Board, table: Table, edit rng: Rng) {
  proved require board.start.has_materials_below(table.size())
  claim never panics
  claim terminates
  claim identical(board.start, old board.start)
  claim board.adds_no_pressure_to(old board)
  claim if is_all_stuck(old board.grid, table) { board.is_unmoved_since(old board) }

  if table.has_thick_liquid() { dripping.run(edit board, table) }

  // Gases go first, so that a bubble picks its own way up before the water falls into it.
  if table.has_gas() { advance(edit board, table, :up, edit rng) }
  advance(edit board, table, :down, edit rng)
}

// Where a thick liquid meets another fluid, `run` leaves the first move to pressure (see
// `waits_for_pressure`). This comes afterward, and sinks each unit that's still lying on a lighter
// fluid, where one of the two is thick and neither has moved. The lighter one rises by the same
// swap.
pub fn sink_after_pressure(edit board: Board, table: Table) {
  proved require board.start.has_materials_below(table.size())
  claim never panics
  claim terminates
  claim identical(board.start, old board.start) and board.adds_no_pressure_to(old board)
  claim if is_all_stuck(old board.grid, table) { board.is_unmoved_since(old board) }

  for y in reverse 0..board.grid.height {
    board.sweep(y, false, (edit swept, at, material) => {
      below = at.plus(0, 1)
      if table.pull(material) is :up or not table.is_fluid(swept.grid.get(below)) { return }
      if not is_unsupported(swept.grid, table, at, material) { return }
      if pace.between(swept.grid, table, at, below) is none { return }
      if swept.can_yield(at)
          and swept.can_yield(below)
          and not pace.must_wait(swept, table, at, below) {
        pace.transfer(edit swept, table, at, below, :fall)
      }
    })
  }
}

// Whether a unit of `material` at `at` has room to fall, or if it's a gas, to rise.
pub fn is_unsupported(grid: Grid, table: Table, at: Point, material: MaterialId) -> Bool {
  table.can_displace(material, grid.get(at.plus(0, table.pull(material).dy)))
}

// Whether the unit at `at` can move into a cell that may only share a corner with its own.
pub fn can_cut_to(board: Board, table: Table, at: Point, material: MaterialId, to: Point) -> Bool {
  proved require board.grid.has_materials_below(table.size())

  table.can_displace(material, board.grid.get(to))
    and board.can_yield(to)
    and pace.between(board.grid, table, at, to) is none
}

// Moves the units that are pulled one way. The row at the front goes first, to make room.
fn advance(edit board: Board, table: Table, pull: Pull, edit rng: Rng) {
  proved require board.start.has_materials_below(table.size())
  claim never panics
  claim identical(board.start, old board.start) and board.adds_no_pressure_to(old board)
  claim if is_all_stuck(old board.grid, table) { board.is_unmoved_since(old board) }

  var flying = List<Point>()
  for row in 0..board.grid.height {
    y = if pull is :up { row } else { board.grid.height - 1 - row }
    board.sweep(y, rng.below(2) == 0, (edit swept, at, material) => {
      if table.pull(material) != pull { return }
      if is_kept_waiting(swept, table, at, material) {
        // It's as good as on the ground, so what comes after it piles up and spreads.
        swept.land(at)
      } else if next_cell(swept, table, at, material, edit rng) is some(to) {
        pace.transfer(edit swept, table, at, to, if pull is :up { :rise } else { :fall })
        flying.push(to)
      } else if swept.is_in_flight(at) {
        flying.push(at)
      }
    })
  }

  // A stream lands one unit a step, and the rest of it neither slides nor presses, so it splashes
  // only at its foot. Going from back to front keeps a unit that lands now from counting as ground.
  for at in reverse flying {
    if is_on_ground(board, table, at, pull) { board.land(at) }
  }
}

// Whether a unit has room to fall or rise, but has to wait for a thick liquid.
fn is_kept_waiting(board: Board, table: Table, at: Point, material: MaterialId) -> Bool {
  proved require board.grid.get(at) == :material(material)
  proved require board.grid.has_materials_below(table.size())
  claim never panics

  if not table.has_thick_liquid() or board.change_at(at) is not none { return false }
  if not is_unsupported(board.grid, table, at, material) { return false }

  ahead = at.plus(0, table.pull(material).dy)
  pace.must_wait(board, table, at, ahead) or waits_for_pressure(board.grid, table, at, ahead)
}

// Where a body of thick liquid meets a body of another fluid, pressure moves them first. Swaps at
// the mouth of a channel would otherwise block its lanes. So would one drop's, in a narrow pipe.
fn waits_for_pressure(grid: Grid, table: Table, a: Point, b: Point) -> Bool {
  proved require grid.has_materials_below(table.size())

  pace.between(grid, table, a, b) is not none
    and [a, b].all(
      at => table.is_fluid(grid.get(at)) and (not is_lone_unit(grid, at) or is_in_pipe(grid, at))
    )
}

// How far off the walls of a pipe may be, which covers all of one that's this many cells wide. In a
// wider one, a drop's swap blocks too few of the lanes to matter.
const pipe_reach = 4

// Whether a cell's row has walls close by on both sides.
fn is_in_pipe(grid: Grid, at: Point) -> Bool {
  has_wall_in_reach(grid, at, -1) and has_wall_in_reach(grid, at, 1)
}

fn has_wall_in_reach(grid: Grid, at: Point, side: Int) -> Bool {
  for distance in 1..=pipe_reach {
    if grid.get(at.plus(side * distance, 0)) is :wall { return true }
  }

  false
}

// This is the only kind of drop that can be told before pressure has found the bodies. The others
// are in pressure/drops.stet.
fn is_lone_unit(grid: Grid, at: Point) -> Bool {
  not [at.plus(-1, 0), at.plus(1, 0), at.plus(0, -1), at.plus(0, 1)].any(
    next => grid.get(next) == grid.get(at)
  )
}

fn next_cell(board: Board, table: Table, at: Point, material: MaterialId, edit rng: Rng) -> Point? {
  proved require board.grid.get(at) == :material(material),
    board.grid.has_materials_below(table.size())
  proved require not is_kept_waiting(board, table, at, material)
  claim never panics
  claim if is_stuck(board.grid, table, at) { result is none }
  claim if result is some(to) {
    is_short_move(board.grid, at, to) and board.grid.get(to) is not :wall
  }

  claim if result is some(to) and pace.between(board.grid, table, at, to) is not none {
    share_side(at, to) and not pace.must_wait(board, table, at, to)
  }

  if not is_unsupported(board.grid, table, at, material) { return none }
  if board.change_at(at) is not none { return none }

  // A thick liquid, and whatever passes through it, goes straight.
  ahead = at.plus(0, table.pull(material).dy)
  if pace.between(board.grid, table, at, ahead) is not none {
    return if board.can_yield(ahead) { ahead } else { none }
  }

  // A fall through empty space is straight too. A gas wanders, and so does whatever sinks.
  may_wander = table.phase(material) is :gas or board.grid.get(ahead) is not :empty
  if board.can_yield(ahead) and not (may_wander and rng.below(2) == 0) { return ahead }

  side = if rng.below(2) == 0 { -1 } else { 1 }
  for to in [ahead.plus(side, 0), ahead.plus(-side, 0), ahead] {
    if can_cut_to(board, table, at, material, to) { return to }
  }

  none
}

fn is_on_ground(board: Board, table: Table, at: Point, pull: Pull) -> Bool {
  proved require board.grid.has_materials_below(table.size())
  claim never panics
  claim if result { board.grid.has(at) }

  :material(material) = board.grid.get(at) else return false
  not is_unsupported(board.grid, table, at, material)
    and not board.is_in_flight(at.plus(0, pull.dy))
}
