// Powders and liquids fall, and gases rise, by one cell a step.
import random { Rng }
import ./board { Board }
import ./grid { Grid, Point }
import ./materials { MaterialId, Pull, Table }

// How many cells of a stream land in one step when its front hits something. The rest stay in
// flight, where they neither slide nor press, so that a stream splashes only at its foot.
const landing_depth = 3

pub fn run(edit board: Board, table: Table, edit rng: Rng) {
  // Gases go first, so that a bubble picks its own way up before the water falls into it.
  if table.has_gas() { advance(edit board, table, :up, edit rng) }
  advance(edit board, table, :down, edit rng)
}

// Whether a unit of `material` at `at` has room to fall, or if it's a gas, to rise.
pub fn is_unsupported(grid: Grid, table: Table, at: Point, material: MaterialId) -> Bool {
  table.can_displace(material, grid.get(at.plus(0, table.pull(material).dy)))
}

// Moves the units that are pulled one way. The row at the front goes first, to make room.
fn advance(edit board: Board, table: Table, pull: Pull, edit rng: Rng) {
  var flying = List<Point>()
  for row in 0..board.grid.height {
    y = if pull is :up { row } else { board.grid.height - 1 - row }
    is_leftward = rng.below(2) == 0
    for column in 0..board.grid.width {
      at = Point { x: if is_leftward { board.grid.width - 1 - column } else { column }, y }
      :material(material) = board.grid.get(at) else continue
      if table.pull(material) != pull { continue }

      if next_cell(board, table, at, material, edit rng) is some(to) {
        board.transfer(at, to, if pull is :up { :rise } else { :fall })
        flying.push(to)
      } else if board.is_in_flight(at) {
        flying.push(at)
      }
    }
  }

  // This goes from back to front, so that a unit which lands now doesn't yet count as ground.
  for at in reverse flying {
    if is_near_ground(board, table, at, pull) { board.land(at) }
  }
}

fn next_cell(board: Board, table: Table, at: Point, material: MaterialId, edit rng: Rng) -> Point? {
  if not is_unsupported(board.grid, table, at, material) { return none }
  ahead = at.plus(0, table.pull(material).dy)
  if board.change_at(at) is not none or not board.can_yield(ahead) { return none }

  // Only a fall through empty space is straight. A gas wanders, and so does whatever sinks.
  if table.phase(material) is not :gas and board.grid.get(ahead) is :empty { return ahead }
  aside = ahead.plus(rng.below(3) - 1, 0)
  if table.can_displace(material, board.grid.get(aside)) and board.can_yield(aside) {
    aside
  } else {
    ahead
  }
}

// Whether a unit rests on something that isn't in flight, directly or through a few other units.
fn is_near_ground(board: Board, table: Table, at: Point, pull: Pull) -> Bool {
  var front = at
  for _ in 0..landing_depth {
    :material(material) = board.grid.get(front) else return false
    if is_unsupported(board.grid, table, front, material) { return false }
    front = front.plus(0, pull.dy)
    if board.grid.get(front) is :wall or not board.is_in_flight(front) { return true }
  }

  false
}
