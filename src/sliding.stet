// A unit that can't fall moves one cell sideways, toward the nearest way down that's steep enough.
// Any way down will do for a liquid, and a gas does the same upside down.
import random { Rng }
import ./board { Board }
import ./falling
import ./grid { Grid, Point }
import ./materials { MaterialId, Phase, Table }
import ./pace
import ./paths { is_short_move, share_side }
import ./stability { View, is_all_stuck, cannot_slide, is_stuck }

pub fn run(edit board: Board, table: Table, edit rng: Rng) {
  proved require board.start.has_materials_below(table.size())
  claim never panics
  claim terminates
  claim identical(board.start, old board.start)
  claim board.adds_no_pressure_to(old board)
  claim if is_all_stuck(old board.grid, table) { board.is_unmoved_since(old board) }

  for y in reverse 0..board.grid.height {
    board.sweep(y, rng.below(2) == 0, (edit swept, at, material) => {
      to = next_cell(swept, table, at, material, edit rng) else return
      pace.transfer(edit swept, table, at, to, :slide)
    })
  }
}

pub fn can_slide(grid: Grid, table: Table, at: Point, material: MaterialId, side: Int) -> Bool {
  proved require grid.get(at) == :material(material), side.abs() == 1
  proved require grid.has_materials_below(table.size())
  claim never panics
  claim result == not cannot_slide(grid, table, at, side)

  distance_to_way_down(grid, table, at, material, side) is not none
}

fn next_cell(board: Board, table: Table, at: Point, material: MaterialId, edit rng: Rng) -> Point? {
  proved require board.grid.get(at) == :material(material)
  proved require board.grid.has_materials_below(table.size())
  claim never panics
  claim if is_stuck(board.grid, table, at) { result is none }
  claim if result is some(to) { board.grid.get(to) is not :wall }
  claim if result is some(to) { is_short_move(board.grid, at, to) }
  claim if result is some(to) and pace.between(board.grid, table, at, to) is not none {
    share_side(at, to) and not pace.must_wait(board, table, at, to)
  }

  if board.is_in_flight(at) or board.change_at(at) == :slide { return none }
  if falling.is_unsupported(board.grid, table, at, material) { return none }

  left = distance_to_way_down(board.grid, table, at, material, -1)
  right = distance_to_way_down(board.grid, table, at, material, 1)
  aside = at.plus(try nearer_side(left, right, edit rng), 0)
  if not board.can_yield(aside) or pace.must_wait(board, table, at, aside) { return none }
  if pace.between(board.grid, table, at, aside) is not none { return aside }

  lower = aside.plus(0, table.pull(material).dy)
  if falling.can_cut_to(board, table, at, material, lower) { lower } else { aside }
}

// Returns -1 for left or 1 for right. A tie is settled at random.
fn nearer_side(left: Int?, right: Int?, edit rng: Rng) -> Int? {
  claim result is none or (result == -1 and left is not none) or (result == 1 and right is not none)

  match (left, right) {
    (none, none) => none
    (some(_), none) => -1
    (none, some(_)) => 1
    (some(a), some(b)) => if a < b or (a == b and rng.below(2) == 0) { -1 } else { 1 }
  }
}

// Follows the ground to one side of a unit, and returns how many cells away it first lies low
// enough for the unit to slide.
fn distance_to_way_down(
  grid: Grid,
  table: Table,
  at: Point,
  material: MaterialId,
  side: Int,
) -> Int? {
  proved require grid.get(at) == :material(material), side.abs() == 1
  proved require grid.has_materials_below(table.size())
  claim never panics
  claim (result is none) == cannot_slide(grid, table, at, side)
  claim if result is not none { grid.get(at.plus(side, 0)) is not :wall }

  phase = table.phase(material)
  spec view = View { grid, table, at, material, side }
  spec slides = not cannot_slide(grid, table, at, side)
  var ground = at, depth = 0
  for distance in 1..grid.width {
    invariant grid.has(ground) and depth >= 0 and view.is_at(ground, distance - 1, depth)
    invariant slides == (view.is_open(distance, depth) and view.finds_way_down(distance, depth))

    ground = ground.plus(side, 0)
    if not table.can_displace(material, grid.get(ground)) { return none }
    while falling.is_unsupported(grid, table, ground, material) {
      invariant grid.has(ground) and depth >= 0 and view.is_at(ground, distance, depth)
      invariant slides == view.finds_way_down(distance, depth)

      ground = ground.plus(0, table.pull(material).dy)
      depth += 1
      if is_steep_enough(phase, depth, distance) { return distance }
    }

    // Ground that's a whole cell above the slope stops the grain, even if there's a cliff beyond.
    if is_gentle(phase, depth + 1, distance) { return none }
  }

  none
}

fn is_steep_enough(phase: Phase, depth: Int, distance: Int) -> Bool {
  :powder(slope) = phase else return true
  i128(depth) * slope.run >= i128(distance) * slope.rise
}

fn is_gentle(phase: Phase, depth: Int, distance: Int) -> Bool {
  phase is :powder(slope) and i128(depth) * slope.run <= i128(distance) * slope.rise
}
