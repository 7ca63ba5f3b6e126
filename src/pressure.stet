// Pressure moves units from one edge of a body of fluid to another.
//
// A body keeps its size, so it can take a cell from a neighbor only if it gives one up. Every move
// is therefore a ring of bodies, each taking a cell from the next, and a ring turns if that lowers
// the potential energy. The commonest has two: water takes a low cell from the air, and the air
// takes a high one from the water. Longer rings let water lift oil, or push a trapped gas along.
// They're the negative cycles of a graph, which are found while searching it for shortest paths.
//
// network.stet has the graph, search.stet finds its rings, and rings.stet turns them. A ring with a
// thick liquid in it takes a longer road, which is mapped at the top of beat.stet. What it leaves
// for a later step is found by waiting.stet. All of those are in pressure/.
import random { Rng }
import ./board { Board, Transfer, is_replay }
import ./contacts { Bodies, Contact, air, in_grid, through_body }
import ./energy
import ./grid { Grid, Point }
import ./lanes { Lane, Opening, Planner, Request }
import ./materials { MaterialId, Table, Viscosity }
import ./pace
import ./regions { presses_on }
import ./runs { Span, are_inside }

part pressure/network, pressure/search, pressure/rings, pressure/waiting
part pressure/beat, pressure/fans, pressure/turns, pressure/spares, pressure/shifts, pressure/drops
part proofs/pressure

// Returns the cells that may have more moves to make once a thick liquid lets them.
pub fn run(edit board: Board, table: Table, edit rng: Rng) -> List<Span> {
  proved require board.start.has_materials_below(table.size())
  claim never panics except [energy.to_lift, energy.add]
  claim terminates
  claim identical(board.start, old board.start)
  claim only_pushes(old board.grid, table, old board.transfers, board.transfers)
  claim are_inside(result, board.grid)

  var network = Network.new(board, table, edit rng)
  network.turn_rings(edit board)
  if not table.has_thick_liquid() { return [] }

  network.turn_thick_rings(edit board)
  network.waiting_spans()
}

// Whether a unit goes through its own material, or a raft shifts it up or down by one cell.
spec fn is_push(grid: Grid, table: Table, transfer: Transfer) -> Bool {
  Transfer { from, to, material, .. } = transfer
  presses_on(grid, table, from, to)
    and if table.phase_in(grid.get(from)) is some(:powder(_)) {
      from.x == to.x and (from.y - to.y).abs() == 1
    } else {
      grid.get(from) == :material(material)
    }
}

// Whether `after` adds to `before` nothing but moves that the pressure in `grid` could make.
pub spec fn only_pushes(grid: Grid, table: Table, before: [Transfer], after: [Transfer]) -> Bool {
  before.is_prefix_of(after) and every i in before.size..after.size {
    after[i].cause is :pressure and is_push(grid, table, after[i])
  }
}

// Whether each pressure transfer of a step goes through its own fluid, as that lay when the first
// of them was made.
pub spec fn stays_in_fluids(start: Grid, table: Table, transfers: [Transfer]) -> Bool {
  first = transfers.find_where(transfer => transfer.cause is :pressure) else return true
  any pressed: Grid {
    is_replay(start, transfers[..first], pressed) and allows(pressed, table, transfers)
  }
}

spec fn allows(grid: Grid, table: Table, transfers: [Transfer]) -> Bool {
  every transfer in transfers {
    if transfer.cause is :pressure { is_push(grid, table, transfer) }
  }
}

// `pressed` is the board as pressure found it, and `pushed` is how pressure left it.
pub proof fn whole_step(table: Table, pressed: Board, pushed: Board, ended: Board) {
  require every transfer in pressed.transfers { transfer.cause is not :pressure }
  require only_pushes(pressed.grid, table, pressed.transfers, pushed.transfers)
  require ended.adds_no_pressure_to(pushed)
  claim stays_in_fluids(pressed.start, table, ended.transfers)

  if ended.transfers.find_where(transfer => transfer.cause is :pressure) is some(first) {
    // The first pressure transfer comes right after the falls, so `pressed` has the grid to use.
    prove ended.transfers[pressed.transfers.size].cause is :pressure
  }
}
