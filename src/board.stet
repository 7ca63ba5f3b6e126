// A grid in motion. A step changes it only through `Board.transfer`, which swaps two cells and
// writes that down, so no rule of movement can make, lose or hide a unit.
import ./grid { Grid, Point }
import ./materials { Cell, MaterialId, Viscosity }
import ./paths { connects, is_short_move }
import ./runs { Span }

// Pressure carries a unit any distance through its own body of fluid. The others move it to one of
// the eight cells around it.
pub type Cause = fall | rise | slide | pressure

// One unit of `material` went from `from` to `to`, and what had been there took its place.
pub data Transfer { from: Point, to: Point, material: MaterialId, displaced: Cell, cause: Cause }

pub type Board {
  pub readonly grid: Grid,
  // Those of the step that's under way.
  pub readonly transfers: List<Transfer>,
  // For each cell, the cause of the last of those transfers that changed it.
  changes: List<Cause?>,
  // For each cell, whether its unit is falling or rising freely. This lasts from step to step.
  pub readonly in_flight: List<Bool>,
  // For each cell, whether it's worth asking if its unit can fall or slide.
  awake: List<Bool>,
  // For each cell, how many steps a thick liquid must wait to leave it, counting this one. A cell
  // that one has just left has a wait too.
  waits: List<u16>,
  // How many steps have been counted off the waits.
  clock: u64,
  // The grid as it was when the step began.
  pub readonly start: ProofOnly<Grid>,
}
  claim @changes.size == @in_flight.size == @awake.size == @waits.size == @grid.width * @grid.height
  claim @grid.width == @start.width and @grid.height == @start.height
  claim @grid.has_amounts_of(@start)
  claim @grid.has_walls_of(@start)
  claim if @transfers.is_empty() { identical(@grid, @start) }
  claim is_replay(@start, @transfers, @grid)
  claim name_their_contents(@start, @transfers)
  claim every transfer in @transfers { avoids_walls(@start, transfer) }

pub spec fn avoids_walls(grid: Grid, transfer: Transfer) -> Bool {
  Transfer { from, to, cause, .. } = transfer
  connects(grid, from, to) and (cause is :pressure or is_short_move(grid, from, to))
}

// Whether swapping the cells of each transfer, in order, turns one grid into the other.
pub spec fn is_replay(before: Grid, transfers: [Transfer], after: Grid) -> Bool {
  every at: Point { after.get(at) == before.get(origin(at, transfers)) }
}

// Whether each transfer names what its two cells held when its turn came.
pub spec fn name_their_contents(start: Grid, transfers: [Transfer]) -> Bool {
  every i, transfer in transfers {
    start.get(origin(transfer.from, transfers[..i])) == :material(transfer.material)
      and start.get(origin(transfer.to, transfers[..i])) == transfer.displaced
  }
}

// Where the content of a cell came from, found by undoing the transfers' swaps.
pub spec fn origin(at: Point, transfers: [Transfer]) -> Point {
  last = transfers.last() else return at
  origin(at.swapped(last.from, last.to), transfers[..transfers.size - 1])
}

pub fn Board.new(take grid: Grid) -> Board {
  claim result.is_between_steps()

  size = grid.width * grid.height
  Board {
    start: proof_only(grid),
    grid,
    transfers: [],
    changes: List.filled(size, none),
    in_flight: List.filled(size, false),
    awake: List.filled(size, true),
    waits: List.filled(size, u16(0)),
    clock: 0,
  }
}

// For the user's own edits, between steps.
pub fn Board.set(edit self, at: Point, cell: Cell) {
  proved require @is_between_steps()

  @grid.set(at, cell)
  @start = proof_only(@grid)
  wake_around(@grid, at, edit @awake)
  @set_wait(at, 0)

  // A unit from a tap joins the stream that's leaving it.
  is_at_stream = @is_in_flight(at.plus(0, 1)) or @is_in_flight(at.plus(0, -1))
  @in_flight[@grid.index(at)] = cell is :material(_) and is_at_stream
}

pub fn Board.transfer(edit self, from: Point, to: Point, cause: Cause) {
  proved require is_short_move(@grid, from, to)
    or (cause is :pressure and connects(@grid, from, to))
  proved require @grid.get(from) is :material(_), @grid.get(to) is not :wall
  claim never panics
  claim identical(@start, old @start)
  claim every at: Point { @grid.get(at) == (old @grid).get(at.swapped(from, to)) }
  claim every at: Point {
    @has_changed(at) == ((old self).has_changed(at) or at == from or at == to)
  }

  :material(material) = @grid.get(from) else panic("a transfer starts at a unit")
  displaced = @grid.get(to)
  if displaced is :wall { panic("a transfer doesn't end in a wall") }

  prove connects(@start, from, to) by {
    if is_short_move(@grid, from, to) { paths.by_short_move(@grid, from, to) }
    paths.by_same_walls(@grid, @start, from, to)
  }

  @grid.swap(from, to)
  @transfers.push(Transfer { from, to, material, displaced, cause })
  @changes[@grid.index(from)] = cause
  @changes[@grid.index(to)] = cause
  @in_flight[@grid.index(from)] = false
  @in_flight[@grid.index(to)] = cause is :fall | :rise
  wake_around(@grid, from, edit @awake)
  wake_around(@grid, to, edit @awake)
}

// Wakes a changed cell and those that could fall or rise into it. A unit that the change lets slide
// may be far away, so it's found when the step ends.
fn wake_around(grid: Grid, at: Point, edit awake: [Bool]) {
  proved require grid.has(at), awake.size == grid.width * grid.height
  claim never panics

  for dy in -1..=1 {
    if grid.has(at.plus(0, dy)) { awake[grid.index(at.plus(0, dy))] = true }
  }
}

// Visits each unit of a row that's awake when its turn comes.
pub fn Board.sweep(edit self, y: Int, is_leftward: Bool, visit: fn(edit Board, Point, MaterialId)) {
  width = @grid.width
  if not @awake[y * width..(y + 1) * width].has(true) { return }
  for column in 0..width {
    at = Point { x: if is_leftward { width - 1 - column } else { column }, y }
    if @awake[y * width + at.x] and @grid.get(at) is :material(material) {
      visit(edit self, at, material)
    }
  }
}

// Why a cell last changed in this step, or none if it hasn't.
pub fn Board.change_at(self, at: Point) -> Cause? {
  claim if @grid.has(at) { (result is not none) == @has_changed(at) }

  @changes[@grid.index(at)]
}

// Whether a cell can be moved into. A unit that has moved in this step can't be pushed aside, or a
// stream of sand would carry a drop of water all the way up to its tap.
pub fn Board.can_yield(self, at: Point) -> Bool {
  @grid.get(at) is :empty or @change_at(at) is none
}

pub fn Board.is_in_flight(self, at: Point) -> Bool { @grid.has(at) and @in_flight[@grid.index(at)] }

pub fn Board.launch(edit self, span: Span) {
  proved require span.is_inside(@grid)
  claim never panics

  for x in span.start..span.end {
    at = @grid.index(Point { x, y: span.y })
    @in_flight[at] = true
    @awake[at] = true
  }
}

pub fn Board.land(edit self, at: Point) { @in_flight[@grid.index(at)] = false }

// Keeps a thick liquid from leaving a cell for some steps, counting this one.
pub fn Board.set_wait(edit self, at: Point, steps: u16) {
  require @grid.has(at)

  @waits[@grid.index(at)] = steps
}

pub fn Board.is_waiting(self, at: Point) -> Bool { @waits[@grid.index(at)] > 0 }

// This is true in one step of every `viscosity`.
pub fn Board.is_beat_of(self, viscosity: Viscosity) -> Bool { @clock % viscosity == 0 }

// Counts one step off each wait.
pub fn Board.tick(edit self) {
  @clock = @clock +% 1
  for edit wait in @waits { wait = wait.saturating_sub(1) }
}

// Returns the step's transfers, and forgets them. The next step starts with the cells in `awake`.
pub fn Board.finish_step(edit self, take awake: List<Bool>) -> List<Transfer> {
  proved require awake.size == @grid.width * @grid.height
  claim @is_between_steps() and result == old @transfers

  @start = proof_only(@grid)
  @awake = awake
  for transfer in @transfers {
    @changes[@grid.index(transfer.from)] = none
    @changes[@grid.index(transfer.to)] = none
  }

  replace(edit @transfers, [])
}

pub spec fn Board.is_between_steps(self) -> Bool {
  @transfers.is_empty() and identical(@grid, @start)
}

pub spec fn Board.adds_no_pressure_to(self, before: Board) -> Bool {
  before.transfers.is_prefix_of(@transfers)
    and every i in before.transfers.size..@transfers.size { @transfers[i].cause is not :pressure }
}

pub spec fn Board.has_changed(self, at: Point) -> Bool {
  opaque
  @grid.has(at) and @changes[at.y * @grid.width + at.x] is not none
}

pub spec fn Board.is_unmoved_since(self, before: Board) -> Bool {
  identical(@grid, before.grid) and @transfers == before.transfers
}

pub spec fn Board.has_changes_of(self, before: Board) -> Bool {
  @is_unmoved_since(before)
    and identical(@start, before.start)
    and every at: Point { @has_changed(at) == before.has_changed(at) }
}
