// Moves powders, liquids and gases through a grid by density, with piling slopes and pressure that
// levels connected pools, conserving every unit.

pub module

import random
import ./src/board { Board }
import ./src/energy
import ./src/falling
import ./src/grid
import ./src/materials
import ./src/paths
import ./src/pictures { Legend }
import ./src/pools
import ./src/pressure
import ./src/rest { Stirring }
import ./src/room
import ./src/runs { Runs }
import ./src/sliding
import ./src/stability

pub type Point = grid.Point
pub type Cell = materials.Cell
pub type Material = materials.Material
pub type MaterialId = materials.MaterialId
pub type Density = materials.Density
pub type Viscosity = materials.Viscosity
pub type Phase = materials.Phase
pub type Slope = materials.Slope
pub type SlopeLength = materials.SlopeLength
pub type Transfer = board.Transfer
pub type Cause = board.Cause
pub type Pool = pools.Pool
pub type Surface = pools.Surface
pub type Span = runs.Span
pub type Area = rest.Area
pub type TableError = materials.TableError
pub type PictureError = pictures.PictureError

// A grid of walls and materials. Everything outside it counts as wall.
pub type World { table: Table, board: Board }
  claim @board.is_between_steps() and @board.grid.has_materials_below(@table.size())

// What one step did.
pub data Report {
  // In order. Swapping the two cells of each turns the old grid into the new one.
  transfers: List<Transfer>,
  // Every pool that there is after the step, in the reading order of their first cells.
  pools: List<Pool>,
  // The areas where nothing changed in this step, nothing can fall, rise or slide, and every pool
  // is at rest. Something that arrives from elsewhere can still wake one.
  resting_areas: List<Area>,
  // Whether every area is at rest. If so, nothing will move again until the world is edited.
  is_at_rest: Bool,
}

// What `force_wall` did. `built` has the cell that the unit went to, or none if there was no unit.
pub type WallOutcome = built(Point?) | refused

// Makes an empty world. From here on, a material is known by its position in `table`.
pub fn World.new(width: Size, height: Size, table: [Material]) -> World fails TableError {
  World { table: Table.new(table), board: Board.new(Grid.new(width, height)) }
}

// Makes a world from a line of text for each row, where '#' is a wall and '.' is empty. `legend`
// has a character for each material, in the table's order.
pub fn World.from_picture(picture: Str, table: [Material], legend: Str) -> World
    fails TableError | PictureError {
  // `Grid.new` multiplies the sides, which can't overflow for cells that a picture really has.
  claim never panics except [Grid.new]

  checked = Table.new(table)
  drawn = pictures.parse(picture, Legend.new(legend, checked.size()))
  World { table: checked, board: Board.new(drawn) }
}

// Draws the world as `from_picture` reads it.
pub fn World.picture(self, legend: Str) -> Text fails PictureError {
  pictures.draw(@board.grid, Legend.new(legend, @table.size()))
}

pub fn World.width(self) -> Size { @board.grid.width }

pub fn World.height(self) -> Size { @board.grid.height }

pub fn World.get(self, at: Point) -> Cell { @board.grid.get(at) }

// Counts the units of a material, by looking at every cell.
pub fn World.amount(self, material: MaterialId) -> Int { @board.grid.amount(material) }

// Moves everything that can move. Bring a new random number for each step, from any source: all of
// the step's choices come from it.
pub fn World.step(edit self, random_number: u64) -> Report {
  claim never panics except [energy.to_lift, energy.add]
  claim terminates

  // No unit is made or lost, and no wall moves.
  claim identical(@table, old @table)
  claim every material: MaterialId { @amount(material) == (old self).amount(material) }
  claim every at: Point { (@get(at) is :wall) == ((old self).get(at) is :wall) }

  // Nothing passes through a wall, and pressure takes a unit only through its own fluid.
  claim every transfer in result.transfers { board.avoids_walls(old @board.grid, transfer) }
  claim pressure.stays_in_fluids(old @board.grid, @table, result.transfers)

  // The transfers tell all that happened.
  claim board.name_their_contents(old @board.grid, result.transfers)
  claim every at: Point {
    @get(at) == (old self).get(board.origin(at, result.transfers))
  }

  // The pools are the whole connected bodies of liquid, and one rests only if it's level.
  claim pools.are_the_pools(@board.grid, @table, result.pools)
  claim pools.rest_only_when_level(@board.grid, result.pools)

  // What's said to be at rest is still, and a resting world is layered and keeps its slopes.
  claim result.is_true_to_rest(@board.grid, @table)
  claim if result.is_at_rest {
    stability.is_layered(@board.grid, @table) and stability.keeps_slopes(@board.grid, @table)
  } by {
    stability.stuck_is_layered(@board.grid, @table)
    stability.stuck_keeps_slopes(@board.grid, @table)
  }

  // Where nothing can fall, rise or slide, nothing moves unless pressure moves something first.
  claim if stability.is_all_stuck(old @board.grid, @table)
      and result.transfers.first() is some(first) {
    first.cause is :pressure
  }

  var rng = random.new(random_number)
  falling.run(edit @board, @table, edit rng)
  spec pressed = @board
  waiting = pressure.run(edit @board, @table, edit rng)
  spec pushed = @board
  if @table.has_thick_liquid() { falling.sink_after_pressure(edit @board, @table) }
  sliding.run(edit @board, @table, edit rng)
  proof pressure.whole_step(@table, pressed, pushed, @board)
  if @table.has_thick_liquid() { @board.tick() }
  finish_step(edit @board, @table, waiting)
}

// Works out what's at rest, and leaves all else awake for the next step.
fn finish_step(edit stepped: Board, table: Table, waiting: [Span]) -> Report {
  proved require stepped.grid.has_materials_below(table.size())
  proved require runs.are_inside(waiting, stepped.grid)
  claim never panics
  claim terminates
  claim stepped.is_between_steps() and identical(stepped.grid, old stepped.grid)
  claim result.transfers == old stepped.transfers
  claim pools.are_the_pools(stepped.grid, table, result.pools)
  claim pools.rest_only_when_level(stepped.grid, result.pools)
  claim result.is_true_to_rest(stepped.grid, table)

  layout = Runs.of(stepped.grid)
  var stirring = Stirring.find(stepped, table, layout)
  pools.mark_all(waiting, edit stirring)
  found = pools.find(stepped.grid, table, layout, stirring)
  pools.mark_restless(found, edit stirring)

  Report {
    transfers: stepped.finish_step(stirring.cells),
    pools: found,
    resting_areas: stirring.resting_areas(),
    is_at_rest: not stirring.is_anywhere(),
  }
}

// Puts one unit in an empty cell. Returns false, and changes nothing, if the cell isn't empty.
pub fn World.add(edit self, at: Point, material: MaterialId) -> Bool {
  require material < @table.size()
  claim result == ((old self).get(at) is :empty)
  claim if result {
    @is_edit_of(old self, at, :material(material))
  } else {
    identical(self, old self)
  }

  claim every id: MaterialId {
    @amount(id) == (old self).amount(id) + Int(result and id == material)
  }

  @change(at, :empty, :material(material))
}

// Takes the unit out of a cell and returns its material, or returns none if there's no unit there.
pub fn World.remove(edit self, at: Point) -> MaterialId? {
  claim if (old self).get(at) is :material(id) {
    result == id and @is_edit_of(old self, at, :empty)
  } else {
    result is none and identical(self, old self)
  }

  claim every id: MaterialId { @amount(id) == (old self).amount(id) - Int(result == id) }

  :material(material) = @get(at) else return none
  _ = @change(at, :material(material), :empty)
  material
}

// Builds a wall in an empty cell. Returns false if the cell isn't empty, so no unit is ever buried.
pub fn World.add_wall(edit self, at: Point) -> Bool {
  claim result == ((old self).get(at) is :empty)
  claim if result { @is_edit_of(old self, at, :wall) } else { identical(self, old self) }
  claim every id: MaterialId { @amount(id) == (old self).amount(id) }

  @change(at, :empty, :wall)
}

// Builds a wall even if the cell holds a unit, which goes to the nearest empty cell that it can
// reach without crossing a wall. It's refused, and changes nothing, if the unit can reach none, or
// the cell is already a wall or is outside the grid.
pub fn World.force_wall(edit self, at: Point) -> WallOutcome {
  claim never panics
  claim every id: MaterialId { @amount(id) == (old self).amount(id) }

  // It does just what it says.
  claim match result {
    :refused => identical(self, old self)
    :built(none) => (old self).get(at) is :empty and @is_edit_of(old self, at, :wall)
    :built(some(to)) => @has_moved_aside(old self, at, to)
  }

  // The unit crosses no wall, and goes no further than it has to.
  claim if result is :built(some(to)) {
    paths.connects(old @board.grid, at, to) and room.is_nearest(old @board.grid, at, to)
  }

  claim if result is :refused {
    (old self).get(at) is not :empty and room.is_shut_in(old @board.grid, at)
  }

  :material(material) = @get(at) else return if @add_wall(at) { :built(none) } else { :refused }
  to = room.nearest(@board.grid, at) else return :refused

  // The wall goes first, or a falling unit that's put on top of it would still count as falling.
  @board.set(at, :wall)
  @board.set(to, :material(material))
  :built(to)
}

// Knocks a wall down. Returns false if there's none there, or the point is outside the grid.
pub fn World.remove_wall(edit self, at: Point) -> Bool {
  claim result == ((old self).get(at) is :wall and 0 <= at.x < @width() and 0 <= at.y < @height())
  claim if result { @is_edit_of(old self, at, :empty) } else { identical(self, old self) }
  claim every id: MaterialId { @amount(id) == (old self).amount(id) }

  @change(at, :wall, :empty)
}

fn World.change(edit self, at: Point, expected: Cell, cell: Cell) -> Bool {
  proved require if cell is :material(id) { id < @table.size() }

  if not @board.grid.has(at) or @get(at) != expected { return false }
  @board.set(at, cell)
  true
}

// The rest of this file is only for claims, and a program that uses the package needs none of it.
// These types are exported because `Report.is_true_to_rest` takes a `Grid` and a `Table`, and one
// of `Table`'s methods returns a `Pull`.
pub type Grid = grid.Grid
pub type Table = materials.Table
pub type Pull = materials.Pull

// Whether this world has `cell` at one point, and otherwise the cells of `before`.
pub spec fn World.is_edit_of(self, before: World, at: Point, cell: Cell) -> Bool {
  @get(at) == cell and @board.grid.differs_only_at(before.board.grid, at)
}

// Whether this world is `before`, with a wall in place of one unit, and that unit in an empty cell.
pub spec fn World.has_moved_aside(self, before: World, from: Point, to: Point) -> Bool {
  before.get(from) is :material(_)
    and before.get(to) is :empty
    and @get(from) is :wall
    and @get(to) == before.get(from)
    and @width() == before.width()
    and @height() == before.height()
    and every at: Point { at == from or at == to or @get(at) == before.get(at) }
}

// Whether every cell is at rest that the report says is: those of its resting areas, or all of
// them.
pub spec fn Report.is_true_to_rest(self, cells: Grid, table: Table) -> Bool {
  (every area in @resting_areas {
    every at: Point {
      if area.holds(at) { @rests_at(at) and stability.is_stuck(cells, table, at) }
    }
  })
    and if @is_at_rest {
      @transfers.is_empty()
        and (every pool in @pools { pool.is_at_rest })
        and stability.is_all_stuck(cells, table)
    }
}

// Whether a cell had no transfer, and is in no restless pool.
spec fn Report.rests_at(self, at: Point) -> Bool {
  (every transfer in @transfers { transfer.from != at and transfer.to != at })
    and every pool in @pools { pool.is_at_rest or not pools.covers(pool.spans, at) }
}
