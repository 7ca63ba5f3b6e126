// What it means for a grid to be at rest. Only claims and proofs use this.
import ./grid { Grid, Point }
import ./materials { Cell, MaterialId, Table }

// Whether a cell has no unit that could fall, rise or slide.
pub spec fn is_stuck(grid: Grid, table: Table, at: Point) -> Bool {
  is_supported(grid, table, at) and is_held(grid, table, at, -1) and is_held(grid, table, at, 1)
}

pub spec fn is_all_stuck(grid: Grid, table: Table) -> Bool {
  every at: Point { is_stuck(grid, table, at) }
}

pub spec fn is_supported(grid: Grid, table: Table, at: Point) -> Bool {
  :material(material) = grid.get(at) else return true
  not View { grid, table, at, material, side: 1 }.is_open(0, 1)
}

// Whether a unit has no way down to one side that's steep enough to slide toward.
pub spec fn is_held(grid: Grid, table: Table, at: Point, side: Int) -> Bool {
  :material(material) = grid.get(at) else return true
  view = View { grid, table, at, material, side }
  not (view.is_open(1, 0) and view.finds_drop(1, 0))
}

// The grid as one unit sees it: `distance` goes out to one side, and `depth` the way it's pulled.
pub spec data View { grid: Grid, table: Table, at: Point, material: MaterialId, side: Int }

spec fn View.cell(self, distance: Int, depth: Int) -> Cell {
  @grid.cell(@column(distance), @row(depth))
}

pub spec fn View.is_open(self, distance: Int, depth: Int) -> Bool {
  @table.gives_way(@cell(distance, depth), @material)
}

// Follows the ground on from an open cell, until it gets as steep as the slope, or clearly gentler.
pub spec fn View.finds_drop(self, distance: Int, depth: Int) -> Bool {
  decreases max(@grid.width - distance, 0) + max(@grid.height - depth, 0)

  if distance >= @grid.width or depth >= @grid.height { return false }
  if @is_open(distance, depth + 1) {
    @steepness(distance, depth + 1) >= 0 or @finds_drop(distance, depth + 1)
  } else {
    @steepness(distance, depth + 1) > 0
      and @is_open(distance + 1, depth)
      and @finds_drop(distance + 1, depth)
  }
}

// This is above 0 if a cell is below the line of the unit's slope, as all are for a fluid.
spec fn View.steepness(self, distance: Int, depth: Int) -> Int {
  some(:powder(slope)) = @table.phase_in(:material(@material)) else return 1
  depth * slope.run - distance * slope.rise
}

pub spec fn View.is_at(self, point: Point, distance: Int, depth: Int) -> Bool {
  point.x == @column(distance) and point.y == @row(depth)
}

spec fn View.column(self, distance: Int) -> Int {
  if @side < 0 { @at.x - distance } else { @at.x + distance }
}

spec fn View.row(self, depth: Int) -> Int {
  if @table.phase_in(:material(@material)) == :gas { @at.y - depth } else { @at.y + depth }
}
