// What it means for a grid to be at rest. Only claims and proofs use this.
import ./grid { Grid, Point }
import ./materials { Cell, MaterialId, Slope, Table }

part proofs/stability

// Whether a cell has no unit that could fall, rise or slide.
pub spec fn is_stuck(grid: Grid, table: Table, at: Point) -> Bool {
  is_supported(grid, table, at)
    and cannot_slide(grid, table, at, -1)
    and cannot_slide(grid, table, at, 1)
}

pub spec fn is_all_stuck(grid: Grid, table: Table) -> Bool {
  every at: Point { is_stuck(grid, table, at) }
}

pub spec fn is_supported(grid: Grid, table: Table, at: Point) -> Bool {
  :material(material) = grid.get(at) else return true
  not View { grid, table, at, material, side: 1 }.is_open(0, 1)
}

// Whether a unit has no way down to one side that's steep enough to slide toward.
pub spec fn cannot_slide(grid: Grid, table: Table, at: Point, side: Int) -> Bool {
  :material(material) = grid.get(at) else return true
  view = View { grid, table, at, material, side }
  not (view.is_open(1, 0) and view.finds_way_down(1, 0))
}

// Whether nothing hangs in empty space, or lies on a lighter liquid or gas.
pub spec fn is_layered(grid: Grid, table: Table) -> Bool {
  every at: Point {
    if table.material_in(grid.get(at)) is some(unit) {
      grid.cell(at.x, if unit.phase is :gas { at.y - 1 } else { at.y + 1 }) is not :empty
        and if table.material_in(grid.cell(at.x, at.y + 1)) is some(under) {
          under.phase is :powder(_) or under.density >= unit.density
        }
    }
  }
}

// Whether each side of each pile descends, over d columns, by at most d * rise / run, rounded up.
pub spec fn keeps_slopes(grid: Grid, table: Table) -> Bool {
  every at: Point {
    if grid.get(at) is :material(material)
        and table.phase_in(grid.get(at)) is some(:powder(slope)) {
      View { grid, table, at, material, side: -1 }.keeps(slope)
        and View { grid, table, at, material, side: 1 }.keeps(slope)
    }
  }
}

// The grid as one unit sees it: `distance` goes out to one side, and `depth` the way it's pulled.
pub spec data View { grid: Grid, table: Table, at: Point, material: MaterialId, side: Int }

// For each column of a pile's side, how far below its first grain the surface lies.
spec data Profile { descents: List<Int> }

spec fn View.keeps(self, slope: Slope) -> Bool {
  every profile: Profile {
    if @has_side(profile.descents) { is_within(profile.descents, slope) }
  }
}

// Whether the last descent is less than one cell more than the slope's.
spec fn is_within(descents: [Int], slope: Slope) -> Bool {
  descents.last() is some(descent) and (descent - 1) * slope.run < (descents.size - 1) * slope.rise
}

// Whether a staircase of this powder goes down by `descents`, with room for a grain to pass along
// it. It may end on anything.
spec fn View.has_side(self, descents: [Int]) -> Bool {
  descents.first() == 0 and every distance in 1..descents.size {
    0 <= descents[distance - 1] <= descents[distance]
      and @cell(distance - 1, descents[distance - 1]) == :material(@material)
      and every depth in max(descents[distance - 1] - 1, 0)..descents[distance] {
        @is_open(distance, depth)
      }
  }
}

spec fn View.cell(self, distance: Int, depth: Int) -> Cell {
  @grid.cell(@column(distance), @row(depth))
}

pub spec fn View.is_open(self, distance: Int, depth: Int) -> Bool {
  @table.gives_way(@cell(distance, depth), @material)
}

// Follows the ground on from an open cell, until it gets as steep as the slope, or clearly gentler.
pub spec fn View.finds_way_down(self, distance: Int, depth: Int) -> Bool {
  decreases max(@grid.width - distance, 0) + max(@grid.height - depth, 0)

  if distance >= @grid.width or depth >= @grid.height { return false }
  if @is_open(distance, depth + 1) {
    @steepness(distance, depth + 1) >= 0 or @finds_way_down(distance, depth + 1)
  } else {
    @steepness(distance, depth + 1) > 0
      and @is_open(distance + 1, depth)
      and @finds_way_down(distance + 1, depth)
  }
}

// This is above 0 if a cell is below the line of the unit's slope, as all are for a fluid.
spec fn View.steepness(self, distance: Int, depth: Int) -> Int {
  some(:powder(slope)) = @table.phase_in(:material(@material)) else return 1
  depth * slope.run - distance * slope.rise
}

pub spec fn View.is_at(self, point: Point, distance: Int, depth: Int) -> Bool {
  point.x == @column(distance) and point.y == @row(depth)
}

spec fn View.column(self, distance: Int) -> Int {
  if @side < 0 { @at.x - distance } else { @at.x + distance }
}

spec fn View.row(self, depth: Int) -> Int {
  if @table.phase_in(:material(@material)) == :gas { @at.y - depth } else { @at.y + depth }
}
