// What it means for cells to be one connected body of a material, and where pressure can take a
// unit of such a body. Only claims and proofs use this.
import ./grid { Grid, Point }
import ./materials { Table }
import ./paths { Route, connects, is_path, share_side }

part proofs/regions

// Whether a path goes from `a` to `b` through the sides of cells that all hold the same thing.
pub spec fn same_region(grid: Grid, a: Point, b: Point) -> Bool {
  opaque

  claim if result { grid.get(a) == grid.get(b) and grid.get(a) is not :wall }

  any route: Route { is_uniform_path(grid, route, a, b) }
}

pub spec fn is_uniform_path(grid: Grid, route: Route, a: Point, b: Point) -> Bool {
  is_path(grid, route.cells, a, b) and every at in route.cells { grid.get(at) == grid.get(a) }
}

// Whether `to` shares a side with the region of `from`, or only a column of grains parts them.
pub spec fn presses_on(grid: Grid, table: Table, from: Point, to: Point) -> Bool {
  opaque
  any edge: Point {
    same_region(grid, from, edge) and is_outlet(grid, table, edge, to)
  }
}

pub spec fn is_outlet(grid: Grid, table: Table, edge: Point, to: Point) -> Bool {
  grid.get(to) is not :wall and (share_side(edge, to) or has_grains_between(grid, table, edge, to))
}

pub spec fn has_grains_between(grid: Grid, table: Table, a: Point, b: Point) -> Bool {
  a.x == b.x and every at: Point {
    if at.x == a.x and min(a.y, b.y) < at.y < max(a.y, b.y) {
      table.phase_in(grid.get(at)) is some(:powder(_))
    }
  }
}
