// What it means for a move not to pass through a wall. Only claims and proofs use this.
import ./grid { Grid, Point }

pub spec fn share_side(a: Point, b: Point) -> Bool { (a.x - b.x).abs() + (a.y - b.y).abs() == 1 }

// Whether a path goes from `a` to `b` through the sides of cells, none of which is a wall.
pub spec fn is_path(grid: Grid, path: [Point], a: Point, b: Point) -> Bool {
  path.size > 0
    and path[0] == a
    and path[path.size - 1] == b
    and (every at in path { grid.get(at) is not :wall })
    and every i in 1..path.size { share_side(path[i - 1], path[i]) }
}

pub spec data Route { cells: List<Point> }

pub spec fn connects(grid: Grid, a: Point, b: Point) -> Bool {
  opaque

  claim if result { grid.get(a) is not :wall and grid.get(b) is not :wall }

  any route: Route { is_path(grid, route.cells, a, b) }
}

// Whether `b` is at most one cell from `a`, and not behind two walls that meet at a corner.
pub spec fn is_short_move(grid: Grid, a: Point, b: Point) -> Bool {
  (a.x - b.x).abs() <= 1
    and (a.y - b.y).abs() <= 1
    and (a.x == b.x
      or a.y == b.y
      or grid.get(Point { x: a.x, y: b.y }) is not :wall
      or grid.get(Point { x: b.x, y: a.y }) is not :wall)
}

proof fn by_route(grid: Grid, route: Route, a: Point, b: Point) {
  require is_path(grid, route.cells, a, b)
  claim connects(grid, a, b)
}

pub proof fn by_side(grid: Grid, a: Point, b: Point) {
  require a == b or share_side(a, b), grid.get(a) is not :wall, grid.get(b) is not :wall
  claim connects(grid, a, b)

  if a == b {
    by_route(grid, Route { cells: [a] }, a, b)
  } else {
    by_route(grid, Route { cells: [a, b] }, a, b)
  }
}

pub proof fn via(grid: Grid, a: Point, b: Point, c: Point) {
  require connects(grid, a, b), connects(grid, b, c)
  claim connects(grid, a, c)

  prove every first: Route {
    if is_path(grid, first.cells, a, b) { connects(grid, a, c) }
  } by {
    prove every second: Route {
      if is_path(grid, second.cells, b, c) { connects(grid, a, c) }
    } by {
      by_route(grid, Route { cells: first.cells + second.cells[1..] }, a, c)
    }
  }
}

pub proof fn onward(grid: Grid, a: Point, b: Point, next: Point) {
  require connects(grid, a, b),
    share_side(b, next),
    grid.get(b) is not :wall,
    grid.get(next) is not :wall
  claim connects(grid, a, next)

  by_side(grid, b, next)
  via(grid, a, b, next)
}

pub proof fn by_short_move(grid: Grid, a: Point, b: Point) {
  require is_short_move(grid, a, b), grid.get(a) is not :wall, grid.get(b) is not :wall
  claim connects(grid, a, b)

  corner = if grid.get(Point { x: a.x, y: b.y }) is :wall {
    Point { x: b.x, y: a.y }
  } else {
    Point { x: a.x, y: b.y }
  }

  by_side(grid, a, corner)
  via(grid, a, corner, b)
}

pub proof fn by_same_walls(grid: Grid, other: Grid, a: Point, b: Point) {
  require grid.has_walls_of(other), connects(grid, a, b)
  claim connects(other, a, b)
}
