part of regions

proof fn by_route(grid: Grid, route: Route, a: Point, b: Point) {
  require is_uniform_path(grid, route, a, b)
  claim same_region(grid, a, b)
}

pub proof fn by_side(grid: Grid, a: Point, b: Point) {
  require a == b or share_side(a, b), grid.get(a) is not :wall, grid.get(a) == grid.get(b)
  claim same_region(grid, a, b)

  if a == b {
    by_route(grid, Route { cells: [a] }, a, b)
  } else {
    by_route(grid, Route { cells: [a, b] }, a, b)
  }
}

pub proof fn backward(grid: Grid, a: Point, b: Point) {
  require same_region(grid, a, b)
  claim same_region(grid, b, a)

  prove every route: Route {
    if is_uniform_path(grid, route, a, b) { same_region(grid, b, a) }
  } by {
    by_route(grid, Route { cells: route.cells.reversed() }, b, a)
  }
}

pub proof fn via(grid: Grid, a: Point, b: Point, c: Point) {
  require same_region(grid, a, b), same_region(grid, b, c)
  claim same_region(grid, a, c)

  prove every first: Route {
    if is_uniform_path(grid, first, a, b) { same_region(grid, a, c) }
  } by {
    prove every second: Route {
      if is_uniform_path(grid, second, b, c) { same_region(grid, a, c) }
    } by {
      by_route(grid, Route { cells: first.cells + second.cells[1..] }, a, c)
    }
  }
}

pub proof fn by_outlet(grid: Grid, table: Table, from: Point, edge: Point, to: Point) {
  require same_region(grid, from, edge), is_outlet(grid, table, edge, to)
  claim presses_on(grid, table, from, to)
}

// Every cell of a region presses on the same places.
pub proof fn from_anywhere(grid: Grid, table: Table, origin: Point, from: Point, to: Point) {
  require same_region(grid, origin, from), presses_on(grid, table, origin, to)
  claim presses_on(grid, table, from, to)

  backward(grid, origin, from)
  prove every edge: Point {
    if same_region(grid, origin, edge) and is_outlet(grid, table, edge, to) {
      presses_on(grid, table, from, to)
    }
  } by {
    via(grid, from, origin, edge)
  }
}

pub proof fn pressure_avoids_walls(grid: Grid, table: Table, from: Point, to: Point) {
  require presses_on(grid, table, from, to)
  claim connects(grid, from, to)

  prove every edge: Point {
    if same_region(grid, from, edge) and is_outlet(grid, table, edge, to) {
      connects(grid, from, to)
    }
  } by {
    outlet_avoids_walls(grid, table, edge, to)
    paths.via(grid, from, edge, to)
  }
}

proof fn outlet_avoids_walls(grid: Grid, table: Table, edge: Point, to: Point) {
  require is_outlet(grid, table, edge, to), grid.get(edge) is not :wall
  claim connects(grid, edge, to)
  decreases (edge.y - to.y).abs()

  if edge == to or share_side(edge, to) {
    paths.by_side(grid, edge, to)
  } else {
    grain = Point { x: to.x, y: if edge.y < to.y { to.y - 1 } else { to.y + 1 } }
    outlet_avoids_walls(grid, table, edge, grain)
    paths.onward(grid, edge, grain, to)
  }
}
