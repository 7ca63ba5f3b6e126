part of room

spec fn is_at(grid: Grid, from: Point, at: Point, distance: Int) -> Bool {
  is_within(grid, from, at, distance) and not is_within(grid, from, at, distance - 1)
}

spec fn is_ring(grid: Grid, from: Point, ring: Set<Point>, distance: Int) -> Bool {
  every at: Point { ring.has(at) == is_at(grid, from, at, distance) }
}

spec fn is_full_within(grid: Grid, from: Point, steps: Int) -> Bool {
  every at: Point {
    if is_within(grid, from, at, steps) { grid.get(at) is not :empty }
  }
}

spec fn is_next_ring(grid: Grid, inner: Set<Point>, ring: Set<Point>, outer: Set<Point>) -> Bool {
  every next: Point {
    outer.has(next) == (grid.get(next) is not :wall and not inner.has(next) and touches(ring, next))
  }
}

spec fn touches(ring: Set<Point>, cell: Point) -> Bool {
  any at: Point { ring.has(at) and share_side(at, cell) }
}

// How many cells, from (x, y) on in reading order, can't be reached in `steps` steps.
spec fn count_beyond(grid: Grid, from: Point, steps: Int, x: Int, y: Int) -> Int {
  claim result >= 0
  decreases (max(grid.height - y, 0), max(grid.width - x, 0))

  if not (0 <= y < grid.height) { return 0 }
  if not (0 <= x < grid.width) { return count_beyond(grid, from, steps, 0, y + 1) }
  Int(not is_within(grid, from, Point { x, y }, steps)) + count_beyond(grid, from, steps, x + 1, y)
}

proof fn by_route(grid: Grid, route: Route, from: Point, to: Point, steps: Int) {
  require is_path(grid, route.cells, from, to), route.cells.size - 1 <= steps
  claim is_within(grid, from, to, steps)
}

proof fn step_on(grid: Grid, from: Point, at: Point, next: Point, steps: Int) {
  require share_side(at, next), grid.get(next) is not :wall
  claim if is_within(grid, from, at, steps) { is_within(grid, from, next, steps + 1) }

  prove every route: Route {
    if is_path(grid, route.cells, from, at) and route.cells.size - 1 <= steps {
      is_within(grid, from, next, steps + 1)
    }
  } by {
    by_route(grid, Route { cells: route.cells + [next] }, from, next, steps + 1)
  }
}

proof fn step_back(grid: Grid, from: Point, to: Point, steps: Int) {
  require is_at(grid, from, to, steps + 1), steps >= 0
  claim any at: Point { share_side(at, to) and is_at(grid, from, at, steps) }

  prove every route: Route {
    if is_path(grid, route.cells, from, to) and route.cells.size - 1 <= steps + 1 {
      any at: Point { share_side(at, to) and is_at(grid, from, at, steps) }
    }
  } by {
    if route.cells.size - 1 <= steps {
      by_route(grid, route, from, to, steps)
    } else {
      before = route.cells[steps]
      by_route(grid, Route { cells: route.cells[..steps + 1] }, from, before, steps)
      step_on(grid, from, before, to, steps - 1)
    }
  }
}

proof fn first_rings(grid: Grid, from: Point, inner: Set<Point>, ring: Set<Point>) {
  require grid.get(from) is not :wall, inner.is_empty()
  require every at: Point { ring.has(at) == (at == from) }
  claim is_ring(grid, from, inner, -1) and is_ring(grid, from, ring, 0)

  by_route(grid, Route { cells: [from] }, from, from, 0)
}

// As on a chessboard, so no two cells of a ring share a side.
proof fn colors_alternate(grid: Grid, from: Point, to: Point, distance: Int) {
  require is_at(grid, from, to, distance)
  claim (to.x + to.y - from.x - from.y - distance).floor_mod(2) == 0
  decreases distance

  if distance > 0 {
    step_back(grid, from, to, distance - 1)
    prove every at: Point {
      if is_at(grid, from, at, distance - 1) {
        (at.x + at.y - from.x - from.y - distance).floor_mod(2) == 1
      }
    } by {
      colors_alternate(grid, from, at, distance - 1)
    }
  }
}

proof fn rings_follow(
  grid: Grid,
  from: Point,
  inner: Set<Point>,
  ring: Set<Point>,
  outer: Set<Point>,
  distance: Int,
) {
  require is_ring(grid, from, inner, distance - 1), is_ring(grid, from, ring, distance)
  require is_next_ring(grid, inner, ring, outer), distance >= 0
  claim is_ring(grid, from, outer, distance + 1)

  prove every next: Point {
    if is_at(grid, from, next, distance + 1) { outer.has(next) }
  } by {
    step_back(grid, from, next, distance)
  }

  prove every next: Point {
    if outer.has(next) { is_at(grid, from, next, distance + 1) }
  } by {
    prove every at: Point {
      if ring.has(at) and share_side(at, next) { is_at(grid, from, next, distance + 1) }
    } by {
      // A neighbor is at most one step further away, and at most one nearer.
      step_on(grid, from, at, next, distance)
      step_on(grid, from, next, at, distance - 2)
      colors_alternate(grid, from, at, distance)
      if is_at(grid, from, next, distance) { colors_alternate(grid, from, next, distance) }
    }
  }
}

proof fn first_is_nearest(grid: Grid, from: Point, ring: Set<Point>, distance: Int, to: Point) {
  require is_ring(grid, from, ring, distance),
    is_full_within(grid, from, distance - 1),
    ring.has(to)
  require every at: Point {
    if ring.has(at) and grid.get(at) is :empty { is_no_later(to, at) }
  }

  claim connects(grid, from, to) and is_nearest(grid, from, to)
}

proof fn none_beyond(grid: Grid, from: Point, to: Point, distance: Int, steps: Int) {
  require distance >= 0, every at: Point { not is_at(grid, from, at, distance) }
  claim if is_within(grid, from, to, steps) { is_within(grid, from, to, distance - 1) }
  decreases max(steps, 0)

  if steps <= distance { return }
  if is_at(grid, from, to, steps) {
    step_back(grid, from, to, steps - 1)
    prove every at: Point { not is_at(grid, from, at, steps - 1) } by {
      none_beyond(grid, from, at, distance, steps - 1)
    }
  } else {
    none_beyond(grid, from, to, distance, steps - 1)
  }
}

proof fn last_ring_shuts_in(grid: Grid, from: Point, ring: Set<Point>, distance: Int) {
  require ring.is_empty(), is_ring(grid, from, ring, distance), distance >= 0
  require is_full_within(grid, from, distance - 1)
  claim is_shut_in(grid, from)

  prove every at: Point {
    if connects(grid, from, at) { grid.get(at) is not :empty }
  } by {
    prove every route: Route {
      if is_path(grid, route.cells, from, at) { is_within(grid, from, at, distance - 1) }
    } by {
      none_beyond(grid, from, at, distance, route.cells.size)
    }
  }
}

proof fn fewer_beyond(grid: Grid, from: Point, at: Point, distance: Int, x: Size, y: Size) {
  require is_at(grid, from, at, distance)
  claim count_beyond(grid, from, distance, x, y) + Int(is_no_later(Point { x, y }, at))
    <= count_beyond(grid, from, distance - 1, x, y)
  decreases (max(grid.height - y, 0), max(grid.width - x, 0))

  if y < grid.height and x < grid.width {
    fewer_beyond(grid, from, at, distance, x + 1, y)
  } else if y < grid.height {
    fewer_beyond(grid, from, at, distance, 0, y + 1)
  }
}
