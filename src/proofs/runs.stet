part of runs

// Whether these are exactly the runs that come before (x, y) in reading order.
spec fn are_cut_up_to(runs: [Run], grid: Grid, y: Int, x: Int) -> Bool {
  are_in_order(runs)
    and cover_up_to(runs, grid, y, x)
    and every run in runs { run.is_in(grid) and run.span.ends_by(y, x) }
}

// A region that has one cell of a run has them all.
pub proof fn enter(grid: Grid, origin: Point, inside: Point, run: Run) {
  require same_region(grid, origin, inside), run.is_in(grid), run.span.holds(inside)
  claim run.span.is_in_region(grid, origin)

  prove every at: Point {
    if run.span.holds(at) { same_region(grid, origin, at) }
  } by {
    along(grid, run, inside, at)
    regions.via(grid, origin, inside, at)
  }
}

pub proof fn along(grid: Grid, run: Run, a: Point, b: Point) {
  require run.is_in(grid), run.span.holds(a), run.span.holds(b)
  claim same_region(grid, a, b)
  decreases (a.x - b.x).abs()

  if a == b {
    regions.by_side(grid, a, b)
  } else {
    next = Point { x: if a.x < b.x { a.x + 1 } else { a.x - 1 }, y: a.y }
    along(grid, run, next, b)
    regions.via(grid, a, next, b)
  }
}

proof fn via_run(runs: Runs, a: Size, b: Size, c: Size) {
  require runs.connect(a, b), runs.connect(b, c)
  claim runs.connect(a, c)

  regions.via(
    runs.grid,
    runs.all[a].span.first(),
    runs.all[b].span.first(),
    runs.all[c].span.first(),
  )
}

proof fn across_overlap(runs: Runs, overlap: Overlap, a: Point, b: Point) {
  require overlap.fits(runs.all), runs.all[overlap.upper].cell == runs.all[overlap.lower].cell
  require same_region(runs.grid, a, runs.all[overlap.upper].span.first())
  require same_region(runs.grid, b, runs.all[overlap.lower].span.first())
  claim same_region(runs.grid, a, b) and same_region(runs.grid, b, a)

  (upper, lower) = (runs.all[overlap.upper], runs.all[overlap.lower])
  above = Point { x: overlap.start, y: upper.span.y }
  below = Point { x: overlap.start, y: lower.span.y }
  enter(runs.grid, a, upper.span.first(), upper)
  enter(runs.grid, b, lower.span.first(), lower)
  regions.by_side(runs.grid, above, below)
  regions.via(runs.grid, a, above, below)
  regions.backward(runs.grid, b, below)
}

// Where a run's chain of leaders ends.
spec fn root(leaders: [Size], run: Size) -> Size {
  claim result <= run and (result >= leaders.size or leaders[result] >= result)
  decreases run

  if run < leaders.size and leaders[run] < run { root(leaders, leaders[run]) } else { run }
}

spec fn has_roots_of(leaders: [Size], other: [Size]) -> Bool {
  every run: Size { root(leaders, run) == root(other, run) }
}

// Whether the runs that are joined by the first `count` overlaps have been given the same root.
spec fn share_roots(runs: Runs, leaders: [Size], is_chosen: [Bool], count: Int) -> Bool {
  every at, overlap in runs.overlaps {
    if at < count and runs.joins(overlap, is_chosen) {
      root(leaders, overlap.upper) == root(leaders, overlap.lower)
    }
  }
}

// Pointing a root at an earlier run takes its whole group along, and a shortcut changes no root.
proof fn redirect(leaders: [Size], run: Size, target: Size) {
  require target <= run < leaders.size
  require root(leaders, run) == run
    or (target < run and root(leaders, target) == root(leaders, run))
  claim every other: Size { is_redirected(leaders, run, target, other) }

  prove every other: Size { is_redirected(leaders, run, target, other) } by {
    redirect_one(leaders, run, target, other)
  }
}

spec fn is_redirected(leaders: [Size], run: Size, target: Size, other: Size) -> Bool {
  root(leaders.with_item_at(run, target), other)
    == if root(leaders, other) == root(leaders, run) {
      root(leaders, target)
    } else {
      root(leaders, other)
    }
}

proof fn redirect_one(leaders: [Size], run: Size, target: Size, other: Size) {
  require target <= run < leaders.size
  require root(leaders, run) == run
    or (target < run and root(leaders, target) == root(leaders, run))
  claim is_redirected(leaders, run, target, other)
  decreases other

  if other == run and target < run {
    redirect_one(leaders, run, target, target)
  } else if other < leaders.size and leaders[other] < other {
    redirect_one(leaders, run, target, leaders[other])
  }
}

// If all the runs of some content are chosen, two of its cells have the same leader just when
// they're in the same region.
pub proof fn groups_are_regions(
  runs: Runs,
  leaders: [Size],
  is_chosen: [Bool],
  a: Point,
  b: Point,
) {
  require runs.are_grouped_by(leaders, is_chosen), are_all_chosen(runs, is_chosen, runs.grid.get(a))
  require runs.grid.get(a) is not :wall, runs.grid.get(b) is not :wall
  claim same_region(runs.grid, a, b)
    == (leaders[runs.position_of(a)] == leaders[runs.position_of(b)])

  if same_region(runs.grid, a, b) {
    prove every route: Route {
      if is_uniform_path(runs.grid, route, a, b) {
        leaders[runs.position_of(a)] == leaders[runs.position_of(b)]
      }
    } by {
      leader_along(runs, leaders, is_chosen, route, a, b, route.cells.size - 1)
    }
  } else if leaders[runs.position_of(a)] == leaders[runs.position_of(b)] {
    origin = runs.all[leaders[runs.position_of(a)]].span.first()

    // The path goes from `a` to the leader, and on to `b`.
    from_leader(runs, leaders, a)
    from_leader(runs, leaders, b)
    regions.backward(runs.grid, origin, a)
    regions.via(runs.grid, a, origin, b)
  }
}

pub spec fn are_all_chosen(runs: Runs, is_chosen: [Bool], cell: Cell) -> Bool {
  every at, run in runs.all {
    if run.cell == cell { is_chosen.get(at) == true }
  }
}

proof fn from_leader(runs: Runs, leaders: [Size], at: Point) {
  require runs.are_connected_to(leaders), runs.grid.get(at) is not :wall
  claim same_region(runs.grid, runs.all[leaders[runs.position_of(at)]].span.first(), at)

  run = runs.position_of(at)
  enter(runs.grid, runs.all[leaders[run]].span.first(), runs.all[run].span.first(), runs.all[run])
}

proof fn leader_along(
  runs: Runs,
  leaders: [Size],
  is_chosen: [Bool],
  route: Route,
  a: Point,
  b: Point,
  steps: Int,
) {
  require runs.are_grouped_by(leaders, is_chosen), are_all_chosen(runs, is_chosen, runs.grid.get(a))
  require is_uniform_path(runs.grid, route, a, b), 0 <= steps < route.cells.size
  claim leaders[runs.position_of(a)] == leaders[runs.position_of(route.cells[steps])]
  decreases steps

  if steps > 0 {
    leader_along(runs, leaders, is_chosen, route, a, b, steps - 1)
    leader_beside(runs, leaders, is_chosen, route.cells[steps - 1], route.cells[steps])
  }
}

proof fn leader_beside(runs: Runs, leaders: [Size], is_chosen: [Bool], a: Point, b: Point) {
  require runs.are_grouped_by(leaders, is_chosen), are_all_chosen(runs, is_chosen, runs.grid.get(a))
  require share_side(a, b), runs.grid.get(a) is not :wall, runs.grid.get(a) == runs.grid.get(b)
  claim leaders[runs.position_of(a)] == leaders[runs.position_of(b)]

  // Side by side, the cells are in one run. Otherwise an overlap joins their runs.
  if a.y < b.y { stacked(runs, a, b) } else if b.y < a.y { stacked(runs, b, a) }
}

// Wherever one cell lies on another, their runs' overlap is listed.
pub proof fn stacked(runs: Runs, above: Point, below: Point) {
  require above.x == below.x, above.y + 1 == below.y
  require runs.grid.get(above) is not :wall, runs.grid.get(below) is not :wall
  claim lists(runs.overlaps, runs.position_of(above), runs.position_of(below))
}
