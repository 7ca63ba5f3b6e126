part of runs

// Whether these are exactly the runs that come before (x, y) in reading order.
spec fn are_cut_up_to(runs: [Run], grid: Grid, y: Int, x: Int) -> Bool {
  are_in_order(runs)
    and cover_up_to(runs, grid, y, x)
    and every run in runs { run.is_in(grid) and run.span.ends_by(y, x) }
}

proof fn next_run(runs: [Run], grid: Grid, run: Run) {
  require are_cut_up_to(runs, grid, run.span.y, run.span.start), run.span.start < run.span.end
  require run.cell is :wall or run.is_in(grid)
  require every at: Point {
    if run.span.holds(at) { grid.get(at) == run.cell }
  }

  claim if run.cell is :wall { are_cut_up_to(runs, grid, run.span.y, run.span.end) }
  claim if run.cell is not :wall { are_cut_up_to(runs + [run], grid, run.span.y, run.span.end) }
}

// A region that has one cell of a run has them all.
pub proof fn enter(grid: Grid, origin: Point, inside: Point, run: Run) {
  require same_region(grid, origin, inside), run.is_in(grid), run.span.holds(inside)
  claim run.span.is_in_region(grid, origin)

  prove every at: Point {
    if run.span.holds(at) { same_region(grid, origin, at) }
  } by {
    along(grid, run, inside, at)
    regions.via(grid, origin, inside, at)
  }
}

pub proof fn along(grid: Grid, run: Run, a: Point, b: Point) {
  require run.is_in(grid), run.span.holds(a), run.span.holds(b)
  claim same_region(grid, a, b)
  decreases (a.x - b.x).abs()

  if a == b {
    regions.by_side(grid, a, b)
  } else {
    next = Point { x: if a.x < b.x { a.x + 1 } else { a.x - 1 }, y: a.y }
    along(grid, run, next, b)
    regions.by_side(grid, a, next)
    regions.via(grid, a, next, b)
  }
}

proof fn via_run(runs: Runs, a: Size, b: Size, c: Size) {
  require runs.connect(a, b), runs.connect(b, c)
  claim runs.connect(a, c)

  regions.via(
    runs.grid,
    runs.all[a].span.first(),
    runs.all[b].span.first(),
    runs.all[c].span.first(),
  )
}

proof fn across_overlap(runs: Runs, overlap: Overlap, a: Point, b: Point) {
  require overlap.fits(runs.all), runs.all[overlap.upper].cell == runs.all[overlap.lower].cell
  require same_region(runs.grid, a, runs.all[overlap.upper].span.first())
  require same_region(runs.grid, b, runs.all[overlap.lower].span.first())
  claim same_region(runs.grid, a, b) and same_region(runs.grid, b, a)

  (upper, lower) = (runs.all[overlap.upper], runs.all[overlap.lower])
  above = Point { x: overlap.start, y: upper.span.y }
  below = Point { x: overlap.start, y: lower.span.y }
  enter(runs.grid, a, upper.span.first(), upper)
  enter(runs.grid, b, lower.span.first(), lower)
  regions.by_side(runs.grid, above, below)
  regions.via(runs.grid, a, above, below)
  regions.backward(runs.grid, b, below)
  regions.via(runs.grid, a, below, b)
  regions.backward(runs.grid, a, b)
}
