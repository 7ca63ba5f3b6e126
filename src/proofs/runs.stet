part of runs

// A path that reaches a span, or a cell beside it, can go on to any of its cells.
pub proof fn enter(grid: Grid, origin: Point, outside: Point, inside: Point, span: Span) {
  require connects(grid, origin, outside), outside == inside or paths.share_side(outside, inside)
  require span.is_clear(grid), span.holds(inside)
  claim span.is_reached_from(grid, origin)

  paths.by_side(grid, outside, inside)
  paths.via(grid, origin, outside, inside)
  prove every at: Point {
    if span.holds(at) { connects(grid, origin, at) }
  } by {
    along(grid, span, inside, at)
  }
}

proof fn along(grid: Grid, span: Span, a: Point, b: Point) {
  require span.is_clear(grid), span.holds(a), span.holds(b)
  claim connects(grid, a, b)
  decreases (a.x - b.x).abs()

  if a == b {
    paths.by_side(grid, a, b)
  } else {
    next = Point { x: if a.x < b.x { a.x + 1 } else { a.x - 1 }, y: a.y }
    along(grid, span, next, b)
    paths.via(grid, a, next, b)
  }
}

proof fn via_run(runs: Runs, a: Size, b: Size, c: Size) {
  require runs.connect(a, b), runs.connect(b, c)
  claim runs.connect(a, c)

  paths.via(runs.grid, runs.all[a].span.first(), runs.all[b].span.first(), runs.all[c].span.first())
}

proof fn across_overlap(runs: Runs, overlap: Overlap, a: Point, b: Point) {
  require overlap.fits(runs.all)
  require connects(runs.grid, a, runs.all[overlap.upper].span.first())
  require connects(runs.grid, b, runs.all[overlap.lower].span.first())
  claim connects(runs.grid, a, b) and connects(runs.grid, b, a)

  (above, below) = (runs.all[overlap.upper].span, runs.all[overlap.lower].span)
  enter(runs.grid, a, above.first(), above.first(), above)
  enter(
    runs.grid,
    a,
    Point { x: overlap.start, y: above.y },
    Point { x: overlap.start, y: below.y },
    below,
  )
  paths.backward(runs.grid, b, below.first())
  paths.via(runs.grid, a, below.first(), b)
}
