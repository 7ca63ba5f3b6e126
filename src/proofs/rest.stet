part of rest

// Whether the units that can fall or rise across an overlap are marked.
spec fn has_movers_of(stirring: Stirring, table: Table, runs: Runs, overlap: Overlap) -> Bool {
  upper = runs.all.get(overlap.upper) else return false
  lower = runs.all.get(overlap.lower) else return false
  sinks = moves_into(table, upper.cell, :down, lower.cell)
  rises = moves_into(table, lower.cell, :up, upper.cell)
  every at: Point {
    if overlap.start <= at.x < overlap.end
        and ((sinks and at.y == upper.span.y) or (rises and at.y == lower.span.y)) {
      stirring.has(at)
    }
  }
}

spec fn moves_into(table: Table, cell: Cell, pull: Pull, ahead: Cell) -> Bool {
  cell is :material(material)
    and (table.phase_in(cell) == :gas) == (pull is :up)
    and table.gives_way(ahead, material)
}

proof fn has_all_unsupported(stirring: Stirring, table: Table, runs: Runs) {
  require every overlap in runs.overlaps { has_movers_of(stirring, table, runs, overlap) }
  claim every at: Point { stirring.has(at) or is_supported(runs.grid, table, at) }

  prove every at: Point {
    if not is_supported(runs.grid, table, at) { stirring.has(at) }
  } by {
    if table.phase_in(runs.grid.get(at)) == :gas {
      stacked(runs, Point { x: at.x, y: at.y - 1 }, at)
    } else {
      stacked(runs, at, Point { x: at.x, y: at.y + 1 })
    }
  }
}

// Whether each end of a span is marked, if it can slide outward.
spec fn has_sliders_of(stirring: Stirring, grid: Grid, table: Table, span: Span) -> Bool {
  every at: Point {
    if span.holds(at) and not stirring.has(at) {
      (at.x > span.start or cannot_slide(grid, table, at, -1))
        and (at.x < span.end - 1 or cannot_slide(grid, table, at, 1))
    }
  }
}

proof fn has_all_sliders(stirring: Stirring, table: Table, runs: Runs) {
  spec grid = runs.grid

  require every run in runs.all { has_sliders_of(stirring, grid, table, run.span) }

  claim every at: Point {
    stirring.has(at) or (cannot_slide(grid, table, at, -1) and cannot_slide(grid, table, at, 1))
  }

  prove every at: Point {
    if grid.get(at) is not :wall and not stirring.has(at) {
      cannot_slide(grid, table, at, -1) and cannot_slide(grid, table, at, 1)
    }
  } by {
    run = runs.all[runs.position_of(at)]
    if at.x > run.span.start {
      prove grid.get(Point { x: at.x - 1, y: at.y }) == grid.get(at)
    }

    if at.x < run.span.end - 1 {
      prove grid.get(Point { x: at.x + 1, y: at.y }) == grid.get(at)
    }
  }
}
