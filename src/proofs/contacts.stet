part of contacts

// Whether each run that has been given a body is in the region of that body's origin.
spec fn are_reached(runs: Runs, origins: [Point], of_run: [Size?]) -> Bool {
  of_run.size <= runs.all.size and every at, owner in of_run {
    if owner is some(body) and body != air {
      body < origins.size and runs.all[at].span.is_in_region(runs.grid, origins[body])
    }
  }
}

// Whether the air is empty, the other bodies are fluids, and each holds what its runs do.
spec fn are_contents(runs: Runs, table: Table, contents: [Cell], of_run: [Size?]) -> Bool {
  contents.get(air) == :empty
    and (every body in 1..contents.size { table.phase_in(contents[body]) is some(:liquid | :gas) })
    and every at, owner in of_run {
      if owner is some(body) {
        body < contents.size and runs.all.get(at)?.cell == contents[body]
      }
    }
}

proof fn whole_raft(bodies: Bodies, below: Point, above: Point) {
  spec grains = below.y - above.y - 1

  require has_grains_between(bodies.runs.grid, bodies.table, below, above), grains >= 0
  require bodies.table.phase_in(bodies.runs.grid.get(below)) is not some(:powder(_))
  require bodies.table.phase_in(bodies.runs.grid.get(above)) is not some(:powder(_))

  claim bodies.has_raft(above, grains) and bodies.has_raft(below, -grains)

  prove every y in above.y + 1..below.y { bodies.is_grain(below.x, y) } by {
    prove bodies.table.phase_in(bodies.runs.grid.get(Point { x: below.x, y })) is some(:powder(_))
  }
}

proof fn starts_body(grid: Grid, run: Run) {
  require run.is_in(grid)
  claim run.span.is_in_region(grid, run.span.first())

  along(grid, run, run.span.first(), run.span.first())
}

proof fn follows_leader(runs: Runs, origins: [Point], of_run: [Size?], leader: Size, run: Size) {
  require are_reached(runs, origins, of_run), leader < of_run.size, runs.connect(leader, run)
  claim if of_run[leader] is some(body) and body != air {
    runs.all[run].span.is_in_region(runs.grid, origins[body])
  }

  first = runs.all[run].span.first()
  if of_run[leader] is some(body) and body != air {
    regions.via(runs.grid, origins[body], runs.all[leader].span.first(), first)
    enter(runs.grid, origins[body], first, runs.all[run])
  }
}

proof fn press(bodies: Bodies, body: Size, edge: Point, to: Point) {
  require bodies.holds(body, edge), is_outlet(bodies.runs.grid, bodies.table, edge, to)
  claim bodies.reaches(body, to)
}

// The body of one run can take from a run in the next row, wherever the two overlap.
proof fn press_across(bodies: Bodies, taking: Size, giving: Size, span: Span) {
  spec all = bodies.runs.all

  require taking < all.size, giving < all.size
  require span.y == all[giving].span.y, (all[taking].span.y - span.y).abs() == 1
  require max(all[taking].span.start, all[giving].span.start) <= span.start
  require span.start < span.end <= min(all[taking].span.end, all[giving].span.end)

  claim if bodies.of_run[taking] is some(taker) and bodies.of_run[giving] is some(giver) {
    taker == giver or bodies.meet_at(taker, giver, span, 0)
  }

  if bodies.of_run[taking] is some(taker) {
    prove every at: Point {
      if span.holds(at) { bodies.reaches(taker, at) }
    } by {
      press(bodies, taker, Point { x: at.x, y: all[taking].span.y }, at)
    }
  }
}

// A fluid can send a unit from any of its cells to any that it reaches.
pub proof fn through_body(bodies: Bodies, body: Size, from: Point, to: Point, grid: Grid) {
  require body != air, bodies.holds(body, from), bodies.reaches(body, to)
  require bodies.runs.grid.has_walls_of(grid)
  claim presses_on(bodies.runs.grid, bodies.table, from, to) and connects(grid, from, to)

  regions.from_anywhere(bodies.runs.grid, bodies.table, bodies.origins[body], from, to)
  regions.pressure_avoids_walls(bodies.runs.grid, bodies.table, from, to)
}

// A contact's cells are in the grid, and so is its raft.
pub proof fn in_grid(bodies: Bodies, contacts: [Contact]) {
  require bodies.can_use(contacts)
  claim every contact in contacts { contact.is_inside(bodies.runs.grid) }

  prove every contact in contacts { contact.is_inside(bodies.runs.grid) } by {
    Span { y, start: x, .. } = contact.span
    prove bodies.has_raft(Point { x, y }, contact.raft)
    if contact.raft != 0 { prove bodies.is_grain(x, y + contact.raft) }
  }
}

pub spec fn Contact.is_inside(self, grid: Grid) -> Bool {
  @span.is_inside(grid) and 0 <= @span.y + @raft < grid.height
}
