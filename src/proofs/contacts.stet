part of contacts

// Whether each run that has been given a body can be reached from that body's origin.
spec fn are_reached(runs: Runs, origins: [Point], of_run: [Size?]) -> Bool {
  of_run.size <= runs.all.size and every at, owner in of_run {
    if owner is some(body) and body != air {
      body < origins.size and runs.all[at].span.is_reached_from(runs.grid, origins[body])
    }
  }
}

proof fn follows_leader(runs: Runs, origins: [Point], of_run: [Size?], leader: Size, run: Size) {
  require are_reached(runs, origins, of_run), leader < of_run.size, runs.connect(leader, run)
  claim if of_run[leader] is some(body) and body != air {
    runs.all[run].span.is_reached_from(runs.grid, origins[body])
  }

  span = runs.all[run].span
  if of_run[leader] is some(body) and body != air {
    paths.via(runs.grid, origins[body], runs.all[leader].span.first(), span.first())
    enter(runs.grid, origins[body], span.first(), span.first(), span)
  }
}

// The bodies of two runs that touch each reach both runs.
proof fn touch(bodies: Bodies, first: Size, second: Size, in_first: Point, in_second: Point) {
  spec all = bodies.runs.all

  require first < all.size, second < all.size, paths.share_side(in_first, in_second)
  require all[first].span.holds(in_first), all[second].span.holds(in_second)

  claim if bodies.of_run[first] is some(a) and bodies.of_run[second] is some(b) {
    bodies.meet_at(a, b, all[first].span) and bodies.meet_at(a, b, all[second].span)
  }

  if bodies.of_run[first] is some(a) and a != air {
    enter(bodies.runs.grid, bodies.origins[a], in_first, in_second, all[second].span)
  }

  if bodies.of_run[second] is some(b) and b != air {
    enter(bodies.runs.grid, bodies.origins[b], in_second, in_first, all[first].span)
  }
}

proof fn joined(bodies: Bodies, a: Size, b: Size, near_a: Point, near_b: Point) {
  require bodies.reaches(a, near_a), bodies.reaches(b, near_b)
  require connects(bodies.runs.grid, near_a, near_b)
  claim bodies.reaches(a, near_b) and bodies.reaches(b, near_a)

  paths.backward(bodies.runs.grid, near_a, near_b)
  if a != air {
    paths.via(bodies.runs.grid, bodies.origins[a], near_a, near_b)
  }
}

// Two cells that one fluid reaches are connected, for as long as the walls stay as they are.
pub proof fn through_body(bodies: Bodies, body: Size, a: Point, b: Point, grid: Grid) {
  require body != air, bodies.reaches(body, a), bodies.reaches(body, b)
  require bodies.runs.grid.has_walls_of(grid)
  claim connects(grid, a, b)

  paths.backward(bodies.runs.grid, bodies.origins[body], a)
  paths.via(bodies.runs.grid, a, bodies.origins[body], b)
  paths.by_same_walls(bodies.runs.grid, grid, a, b)
}
