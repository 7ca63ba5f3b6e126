// Finds the connected pools of liquid.
import ./grid { Grid, Point }
import ./materials { MaterialId, Table }
import ./regions { same_region }
import ./rest { Stirring }
import ./runs { Runs, Span, are_all_chosen, groups_are_regions }

part proofs/pools

// The rows of a pool's highest and lowest open surfaces. An open surface is a cell of the pool
// that has an empty cell right above it.
pub data Surface { top: Int, bottom: Int }

// All the cells of one liquid that are connected through their sides. A lone drop is a pool too.
pub data Pool {
  material: MaterialId,
  amount: Int,
  // Its cells, in reading order.
  spans: List<Span>,
  // This is none if the pool has no open surface.
  surface: Surface?,
  // Whether its open surfaces are within one cell of level, and nothing stirs in it or against it.
  is_at_rest: Bool,
}

// The material and the cells of a pool.
data Group { material: MaterialId, spans: List<Span> }

pub fn find(grid: Grid, table: Table, runs: Runs, stirring: Stirring) -> List<Pool> {
  proved require identical(runs.grid, grid),
    stirring.fits(grid),
    grid.has_materials_below(table.size())
  claim never panics
  claim are_the_pools(grid, table, result) and rest_only_when_level(grid, result)
  claim every pool in result {
    if pool.is_at_rest { is_level(grid, pool.spans) }
  }

  groups = gather(table, runs)
  pools = groups.map(group => describe(grid, stirring, group.material, group.spans))
  proof described(grid, table, groups, pools)
  proof whole_and_level(grid, table, pools)
  pools
}

pub fn mark_restless(pools: [Pool], edit stirring: Stirring) {
  proved require every pool in pools {
    every span in pool.spans { stirring.has_room_for(span) }
  }

  claim stirring.includes(old stirring)
  claim every pool in pools { pool.is_at_rest or are_marked(pool.spans, stirring) }

  for pool in pools {
    if not pool.is_at_rest { mark_all(pool.spans, edit stirring) }
  }
}

pub fn mark_all(spans: [Span], edit stirring: Stirring) {
  proved require every span in spans { stirring.has_room_for(span) }
  claim stirring.includes(old stirring) and are_marked(spans, stirring)

  for span in spans { stirring.mark(span) }
}

fn gather(table: Table, runs: Runs) -> List<Group> {
  proved require runs.grid.has_materials_below(table.size())
  claim never panics
  claim are_the_groups(runs.grid, table, result)

  prove every run in runs.all { runs.grid.get(run.span.first()) == run.cell }
  is_liquid = runs.all.map(run => table.is_liquid(run.cell))
  leaders = runs.leaders(is_liquid)
  var groups = List<Group>(), group_of = List<Size>.filled(runs.all.size, 0)
  for at, run in runs.all {
    invariant are_numbered(runs, is_liquid, leaders, group_of, groups, at)
    invariant are_filed(runs, is_liquid, group_of, groups, at)
    invariant every group in groups { are_in_reading_order(runs.grid, group.spans) }

    :material(material) = run.cell else continue
    if not is_liquid[at] { continue }
    prove runs.all[leaders[at]].cell == run.cell and is_liquid[leaders[at]]
    if leaders[at] == at {
      group_of[at] = groups.size
      groups.push(Group { material, spans: [] })
    } else {
      group_of[at] = group_of[leaders[at]]
    }

    groups[group_of[at]].spans.push(run.span)
  }

  proof gathered(table, runs, is_liquid, leaders, group_of, groups)
  groups
}

fn describe(grid: Grid, stirring: Stirring, material: MaterialId, spans: [Span]) -> Pool {
  proved require stirring.fits(grid), are_in_reading_order(grid, spans)
  claim never panics
  claim result.material == material and result.spans == spans
  claim if result.is_at_rest { is_level(grid, result.spans) }

  surface = find_surface(grid, spans)
  is_flat = if surface is some(rows) { rows.bottom - rows.top <= 1 } else { true }
  is_at_rest = is_flat and not spans.any(span => stirring.touches(span))
  Pool { material, amount: count_cells(spans, proof_only(grid)), spans, surface, is_at_rest }
}

fn count_cells(spans: [Span], grid: ProofOnly<Grid>) -> Int {
  proved require are_in_reading_order(grid, spans)
  claim never panics

  var count = 0
  for at, span in spans {
    // No cell is counted twice, so this can't overflow.
    invariant 0
      <= count
      <= if at == 0 { 0 } else { spans[at - 1].y * grid.width + spans[at - 1].end }

    count += span.end - span.start
  }

  count
}

fn find_surface(grid: Grid, spans: [Span]) -> Surface? {
  claim every span in spans {
    if has_open_surface(grid, span) { result is some(rows) and rows.top <= span.y <= rows.bottom }
  }

  var surface: Surface? = none
  for span in spans {
    if not is_open(grid, span) { continue }
    rows = surface else Surface { top: span.y, bottom: span.y }
    surface = Surface { top: min(rows.top, span.y), bottom: max(rows.bottom, span.y) }
  }

  surface
}

fn is_open(grid: Grid, span: Span) -> Bool {
  claim result == has_open_surface(grid, span)

  for x in span.start..span.end {
    if grid.get(Point { x, y: span.y - 1 }) is :empty { return true }
  }

  false
}

// Whether each pool is a whole connected body of liquid, and each unit of liquid is in just one.
pub spec fn are_the_pools(grid: Grid, table: Table, pools: [Pool]) -> Bool {
  (every pool in pools { is_whole(grid, table, pool.material, pool.spans) }) and every at: Point {
    (if table.phase_in(grid.get(at)) == :liquid {
      any pool in pools { covers(pool.spans, at) }
    })
      and every b in 0..pools.size {
        every a in 0..b {
          not (covers(pools[a].spans, at) and covers(pools[b].spans, at))
        }
      }
  }
}

// Whether some spans hold a liquid, in all the cells that are connected to theirs and no others.
pub spec fn is_whole(grid: Grid, table: Table, material: MaterialId, spans: [Span]) -> Bool {
  table.phase_in(:material(material)) == :liquid
    and spans.size > 0
    and are_in_reading_order(grid, spans)
    and every at: Point {
      if covers(spans, at) {
        grid.get(at) == :material(material)
          and every other: Point { covers(spans, other) == same_region(grid, at, other) }
      }
    }
}

spec fn are_in_reading_order(grid: Grid, spans: [Span]) -> Bool {
  (every span in spans { span.is_inside(grid) })
    and every i in 1..spans.size { spans[i - 1].ends_by(spans[i].y, spans[i].start) }
}

pub spec fn covers(spans: [Span], at: Point) -> Bool {
  opaque
  any span in spans { span.holds(at) }
}

// The spec's own rule, which doesn't rely on the cells that are reported: whether all the open
// surfaces that are connected to a cell are within one cell of level.
pub spec fn is_level_around(grid: Grid, at: Point) -> Bool {
  every a: Point {
    every b: Point {
      if is_surface_of(grid, at, a) and is_surface_of(grid, at, b) { a.y - b.y <= 1 }
    }
  }
}

spec fn is_surface_of(grid: Grid, at: Point, surface: Point) -> Bool {
  same_region(grid, at, surface)
    and surface.y > 0
    and grid.get(Point { x: surface.x, y: surface.y - 1 }) is :empty
}

pub spec fn rest_only_when_level(grid: Grid, pools: [Pool]) -> Bool {
  every pool in pools {
    every at: Point {
      if pool.is_at_rest and covers(pool.spans, at) { is_level_around(grid, at) }
    }
  }
}

pub spec fn has_open_surface(grid: Grid, span: Span) -> Bool {
  span.y > 0 and any x in span.start..span.end { grid.get(Point { x, y: span.y - 1 }) is :empty }
}

// Whether all the open surfaces in these spans are within one cell of level.
pub spec fn is_level(grid: Grid, spans: [Span]) -> Bool {
  every a in spans {
    every b in spans {
      if has_open_surface(grid, a) and has_open_surface(grid, b) { a.y - b.y <= 1 }
    }
  }
}

pub spec fn are_marked(spans: [Span], stirring: Stirring) -> Bool {
  every span in spans {
    stirring.has(span.first()) and every at: Point {
      if span.holds(at) { stirring.has(at) }
    }
  }
}
