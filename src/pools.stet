// Finds the connected pools of liquid.
import ./grid { Grid, Point }
import ./materials { MaterialId, Table }
import ./rest { Stirring }
import ./runs { Runs, Span }

// The rows of a pool's highest and lowest open surfaces. An open surface is a cell of the pool
// that has an empty cell right above it.
pub data Surface { top: Int, bottom: Int }

// All the cells of one liquid that are connected through their sides. A lone drop is a pool too.
pub data Pool {
  material: MaterialId,
  amount: Int,
  // Its cells, in reading order.
  spans: List<Span>,
  // This is none if the pool has no open surface.
  surface: Surface?,
  // Whether its open surfaces are within one cell of level, and nothing stirs in it or against it.
  is_at_rest: Bool,
}

pub fn find(grid: Grid, table: Table, runs: Runs, stirring: Stirring) -> List<Pool> {
  claim every pool in result {
    if pool.is_at_rest { is_level(grid, pool.spans) }
  }

  gather(table, runs).map(((material, spans)) => describe(grid, stirring, material, spans))
}

// The material and the cells of each pool.
fn gather(table: Table, runs: Runs) -> List<(MaterialId, List<Span>)> {
  is_liquid = runs.all.map(run => table.is_liquid(run.cell))
  leaders = runs.leaders(is_liquid)
  var pools = List<(MaterialId, List<Span>)>(), pool_of = List.filled(runs.all.size, 0)
  for at, run in runs.all {
    :material(material) = run.cell else continue
    if not is_liquid[at] { continue }
    if leaders[at] == at {
      pool_of[at] = pools.size
      pools.push((material, []))
    }

    pools[pool_of[leaders[at]]].1.push(run.span)
  }

  pools
}

fn describe(grid: Grid, stirring: Stirring, material: MaterialId, spans: [Span]) -> Pool {
  claim if result.is_at_rest { is_level(grid, result.spans) }

  surface = find_surface(grid, spans)
  is_flat = if surface is some(rows) { rows.bottom - rows.top <= 1 } else { true }
  is_at_rest = is_flat and not spans.any(span => stirring.touches(span))
  Pool { material, amount: spans.sum(span => span.end - span.start), spans, surface, is_at_rest }
}

fn find_surface(grid: Grid, spans: [Span]) -> Surface? {
  claim every span in spans {
    if has_open_surface(grid, span) { result is some(rows) and rows.top <= span.y <= rows.bottom }
  }

  var surface: Surface? = none
  for span in spans {
    if not is_open(grid, span) { continue }
    rows = surface else Surface { top: span.y, bottom: span.y }
    surface = Surface { top: min(rows.top, span.y), bottom: max(rows.bottom, span.y) }
  }

  surface
}

fn is_open(grid: Grid, span: Span) -> Bool {
  claim result == has_open_surface(grid, span)

  for x in span.start..span.end {
    if grid.get(Point { x, y: span.y - 1 }) is :empty { return true }
  }

  false
}

pub spec fn has_open_surface(grid: Grid, span: Span) -> Bool {
  span.y > 0 and any x in span.start..span.end { grid.get(Point { x, y: span.y - 1 }) is :empty }
}

// Whether all the open surfaces in these spans are within one cell of level.
pub spec fn is_level(grid: Grid, spans: [Span]) -> Bool {
  every a in spans {
    every b in spans {
      if has_open_surface(grid, a) and has_open_surface(grid, b) { a.y - b.y <= 1 }
    }
  }
}
