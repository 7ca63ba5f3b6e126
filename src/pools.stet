// Finds the connected pools of liquid.
import ./grid { Grid, Point }
import ./materials { MaterialId, Table }
import ./runs { Runs, Span }

// The rows of a pool's highest and lowest open surfaces. An open surface is a cell of the pool
// that has an empty cell right above it.
pub data Surface { top: Int, bottom: Int }

// All the cells of one liquid that are connected through their sides. A lone drop is a pool too.
pub data Pool {
  material: MaterialId,
  amount: Int,
  // Its cells, in reading order.
  spans: List<Span>,
  // This is none if the pool has no open surface.
  surface: Surface?,
}

pub fn find(grid: Grid, table: Table, runs: Runs) -> List<Pool> {
  is_liquid = runs.all.map(run => table.is_liquid(run.cell))
  leaders = runs.leaders(is_liquid)
  var pools = List<Pool>(), pool_of = List.filled(runs.all.size, 0)
  for at, run in runs.all {
    :material(material) = run.cell else continue
    if not is_liquid[at] { continue }
    if leaders[at] == at {
      pool_of[at] = pools.size
      pools.push(Pool { material, amount: 0, spans: [], surface: none })
    }

    pools[pool_of[leaders[at]]].add(grid, run.span)
  }

  pools
}

fn Pool.add(edit self, grid: Grid, span: Span) {
  @spans.push(span)
  @amount += span.end - span.start
  if is_open(grid, span) {
    @surface = Surface {
      top: min(@surface?.top else span.y, span.y),
      bottom: max(@surface?.bottom else span.y, span.y),
    }
  }
}

fn is_open(grid: Grid, span: Span) -> Bool {
  for x in span.start..span.end {
    if grid.get(Point { x, y: span.y - 1 }) is :empty { return true }
  }

  false
}
