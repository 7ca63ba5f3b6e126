// A grid cut into horizontal runs of like cells. Connected regions are found from these, since a
// lake has far fewer runs than cells.
import ./grid { Grid, Point }
import ./materials { Cell }

// The cells of row `y` whose x is in `start..end`.
pub data Span { y: Int, start: Int, end: Int }

pub data Run { span: Span, cell: Cell }

// Two runs, by position, of which one lies on the other for every x in `start..end`.
pub data Overlap { upper: Size, lower: Size, start: Int, end: Int }

pub type Runs {
  // In reading order. Walls are left out.
  pub readonly all: List<Run>,
  pub readonly overlaps: List<Overlap>,
}

pub fn Runs.of(grid: Grid) -> Runs {
  var all = List<Run>()
  for y in 0..grid.height { cut_row(grid, y, edit all) }
  overlaps = find_overlaps(all)
  Runs { all, overlaps }
}

fn cut_row(grid: Grid, y: Int, edit runs: List<Run>) {
  row = grid.row(y)
  var start = 0
  for x, cell in row {
    if x + 1 < row.size and row[x + 1] == cell { continue }
    if cell is not :wall { runs.push(Run { span: Span { y, start, end: x + 1 }, cell }) }
    start = x + 1
  }
}

// Walks through the runs with two positions, one of them a row behind the other.
fn find_overlaps(runs: [Run]) -> List<Overlap> {
  var overlaps = List<Overlap>(), upper: Size = 0, lower: Size = 0
  while upper < runs.size and lower < runs.size {
    decreases 2 * runs.size - upper - lower

    (above, below) = (runs[upper].span, runs[lower].span)
    (start, end) = (max(above.start, below.start), min(above.end, below.end))
    if above.y + 1 == below.y and start < end {
      overlaps.push(Overlap { upper, lower, start, end })
    }

    if (above.y + 1, above.end) < (below.y, below.end) { upper += 1 } else { lower += 1 }
  }

  overlaps
}

// The position of the run that holds a point, or none for a wall.
pub fn Runs.find(self, at: Point) -> Size? {
  found = @all.partition_point(run => (run.span.y, run.span.end) <= (at.y, at.x))
  span = (try @all.get(found)).span
  if span.y == at.y and span.start <= at.x < span.end { found } else { none }
}

// Groups the chosen runs with those of the same content that they overlap. Returns, for each run,
// the position of the first run in its group.
pub fn Runs.leaders(self, is_chosen: [Bool]) -> List<Size> {
  var leaders = List<Size>.filled_by(@all.size, run => run)
  for overlap in @overlaps {
    if not is_chosen[overlap.upper] or not is_chosen[overlap.lower] { continue }
    if @all[overlap.upper].cell != @all[overlap.lower].cell { continue }
    a = find_leader(edit leaders, overlap.upper)
    b = find_leader(edit leaders, overlap.lower)
    leaders[max(a, b)] = min(a, b)
  }

  // Each run points to an earlier one, so one pass in order takes them all to their leaders.
  for run in 0..leaders.size { leaders[run] = leaders[leaders[run]] }
  leaders
}

// Follows a run's chain to its end, and halves the chain on the way.
fn find_leader(edit leaders: [Size], run: Size) -> Size {
  var at = run
  while leaders[at] < at {
    leaders[at] = leaders[leaders[at]]
    at = leaders[at]
  }

  at
}
