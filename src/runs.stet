// A grid cut into horizontal runs of like cells. Connected regions are found from these, since a
// lake has far fewer runs than cells.
import ./grid { Grid, Point }
import ./materials { Cell }
import ./paths { Route, share_side }
import ./regions { is_uniform_path, same_region }

part proofs/runs

// The cells of row `y` whose x is in `start..end`.
pub data Span { y: Int, start: Int, end: Int }

internal fn Span.of(at: Point) -> Span { Span { y: at.y, start: at.x, end: at.x + 1 } }

internal fn Span.first(self) -> Point { Point { x: @start, y: @y } }

pub data Run { span: Span, cell: Cell }

// Two runs, by position, of which one lies on the other for every x in `start..end`.
pub data Overlap { upper: Size, lower: Size, start: Int, end: Int }

pub type Runs {
  // In reading order. Walls are left out.
  pub readonly all: List<Run>,
  pub readonly overlaps: List<Overlap>,
  pub readonly grid: ProofOnly<Grid>,
}
  claim every run in @all { run.is_in(@grid) }
  claim are_in_order(@all) and cover_up_to(@all, @grid, @grid.height, 0)
  claim every overlap in @overlaps { overlap.fits(@all) }
  claim has_every_overlap(@overlaps, @all)

pub fn Runs.of(grid: Grid) -> Runs {
  claim identical(result.grid, grid)

  var all = List<Run>()
  for y in 0..grid.height { cut_row(grid, y, edit all) }

  overlaps = find_overlaps(all)
  Runs { all, overlaps, grid: proof_only(grid) }
}

fn cut_row(grid: Grid, y: Int, edit runs: List<Run>) {
  proved require 0 <= y < grid.height, are_cut_up_to(runs, grid, y, 0)
  claim are_cut_up_to(runs, grid, y + 1, 0)

  row = grid.row(y)
  var start = 0
  for x, cell in row {
    invariant 0 <= start <= x and (x == row.size or every i in start..x { row[i] == row[x] })
    invariant if x == row.size { start == x } else { start == 0 or row[start - 1] != row[x] }
    invariant are_cut_up_to(runs, grid, y, start)

    if x + 1 < row.size and row[x + 1] == cell { continue }
    if cell is not :wall { runs.push(Run { span: Span { y, start, end: x + 1 }, cell }) }
    start = x + 1
  }
}

// Walks through the runs with two positions, one of them a row behind the other.
fn find_overlaps(runs: [Run]) -> List<Overlap> {
  proved require are_in_order(runs), every run in runs { run.span.start < run.span.end }
  claim every overlap in result { overlap.fits(runs) }
  claim has_every_overlap(result, runs)

  var overlaps = List<Overlap>(), upper: Size = 0, lower: Size = 0
  while upper < runs.size and lower < runs.size {
    invariant every a in 0..runs.size {
      every b in 0..runs.size {
        if (a < upper or b < lower) and runs[a].span.lies_on(runs[b].span) { lists(overlaps, a, b) }
      }
    }

    decreases 2 * runs.size - upper - lower

    (above, below) = (runs[upper].span, runs[lower].span)
    (start, end) = (max(above.start, below.start), min(above.end, below.end))
    if above.y + 1 == below.y and start < end {
      overlaps.push(Overlap { upper, lower, start, end })
    }

    if (above.y + 1, above.end) < (below.y, below.end) { upper += 1 } else { lower += 1 }
  }

  overlaps
}

// The position of the run that holds a point, or none for a wall.
pub fn Runs.find(self, at: Point) -> Size? {
  claim if result is some(run) { run < @all.size and @all[run].span.holds(at) }

  found = @all.partition_point(run => (run.span.y, run.span.end) <= (at.y, at.x))
  span = (try @all.get(found)).span
  if span.y == at.y and span.start <= at.x < span.end { found } else { none }
}

// Groups the chosen runs with those of the same content that they overlap. Returns, for each run,
// the position of the first run in its group.
pub fn Runs.leaders(self, is_chosen: [Bool]) -> List<Size> {
  proved require is_chosen.size == @all.size
  claim never panics
  claim @are_grouped_by(result, is_chosen)

  var leaders = List<Size>.filled_by(@all.size, run => run)

  for at, overlap in @overlaps {
    invariant @are_connected_to(leaders) and share_roots(self, leaders, is_chosen, at)

    if not is_chosen[overlap.upper] or not is_chosen[overlap.lower] { continue }
    if @all[overlap.upper].cell != @all[overlap.lower].cell { continue }
    a = @find_leader(edit leaders, overlap.upper)
    b = @find_leader(edit leaders, overlap.lower)
    proof across_overlap(self, overlap, @all[a].span.first(), @all[b].span.first())
    proof redirect(leaders, max(a, b), min(a, b))
    leaders[max(a, b)] = min(a, b)
  }

  @flatten(edit leaders)
  leaders
}

// Each run points to an earlier one, so one pass in order takes them all to their leaders.
fn Runs.flatten(self, edit leaders: [Size]) {
  proved require @are_connected_to(leaders)
  claim @are_connected_to(leaders)
  claim every run, leader in leaders { leader == root(old leaders, run) }

  for run in 0..leaders.size {
    invariant @are_connected_to(leaders) and has_roots_of(leaders, old leaders)

    // Each run that's done points straight to its leader.
    invariant every done in 0..run { leaders[done] == root(old leaders, done) }

    @skip_leader(edit leaders, run)
  }
}

// Follows a run's chain to its end, and halves the chain on the way.
fn Runs.find_leader(self, edit leaders: [Size], run: Size) -> Size {
  proved require @are_connected_to(leaders), run < @all.size
  claim @are_connected_to(leaders) and result < @all.size and @connect(result, run)
  claim has_roots_of(leaders, old leaders) and result == root(leaders, run)

  var at = run
  proof regions.by_side(@grid, @all[run].span.first(), @all[run].span.first())
  while leaders[at] < at {
    invariant has_roots_of(leaders, old leaders) and root(leaders, at) == root(leaders, run)

    @skip_leader(edit leaders, at)
    proof via_run(self, leaders[at], at, run)
    at = leaders[at]
  }

  at
}

fn Runs.skip_leader(self, edit leaders: [Size], run: Size) {
  proved require @are_connected_to(leaders), run < @all.size
  claim @are_connected_to(leaders) and has_roots_of(leaders, old leaders)
  claim leaders == (old leaders).with_item_at(run, (old leaders)[(old leaders)[run]])

  proof via_run(self, leaders[leaders[run]], leaders[run], run)
  proof redirect(leaders, run, leaders[leaders[run]])
  leaders[run] = leaders[leaders[run]]
}

internal spec fn Span.holds(self, at: Point) -> Bool { at.y == @y and @start <= at.x < @end }

internal spec fn Span.is_inside(self, grid: Grid) -> Bool {
  0 <= @y < grid.height and 0 <= @start < @end <= grid.width
}

pub spec fn are_inside(spans: [Span], grid: Grid) -> Bool {
  every span in spans { span.is_inside(grid) }
}

internal spec fn Span.ends_by(self, y: Int, x: Int) -> Bool { @y < y or (@y == y and @end <= x) }

spec fn Span.lies_on(self, below: Span) -> Bool {
  @y + 1 == below.y and max(@start, below.start) < min(@end, below.end)
}

spec fn are_in_order(runs: [Run]) -> Bool {
  every b in 0..runs.size {
    every a in 0..b { runs[a].span.ends_by(runs[b].span.y, runs[b].span.start) }
  }
}

// Whether each cell that comes before (x, y) in reading order is a wall or in a run.
spec fn cover_up_to(runs: [Run], grid: Grid, y: Int, x: Int) -> Bool {
  every at: Point {
    if grid.get(at) is not :wall and (at.y < y or (at.y == y and at.x < x)) {
      any run in runs { run.span.holds(at) }
    }
  }
}

spec fn has_every_overlap(overlaps: [Overlap], runs: [Run]) -> Bool {
  every a in 0..runs.size {
    every b in 0..runs.size {
      if runs[a].span.lies_on(runs[b].span) { lists(overlaps, a, b) }
    }
  }
}

spec fn lists(overlaps: [Overlap], upper: Int, lower: Int) -> Bool {
  any overlap in overlaps { overlap.upper == upper and overlap.lower == lower }
}

// Whether the grid holds a run's content in each of its cells, and in neither cell beside it.
internal spec fn Run.is_in(self, grid: Grid) -> Bool {
  @span.is_inside(grid)
    and @cell is not :wall
    and grid.get(Point { x: @span.start - 1, y: @span.y }) != @cell
    and grid.get(Point { x: @span.end, y: @span.y }) != @cell
    and every at: Point {
      if @span.holds(at) { grid.get(at) == @cell }
    }
}

internal spec fn Span.is_in_region(self, grid: Grid, origin: Point) -> Bool {
  every at: Point {
    if @holds(at) { same_region(grid, origin, at) }
  }
}

pub spec fn Overlap.fits(self, runs: [Run]) -> Bool {
  above = runs.get(@upper)?.span else return false
  below = runs.get(@lower)?.span else return false
  above.lies_on(below)
    and @start == max(above.start, below.start)
    and @end == min(above.end, below.end)
}

pub spec fn Runs.connect(self, a: Size, b: Size) -> Bool {
  a < @all.size and b < @all.size and same_region(@grid, @all[a].span.first(), @all[b].span.first())
}

pub spec fn Runs.are_connected_to(self, leaders: [Size]) -> Bool {
  leaders.size == @all.size
    and every run, leader in leaders { leader <= run and @connect(leader, run) }
}

// Whether each run has a leader in its own region, which it shares with all that it's joined to.
pub spec fn Runs.are_grouped_by(self, leaders: [Size], is_chosen: [Bool]) -> Bool {
  @are_connected_to(leaders)
    and (every leader in leaders { leaders[leader] == leader })
    and every overlap in @overlaps {
      if @joins(overlap, is_chosen) { leaders[overlap.upper] == leaders[overlap.lower] }
    }
}

spec fn Runs.joins(self, overlap: Overlap, is_chosen: [Bool]) -> Bool {
  is_chosen.get(overlap.upper) == true
    and is_chosen.get(overlap.lower) == true
    and @all.get(overlap.upper)?.cell == @all.get(overlap.lower)?.cell
}

// The position of the run that holds a cell. It means nothing for a wall.
pub spec fn Runs.position_of(self, at: Point) -> Int {
  opaque

  claim if @grid.get(at) is not :wall { 0 <= result < @all.size and @all[result].span.holds(at) }
  claim every i, run in @all {
    if run.span.holds(at) { result == i }
  }

  @all.find_where(run => run.span.holds(at)) else -1
}
