// Finds what's still stirring at the end of a step, and so which areas are at rest.
import ./board { Board }
import ./grid { Grid, Point }
import ./materials { Cell, Pull, Table }
import ./runs { Overlap, Runs, Span, stacked }
import ./sliding
import ./stability { cannot_slide, is_stuck, is_supported }

part proofs/rest

const area_size = 16

// A square of the grid, 16 cells on a side, or less at the right and bottom edges.
pub data Area { x: Int, y: Int, width: Int, height: Int }

// For each cell, whether it has just changed, or holds a unit that's in flight or free to move.
pub type Stirring { width: Size, height: Size, pub readonly cells: List<Bool> }
  claim @cells.size == @width * @height

pub fn Stirring.find(board: Board, table: Table, runs: Runs) -> Stirring {
  proved require identical(runs.grid, board.grid), board.grid.has_materials_below(table.size())
  claim never panics
  claim result.fits(board.grid)
  claim every at: Point { result.has(at) or is_stuck(board.grid, table, at) }
  claim every transfer in board.transfers { result.has(transfer.from) and result.has(transfer.to) }

  grid = board.grid
  var stirring = Stirring { width: grid.width, height: grid.height, cells: board.in_flight }
  stirring.mark_unsupported(table, runs)
  stirring.mark_sliders(grid, table, runs)
  for transfer in board.transfers {
    stirring.mark_cell(transfer.from)
    stirring.mark_cell(transfer.to)
  }

  stirring
}

// The upper of two runs may sink into the lower, or the lower may rise into the upper.
fn Stirring.mark_unsupported(edit self, table: Table, runs: Runs) {
  proved require @fits(runs.grid), runs.grid.has_materials_below(table.size())
  claim never panics
  claim @includes(old self) and every at: Point { @has(at) or is_supported(runs.grid, table, at) }

  for overlap in runs.overlaps {
    (upper, lower) = (runs.all[overlap.upper], runs.all[overlap.lower])
    prove runs.grid.get(upper.span.first()) == upper.cell
      and runs.grid.get(lower.span.first()) == lower.cell
    if is_pulled_into(table, upper.cell, :down, lower.cell) {
      @mark(Span { y: upper.span.y, start: overlap.start, end: overlap.end })
    }

    if is_pulled_into(table, lower.cell, :up, upper.cell) {
      @mark(Span { y: lower.span.y, start: overlap.start, end: overlap.end })
    }
  }

  proof has_all_unsupported(self, table, runs)
}

fn is_pulled_into(table: Table, cell: Cell, pull: Pull, ahead: Cell) -> Bool {
  claim result == moves_into(table, cell, pull, ahead)

  cell is :material(material)
    and table.pull(material) == pull
    and table.can_displace(material, ahead)
}

// Only the ends of a run have anywhere to slide.
fn Stirring.mark_sliders(edit self, grid: Grid, table: Table, runs: Runs) {
  proved require @fits(grid), identical(runs.grid, grid), grid.has_materials_below(table.size())
  claim never panics
  claim @includes(old self)
  claim every at: Point {
    @has(at) or (cannot_slide(grid, table, at, -1) and cannot_slide(grid, table, at, 1))
  }

  for run in runs.all {
    :material(material) = run.cell else continue
    (first, last) = (run.span.first(), Point { x: run.span.end - 1, y: run.span.y })
    if sliding.can_slide(grid, table, first, material, -1) { @mark_cell(first) }
    if sliding.can_slide(grid, table, last, material, 1) { @mark_cell(last) }
  }

  proof has_all_sliders(self, table, runs)
}

// Whether anything stirs in a span or in the cells that share a side with it.
pub fn Stirring.touches(self, span: Span) -> Bool {
  proved require @has_room_for(span)
  claim never panics

  Span { y, start, end } = span
  @is_in_row(y, max(start - 1, 0), min(end + 1, @width))
    or (y > 0 and @is_in_row(y - 1, start, end))
    or (y + 1 < @height and @is_in_row(y + 1, start, end))
}

pub fn Stirring.mark(edit self, span: Span) {
  proved require @has_room_for(span)
  claim every at: Point { @has(at) == ((old self).has(at) or span.holds(at)) }

  @cells[span.y * @width + span.start..span.y * @width + span.end].fill(true)
}

fn Stirring.mark_cell(edit self, cell: Point) {
  proved require 0 <= cell.y < @height, 0 <= cell.x < @width
  claim every at: Point { @has(at) == ((old self).has(at) or at == cell) }

  @cells[cell.y * @width + cell.x] = true
}

pub fn Stirring.is_anywhere(self) -> Bool {
  claim result or every at: Point { not @has(at) }

  @cells.has(true)
}

pub fn Stirring.resting_areas(self) -> List<Area> {
  claim every area in result { @avoids(area) }

  var areas = List<Area>()
  for y in 0..@height by area_size {
    for x in 0..@width by area_size {
      area = Area { x, y, width: min(area_size, @width - x), height: min(area_size, @height - y) }
      if not @is_in_area(area) { areas.push(area) }
    }
  }

  areas
}

fn Stirring.is_in_area(self, area: Area) -> Bool {
  proved require 0 <= area.x <= area.x + area.width <= @width
  proved require 0 <= area.y <= area.y + area.height <= @height
  claim result or @avoids(area)

  for y in area.y..area.y + area.height {
    if @is_in_row(y, area.x, area.x + area.width) { return true }
  }

  false
}

fn Stirring.is_in_row(self, y: Int, start: Int, end: Int) -> Bool {
  proved require 0 <= y < @height, 0 <= start <= end <= @width
  claim never panics
  claim result or every at: Point { not (at.y == y and start <= at.x < end and @has(at)) }

  @cells[y * @width + start..y * @width + end].has(true)
}

pub spec fn Stirring.has(self, at: Point) -> Bool {
  opaque
  0 <= at.x < @width and 0 <= at.y < @height and @cells.get(at.y * @width + at.x) == true
}

pub spec fn Stirring.fits(self, grid: Grid) -> Bool {
  @width == grid.width and @height == grid.height
}

pub spec fn Stirring.has_room_for(self, span: Span) -> Bool {
  0 <= span.y < @height and 0 <= span.start < span.end <= @width
}

pub spec fn Stirring.includes(self, other: Stirring) -> Bool {
  @width == other.width
    and @height == other.height
    and every at: Point { @has(at) or not other.has(at) }
}

pub spec fn Stirring.avoids(self, area: Area) -> Bool {
  every at: Point { not (area.holds(at) and @has(at)) }
}

pub spec fn Area.holds(self, at: Point) -> Bool {
  0 <= at.x - @x < @width and 0 <= at.y - @y < @height
}
