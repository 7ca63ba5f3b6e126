// Finds what's still stirring at the end of a step, and so which areas are at rest.
import ./board { Board }
import ./grid { Point }
import ./materials { Table }
import ./runs { Runs, Span }
import ./sliding

const area_size = 16

// A square of the grid, 16 cells on a side, or less at the right and bottom edges.
pub data Area { x: Int, y: Int, width: Int, height: Int }

// For each cell, whether it has just changed, or holds a unit that's in flight or free to move.
pub type Stirring { width: Size, height: Size, pub readonly cells: List<Bool> }

pub fn Stirring.find(board: Board, table: Table, runs: Runs) -> Stirring {
  grid = board.grid
  var cells = copy board.in_flight

  // The upper of two runs may sink into the lower, or the lower may rise into the upper.
  for overlap in runs.overlaps {
    for run in [runs.all[overlap.upper], runs.all[overlap.lower]] {
      :material(material) = run.cell else continue
      ahead = if table.pull(material) is :up { overlap.upper } else { overlap.lower }
      if table.can_displace(material, runs.all[ahead].cell) {
        row = run.span.y * grid.width
        cells[row + overlap.start..row + overlap.end].fill(true)
      }
    }
  }

  // Only the ends of a run have anywhere to slide.
  for run in runs.all {
    :material(material) = run.cell else continue
    for (x, side) in [(run.span.start, -1), (run.span.end - 1, 1)] {
      at = Point { x, y: run.span.y }
      if sliding.can_slide(grid, table, at, material, side) { cells[grid.index(at)] = true }
    }
  }

  for transfer in board.transfers {
    cells[grid.index(transfer.from)] = true
    cells[grid.index(transfer.to)] = true
  }

  Stirring { width: grid.width, height: grid.height, cells }
}

// Whether anything stirs in a span or in the cells that share a side with it.
pub fn Stirring.touches(self, span: Span) -> Bool {
  Span { y, start, end } = span
  @is_in_row(y, max(start - 1, 0), min(end + 1, @width))
    or (y > 0 and @is_in_row(y - 1, start, end))
    or (y + 1 < @height and @is_in_row(y + 1, start, end))
}

pub fn Stirring.mark(edit self, span: Span) {
  @cells[span.y * @width + span.start..span.y * @width + span.end].fill(true)
}

pub fn Stirring.is_anywhere(self) -> Bool { @cells.has(true) }

pub fn Stirring.resting_areas(self) -> List<Area> {
  var areas = List<Area>()
  for y in 0..@height by area_size {
    for x in 0..@width by area_size {
      area = Area { x, y, width: min(area_size, @width - x), height: min(area_size, @height - y) }
      if not @is_in_area(area) { areas.push(area) }
    }
  }

  areas
}

fn Stirring.is_in_area(self, area: Area) -> Bool {
  for y in area.y..area.y + area.height {
    if @is_in_row(y, area.x, area.x + area.width) { return true }
  }

  false
}

fn Stirring.is_in_row(self, y: Int, start: Int, end: Int) -> Bool {
  @cells[y * @width + start..y * @width + end].has(true)
}
