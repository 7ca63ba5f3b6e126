// Finds what's still stirring at the end of a step, and so which areas are at rest.
import ./board { Board }
import ./falling
import ./grid { Point }
import ./materials { Table }
import ./runs { Span }
import ./sliding

const area_size = 16

// A square of the grid, 16 cells on a side, or less at the right and bottom edges.
pub data Area { x: Int, y: Int, width: Int, height: Int }

// For each cell, whether it has just changed, or holds a unit that's in flight or free to move.
pub type Stirring { width: Size, height: Size, cells: List<Bool> }

pub fn Stirring.find(board: Board, table: Table) -> Stirring {
  grid = board.grid
  var cells = List.filled(grid.width * grid.height, false)
  for y in 0..grid.height {
    for x, cell in grid.row(y) {
      :material(material) = cell else continue
      at = Point { x, y }
      cells[grid.index(at)] = board.is_in_flight(at)
        or falling.is_unsupported(grid, table, at, material)
        or sliding.can_slide(grid, table, at, material)
    }
  }

  for transfer in board.transfers {
    cells[grid.index(transfer.from)] = true
    cells[grid.index(transfer.to)] = true
  }

  Stirring { width: grid.width, height: grid.height, cells }
}

// Whether anything stirs in a span or in the cells that share a side with it.
pub fn Stirring.touches(self, span: Span) -> Bool {
  Span { y, start, end } = span
  @is_in_row(y, max(start - 1, 0), min(end + 1, @width))
    or (y > 0 and @is_in_row(y - 1, start, end))
    or (y + 1 < @height and @is_in_row(y + 1, start, end))
}

pub fn Stirring.mark(edit self, span: Span) {
  @cells[span.y * @width + span.start..span.y * @width + span.end].fill(true)
}

pub fn Stirring.is_anywhere(self) -> Bool { @cells.has(true) }

pub fn Stirring.resting_areas(self) -> List<Area> {
  var areas = List<Area>()
  for y in 0..@height by area_size {
    for x in 0..@width by area_size {
      area = Area { x, y, width: min(area_size, @width - x), height: min(area_size, @height - y) }
      if not @is_in_area(area) { areas.push(area) }
    }
  }

  areas
}

fn Stirring.is_in_area(self, area: Area) -> Bool {
  for y in area.y..area.y + area.height {
    if @is_in_row(y, area.x, area.x + area.width) { return true }
  }

  false
}

fn Stirring.is_in_row(self, y: Int, start: Int, end: Int) -> Bool {
  @cells[y * @width + start..y * @width + end].has(true)
}
