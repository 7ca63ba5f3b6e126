// A rectangle of cells, with solid wall all around it.
import ./materials { Cell, MaterialId }

// (0, 0) is the top left cell, and y grows downward.
pub data Point { x: Int, y: Int }

pub fn Point.plus(self, dx: Int, dy: Int) -> Point { Point { x: @x + dx, y: @y + dy } }

pub type Grid { pub readonly width: Size, pub readonly height: Size, cells: List<Cell> }
  claim @cells.size == @width * @height

pub fn Grid.new(width: Size, height: Size) -> Grid {
  Grid { width, height, cells: List.filled(width * height, Cell.empty) }
}

pub fn Grid.has(self, at: Point) -> Bool { 0 <= at.x < @width and 0 <= at.y < @height }

// Where a point comes in a list that has an item for each cell, row by row.
pub fn Grid.index(self, at: Point) -> Int { at.y * @width + at.x }

pub fn Grid.get(self, at: Point) -> Cell {
  claim result == @cell(at.x, at.y)

  if @has(at) { @cells[@index(at)] } else { :wall }
}

pub fn Grid.row(self, y: Int) -> [Cell] {
  require 0 <= y < @height
  claim result.size == @width and every x in 0..@width { result[x] == @get(Point { x, y }) }

  @cells[y * @width..(y + 1) * @width]
}

pub fn Grid.set(edit self, at: Point, cell: Cell) {
  require @has(at)
  claim @differs_only_at(old self, at) and @get(at) == cell
  claim every id: MaterialId {
    @amount(id)
      == (old self).amount(id)
        + Int(cell == :material(id))
        - Int((old self).get(at) == :material(id))
  }

  @cells[@index(at)] = cell
}

pub fn Grid.swap(edit self, a: Point, b: Point) {
  require @has(a), @has(b)
  claim @width == old @width and @height == old @height
  claim every at: Point { @get(at) == (old self).get(at.swapped(a, b)) }
  claim @has_amounts_of(old self)

  (first, second) = (@get(a), @get(b))
  @set(a, second)
  @set(b, first)
}

pub fn Grid.amount(self, id: MaterialId) -> Int { @cells.count(cell => cell == :material(id)) }

// The same as `get`, for numbers of any size.
pub spec fn Grid.cell(self, x: Int, y: Int) -> Cell {
  opaque
  if 0 <= x < @width and 0 <= y < @height { @cells[y * @width + x] } else { :wall }
}

// Where the content of this point ends up if those of `a` and `b` are swapped.
pub spec fn Point.swapped(self, a: Point, b: Point) -> Point {
  if self == a { b } else if self == b { a } else { self }
}

pub spec fn Grid.differs_only_at(self, other: Grid, changed: Point) -> Bool {
  @width == other.width
    and @height == other.height
    and every at: Point { at == changed or @get(at) == other.get(at) }
}

pub spec fn Grid.has_amounts_of(self, other: Grid) -> Bool {
  every id: MaterialId { @amount(id) == other.amount(id) }
}

pub spec fn Grid.has_walls_of(self, other: Grid) -> Bool {
  every at: Point { (@get(at) is :wall) == (other.get(at) is :wall) }
}

// Whether each unit is of one of a table's first `count` materials.
pub spec fn Grid.has_materials_below(self, count: Int) -> Bool {
  every at: Point {
    if @get(at) is :material(id) { id < count }
  }
}
