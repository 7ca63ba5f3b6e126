// Grids as text: a line for each row, with '#' for a wall and '.' for an empty cell. A legend has
// one character for each material, in the table's order.
import ./grid { Grid, Point }
import ./materials { Cell, max_materials }

pub type PictureError = bad_legend | uneven_row(Int) | unknown_symbol(Point)

PictureError is Shown {
  fn text(self) -> Text {
    match self {
      :bad_legend => "a legend needs a character of its own for each material, other than # and ."
      :uneven_row(y) => "row {y} isn't as long as row 0"
      :unknown_symbol(at) => "the character at ({at.x}, {at.y}) isn't in the legend"
    }
  }
}

pub type Legend { pub readonly symbols: List<Char> }
  claim @symbols.size <= max_materials

pub fn Legend.new(text: Str, material_count: Int) -> Legend fails PictureError {
  proved require material_count <= max_materials

  symbols = text.char_list()
  if symbols.size != material_count or Set.of(symbols).size != symbols.size { fail :bad_legend }

  // Splitting a picture into lines drops their endings, and a byte order mark at its start.
  if symbols.any(symbol => symbol is '#' | '.' | '\n' | '\r' | '\u{feff}') { fail :bad_legend }
  Legend { symbols }
}

fn Legend.cell(self, symbol: Char) -> Cell? {
  match symbol {
    '.' => :empty
    '#' => :wall
    else => :material(u16(try @symbols.find(symbol)))
  }
}

fn Legend.symbol(self, cell: Cell) -> Char {
  match cell {
    :empty => '.'
    :wall => '#'
    :material(id) => @symbols[id]
  }
}

pub fn parse(picture: Str, legend: Legend) -> Grid fails PictureError {
  claim if succeeds { result.has_materials_below(legend.symbols.size) }

  // It only makes room for cells that the picture has.
  claim before Grid.new(width, height) {
    height == picture.lines().size and every row in picture.lines() { row.char_count() == width }
  }

  rows = picture.lines()
  width = rows.first()?.char_count() else 0
  if rows.find_where(row => row.char_count() != width) is some(y) { fail :uneven_row(y) }

  var grid = Grid.new(width, rows.size)
  for y, row in rows {
    for x, symbol in row.char_list() {
      at = Point { x, y }
      cell = legend.cell(symbol) else fail :unknown_symbol(at)
      grid.set(at, cell)
    }
  }

  grid
}

pub fn draw(grid: Grid, legend: Legend) -> Text {
  var picture = ""
  for y in 0..grid.height {
    if y > 0 { picture.push('\n') }
    for cell in grid.row(y) { picture.push_char(legend.symbol(cell)) }
  }

  picture
}
