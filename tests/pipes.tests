// One body of thick liquid keeps many pipes going at once.
import pour { Material, Viscosity, World }
import random { Rng }
import ./helpers { honey, point, run, sketch, thick }

// A pipe that's one cell wide. Its honey comes up to the row `top`, and `load` lies on that, from
// the bottom up. A closed pipe has its lid right on top of those.
data Pipe { top: Int, load: List<Char> = [], is_closed: Bool = false }

// A tank, and to its right a row of pipes with a wall before each. All of them reach down to the
// row `foot`, where a basin of honey joins them.
data Rack { tank_width: Int, is_tank_full: Bool, pipes: List<Pipe>, foot: Int, basin_depth: Int }

// A rack whose tank and basin have room for the flow of all its pipes.
fn Rack.new(take pipes: List<Pipe>, foot: Int, is_tank_full: Bool) -> Rack {
  Rack { tank_width: 2 * pipes.size, basin_depth: pipes.size + 2, is_tank_full, pipes, foot }
}

fn Rack.symbol_at(self, x: Int, y: Int) -> Char {
  if y >= @foot { return 'h' }
  if x < @tank_width {
    return if @is_tank_full { 'h' } else { '.' }
  }

  if (x - @tank_width) % 2 == 0 { return '#' }
  Pipe { top, load, is_closed } = @pipes[(x - @tank_width) / 2]
  if y >= top {
    'h'
  } else {
    load.get(top - 1 - y) else if is_closed { '#' } else { '.' }
  }
}

// Checks that over some beats, each pipe carries from half of its limit to all of it. It fills if
// the tank is full, and otherwise drains.
fn Rack.expect_flow(self, table: [Material], seed: u64, beats: Int = 12) {
  (width, height) = (@tank_width + 2 * @pipes.size, @foot + @basin_depth)
  var world = sketch(width, height, table, (x, y) => @symbol_at(x, y))
  slowest = table.filter_map(material => material.viscosity).max() else panic("nothing is thick")
  run(edit world, beats * slowest, seed)
  for i, pipe in @pipes {
    gain = honey_in(world, @tank_width + 2 * i + 1, @foot) - (@foot - pipe.top)
    expect beats / 2 <= (if @is_tank_full { gain } else { -gain }) <= beats
  }
}

// How much honey is in the first `rows` cells of a column.
fn honey_in(world: World, x: Int, rows: Size) -> Int {
  List.filled_by(rows, y => world.get(point(x, y))).count(cell => cell == :material(honey))
}

// What lies on the honey in each of some pipes, from the bottom up.
fn random_loads(edit rng: Rng) -> List<List<Char>> {
  List.filled_by(10 + rng.below(30), _ => {
    layers = List.filled_by(rng.below(5), _ => rng.choice("ywod".char_list()) else 'w')
    layers.sorted_by(symbol => "ywod".char_list().find(symbol) else 0)
  })
}

fn random_table(edit rng: Rng) -> List<Material> { thick(Viscosity(u16(1 + rng.below(3)))) }

test "many pipes fill, though each has some water on its honey" {
  pipes = List.filled(each(20, 40, 64), Pipe { top: 62, load: ['w', 'w'] })
  rack = Rack { tank_width: 100, is_tank_full: true, pipes, foot: 62, basin_depth: 70 }
  rack.expect_flow(thick(5), each(0, 1), beats: 20)
}

test "each of many pipes fills at half of its limit, whatever lies on its honey" (seed: u64) {
  var rng = random.new(seed)
  pipes = random_loads(edit rng).map(load => Pipe { top: 32, load })
  Rack(pipes, foot: 32, is_tank_full: true).expect_flow(random_table(edit rng), seed)
}

test "each of many pipes drains at half of its limit, whatever lies on its honey" (seed: u64) {
  var rng = random.new(seed)
  pipes = random_loads(edit rng).map(load => Pipe { top: 5, load })
  Rack(pipes, foot: 32, is_tank_full: false).expect_flow(random_table(edit rng), seed)
}

test "pipes fill at the pace of a thicker liquid on their honey, whatever its beat" {
  pipes = List.filled(10, Pipe { top: 40, load: ['y', 'y'] })
  rack = Rack { tank_width: 40, is_tank_full: true, pipes, foot: 40, basin_depth: 20 }
  rack.expect_flow(each(thick(3, 7), thick(7, 3), thick(5, 6)), 0)
}

test "many closed pipes drain at once, though each is full to its lid" {
  pipes = List.filled(30, Pipe { top: 0, is_closed: true })
  Rack(pipes, foot: 32, is_tank_full: false).expect_flow(thick(2), 0)
}

test "closed pipes of any height drain at half of their limit, whatever fills them" (seed: u64) {
  var rng = random.new(seed)
  (loads, table) = (random_loads(edit rng), random_table(edit rng))
  pipes = loads.map(load => Pipe { top: 4 + rng.below(4), load, is_closed: true })
  Rack(pipes, foot: 36, is_tank_full: false).expect_flow(table, seed)
}
