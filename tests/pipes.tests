// One body of thick liquid keeps many pipes going at once.
import pour { Viscosity, World }
import random { Rng }
import ./helpers { honey, point, run, sketch, thick }

// How much honey is in the first `rows` cells of a column.
fn honey_in(world: World, x: Int, rows: Size) -> Int {
  List.filled_by(rows, y => world.get(point(x, y))).count(cell => cell == :material(honey))
}

test "many pipes fill, though each has some water on its honey" {
  pipes = each(20, 40, 64)
  var world = sketch(100 + 2 * pipes, 132, thick(5), (x, y) => {
    if x < 100 or y >= 62 { 'h' } else if x % 2 == 0 { '#' } else if y >= 60 { 'w' } else { '.' }
  })

  run(edit world, 100, each(0, 1))
  for pipe in 0..pipes { expect 10 <= honey_in(world, 101 + 2 * pipe, 62) <= 20 }
}

// What lies on the honey in each of some pipes, from the bottom up.
fn random_loads(edit rng: Rng) -> List<List<Char>> {
  List.filled_by(10 + rng.below(30), _ => {
    layers = List.filled_by(rng.below(5), _ => rng.choice("ywod".char_list()) else 'w')
    layers.sorted_by(symbol => "ywod".char_list().find(symbol) else 0)
  })
}

const beats = 12

test "each of many pipes fills at half of its limit, whatever lies on its honey" (seed: u64) {
  var rng = random.new(seed)
  (loads, v) = (random_loads(edit rng), Viscosity(u16(1 + rng.below(3))))
  (tank, top) = (2 * loads.size, 32)
  var world = sketch(tank + 2 * loads.size, top + loads.size + 2, thick(v), (x, y) => {
    if x < tank or y >= top { return 'h' }
    if x % 2 == 0 { '#' } else { loads[(x - tank) / 2].get(top - 1 - y) else '.' }
  })

  run(edit world, beats * v, seed)
  for pipe in 0..loads.size {
    expect beats / 2 <= honey_in(world, tank + 2 * pipe + 1, top) <= beats
  }
}

test "each of many pipes drains at half of its limit, whatever lies on its honey" (seed: u64) {
  var rng = random.new(seed)
  (loads, v) = (random_loads(edit rng), Viscosity(u16(1 + rng.below(3))))
  (tank, top, bottom) = (2 * loads.size, 5, 32)
  var world = sketch(tank + 2 * loads.size, bottom + loads.size + 2, thick(v), (x, y) => {
    if y >= bottom { return 'h' }
    if x < tank { return '.' }
    if x % 2 == 0 { return '#' }
    if y >= top { 'h' } else { loads[(x - tank) / 2].get(top - 1 - y) else '.' }
  })

  run(edit world, beats * v, seed)
  for pipe in 0..loads.size {
    expect beats / 2 <= bottom - top - honey_in(world, tank + 2 * pipe + 1, bottom) <= beats
  }
}

test "pipes fill at the pace of a thicker liquid on their honey, whatever its beat" {
  (v, other) =
    each((Viscosity(3), Viscosity(7)), (Viscosity(7), Viscosity(3)), (Viscosity(5), Viscosity(6)))
  var world = sketch(60, 60, thick(v, other), (x, y) => {
    if x < 40 or y >= 40 { 'h' } else if x % 2 == 0 { '#' } else if y >= 38 { 'y' } else { '.' }
  })

  run(edit world, beats * max(v, other), 0)
  for pipe in 0..10 {
    expect beats / 2 <= honey_in(world, 41 + 2 * pipe, 40) <= beats
  }
}

test "many closed pipes drain at once, though each is full to its lid" {
  var world = sketch(120, 64, thick(2), (x, y) => {
    if y >= 32 { 'h' } else if x < 60 { '.' } else if x % 2 == 0 { '#' } else { 'h' }
  })

  run(edit world, beats * 2, 0)
  for pipe in 0..30 {
    expect beats / 2 <= 32 - honey_in(world, 61 + 2 * pipe, 32) <= beats
  }
}

test "closed pipes of any height drain at half of their limit, whatever fills them" (seed: u64) {
  var rng = random.new(seed)
  (loads, v) = (random_loads(edit rng), Viscosity(u16(1 + rng.below(3))))
  (tops, tank, bottom) = (loads.map(_ => 4 + rng.below(4)), 2 * loads.size, 36)
  var world = sketch(tank + 2 * loads.size, bottom + loads.size + 2, thick(v), (x, y) => {
    if y >= bottom { return 'h' }
    if x < tank { return '.' }
    if x % 2 == 0 { return '#' }
    pipe = (x - tank) / 2
    if y >= tops[pipe] { 'h' } else { loads[pipe].get(tops[pipe] - 1 - y) else '#' }
  })

  run(edit world, beats * v, seed)
  for pipe, top in tops {
    expect beats / 2 <= bottom - top - honey_in(world, tank + 2 * pipe + 1, bottom) <= beats
  }
}
