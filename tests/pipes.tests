// One body of thick liquid keeps many pipes going at once.
import pour { Viscosity, World }
import random { Rng }
import ./helpers { point }
import ./thick { honey, run, sketch }

// How much honey is in the first `rows` cells of a column.
fn honey_in(world: World, x: Int, rows: Size) -> Int {
  List.filled_by(rows, y => world.get(point(x, y))).count(cell => cell == :material(honey))
}

test "many pipes fill, though each has some water on its honey" {
  pipes = each(20, 40, 64)
  var world = sketch(100 + 2 * pipes, 132, 5, (x, y) => {
    if x < 100 or y >= 62 { 'h' } else if x % 2 == 0 { '#' } else if y >= 60 { 'w' } else { '.' }
  })

  run(edit world, 100, each(0, 1))
  for pipe in 0..pipes { expect 10 <= honey_in(world, 101 + 2 * pipe, 62) <= 20 }
}
