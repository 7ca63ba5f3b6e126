// How a thick liquid falls.
import pour { Viscosity, World }
import random
import ./helpers { point, points }
import ./thick { count, honey, legend, row_of, run, scene, sketch }

test "a unit in free fall drops one cell a step" (seed: u64) {
  var world = scene("....h....\n" + ".........\n".repeat(20), 10)
  run(edit world, 15, seed)
  expect world.get(point(4, 15)) == :material(honey)
}

test "a blob that's added in midair falls whole, at once" (seed: u64) {
  var world = scene(".....\n".repeat(10), 1000)
  run(edit world, 3, seed)
  for at in points(world) {
    if 1 <= at.x <= 3 and at.y < 3 { expect world.add(at, honey) }
  }

  run(edit world, 5, seed)
  expect world.picture(legend) == ".....\n".repeat(5) + ".hhh.\n".repeat(3) + ".....\n....."
}

test "a drop falls as fast through a gas" (seed: u64) {
  var world = scene("ghg\n" + "ggg\n".repeat(9), 10)
  run(edit world, 8, seed)
  expect row_of(world, honey) == 8
}

test "a stream that's already falling keeps its speed through a gap" (seed: u64) {
  var world = scene("...\n".repeat(4) + "#.#\n".repeat(3) + "...\n".repeat(9), 10)
  for _ in 0..12 {
    expect world.add(point(1, 0), honey)
    run(edit world, 1, seed)
  }

  expect points(world).count(at => at.y > 6 and world.get(at) == :material(honey)) == 6
}

test "a drop clings in a shaft for at most v steps, and then falls freely" (seed: u64) {
  var world = scene(".\n".repeat(30), 10)
  run(edit world, each(0..10), seed)
  expect world.add(point(0, 0), honey)
  run(edit world, 10, seed)
  fallen = row_of(world, honey)
  expect fallen >= 1
  run(edit world, 15, seed)
  expect row_of(world, honey) == fallen + 15
}

// A lump of 3 by 4 at the top of the grid, with one unit of something else in its column.
fn lump_above(y: Int, symbol: Char, around: Char, v: Viscosity) -> World {
  sketch(9, 22, v, (column, row) => {
    if 3 <= column < 6 and row < 4 {
      'h'
    } else if column == 4 and row == y {
      symbol
    } else {
      around
    }
  })
}

test "a lump falls as fast through a gas" (seed: u64) {
  var world = lump_above(4, 'g', 'g', each(100, 1000))
  run(edit world, 10, seed)
  expect count(world, honey, at => 10 <= at.y <= 13) == 12
}

test "a lump doesn't cling to a grain or a drop that's falling too" (seed: u64) {
  var world = lump_above(4, each('s', 'w'), '.', 100)
  run(edit world, 12, seed)
  expect count(world, honey, at => 12 <= at.y <= 15) == 12
}

test "a bubble delays a lump by two steps at most" (seed: u64) {
  var world = lump_above(each(4, 12), 'g', '.', 100)
  run(edit world, 12, seed)
  expect row_of(world, honey) >= 10
}
