// How a thick liquid falls.
import pour { Viscosity, World }
import random
import ./helpers { point, points }
import ./thick { honey, legend, row_of, run, scene }

test "a unit in free fall drops one cell a step" (seed: u64) {
  var world = scene("....h....\n" + ".........\n".repeat(20), 10)
  run(edit world, 15, seed)
  expect world.get(point(4, 15)) == :material(honey)
}

test "a blob that's added in midair falls whole, at once" (seed: u64) {
  var world = scene(".....\n".repeat(10), 1000)
  run(edit world, 3, seed)
  for at in points(world) {
    if 1 <= at.x <= 3 and at.y < 3 { expect world.add(at, honey) }
  }

  run(edit world, 5, seed)
  expect world.picture(legend) == ".....\n".repeat(5) + ".hhh.\n".repeat(3) + ".....\n....."
}

test "a drop falls as fast through a gas" (seed: u64) {
  var world = scene("ghg\n" + "ggg\n".repeat(9), 10)
  run(edit world, 8, seed)
  expect row_of(world, honey) == 8
}

test "a stream that's already falling keeps its speed through a gap" (seed: u64) {
  var world = scene("...\n".repeat(4) + "#.#\n".repeat(3) + "...\n".repeat(9), 10)
  for _ in 0..12 {
    expect world.add(point(1, 0), honey)
    run(edit world, 1, seed)
  }

  expect points(world).count(at => at.y > 6 and world.get(at) == :material(honey)) == 6
}

test "a drop clings in a shaft for at most v steps, and then falls freely" (seed: u64) {
  var world = scene(".\n".repeat(30), 10)
  run(edit world, each(0..10), seed)
  expect world.add(point(0, 0), honey)
  run(edit world, 10, seed)
  fallen = row_of(world, honey)
  expect fallen >= 1
  run(edit world, 15, seed)
  expect row_of(world, honey) == fallen + 15
}
