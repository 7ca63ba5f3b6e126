// How a thick liquid falls.
import pour { Viscosity, World }
import random
import ./helpers { honey, legend, point, points, rows, run, scene, sketch, thick }
import ./measures { count, row_of }

test "a unit in free fall drops one cell a step" (seed: u64) {
  var world = scene("....h....\n" + ".........\n".repeat(20), thick(10))
  run(edit world, 15, seed)
  expect world.get(point(4, 15)) == :material(honey)
}

test "a blob that's added in midair falls whole, at once" (seed: u64) {
  var world = scene(".....\n".repeat(10), thick(1000))
  run(edit world, 3, seed)
  for at in points(world) {
    if 1 <= at.x <= 3 and at.y < 3 { expect world.add(at, honey) }
  }

  run(edit world, 5, seed)
  expect world.picture(legend) == ".....\n".repeat(5) + ".hhh.\n".repeat(3) + ".....\n....."
}

test "a drop falls as fast through a gas" (seed: u64) {
  var world = scene("ghg\n" + "ggg\n".repeat(9), thick(10))
  run(edit world, 8, seed)
  expect row_of(world, honey) == 8
}

test "a stream that's already falling keeps its speed through a gap" (seed: u64) {
  var world = scene("...\n".repeat(4) + "#.#\n".repeat(3) + "...\n".repeat(9), thick(10))
  for _ in 0..12 {
    expect world.add(point(1, 0), honey)
    run(edit world, 1, seed)
  }

  expect points(world).count(at => at.y > 6 and world.get(at) == :material(honey)) == 6
}

test "a drop clings in a shaft for at most v steps, and then falls freely" (seed: u64) {
  var world = scene(".\n".repeat(30), thick(10))
  run(edit world, each(0..10), seed)
  expect world.add(point(0, 0), honey)
  run(edit world, 10, seed)
  fallen = row_of(world, honey)
  expect fallen >= 1
  run(edit world, 15, seed)
  expect row_of(world, honey) == fallen + 15
}

// A lump of 3 by 4 at the top of the grid, with one unit of something else in its column.
fn lump_above(y: Int, symbol: Char, around: Char, v: Viscosity) -> World {
  sketch(9, 22, thick(v), (column, row) => {
    if 3 <= column < 6 and row < 4 {
      'h'
    } else if column == 4 and row == y {
      symbol
    } else {
      around
    }
  })
}

test "a lump falls as fast through a gas" (seed: u64) {
  var world = lump_above(4, 'g', 'g', each(100, 1000))
  run(edit world, 10, seed)
  expect count(world, honey, at => 10 <= at.y <= 13) == 12
}

test "a lump doesn't cling to a grain or a drop that's falling too" (seed: u64) {
  var world = lump_above(4, each('s', 'w'), '.', 100)
  run(edit world, 12, seed)
  expect count(world, honey, at => 12 <= at.y <= 15) == 12
}

test "a bubble delays a lump by two steps at most" (seed: u64) {
  var world = lump_above(each(4, 12), 'g', '.', 100)
  run(edit world, 12, seed)
  expect row_of(world, honey) >= 10
}

test "a lump falls one cell a step, whatever is loose in the air or gas round it" (seed: u64) {
  var rng = random.new(seed)
  (width, height, v) = (1 + rng.below(6), 1 + rng.below(6), Viscosity(u16(1 + rng.below(100))))
  around = if rng.chance(0.5) { '.' } else { 'g' }

  // These may be in the lump, against it or in its way.
  loose = Map.of_pairs(List.filled_by(rng.below(12), _ => {
    at = point(15 + rng.below(width + 2), 2 + rng.below(height + 8))
    (at, rng.choice("swgomdy".char_list()) else 's')
  }))

  var world = sketch(width + 32, height + 40, thick(v), (x, y) => {
    loose.get(point(x, y))
      else if 16 <= x < 16 + width and 4 <= y < 4 + height { 'h' } else { around }
  })

  lump = points(world).filter(at => world.get(at) == :material(honey))
  for fallen in 1..=12 {
    run(edit world, 1, rng.next())
    expect lump.all(at => world.get(point(at.x, at.y + fallen)) == :material(honey))
  }
}

test "a lump still clings to a wall, a ledge, a pool or what has landed" (seed: u64) {
  (around, pillar) = (each('.', 'g'), each('#', 's', 'w', 'd'))

  // Its bottom corner is against the top of a pillar, which walls keep from spreading.
  var world = sketch(9, 12, thick(100), (x, y) => {
    if 2 <= x < 5 and y < 4 { return 'h' }
    if x == 4 and y >= 4 { pillar } else if (x == 3 or x == 5) and y > 5 { '#' } else { around }
  })

  run(edit world, 5, seed)
  expect row_of(world, honey) <= 1
}

test "a post hangs once its support has dripped away, and then falls" (seed: u64) {
  start = "......../....h.../....h.../....h.../....hhhh/......../......../........"
  hanging = "......../......../....h.../....h.../....h.../......../......../....hhhh"
  landed = "......../......../......../......../....h.../....h.../....h.../....hhhh"
  (steps, end) = each((10, hanging), (20, hanging), (22, landed))
  var world = scene(start, thick(20))
  run(edit world, steps, seed)
  expect rows(world) == end
}

test "a gas in a falling lump's way comes out on top" (seed: u64) {
  var world = scene(".hhh./.hhh./..g../...../...../.....", thick(100))
  run(edit world, 1, seed)
  expect rows(world) == "..g../.hhh./.hhh./...../...../....."
}

test "a falling lump keeps loose units ahead of it, in their order" (seed: u64) {
  var world = scene(".hhh./.hhh./..s../..w../...../...../...../.....", thick(100))
  run(edit world, 3, seed)
  expect rows(world) == "...../...../...../.hhh./.hhh./..s../..w../....."
}
