// How fast a thick liquid moves, and what moves through it.
import pour { Viscosity }
import random
import ./helpers { honey, oil, point, run, sand, scene, settle, steam, syrup, thick, water }
import ./measures { row_of, steps_until }

test "a grain sinks through honey at about one cell in v steps" (seed: u64) {
  var world = scene("....s....\n" + "hhhhhhhhh\n".repeat(20), thick(10))
  expect 100 <= steps_until(edit world, seed, seen => row_of(seen, sand) == 20) <= 400
}

test "a bubble rises through honey at about one cell in v steps" (seed: u64) {
  var world = scene("hhhhhhhhh\n".repeat(20) + "hhhhghhhh", thick(10))
  expect 100 <= steps_until(edit world, seed, seen => row_of(seen, steam) == 0) <= 400
}

type Thickness = Viscosity where it <= 12

test "honey and water pass each other at the honey's pace" (v: Thickness, seed: u64) {
  var rising = scene("h\n".repeat(8) + "w", thick(v))
  var sinking = scene("h" + "\nw".repeat(8), thick(v))
  expect 7 * v < steps_until(edit rising, seed, seen => row_of(seen, water) == 0) <= 8 * v
  expect 7 * v < steps_until(edit sinking, seed, seen => row_of(seen, honey) == 8) <= 8 * v
}

test "a pocket of gas or oil rises through honey at about one cell in v steps" (seed: u64) {
  (symbol, material) = each(("g", steam), ("o", oil))
  pocket = "hhh{symbol.repeat(3)}hhh\n".repeat(3)
  var world = scene("hhhhhhhhh\n".repeat(12) + pocket, thick(4))
  expect 24 <= steps_until(edit world, seed, seen => row_of(seen, material) == 0) <= 96
}

test "the thicker of two liquids sets the pace" (v: Thickness, other: Thickness, seed: u64) {
  slow = Int(max(v, other))
  var rising = scene("h\n".repeat(8) + "y", thick(v, other))
  var sinking = scene("h" + "\ny".repeat(8), thick(v, other))
  expect 7 * slow < steps_until(edit rising, seed, seen => row_of(seen, syrup) == 0) <= 8 * slow
  expect 7 * slow < steps_until(edit sinking, seed, seen => row_of(seen, honey) == 8) <= 8 * slow
}

test "a drop of honey creeps along a shelf" (seed: u64) {
  var world = scene("h.....\n#####.", thick(10))
  expect 40 < steps_until(edit world, seed, seen => seen.get(point(5, 0)) != :empty) <= 50
}

test "sand that's poured on honey piles up while it waits to sink" (seed: u64) {
  var world = scene("....s....\n".repeat(8) + "hhhhhhhhh\n".repeat(3), thick(1000))
  run(edit world, 20, seed)
  expect row_of(world, sand) >= 5
}

test "nothing rests while a grain waits to sink" (seed: u64) {
  var world = scene("s\nh\nh", thick(50)), rng = random.new(seed)
  while row_of(world, sand) < 2 {
    report = world.step(rng.next())
    expect not report.is_at_rest and report.resting_areas == []
    expect report.pools.all(pool => not pool.is_at_rest)
  }

  _ = settle(edit world, edit rng)
}
