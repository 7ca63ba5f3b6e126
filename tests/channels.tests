// How much of a thick liquid pressure moves through gaps and pipes.
import pour { Point, Viscosity, World }
import random
import ./helpers {
  honey, legend, oil, point, run, sand, scene, settle, syrup, thick, water, with_density,
}
import ./measures { count, history, peak }

// Honey on the left of a wall, which has a gap at the floor.
fn two_tanks(gap: Size, v: Viscosity) -> World {
  (left, right) = ("h".repeat(40), ".".repeat(40))
  scene("{left}#{right}\n".repeat(30 - gap) + "{left}.{right}\n".repeat(gap), thick(v))
}

test "a gap carries in proportion to its width" {
  gap = each(1, 4)
  var world = two_tanks(gap, 1)
  counts = history(edit world, 100, each(0, 1, 2), at => at.x > 40)
  expect 45 * gap <= counts[100] <= 100 * gap and peak(counts, 1) <= gap
}

test "a gap carries less of a thicker liquid, and the tanks still level" {
  var world = two_tanks(4, 10)
  counts = history(edit world, 200, each(0, 1), at => at.x > 40)
  expect 36 <= counts[200] <= 80 and peak(counts, 10) <= 4

  var rng = random.new(0)
  [pool] = settle(edit world, edit rng, 10_000).pools else panic("the tanks are joined")
  expect pool.surface is some(rows) and rows.bottom - rows.top <= 1
}

test "a grain of sand narrows a gap by one cell" (seed: u64) {
  var world = two_tanks(4, 10)
  expect world.add(point(40, 29), sand)
  run(edit world, 200, seed)
  expect world.get(point(40, 29)) == :material(sand)
  expect count(world, honey, at => at.x > 40) == 57
}

test "a tank drains through a hole in its floor at the hole's rate" {
  floor = "#".repeat(10) + "." + "#".repeat(10) + "\n"
  var world =
    scene(("h".repeat(21) + "\n").repeat(10) + floor + (".".repeat(21) + "\n").repeat(20), thick(5))
  counts = history(edit world, 1600, each(0, 1, 2), at => at.y > 10)
  expect 18 <= counts[200] <= 40 and peak(counts, 5) == 1 and counts[1600] == 210
}

test "a hole of any width keeps to its rate until the tank is nearly dry" (seed: u64) {
  var rng = random.new(seed)
  (width, v) = (1 + rng.below(12), Viscosity(u16(1 + rng.below(4))))
  left = rng.below(25 - width)
  floor = "#".repeat(left) + ".".repeat(width) + "#".repeat(24 - width - left) + "\n"
  (full, empty) = ("h".repeat(24) + "\n", ".".repeat(24) + "\n")
  var world = scene(full.repeat(8) + floor.repeat(1 + rng.below(3)) + empty.repeat(10), thick(v))
  bottom = world.height() - 10
  counts = history(edit world, 200 * v / width, seed, at => at.y >= bottom)
  expect peak(counts, v) <= width and counts[counts.size - 1] >= 90
}

test "the steps keep to a hole's rate while walls are built in the honey" (seed: u64) {
  var rng = random.new(seed)
  (width, v) = (1 + rng.below(3), Viscosity(u16(1 + rng.below(6))))
  floor = "#####" + ".".repeat(width) + "#".repeat(7 - width) + "\n"
  (full, empty) = ("h".repeat(12) + "\n", ".".repeat(12) + "\n")
  var world = scene(full.repeat(8) + floor.repeat(1 + rng.below(3)) + empty.repeat(10), thick(v))

  // What an edit moves out of the tank isn't counted.
  var drained: List<Int> = [0]
  for step in 0..60 {
    at = point(rng.below(12), 5 + rng.below(3))
    if world.force_wall(at) is :built(_) { expect world.remove_wall(at) }
    counts = history(edit world, 1, rng.next(), cell => cell.y >= 8)
    drained.push(drained[step] + counts[1] - counts[0])
  }

  expect 1 <= peak(drained, v) <= width
}

test "honey spreads at about one cell in v steps" {
  var world = scene(("h".repeat(8) + ".".repeat(52) + "\n").repeat(14), thick(10))
  run(edit world, 100, each(0, 1, 2))
  expect count(world, honey, at => at.x >= 7 + 5) > 0
  expect count(world, honey, at => at.x > 7 + 20) == 0
}

test "water behind a plug of honey moves at the honey's pace" {
  tank = "w".repeat(10) + "#".repeat(30) + ".".repeat(10) + "\n"
  var world = scene(tank.repeat(9) + "w".repeat(10) + "h".repeat(10) + ".".repeat(30), thick(10))
  run(edit world, 50, each(0, 1, 2))
  expect 2 <= count(world, water, at => at.x >= 10) <= 5
}

test "honey balances oil by weight, and doesn't rest while it waits to" (seed: u64) {
  // The oil is half as dense as the honey.
  table = with_density(thick(50), oil, 700)
  var world = scene("o#.\n".repeat(8) + "h#h\n".repeat(4) + "hhh", table), rng = random.new(seed)
  reports = List.filled_by(200, _ => world.step(rng.next()))
  expect world.picture(legend)
    == ".#.\n".repeat(2) + "o#.\n".repeat(4) + "o#h\n".repeat(4) + "h#h\n".repeat(2) + "hhh"

  last = reports.find_last_where(report => not report.transfers.is_empty()) else panic("it moved")
  for report in reports[..=last] {
    expect not report.is_at_rest and report.resting_areas == []
    expect report.pools.all(pool => not pool.is_at_rest)
  }

  expect reports[last + 1].is_at_rest
}

test "two plugs between the same tanks each move at their own pace" (seed: u64) {
  tanks = "www################...\n".repeat(30)
  pipes = """
    wwwwwwwwhhhwwwwwwwwwww
    www################www
    wwwwwwwwyyywwwwwwwwwww
    """

  (other, moves) = each((Viscosity(10), 3), (Viscosity(7), 5))
  var world = scene(tanks + pipes, thick(10, other))
  run(edit world, 30, seed)
  expect count(world, honey, at => at.x >= 8 + 3) == 3
  expect count(world, syrup, at => at.x >= 8 + moves) == 3
}

test "water that's held up in one pipe runs through another as fast as ever" (seed: u64) {
  // The plug's pipe is the cheaper way down.
  tanks = "wwww#.#.\n".repeat(20) + "wwwwww#.\nw######.\n"
  var world = scene(tanks + "whhhhhh.", thick(1000))
  run(edit world, 8, seed)
  expect count(world, water, at => at.x == 5) == 1 + 8
}

test "honey with a good head runs into a tank of water at the gap's rate" {
  (honey_row, water_row) = ("h".repeat(20), "w".repeat(30))
  above = "{honey_row}#{".".repeat(30)}\n".repeat(20) + "{honey_row}#{water_row}\n".repeat(12)
  var world = scene(above + "{honey_row}h{water_row}\n".repeat(8), thick(3))
  run(edit world, 30, each(0, 1, 2))
  expect 40 <= count(world, honey, at => at.x > 20) <= 80
}

test "a spout runs at its full width into the air, a gas or a liquid" {
  (above, ahead) = each((".", "."), ("g", "g"), (".", "w"), (".", "y"))
  var picture =
    above.repeat(41) + "\n" + ("h".repeat(20) + "#" + above.repeat(20) + "\n").repeat(20)
  picture += ("h".repeat(21) + ahead.repeat(20) + "\n").repeat(4)
  picture += ("#".repeat(21) + ahead.repeat(20) + "\n").repeat(15)

  // The syrup is nearly as dense as the honey, so it takes away much of the head.
  var world = scene(picture, with_density(thick(3), syrup, 1300))
  counts = history(edit world, 60, each(0, 1), at => at.x > 20)
  expect 40 <= counts[60] <= 80 and peak(counts, 3) <= 4
}

test "a pool rests while honey elsewhere waits" {
  var world = scene("h#.#.#.\nh#.#.#.\nh#.#.#.\nh#.#.#.\nh#h#.#.\nhhh#h#w", thick(1000))
  run(edit world, 2, 0)
  report = world.step(0)
  expect report.transfers == []
  expect report.pools.map(pool => pool.is_at_rest) == [false, true, true]
}

test "an area isn't at rest while its oil or its grains wait for honey to give way" {
  // The top area has only the load, which is too heavy for the honey in the other arm.
  load = each("o", "d")
  var world = scene("{load}#.\n".repeat(20) + "h#h\n".repeat(6) + "hhh", thick(1000))
  run(edit world, 2, 0)
  report = world.step(0)
  expect report.transfers == [] and report.resting_areas == []
}
