import pour { Material, Slope, World }
import random
import ./helpers {
  after_steps, legend, materials, oil, point, rows, sawdust, scene, settle, thick, water,
  with_density,
}
import ./measures { within_work }

// This oil is half as dense as water.
const light_oil = with_density(materials, oil, 500)

// Five grains of this sawdust weigh as much as three units of water.
const heavy_sawdust = with_density(materials, sawdust, 600)

test "water climbs the far side of a bent pipe" (seed: u64) {
  pipe = """
    w#####.
    w#####.
    w#####.
    w#www#.
    www#www
    """
  expect after_steps(pipe, 5, seed) == """
    .#####.
    .#####.
    w#####w
    w#www#w
    www#www
    """
}

test "water doesn't climb above its source" (seed: u64) {
  pipe = ".#.\nw#.\nw#w\nwww"
  expect after_steps(pipe, 5, seed) == pipe
}

test "pressure doesn't pass between walls that touch at a corner" (seed: u64) {
  pipes = "w##.\nw##.\nw##.\nww#.\n##ww"
  expect after_steps(pipes, 5, seed) == pipes
}

test "water doesn't jump through the air from one open beaker to another" (seed: u64) {
  beakers = each("...\nw#.\nw#.\nw#.\nw#w", "ggg\nw#g\nw#g\nw#g\nw#w")
  expect after_steps(beakers, 5, seed) == beakers
}

test "oil of half the density stands twice as tall, and stays in its own arm" (seed: u64) {
  tube = ".#o\n.#o\n.#o\n.#o\nw#w\nw#w\nwww"
  expect after_steps(tube, 9, seed, light_oil) == ".#.\n.#o\n.#o\nw#o\nw#o\nw#w\nwww"
}

test "water pushes a plug of oil around a bend" (seed: u64) {
  pipe = "w##.\nw##.\nw##.\nwoo."
  expect after_steps(pipe, 9, seed, light_oil) == ".##.\n.##.\nw##o\nwwwo"
}

test "a trapped gas keeps water out of a bell, and empty space doesn't" (seed: u64) {
  bell = ".##\nw##\nw#g\nw#g\nwww"
  expect after_steps(bell, 9, seed) == bell
  expect after_steps("w##\nw##\nw#.\nw#.\nwww", 9, seed) == ".##\n.##\nw#w\nw#w\nwww"
}

test "a full, closed tank of water drains" (seed: u64) {
  var world = scene("www/www/#.#/.../...", each(materials, thick(10))), rng = random.new(seed)
  _ = settle(edit world, edit rng)
  expect rows(world) == ".../.../#.#/www/www"
}

test "a pool levels in a room that's full of gas" (seed: u64) {
  expect after_steps("ggg\nw#g\nw#g\nwww", 9, seed) == "ggg\ng#g\nw#w\nwww"
}

test "a gas levels under a ceiling" (seed: u64) {
  expect after_steps("ggg\ng#.\ng#.", 9, seed) == "ggg\ng#g\n.#."
}

test "a stream stays whole from its tap to the pool" (seed: u64) {
  var world = scene((".".repeat(21) + "\n").repeat(20) + "w".repeat(21)), rng = random.new(seed)
  for _ in 0..30 {
    for x in 9..12 { _ = world.add(point(x, 0), water) }
    _ = world.step(rng.next())
  }

  expect world.picture(legend).lines()[1..12].all(row => row == ".........www.........")
}

test "a floating grain doesn't cork a pipe" (seed: u64) {
  pipe = "w#.\nw#.\nw#.\nw#d\nwww"
  expect after_steps(pipe, 9, seed, heavy_sawdust) == ".#.\n.#d\nw#w\nw#w\nwww"
}

test "a floating grain blocks a level pipe" (seed: u64) {
  var world = scene("w###./w###./w###./w###./wwdww", each(materials, thick(10)))
  report = world.step(seed)
  expect report.transfers == [] and report.is_at_rest
}

test "floating grains sink in until they displace their weight" (seed: u64) {
  tube = ".#d\n.#d\n.#d\n.#d\nw#d\nw#w\nwww"
  expect after_steps(tube, 9, seed, heavy_sawdust) == ".#.\n.#d\n.#d\nw#d\nw#d\nw#d\nwww"
}

test "the densest liquid levels under the lightest gas, far down a deep grid" {
  table = [
    Material { phase: :liquid, density: u32.max_value() },
    Material { phase: :gas, density: 1 },
    Material { phase: :gas, density: u32.max_value() - 1 },
  ]

  rock = "###\n".repeat(70_000)
  var world = World.from_picture(rock + "ggg\nw#g\nw#g\nwww", table, "wgf"), rng = random.new(0)
  _ = settle(edit world, edit rng)
  expect world.picture("wgf").strip_prefix(rock) == "ggg\ng#g\nw#w\nwww"
}

test "a long coil of oil and water steps without a stall" {
  var picture = ""
  for turn in 0..126 {
    picture += "wwwooo".repeat(42) + "\n"
    picture += if turn % 2 == 0 { "w" + "#".repeat(251) } else { "#".repeat(251) + "o" }
    picture += "\n"
  }

  pushes = within_work(10s, () => {
    var world = scene(picture + ".".repeat(252), light_oil), rng = random.new(1), count = 0
    for _ in 0..6 {
      count += world.step(rng.next()).transfers.count(move => move.cause == :pressure)
    }

    count
  })

  expect pushes > 0
}

test "the example in README.md ends as it's shown" {
  table = [
    Material { phase: :liquid, density: 1000 },
    Material { phase: :powder(Slope { rise: 2, run: 3 }), density: 300 },
  ]

  var world = World.from_picture("~##.\n".repeat(4) + "~~~~", table, "~="), rng = random.new(1)
  expect world.add(point(3, 0), 1)
  _ = settle(edit world, edit rng)
  expect world.picture("~=") == ".##.\n.##=\n~##~\n~##~\n~~~~"
}
