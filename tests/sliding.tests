import pour { Material, Slope, World }
import random
import ./helpers { after_steps, point, points }

fn powder(rise: Int, run: Int) -> Material {
  Material { phase: :powder(Slope { rise: u16(rise), run: u16(run) }), density: 1 }
}

// Pours 100 grains onto the middle of a floor, and returns the height of each column.
fn poured_pile(material: Material) -> List<Int> {
  var world = World.new(51, 25, [material]), rng = random.new(1)
  for step in 0..300 {
    if step < 200 and step % 2 == 0 { expect world.add(point(25, 0), 0) }
    _ = world.step(rng.next())
  }

  grains = points(world).filter(at => world.get(at) != :empty)
  List.filled_by(51, x => grains.count(at => at.x == x))
}

test "a pile takes its material's slope" {
  (rise, run) = each((1, 1), (1, 3), (2, 3), (3, 2), (3, 1), (67, 100))
  heights = poured_pile(powder(rise, run))
  for a, high in heights {
    for b, low in heights { expect high - low <= ((a - b).abs() * rise).ceil_div(run) }
  }

  // Nor is it flatter: a triangle with this area and slope would be this tall.
  ideal = (100.0 * F64(rise) / F64(run)).sqrt()
  expect (F64(heights[25]) - ideal).abs() <= 1.5
}

test "a grain stays on a shelf, however its slope is written" {
  size = each(1, 2, 100)
  picture = "s..\n##.\n##.\n##.\n##."
  var world = World.from_picture(picture, [powder(size, size)], "s")
  expect world.step(0).transfers == []
}

test "a grain on a peak may go either way" {
  ends = List.filled_by(20, seed => after_steps(".s.\n.#.", 1, u64(seed)))
  expect Set.of(ends) == Set<Text>.of(["...\ns#.", "...\n.#s"])
}

test "a drop runs to the nearer edge of a shelf" (seed: u64) {
  expect after_steps("...w....\n.######.", 1, seed) == "..w.....\n.######."
  expect after_steps("...w....\n.######.", 3, seed) == "........\nw######."
}

test "a bubble creeps along a ceiling to a vent" (seed: u64) {
  expect after_steps("####w\ngwwww", 4, seed) == "####g\nwwwww"
}

test "a stream spreads only at its foot" (seed: u64) {
  picture = after_steps("..s..\n".repeat(12) + ".....", 3, seed)
  expect picture.lines()[3..8].all(row => row == "..s..")
}
