import pour { Material, Slope, World }
import random
import ./helpers { after_steps, point, points, settle }

fn powder(rise: Int, run: Int) -> Material {
  Material { phase: :powder(Slope { rise: u16(rise), run: u16(run) }), density: 2 }
}

// Pours 100 grains onto the middle of a floor, and returns the height of each column.
fn poured_pile(material: Material, is_flooded: Bool = false) -> List<Int> {
  liquid = Material { phase: :liquid, density: 1 }
  var world = World.new(51, 25, [material, liquid]), rng = random.new(1)
  for at in points(world) {
    if is_flooded and at.y >= 10 { expect world.add(at, 1) }
  }

  for step in 0..300 {
    if step < 200 and step % 2 == 0 { expect world.add(point(25, 0), 0) }
    _ = world.step(rng.next())
  }

  column_heights(world)
}

fn column_heights(world: World) -> List<Int> {
  grains = points(world).filter(at => world.get(at) == :material(0))
  List.filled_by(world.width(), x => grains.count(at => at.x == x))
}

fn expect_no_steeper(heights: [Int], rise: Int, run: Int) {
  for a, high in heights {
    for b, low in heights { expect high - low <= ((a - b).abs() * rise).ceil_div(run) }
  }
}

fn expect_slope(heights: [Int], rise: Int, run: Int) {
  expect_no_steeper(heights, rise, run)

  // Nor is it flatter: a triangle with this area and slope would be this tall.
  ideal = (100.0 * F64(rise) / F64(run)).sqrt()
  expect (F64(heights[25]) - ideal).abs() <= 1.5
}

test "a pile takes its material's slope" {
  (rise, run) = each((1, 1), (1, 3), (2, 3), (3, 2), (3, 1), (67, 100))
  expect_slope(poured_pile(powder(rise, run)), rise, run)
}

type Medium = air | gas | liquid
type Length = Int where 1 <= it <= 5

// Lets a tower of 40 grains collapse in a full tank, and returns the height of each column.
fn collapsed_tower(slope: Slope, medium: Medium, seed: u64) -> List<Int> {
  table = [
    Material { phase: :powder(slope), density: 2 },
    Material { phase: if medium is :gas { :gas } else { :liquid }, density: 1 },
  ]

  beside = (if medium is :air { "." } else { "w" }).repeat(15)
  var world = World.from_picture("{beside}ss{beside}\n".repeat(20), table, "sw")
  var rng = random.new(seed)
  _ = settle(edit world, edit rng)
  column_heights(world)
}

test "a tower collapses to its slope in air, a gas or a liquid" (
  rise: Length,
  run: Length,
  medium: Medium,
  seed: u64,
) {
  heights = collapsed_tower(Slope { rise: u16(rise), run: u16(run) }, medium, seed)
  expect_no_steeper(heights, rise, run)
}

test "a pile that's poured into a liquid takes the same slope as in air" {
  (rise, run) = each((1, 1), (1, 3), (2, 3), (3, 2))
  expect_slope(poured_pile(powder(rise, run), is_flooded: true), rise, run)
}

test "the steepest powder stands as a tower, and the flattest spreads out" {
  expect collapsed_tower(Slope { rise: 65_535, run: 1 }, each(Medium.all), 0).max() == 20
  expect collapsed_tower(Slope { rise: 1, run: 65_535 }, each(Medium.all), 0).max() == 2
}

test "a grain stays on a shelf, however its slope is written" {
  size = each(1, 2, 100, 65_535)
  picture = "s..\n##.\n##.\n##.\n##."
  var world = World.from_picture(picture, [powder(size, size)], "s")
  expect world.step(0).transfers == []
}

test "a grain on a peak may go either way" {
  ends = List.filled_by(20, seed => after_steps(".s.\n.#.", 1, u64(seed)))
  expect Set.of(ends) == Set<Text>.of(["...\ns#.", "...\n.#s"])
}

test "a drop runs to the nearer edge of a shelf" (seed: u64) {
  expect after_steps("...w....\n.######.", 1, seed) == "..w.....\n.######."
  expect after_steps("...w....\n.######.", 3, seed) == "........\nw######."
}

test "a bubble creeps along a ceiling to a vent" (seed: u64) {
  expect after_steps("####w\ngwwww", 4, seed) == "####g\nwwwww"
}

test "a stream spreads only at its foot" (seed: u64) {
  picture = after_steps("..s..\n".repeat(12) + ".....", 3, seed)
  expect picture.lines()[3..8].all(row => row == "..s..")
}
