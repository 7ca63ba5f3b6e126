// What the tests of thick liquids share.
import pour { Material, MaterialId, Point, Slope, Viscosity, World }
import random
import ./helpers { points }

pub const honey: MaterialId = 0
pub const water: MaterialId = 1
pub const oil: MaterialId = 2
pub const sand: MaterialId = 3
pub const steam: MaterialId = 4
pub const syrup: MaterialId = 5

// Honey, water, oil, sand, steam, syrup and sawdust.
pub const legend = "hwosgyd"

// A world whose honey has the viscosity `v`, and whose syrup has `other`.
pub fn scene(picture: Str, v: Viscosity, other: Viscosity = 1) -> World {
  table = [
    Material { phase: :liquid, density: 1400, viscosity: v },
    Material { phase: :liquid, density: 1000 },
    Material { phase: :liquid, density: 700 },
    Material { phase: :powder(Slope { rise: 2, run: 3 }), density: 1600 },
    Material { phase: :gas, density: 1 },
    Material { phase: :liquid, density: 1300, viscosity: other },
    Material { phase: :powder(Slope { rise: 1, run: 1 }), density: 300 },
  ]

  World.from_picture(picture, table, legend)
}

// The highest row that has some of a material.
pub fn row_of(world: World, material: MaterialId) -> Int {
  first = points(world).first_where(at => world.get(at) == :material(material))
  first?.y else panic("there's none of that material")
}

pub fn count(world: World, material: MaterialId, is_counted: fn(Point) -> Bool) -> Int {
  points(world).count(at => is_counted(at) and world.get(at) == :material(material))
}

pub fn run(edit world: World, steps: Int, seed: u64) {
  var rng = random.new(seed)
  for _ in 0..steps { _ = world.step(rng.next()) }
}

pub fn steps_until(edit world: World, seed: u64, is_done: fn(World) -> Bool) -> Int {
  var rng = random.new(seed)
  for steps in 0..2000 {
    if is_done(world) { return steps }
    _ = world.step(rng.next())
  }

  panic("it never happened")
}

// The same materials and mercury (`m`), with real densities and slopes.
pub fn real_table(v: Viscosity?, other: Viscosity?) -> List<Material> {
  slope = Slope { rise: 2, run: 3 }
  [
    Material { phase: :liquid, density: 1400, viscosity: v },
    Material { phase: :liquid, density: 1000 },
    Material { phase: :liquid, density: 800 },
    Material { phase: :powder(slope), density: 1600 },
    Material { phase: :gas, density: 1 },
    Material { phase: :liquid, density: 1100, viscosity: other },
    Material { phase: :powder(slope), density: 300 },
    Material { phase: :liquid, density: 13_500 },
  ]
}

// A world of real materials, from the symbol of each cell. Its syrup is as thick as its honey,
// unless `other` is given.
pub fn sketch(
  width: Size,
  height: Size,
  v: Viscosity,
  symbol_at: fn(Int, Int) -> Char,
  other: Viscosity? = none,
) -> World {
  var picture = Text()
  for y in 0..height {
    for x in 0..width { picture.push_char(symbol_at(x, y)) }
    picture.push('\n')
  }

  World.from_picture(picture, real_table(v, other else v), legend + "m")
}

// How much honey is in some part of a world, at first and after each step.
pub fn history(
  edit world: World,
  steps: Int,
  seed: u64,
  is_counted: fn(Point) -> Bool,
) -> List<Int> {
  var rng = random.new(seed), counts: List<Int> = [count(world, honey, is_counted)]
  for _ in 0..steps {
    _ = world.step(rng.next())
    counts.push(count(world, honey, is_counted))
  }

  counts
}

// The most that a count changes in any `steps` steps in a row.
pub fn peak(counts: [Int], steps: Int) -> Int {
  changes = List.filled_by(counts.size - 1, i => (counts[i + 1] - counts[i]).abs())
  List.filled_by(changes.size, i => changes[i..].first_items(steps).sum()).max() else 0
}
