// The materials, scenes and ways of running them that the tests share.
import pour { Density, Material, MaterialId, Point, Report, Slope, Viscosity, World }
import random { Rng }

pub const sand: MaterialId = 0
pub const water: MaterialId = 1
pub const oil: MaterialId = 2
pub const sawdust: MaterialId = 3
pub const steam: MaterialId = 4
pub const mercury: MaterialId = 5
pub const honey: MaterialId = 6
pub const syrup: MaterialId = 7

pub const legend = "swodgmhy"

// Nothing here is thick, so these try a world with no viscosity. See `thick` for the other kind.
pub const materials: List<Material> = [
  Material { phase: :powder(Slope { rise: 2, run: 3 }), density: 1600 },  // s: sand
  Material { phase: :liquid, density: 1000 },                             // w: water
  Material { phase: :liquid, density: 800 },                              // o: oil
  Material { phase: :powder(Slope { rise: 2, run: 3 }), density: 300 },   // d: sawdust
  Material { phase: :gas, density: 1 },                                   // g: steam
  Material { phase: :liquid, density: 13_500 },                           // m: mercury
  Material { phase: :liquid, density: 1400 },                             // h: honey
  Material { phase: :liquid, density: 1100 },                             // y: syrup
]

// The same materials, with a viscosity for the honey. The syrup has it too, unless `other` is
// given.
pub fn thick(v: Viscosity, other: Viscosity? = none) -> List<Material> {
  var table = copy materials
  table[honey].viscosity = v
  table[syrup].viscosity = other else v
  table
}

// For a test whose answer depends on a density.
pub fn with_density(
  take table: List<Material>,
  id: MaterialId,
  density: Density,
) -> List<Material> {
  table[id].density = density
  table
}

pub fn point(x: Int, y: Int) -> Point { Point { x, y } }

pub fn points(world: World) -> List<Point> {
  List.filled_by(world.width() * world.height(), i => point(i % world.width(), i / world.width()))
}

// A picture's rows may be on lines of their own, or have a / between them.
pub fn scene(picture: Str, table: [Material] = materials) -> World {
  World.from_picture(picture.replace("/", "\n"), table, legend)
}

// A world's picture, with a / between its rows.
pub fn rows(world: World) -> Text { world.picture(legend).replace("\n", "/") }

// A world from the symbol of each cell.
pub fn sketch(
  width: Size,
  height: Size,
  table: [Material],
  symbol_at: fn(Int, Int) -> Char,
) -> World {
  var picture = Text()
  for y in 0..height {
    for x in 0..width { picture.push_char(symbol_at(x, y)) }
    picture.push('\n')
  }

  scene(picture, table)
}

pub fn run(edit world: World, steps: Int, seed: u64) {
  var rng = random.new(seed)
  for _ in 0..steps { _ = world.step(rng.next()) }
}

// The picture after some steps.
pub fn after_steps(picture: Str, steps: Int, seed: u64 = 0, table: [Material] = materials) -> Text {
  var world = scene(picture, table)
  run(edit world, steps, seed)
  world.picture(legend)
}

pub fn settle(edit world: World, edit rng: Rng, limit: Int = 1000) -> Report {
  for _ in 0..limit {
    report = world.step(rng.next())
    if report.is_at_rest { return report }
  }

  panic("it never came to rest")
}

// A small world with a table of its own, in which densities often tie.
pub fn random_world(edit rng: Rng) -> (World, List<Material>) {
  table = List.filled_by(1 + rng.below(6), _ => random_material(edit rng))
  (random_grid(table, edit rng), table)
}

// The same, with thick liquids in its table.
pub fn thick_world(edit rng: Rng) -> (World, List<Material>) {
  var table = List.filled_by(1 + rng.below(6), _ => random_material(edit rng))
  table[0] = Material { phase: :liquid, density: u32(4 + rng.below(9)) }
  for id in 0..table.size {
    if table[id].phase is :liquid and (id == 0 or rng.chance(0.5)) {
      table[id].viscosity = Viscosity(u16(1 + rng.below(5)))
    }
  }

  (random_grid(table, edit rng), table)
}

// Like `random_world`, with densities and slopes at and near the ends of their ranges.
pub fn extreme_world(edit rng: Rng) -> (World, List<Material>) {
  gas_limit = near_an_end(1, u32.max_value() - 1, edit rng)
  table = List.filled_by(1 + rng.below(6), _ => extreme_material(gas_limit, edit rng))
  (random_grid(table, edit rng), table)
}

fn random_grid(table: [Material], edit rng: Rng) -> World {
  var world = World.new(rng.below(20), rng.below(20), table)
  wall_share = rng.float() * 0.5
  unit_share = rng.float()
  var material: MaterialId = 0
  for at in points(world) {
    if rng.chance(0.2) { material = u16(rng.below(table.size)) }
    if rng.chance(wall_share) {
      _ = world.add_wall(at)
    } else if rng.chance(unit_share) {
      _ = world.add(at, material)
    }
  }

  world
}

// Tries one of the five edits, on a cell or just outside the grid.
pub fn random_edit(edit world: World, table: [Material], edit rng: Rng) {
  at = point(rng.below(world.width() + 1), rng.below(world.height() + 1))
  match rng.below(5) {
    0 => _ = world.add(at, u16(rng.below(table.size)))
    1 => _ = world.remove(at)
    2 => _ = world.add_wall(at)
    3 => _ = world.force_wall(at)
    else => _ = world.remove_wall(at)
  }
}

fn random_material(edit rng: Rng) -> Material {
  slope = Slope { rise: u16(1 + rng.below(4)), run: u16(1 + rng.below(4)) }
  match rng.below(4) {
    0 => Material { phase: :gas, density: u32(1 + rng.below(3)) }
    1 => Material { phase: :powder(slope), density: u32(4 + rng.below(9)) }
    else => Material { phase: :liquid, density: u32(4 + rng.below(9)) }
  }
}

fn extreme_material(gas_limit: Int, edit rng: Rng) -> Material {
  rise = u16(near_an_end(1, u16.max_value(), edit rng))
  run = u16(near_an_end(1, u16.max_value(), edit rng))
  density = u32(near_an_end(gas_limit + 1, u32.max_value(), edit rng))
  match rng.below(4) {
    0 => Material { phase: :gas, density: u32(near_an_end(1, gas_limit, edit rng)) }
    1 => Material { phase: :powder(Slope { rise, run }), density }
    else => Material { phase: :liquid, density }
  }
}

fn near_an_end(low: Int, high: Int, edit rng: Rng) -> Int {
  gap = rng.below(min(3, high - low + 1))
  if rng.chance(0.5) { low + gap } else { high - gap }
}
