// The materials, scenes and ways of running them that the tests share.
import pour { Density, Material, MaterialId, Point, Report, Slope, Viscosity, World }
import random { Rng }

pub const sand: MaterialId = 0
pub const water: MaterialId = 1
pub const oil: MaterialId = 2
pub const sawdust: MaterialId = 3
pub const steam: MaterialId = 4
pub const mercury: MaterialId = 5
pub const honey: MaterialId = 6
pub const syrup: MaterialId = 7

pub const legend = "swodgmhy"

// Nothing here is thick, so these try a world with no viscosity. See `thick` for the other kind.
pub const materials: List<Material> = [
  Material { phase: :powder(Slope { rise: 2, run: 3 }), density: 1600 },  // s: sand
  Material { phase: :liquid, density: 1000 },                             // w: water
  Material { phase: :liquid, density: 800 },                              // o: oil
  Material { phase: :powder(Slope { rise: 2, run: 3 }), density: 300 },   // d: sawdust
  Material { phase: :gas, density: 1 },                                   // g: steam
  Material { phase: :liquid, density: 13_500 },                           // m: mercury
  Material { phase: :liquid, density: 1400 },                             // h: honey
  Material { phase: :liquid, density: 1100 },                             // y: syrup
]

// The same materials, with a viscosity for the honey. The syrup has it too, unless `other` is
// given.
pub fn thick(v: Viscosity, other: Viscosity? = none) -> List<Material> {
  var table = copy materials
  table[honey].viscosity = v
  table[syrup].viscosity = other else v
  table
}

// For a test whose answer depends on a density.
pub fn with_density(
  take table: List<Material>,
  id: MaterialId,
  density: Density,
) -> List<Material> {
  table[id].density = density
  table
}

pub fn point(x: Int, y: Int) -> Point { Point { x, y } }

pub fn points(world: World) -> List<Point> {
  List.filled_by(world.width() * world.height(), i => point(i % world.width(), i / world.width()))
}

// A picture's rows may be on lines of their own, or have a / between them.
pub fn scene(picture: Str, table: [Material] = materials) -> World {
  World.from_picture(picture.replace("/", "\n"), table, legend)
}

// A world's picture, with a / between its rows.
pub fn rows(world: World) -> Text { world.picture(legend).replace("\n", "/") }

// A world from the symbol of each cell.
pub fn sketch(
  width: Size,
  height: Size,
  table: [Material],
  symbol_at: fn(Int, Int) -> Char,
) -> World {
  var picture = Text()
  for y in 0..height {
    for x in 0..width { picture.push_char(symbol_at(x, y)) }
    picture.push('\n')
  }

  scene(picture, table)
}

pub fn run(edit world: World, steps: Int, seed: u64) {
  var rng = random.new(seed)
  for _ in 0..steps { _ = world.step(rng.next()) }
}

// The picture after some steps.
pub fn after_steps(picture: Str, steps: Int, seed: u64 = 0, table: [Material] = materials) -> Text {
  var world = scene(picture, table)
  run(edit world, steps, seed)
  world.picture(legend)
}

pub fn settle(edit world: World, edit rng: Rng, limit: Int = 1000) -> Report {
  for _ in 0..limit {
    report = world.step(rng.next())
    if report.is_at_rest { return report }
  }

  panic("it never came to rest")
}
