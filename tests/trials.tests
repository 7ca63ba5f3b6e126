// Small random worlds, each with a table of its own.
import pour { Material, MaterialId, Point, Report, Slope, Viscosity, World }
import random { Rng }
import ./helpers { point, points, settle }

// In a `thin` or a `thick` table densities often tie, and only the second has viscosities. An
// `extreme` one has densities and slopes at and near the ends of their ranges.
pub type Kind = thin | thick | extreme

// A world under test, and the random numbers for its steps and edits.
pub data Trial { world: World, table: List<Material>, rng: Rng }

pub fn Trial.new(kind: Kind, seed: u64) -> Trial {
  var rng = random.new(seed)
  table = match kind {
    :thin => thin_table(edit rng)
    :thick => thick_table(edit rng)
    :extreme => extreme_table(edit rng)
  }

  world = random_grid(table, edit rng)
  Trial { world, table, rng }
}

// Plays some rounds on a world with no thick liquid, and then on one that has some.
pub fn each_round(seed: u64, rounds: Int, play: fn(edit Trial)) {
  var rng = random.new(seed)
  for kind in [Kind.thin, :thick] {
    var trial = Trial.new(kind, rng.next())
    for _ in 0..rounds { play(edit trial) }
  }
}

pub fn Trial.step(edit self) -> Report { @world.step(@rng.next()) }

pub fn Trial.settle(edit self, limit: Int = 1000) -> Report {
  settle(edit @world, edit @rng, limit)
}

// A cell of the grid, or one just outside it.
pub fn Trial.random_point(edit self) -> Point {
  point(@rng.below(@world.width() + 1), @rng.below(@world.height() + 1))
}

// Tries any of the five edits, `count` times.
pub fn Trial.make_edits(edit self, count: Int) {
  for _ in 0..count {
    at = @random_point()
    match @rng.below(5) {
      0 => _ = @world.add(at, u16(@rng.below(@table.size)))
      1 => _ = @world.remove(at)
      2 => _ = @world.add_wall(at)
      3 => _ = @world.force_wall(at)
      else => _ = @world.remove_wall(at)
    }
  }
}

fn thin_table(edit rng: Rng) -> List<Material> {
  List.filled_by(1 + rng.below(6), _ => random_material(edit rng))
}

fn thick_table(edit rng: Rng) -> List<Material> {
  var table = thin_table(edit rng)
  table[0] = Material { phase: :liquid, density: u32(4 + rng.below(9)) }
  for id in 0..table.size {
    if table[id].phase is :liquid and (id == 0 or rng.chance(0.5)) {
      table[id].viscosity = Viscosity(u16(1 + rng.below(5)))
    }
  }

  table
}

fn extreme_table(edit rng: Rng) -> List<Material> {
  gas_limit = near_an_end(1, u32.max_value() - 1, edit rng)
  List.filled_by(1 + rng.below(6), _ => extreme_material(gas_limit, edit rng))
}

fn random_grid(table: [Material], edit rng: Rng) -> World {
  var world = World.new(rng.below(20), rng.below(20), table)
  wall_share = rng.float() * 0.5
  unit_share = rng.float()
  var material: MaterialId = 0
  for at in points(world) {
    if rng.chance(0.2) { material = u16(rng.below(table.size)) }
    if rng.chance(wall_share) {
      _ = world.add_wall(at)
    } else if rng.chance(unit_share) {
      _ = world.add(at, material)
    }
  }

  world
}

fn random_material(edit rng: Rng) -> Material {
  slope = Slope { rise: u16(1 + rng.below(4)), run: u16(1 + rng.below(4)) }
  match rng.below(4) {
    0 => Material { phase: :gas, density: u32(1 + rng.below(3)) }
    1 => Material { phase: :powder(slope), density: u32(4 + rng.below(9)) }
    else => Material { phase: :liquid, density: u32(4 + rng.below(9)) }
  }
}

fn extreme_material(gas_limit: Int, edit rng: Rng) -> Material {
  rise = u16(near_an_end(1, u16.max_value(), edit rng))
  run = u16(near_an_end(1, u16.max_value(), edit rng))
  density = u32(near_an_end(gas_limit + 1, u32.max_value(), edit rng))
  match rng.below(4) {
    0 => Material { phase: :gas, density: u32(near_an_end(1, gas_limit, edit rng)) }
    1 => Material { phase: :powder(Slope { rise, run }), density }
    else => Material { phase: :liquid, density }
  }
}

fn near_an_end(low: Int, high: Int, edit rng: Rng) -> Int {
  gap = rng.below(min(3, high - low + 1))
  if rng.chance(0.5) { low + gap } else { high - gap }
}
