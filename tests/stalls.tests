// No step stalls, for any of these mixes of fluids in any of these vessels. They have thousands of
// bodies that press on one another, which is the hardest work that pressure gets.
import pour { Material, MaterialId, Point, World }
import random { Rng }
import ./helpers { materials, oil, steam, water }
import ./measures { within_work }

const size = 96

// A second liquid of just the same density.
const dyed_water = u16(materials.size)
const fluids = materials + [materials[water]]

type Mix = bubbles | emulsion | dyes | froth

fn Mix.draw(self, edit rng: Rng) -> MaterialId {
  choices = match self {
    :bubbles => [water, water, water, steam]
    :emulsion => [water, water, oil, oil]
    :dyes => [water, water, dyed_water, dyed_water]
    :froth => [water, dyed_water, oil, steam]
  }

  choices[rng.below(choices.size)]
}

type Vessel = tank | coil | wide_coil | radiator | sponge

fn Vessel.has_wall(self, at: Point, edit rng: Rng) -> Bool {
  match self {
    :tank => false
    :coil => is_baffle(at.y, at.x, 2)
    :wide_coil => is_baffle(at.y, at.x, 3)
    :radiator => is_baffle(at.x, at.y, 2)
    :sponge => rng.chance(0.3)
  }
}

// Whether a cell is in one of a row of walls, which have their gaps at alternate ends.
fn is_baffle(across: Int, along: Int, spacing: Int) -> Bool {
  across % spacing == 1 and along != if across / spacing % 2 == 0 { 0 } else { size - 1 }
}

// Fills all but the last rows, so that there's somewhere to flow.
fn fill(vessel: Vessel, mix: Mix, table: [Material], edit rng: Rng) -> World {
  var world = World.new(size, size, table)
  for y in 0..size {
    for x in 0..size {
      at = Point { x, y }
      if vessel.has_wall(at, edit rng) {
        _ = world.add_wall(at)
      } else if y < size - 4 {
        _ = world.add(at, mix.draw(edit rng))
      }
    }
  }

  world
}

// The limit is about twice what the busiest scene needs.
fn expect_no_stall(vessel: Vessel, mix: Mix, table: [Material], steps: Int, seed: u64) {
  within_work(500ms, () => {
    var rng = random.new(seed), world = fill(vessel, mix, table, edit rng)
    for _ in 0..steps { _ = world.step(rng.next()) }
  })
}

test "a step's work is in proportion to the grid" (seed: u64, vessel: Vessel, mix: Mix) {
  expect_no_stall(vessel, mix, fluids, 10, seed)
}

test "a step's work with thick liquids is too" (
  seed: u64,
  vessel: Vessel,
  mix: Mix,
  has_two: Bool,
) {
  // Every step is a beat for a viscosity of 1, so that's the most work.
  var table = copy fluids
  table[water].viscosity = 1
  if has_two { table[dyed_water].viscosity = 1 }
  expect_no_stall(vessel, mix, table, 3, seed)
}
