// Times a step in a few kinds of scene, at two sizes.
import pour { Cell, Material, Point, Slope, World }
import random { Rng }

const materials: List<Material> = [
  Material { phase: :powder(Slope { rise: 2, run: 3 }), density: 1600 },
  Material { phase: :liquid, density: 1000 },
  Material { phase: :liquid, density: 800 },
  Material { phase: :powder(Slope { rise: 1, run: 1 }), density: 300 },
  Material { phase: :gas, density: 1 },
]

// A viscosity of 1 is the most work, since it moves in every step.
const honey_material = Material { phase: :liquid, density: 1400, viscosity: 1 }

const sand = Cell.material(0)
const water = Cell.material(1)
const honey = Cell.material(5)
const steps = 200

// In `noise` every cell is drawn at random, which is far busier than a game would be.
type Scene = still_lake | broken_dam | noise | thick_dam

fn Scene.cell(self, at: Point, size: Int, edit rng: Rng) -> Cell {
  match self {
    :still_lake => if at.y > size * 3 / 4 { sand } else if at.y > size / 2 { water } else { :empty }
    :broken_dam => if at.x < size / 4 { water } else if at.x > size * 3 / 4 { sand } else { :empty }
    :thick_dam => if at.x < size / 4 { honey } else if at.x > size * 3 / 4 { sand } else { :empty }
    :noise => match rng.below(8) {
      5 => :wall
      6 | 7 => :empty
      id => :material(u16(id))
    }
  }
}

fn Scene.build(self, size: Size, edit rng: Rng) -> World {
  table = if self is :thick_dam { materials + [honey_material] } else { materials }
  var world = World.new(size, size, table)
  for y in 0..size {
    for x in 0..size {
      at = Point { x, y }
      match @cell(at, size, edit rng) {
        :material(id) => _ = world.add(at, id)
        :wall => _ = world.add_wall(at)
        :empty => {}
      }
    }
  }

  world
}

fn main() {
  var rng = random.new(1)
  for size in [256, 1024] {
    for scene in Scene.all {
      var world = scene.build(size, edit rng), transfers = 0
      start = Clock.monotonic()
      for _ in 0..steps { transfers += world.step(rng.next()).transfers.size }
      time = (Clock.monotonic() - start) / steps
      Console.print(
        "{size} by {size}, {scene.name}: {time} and {transfers / steps} transfers a step"
      )
    }
  }
}
