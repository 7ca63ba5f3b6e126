// Times a step in a few kinds of scene, at two sizes. It exits with 1 if a scene of thick liquid
// takes longer than `noise`.
import pour { Cell, Material, Point, Slope, World }
import random { Rng }

const materials: List<Material> = [
  Material { phase: :powder(Slope { rise: 2, run: 3 }), density: 1600 },
  Material { phase: :liquid, density: 1000 },
  Material { phase: :liquid, density: 800 },
  Material { phase: :powder(Slope { rise: 1, run: 1 }), density: 300 },
  Material { phase: :gas, density: 1 },
]

// A viscosity of 1 is the most work, since it moves in every step.
const thick_materials: List<Material> = [
  Material { phase: :liquid, density: 1400, viscosity: 1 },
  Material { phase: :liquid, density: 1100, viscosity: 1 },
]

const sand = Cell.material(0)
const water = Cell.material(1)
const sawdust = Cell.material(3)
const steam = Cell.material(4)
const honey = Cell.material(5)
const syrup = Cell.material(6)

// In `noise` every cell is drawn at random, which is far busier than a game would be.
table Scene    | is_thick: Bool | steps: Int {
  still_lake   | false          | 200
  broken_dam   | false          | 200
  noise        | false          | 200
  thick_dam    | true           | 200
  beside_water | true           | 30
  beside_steam | true           | 30
  beside_syrup | true           | 30
  ball         | true           | 30
  load         | true           | 30
  u_tube       | true           | 30
}

fn Scene.cell(self, at: Point, size: Int, edit rng: Rng) -> Cell {
  Point { x, y } = at
  half = size / 2
  match self {
    :still_lake => if y > size * 3 / 4 { sand } else if y > half { water } else { :empty }
    :broken_dam => if x < size / 4 { water } else if x > size * 3 / 4 { sand } else { :empty }
    :noise => match rng.below(8) {
      5 => :wall
      6 | 7 => :empty
      id => :material(u16(id))
    }
    :thick_dam => if x < size / 4 { honey } else if x > size * 3 / 4 { sand } else { :empty }
    :beside_water => if x < half { honey } else { water }
    :beside_steam => if x < half { honey } else { steam }
    :beside_syrup => if x < half { honey } else { syrup }
    :ball => if (x - half).pow(2) + (y - half).pow(2) <= half * half { honey } else { :empty }
    :load => if y >= half { honey } else if x < half and y >= size / 4 { sawdust } else { :empty }
    :u_tube if x == half and y < size * 3 / 4 => :wall
    :u_tube => if x < half or y >= size * 5 / 8 { honey } else { :empty }
  }
}

fn Scene.build(self, size: Size, edit rng: Rng) -> World {
  table = if @is_thick { materials + thick_materials } else { materials }
  var world = World.new(size, size, table)
  for y in 0..size {
    for x in 0..size {
      at = Point { x, y }
      match @cell(at, size, edit rng) {
        :material(id) => _ = world.add(at, id)
        :wall => _ = world.add_wall(at)
        :empty => {}
      }
    }
  }

  world
}

// Prints and returns the mean time of a step.
fn Scene.time(self, size: Size, edit rng: Rng) -> Duration {
  var world = @build(size, edit rng), transfers = 0
  start = Clock.monotonic()
  for _ in 0..@steps { transfers += world.step(rng.next()).transfers.size }
  time = (Clock.monotonic() - start) / @steps
  Console.print("{size} by {size}, {@name}: {time} and {transfers / @steps} transfers a step")
  time
}

fn main() -> u8 {
  var rng = random.new(1), status: u8 = 0
  for size in [256, 1024] {
    var limit = 0ms
    for scene in Scene.all {
      time = scene.time(size, edit rng)
      if scene is :noise { limit = time }
      if scene.is_thick and time > limit {
        Console.print("That's slower than noise.")
        status = 1
      }
    }
  }

  status
}
