// Times `force_wall` in the middle of a grid of water, with room near it, far off or nowhere.
import pour { Material, Point, World }

const materials: List<Material> = [Material { phase: :liquid, density: 1000 }]

table Room       | tries: Int {
  five_cells_off | 100_000
  in_a_corner    | 20
  nowhere        | 20
}

fn Room.build(self, size: Size) -> World {
  var world = World.new(size, size, materials)
  for y in 0..size {
    for x in 0..size { _ = world.add(Point { x, y }, 0) }
  }

  match self {
    :five_cells_off => _ = world.remove(Point { x: size / 2, y: size / 2 - 5 })
    :in_a_corner => _ = world.remove(Point { x: 0, y: 0 })
    :nowhere => {}
  }

  world
}

fn build_and_undo(edit world: World, at: Point) {
  :built(some(to)) = world.force_wall(at) else return
  _ = world.remove(to)
  _ = world.remove_wall(at)
  _ = world.add(at, 0)
}

fn main() {
  for size in [16, 256, 1024] {
    for room in Room.all {
      var world = room.build(size)
      start = Clock.monotonic()
      for _ in 0..room.tries {
        build_and_undo(edit world, Point { x: size / 2, y: size / 2 })
      }

      time = (Clock.monotonic() - start) / room.tries
      Console.print("{size} by {size}, room {room.name}: {time} an edit")
    }
  }
}
