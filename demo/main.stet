// An animation for the terminal: an hourglass, a tap over a bent pipe, a tank in which oil, gas and
// sawdust start under the water, and a clock that drips honey.
import pour { Material, MaterialId, Point, Report, Slope, World }
import random

const water: MaterialId = 1
const legend = ":~o=*%"

const materials: List<Material> = [
  Material { phase: :powder(Slope { rise: 2, run: 3 }), density: 1600 },  // sand
  Material { phase: :liquid, density: 1000 },                             // water
  Material { phase: :liquid, density: 800 },                              // oil
  Material { phase: :powder(Slope { rise: 1, run: 1 }), density: 300 },   // sawdust
  Material { phase: :gas, density: 1 },                                   // steam
  Material { phase: :liquid, density: 1400, viscosity: 4 },               // honey
]

const scene = """
  #:::::::::::::#.........................#################.#############
  ##:::::::::::##.........................#...............#.#%%%%%%%%%%%#
  ###:::::::::###.#.....#.................#...............#.#%%%%%%%%%%%#
  ####:::::::####.#.....#...........#...#.#...............#.#%%%%%%%%%%%#
  #####:::::#####.#.....#...........#...#.#...............#.#%%%%%%%%%%%#
  ######:::######.#.....#...........#...#.#...............#.######.######
  #######:#######.#.....#...........#...#.#~~~~~~~~~~~~~~~#.#...........#
  ######...######.#.....#...........#...#.#~~~~~~~~~~~~~~~#.#...........#
  ####.......####.#.....#...#####...#...#.#~~~~~~~~~~~~~~~#.#...........#
  ##...........##.#.....#...#...#...#...#.#~~~~~~~~~~~~~~~#.#...........#
  #.............#.#.....#...#.#.#...#...#.#~~~~~~~~~~~~~~~#.#...........#
  #.............#.#.....#####.#.#####...#.#oooooo*****~~~~#.#...........#
  #.............#.#...........#.........#.#oooooo*****~===#.#...........#
  #.............#.#######################.#oooooo*****~===#.#...........#
  ###############.........................#################.#############
  """

const tap = Point { x: 19, y: 0 }
const units_to_pour = 85

const clear_screen = "\u{1b}[H\u{1b}[2J"

fn status(world: World, report: Report) -> Text {
  resting = report.pools.count(pool => pool.is_at_rest)
  "{world.amount(water)} units of water, {report.transfers.size} transfers, "
    + "{resting} of {report.pools.size} pools at rest"
}

fn main() {
  var world = World.from_picture(scene, materials, legend), rng = random.new(1), poured = 0
  loop {
    // The stream sometimes backs up, and then there's no room at the tap.
    if poured < units_to_pour and world.add(tap, water) { poured += 1 }
    report = world.step(rng.next())

    Console.print(clear_screen + world.picture(legend).replace(".", " "))
    Console.print(status(world, report))
    if report.is_at_rest { return }
    _ = Timer.sleep(60ms)
  }
}
