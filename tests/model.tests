// Slow, plain readings of the spec's words. They see a world only through `get`.
import pour { Cell, Material, Point, Pool, World }
import ./helpers { point, points }

pub fn neighbors(at: Point) -> List<Point> {
  [point(at.x - 1, at.y), point(at.x + 1, at.y), point(at.x, at.y - 1), point(at.x, at.y + 1)]
}

// Gives each cell that isn't a wall a number, which it shares with the neighbors that it `joins`.
pub fn regions(world: World, joins: fn(Cell, Cell) -> Bool) -> Map<Point, Int> {
  var found = Map<Point, Int>()
  for number, start in points(world) {
    if found.has(start) or world.get(start) is :wall { continue }
    found[start] = number
    var waiting: List<Point> = [start]
    while waiting.pop() is some(at) {
      for next in neighbors(at) {
        if world.get(next) is :wall or found.has(next) { continue }
        if joins(world.get(at), world.get(next)) {
          found[next] = number
          waiting.push(next)
        }
      }
    }
  }

  found
}

// How many cells away each cell is, along rows and columns, without crossing a wall.
fn distances(world: World, from: Point) -> Map<Point, Int> {
  var found = Map.of_pairs([(from, 0)])
  loop {
    before = copy found
    for at, distance in before {
      for next in neighbors(at) {
        if world.get(next) is not :wall and not found.has(next) { found[next] = distance + 1 }
      }
    }

    if found.size == before.size { return found }
  }
}

// Where a unit goes if a wall is built on it.
pub fn room_for(world: World, unit: Point) -> Point? {
  empty = distances(world, unit).entry_list().filter(entry => world.get(entry.key) is :empty)
  empty.min_by(entry => (entry.value, entry.key.y, entry.key.x))?.key
}

pub fn cells_of(pool: Pool) -> List<Point> {
  pool.spans.flat_map(
    span => List.filled_by(span.end - span.start, i => point(span.start + i, span.y))
  )
}

pub fn is_level(world: World, pool: [Point]) -> Bool {
  surfaces = pool.filter(at => world.get(point(at.x, at.y - 1)) is :empty)
  surfaces.all(a => surfaces.all(b => a.y - b.y <= 1))
}

pub fn material_at(world: World, table: [Material], at: Point) -> Material? {
  :material(id) = world.get(at) else return none
  table[id]
}

// A pool, or all of empty space.
data Fluid { region: Int?, density: Int }

const empty_space = Fluid { region: none, density: 0 }

// Whether the liquids balance by weight. If so, each can be given a pressure that grows with depth,
// and that keeps its neighbors, and empty space, out of each of its cells.
pub fn is_balanced(world: World, table: [Material]) -> Bool {
  fluids = find_fluids(world, table)
  var pressure_at_top = Map<Fluid, Int>()
  for _ in 0..=fluids.size {
    before = pressure_at_top
    for at, fluid in fluids {
      for pusher in neighbors(at).filter_map(next => fluids.get(next)) + [empty_space] {
        push = (pressure_at_top.get(pusher) else 0) + pusher.density * at.y
        edit own = pressure_at_top.get_or_insert(fluid, 0)
        own = max(own, push - fluid.density * at.y)
      }
    }

    if pressure_at_top == before { return true }
  }

  false
}

fn find_fluids(world: World, table: [Material]) -> Map<Point, Fluid> {
  var fluids = Map<Point, Fluid>()
  for at, region in regions(world, (a, b) => a == b) {
    match material_at(world, table, at) {
      none => fluids[at] = empty_space
      some(unit) => if unit.phase is :liquid {
        fluids[at] = Fluid { region, density: unit.density }
      }
    }
  }

  fluids
}

// How far a pile has descended at each column to one side of a grain. The list ends at the pile's
// foot, or where the ground rises.
pub fn descents_beside(world: World, table: [Material], grain: Point, side: Int) -> List<Int> {
  powder = material_at(world, table, grain) else panic("there's no grain there")
  var descents = List<Int>(), x = grain.x + side, y = grain.y
  while gives_way(world, table, point(x, y), powder) {
    while gives_way(world, table, point(x, y + 1), powder) { y += 1 }
    descents.push(y + 1 - grain.y)
    if world.get(point(x, y + 1)) != world.get(grain) { break }
    x += side
  }

  descents
}

// Whether a cell is empty, or holds a fluid that's lighter than a powder.
fn gives_way(world: World, table: [Material], at: Point, powder: Material) -> Bool {
  other = material_at(world, table, at) else return world.get(at) is :empty
  other.phase is not :powder(_) and other.density < powder.density
}
