// Slow, plain readings of the spec's words. They see a world only through `get`.
import pour { Cell, Point, Pool, World }
import ./helpers { point, points }

pub fn neighbors(at: Point) -> List<Point> {
  [point(at.x - 1, at.y), point(at.x + 1, at.y), point(at.x, at.y - 1), point(at.x, at.y + 1)]
}

// Gives each cell that isn't a wall a number, which it shares with the neighbors that it `joins`.
pub fn regions(world: World, joins: fn(Cell, Cell) -> Bool) -> Map<Point, Int> {
  var found = Map<Point, Int>()
  for number, start in points(world) {
    if found.has(start) or world.get(start) is :wall { continue }
    found[start] = number
    var waiting: List<Point> = [start]
    while waiting.pop() is some(at) {
      for next in neighbors(at) {
        if world.get(next) is :wall or found.has(next) { continue }
        if joins(world.get(at), world.get(next)) {
          found[next] = number
          waiting.push(next)
        }
      }
    }
  }

  found
}

pub fn cells_of(pool: Pool) -> List<Point> {
  pool.spans.flat_map(
    span => List.filled_by(span.end - span.start, i => point(span.start + i, span.y))
  )
}

pub fn is_level(world: World, pool: [Point]) -> Bool {
  surfaces = pool.filter(at => world.get(point(at.x, at.y - 1)) is :empty)
  surfaces.all(a => surfaces.all(b => a.y - b.y <= 1))
}
