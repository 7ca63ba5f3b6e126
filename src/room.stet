// Finds room for a unit that has to make way for a wall.
import ./grid { Grid, Point }

// The empty cell that's fewest steps from `from`, through the sides of cells that aren't walls. Of
// those equally near, it's the highest, and then the leftmost.
pub fn nearest(grid: Grid, from: Point) -> Point? {
  // A ring is all the cells at one distance. Nothing here is as large as the grid, so the work
  // depends only on how far away the room is.
  var inner = Set<Point>(), ring = Set.of([from])
  while not ring.is_empty() {
    if first_empty(grid, ring) is some(to) { return to }
    outer = next_ring(grid, inner, ring)
    inner = replace(edit ring, outer)
  }

  none
}

fn first_empty(grid: Grid, ring: Set<Point>) -> Point? {
  ring.keys().filter(at => grid.get(at) is :empty).min_by(at => (at.y, at.x))
}

// A ring touches no cells but those of the rings just inside and outside it.
fn next_ring(grid: Grid, inner: Set<Point>, ring: Set<Point>) -> Set<Point> {
  var outer = Set<Point>()
  for at in ring {
    for next in [at.plus(0, -1), at.plus(-1, 0), at.plus(1, 0), at.plus(0, 1)] {
      if grid.get(next) is not :wall and not inner.has(next) { outer.add(next) }
    }
  }

  outer
}
