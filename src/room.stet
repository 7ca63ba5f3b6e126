// Finds room for a unit that has to make way for a wall.
import ./grid { Grid, Point }
import ./paths { Route, connects, is_path, share_side }

part proofs/room

// The empty cell that's fewest steps from `from`, through the sides of cells that aren't walls. Of
// those equally near, it's the highest, and then the leftmost.
pub fn nearest(grid: Grid, from: Point) -> Point? {
  proved require grid.get(from) is not :wall
  claim never panics
  claim terminates
  claim if result is some(to) {
    grid.get(to) is :empty and connects(grid, from, to) and is_nearest(grid, from, to)
  } else {
    is_shut_in(grid, from)
  }

  // A ring is all the cells at one distance. Nothing here is as large as the grid, so the work
  // depends only on how far away the room is.
  var inner = Set<Point>(), ring = Set.of([from])
  spec var distance = 0
  proof first_rings(grid, from, inner, ring)
  while not ring.is_empty() {
    invariant distance >= 0
    invariant is_ring(grid, from, inner, distance - 1) and is_ring(grid, from, ring, distance)
    invariant is_full_within(grid, from, distance - 1)
    decreases count_beyond(grid, from, distance - 1, 0, 0)

    if first_empty(grid, ring) is some(to) {
      proof first_is_nearest(grid, from, ring, distance, to)
      return to
    }

    outer = next_ring(grid, inner, ring)
    proof rings_follow(grid, from, inner, ring, outer, distance)
    proof fewer_beyond(grid, from, ring.key_at(0), distance, 0, 0)
    inner = replace(edit ring, outer)
    spec distance += 1
  }

  proof last_ring_shuts_in(grid, from, ring, distance)
  none
}

fn first_empty(grid: Grid, ring: Set<Point>) -> Point? {
  claim never panics
  claim if result is some(to) { ring.has(to) and grid.get(to) is :empty }
  claim every at: Point {
    if ring.has(at) and grid.get(at) is :empty { result is some(to) and is_no_later(to, at) }
  }

  ring.keys().filter(at => grid.get(at) is :empty).min_by(at => (at.y, at.x))
}

// A ring touches no cells but those of the rings just inside and outside it.
fn next_ring(grid: Grid, inner: Set<Point>, ring: Set<Point>) -> Set<Point> {
  proved require every at in ring { grid.has(at) }
  claim never panics
  claim is_next_ring(grid, inner, ring, result)

  var outer = Set<Point>()
  for at in ring {
    invariant every next in outer {
      grid.get(next) is not :wall and not inner.has(next) and touches(ring, next)
    }

    invariant every done: Point {
      every next: Point {
        if ring.has(done) and not _rest.has(done) and share_side(done, next) {
          grid.get(next) is :wall or inner.has(next) or outer.has(next)
        }
      }
    }

    for next in [at.plus(0, -1), at.plus(-1, 0), at.plus(1, 0), at.plus(0, 1)] {
      if grid.get(next) is not :wall and not inner.has(next) { outer.add(next) }
    }
  }

  outer
}

// Whether no empty cell has a shorter path from `from` than `to` has, and none with one as short
// comes before it in reading order.
pub spec fn is_nearest(grid: Grid, from: Point, to: Point) -> Bool {
  opaque
  every other: Point {
    every steps: Int {
      if grid.get(other) is :empty and is_within(grid, from, other, steps) {
        is_within(grid, from, to, if is_no_later(to, other) { steps } else { steps - 1 })
      }
    }
  }
}

// Whether walls cut a cell off from every empty one.
pub spec fn is_shut_in(grid: Grid, from: Point) -> Bool {
  opaque
  every at: Point {
    if connects(grid, from, at) { grid.get(at) is not :empty }
  }
}

spec fn is_within(grid: Grid, from: Point, to: Point, steps: Int) -> Bool {
  opaque

  claim if result { steps >= 0 and grid.get(to) is not :wall }

  any route: Route {
    is_path(grid, route.cells, from, to) and route.cells.size - 1 <= steps
  }
}

spec fn is_no_later(a: Point, b: Point) -> Bool { a.y < b.y or (a.y == b.y and a.x <= b.x) }
