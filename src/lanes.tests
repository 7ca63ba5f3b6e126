import random
import ./grid { Grid }
import ./materials { Cell }
import ./pictures { Legend }

const honey = Cell.material(0)

fn neighbors(at: Point) -> List<Point> {
  [at.plus(-1, 0), at.plus(1, 0), at.plus(0, -1), at.plus(0, 1)]
}

// Asks for lanes from the top row of a grid to the bottom one. Sources cost more toward the right.
fn top_to_bottom(grid: Grid, budget: Int) -> Request {
  bottom = grid.height - 1
  sources = List.filled_by(grid.width, x => Opening(grid, 0, x, Point { x, y: 0 }, cost: x))
  sinks = List.filled_by(grid.width, x => Opening(grid, 1, x, Point { x, y: bottom }, cost: 0))
  Request { liquid: 0, sources, sinks, budget }
}

fn plan_down(picture: Str, budget: Int) -> List<Lane> {
  grid = pictures.parse(picture, Legend.new("h", 1))
  var planner = Planner.new(Board.new(grid))
  planner.plan(top_to_bottom(grid, budget))
}

// Whether honey joins the top row to the one above the bottom, once some cells are blocked.
fn leaks(grid: Grid, blocked: [Point]) -> Bool {
  var seen = Set.of(blocked), waiting = List.filled_by(grid.width, x => Point { x, y: 0 })
  while waiting.pop() is some(at) {
    if grid.get(at) != honey or not seen.add(at) { continue }
    if at.y == grid.height - 2 { return true }
    waiting.extend(neighbors(at))
  }

  false
}

// Whether blocking one more cell in each lane can stop every leak. If so, no other lane would fit.
fn can_be_cut(grid: Grid, lanes: [Lane], blocked: [Point]) -> Bool {
  lane = lanes.first() else return not leaks(grid, blocked)
  lane.cells.any(at => can_be_cut(grid, lanes[1..], blocked + [at]))
}

test "a channel has as many lanes as it is wide" {
  expect plan_down("hhhhh\nhhhhh\nhhhhh\n#hhh#\nhhhhh\n.....", 9).size == 3
}

test "a long way round counts as much as a short cut" {
  picture = """
    hh#hhh#hhh
    hh#h#h#h#h
    hhhh#hhh#h
    h########h
    hhhhhhhhhh
    ..........
    """
  expect plan_down(picture, 2).size == 2
}

test "the cheapest sources go first, and none that's over the budget" {
  expect plan_down("hhhhh\nhhhhh\n####h\n.....", 9).map(lane => lane.source.contact) == [0]
  expect plan_down("hhhhh\n.....", 2).map(lane => lane.source.contact).sorted() == [0, 1]
}

test "the lanes through a maze are whole and apart, and no more would fit" (seed: u64) {
  var rng = random.new(seed), grid = Grid.new(4, 7)
  for y in 0..6 {
    for x in 0..4 {
      grid.set(Point { x, y }, if rng.chance(0.2) { :wall } else { honey })
    }
  }

  request = top_to_bottom(grid, 9)
  var planner = Planner.new(Board.new(grid)), used = Set<Point>()
  lanes = planner.plan(request)
  for lane in lanes {
    expect lane.cells.first() == request.sources[lane.source.contact].cell
    expect lane.cells.last() == request.sinks[lane.sink.contact].cell
    expect lane.cells.all(at => used.add(at))
    for i in 1..lane.cells.size {
      expect grid.get(lane.cells[i - 1]) == honey
        and neighbors(lane.cells[i - 1]).has(lane.cells[i])
    }
  }

  expect can_be_cut(grid, lanes, [])
  expect planner.plan(request) == lanes
}
