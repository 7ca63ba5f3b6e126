// Plans the lanes by which pressure moves a thick liquid. A lane is a file of units that each shift
// by one cell, which empties a source at one end and fills a sink at the other. No two lanes share
// a cell, so a channel has at most as many as it is wide.
//
// To find that many, a new lane may take over part of an earlier one, which then finds another way.
// (These are the augmenting paths of a maximum flow.) So lanes are read off only at the end.
import ./board { Board }
import ./grid { Grid, Point }
import ./materials { MaterialId }

// How often a cell may be flooded in one step. A pool with thousands of drops in it has a plan for
// each, and this keeps the work in proportion to the grid. What's left over waits for the next
// beat.
const max_floods = 16

// A cell that a liquid could give up or fill, and the potential energy that doing so adds.
pub data Opening { cell: Point, cost: Int }

// Where a liquid could move from and to, cheapest first. A source and a sink can be joined if they
// cost less than `budget` together.
pub data Request { liquid: MaterialId, sources: List<Opening>, sinks: List<Opening>, budget: i128 }

// `source` and `sink` are positions in a request's lists. The cells go from one to the other.
pub data Lane { source: Size, sink: Size, cells: List<Point> }

// Where a unit is to move, from its own cell.
data Heading { dx: Offset, dy: Offset }

data Move { unit: Point, heading: Heading }

type Offset = i8 where -1 <= it <= 1

const stay = Heading { dx: 0, dy: 0 }

const headings = [
  stay,
  Heading { dx: 0, dy: 1 },
  Heading { dx: -1, dy: 0 },
  Heading { dx: 1, dy: 0 },
  Heading { dx: 0, dy: -1 },
]

data Spot {
  heading: Heading = stay,
  // How far the cell is from a source, if the flood has reached it. This only guides the search.
  distance: u32 = 0,
  is_flooded: Bool = false,
  floods: u8 = 0,
  // Whether its unit is in the chain that's being searched, or has been found to lead nowhere.
  is_tried: Bool = false,
}

// This lasts for a step. Its lists say which spots have to be cleared.
pub type Planner {
  width: Size,
  height: Size,
  spots: List<Spot>,
  // The flood has spread from the first `spread` of these.
  flooded: List<Point> = [],
  spread: Size = 0,
  // The first `hopeless` of these lead to no source at all.
  tried: List<Point> = [],
  hopeless: Size = 0,
  headed: List<Point> = [],
}
  claim @spots.size == @width * @height and @hopeless <= @tried.size
  claim every at in @flooded { 0 <= at.x < @width and 0 <= at.y < @height }
  claim every at in @tried { 0 <= at.x < @width and 0 <= at.y < @height }
  claim every at in @headed { 0 <= at.x < @width and 0 <= at.y < @height }

// The ends of one plan's lanes, by their positions in its request.
data Ends { sources: Map<Point, Size>, sinks: Map<Point, Size> }

pub fn Planner.new(grid: Grid) -> Planner {
  claim never panics

  spots = List.filled(grid.width * grid.height, Spot {})
  Planner { width: grid.width, height: grid.height, spots }
}

// Returns as many lanes as there's room for, in the order of their sinks.
pub fn Planner.plan(edit self, board: Board, request: Request) -> List<Lane> {
  claim never panics
  claim terminates
  claim every lane in result { lane.is_for(request) }

  var ends = Ends { sources: Map(), sinks: Map() }, count = 0

  // The cheapest sources get the first chance, or a pool would drain from its foot and not its top.
  while count < request.sources.size {
    last = request.sources[min(3 * count, request.sources.size - 1)]
    count += 1
    while count < request.sources.size and request.sources[count].cost <= last.cost { count += 1 }
    @fill_sinks(board, request, count, edit ends)
  }

  lanes = @read_lanes(ends)
  for at in replace(edit @headed, []) { @spots[@index(at)].heading = stay }
  lanes
}

// Joins each sink that it can, in order, to one of the first `count` sources.
fn Planner.fill_sinks(edit self, board: Board, request: Request, count: Size, edit ends: Ends) {
  proved require count <= request.sources.size, ends.are_for(request)
  claim never panics
  claim terminates
  claim ends.are_for(request)

  var unused = Map<Point, Size>()
  for source in 0..count {
    cell = request.sources[source].cell
    if not ends.sources.has(cell) and @flood(board, request.liquid, cell, 0) {
      unused[cell] = source
    }
  }

  var cheapest = 0
  for sink, opening in request.sinks {
    while cheapest < count and not unused.has(request.sources[cheapest].cell) { cheapest += 1 }
    if cheapest == count or not request.can_join(cheapest, opening) { break }
    if not @has(opening.cell) or ends.sinks.has(opening.cell) { continue }

    // This is only a short cut, since a search would flood the whole pool to find the same.
    if not headings.any(way => is_ready(board, request.liquid, opening.cell.plus(way.dx, way.dy))) {
      continue
    }

    cell = @join(board, request, opening, unused) else continue
    ends.sinks[opening.cell] = sink
    if unused.swap_remove(cell) is some(source) { ends.sources[cell] = source }
  }

  @forget_tries(0)
  for at in @flooded { @spots[@index(at)].is_flooded = false }
  @flooded.clear()
  @spread = 0
}

// Makes a lane to a sink if that can be done, and returns the cell of its source.
fn Planner.join(
  edit self,
  board: Board,
  request: Request,
  sink: Opening,
  unused: Map<Point, Size>,
) -> Point? {
  proved require @has(sink.cell), every _, source in unused { source < request.sources.size }
  claim never panics
  claim terminates

  // The blind alleys of the last search are mostly still blind, so they're left out at first.
  if @tried.size > @hopeless {
    if @find_lane(request, sink, unused) is some(source) { return source }
    @forget_tries(@hopeless)
  }

  // The flood spreads only as far as it has to, so a drop in a lake costs little.
  loop {
    decreases max(@spots.size - @spread, 0)

    if @find_lane(request, sink, unused) is some(source) { return source }
    if not @double_flood(board, request.liquid) { break }
    @forget_tries(0)
  }

  @hopeless = @tried.size
  none
}

fn Request.can_join(self, source: Size, sink: Opening) -> Bool {
  i128(@sources[source].cost) + sink.cost < @budget
}

// Adds a cell to the flood if it's new to it, and has a unit of the liquid that's ready to move.
fn Planner.flood(edit self, board: Board, liquid: MaterialId, at: Point, distance: u32) -> Bool {
  claim never panics

  if not @has(at) { return false }
  edit spot = @spots[@index(at)]
  if spot.is_flooded or spot.floods >= max_floods { return false }
  if not is_ready(board, liquid, at) { return false }

  spot = Spot { ..spot, distance, is_flooded: true, floods: spot.floods + 1 }
  @flooded.push(at)
  true
}

fn is_ready(board: Board, liquid: MaterialId, at: Point) -> Bool {
  board.grid.get(at) == :material(liquid) and not board.is_waiting(at)
}

// Spreads the flood about twice as far. Returns false if it can't spread at all.
fn Planner.double_flood(edit self, board: Board, liquid: MaterialId) -> Bool {
  claim never panics
  claim terminates
  claim @spots.size == old @spots.size and if result { old @spread < @spread <= @spots.size }

  (start, end) = (@spread, min(2 * @flooded.size, @spots.size))
  while @spread < min(end, @flooded.size) {
    decreases end - @spread

    at = @flooded[@spread]
    distance = @spots[@index(at)].distance.saturating_add(1)
    for heading in headings[1..] {
      _ = @flood(board, liquid, at.plus(heading.dx, heading.dy), distance)
    }

    @spread += 1
  }

  @spread > start
}

// Searches depth first for a chain of units. The first fills the sink, and each of the others fills
// the cell that the one before it would have been in. That leaves a source empty, which is
// returned.
fn Planner.find_lane(
  edit self,
  request: Request,
  sink: Opening,
  unused: Map<Point, Size>,
) -> Point? {
  proved require @has(sink.cell), every _, source in unused { source < request.sources.size }
  claim never panics

  var chain = List<Move>(), gap = sink.cell

  // Each flooded unit joins the chain at most once, and leaves it at most once.
  for _ in 0..2 * @flooded.size {
    invariant @is_near(gap) and every move in chain { @has(move.unit) }

    if @best_move_into(gap) is some(move) {
      @spots[@index(move.unit)].is_tried = true
      @tried.push(move.unit)
      chain.push(move)
    } else {
      _ = try chain.pop()
    }

    gap = if chain.last() is some(move) { @target(move.unit) } else { sink.cell }
    if @is_source(gap) and unused.get(gap) is some(source) and request.can_join(source, sink) {
      @reroute(chain)
      return gap
    }
  }

  none
}

// Of the untried units that could end up in a cell, moves the likeliest to lead to a source.
fn Planner.best_move_into(self, gap: Point) -> Move? {
  proved require @is_near(gap)
  claim never panics
  claim if result is some(move) { @has(move.unit) }

  var best: Move? = none, least = Int.max_value()
  for heading in headings {
    at = gap.plus(-heading.dx, -heading.dy)
    if not @has(at) { continue }
    spot = @spots[@index(at)]

    // Taking a unit from another lane is a detour, since that lane has to be mended.
    length = Int(spot.distance) + if spot.heading == stay { 0 } else { 3 }
    if spot.is_flooded and not spot.is_tried and length < least {
      best = Move { unit: at, heading }
      least = length
    }
  }

  best
}

fn Planner.reroute(edit self, chain: [Move]) {
  proved require every move in chain { @has(move.unit) }
  claim never panics

  for move in chain {
    edit spot = @spots[@index(move.unit)]
    spot.heading = move.heading
    spot.is_tried = false
    @headed.push(move.unit)
  }
}

// Keeps only the first `count` of the tries.
fn Planner.forget_tries(edit self, count: Size) {
  proved require count <= @tried.size
  claim never panics

  for at in @tried[count..] { @spots[@index(at)].is_tried = false }
  @tried.truncate(count)
  @hopeless = count
}

fn Planner.read_lanes(self, ends: Ends) -> List<Lane> {
  claim never panics
  claim every lane in result {
    (any _, source in ends.sources { source == lane.source })
      and any _, sink in ends.sinks { sink == lane.sink }
  }

  var lanes = List<Lane>()
  for start, source in ends.sources {
    var cells: List<Point> = [start], at = start
    for _ in 0..@headed.size {
      if not @has(at) or @target(at) == at { break }
      at = @target(at)
      cells.push(at)
    }

    if ends.sinks.get(at) is some(sink) { lanes.push(Lane { source, sink, cells }) }
  }

  lanes.sort_by(lane => lane.sink)
  lanes
}

// The cell that a unit is to end up in.
fn Planner.target(self, unit: Point) -> Point {
  heading = @spots[@index(unit)].heading
  unit.plus(heading.dx, heading.dy)
}

// Whether the flood started from a cell.
fn Planner.is_source(self, at: Point) -> Bool {
  @has(at) and @spots[@index(at)].is_flooded and @spots[@index(at)].distance == 0
}

fn Planner.has(self, at: Point) -> Bool { 0 <= at.x < @width and 0 <= at.y < @height }

fn Planner.index(self, at: Point) -> Int { at.y * @width + at.x }

spec fn Planner.is_near(self, at: Point) -> Bool { -1 <= at.x <= @width and -1 <= at.y <= @height }

pub spec fn Lane.is_for(self, request: Request) -> Bool {
  @source < request.sources.size and @sink < request.sinks.size
}

spec fn Ends.are_for(self, request: Request) -> Bool {
  (every _, source in @sources { source < request.sources.size })
    and every _, sink in @sinks { sink < request.sinks.size }
}
