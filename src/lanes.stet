// Plans the lanes by which pressure moves a thick liquid. A lane is a file of units that each shift
// by one cell, which empties a source at one end and fills a sink at the other. No two lanes share
// a cell, so a channel has at most as many as it is wide.
//
// The planner aims for that many, but gives up some lanes to save time. A straight channel gets
// most or all of its lanes, while a sponge or a wide bell may get well under the most that fit.
//
// A search of the whole liquid for each lane would cost too much, so lanes are added in a few
// rounds (rounds.stet). A round floods the liquid from some sources, and then joins many sinks to
// them, but tries each unit only once. A new lane may take over part of an earlier one, which then
// finds another way, as with the augmenting paths of a maximum flow. So lanes are read off only at
// the end. If a round leaves many ends over, the lanes are laid again along one bank (banks.stet).
import ./board { Board }
import ./grid { Grid, Point }
import ./materials { MaterialId }

part rounds, banks

// How often a unit may be flooded or walked in one step. A pool with thousands of drops in it has a
// plan for each, and this keeps the work in proportion to the grid. What's left over waits for the
// next beat.
const max_floods = 32

// One cell of a contact, which a liquid could give up as a source or fill as a sink.
pub type Opening {
  // These say where it is in pressure's network. The planner only hands them back with a lane.
  pub readonly link: Size,
  pub readonly contact: Size,
  pub readonly cell: Point,
  // The potential energy that it adds to use the cell.
  pub cost: Int,
  at: Place,
}

pub fn Opening.new(grid: Grid, link: Size, contact: Size, cell: Point, cost: Int) -> Opening {
  proved require grid.has(cell)
  claim never panics
  claim result.contact == contact

  Opening { link, contact, cell, cost, at: place_in(grid.width, cell) }
}

// Where a liquid could move from and to, cheapest first. A source and a sink can be joined if they
// cost less than `budget` together. A lane may also run through `drops`, which are other fluids.
pub data Request {
  liquid: MaterialId,
  sources: List<Opening>,
  sinks: List<Opening>,
  budget: Int,
  drops: List<Point> = [],
}

// The cells go from the source to the sink, and `drops` has the positions of the drops among them.
pub data Lane { source: Opening, sink: Opening, cells: List<Point>, drops: List<Size> }

// Where a unit is to move, from its own cell.
table Heading | dx: Offset | dy: Offset {
  stay        | 0          | 0
  down        | 0          | 1
  left        | -1         | 0
  right       | 1          | 0
  up          | 0          | -1
}

type Offset = Int where -1 <= it <= 1

// A cell's position among a planner's spots. It may be just outside them.
type Place = Int where -(1 << 58) <= it <= 1 << 58

data Move { unit: Size, heading: Heading }

// How far a round has got with a unit. It's `tried` once a search for a lane has come through it.
type Mark = dry | flooded | tried

data Spot {
  material: MaterialId = 0,
  // This is 0 unless the cell has a unit that's ready to move.
  floods_left: u8 = 0,
  mark: Mark = :dry,
  // The headings of this cell's unit, and of the last one that was sent into it.
  heading: Heading = :stay,
  arrival: Heading = :stay,
  // How far the unit is from a source, if the flood has reached it. This only guides the search.
  distance: u16 = 0,
}

// This lasts for a step. Its lists say which spots have to be cleared.
pub type Planner {
  width: Size,
  height: Size,
  // Each row ends in a spare spot, which parts it from the next.
  spots: List<Spot>,
  // What the walks along the banks have made of each spot.
  trails: List<Trail>,
  // These are from the request that's being planned.
  liquid: MaterialId = 0,
  budget: Int = 0,
  // The spots that have a mark or a trail. A flood has spread from the first `spread` of them.
  marked: List<Size> = [],
  spread: Size = 0,
  headed: List<Size> = [],
}
  claim @trails.size == @spots.size == (@width + 1) * @height
  claim every at in @marked { at < @spots.size }
  claim every at in @headed { at < @spots.size }

// Some sources and sinks, by their places.
data Ends { sources: Map<Int, Opening> = Map(), sinks: Map<Int, Opening> = Map() }

pub fn Planner.new(board: Board) -> Planner {
  claim never panics

  var spots = List<Spot>()
  spots.reserve((board.grid.width + 1) * board.grid.height)
  for y in 0..board.grid.height {
    for x, cell in board.grid.row(y) {
      spots.push(match cell {
        :material(material) if not board.is_waiting(Point { x, y }) => Spot {
          material,
          floods_left: max_floods,
        }
        else => Spot {}
      })
    }

    spots.push(Spot {})
  }

  trails = List.filled(spots.size, Trail.untouched)
  Planner { width: board.grid.width, height: board.grid.height, spots, trails }
}

// Keeps later plans off a lane that has been used.
pub fn Planner.close(edit self, lane: [Point]) {
  claim never panics

  for cell in lane {
    if @place(cell) is some(at) { @spots[at].floods_left = 0 }
  }
}

// Where each of a lane's drops is, and the next cell along, starting with the nearest to its sink.
pub fn Lane.drop_moves(self) -> List<(Point, Point)> {
  claim never panics

  @drops.reversed().filter_map(at => (try @cells.get(at), try @cells.get(at + 1)))
}

// The energy that would be added if there were room for every lane. It's below 0 if there's any.
pub fn Request.least_energy(self) -> i128 {
  claim never panics

  var total: i128 = 0
  for rank in 0..min(@sources.size, @sinks.size) {
    total += min(i128(@sources[rank].cost) + @sinks[rank].cost, 0)
  }

  total
}

// Returns the lanes that it finds room for, those with the cheapest sinks first.
pub fn Planner.plan(edit self, request: Request) -> List<Lane> {
  claim never panics
  claim terminates

  @liquid = request.liquid
  @budget = request.budget

  // While the lanes are being found, the drops pass for the liquid.
  true_labels = @relabel(request.drops.map(cell => (cell, request.liquid)))
  joined = @run_rounds(request)
  _ = @relabel(true_labels.reversed())

  lanes = @read_lanes(joined)
  @clear_lanes()
  lanes
}

// Gives some cells other materials, and returns those that they had.
fn Planner.relabel(edit self, labels: [(Point, MaterialId)]) -> List<(Point, MaterialId)> {
  claim never panics

  var before = List<(Point, MaterialId)>()
  for (cell, material) in labels {
    if @place(cell) is some(at) {
      before.push((cell, replace(edit @spots[at].material, material)))
    }
  }

  before
}

fn Planner.can_join(self, a: Opening, b: Opening) -> Bool { i128(a.cost) + b.cost < @budget }

// The flood spreads only as far as it has to, so a drop in a lake costs little.
fn Planner.flood_toward(edit self, sources: [Opening], sinks: [Opening]) {
  claim never panics
  claim terminates

  for source in sources { @flood(source.at, 0) }
  while sinks.any(sink => @distance_to(sink) is none) {
    decreases max(@spots.size - @spread, 0)

    if not @double_flood() { return }
  }
}

// Spreads the flood about twice as far. Returns false if it can't spread at all.
fn Planner.double_flood(edit self) -> Bool {
  claim never panics
  claim terminates
  claim @spots.size == old @spots.size and if result { old @spread < @spread <= @spots.size }

  (start, end) = (@spread, min(2 * @marked.size, @spots.size))
  while @spread < min(end, @marked.size) {
    decreases end - @spread

    unit = @marked[@spread]
    distance = @spots[unit].distance.saturating_add(1)

    // A unit that no lane runs into would only flood itself.
    if @spots[unit].arrival is not :stay { @flood(unit, distance) }
    @flood(@ahead(unit, :down), distance)
    @flood(@ahead(unit, :left), distance)
    @flood(@ahead(unit, :right), distance)
    @flood(@ahead(unit, :up), distance)
    @spread += 1
  }

  @spread > start
}

// If a cell could be filled some other way, the unit that's to end up there is freed to move on. So
// this adds that unit to the flood.
inline fn Planner.flood(edit self, cell: Place, distance: u16) {
  claim never panics

  arrival = @spot(cell).arrival
  unit = if arrival is :stay { cell } else { @behind(cell, arrival) }
  spot = @spot(unit)
  if spot.mark is not :dry or spot.heading != arrival or not @is_ready(unit) { return }

  edit reached = @spots[unit]
  reached.mark = :flooded
  reached.distance = distance
  reached.floods_left -= 1
  @marked.push(unit)
}

fn Planner.ebb(edit self) {
  claim never panics

  if @has_marked_many() {
    for edit spot in @spots { spot.mark = :dry }
  } else {
    for at in @marked { @spots[at].mark = :dry }
  }

  @marked.clear()
  @spread = 0
}

// The marked spots are scattered, so many of them are quicker to clear along with all the others.
fn Planner.has_marked_many(self) -> Bool { @marked.size > @spots.size / 4 }

// Joins what sinks it can to the sources of the flood, and then lets that ebb.
fn Planner.join(edit self, sources: [Opening], sinks: [Opening], edit joined: Ends) {
  claim never panics
  claim terminates

  // A lane to a sink that's further off can go round the others.
  var unused = by_place(sources)
  for sink in sinks.sorted_by(sink => @distance_to(sink) else 0) {
    if unused.is_empty() { break }
    source = @find_lane(sink, unused) else continue
    unused.swap_remove(source.at)
    joined.add(source, sink)
  }

  @ebb()

  made = sources.size - unused.size
  left_over = min(sources.size, sinks.size) - made
  if made > 0 and is_worth_laying_again(left_over, joined.sinks.size) {
    @lay_along_banks(sources, sinks, edit joined)
  }
}

fn by_place(ends: [Opening]) -> Map<Int, Opening> { Map.of(ends, end => (Int(end.at), end)) }

fn Ends.add(edit self, source: Opening, sink: Opening) {
  @sources[source.at] = source
  @sinks[sink.at] = sink
}

// Searches depth first for a chain of units. The first fills the sink, and each of the others fills
// the cell that the one before it would have been in. That leaves a source empty, which is
// returned.
fn Planner.find_lane(edit self, sink: Opening, unused: Map<Int, Opening>) -> Opening? {
  claim never panics

  var chain = List<Move>(), gap: Place = sink.at

  // Each flooded unit joins the chain at most once, and leaves it at most once.
  for _ in 0..2 * @marked.size {
    invariant @has_units(chain)

    if @best_move_into(gap) is some(move) {
      @spots[move.unit].mark = :tried
      chain.push(move)
    } else {
      _ = try chain.pop()
    }

    last = chain.last() else {
      gap = sink.at
      continue
    }

    gap = @target(last.unit)
    if @spots[last.unit].distance == 0
        and unused.get(gap) is some(source)
        and @can_join(source, sink) {
      @reroute(chain)
      return source
    }
  }

  none
}

// Of the untried units that could end up in a cell, moves the nearest to a source.
inline fn Planner.best_move_into(self, gap: Place) -> Move? {
  claim never panics
  claim if result is some(move) { move.unit < @spots.size }

  var best: Move? = none, least = Int.max_value()
  for heading in Heading.all {
    unit = @behind(gap, heading)
    spot = @spot(unit)
    if spot.mark is :flooded and spot.distance < least {
      best = Move { unit, heading }
      least = spot.distance
    }
  }

  best
}

// This is none if the flood hasn't reached the sink.
fn Planner.distance_to(self, sink: Opening) -> u16? {
  @best_move_into(sink.at).map(move => @spots[move.unit].distance)
}

fn Planner.reroute(edit self, chain: [Move]) {
  proved require @has_units(chain)
  claim never panics
  claim @spots.size == old @spots.size

  for move in chain {
    @spots[move.unit].heading = move.heading
    if edit @spots.get(@target(move.unit)) is some(spot) { spot.arrival = move.heading }
    @headed.push(move.unit)
  }
}

fn Planner.clear_lanes(edit self) {
  claim never panics

  for unit in replace(edit @headed, []) {
    if edit @spots.get(@target(unit)) is some(spot) { spot.arrival = :stay }
    @spots[unit].heading = :stay
    @spots[unit].arrival = :stay
  }
}

fn Planner.read_lanes(self, joined: Ends) -> List<Lane> {
  claim never panics

  var lanes = List<Lane>()
  for _, source in joined.sources {
    var cell = source.cell, cells: List<Point> = [cell], drops = List<Size>()
    for _ in 0..@headed.size {
      Spot { material, heading, .. } = @spots[@place(cell) else break]
      if heading is :stay { break }
      if material != @liquid { drops.push(cells.size - 1) }
      cell = cell.plus(heading.dx, heading.dy)
      cells.push(cell)
    }

    if @place(cell) is some(at) and joined.sinks.get(at) is some(sink) {
      lanes.push(Lane { source, sink, cells, drops })
    }
  }

  lanes.sort_by(lane => lane.sink.cost)
  lanes
}

inline fn Planner.is_ready(self, at: Int) -> Bool {
  @spot(at).floods_left > 0 and @spot(at).material == @liquid
}

// There's nothing to move outside the grid.
inline fn Planner.spot(self, at: Int) -> Spot { @spots.get(at) else Spot {} }

fn Planner.place(self, at: Point) -> Size? {
  claim if result is some(place) { place < @spots.size }

  if 0 <= at.x < @width and 0 <= at.y < @height { place_in(@width, at) } else { none }
}

inline fn place_in(width: Size, cell: Point) -> Int { cell.y * (width + 1) + cell.x }

// The cell that a unit is to end up in.
inline fn Planner.target(self, unit: Size) -> Place { @ahead(unit, @spot(unit).heading) }

inline fn Planner.ahead(self, at: Size, heading: Heading) -> Place {
  at + heading.dy * (@width + 1) + heading.dx
}

inline fn Planner.behind(self, at: Place, heading: Heading) -> Int {
  at - heading.dy * (@width + 1) - heading.dx
}

spec fn Planner.has_units(self, chain: [Move]) -> Bool {
  every move in chain { move.unit < @spots.size }
}
