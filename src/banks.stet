// The shortest lane through a winding channel crosses from side to side, and each later one has to
// push it aside. Lanes that all keep to the same bank never get in each other's way, so one search
// fills a channel of any width. But they're longer, so they're only the second choice.
part of lanes

// A lane, as a chain of units from its sink back to its source.
data Walk { source: Opening, sink: Opening, chain: List<Move> }

// What the walks have made of a cell.
type Trail =
  | untouched
  // A source that no walk has reached, and a sink that's waiting for its walk.
  | source
  | sink
  // A sink that has had its turn.
  | tried_sink
  // A unit that a walk has passed through or backed out of.
  | walked
  // A unit that's barred, to join an island to the bank above it.
  | causeway

type Outcome = arrives(Walk) | gives_way_to(Opening) | circles(Size) | is_stuck

// The headings that the next unit of a walk can have, starting with the nearest to the bank.
table turns(heading: Heading) -> [Heading; 4] {
  :stay  => [:down, :left, :up, :right]
  :down  => [:left, :down, :right, :up]
  :left  => [:up, :left, :down, :right]
  :up    => [:right, :up, :left, :down]
  :right => [:down, :right, :up, :left]
}

// Ends that a round leaves over may have had their way cut by its new lanes. But laying the lanes
// again means walking all of them, so there have to be more than a few such ends, and one more for
// every so many lanes.
const few_left_over = 8
const lanes_per_left_over = 8

// A walk for only the cheapest ends leaves out one lane, and one more in every so many. If it asked
// for all that fit, the last of the cheapest might be squeezed out again.
const lanes_per_slack = 16

// That walk is preferred unless it loses more than one lane in this many.
const lanes_per_loss = 4

fn is_worth_laying_again(left_over: Int, lanes: Size) -> Bool {
  left_over > few_left_over + lanes / lanes_per_left_over
}

// Lays all of a plan's lanes again, with some more ends to choose from, if more fit that way.
fn Planner.lay_along_banks(
  edit self,
  more_sources: [Opening],
  more_sinks: [Opening],
  edit joined: Ends,
) {
  claim never panics
  claim terminates

  (sources, sinks) = (by_cost(joined.sources, more_sources), by_cost(joined.sinks, more_sinks))
  var walks = @walk_banks(sources, sinks)
  if walks.size <= joined.sinks.size { return }

  // The ends nearest the bank get the room, but a flow's front mustn't be left behind.
  if not walks.any(walk => walk.source == sources.first())
      or not walks.any(walk => walk.sink == sinks.first()) {
    count = walks.size - 1 - walks.size / lanes_per_slack
    cheapest = @walk_banks(sources.first_items(count), sinks.first_items(count))
    if cheapest.size >= walks.size - walks.size / lanes_per_loss { walks = cheapest }
    if walks.size <= joined.sinks.size { return }
  }

  @clear_lanes()
  joined = Ends {}
  for walk in walks {
    @reroute(walk.chain)
    joined.add(walk.source, walk.sink)
  }
}

fn by_cost(joined: Map<Int, Opening>, more: [Opening]) -> List<Opening> {
  (joined.values() + more.filter(end => not joined.has(end.at))).sorted_by(end => end.cost)
}

// Walks from each sink, as if no lanes had been laid. A unit that one walk has passed through or
// backed out of isn't tried by another.
fn Planner.walk_banks(edit self, sources: [Opening], sinks: [Opening]) -> List<Walk> {
  claim never panics
  claim terminates
  claim @spots.size == old @spots.size and every walk in result { @has_units(walk.chain) }

  ends = Ends { sources: by_place(sources), sinks: by_place(sinks) }
  for source in sources { @set_trail(source.at, :source) }
  for sink in sinks { @set_trail(sink.at, :sink) }

  // A sink is given way to at most once, which adds two to the list, and has at most one island.
  var walks = List<Walk>(), waiting = sinks.reversed()
  for _ in 0..4 * sinks.size {
    invariant @spots.size == old @spots.size and every walk in walks { @has_units(walk.chain) }

    if walks.size == sources.size { break }
    sink = waiting.pop() else break
    if @trail(sink.at) is :tried_sink | :causeway { continue }
    @set_trail(sink.at, :tried_sink)
    match @walk_bank(sink, ends) {
      :arrives(walk) => walks.push(walk)
      :gives_way_to(other) => {
        @set_trail(sink.at, :untouched)
        waiting.extend([sink, other])
      }
      :circles(top) => {
        @build_causeway(top)
        @set_trail(sink.at, :untouched)
        waiting.push(sink)
      }
      :is_stuck => {}
    }
  }

  @clear_trails()
  walks
}

// Follows the bank from a sink to a source, unless that would shut off a sink that's still to come.
fn Planner.walk_bank(edit self, sink: Opening, ends: Ends) -> Outcome {
  claim never panics
  claim @spots.size == old @spots.size and if result is :arrives(walk) { @has_units(walk.chain) }

  var chain = List<Move>()

  // Each unit joins the chain at most once, and leaves it at most once.
  for _ in 0..2 * @spots.size {
    next = match chain.last() {
      some(last) => @move_along_bank(last.unit, last.heading)
      none => @move_along_bank(sink.at, :stay)
    }

    move = next else {
      _ = chain.pop() else break
      continue
    }

    if @sink_beside(move.unit) is some(at) and ends.sinks.get(at) is some(other) {
      @take_back(chain, ends)
      return :gives_way_to(other)
    }

    if @island_inside(chain, move.unit) is some(top) {
      @take_back(chain, ends)
      return :circles(top)
    }

    is_source = @trail(move.unit) is :source
    @spots[move.unit].floods_left -= 1
    @set_trail(move.unit, :walked)
    chain.push(move)
    if is_source and ends.sources.get(move.unit) is some(source) and @can_join(source, sink) {
      return :arrives(Walk { source, sink, chain })
    }
  }

  :is_stuck
}

fn Planner.take_back(edit self, chain: [Move], ends: Ends) {
  claim never panics
  claim @spots.size == old @spots.size

  for move in chain {
    @set_trail(move.unit, if ends.sources.has(move.unit) { :source } else { :untouched })
  }
}

// If going on to `next` would close a chain round an island, returns its unit that's on top of
// that.
inline fn Planner.island_inside(self, chain: [Move], next: Size) -> Size? {
  claim never panics

  if chain.size < 3 { return none }
  gap = (next - chain[0].unit).abs()
  if gap != 1 and gap != @width + 1 { return none }
  top = try chain.map(move => move.unit).min()
  if @is_untouched(@ahead(top, :up)) { top } else { none }
}

// A walk would spiral round an island, and shut in all of its other sinks. So this bars the cells
// straight above it, which joins its bank to another.
fn Planner.build_causeway(edit self, start: Size) {
  claim never panics
  claim @spots.size == old @spots.size

  var at: Place = start
  for _ in 0..@height {
    if not @is_untouched(at) { return }
    @set_trail(at, :causeway)
    at = @ahead(at, :up)
  }
}

inline fn Planner.is_untouched(self, at: Int) -> Bool { @is_ready(at) and @trail(at) is :untouched }

inline fn Planner.move_along_bank(self, from: Place, last_heading: Heading) -> Move? {
  claim never panics
  claim if result is some(move) { @is_ready(move.unit) }

  for heading in turns(last_heading) {
    unit = @behind(from, heading)
    if @trail(unit) is :untouched | :source and @is_ready(unit) { return Move { unit, heading } }
  }

  none
}

inline fn Planner.sink_beside(self, unit: Size) -> Place? {
  for heading in Heading.all {
    if @trail(@ahead(unit, heading)) is :sink { return @ahead(unit, heading) }
  }

  none
}

// No walk goes outside the grid.
inline fn Planner.trail(self, at: Int) -> Trail { @trails.get(at) else :untouched }

inline fn Planner.set_trail(edit self, at: Place, trail: Trail) {
  claim never panics
  claim @spots.size == old @spots.size

  if 0 <= at < @trails.size {
    @trails[at] = trail
    @marked.push(at)
  }
}

fn Planner.clear_trails(edit self) {
  claim never panics

  if @has_marked_many() {
    @trails.fill(:untouched)
  } else {
    for at in @marked { @trails[at] = :untouched }
  }

  @marked.clear()
}
