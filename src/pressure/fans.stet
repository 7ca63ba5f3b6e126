// The search finds one ring at a time, but a thick body's lanes have to be planned all at once. A
// lane to one drop would otherwise shut off a whole gap, and each of many pipes would need a flood.
// So a ring is widened into a fan, which has every way round that starts and ends at that body.
part of pressure

// The rings that go from a thick body to one of its `takers`, then on toward the hub, and back by
// one of its `givers`.
data Fan {
  body: Size,
  liquid: MaterialId,
  // That of the thickest body in the ring that it was made from, whose beat it is.
  viscosity: Viscosity,
  // The body where its ways out and its ways back meet.
  hub: Size,
  takers: List<Size>,
  givers: List<Size>,
  // For each other body in the fan, the next on its way to the hub.
  onward: Map<Size, Size>,
  // How many cells of each link it offers to the planner.
  breadth: Size = 1,
  // The cells of the drops that its lanes may carry along.
  drops: List<Point> = [],
}

// A giver, a taker and the hub that the one's cells go round by.
data Way { giver: Size, taker: Size, hub: Size }

// Of a ring's thick bodies, only so many are tried as the body of its fan, to bound the work.
const max_fans = 3

// A fan for each of a ring's largest thick bodies, largest first. Each has just that one ring, and
// one cell of each link.
fn fans_of(network: Network, ring: [Size]) -> List<Fan> {
  proved require is_ring(network.links, ring)
  claim never panics
  claim every fan in result { fan.is_in(network) }

  viscosity = network.thickest_in(ring) else return []
  bodies = ring.map(link => network.links[link].giver)
  thick = bodies.filter(body => network.viscosities[body] is not none)
  by_size = thick.map(body => (-network.contact_count(body), body)).sorted()
  var fans = List<Fan>()
  for (_, body) in by_size.first_items(max_fans) {
    :material(liquid) = network.bodies.contents[body] else continue
    at = bodies.find(body) else continue
    others = bodies[at + 1..] + bodies[..at]

    // The hub is to have room for whatever comes, so it's the air or else the largest.
    sizes = others.map(other => (other == air, network.contact_count(other)))
    hub = sizes.find_max_by(size => size) else continue
    var onward = Map<Size, Size>()
    for i in 0..hub { onward[others[i]] = others[i + 1] }
    for i in hub + 1..others.size { onward[others[i]] = others[i - 1] }
    (takers, givers) = (others.first_items(1), others.last_items(1))
    fans.push(Fan { body, liquid, viscosity, hub: others[hub], takers, givers, onward })
  }

  fans
}

// Adds to the fan each neighbor of its body that has a way to the hub, as far as `effort` lasts.
fn Fan.widen(edit self, network: Network, board: Board, edit effort: u64) {
  proved require @is_in(network), is_pressed_by(board, network.bodies)
  claim never panics
  claim terminates
  claim @body == old @body and @hub == old @hub

  // This is only a short cut, for a pocket that has no other way in or out.
  if @hub != air and network.nodes[@hub].link_count == 1 { return }

  around = @surroundings(network, edit effort)
  @find_ways(network, around)
  if effort > 0 { @drops = @find_drops(network, board) }

  // What fills a pipe up to its lid doesn't touch the air, but can drain all the same.
  if @hub == air {
    for body in around {
      if not @onward.has(body) and is_under_lid(network, board, body) { @onward[body] = air }
    }

    @find_ways(network, around.filter(body => not @onward.has(body)))
  }

  for neighbor in [@hub] + network.neighbors(@body).filter(body => @onward.has(body)) {
    if effort == 0 { return }
    effort = effort.saturating_sub(u64(@path_from(neighbor).size))
    if @takers.first() != neighbor { @takers.push(neighbor) }
    if @givers.first() != neighbor { @givers.push(neighbor) }
  }
}

// The bodies that can be reached from the fan's body without passing through its ring or the air.
fn Fan.surroundings(self, network: Network, edit effort: u64) -> List<Size> {
  proved require @body < network.nodes.size
  claim never panics
  claim every body in result { body < network.nodes.size }

  var seen = Set.of([air, @body, @hub] + @onward.keys()), found = List<Size>()
  var queue = Deque<Size>()
  queue.push_back(@body)
  for _ in 0..network.nodes.size {
    invariant every body in queue { body < network.nodes.size }

    body = queue.pop_front() else break
    if network.nodes[body].link_count > effort { continue }
    effort -= u64(network.nodes[body].link_count)
    if body != @body { found.push(body) }
    for next in network.neighbors(body) {
      if seen.add(next) { queue.push_back(next) }
    }
  }

  found
}

// Gives a way onward to each of some bodies that's joined to the fan's ring, if only through the
// others.
fn Fan.find_ways(edit self, network: Network, bodies: [Size]) {
  proved require every body in bodies { body < network.nodes.size }
  claim never panics
  claim @body == old @body and @hub == old @hub

  var lost = Set.of(bodies), queue = Deque<Size>()
  for body in bodies {
    around = network.neighbors(body)
    next = if around.has(@hub) {
      @hub
    } else {
      around.first_where(other => @onward.has(other) and not lost.has(other)) else continue
    }

    @onward[body] = next
    queue.push_back(body)
  }

  for _ in 0..bodies.size {
    invariant every body in queue { body < network.nodes.size }

    body = queue.pop_front() else break
    for next in network.neighbors(body) {
      if not lost.has(next) or @onward.has(next) { continue }
      @onward[next] = body
      queue.push_back(next)
    }
  }
}

// Whether the air could open at the top of a body, and no fluid lies on it there.
fn is_under_lid(network: Network, board: Board, body: Size) -> Bool {
  claim never panics

  vent = network.link_between(body, air) else return false
  contact = network.contacts.get(network.links[vent].start) else return false
  contact.raft != 0 or board.grid.get(contact.span.first().plus(0, -1)) is :wall
}

// What the fan's body could give and take.
fn Fan.request(self, network: Network, board: Board) -> Request {
  proved require is_pressed_by(board, network.bodies), @hub < network.nodes.size
  claim never panics except [energy.add]

  var sources = @takers.flat_map(taker => @openings(network, board, taker, :source))
  var sinks = @givers.flat_map(giver => @openings(network, board, giver, :sink))
  sources.sort_by(source => source.cost)
  sinks.sort_by(sink => sink.cost)

  // A thick hub has to match each lane with its own. The short ones that gain little would fray
  // the edge between the two, until few could be matched.
  var budget = 0
  if network.viscosities[@hub] is not none
      and sources.first() is some(source)
      and sinks.first() is some(sink) {
    budget = min(energy.add(source.cost, sink.cost) / 2, 0)
  }

  Request { liquid: @liquid, sources, sinks, budget, drops: @drops }
}

// The cells that the fan's body could give to a neighbor, or take from it. There are only as many
// as the neighbor's way to the hub has room for, and each one's cost includes that way's.
fn Fan.openings(self, network: Network, board: Board, neighbor: Size, side: Side) -> List<Opening> {
  proved require is_pressed_by(board, network.bodies)
  claim never panics except [energy.add]

  path = [@body] + @path_from(neighbor)
  is_thicker = path.any(body => network.viscosities.get(body) is some(some(v)) and v > @viscosity)
  if is_thicker and not @is_due(network, board, path) { return [] }

  var found = List<Opening>()
  for i in 1..path.size {
    if i > 1 and found.is_empty() { break }
    (giver, taker) = if side is :source { (path[i - 1], path[i]) } else { (path[i], path[i - 1]) }
    link = network.link_between(giver, taker) else return []
    if i == 1 {
      found = network.openings(board, link, side, @breadth)
      continue
    }

    onward = network.openings(board, link, side, found.size)
    found.truncate(onward.size)
    for rank, opening in onward {
      found[rank].cost = energy.add(found[rank].cost, opening.cost)
    }
  }

  found
}

// Whether it's the beat of the thickest of some bodies in the fan. A thicker drop may move on the
// others' beat too, once its own wait is over, or their lanes would always be in its way.
fn Fan.is_due(self, network: Network, board: Board, bodies: [Size]) -> Bool {
  claim never panics

  var thickest: Viscosity? = none, but_drops: Viscosity? = none
  for body in bodies {
    viscosity = network.viscosities.get(body) else continue
    thickest = pace.thicker(thickest, viscosity)
    if body == @body or not is_drop(network, body) {
      but_drops = pace.thicker(but_drops, viscosity)
    }
  }

  [thickest, but_drops].any(found => found is some(viscosity) and board.is_beat_of(viscosity))
}

// The ring in which the fan's body takes from `giver` and gives to `taker`. It turns back as soon
// as their ways meet.
fn Fan.ring_between(self, network: Network, giver: Size, taker: Size) -> List<Size>? {
  claim never panics
  claim if result is some(ring) { is_ring(network.links, ring) }

  (inward, outward) = (@path_from(giver), @path_from(taker))
  on_way_out = Set.of(outward)
  meeting = try inward.find_where(body => on_way_out.has(body))
  turn = try outward.find(inward[meeting])
  network.ring_through(inward[..=meeting].reversed() + [@body] + outward[..=turn])
}

// The bodies from one to the hub.
fn Fan.path_from(self, start: Size) -> List<Size> {
  claim never panics

  var path: List<Size> = [start], body = start
  for _ in 0..@onward.size {
    body = @onward.get(body) else break
    path.push(body)
  }

  path
}

fn Fan.ways(self) -> List<Way> {
  @takers.map(taker => Way { giver: @body, taker, hub: @hub })
    + @givers.map(giver => Way { giver, taker: @body, hub: @hub })
}
