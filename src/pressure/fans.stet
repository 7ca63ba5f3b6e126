// The search finds one ring at a time, but a thick body's lanes have to be planned all at once. A
// lane to one drop would otherwise shut off a whole gap, and each of many pipes would need a flood.
// So a ring is widened into a fan, which has every way round that starts and ends at that body.
part of pressure

// The rings that go from a thick body to one of its `takers`, then on toward the hub, and back by
// one of its `givers`.
data Fan {
  body: Size,
  liquid: MaterialId,
  // That of the thickest body in the ring that it was made from, whose beat it is.
  viscosity: Viscosity,
  hub: Size,
  takers: List<Size>,
  givers: List<Size>,
  // For each other body in the fan, the next on its way to the hub.
  onward: Map<Size, Size>,
  // The cells of the drops that its lanes may carry along.
  drops: List<Point> = [],
}

// A giver, a taker and the hub that the one's cells go round by.
data Way { giver: Size, taker: Size, hub: Size }

// A fan of just one ring for each of its largest thick bodies, largest first.
fn Network.fans_of(self, ring: [Size]) -> List<Fan> {
  proved require is_ring(@links, ring)
  claim never panics
  claim every fan in result { fan.body < @nodes.size and fan.hub < @nodes.size }

  viscosity = @thickest_in(ring) else return []
  bodies = ring.map(link => @links[link].giver)
  thick = bodies.filter(body => @viscosities[body] is not none)
  var fans = List<Fan>()
  for (_, body) in thick.map(body => (-@contact_count(body), body)).sorted().first_items(max_fans) {
    :material(liquid) = @bodies.contents[body] else continue
    at = bodies.find(body) else continue
    others = bodies[at + 1..] + bodies[..at]

    // The hub is to have room for whatever comes, so it's the air or else the largest.
    sizes = others.map(other => (other == air, @contact_count(other)))
    hub = sizes.find_max_by(size => size) else continue
    var onward = Map<Size, Size>()
    for i in 0..hub { onward[others[i]] = others[i + 1] }
    for i in hub + 1..others.size { onward[others[i]] = others[i - 1] }
    (takers, givers) = (others.first_items(1), others.last_items(1))
    fans.push(Fan { body, liquid, viscosity, hub: others[hub], takers, givers, onward })
  }

  fans
}

// Adds to a fan each neighbor of its body that has a way to the hub, as far as `effort` lasts.
fn Network.widen(self, board: Board, edit fan: Fan, edit effort: u64) {
  proved require fan.body < @nodes.size, fan.hub < @nodes.size, is_pressed_by(board, @bodies)
  claim never panics
  claim terminates
  claim fan.body == old fan.body and fan.hub == old fan.hub

  // This is only a short cut, for a pocket that has no other way in or out.
  if fan.hub != air and @nodes[fan.hub].link_count == 1 { return }

  around = @surroundings(fan, edit effort)
  @find_ways(edit fan, around)
  if effort > 0 { fan.drops = @drops_in(board, fan) }

  // What fills a pipe up to its lid doesn't touch the air, but can drain all the same.
  if fan.hub == air {
    for body in around {
      if not fan.onward.has(body) and @is_under_lid(board, body) { fan.onward[body] = air }
    }

    @find_ways(edit fan, around.filter(body => not fan.onward.has(body)))
  }

  for neighbor in [fan.hub] + @neighbors(fan.body).filter(body => fan.onward.has(body)) {
    if effort == 0 { return }
    effort = effort.saturating_sub(u64(fan.path_from(neighbor).size))
    if fan.takers.first() != neighbor { fan.takers.push(neighbor) }
    if fan.givers.first() != neighbor { fan.givers.push(neighbor) }
  }
}

// The bodies that can be reached from a fan's body without passing through its ring or the air.
fn Network.surroundings(self, fan: Fan, edit effort: u64) -> List<Size> {
  proved require fan.body < @nodes.size
  claim never panics
  claim every body in result { body < @nodes.size }

  var seen = Set.of([air, fan.body, fan.hub] + fan.onward.keys()), found = List<Size>()
  var queue = Deque<Size>()
  queue.push_back(fan.body)
  for _ in 0..@nodes.size {
    invariant every body in queue { body < @nodes.size }

    body = queue.pop_front() else break
    if @nodes[body].link_count > effort { continue }
    effort -= u64(@nodes[body].link_count)
    if body != fan.body { found.push(body) }
    for next in @neighbors(body) {
      if seen.add(next) { queue.push_back(next) }
    }
  }

  found
}

// Gives a way onward to each of some bodies that's joined to a fan's ring, if only through the
// others.
fn Network.find_ways(self, edit fan: Fan, bodies: [Size]) {
  proved require every body in bodies { body < @nodes.size }
  claim never panics
  claim fan.body == old fan.body and fan.hub == old fan.hub

  var lost = Set.of(bodies), queue = Deque<Size>()
  for body in bodies {
    around = @neighbors(body)
    next = if around.has(fan.hub) {
      fan.hub
    } else {
      around.first_where(other => fan.onward.has(other) and not lost.has(other)) else continue
    }

    fan.onward[body] = next
    queue.push_back(body)
  }

  for _ in 0..bodies.size {
    invariant every body in queue { body < @nodes.size }

    body = queue.pop_front() else break
    for next in @neighbors(body) {
      if not lost.has(next) or fan.onward.has(next) { continue }
      fan.onward[next] = body
      queue.push_back(next)
    }
  }
}

// Whether the air could open at the top of a body, and no fluid lies on it there.
fn Network.is_under_lid(self, board: Board, body: Size) -> Bool {
  claim never panics

  vent = @link_between(body, air) else return false
  contact = @contacts.get(@links[vent].start) else return false
  contact.raft != 0 or board.grid.get(contact.span.first().plus(0, -1)) is :wall
}

// What a fan's body could give and take, from the first `breadth` cells of each link.
fn Network.request(self, board: Board, fan: Fan, breadth: Size) -> Request {
  proved require is_pressed_by(board, @bodies), fan.hub < @nodes.size
  claim never panics except [energy.add]

  var sources = fan.takers.flat_map(taker => @openings_toward(board, fan, taker, :source, breadth))
  var sinks = fan.givers.flat_map(giver => @openings_toward(board, fan, giver, :sink, breadth))
  sources.sort_by(source => source.cost)
  sinks.sort_by(sink => sink.cost)

  // A thick hub has to match each lane with its own. The short ones that gain little would fray
  // the edge between the two, until few could be matched.
  var budget = 0
  if @viscosities[fan.hub] is not none
      and sources.first() is some(source)
      and sinks.first() is some(sink) {
    budget = min(energy.add(source.cost, sink.cost) / 2, 0)
  }

  Request { liquid: fan.liquid, sources, sinks, budget, drops: fan.drops }
}

// The cells that a fan's body could give to a neighbor, or take from it. There are only as many as
// the neighbor's way to the hub has room for, and each one's cost includes that way's.
fn Network.openings_toward(
  self,
  board: Board,
  fan: Fan,
  neighbor: Size,
  side: Side,
  breadth: Size,
) -> List<Opening> {
  proved require is_pressed_by(board, @bodies)
  claim never panics except [energy.add]

  path = [fan.body] + fan.path_from(neighbor)
  is_thicker = path.any(body => @viscosities.get(body) is some(some(v)) and v > fan.viscosity)
  if is_thicker and not @is_due(board, fan, path) { return [] }

  var found = List<Opening>()
  for i in 1..path.size {
    (giver, taker) = if side is :source { (path[i - 1], path[i]) } else { (path[i], path[i - 1]) }
    link = @link_between(giver, taker) else return []
    if i == 1 {
      found = @openings(board, link, side, breadth)
      continue
    }

    onward = @openings(board, link, side, found.size)
    found.truncate(onward.size)
    for rank, opening in onward {
      found[rank].cost = energy.add(found[rank].cost, opening.cost)
    }
  }

  found
}

// Whether it's the beat of the thickest of some bodies in a fan. A thicker drop may move on the
// others' beat too, once its own wait is over, or their lanes would always be in its way.
fn Network.is_due(self, board: Board, fan: Fan, bodies: [Size]) -> Bool {
  claim never panics

  var thickest: Viscosity? = none, but_drops: Viscosity? = none
  for body in bodies {
    viscosity = @viscosities.get(body) else continue
    thickest = pace.thicker(thickest, viscosity)
    if body == fan.body or @contact_count(body) > max_drop_contacts {
      but_drops = pace.thicker(but_drops, viscosity)
    }
  }

  [thickest, but_drops].any(found => found is some(viscosity) and board.is_beat_of(viscosity))
}

// The ring in which a fan's body takes from `giver` and gives to `taker`. It turns back as soon as
// their ways meet.
fn Network.ring_between(self, fan: Fan, giver: Size, taker: Size) -> List<Size>? {
  claim never panics
  claim if result is some(ring) { is_ring(@links, ring) }

  (inward, outward) = (fan.path_from(giver), fan.path_from(taker))
  on_way_out = Set.of(outward)
  meeting = try inward.find_where(body => on_way_out.has(body))
  turn = try outward.find(inward[meeting])
  @ring_through(inward[..=meeting].reversed() + [fan.body] + outward[..=turn])
}

// The bodies from one to the hub.
fn Fan.path_from(self, start: Size) -> List<Size> {
  claim never panics

  var path: List<Size> = [start], body = start
  for _ in 0..@onward.size {
    body = @onward.get(body) else break
    path.push(body)
  }

  path
}

fn Fan.ways(self) -> List<Way> {
  @takers.map(taker => Way { giver: @body, taker, hub: @hub })
    + @givers.map(giver => Way { giver, taker: @body, hub: @hub })
}
