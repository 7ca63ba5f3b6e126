// Plans a fan's turns. Each lane through the fan's body has a giver at one end and a taker at the
// other, and so picks out one of the fan's rings, to be turned once.
part of pressure

// A thick body in a ring, and the links by which it gives and takes.
data Stage { liquid: MaterialId, viscosity: Viscosity, gives: Size, takes: Size }

// A turn that's to be made of a ring. Its first stage is the fan's body, and `lane` is that one's.
data Turn { ring: List<Size>, stages: List<Stage>, lane: Lane }

// Plans the lanes of the fan's body, and returns the turns that they're for.
fn Fan.plan_turns(
  self,
  network: Network,
  board: Board,
  request: Request,
  edit planner: Planner,
) -> List<Turn> {
  claim never panics
  claim terminates
  claim every turn in result { turn.is_in(network.links) }

  var turns = List<Turn>()
  for lane in planner.plan(request) {
    if @turn_for(network, board, lane) is some(turn) { turns.push(turn) }
  }

  turns
}

// If a thick hub had no room for one lane, its others may each end a cell away from where they
// should, and be left over. This plans turns from their ends alone, and returns none of them unless
// that joins all the ends.
fn Fan.plan_turns_to_meet(
  self,
  network: Network,
  board: Board,
  request: Request,
  spares: Spares,
  edit planner: Planner,
) -> List<Turn> {
  claim never panics
  claim terminates
  claim every turn in result { turn.is_in(network.links) }

  ends = spares.loose_ends()
  if ends.is_empty() { return [] }
  sources = request.sources.filter(source => ends.has(source.contact))
  sinks = request.sinks.filter(sink => ends.has(sink.contact))
  turns = @plan_turns(network, board, Request { ..request, sources, sinks }, edit planner)
  if turns.size < ends.size / 2 { [] } else { turns }
}

// The turn that a lane is for, if its ring is on its beat.
fn Fan.turn_for(self, network: Network, board: Board, take lane: Lane) -> Turn? {
  claim never panics
  claim if result is some(turn) { turn.is_in(network.links) }

  giver = try network.links.get(lane.sink.link)?.giver
  taker = try network.links.get(lane.source.link)?.taker
  ring = try @ring_between(network, giver, taker)
  if not @is_due(network, board, ring.map(link => network.links[link].giver)) { return none }

  first = try ring.find_where(link => network.links[link].giver == @body)
  stages = stages_of(network, ring, first)
  Turn { ring, stages, lane }
}

// The stages go outward from the giver of the link at `first`, so that each follows on from one
// that's been planned.
fn stages_of(network: Network, ring: [Size], first: Size) -> List<Stage> {
  proved require is_ring(network.links, ring), first < ring.size
  claim never panics
  claim every stage in result { stage.is_in(network.links) }

  var stages = List<Stage>()
  for step in 0..ring.size {
    at = if step < first { first - step } else if step + 1 < ring.size { step + 1 } else { 0 }
    (gives, takes) = (ring[at], ring[if at == 0 { ring.size - 1 } else { at - 1 }])
    body = network.links[gives].giver
    viscosity = network.viscosities[body] else continue
    :material(liquid) = network.bodies.contents[body] else continue
    stages.push(Stage { liquid, viscosity, gives, takes })
  }

  stages
}
