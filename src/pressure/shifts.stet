// Each thick body in a ring needs a lane, and two that touch have to use the same cell between
// them. One body's lanes are planned first, and the others' are made to fit those.
part of pressure

// One way for a thick body to play its part in a turn of a ring.
data Shift { lane: Lane, viscosity: Viscosity }

// A thick body in a ring, and the links by which it gives and takes.
data Stage { liquid: MaterialId, viscosity: Viscosity, gives: Size, takes: Size }

// A turn that's to be made of a ring. `lane` is that of the first stage.
data Turn { ring: List<Size>, stages: List<Stage>, lane: Lane }

// The links by which a thick body gives and takes, in any of its stages.
data Part { liquid: MaterialId, gives: Set<Size> = Set(), takes: Set<Size> = Set() }

// What a stage asks of its lane: the links at its two ends, and on each the very contact, if a
// neighbor's lane has settled that.
data Fit { gives: Size, takes: Size, source: Size?, sink: Size? }

// The lanes of the later stages, by what they fit, best last.
type Spares = Map<Fit, List<Lane>>

// Plans the lanes of a fan's body, and returns the turns that they're for.
fn Network.plan_turns(
  self,
  board: Board,
  fan: Fan,
  request: Request,
  edit planner: Planner,
) -> List<Turn> {
  claim never panics
  claim terminates
  claim every turn in result { turn.is_in(@links) }

  var turns = List<Turn>()
  for lane in planner.plan(request) {
    if @turn_for(board, fan, lane) is some(turn) { turns.push(turn) }
  }

  turns
}

// The turn that one of a fan's lanes is for, if its ring is on its beat.
fn Network.turn_for(self, board: Board, fan: Fan, take lane: Lane) -> Turn? {
  claim never panics
  claim if result is some(turn) { turn.is_in(@links) }

  (source, sink) = (try @contacts.get(lane.source.contact), try @contacts.get(lane.sink.contact))
  ring = try fan.ring_between(self, sink.giver, source.taker)
  if not fan.is_due(self, board, ring.map(link => @links[link].giver)) { return none }

  // The stages go outward from the fan's body, so that each follows on from one that's been
  // planned.
  first = try ring.find_where(link => @links[link].giver == fan.body)
  var stages = List<Stage>()
  for step in 0..ring.size {
    invariant every stage in stages { stage.is_in(@links) }

    at = if step < first { first - step } else if step + 1 < ring.size { step + 1 } else { 0 }
    (gives, takes) = (ring[at], ring[if at == 0 { ring.size - 1 } else { at - 1 }])
    viscosity = @viscosities[@links[gives].giver] else continue
    :material(liquid) = @bodies.contents[@links[gives].giver] else continue
    stages.push(Stage { liquid, viscosity, gives, takes })
  }

  Turn { ring, stages, lane }
}

// Plans the later stages of some turns. Each body is planned once, for all that it's in.
fn Network.plan_spares(
  self,
  board: Board,
  turns: [Turn],
  breadth: Size,
  edit planner: Planner,
) -> Spares {
  proved require is_pressed_by(board, @bodies), every turn in turns { turn.is_in(@links) }
  claim never panics
  claim terminates

  // For each link of a body that has been planned, the contacts that its lanes use.
  var picked = Map<Size, List<Size>>(), parts = Map<Size, Part>(), gain: i128 = 0
  for turn in turns {
    invariant every _, part in parts { part.is_in(@links) }

    gain = max(gain, -(i128(turn.lane.source.cost) + turn.lane.sink.cost))
    for i, stage in turn.stages {
      invariant every _, part in parts { part.is_in(@links) }

      if i > 0 {
        edit part = parts.get_or_insert(@links[stage.gives].giver, Part { liquid: stage.liquid })
        part.gives.add(stage.gives)
        part.takes.add(stage.takes)
      } else {
        picked.get_or_insert(stage.gives, []).push(turn.lane.source.contact)
        picked.get_or_insert(stage.takes, []).push(turn.lane.sink.contact)
      }
    }
  }

  var spares = Spares()
  for _, part in parts {
    Part { liquid, gives, takes } = part
    lanes = planner.plan(Request {
      liquid,
      sources: @offers(board, gives, picked, :source, breadth, gain),
      sinks: @offers(board, takes, picked, :sink, breadth, gain),
      budget: Int.max_value(),
    })

    var used = Map.of(gives.union(takes).keys(), link => (link, List<Size>()))
    for lane in reverse lanes {
      Lane { source, sink, .. } = lane
      for end in [source, sink] { used.get_or_insert(end.link, []).push(end.contact) }
      fit = Fit {
        gives: source.link,
        takes: sink.link,
        source: if picked.has(source.link) { source.contact } else { none },
        sink: if picked.has(sink.link) { sink.contact } else { none },
      }

      spares.get_or_insert(fit, []).push(lane)
    }

    for link, contacts in used { picked[link] = contacts }
  }

  spares
}

// The openings of some links: those that have been picked, or else those that cost less than `gain`
// more than the link's cheapest.
fn Network.offers(
  self,
  board: Board,
  links: Set<Size>,
  picked: Map<Size, List<Size>>,
  side: Side,
  breadth: Size,
  gain: i128,
) -> List<Opening> {
  proved require is_pressed_by(board, @bodies), every link in links { link < @links.size }
  claim never panics

  var found = List<Opening>()
  for link in links {
    if picked.get(link) is some(contacts) {
      for contact in contacts {
        if contact < @contacts.size { found.push(@opening(board, link, contact, side)) }
      }
    } else {
      all = @openings(board, link, side, breadth)
      cheapest = all.first() else continue
      found.append(all.filter(opening => i128(opening.cost) - cheapest.cost < gain))
    }
  }

  found.sorted_by(opening => opening.cost)
}

// Takes a lane for each stage of a turn, such that two that share a link use the same cell of it.
fn Network.take_shifts(self, take turn: Turn, edit spares: Spares) -> List<Shift>? {
  claim never panics
  claim if result is some(shifts) { are_in(shifts, @links) }

  var settled = Map<Size, Size>(), shifts = List<Shift>(), first: Lane? = take turn.lane
  for stage in turn.stages {
    invariant are_in(shifts, @links)

    lane = if first.take() is some(own) {
      own
    } else {
      Stage { gives, takes, .. } = stage
      fit = Fit { gives, takes, source: settled.get(gives), sink: settled.get(takes) }
      edit lanes = try spares.get(fit)
      try lanes.pop()
    }

    if not @has_opening(lane.source) or not @has_opening(lane.sink) { return none }
    for end in [lane.source, lane.sink] { settled[end.link] = end.contact }
    shifts.push(Shift { lane, viscosity: stage.viscosity })
  }

  shifts
}
