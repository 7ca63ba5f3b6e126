// Each thick body in a ring needs a lane, and two that touch have to use the same cell between
// them. The lanes of the fan's body come first, and the others get spare lanes that fit those.
part of pressure

// The lanes for the later stages of some turns, by what they fit, best last.
type Spares { lanes: Map<Fit, List<Lane>> = Map() }

// What a stage asks of its lane: the links at its two ends, and on each the very contact, if a
// neighbor's lane has settled that.
data Fit { gives: Size, takes: Size, source: Size?, sink: Size? }

// The links by which a thick body gives and takes, in any of its stages.
data Part { liquid: MaterialId, gives: Set<Size> = Set(), takes: Set<Size> = Set() }

// What the lanes that have been planned so far leave open to the others.
data Terms {
  // For each link of a body that has been planned, the contacts that its lanes use.
  settled: Map<Size, List<Size>> = Map(),
  // The most that any turn lowers the energy. A cell that costs that much extra is of no use.
  gain: i128 = 0,
  breadth: Size,
}

// Each body is planned once, for all the turns that it's in.
fn Spares.plan(
  network: Network,
  board: Board,
  turns: [Turn],
  breadth: Size,
  edit planner: Planner,
) -> Spares {
  proved require is_pressed_by(board, network.bodies),
    every turn in turns { turn.is_in(network.links) }
  claim never panics
  claim terminates

  parts = later_parts(network, turns)
  var spares = Spares {}
  if parts.is_empty() { return spares }

  var terms = Terms.of(turns, breadth)
  for _, part in parts {
    lanes = planner.plan(Request {
      liquid: part.liquid,
      sources: terms.offers(network, board, part.gives, :source),
      sinks: terms.offers(network, board, part.takes, :sink),
      budget: Int.max_value(),
    })

    for lane in reverse lanes {
      spares.lanes.get_or_insert(terms.fit_of(lane), []).push(lane)
    }

    terms.settle(part, lanes)
  }

  spares
}

// Takes the best lane for a stage. `settled` has the contact of each link that its turn has used.
fn Spares.take_for(edit self, stage: Stage, settled: Map<Size, Size>) -> Lane? {
  claim never panics

  Stage { gives, takes, .. } = stage
  fit = Fit { gives, takes, source: settled.get(gives), sink: settled.get(takes) }
  edit lanes = try @lanes.get(fit)
  lanes.pop()
}

// The contacts at the ends of the lanes that haven't been taken.
fn Spares.loose_ends(self) -> Set<Size> {
  claim never panics

  var ends = Set<Size>()
  for _, lanes in @lanes {
    for lane in lanes { ends.extend([lane.source.contact, lane.sink.contact]) }
  }

  ends
}

// The part of each body that has a stage after the first, in any of some turns.
fn later_parts(network: Network, turns: [Turn]) -> Map<Size, Part> {
  proved require every turn in turns { turn.is_in(network.links) }
  claim never panics
  claim every _, part in result { part.is_in(network.links) }

  var parts = Map<Size, Part>()
  for turn in turns {
    invariant every _, part in parts { part.is_in(network.links) }

    for i in 1..turn.stages.size {
      invariant every _, part in parts { part.is_in(network.links) }

      Stage { liquid, gives, takes, .. } = turn.stages[i]
      edit part = parts.get_or_insert(network.links[gives].giver, Part { liquid })
      part.gives.add(gives)
      part.takes.add(takes)
    }
  }

  parts
}

// The terms that are set by the lanes of the fan's body.
fn Terms.of(turns: [Turn], breadth: Size) -> Terms {
  claim never panics

  var terms = Terms { breadth }
  for turn in turns {
    terms.gain = max(terms.gain, -(i128(turn.lane.source.cost) + turn.lane.sink.cost))
    terms.add_ends(turn.lane)
  }

  terms
}

// From here on, a part's links offer only the contacts that its lanes use.
fn Terms.settle(edit self, part: Part, lanes: [Lane]) {
  claim never panics

  for link in part.gives.union(part.takes) { @settled[link] = [] }
  for lane in reverse lanes { @add_ends(lane) }
}

fn Terms.add_ends(edit self, lane: Lane) {
  claim never panics

  for end in [lane.source, lane.sink] { @settled.get_or_insert(end.link, []).push(end.contact) }
}

// The openings of some links, cheapest first: those that are settled, or else those that cost less
// than `gain` more than the link's cheapest.
fn Terms.offers(
  self,
  network: Network,
  board: Board,
  links: Set<Size>,
  side: Side,
) -> List<Opening> {
  proved require is_pressed_by(board, network.bodies),
    every link in links { link < network.links.size }
  claim never panics

  var found = List<Opening>()
  for link in links {
    if @settled.get(link) is some(contacts) {
      for contact in contacts {
        if contact < network.contacts.size {
          found.push(network.opening(board, link, contact, side))
        }
      }
    } else {
      all = network.openings(board, link, side, @breadth)
      cheapest = all.first() else continue
      found.append(all.filter(opening => i128(opening.cost) - cheapest.cost < @gain))
    }
  }

  found.sort_by(opening => opening.cost)
  found
}

fn Terms.fit_of(self, lane: Lane) -> Fit {
  Lane { source, sink, .. } = lane
  Fit {
    gives: source.link,
    takes: sink.link,
    source: if @settled.has(source.link) { source.contact } else { none },
    sink: if @settled.has(sink.link) { sink.contact } else { none },
  }
}
