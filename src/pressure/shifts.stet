// Makes the turns that have been planned. The planner is clever and only tested, so each lane is
// checked here before its ring turns.
part of pressure

// One thick body's share of a turn: the lane along which its units each move up by a cell.
data Shift { lane: Lane, viscosity: Viscosity }

// Returns how many of them could be made.
fn make_turns(
  edit network: Network,
  edit board: Board,
  take turns: List<Turn>,
  edit spares: Spares,
  edit planner: Planner,
) -> Size {
  proved require is_pressed_by(board, network.bodies),
    every turn in turns { turn.is_in(network.links) }
  claim never panics except [energy.add]
  claim terminates
  claim network.has_shape_of(old network) and is_pushed_on(board, old board, network.bodies)

  var made: Size = 0
  for turn in take turns {
    Turn { ring, stages, lane } = take turn
    shifts = take_shifts(network, stages, lane, edit spares) else continue
    if not turn_by(edit network, edit board, ring, shifts) { continue }
    for shift in shifts { planner.close(shift.lane.cells) }
    made += 1
  }

  made
}

// Takes a lane for each stage of a turn, such that two that share a link use the same cell of it.
fn take_shifts(
  network: Network,
  stages: [Stage],
  take first_lane: Lane,
  edit spares: Spares,
) -> List<Shift>? {
  claim never panics
  claim if result is some(shifts) { are_in(shifts, network.links) }

  var settled = Map<Size, Size>(), shifts = List<Shift>(), first: Lane? = first_lane
  for stage in stages {
    lane = first.take() else try spares.take_for(stage, settled)
    if not network.has_opening(lane.source) or not network.has_opening(lane.sink) { return none }
    for end in [lane.source, lane.sink] { settled[end.link] = end.contact }
    shifts.push(Shift { lane, viscosity: stage.viscosity })
  }

  shifts
}

// Turns a ring once, if that lowers the energy and the lane of each shift is ready.
fn turn_by(edit network: Network, edit board: Board, ring: [Size], shifts: [Shift]) -> Bool {
  proved require is_ring(network.links, ring),
    is_pressed_by(board, network.bodies),
    are_in(shifts, network.links)
  claim never panics except [energy.add]
  claim terminates
  claim network.has_shape_of(old network) and is_pushed_on(board, old board, network.bodies)

  // A ring turns by the next contact of each link, so for this turn those are the lanes' ends.
  ends = shifts.flat_map(shift => [shift.lane.source, shift.lane.sink])
  cheapest = ends.map(end => network.links[end.link].next)
  for end in ends { network.resume_at(end.link, end.contact) }

  var load = 0
  for shift in shifts { load = energy.add(load, cost_to_carry(network, shift.lane)) }
  can_turn = network.lowers_energy(board, ring, load)
    and shifts.all(shift => is_ready(network, board, shift.lane))
  if can_turn {
    network.turn(edit board, ring)
    for shift in shifts {
      carry_drops(edit board, shift.lane, network.bodies)
      pace.start_lane_wait(edit board, shift.lane.cells, shift.viscosity)
    }
  }

  for i, end in ends { network.resume_at(end.link, cheapest[i]) }
  can_turn
}

// Whether a lane joins the next contacts of its two links, through units that are free to move.
fn is_ready(network: Network, board: Board, lane: Lane) -> Bool {
  proved require lane.source.link < network.links.size, lane.sink.link < network.links.size
  claim never panics
  claim if result {
    every at in lane.cells { board.grid.has(at) }
  }

  (gives, takes) = (network.links[lane.source.link], network.links[lane.sink.link])
  if gives.next == gives.end or takes.next == takes.end { return false }
  (source, sink) = (network.lane_end(gives.next, :source), network.lane_end(takes.next, :sink))
  pace.can_shift(board, lane.cells, lane.drops, source, sink)
}
