// Each thick body in a ring needs a lane, and two that touch have to use the same cell between
// them. One body's lanes are planned first, and the others' are made to fit those.
part of pressure

// One way for a thick body to play its part in a turn of a ring.
data Shift { lane: Lane, viscosity: Viscosity }

// Takes a lane for each stage of a turn, such that two that share a link use the same cell of it.
fn Network.take_shifts(self, take turn: Turn, edit spares: Spares) -> List<Shift>? {
  claim never panics
  claim if result is some(shifts) { are_in(shifts, @links) }

  var settled = Map<Size, Size>(), shifts = List<Shift>(), first: Lane? = take turn.lane
  for stage in turn.stages {
    invariant are_in(shifts, @links)

    lane = first.take() else try spares.take_for(stage, settled)
    if not @has_opening(lane.source) or not @has_opening(lane.sink) { return none }
    for end in [lane.source, lane.sink] { settled[end.link] = end.contact }
    shifts.push(Shift { lane, viscosity: stage.viscosity })
  }

  shifts
}
