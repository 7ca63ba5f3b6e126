// Turns the rings that have a thick liquid in them. Such a ring waits for the beat of its thickest
// body, and then turns once for each lane that all of its thick bodies have room for.
part of pressure

// This keeps a step's work in proportion to the grid, and what it leaves over waits for the next
// beat.
const max_extra_searches = 8

// So do these. The work on a thick body's fans is in proportion to its contacts, and after that its
// rings go one at a time, with a few cells of each link.
const effort_per_contact = 32
const spare_breadth = 8

// What the thick rings of one step share.
type Beat {
  planner: Planner,
  // The ways of each fan that has made all of its turns, and so has nothing left for a later ring.
  served: Set<Way> = Set(),
  // For each thick body, how many more links and cells may be looked at for its fans.
  efforts: Map<Size, u64> = Map(),
}

// Turns the thick rings that the search has found. One that has to wait is still the cheapest, and
// hides others, so the search is made again without it, and at last without any thick body.
fn Network.turn_thick_rings(edit self, edit board: Board) {
  proved require is_pressed_by(board, @bodies)
  claim never panics except [energy.add]
  claim terminates
  claim identical(@bodies, old @bodies) and is_pushed_on(board, old board, @bodies)

  if @thick_rings.is_empty() { return }

  on_beat = @viscosities.filter_map(body => body).filter(v => board.is_beat_of(v))
  if on_beat.max() is some(slowest) {
    var beat = Beat { planner: Planner.new(board) }
    for _ in 0..max_extra_searches {
      @creep_round_rings(edit board, edit beat)
      if @allowance == 0 { break }
      @search_again(edit board, slowest)
      if @thick_rings.is_empty() { return }
    }
  }

  @search_again(edit board, 0)
}

// Gives each ring its turn if it's on its beat. Then uses up a link of each, through which its
// thickest body gives.
fn Network.creep_round_rings(edit self, edit board: Board, edit beat: Beat) {
  proved require is_pressed_by(board, @bodies)
  claim never panics except [energy.add]
  claim terminates
  claim @has_shape_of(old self) and is_pushed_on(board, old board, @bodies)

  // The ring with the most head gets a channel's lanes, and not an eddy at its mouth.
  rings = replace(edit @thick_rings, []).sorted_by(ring => ring.cost)
  var spent = List<Size>()
  for thick in rings {
    invariant @has_shape_of(old self) and is_pushed_on(board, old board, @bodies)

    ThickRing { links: ring, viscosity, .. } = thick
    if board.is_beat_of(viscosity) { @creep(edit board, ring, edit beat) }
    if ring.first_where(link => @viscosities[@links[link].giver] == viscosity) is some(link) {
      spent.push(link)
    }
  }

  for link in spent { @use_up(link) }
}

// Turns a ring, along with the others in its fan.
fn Network.creep(edit self, edit board: Board, ring: [Size], edit beat: Beat) {
  proved require is_ring(@links, ring), is_pressed_by(board, @bodies)
  claim never panics except [energy.add]
  claim terminates
  claim @has_shape_of(old self) and is_pushed_on(board, old board, @bodies)

  fans = fans_of(self, ring)
  alone = fans.first() else return
  if fans.any(fan => fan.ways().all(way => beat.served.has(way))) { return }

  // A drop in the ring would make a narrow fan, so each thick body is tried.
  allowed = u64(effort_per_contact * @contact_count(alone.body))
  edit effort = beat.efforts.get_or_insert(alone.body, allowed)
  breadth = if effort > 0 { @contacts.size } else { spare_breadth }
  var options = List<(Fan, Request)>()
  for fan in fans {
    var wide = Fan { ..fan, breadth }
    wide.widen(self, board, edit effort)
    request = wide.request(self, board)
    effort =
      effort.saturating_sub(u64(request.sources.size + request.sinks.size + request.drops.size))
    options.push((wide, request))
  }

  (best, request) = options.min_by(option => option.1.least_energy()) else return
  (planned, turned) = @turn_fan(edit board, best, request, edit beat.planner)
  if turned <= planned / 2 {
    // The lanes of two thick bodies may fail to meet, but not if each link offers only one cell.
    _ = @turn_fan(edit board, alone, alone.request(self, board), edit beat.planner)
  } else if turned == planned {
    beat.served.extend(best.ways())
  }
}

// Turns a ring for each lane of a fan's body. Returns how many turns were planned, and how many
// made.
fn Network.turn_fan(
  edit self,
  edit board: Board,
  fan: Fan,
  request: Request,
  edit planner: Planner,
) -> (Int, Int) {
  proved require is_pressed_by(board, @bodies)
  claim never panics except [energy.add]
  claim terminates
  claim @has_shape_of(old self) and is_pushed_on(board, old board, @bodies)

  turns = fan.plan_turns(self, board, request, edit planner)
  var spares = Spares.plan(self, board, turns, fan.breadth, edit planner)
  (planned, turned) = (turns.size, @make_turns(edit board, turns, edit spares, edit planner))

  // If a thick hub had no room for one lane, its others may each end a cell away from where they
  // should. They're matched by a plan that has only their ends, if it joins them all.
  ends = spares.loose_ends()
  if ends.is_empty() { return (planned, turned) }
  sources = request.sources.filter(source => ends.has(source.contact))
  sinks = request.sinks.filter(sink => ends.has(sink.contact))
  more = fan.plan_turns(self, board, Request { ..request, sources, sinks }, edit planner)
  if more.size < ends.size / 2 { return (planned, turned) }
  (planned, turned + @make_turns(edit board, more, edit spares, edit planner))
}

// Returns how many of them could be made.
fn Network.make_turns(
  edit self,
  edit board: Board,
  take turns: List<Turn>,
  edit spares: Spares,
  edit planner: Planner,
) -> Size {
  proved require is_pressed_by(board, @bodies), every turn in turns { turn.is_in(@links) }
  claim never panics except [energy.add]
  claim terminates
  claim @has_shape_of(old self) and is_pushed_on(board, old board, @bodies)

  var made: Size = 0
  for turn in take turns {
    ring = copy turn.ring
    shifts = @take_shifts(turn, edit spares) else continue
    if not @turn_by(edit board, ring, shifts) { continue }
    for shift in shifts { planner.close(shift.lane.cells) }
    made += 1
  }

  made
}

// Turns a ring once, if that lowers the energy and the lane of each shift is ready.
fn Network.turn_by(edit self, edit board: Board, ring: [Size], shifts: [Shift]) -> Bool {
  proved require is_ring(@links, ring), is_pressed_by(board, @bodies), are_in(shifts, @links)
  claim never panics except [energy.add]
  claim terminates
  claim @has_shape_of(old self) and is_pushed_on(board, old board, @bodies)

  // A ring turns by the next contact of each link, so for this turn those are the lanes' ends.
  ends = shifts.flat_map(shift => [shift.lane.source, shift.lane.sink])
  cheapest = ends.map(end => @links[end.link].next)
  for end in ends { @resume_at(end.link, end.contact) }
  var load = 0
  for shift in shifts { load = energy.add(load, cost_to_carry(self, shift.lane)) }
  can_turn = @lowers_energy(board, ring, load) and shifts.all(shift => @is_ready(board, shift.lane))
  if can_turn {
    @turn(edit board, ring)
    for shift in shifts {
      carry_drops(edit board, shift.lane, @bodies)
      pace.start_lane_wait(edit board, shift.lane.cells, shift.viscosity)
    }
  }

  for i, end in ends { @resume_at(end.link, cheapest[i]) }
  can_turn
}

fn Network.is_ready(self, board: Board, lane: Lane) -> Bool {
  proved require lane.source.link < @links.size, lane.sink.link < @links.size
  claim never panics
  claim if result {
    every at in lane.cells { board.grid.has(at) }
  }

  (gives, takes) = (@links[lane.source.link], @links[lane.sink.link])
  if gives.next == gives.end or takes.next == takes.end { return false }
  (source, sink) = (@lane_end(gives.next, :source), @lane_end(takes.next, :sink))
  pace.can_shift(board, lane.cells, lane.drops, source, sink)
}
