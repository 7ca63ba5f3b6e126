// Turns the rings that have a thick liquid in them. A thin ring turns for as long as that lowers
// the energy, but a thick one waits for the beat of its thickest body, and then turns only once for
// each lane that its thick bodies have room for. A beat gets from a ring to its transfers like
// this:
//
// 1. The search has put the *ring* off (search.stet).
// 2. It's widened into a *fan*, which is all the rings through one thick body that could share that
//    body's room (fans.stet). The fan offers the cells that the body could give up or fill, which
//    are its *openings*.
// 3. The planner joins pairs of openings by *lanes*, which are files of units (lanes.stet). A lane
//    may carry small drops along (drops.stet).
// 4. Each lane picks out one ring of the fan, and so makes a *turn*. That has a *stage* for each
//    thick body in the ring (turns.stet).
// 5. The other stages need lanes too, which are planned to fit, and kept as *spares* (spares.stet).
// 6. A stage with its lane is a *shift*. Once a turn has all of its shifts, the ring is turned, and
//    each unit in those lanes starts to wait for its next move (shifts.stet).
part of pressure

// This keeps a step's work in proportion to the grid, and what it leaves over waits for the next
// beat.
const max_extra_searches = 8

// So do these. The work on a thick body's fans is in proportion to its contacts, and after that its
// rings go one at a time, with a few cells of each link.
const effort_per_contact = 32
const spare_breadth = 8

// What the thick rings of one step share.
type Beat {
  planner: Planner,
  // The ways of each fan that has made all of its turns, and so has nothing left for a later ring.
  served: Set<Way> = Set(),
  // For each thick body, how many more links and cells may be looked at for its fans.
  efforts: Map<Size, u64> = Map(),
}

// How a fan's planned turns went. It's `stalled` if no more than half of them could be made.
type Progress = finished | partial | stalled

// Turns the thick rings that the search has found. One that has to wait is still the cheapest, and
// hides others, so the search is made again without it, and at last without any thick body.
fn Network.turn_thick_rings(edit self, edit board: Board) {
  proved require is_pressed_by(board, @bodies)
  claim never panics except [energy.add]
  claim terminates
  claim identical(@bodies, old @bodies) and is_pushed_on(board, old board, @bodies)

  if @thick_rings.is_empty() { return }

  on_beat = @viscosities.filter_map(body => body).filter(v => board.is_beat_of(v))
  if on_beat.max() is some(slowest) {
    var beat = Beat { planner: Planner.new(board) }
    for _ in 0..max_extra_searches {
      beat.serve_rings(edit self, edit board)
      if @allowance == 0 { break }
      @search_again(edit board, slowest)
      if @thick_rings.is_empty() { return }
    }
  }

  @search_again(edit board, 0)
}

// Serves each ring that has been put off, if it's on its beat. Then uses up a link of each, through
// which its thickest body gives.
fn Beat.serve_rings(edit self, edit network: Network, edit board: Board) {
  proved require is_pressed_by(board, network.bodies)
  claim never panics except [energy.add]
  claim terminates
  claim network.has_shape_of(old network) and is_pushed_on(board, old board, network.bodies)

  // The ring with the most head gets a channel's lanes, and not an eddy at its mouth.
  rings = replace(edit network.thick_rings, []).sorted_by(ring => ring.cost)
  var spent = List<Size>()
  for thick in rings {
    invariant network.has_shape_of(old network) and is_pushed_on(board, old board, network.bodies)

    ThickRing { links: ring, viscosity, .. } = thick
    if board.is_beat_of(viscosity) { @serve(edit network, edit board, ring) }
    if ring.first_where(link => network.viscosities[network.links[link].giver] == viscosity)
        is some(link) {
      spent.push(link)
    }
  }

  for link in spent { network.use_up(link) }
}

// Turns a ring, along with the others in its fan.
fn Beat.serve(edit self, edit network: Network, edit board: Board, ring: [Size]) {
  proved require is_ring(network.links, ring), is_pressed_by(board, network.bodies)
  claim never panics except [energy.add]
  claim terminates
  claim network.has_shape_of(old network) and is_pushed_on(board, old board, network.bodies)

  fans = fans_of(network, ring)
  narrow = fans.first() else return
  if fans.any(fan => fan.ways().all(way => @served.has(way))) { return }

  (wide, request) = @widen_best(network, board, fans) else return
  match @turn_fan(edit network, edit board, wide, request) {
    :finished => @served.extend(wide.ways())
    :partial => {}
    // The lanes of two thick bodies may fail to meet, but not if each link offers only one cell.
    :stalled => _ = @turn_fan(edit network, edit board, narrow, narrow.request(network, board))
  }
}

// Widens each of a ring's fans, since one that's made from a drop would stay narrow. Returns the
// one that could lower the energy most. All the effort is charged to the body of the first.
fn Beat.widen_best(edit self, network: Network, board: Board, fans: [Fan]) -> (Fan, Request)? {
  proved require is_pressed_by(board, network.bodies), every fan in fans { fan.is_in(network) }
  claim never panics except [energy.add]
  claim terminates

  largest = try fans.first()?.body
  allowed = u64(effort_per_contact * network.contact_count(largest))
  edit effort = @efforts.get_or_insert(largest, allowed)
  breadth = if effort > 0 { network.contacts.size } else { spare_breadth }
  var options = List<(Fan, Request)>()
  for fan in fans {
    var wide = Fan { ..fan, breadth }
    wide.widen(network, board, edit effort)
    request = wide.request(network, board)
    effort =
      effort.saturating_sub(u64(request.sources.size + request.sinks.size + request.drops.size))
    options.push((wide, request))
  }

  options.swap_remove(try options.find_min_by(option => option.1.least_energy()))
}

// Turns a ring for each lane of a fan's body, and then for each spare lane that can still be met.
fn Beat.turn_fan(
  edit self,
  edit network: Network,
  edit board: Board,
  fan: Fan,
  request: Request,
) -> Progress {
  proved require is_pressed_by(board, network.bodies)
  claim never panics except [energy.add]
  claim terminates
  claim network.has_shape_of(old network) and is_pushed_on(board, old board, network.bodies)

  turns = fan.plan_turns(network, board, request, edit @planner)
  planned = turns.size
  var spares = Spares.plan(network, board, turns, fan.breadth, edit @planner)
  var made: Int = make_turns(edit network, edit board, turns, edit spares, edit @planner)

  leftovers = fan.plan_turns_to_meet(network, board, request, spares, edit @planner)
  made += make_turns(edit network, edit board, leftovers, edit spares, edit @planner)
  if made <= planned / 2 { :stalled } else if made == planned { :finished } else { :partial }
}
