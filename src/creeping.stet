// Turns the rings that have a thick liquid in them. Such a ring waits for the beat of its thickest
// body, and then turns once for each lane that all of its thick bodies have room for.
part of pressure

// These keep a step's work in proportion to the grid, and what they leave over waits for the next
// beat. A step's rings may have as many links in all as the network has, and some to spare.
const max_extra_searches = 8
const spare_links = 256

// `viscosity` is that of its thickest body, and `cost` is the energy that its first turn would add.
data ThickRing { links: List<Size>, viscosity: Viscosity, cost: i128 }

// One way for a thick body to play its part in a turn of a ring.
data Shift { source: Pick, sink: Pick, cells: List<Point>, viscosity: Viscosity }

// A contact of the link that's at some position in a ring.
data Pick { at: Size, contact: Size }

// Keeps a ring for when the search is over, if it has a thick body. Returns whether it has.
fn Network.put_off(edit self, ring: [Size], cost: i128) -> Bool {
  proved require is_ring(@links, ring)
  claim never panics
  claim @has_shape_of(old self)

  @is_unsettled[@links[ring[0]].taker] = true
  viscosity = @thickest_in(ring) else return false

  @thick_rings.push(ThickRing { links: ring, viscosity, cost })
  @allowance = @allowance.saturating_sub(u64(ring.size))
  true
}

// Rings that aren't turned make the search long. So once it has found plenty, it stops looking for
// more among thick bodies that it knows to be unsettled.
fn Network.passes_over(edit self, link: Size) -> Bool {
  proved require link < @links.size
  claim never panics
  claim @has_shape_of(old self)

  Link { taker, giver, .. } = @links[link]
  if @allowance > 0 or giver == air or taker == air { return false }
  if @viscosities[taker] is none and @viscosities[giver] is none { return false }
  if not @is_unsettled[taker] and not @is_unsettled[giver] { return false }

  for body in [taker, giver] { @is_unsettled[body] = true }
  true
}

// Turns the thick rings that the search has found. One that's held back is still the cheapest, and
// hides others, so the search is made again without it, and at last without any thick body.
fn Network.turn_thick_rings(edit self, edit board: Board) {
  proved require is_pressed_by(board, @bodies)
  claim never panics except [energy.add]
  claim terminates
  claim identical(@bodies, old @bodies) and is_pushed_on(board, old board, @bodies)

  if @thick_rings.is_empty() { return }

  on_beat = @viscosities.filter_map(body => body).filter(v => board.is_beat_of(v))
  if on_beat.max() is some(slowest) {
    var planner = Planner.new(board)
    for _ in 0..max_extra_searches {
      @creep_round_rings(edit board, edit planner)
      if @allowance == 0 { break }
      @search_again(edit board, slowest)
      if @thick_rings.is_empty() { return }
    }
  }

  @search_again(edit board, 0)
}

// Leaves out the bodies whose viscosity is over `limit`.
fn Network.search_again(edit self, edit board: Board, limit: Int) {
  proved require is_pressed_by(board, @bodies)
  claim never panics except [energy.add]
  claim terminates
  claim identical(@bodies, old @bodies) and is_pushed_on(board, old board, @bodies)

  for link in 0..@links.size {
    if @viscosities[@links[link].giver] is some(viscosity) and viscosity > limit { @use_up(link) }
  }

  @nodes = @nodes.map(node => Node { first_link: node.first_link, link_count: node.link_count })
  @turn_rings(edit board)
}

fn Network.use_up(edit self, link: Size) {
  proved require link < @links.size
  claim never panics
  claim @has_shape_of(old self)

  @links[link].next = @links[link].end
}

// Gives each ring its turn if it's on its beat. Then uses up a link of each, through which its
// thickest body gives.
fn Network.creep_round_rings(edit self, edit board: Board, edit planner: Planner) {
  proved require is_pressed_by(board, @bodies)
  claim never panics except [energy.add]
  claim terminates
  claim @has_shape_of(old self) and is_pushed_on(board, old board, @bodies)

  // The ring with the most head gets a channel's lanes, and not an eddy at its mouth.
  rings = replace(edit @thick_rings, []).sorted_by(ring => ring.cost)
  var spent = List<Size>()
  for thick in rings {
    invariant @has_shape_of(old self) and is_pushed_on(board, old board, @bodies)

    ThickRing { links: ring, viscosity, .. } = thick
    if board.is_beat_of(viscosity) { @creep(edit board, ring, edit planner) }
    if ring.first_where(link => @viscosities[@links[link].giver] == viscosity) is some(link) {
      spent.push(link)
    }
  }

  for link in spent { @use_up(link) }
}

fn Network.thickest_in(self, ring: [Size]) -> Viscosity? {
  proved require is_ring(@links, ring)
  claim never panics

  var thickest: Viscosity? = none
  for link in ring {
    thickest = pace.thicker(thickest, @viscosities[@links[link].giver])
  }

  thickest
}

fn Network.creep(edit self, edit board: Board, ring: [Size], edit planner: Planner) {
  proved require is_ring(@links, ring), is_pressed_by(board, @bodies)
  claim never panics except [energy.add]
  claim terminates
  claim @has_shape_of(old self) and is_pushed_on(board, old board, @bodies)

  // The lanes of two thick bodies may all fail to meet, but not if each link offers only one cell.
  for breadth in [@contacts.size, 1] {
    invariant @has_shape_of(old self) and is_pushed_on(board, old board, @bodies)

    var plans = @plan_shifts(board, ring, breadth, edit planner), has_turned = false
    for _ in 0..(plans.first()?.size else 0) {
      shifts = @take_matching_shifts(edit plans, ring) else continue
      if @turn_by(edit board, ring, shifts) {
        has_turned = true
        for shift in shifts { planner.close(shift.cells) }
      }
    }

    if has_turned { return }
  }
}

// Plans the shifts of each thick body, best last, from the first `breadth` cells of each link.
fn Network.plan_shifts(
  edit self,
  board: Board,
  ring: [Size],
  breadth: Size,
  edit planner: Planner,
) -> List<List<Shift>> {
  proved require is_ring(@links, ring), is_pressed_by(board, @bodies)
  claim never panics except [energy.add]
  claim terminates
  claim @has_shape_of(old self) and every plan in result { are_in(plan, @links, ring) }

  var costs = List<Int>(), total = 0
  for at, link in ring {
    invariant @has_shape_of(old self) and costs.size == at

    cost = @cheapest(board, link) else return []
    costs.push(cost)
    total = energy.add(total, cost)
  }

  var choices =
    List.filled_by(ring.size, at => @choices(board, ring[at], i128(costs[at]) - total, breadth))

  // Starting at a thin body keeps thick neighbors together, so each follows on from the one before.
  first = ring.find_where(link => @viscosities[@links[link].giver] is none) else 0
  var plans = List<List<Shift>>()
  proof in_grid(@bodies, @contacts)
  for step in 0..ring.size {
    invariant are_choices(choices, @links, ring)
    invariant every plan in plans { are_in(plan, @links, ring) }

    gives = (first + step) % ring.size
    takes = if gives == 0 { ring.size - 1 } else { gives - 1 }
    body = @links[ring[gives]].giver
    viscosity = @viscosities[body] else continue
    :material(liquid) = @bodies.contents[body] else continue
    request = Request {
      liquid,
      sources: choices[gives].map(at => source_of(@contacts[at], at)),
      sinks: choices[takes].map(at => sink_of(@contacts[at], at)),
      budget: Int.of(i128(costs[gives]) + costs[takes] - total) else Int.max_value(),
    }

    shifts = planner.plan(request).map(lane => Shift {
      source: Pick { at: gives, contact: lane.source.id },
      sink: Pick { at: takes, contact: lane.sink.id },
      cells: lane.cells,
      viscosity,
    })

    if shifts.is_empty() { return [] }
    choices[gives] = shifts.map(shift => shift.source.contact).sorted()
    choices[takes] = shifts.map(shift => shift.sink.contact)
    plans.push(shifts.reversed())
  }

  plans
}

// The first `count` of a thick link's contacts that can be taken, and that cost less than `limit`.
fn Network.choices(self, board: Board, link: Size, limit: i128, count: Size) -> List<Size> {
  proved require link < @links.size, is_pressed_by(board, @bodies)
  claim never panics
  claim every at in result { @links[link].start <= at < @links[link].end }

  Link { taker, giver, next, end, .. } = @links[link]
  var found = List<Size>()
  if @viscosities[taker] is none and @viscosities[giver] is none { return found }

  proof in_grid(@bodies, @contacts)
  for at in next..end {
    contact = @contacts[at]
    if contact.cost >= limit or found.size == count { break }
    cell = contact.span.first()

    // The air only skims a thick liquid. A hollow under it would cave in, and the lump could fall
    // through a hole on top of what the hole already carries.
    if taker == air and board.grid.get(cell.plus(0, -1)) == @bodies.contents[giver] { continue }
    if board.grid.get(cell) == @bodies.contents[giver] and is_free(board, contact, cell) {
      found.push(at)
    }
  }

  found
}

fn source_of(contact: Contact, id: Size = 0) -> Opening {
  Opening { id, cell: contact.span.first(), cost: contact.cost }
}

// A unit that takes a cell across a raft ends up on its own side of the grains.
fn sink_of(contact: Contact, id: Size = 0) -> Opening {
  Opening { id, cell: contact.span.first().plus(0, contact.raft), cost: contact.cost }
}

// Takes a shift from each plan, such that two bodies that share a link use the same cell of it.
fn Network.take_matching_shifts(self, edit plans: [List<Shift>], ring: [Size]) -> List<Shift>? {
  proved require every plan in plans { are_in(plan, @links, ring) }
  claim never panics
  claim every plan in plans { are_in(plan, @links, ring) }
  claim if result is some(shifts) { are_in(shifts, @links, ring) }

  var picked = List<Size?>.filled(ring.size, none), shifts = List<Shift>()
  for edit plan in plans {
    found =
      try plan.find_last_where(shift => shift.source.suits(picked) and shift.sink.suits(picked))
    shift = plan.remove(found)
    for pick in [shift.source, shift.sink] { picked[pick.at] = pick.contact }
    shifts.push(shift)
  }

  shifts
}

fn Pick.suits(self, picked: [Size?]) -> Bool { picked[@at] is none or picked[@at] == @contact }

// Turns a ring once, if that lowers the energy and the lane of each shift is ready.
fn Network.turn_by(edit self, edit board: Board, ring: [Size], shifts: [Shift]) -> Bool {
  proved require is_ring(@links, ring), is_pressed_by(board, @bodies), are_in(shifts, @links, ring)
  claim never panics except [energy.add]
  claim terminates
  claim @has_shape_of(old self) and is_pushed_on(board, old board, @bodies)

  picks = shifts.flat_map(shift => [shift.source, shift.sink])
  cheapest = picks.map(pick => Pick { ..pick, contact: @links[ring[pick.at]].next })
  @point_links(ring, picks)
  can_turn = @lowers_energy(board, ring) and shifts.all(shift => @can_make(board, ring, shift))
  if can_turn {
    @turn(edit board, ring)
    for shift in shifts { pace.hold_lane(edit board, shift.cells, shift.viscosity) }
  }

  @point_links(ring, cheapest)
  can_turn
}

// Makes each pick the next contact of its link.
fn Network.point_links(edit self, ring: [Size], picks: [Pick]) {
  proved require every pick in picks { pick.is_in(@links, ring) }
  claim never panics
  claim @has_shape_of(old self)

  for pick in picks { @links[ring[pick.at]].next = pick.contact }
}

fn Network.can_make(self, board: Board, ring: [Size], shift: Shift) -> Bool {
  proved require shift.source.at < ring.size, shift.sink.at < ring.size
  proved require every link in ring { @contact_of(link) is not none }
  claim never panics
  claim if result {
    every at in shift.cells { board.grid.has(at) }
  }

  proof in_grid(@bodies, @contacts)
  (source, sink) = (@contact(ring[shift.source.at]), @contact(ring[shift.sink.at]))
  pace.can_shift(board, shift.cells, source_of(source).cell, sink_of(sink).cell)
}

// The cells that may be waiting for a thick liquid to give way. One ring can hide another from the
// search, so these are all the bodies that are linked both to a thick one and to a ring.
fn Network.waiting_spans(self) -> List<Span> {
  claim never panics
  claim terminates
  claim every span in result { span.is_inside(@bodies.runs.grid) }

  is_unsettled = @spread(@is_unsettled)
  is_waiting = @spread(
    List.filled_by(@nodes.size, body => is_unsettled[body] and @viscosities[body] is not none)
  )

  var spans = @bodies.spans_of(is_waiting)
  proof in_grid(@bodies, @contacts)
  for contact in @contacts {
    if not is_waiting[contact.taker] and not is_waiting[contact.giver] { continue }
    for grain in 1..=contact.raft.abs() {
      spans.push(Span { ..contact.span, y: contact.span.y + grain * contact.raft.sign() })
    }
  }

  spans
}

// Adds to some bodies all that are linked to them, other than through the air.
fn Network.spread(self, take is_chosen: List<Bool>) -> List<Bool> {
  proved require is_chosen.size == @nodes.size
  claim never panics
  claim terminates
  claim result.size == @nodes.size

  var unvisited = List<Size>()
  for body in 0..@nodes.size {
    if is_chosen[body] { unvisited.push(body) }
  }

  while unvisited.pop() is some(body) {
    invariant is_chosen.size == @nodes.size and every next in unvisited { next < @nodes.size }
    decreases is_chosen.count(chosen => not chosen) + unvisited.size

    Node { first_link, link_count, .. } = @nodes[body]
    spec before = is_chosen.count(chosen => not chosen) + unvisited.size
    for link in first_link..first_link + link_count {
      invariant is_chosen.size == @nodes.size and every next in unvisited { next < @nodes.size }
      invariant is_chosen.count(chosen => not chosen) + unvisited.size == before

      giver = @links[link].giver
      if giver != air and not replace(edit is_chosen[giver], true) { unvisited.push(giver) }
    }
  }

  is_chosen
}
