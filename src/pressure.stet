// Pressure moves units from one edge of a body of fluid to another.
//
// A body keeps its size, so it can take a cell from a neighbor only if it gives one up. Every move
// is therefore a ring of bodies, each taking a cell from the next, and a ring turns if that lowers
// the potential energy. The commonest has two: water takes a low cell from the air, and the air
// takes a high one from the water. Longer rings let water lift oil, or push a trapped gas along.
// They're the negative cycles of a graph, which are found while searching it for shortest paths.
import random { Rng }
import ./board { Board, Transfer, is_replay }
import ./contacts { Bodies, Contact, air, in_grid, through_body }
import ./energy
import ./grid { Grid, Point }
import ./lanes { Lane, Opening, Planner, Request }
import ./materials { MaterialId, Table, Viscosity }
import ./pace
import ./regions { presses_on }
import ./runs { Span, are_inside }

part creeping, detours, shifts, drops, proofs/pressure

// All the contacts through which one body can take from another, cheapest first, are
// `start..end`. Those from `next` on aren't used up yet.
data Link { taker: Size, giver: Size, start: Size, next: Size, end: Size }

data Node {
  // The links through which this body takes.
  first_link: Size = 0,
  link_count: Size = 0,
  // The cost of the cheapest known path to this body, and its last link unless that's forgotten.
  distance: Int? = none,
  reached_by: Size? = none,
  // Whether another body's path may pass through this one.
  leads_on: Bool = false,
  is_queued: Bool = false,
}

type Network {
  bodies: Bodies,
  nodes: List<Node>,
  links: List<Link>,
  contacts: List<Contact>,
  is_leftward: Bool,
  // For each body, its weight, its viscosity, and whether it's known to be in a ring or linked to
  // one.
  weights: List<Weight>,
  viscosities: List<Viscosity?>,
  is_unsettled: List<Bool>,
  // The rings that are waiting for the search to end, and how many more links such rings may have.
  thick_rings: List<ThickRing> = [],
  allowance: u64,
  ranks: ProofOnly<Ranks>,
}
  claim @weights.size == @viscosities.size == @is_unsettled.size == @nodes.size
  claim @bodies.can_use(@contacts) and @nodes.size == @bodies.contents.size
  claim are_links_of(@links, @contacts, @nodes.size) and are_nodes_of(@nodes, @links)
  claim every ring in @thick_rings { is_ring(@links, ring.links) }
  claim is_tree(@nodes, @links, @ranks.of)

// Returns the cells that may have more moves to make once a thick liquid lets them.
pub fn run(edit board: Board, table: Table, edit rng: Rng) -> List<Span> {
  proved require board.start.has_materials_below(table.size())
  claim never panics except [energy.to_lift, energy.add]
  claim terminates
  claim identical(board.start, old board.start)
  claim only_pushes(old board.grid, table, old board.transfers, board.transfers)
  claim are_inside(result, board.grid)

  var network = Network.new(board, table, edit rng)
  network.turn_rings(edit board)
  if not table.has_thick_liquid() { return [] }

  network.turn_thick_rings(edit board)
  network.waiting_spans()
}

fn Network.new(board: Board, table: Table, edit rng: Rng) -> Network {
  proved require board.grid.has_materials_below(table.size())
  claim never panics except [energy.to_lift, energy.add]
  claim terminates
  claim result.bodies.are_of(board.grid, table)

  bodies = Bodies.find(board, table)
  var contacts = bodies.contacts(board.grid, table)

  // Of equal contacts the narrowest goes first, so that a surface's gaps fill and its bumps go.
  rng.shuffle(edit contacts)
  if table.has_thick_liquid() { contacts = bodies.split_thick(table, contacts) }
  contacts.sort_by(
    contact => (contact.taker, contact.giver, contact.cost, contact.span.end - contact.span.start)
  )

  prove bodies.can_use(contacts)
  (nodes, links) = link_up(contacts, bodies.contents.size)
  spec ranks = Ranks { of: nodes.map(_ => 0) }
  Network {
    weights: bodies.contents.map(cell => table.weight(cell)),
    viscosities: bodies.contents.map(cell => table.viscosity(cell)),
    is_unsettled: List.filled(nodes.size, false),
    allowance: u64(links.size + spare_links),
    bodies,
    nodes,
    links,
    contacts,
    is_leftward: rng.below(2) == 0,
    ranks: proof_only(ranks),
  }
}

// Groups sorted contacts into links, and gives each body the links through which it takes.
fn link_up(contacts: [Contact], body_count: Size) -> (List<Node>, List<Link>) {
  proved require every contact in contacts {
    contact.taker != contact.giver and max(contact.taker, contact.giver) < body_count
  }

  proved require every at in 1..contacts.size { contacts[at - 1].taker <= contacts[at].taker }
  claim never panics
  claim are_links_of(result.1, contacts, body_count) and are_nodes_of(result.0, result.1)
  claim result.0.size == body_count
    and every node in result.0 { node.distance is none and node.reached_by is none }

  var nodes = List.filled(body_count, Node {}), links = List<Link>()
  for at, contact in contacts {
    invariant are_links_of(links, contacts, body_count) and are_nodes_of(nodes, links)
    invariant if links.last() is some(last) {
      at > 0
        and last.end == at
        and last.taker == contacts[at - 1].taker
        and nodes[last.taker].first_link + nodes[last.taker].link_count == links.size
        and every body in last.taker + 1..body_count { nodes[body].link_count == 0 }
    }

    Contact { taker, giver, .. } = contact
    if edit links.last() is some(link) and link.taker == taker and link.giver == giver {
      link.end += 1
    } else {
      if nodes[taker].link_count == 0 { nodes[taker].first_link = links.size }
      nodes[taker].link_count += 1
      links.push(Link { taker, giver, start: at, next: at, end: at + 1 })
    }
  }

  (nodes, links)
}

// Bellman-Ford from the air. A link that would shorten the path to one of its own ancestors closes
// a ring, which is turned instead, so the paths always form a tree. Turning leaves some distances
// out of date, and any ring that's missed for that reason waits for the next step.
fn Network.turn_rings(edit self, edit board: Board) {
  proved require is_pressed_by(board, @bodies)
  claim never panics except [energy.add]
  claim terminates
  claim identical(@bodies, old @bodies) and is_pushed_on(board, old board, @bodies)

  var queue = Deque<Size>()
  @nodes[air].distance = 0
  queue.push_back(air)
  while queue.pop_front() is some(body) {
    invariant identical(@bodies, old @bodies) and is_pushed_on(board, old board, @bodies)
    invariant is_reached(@nodes, air) and every queued in queue { queued < @nodes.size }
    decreases (room_to_shorten(@nodes), queue.size)

    spec before = (room_to_shorten(@nodes), queue.size)
    @nodes[body].is_queued = false
    if body != air and @nodes[body].reached_by is none { continue }

    Node { first_link, link_count, .. } = @nodes[body]
    start = @nodes[body].distance else panic("a body with a path has a distance")
    for link in first_link..first_link + link_count {
      invariant identical(@bodies, old @bodies) and is_pushed_on(board, old board, @bodies)
      invariant is_reached(@nodes, body) and is_reached(@nodes, air)
      invariant room_to_shorten(@nodes) < before.0
        or (room_to_shorten(@nodes), queue.size) == before

      giver = @links[link].giver
      if not @follow(edit board, link, start) { continue }
      if not replace(edit @nodes[giver].is_queued, true) { queue.push_back(giver) }
    }
  }
}

// Follows a link from a taker at the distance `start`, and turns any ring that it closes. Returns
// whether it has shortened the path to its giver.
fn Network.follow(edit self, edit board: Board, link: Size, start: Int) -> Bool {
  proved require link < @links.size, is_reached(@nodes, @links[link].taker)
  proved require @nodes[@links[link].taker].takes_by(link), is_pressed_by(board, @bodies)
  claim never panics except [energy.add]
  claim terminates
  claim @has_grown_from(old self) and is_pushed_on(board, old board, @bodies)
  claim is_reached(@nodes, (old @links)[link].taker)
  claim if result {
    room_to_shorten(@nodes) < room_to_shorten(old @nodes)
  } else {
    identical(@nodes, old @nodes)
  }

  distance = energy.add(start, @cheapest(board, link) else return false)
  if @nodes[@links[link].giver].distance is some(known) {
    if known <= distance or @passes_over(link) { return false }
    if @ring_closed_by(link) is some(ring) {
      if not @put_off(ring, i128(distance) - known) { @turn_while_lower(edit board, ring) }
      return false
    }
  }

  @forget_paths_through(@links[link].giver)
  @reach_by(link, distance)
  true
}

// A body that's about to get a shorter path will pass it on to those beyond it. Until then they're
// left out of the search, or a long pipe would be searched again for each body in it. (This is
// Tarjan's subtree disassembly.)
fn Network.forget_paths_through(edit self, root: Size) {
  proved require root < @nodes.size
  claim never panics
  claim terminates
  claim has_distances_of(@nodes, old @nodes) and not @nodes[root].leads_on
  claim every body in 0..@nodes.size {
    @nodes[body].reached_by == (old @nodes)[body].reached_by or (old self).descends(body, root)
  }

  if not @nodes[root].leads_on { return }

  var cut_off: List<Size> = [root]
  while cut_off.pop() is some(body) {
    invariant (old self).is_forgetting(root, @nodes, cut_off)
    decreases paths_left(@nodes) + cut_off.size

    Node { first_link, link_count, leads_on, .. } = @nodes[body]
    if not leads_on { continue }
    spec before = paths_left(@nodes) + cut_off.size
    for link in first_link..first_link + link_count {
      invariant (old self).is_forgetting(root, @nodes, cut_off + [body])
      invariant every done in first_link..link { @nodes[@links[done].giver].reached_by != done }
      invariant paths_left(@nodes) + cut_off.size == before

      giver = @links[link].giver
      if @nodes[giver].reached_by == link {
        @nodes[giver].reached_by = none
        cut_off.push(giver)
      }
    }

    @nodes[body].leads_on = false
  }
}

// Makes a link the last of the path to its giver.
fn Network.reach_by(edit self, link: Size, distance: Int) {
  proved require link < @links.size, is_reached(@nodes, @links[link].taker)
  proved require @nodes[@links[link].taker].takes_by(link)
  proved require @links[link].giver != air and not @nodes[@links[link].giver].leads_on
  proved require if @nodes[@links[link].giver].distance is some(known) { distance < known }
  claim @has_grown_from(old self) and room_to_shorten(@nodes) < room_to_shorten(old @nodes)

  @ranks = proof_only(@ranks_through(@links[link]))
  @nodes[@links[link].taker].leads_on = true
  edit node = @nodes[@links[link].giver]
  node.distance = distance
  node.reached_by = link
}

// If the path to a link's taker passes through its giver, returns the link and then that part of
// the path, backward.
fn Network.ring_closed_by(self, closing: Size) -> List<Size>? {
  proved require closing < @links.size
  claim never panics
  claim if result is some(ring) {
    is_ring(@links, ring)
  } else {
    not @descends(@links[closing].taker, @links[closing].giver)
  }

  if not @nodes[@links[closing].giver].leads_on { return none }

  var ring: List<Size> = [closing], body = @links[closing].taker
  while body != @links[closing].giver {
    invariant ring.size > 0
      and ring[0] == closing
      and is_chain(@links, ring)
      and body == @links[ring[ring.size - 1]].taker
    invariant every at in 1..ring.size { @ranks.of[body] < @ranks.of[@links[ring[at]].giver] }

    // The giver is on the whole path just when it's on the part that's left.
    invariant @descends(body, @links[closing].giver)
      == @descends(@links[closing].taker, @links[closing].giver)
    decreases @ranks.of[body]

    link = try @nodes[body].reached_by
    ring.push(link)
    body = @links[link].taker
  }

  ring
}

fn Network.turn_while_lower(edit self, edit board: Board, ring: [Size]) {
  proved require is_ring(@links, ring), is_pressed_by(board, @bodies)
  claim never panics except [energy.add]
  claim terminates
  claim @has_shape_of(old self) and is_pushed_on(board, old board, @bodies)

  while @lowers_energy(board, ring) {
    decreases (@contacts_left(ring[0]), @cells_left(ring[0]), Int(@can_take(board, ring[0])))

    @turn(edit board, ring)
  }
}

// `load` is any energy that a turn would add besides that of its links.
fn Network.lowers_energy(edit self, board: Board, ring: [Size], load: Int = 0) -> Bool {
  proved require is_ring(@links, ring), is_pressed_by(board, @bodies)
  claim never panics except [energy.add]
  claim @has_shape_of(old self) and @has_no_more_than(old self, ring[0])
  claim if result {
    every link in ring { @can_take(board, link) }
  }

  var total = load
  for at, link in ring {
    invariant @has_shape_of(old self) and every done in 0..at { @can_take(board, ring[done]) }
    invariant @has_no_more_than(old self, ring[0])

    total = energy.add(total, @cheapest(board, link) else return false)
  }

  total < 0
}

fn Network.turn(self, edit board: Board, ring: [Size]) {
  proved require is_ring(@links, ring), every link in ring { @can_take(board, link) }
  proved require is_pressed_by(board, @bodies)
  claim never panics
  claim is_pushed_on(board, old board, @bodies)
  claim not @can_take(board, ring[0])

  proof ready_to_turn(self, board, ring)
  @send_units(edit board, ring)
  @shift_rafts(edit board, ring)
}

// Each body in turn sends a unit from the cell that it gives up to the one that it takes.
fn Network.send_units(self, edit board: Board, ring: [Size]) {
  proved require is_ring(@links, ring), @has_cells(ring), is_pressed_by(board, @bodies)
  proved require every link in ring {
    board.grid.get(@cell_of(link)) == @bodies.runs.grid.get(@cell_of(link))
  }

  claim never panics
  claim is_pushed_on(board, old board, @bodies) and @has_filled(board, ring, ring.size - 1)
  claim has_grains_of(board, old board, @bodies)

  for at in 1..ring.size {
    invariant is_pushed_on(board, old board, @bodies) and @has_filled(board, ring, at - 1)
    invariant has_grains_of(board, old board, @bodies)
    invariant every i in at..ring.size {
      board.grid.get(@cell_of(ring[i])) == @bodies.runs.grid.get(@cell_of(ring[i]))
    }

    (from, to) = (@next_cell(ring[at]), @next_cell(ring[at - 1]))
    proof through_body(@bodies, @links[ring[at]].giver, from, to, board.grid)
    board.transfer(from, to, :pressure)
  }
}

// Only the last link's cell can be empty by now, so every raft is still whole when its turn comes.
fn Network.shift_rafts(self, edit board: Board, ring: [Size]) {
  proved require @has_cells(ring),
    is_pressed_by(board, @bodies),
    @has_filled(board, ring, ring.size - 1)
  proved require every link in ring { has_units_on(board, @cell_of(link), @raft_of(link)) }
  claim never panics
  claim is_pushed_on(board, old board, @bodies) and @has_filled(board, ring, ring.size - 1)

  for at, link in ring {
    invariant is_pushed_on(board, old board, @bodies) and @has_filled(board, ring, ring.size - 1)
    invariant at == ring.size or has_no_new_gap(board, old board)

    shift_raft(edit board, @next_cell(link), @contact(link).raft, @bodies)
  }
}

// Moves each grain of a raft by one cell, toward `start`.
fn shift_raft(edit board: Board, start: Point, raft: Int, bodies: Bodies) {
  proved require is_pressed_by(board, bodies), bodies.body_at(start) is not none
  proved require bodies.has_raft(start, raft), has_units_on(board, start, raft)
  claim never panics
  claim is_pushed_on(board, old board, bodies)
  claim if (old board).grid.get(start) is :material(_) { has_no_new_gap(board, old board) }
  claim every at: Point {
    at == start or bodies.is_grain(at.x, at.y) or board.grid.get(at) == (old board).grid.get(at)
  }

  var gap = start
  for shifted in 0..raft.abs() {
    invariant gap.x == start.x
      and gap.y == if raft > 0 { start.y + shifted } else { start.y - shifted }
    invariant is_shifted(board, old board, start, gap)
    invariant only_pushes(bodies.runs.grid, bodies.table, old board.transfers, board.transfers)

    grain = gap.plus(0, if raft > 0 { 1 } else { -1 })
    prove (old board).grid.get(grain) is :material(_) and bodies.is_grain(grain.x, grain.y)
    board.transfer(grain, gap, :pressure)
    proof regions.by_side(bodies.runs.grid, grain, grain)
    gap = grain
  }

  proof shifted_whole(board, old board, bodies, start, gap)
}

// Moves a link on to its cheapest cell that can still be taken, and returns the cost of that.
fn Network.cheapest(edit self, board: Board, link: Size) -> Int? {
  proved require link < @links.size, is_pressed_by(board, @bodies)
  claim never panics
  claim @has_shape_of(old self) and @differs_only_in(old self, @links[link].giver)
  claim terminates
  claim @has_no_more_than(old self, link)
  claim if result is not none { @can_take(board, link) }

  content = @bodies.contents[@links[link].giver]
  while @links[link].next < @links[link].end {
    decreases (@contacts_left(link), @cells_left(link))

    cell = @next_cell(link)
    proof offered(self, board, link)
    edit contact = @contacts[@links[link].next]
    if board.grid.get(cell) == content and is_free(board, contact, cell) { return contact.cost }

    if contact.span.end - contact.span.start == 1 {
      @links[link].next += 1
    } else if @is_leftward {
      contact.span.end -= 1
    } else {
      contact.span.start += 1
    }
  }

  none
}

fn is_free(board: Board, contact: Contact, cell: Point) -> Bool {
  proved require board.grid.has(cell), 0 <= cell.y + contact.raft < board.grid.height
  claim never panics

  // A raft that has already shifted is no longer where its contacts say.
  if contact.raft != 0 and board.change_at(cell.plus(0, contact.raft)) is not none { return false }

  // The air may take a unit that has only just fallen, so a pool swallows a stream as it arrives.
  board.can_yield(cell) or contact.taker == air
}

fn Network.contact(self, link: Size) -> Contact {
  proved require @contact_of(link) is not none
  claim never panics
  claim result == @contact_of(link)

  @contacts[@links[link].next]
}

fn Network.next_cell(self, link: Size) -> Point {
  proved require @contact_of(link) is not none
  claim never panics
  claim result == @cell_of(link)

  span = @contact(link).span
  Point { x: if @is_leftward { span.end - 1 } else { span.start }, y: span.y }
}

// Whether a unit goes through its own material, or a raft shifts it up or down by one cell.
spec fn is_push(grid: Grid, table: Table, transfer: Transfer) -> Bool {
  Transfer { from, to, material, .. } = transfer
  presses_on(grid, table, from, to)
    and if table.phase_in(grid.get(from)) is some(:powder(_)) {
      from.x == to.x and (from.y - to.y).abs() == 1
    } else {
      grid.get(from) == :material(material)
    }
}

// Whether `after` adds to `before` nothing but moves that the pressure in `grid` could make.
pub spec fn only_pushes(grid: Grid, table: Table, before: [Transfer], after: [Transfer]) -> Bool {
  before.is_prefix_of(after) and every i in before.size..after.size {
    after[i].cause is :pressure and is_push(grid, table, after[i])
  }
}

// Whether each pressure transfer of a step goes through its own fluid, as that lay when the first
// of them was made.
pub spec fn stays_in_fluids(start: Grid, table: Table, transfers: [Transfer]) -> Bool {
  first = transfers.find_where(transfer => transfer.cause is :pressure) else return true
  any pressed: Grid {
    is_replay(start, transfers[..first], pressed) and allows(pressed, table, transfers)
  }
}

spec fn allows(grid: Grid, table: Table, transfers: [Transfer]) -> Bool {
  every transfer in transfers {
    if transfer.cause is :pressure { is_push(grid, table, transfer) }
  }
}

// `pressed` is the board as pressure found it, and `pushed` is how pressure left it.
pub proof fn whole_step(table: Table, pressed: Board, pushed: Board, ended: Board) {
  require every transfer in pressed.transfers { transfer.cause is not :pressure }
  require only_pushes(pressed.grid, table, pressed.transfers, pushed.transfers)
  require ended.adds_no_pressure_to(pushed)
  claim stays_in_fluids(pressed.start, table, ended.transfers)

  if ended.transfers.find_where(transfer => transfer.cause is :pressure) is some(first) {
    // The first pressure transfer comes right after the falls, so `pressed` has the grid to use.
    prove ended.transfers[pressed.transfers.size].cause is :pressure
  }
}
