// Pressure moves units from one edge of a body of fluid to another.
//
// A body keeps its size, so it can take a cell from a neighbor only if it gives one up. Every move
// is therefore a ring of bodies, each taking a cell from the next, and a ring turns if that lowers
// the potential energy. The commonest has two: water takes a low cell from the air, and the air
// takes a high one from the water. Longer rings let water lift oil, or push a trapped gas along.
// They're the negative cycles of a graph, which are found while searching it for shortest paths.
import random { Rng }
import ./board { Board, Transfer, is_replay }
import ./contacts { Bodies, Contact, air, through_body }
import ./energy
import ./grid { Grid, Point }
import ./materials { Table }
import ./regions { presses_on }

part proofs/pressure

// All the contacts through which one body can take from another, cheapest first. Those in
// `next..end` aren't used up yet.
data Link { taker: Size, giver: Size, next: Size, end: Size }

data Node {
  // The links through which this body takes.
  first_link: Size = 0,
  link_count: Size = 0,
  // The cost of the cheapest known path to this body, and that path's last link.
  distance: Int? = none,
  reached_by: Size? = none,
  is_queued: Bool = false,
}

type Network {
  bodies: Bodies,
  nodes: List<Node>,
  links: List<Link>,
  contacts: List<Contact>,
  is_leftward: Bool,
  ranks: ProofOnly<Ranks>,
}
  claim @bodies.can_use(@contacts) and @nodes.size == @bodies.contents.size
  claim are_links_of(@links, @contacts, @nodes.size) and are_nodes_of(@nodes, @links)
  claim is_tree(@nodes, @links, @ranks.of)

pub fn run(edit board: Board, table: Table, edit rng: Rng) {
  proved require board.start.has_materials_below(table.size())
  claim identical(board.start, old board.start)
  claim only_pushes(old board.grid, table, old board.transfers, board.transfers)

  var network = Network.new(board, table, edit rng)
  network.turn_rings(edit board)
}

fn Network.new(board: Board, table: Table, edit rng: Rng) -> Network {
  proved require board.grid.has_materials_below(table.size())
  claim never panics except [energy.to_lift, energy.add]
  claim terminates
  claim result.bodies.are_of(board.grid, table)

  bodies = Bodies.find(board, table)
  var contacts = bodies.contacts(board.grid, table)

  // Of equal contacts the narrowest goes first, so that a surface's gaps fill and its bumps go.
  rng.shuffle(edit contacts)
  contacts.sort_by(
    contact => (contact.taker, contact.giver, contact.cost, contact.span.end - contact.span.start)
  )

  prove bodies.can_use(contacts)
  (nodes, links) = link_up(contacts, bodies.contents.size)
  spec ranks = Ranks { of: nodes.map(_ => 0) }
  Network {
    bodies,
    nodes,
    links,
    contacts,
    is_leftward: rng.below(2) == 0,
    ranks: proof_only(ranks),
  }
}

// Groups sorted contacts into links, and gives each body the links through which it takes.
fn link_up(contacts: [Contact], body_count: Size) -> (List<Node>, List<Link>) {
  proved require every contact in contacts {
    contact.taker != contact.giver and max(contact.taker, contact.giver) < body_count
  }

  proved require every at in 1..contacts.size { contacts[at - 1].taker <= contacts[at].taker }
  claim never panics
  claim are_links_of(result.1, contacts, body_count) and are_nodes_of(result.0, result.1)
  claim result.0.size == body_count
    and every node in result.0 { node.distance is none and node.reached_by is none }

  var nodes = List.filled(body_count, Node {}), links = List<Link>()
  for at, contact in contacts {
    invariant are_links_of(links, contacts, body_count) and are_nodes_of(nodes, links)
    invariant nodes.size == body_count
      and every node in nodes { node.distance is none and node.reached_by is none }
    invariant if links.last() is some(last) {
      at > 0
        and last.end == at
        and last.taker == contacts[at - 1].taker
        and nodes[last.taker].first_link + nodes[last.taker].link_count == links.size
        and every body in last.taker + 1..body_count { nodes[body].link_count == 0 }
    }

    Contact { taker, giver, .. } = contact
    if edit links.last() is some(link) and link.taker == taker and link.giver == giver {
      link.end += 1
    } else {
      if nodes[taker].link_count == 0 { nodes[taker].first_link = links.size }
      nodes[taker].link_count += 1
      links.push(Link { taker, giver, next: at, end: at + 1 })
    }
  }

  (nodes, links)
}

// Bellman-Ford from the air. A link that would shorten the path to one of its own ancestors closes
// a ring, which is turned instead, so the paths always form a tree. Turning leaves some distances
// out of date, and any ring that's missed for that reason waits for the next step.
fn Network.turn_rings(edit self, edit board: Board) {
  proved require @bodies.runs.grid.has_walls_of(board.start)
  claim identical(board.start, old board.start)
  claim only_pushes(@bodies.runs.grid, @bodies.table, old board.transfers, board.transfers)

  var queue = Deque<Size>()
  @nodes[air].distance = 0
  queue.push_back(air)
  while queue.pop_front() is some(body) {
    invariant every queued in queue { is_reached(@nodes, queued) }

    @nodes[body].is_queued = false
    Node { first_link, link_count, .. } = @nodes[body]
    start = @nodes[body].distance else panic("a queued body has been reached")
    for link in first_link..first_link + link_count {
      invariant is_reached(@nodes, body) and every queued in queue { is_reached(@nodes, queued) }
      invariant @nodes[body].first_link == first_link and @nodes[body].link_count == link_count

      cost = @cheapest(board, link) else continue
      giver = @links[link].giver
      if @nodes[giver].distance is some(known) {
        if known <= start + cost { continue }
        if @ring_closed_by(link) is some(ring) {
          while @lowers_energy(board, ring) { @turn(edit board, ring) }
          continue
        }
      }

      @reach_by(link, start + cost)
      if not replace(edit @nodes[giver].is_queued, true) { queue.push_back(giver) }
    }
  }
}

// Makes a link the last of the path to its giver.
fn Network.reach_by(edit self, link: Size, distance: Int) {
  proved require link < @links.size, is_reached(@nodes, @links[link].taker)
  proved require not @descends(@links[link].taker, @links[link].giver)

  @ranks = proof_only(@ranks_through(@links[link]))
  edit node = @nodes[@links[link].giver]
  node.distance = distance
  node.reached_by = link
}

// If the path to a link's taker passes through its giver, returns the link and then that part of
// the path, backward.
fn Network.ring_closed_by(self, closing: Size) -> List<Size>? {
  proved require closing < @links.size
  claim never panics
  claim if result is some(ring) {
    is_ring(@links, ring)
  } else {
    not @descends(@links[closing].taker, @links[closing].giver)
  }

  var ring: List<Size> = [closing], body = @links[closing].taker
  while body != @links[closing].giver {
    invariant ring.size > 0
      and ring[0] == closing
      and is_chain(@links, ring)
      and body == @links[ring[ring.size - 1]].taker
    invariant every at in 1..ring.size { @ranks.of[body] < @ranks.of[@links[ring[at]].giver] }
    invariant @descends(body, @links[closing].giver)
      == @descends(@links[closing].taker, @links[closing].giver)
    decreases @ranks.of[body]

    link = try @nodes[body].reached_by
    ring.push(link)
    body = @links[link].taker
  }

  ring
}

fn Network.lowers_energy(edit self, board: Board, ring: [Size]) -> Bool {
  claim @has_shape_of(old self)

  var total = 0
  for link in ring { total += @cheapest(board, link) else return false }
  total < 0
}

// Each body in turn sends a unit from the cell that it gives up to the one that it takes.
fn Network.turn(self, edit board: Board, ring: [Size]) {
  proved require is_ring(@links, ring)
  proved require @bodies.runs.grid.has_walls_of(board.start)
  claim identical(board.start, old board.start)
  claim only_pushes(@bodies.runs.grid, @bodies.table, old board.transfers, board.transfers)

  for at in 1..ring.size {
    invariant only_pushes(@bodies.runs.grid, @bodies.table, old board.transfers, board.transfers)

    body = @contact(ring[at]).giver
    if body == air or body != @contact(ring[at - 1]).taker {
      panic("a ring's links meet at fluids")
    }

    (from, to) = (@next_cell(ring[at]), @next_cell(ring[at - 1]))
    proof through_body(@bodies, body, from, to, board.grid)
    board.transfer(from, to, :pressure)
  }

  for link in ring {
    invariant only_pushes(@bodies.runs.grid, @bodies.table, old board.transfers, board.transfers)

    @shift_raft(edit board, @next_cell(link), @contact(link).raft)
  }
}

// Moves each grain of a raft by one cell, toward `start`.
fn Network.shift_raft(self, edit board: Board, start: Point, raft: Int) {
  proved require @bodies.runs.grid.has_walls_of(board.start)
  claim identical(board.start, old board.start)
  claim only_pushes(@bodies.runs.grid, @bodies.table, old board.transfers, board.transfers)

  var gap = start
  for _ in 0..raft.abs() {
    grain = gap.plus(0, if raft > 0 { 1 } else { -1 })
    board.transfer(grain, gap, :pressure)
    proof regions.by_side(@bodies.runs.grid, grain, grain)
    proof regions.by_outlet(@bodies.runs.grid, @bodies.table, grain, grain, gap)
    gap = grain
  }
}

// Moves a link on to its cheapest cell that can still be taken, and returns the cost of that.
fn Network.cheapest(edit self, board: Board, link: Size) -> Int? {
  claim @has_shape_of(old self)

  content = @bodies.contents[@links[link].giver]
  while @links[link].next < @links[link].end {
    cell = @next_cell(link)
    edit contact = @contacts[@links[link].next]
    if board.grid.get(cell) == content and is_free(board, contact, cell) { return contact.cost }

    if contact.span.end - contact.span.start == 1 {
      @links[link].next += 1
    } else if @is_leftward {
      contact.span.end -= 1
    } else {
      contact.span.start += 1
    }
  }

  none
}

fn is_free(board: Board, contact: Contact, cell: Point) -> Bool {
  // A raft that has already shifted is no longer where its contacts say.
  if contact.raft != 0 and board.change_at(cell.plus(0, contact.raft)) is not none { return false }

  // The air may take a unit that has only just fallen, so a pool swallows a stream as it arrives.
  board.can_yield(cell) or contact.taker == air
}

fn Network.contact(self, link: Size) -> Contact { @contacts[@links[link].next] }

fn Network.next_cell(self, link: Size) -> Point {
  span = @contact(link).span
  Point { x: if @is_leftward { span.end - 1 } else { span.start }, y: span.y }
}

// Whether `after` adds to `before` nothing but moves that the pressure in `grid` could make.
pub spec fn only_pushes(grid: Grid, table: Table, before: [Transfer], after: [Transfer]) -> Bool {
  before.is_prefix_of(after) and every i in before.size..after.size {
    after[i].cause is :pressure and presses_on(grid, table, after[i].from, after[i].to)
  }
}

// Whether each pressure transfer of a step goes through its own fluid, as that lay when the first
// of them was made.
pub spec fn stays_in_fluids(start: Grid, table: Table, transfers: [Transfer]) -> Bool {
  first = transfers.find_where(transfer => transfer.cause is :pressure) else return true
  any pressed: Grid {
    is_replay(start, transfers[..first], pressed) and allows(pressed, table, transfers)
  }
}

spec fn allows(grid: Grid, table: Table, transfers: [Transfer]) -> Bool {
  every transfer in transfers {
    if transfer.cause is :pressure { presses_on(grid, table, transfer.from, transfer.to) }
  }
}

// `pressed` is the board as pressure found it, and `pushed` is how pressure left it.
pub proof fn whole_step(table: Table, pressed: Board, pushed: Board, ended: Board) {
  require every transfer in pressed.transfers { transfer.cause is not :pressure }
  require only_pushes(pressed.grid, table, pressed.transfers, pushed.transfers)
  require ended.adds_no_pressure_to(pushed)
  claim stays_in_fluids(pressed.start, table, ended.transfers)

  prove allows(pressed.grid, table, ended.transfers)

  if ended.transfers.find_where(transfer => transfer.cause is :pressure) is some(first) {
    prove pressed.transfers.size <= first < pushed.transfers.size
    prove ended.transfers[pressed.transfers.size].cause is :pressure
    prove ended.transfers[..first] == pressed.transfers
    prove is_replay(pressed.start, ended.transfers[..first], pressed.grid)
  }
}
