// Pressure moves units from one edge of a body of fluid to another.
//
// A body keeps its size, so it can take a cell from a neighbor only if it gives one up. Every move
// is therefore a ring of bodies, each taking a cell from the next, and a ring turns if that lowers
// the potential energy. The commonest has two: water takes a low cell from the air, and the air
// takes a high one from the water. Longer rings let water lift oil, or push a trapped gas along.
// They're the negative cycles of a graph, which are found while searching it for shortest paths.
import random { Rng }
import ./board { Board }
import ./contacts { Bodies, Contact, air, through_body }
import ./grid { Point }
import ./materials { Table }

// All the contacts through which one body can take from another, cheapest first. Those in
// `next..end` aren't used up yet.
data Link { taker: Size, giver: Size, next: Size, end: Size }

data Node {
  // The links through which this body takes.
  first_link: Size = 0,
  link_count: Size = 0,
  // The cost of the cheapest known path to this body, and that path's last link.
  distance: Int? = none,
  reached_by: Size? = none,
  is_queued: Bool = false,
}

type Network {
  bodies: Bodies,
  nodes: List<Node>,
  links: List<Link>,
  contacts: List<Contact>,
  is_leftward: Bool,
}
  claim @bodies.can_use(@contacts)

pub fn run(edit board: Board, table: Table, edit rng: Rng) {
  claim identical(board.start, old board.start)

  var network = Network.new(board, table, edit rng)
  network.turn_rings(edit board)
}

fn Network.new(board: Board, table: Table, edit rng: Rng) -> Network {
  claim identical(result.bodies.runs.grid, board.grid)

  bodies = Bodies.find(board, table)
  var contacts = bodies.contacts(board.grid, table)

  // Of equal contacts the narrowest goes first, so that a surface's gaps fill and its bumps go.
  rng.shuffle(edit contacts)
  contacts.sort_by(
    contact => (contact.taker, contact.giver, contact.cost, contact.span.end - contact.span.start)
  )

  var nodes = List.filled(bodies.contents.size, Node {}), links = List<Link>()
  for at, contact in contacts {
    Contact { taker, giver, .. } = contact
    if edit links.last() is some(link) and link.taker == taker and link.giver == giver {
      link.end += 1
    } else {
      if nodes[taker].link_count == 0 { nodes[taker].first_link = links.size }
      nodes[taker].link_count += 1
      links.push(Link { taker, giver, next: at, end: at + 1 })
    }
  }

  Network { bodies, nodes, links, contacts, is_leftward: rng.below(2) == 0 }
}

// Bellman-Ford from the air. A link that would shorten the path to one of its own ancestors closes
// a ring, which is turned instead, so the paths always form a tree. Turning leaves some distances
// out of date, and any ring that's missed for that reason waits for the next step.
fn Network.turn_rings(edit self, edit board: Board) {
  proved require @bodies.runs.grid.has_walls_of(board.start)
  claim identical(board.start, old board.start)

  var queue = Deque<Size>()
  @nodes[air].distance = 0
  queue.push_back(air)
  while queue.pop_front() is some(body) {
    @nodes[body].is_queued = false
    Node { first_link, link_count, .. } = @nodes[body]
    start = @nodes[body].distance else panic("a queued body has been reached")
    for link in first_link..first_link + link_count {
      cost = @cheapest(board, link) else continue
      giver = @links[link].giver
      if @nodes[giver].distance is some(known) {
        if known <= start + cost { continue }
        if @ring_closed_by(link) is some(ring) {
          while @lowers_energy(board, ring) { @turn(edit board, ring) }
          continue
        }
      }

      edit node = @nodes[giver]
      node.distance = start + cost
      node.reached_by = link
      if not replace(edit node.is_queued, true) { queue.push_back(giver) }
    }
  }
}

// If the path to a link's taker passes through its giver, returns the link and then that part of
// the path, backward.
fn Network.ring_closed_by(self, closing: Size) -> List<Size>? {
  var ring: List<Size> = [closing], body = @links[closing].taker
  while body != @links[closing].giver {
    link = try @nodes[body].reached_by
    ring.push(link)
    body = @links[link].taker
  }

  ring
}

fn Network.lowers_energy(edit self, board: Board, ring: [Size]) -> Bool {
  var total = 0
  for link in ring { total += @cheapest(board, link) else return false }
  total < 0
}

// Each body in turn sends a unit from the cell that it gives up to the one that it takes.
fn Network.turn(self, edit board: Board, ring: [Size]) {
  proved require @bodies.runs.grid.has_walls_of(board.start)
  claim identical(board.start, old board.start)

  for at in 1..ring.size {
    body = @contact(ring[at]).giver
    if body == air or body != @contact(ring[at - 1]).taker {
      panic("a ring's links meet at fluids")
    }

    (from, to) = (@next_cell(ring[at]), @next_cell(ring[at - 1]))
    proof through_body(@bodies, body, from, to, board.grid)
    board.transfer(from, to, :pressure)
  }

  for link in ring {
    shift_raft(edit board, @next_cell(link), @contact(link).raft)
  }
}

// Moves each grain of a raft by one cell, toward `start`.
fn shift_raft(edit board: Board, start: Point, raft: Int) {
  claim identical(board.start, old board.start)

  var gap = start
  for _ in 0..raft.abs() {
    grain = gap.plus(0, if raft > 0 { 1 } else { -1 })
    board.transfer(grain, gap, :pressure)
    gap = grain
  }
}

// Moves a link on to its cheapest cell that can still be taken, and returns the cost of that.
fn Network.cheapest(edit self, board: Board, link: Size) -> Int? {
  content = @bodies.contents[@links[link].giver]
  while @links[link].next < @links[link].end {
    cell = @next_cell(link)
    edit contact = @contacts[@links[link].next]
    if board.grid.get(cell) == content and is_free(board, contact, cell) { return contact.cost }

    if contact.span.end - contact.span.start == 1 {
      @links[link].next += 1
    } else if @is_leftward {
      contact.span.end -= 1
    } else {
      contact.span.start += 1
    }
  }

  none
}

fn is_free(board: Board, contact: Contact, cell: Point) -> Bool {
  // A raft that has already shifted is no longer where its contacts say.
  if contact.raft != 0 and board.change_at(cell.plus(0, contact.raft)) is not none { return false }

  // The air may take a unit that has only just fallen, so a pool swallows a stream as it arrives.
  board.can_yield(cell) or contact.taker == air
}

fn Network.contact(self, link: Size) -> Contact { @contacts[@links[link].next] }

fn Network.next_cell(self, link: Size) -> Point {
  span = @contact(link).span
  Point { x: if @is_leftward { span.end - 1 } else { span.start }, y: span.y }
}
