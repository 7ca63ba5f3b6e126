// The graph of the bodies of fluid, with a link wherever one can take cells from another. It's made
// anew in each step, and its links are used up as rings turn.
part of pressure

// All the contacts through which one body can take from another, cheapest first, are
// `start..end`. Those from `next` on aren't used up yet.
data Link { taker: Size, giver: Size, start: Size, next: Size, end: Size }

data Node {
  // The links through which this body takes.
  first_link: Size = 0,
  link_count: Size = 0,
  // The cost of the cheapest known path to this body, and its last link unless that's forgotten.
  distance: Int? = none,
  reached_by: Size? = none,
  // Whether another body's path may pass through this one.
  leads_on: Bool = false,
  is_queued: Bool = false,
}

// Whether a thick liquid gives up a cell, or fills it.
type Side = source | sink

type Weight = Int where -(1 << 32) <= it <= 1 << 32

type Network {
  bodies: Bodies,
  nodes: List<Node>,
  links: List<Link>,
  contacts: List<Contact>,
  is_leftward: Bool,
  // For each body, its weight, its viscosity, and whether it's known to be in a ring or linked to
  // one.
  weights: List<Weight>,
  viscosities: List<Viscosity?>,
  is_unsettled: List<Bool>,
  // The rings that are waiting for the search to end, and how many more links such rings may have.
  thick_rings: List<ThickRing> = [],
  allowance: u64,
  ranks: ProofOnly<Ranks>,
}
  claim @weights.size == @viscosities.size == @is_unsettled.size == @nodes.size
  claim @bodies.can_use(@contacts) and @nodes.size == @bodies.contents.size
  claim are_links_of(@links, @contacts, @nodes.size) and are_nodes_of(@nodes, @links)
  claim every ring in @thick_rings { is_ring(@links, ring.links) }
  claim is_tree(@nodes, @links, @ranks.of)

// A step's thick rings may have as many links in all as the network has, and this many more.
const spare_links = 256

fn Network.new(board: Board, table: Table, edit rng: Rng) -> Network {
  proved require board.grid.has_materials_below(table.size())
  claim never panics except [energy.to_lift, energy.add]
  claim terminates
  claim result.bodies.are_of(board.grid, table)

  bodies = Bodies.find(board, table)
  var contacts = bodies.contacts(board.grid, table)

  // Of equal contacts the narrowest goes first, so that a surface's gaps fill and its bumps go.
  rng.shuffle(edit contacts)
  if table.has_thick_liquid() { contacts = bodies.split_thick(table, contacts) }
  contacts.sort_by(
    contact => (contact.taker, contact.giver, contact.cost, contact.span.end - contact.span.start)
  )

  prove bodies.can_use(contacts)
  (nodes, links) = link_up(contacts, bodies.contents.size)
  spec ranks = Ranks { of: nodes.map(_ => 0) }
  Network {
    weights: bodies.contents.map(cell => table.weight(cell)),
    viscosities: bodies.contents.map(cell => table.viscosity(cell)),
    is_unsettled: List.filled(nodes.size, false),
    allowance: u64(links.size + spare_links),
    bodies,
    nodes,
    links,
    contacts,
    is_leftward: rng.below(2) == 0,
    ranks: proof_only(ranks),
  }
}

// Groups sorted contacts into links, and gives each body the links through which it takes.
fn link_up(contacts: [Contact], body_count: Size) -> (List<Node>, List<Link>) {
  proved require every contact in contacts {
    contact.taker != contact.giver and max(contact.taker, contact.giver) < body_count
  }

  proved require every at in 1..contacts.size { contacts[at - 1].taker <= contacts[at].taker }
  claim never panics
  claim are_links_of(result.1, contacts, body_count) and are_nodes_of(result.0, result.1)
  claim result.0.size == body_count
    and every node in result.0 { node.distance is none and node.reached_by is none }

  var nodes = List.filled(body_count, Node {}), links = List<Link>()
  for at, contact in contacts {
    invariant are_links_of(links, contacts, body_count) and are_nodes_of(nodes, links)
    invariant if links.last() is some(last) {
      at > 0
        and last.end == at
        and last.taker == contacts[at - 1].taker
        and nodes[last.taker].first_link + nodes[last.taker].link_count == links.size
        and every body in last.taker + 1..body_count { nodes[body].link_count == 0 }
    }

    Contact { taker, giver, .. } = contact
    if edit links.last() is some(link) and link.taker == taker and link.giver == giver {
      link.end += 1
    } else {
      if nodes[taker].link_count == 0 { nodes[taker].first_link = links.size }
      nodes[taker].link_count += 1
      links.push(Link { taker, giver, start: at, next: at, end: at + 1 })
    }
  }

  (nodes, links)
}

fn Network.link_between(self, giver: Size, taker: Size) -> Size? {
  claim never panics
  claim if result is some(link) {
    link < @links.size and @links[link].giver == giver and @links[link].taker == taker
  }

  at = @links.partition_point(link => (link.taker, link.giver) < (taker, giver))
  link = try @links.get(at)
  if link.taker == taker and link.giver == giver { at } else { none }
}

// The bodies that one can take from.
fn Network.neighbors(self, body: Size) -> List<Size> {
  proved require body < @nodes.size
  claim never panics
  claim every other in result { other < @nodes.size }

  Node { first_link, link_count, .. } = @nodes[body]
  @links[first_link..first_link + link_count].map(link => link.giver)
}

// For a thick body, this is the length of its edge against other fluids and the air.
fn Network.contact_count(self, body: Size) -> Size {
  proved require body < @nodes.size
  claim never panics

  Node { first_link, link_count, .. } = @nodes[body]
  if link_count == 0 { return 0 }
  max(@links[first_link + link_count - 1].end - @links[first_link].start, 0)
}

// The links by which each of some bodies gives to the next, if they make a ring.
fn Network.ring_through(self, path: [Size]) -> List<Size>? {
  claim never panics
  claim if result is some(ring) { is_ring(@links, ring) }

  var ring = List<Size>(), givers = Set<Size>()
  for i in 1..path.size {
    invariant ring.size == i - 1 and is_chain(@links, ring)
    invariant every link in ring { givers.has(@links[link].giver) }
    invariant if ring.last() is some(last) { @links[last].taker == path[i - 1] }

    giver = path[i - 1]
    if (i > 1 and giver == air) or not givers.add(giver) { return none }
    ring.push(try @link_between(giver, path[i]))
  }

  if ring.size >= 2 { ring } else { none }
}

fn Network.thickest_in(self, ring: [Size]) -> Viscosity? {
  proved require is_ring(@links, ring)
  claim never panics

  var thickest: Viscosity? = none
  for link in ring {
    thickest = pace.thicker(thickest, @viscosities[@links[link].giver])
  }

  thickest
}

fn Network.weight_at(self, at: Point) -> Weight { @weights[@bodies.body_of(at) else air] }

// Moves a link on to its cheapest cell that can still be taken, and returns the cost of that.
fn Network.cheapest(edit self, board: Board, link: Size) -> Int? {
  proved require link < @links.size, is_pressed_by(board, @bodies)
  claim never panics
  claim @has_shape_of(old self) and @differs_only_in(old self, @links[link].giver)
  claim terminates
  claim @has_no_more_than(old self, link)
  claim if result is not none { @can_take(board, link) }

  content = @bodies.contents[@links[link].giver]
  while @links[link].next < @links[link].end {
    decreases (@contacts_left(link), @cells_left(link))

    cell = @next_cell(link)
    proof offered(self, board, link)
    edit contact = @contacts[@links[link].next]
    if board.grid.get(cell) == content and is_free(board, contact, cell) { return contact.cost }

    if contact.span.end - contact.span.start == 1 {
      @links[link].next += 1
    } else if @is_leftward {
      contact.span.end -= 1
    } else {
      contact.span.start += 1
    }
  }

  none
}

fn is_free(board: Board, contact: Contact, cell: Point) -> Bool {
  proved require board.grid.has(cell), 0 <= cell.y + contact.raft < board.grid.height
  claim never panics

  // A raft that has already shifted is no longer where its contacts say.
  if contact.raft != 0 and board.change_at(cell.plus(0, contact.raft)) is not none { return false }

  // The air may take a unit that has only just fallen, so a pool swallows a stream as it arrives.
  board.can_yield(cell) or contact.taker == air
}

fn Network.contact(self, link: Size) -> Contact {
  proved require @contact_of(link) is not none
  claim never panics
  claim result == @contact_of(link)

  @contacts[@links[link].next]
}

fn Network.next_cell(self, link: Size) -> Point {
  proved require @contact_of(link) is not none
  claim never panics
  claim result == @cell_of(link)

  span = @contact(link).span
  Point { x: if @is_leftward { span.end - 1 } else { span.start }, y: span.y }
}

// Makes a contact the next of its link.
fn Network.resume_at(edit self, link: Size, contact: Size) {
  proved require can_resume_at(@links, link, contact)
  claim never panics
  claim @has_shape_of(old self)

  @links[link].next = contact
}

fn Network.use_up(edit self, link: Size) {
  proved require link < @links.size
  claim never panics
  claim @has_shape_of(old self)

  @links[link].next = @links[link].end
}

// The first `count` cells that can be taken by a link.
fn Network.openings(self, board: Board, link: Size, side: Side, count: Size) -> List<Opening> {
  proved require link < @links.size, is_pressed_by(board, @bodies)
  claim never panics
  claim result.size <= count and every opening in result { opening.contact < @contacts.size }

  Link { taker, giver, next, end, .. } = @links[link]
  content = @bodies.contents[giver]
  is_thick = @viscosities[giver] is not none
  var found = List<Opening>()
  proof in_grid(@bodies, @contacts)
  for at in next..end {
    contact = @contacts[at]
    for x in contact.span.start..contact.span.end {
      if found.size == count { return found }
      cell = Point { x, y: contact.span.y }

      // The air only skims a thick liquid. A hollow under it would cave in, and the lump could fall
      // through a hole on top of what the hole already carries.
      if is_thick and taker == air and board.grid.get(cell.plus(0, -1)) == content { continue }
      if is_thick and board.is_waiting(cell) { continue }
      if board.grid.get(cell) == content and is_free(board, contact, cell) {
        found.push(@opening(board, link, at, side))
      }
    }
  }

  found
}

fn Network.opening(self, board: Board, link: Size, contact: Size, side: Side) -> Opening {
  proved require contact < @contacts.size, is_pressed_by(board, @bodies)
  claim never panics
  claim result.contact == contact

  Opening(board.grid, link, contact, @lane_end(contact, side), @contacts[contact].cost)
}

// The cell where a lane to a contact ends. A unit that takes a cell across a raft ends up on its
// own side of the grains.
fn Network.lane_end(self, contact: Size, side: Side) -> Point {
  proved require contact < @contacts.size
  claim never panics
  claim @bodies.runs.grid.has(result)

  proof in_grid(@bodies, @contacts)
  Contact { span, raft, .. } = @contacts[contact]
  span.first().plus(0, if side is :sink { raft } else { 0 })
}

// Whether an opening is for one of its link's contacts. The planner isn't proved to hand back the
// ones that it was given.
fn Network.has_opening(self, opening: Opening) -> Bool {
  claim never panics
  claim if result { can_resume_at(@links, opening.link, opening.contact) }

  @links.get(opening.link) is some(link) and link.start <= opening.contact < link.end
}
