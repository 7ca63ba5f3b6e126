part of pressure

// Whether each link has only contacts between its own two bodies.
spec fn are_links_of(links: [Link], contacts: [Contact], body_count: Int) -> Bool {
  every link in links {
    link.taker != link.giver
      and max(link.taker, link.giver) < body_count
      and link.start <= link.next <= link.end <= contacts.size
      and every at in link.start..link.end {
        contacts[at].taker == link.taker and contacts[at].giver == link.giver
      }
  }
}

// Whether each body is the taker of the links that it lists.
spec fn are_nodes_of(nodes: [Node], links: [Link]) -> Bool {
  every body, node in nodes {
    node.first_link + node.link_count <= links.size
      and every link in node.first_link..node.first_link + node.link_count {
        links[link].taker == body
      }
  }
}

// A number for each body, which gets smaller along its path back to the air.
spec data Ranks { of: List<Int> }

// Whether each body that has been reached has a path back to the air.
spec fn is_tree(nodes: [Node], links: [Link], ranks: [Int]) -> Bool {
  ranks.size == nodes.size and every body, node in nodes {
    ranks[body] >= 0
      and if node.reached_by is some(link) {
        body != air
          and node.distance is not none
          and link < links.size
          and links[link].giver == body
          and is_reached(nodes, links[link].taker)
          and nodes[links[link].taker].leads_on
          and nodes[links[link].taker].takes_by(link)
          and ranks[links[link].taker] < ranks[body]
      }
  }
}

spec fn is_reached(nodes: [Node], body: Size) -> Bool {
  body < nodes.size
    and nodes[body].distance is not none
    and (body == air or nodes[body].reached_by is not none)
}

spec fn Node.takes_by(self, link: Int) -> Bool { @first_link <= link < @first_link + @link_count }

spec fn paths_left(nodes: [Node]) -> Int { nodes.count(node => node.reached_by is not none) }

// Whether each body has the links and the distance that it had.
spec fn has_distances_of(nodes: [Node], before: [Node]) -> Bool {
  nodes.size == before.size and every body, node in nodes {
    node.first_link == before[body].first_link
      and node.link_count == before[body].link_count
      and node.distance == before[body].distance
  }
}

// Whether `nodes` has lost only paths through `root`, and the rest of those pass through a body
// that's waiting.
spec fn Network.is_forgetting(self, root: Size, nodes: [Node], waiting: [Size]) -> Bool {
  has_distances_of(nodes, @nodes)
    and (every body in waiting { body < nodes.size and @descends(body, root) })
    and every body, node in nodes {
      (node.reached_by == @nodes[body].reached_by
          or (node.reached_by is none and @descends(body, root)))
        and (if node.reached_by is some(link) { nodes[@links[link].taker].leads_on })
        and if node.leads_on and (body == root or node.reached_by != @nodes[body].reached_by) {
          waiting.has(body)
        }
    }
}

// How much the distances can still fall. This shows that the search ends, but not how soon.
spec fn room_to_shorten(nodes: [Node]) -> Int {
  claim result >= 0

  nodes.sum(
    node => (node.distance else Int.max_value()) - Int.min_value() + Int(node.distance is none)
  )
}

// Whether `ancestor` is on a body's path back to the air.
spec fn Network.descends(self, body: Size, ancestor: Size) -> Bool {
  require body < @nodes.size
  claim if result and body != ancestor {
    is_reached(@nodes, ancestor) and @nodes[ancestor].leads_on
  }

  claim if is_reached(@nodes, body) and ancestor == air { result }
  decreases @ranks.of[body]

  body == ancestor
    or (@nodes[body].reached_by is some(link) and @descends(@links[link].taker, ancestor))
}

// The ranks once a link's giver is hung under its taker.
spec fn Network.ranks_through(self, link: Link) -> Ranks {
  require link.taker < @nodes.size, link.giver < @nodes.size

  Ranks { of: @ranks.of.with_item_at(link.giver, @ranks.of[link.taker] + 1) }
}

// Whether each link's giver is the taker of the one before it. No body gives twice, and only the
// first giver can be the air.
spec fn is_ring(links: [Link], ring: [Size]) -> Bool { ring.size >= 2 and is_chain(links, ring) }

spec fn is_chain(links: [Link], chain: [Size]) -> Bool {
  (every link in chain { link < links.size }) and every b in 1..chain.size {
    links[chain[b]].giver != air
      and links[chain[b]].giver == links[chain[b - 1]].taker
      and every a in 0..b { links[chain[a]].giver != links[chain[b]].giver }
  }
}

// Whether all that has changed is that some contacts have been used up.
spec fn Network.has_shape_of(self, other: Network) -> Bool {
  identical(@bodies, other.bodies)
    and @is_leftward == other.is_leftward
    and identical(@nodes, other.nodes)
    and @links.size == other.links.size
    and every at, link in @links { link == Link { ..other.links[at], next: link.next } }
}

// Whether each body has the links that it had, and still has a distance if it had one.
spec fn Network.has_grown_from(self, before: Network) -> Bool {
  identical(@bodies, before.bodies) and every body, node in @nodes {
    node.first_link == before.nodes[body].first_link
      and node.link_count == before.nodes[body].link_count
      and (node.distance is not none or before.nodes[body].distance is none)
  }
}

// A link's cheapest contact that isn't used up.
spec fn Network.contact_of(self, link: Size) -> Contact? {
  Link { next, end, .. } = try @links.get(link)
  if next < end { @contacts.get(next) } else { none }
}

spec fn Network.cell_of(self, link: Size) -> Point {
  span = @contact_of(link)?.span else return Point { x: 0, y: 0 }
  Point { x: if @is_leftward { span.end - 1 } else { span.start }, y: span.y }
}

spec fn Network.raft_of(self, link: Size) -> Int { @contact_of(link)?.raft else 0 }

spec fn Network.contacts_left(self, link: Size) -> Int {
  Link { next, end, .. } = @links.get(link) else return 0
  end - next
}

// How many cells are left in a link's cheapest contact.
spec fn Network.cells_left(self, link: Size) -> Int {
  span = @contact_of(link)?.span else return 0
  max(span.end - span.start, 0)
}

// Whether a link is as it was, or else has less left.
spec fn Network.has_no_more_than(self, before: Network, link: Size) -> Bool {
  if @contacts_left(link) == before.contacts_left(link) {
    @cells_left(link) < before.cells_left(link) or @contact_of(link) == before.contact_of(link)
  } else {
    @contacts_left(link) < before.contacts_left(link)
  }
}

spec fn Network.differs_only_in(self, other: Network, giver: Size) -> Bool {
  every at, link in @links {
    link.giver == giver or (other.links.get(at) == link and @contact_of(at) == other.contact_of(at))
  }
}

// Whether a link's next cell still holds its giver's content, and its raft hasn't shifted.
spec fn Network.can_take(self, board: Board, link: Size) -> Bool {
  contact = @contact_of(link) else return false
  cell = @cell_of(link)
  board.grid.get(cell) == @bodies.runs.grid.get(cell)
    and (board.grid.get(cell) is :empty or not board.has_changed(cell) or contact.taker == air)
    and has_units_on(board, cell, contact.raft)
}

spec fn has_units_on(board: Board, start: Point, raft: Int) -> Bool {
  every at: Point {
    if is_between(at, start, start.y + raft) and at.y != start.y {
      board.grid.get(at) is :material(_)
    }
  }
}

// Whether a cell is in the column that goes from `start` to row `y`, or at either end of it.
spec fn is_between(at: Point, start: Point, y: Int) -> Bool {
  at.x == start.x and min(start.y, y) <= at.y <= max(start.y, y)
}

// Whether a board is near enough to the one that the bodies were found in. It has the same walls,
// and a column of grains has a gap in it only if the whole column has changed.
spec fn is_pressed_by(board: Board, bodies: Bodies) -> Bool {
  bodies.runs.grid.has_walls_of(board.start)
    and bodies.runs.grid.width == board.start.width
    and bodies.runs.grid.height == board.start.height
    and every gap: Point {
      every at: Point {
        if board.grid.get(gap) is :empty and share_column(bodies, gap, at) { board.has_changed(at) }
      }
    }
}

spec fn share_column(bodies: Bodies, a: Point, b: Point) -> Bool {
  opaque

  claim if result { bodies.is_grain(a.x, a.y) }

  a.x == b.x and bodies.are_grains(a.x, min(a.y, b.y), max(a.y, b.y))
}

// Whether a board has come from an earlier one by the bodies' pressure alone.
spec fn is_pushed_on(board: Board, before: Board, bodies: Bodies) -> Bool {
  is_later(board, before)
    and is_pressed_by(board, bodies)
    and only_pushes(bodies.runs.grid, bodies.table, before.transfers, board.transfers)
}

spec fn is_later(board: Board, before: Board) -> Bool {
  identical(board.start, before.start)
    and every at: Point { board.has_changed(at) or not before.has_changed(at) }
}

spec fn has_grains_of(board: Board, before: Board, bodies: Bodies) -> Bool {
  every at: Point {
    if bodies.is_grain(at.x, at.y) { board.grid.get(at) == before.grid.get(at) }
  }
}

spec fn has_no_new_gap(board: Board, before: Board) -> Bool {
  every at: Point {
    if before.grid.get(at) is :material(_) { board.grid.get(at) is :material(_) }
  }
}

// Whether the content of `start` has gone along a column of units as far as `gap`.
spec fn is_shifted(board: Board, before: Board, start: Point, gap: Point) -> Bool {
  is_later(board, before) and board.grid.get(gap) == before.grid.get(start) and every at: Point {
    if gap != start and is_between(at, start, gap.y) {
      board.has_changed(at) and (at == gap or board.grid.get(at) is :material(_))
    } else {
      board.grid.get(at) == before.grid.get(at)
    }
  }
}

// Whether a link has a next cell, which is in its giver and in reach of its taker.
spec fn Network.has_cell(self, link: Size) -> Bool {
  cell = @cell_of(link)
  @contact_of(link) is not none
    and @bodies.body_at(cell) == @links[link].giver
    and @bodies.reaches(@links[link].taker, cell)
    and @bodies.has_raft(cell, @raft_of(link))
    and not @bodies.is_grain(cell.x, cell.y)
}

spec fn Network.has_cells(self, ring: [Size]) -> Bool {
  every b in 0..ring.size {
    @has_cell(ring[b]) and every a in 0..b { @cell_of(ring[a]) != @cell_of(ring[b]) }
  }
}

// Whether units have been moved into the cells of a ring's first `count` links.
spec fn Network.has_filled(self, board: Board, ring: [Size], count: Int) -> Bool {
  every at, link in ring {
    if at < count {
      board.grid.get(@cell_of(link)) is :material(_) and board.has_changed(@cell_of(link))
    }
  }
}

// If the far end of a link's raft hasn't changed, the raft has no gap.
proof fn offered(network: Network, board: Board, link: Size) {
  spec cell = network.cell_of(link)
  spec raft = network.raft_of(link)

  require network.contact_of(link) is not none, is_pressed_by(board, network.bodies)

  claim network.cells_left(link) > 0
  claim network.has_cell(link) and board.grid.has(cell) and 0 <= cell.y + raft < board.grid.height
  claim board.has_changed(Point { x: cell.x, y: cell.y + raft }) or has_units_on(board, cell, raft)

  prove network.has_cell(link)
  if raft != 0 {
    prove network.bodies.is_grain(cell.x, cell.y + raft)
    far = Point { x: cell.x, y: cell.y + raft }
    prove every at: Point {
      if is_between(at, cell, far.y) and at.y != cell.y {
        share_column(network.bodies, at, far) and network.bodies.runs.grid.get(at) is not :wall
      }
    }
  }
}

proof fn ready_to_turn(network: Network, board: Board, ring: [Size]) {
  require is_ring(network.links, ring), is_pressed_by(board, network.bodies)
  require every link in ring { network.contact_of(link) is not none }
  claim network.has_cells(ring)
}

proof fn shifted_whole(board: Board, before: Board, bodies: Bodies, start: Point, end: Point) {
  require is_pressed_by(before, bodies), is_shifted(board, before, start, end)
  require start.x == end.x, bodies.has_raft(start, end.y - start.y)
  claim is_pressed_by(board, bodies)
}

// Whether a link can be made to go on from a contact.
spec fn can_resume_at(links: [Link], link: Size, contact: Size) -> Bool {
  link < links.size and links[link].start <= contact <= links[link].end
}

spec fn are_in(shifts: [Shift], links: [Link]) -> Bool {
  every shift in shifts {
    can_resume_at(links, shift.lane.source.link, shift.lane.source.contact)
      and can_resume_at(links, shift.lane.sink.link, shift.lane.sink.contact)
  }
}

spec fn Fan.is_in(self, network: Network) -> Bool { max(@body, @hub) < network.nodes.size }

spec fn Stage.is_in(self, links: [Link]) -> Bool { @gives < links.size and @takes < links.size }

spec fn Turn.is_in(self, links: [Link]) -> Bool {
  is_ring(links, @ring) and every stage in @stages { stage.is_in(links) }
}

spec fn Part.is_in(self, links: [Link]) -> Bool {
  (every link in @gives { link < links.size }) and every link in @takes { link < links.size }
}
