// A drop that's shut in by a thick liquid has no ring to move it along, and a few of them would
// stay in a channel and narrow it. So a lane may run through one, and carries it along by a cell.
part of pressure

// A drop is a small body of fluid. Three places ask what's small, and each goes by what it can see:
// - `is_drop` decides whether a body may move off its own beat. That frees all of the body, so its
//   whole edge has to be short.
// - `is_easy_to_carry` decides whether a lane may run through a body. A lane meets only the side
//   that faces its own liquid, so only that side has to be short, if the body has few neighbors.
// - `is_lone_unit`, in falling.stet, decides whether a unit may rise or sink ahead of pressure. No
//   bodies have been found by then, so it can only look at the cells beside the unit.
//
// A longer edge than this makes a layer or a pocket.
const max_drop_contacts = 16

fn is_drop(network: Network, body: Size) -> Bool {
  proved require body < network.nodes.size
  claim never panics

  network.contact_count(body) <= max_drop_contacts
}

// Whether a link's giver is small, as its taker sees it.
fn is_easy_to_carry(network: Network, link: Size) -> Bool {
  proved require link < network.links.size
  claim never panics

  Link { giver, start, end, .. } = network.links[link]
  end - start <= max_drop_contacts and network.nodes[giver].link_count <= max_drop_contacts
}

// The cells of the small bodies that lie in the fan's body, and have no way to its hub.
fn Fan.find_drops(self, network: Network, board: Board) -> List<Point> {
  proved require @body < network.nodes.size, is_pressed_by(board, network.bodies)
  claim never panics

  Node { first_link, link_count, .. } = network.nodes[@body]
  viscosity = network.viscosities[@body]
  var cells = List<Point>()
  for link in first_link..first_link + link_count {
    drop = network.links[link].giver
    if drop == air or drop == @hub or @onward.has(drop) { continue }
    if not is_easy_to_carry(network, link) { continue }

    // A thicker drop has a pace of its own, and a lane mustn't cross into another body of its
    // liquid.
    if pace.thicker(viscosity, network.viscosities[drop]) != viscosity { continue }
    if network.neighbors(drop).count(body => network.bodies.contents[body] == :material(@liquid))
        > 1 {
      continue
    }

    for opening in network.openings(board, link, :source, max_drop_contacts) {
      if network.contacts[opening.contact].raft == 0 { cells.push(opening.cell) }
    }
  }

  cells
}

// The energy that's added if each drop in a lane changes places with the unit ahead of it.
fn cost_to_carry(network: Network, lane: Lane) -> Int {
  claim never panics except [energy.add]

  var total = 0
  for (from, to) in lane.drop_moves() {
    if from.y == to.y { continue }
    (lifted, lowered) = if to.y < from.y {
      (from, lane.source.cell)
    } else {
      (lane.source.cell, from)
    }

    total = energy.add(total, network.weight_at(lifted) - network.weight_at(lowered))
  }

  total
}

// A turn has moved a unit from end to end of the lane, so each drop only has to swap with one.
fn carry_drops(edit board: Board, lane: Lane, bodies: Bodies) {
  proved require is_pressed_by(board, bodies)
  claim never panics
  claim is_pushed_on(board, old board, bodies)

  for (from, to) in lane.drop_moves() {
    invariant is_pushed_on(board, old board, bodies)

    drop = bodies.body_of(from) else continue
    if drop == air or board.grid.get(from) != bodies.contents[drop] { continue }
    if board.grid.get(to) is not :material(_)
        or (from.x - to.x).abs() + (from.y - to.y).abs() != 1 {
      continue
    }

    proof regions.by_side(bodies.runs.grid, from, from)
    board.transfer(from, to, :pressure)
  }
}
