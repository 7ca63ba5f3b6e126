// A drop that's shut in by a thick liquid has no ring to move it along, and a few of them would
// stay in a channel and narrow it. So a lane may run through one, and carries it along by a cell.
part of pressure

// Anything larger is a layer or a pocket, which a lane has to go round.
const max_drop_contacts = 16

// The cells of the small bodies that lie in a fan's body, and have no way to its hub.
fn Network.drops_in(self, board: Board, fan: Fan) -> List<Point> {
  proved require fan.body < @nodes.size, is_pressed_by(board, @bodies)
  claim never panics

  Node { first_link, link_count, .. } = @nodes[fan.body]
  viscosity = @viscosities[fan.body]
  var cells = List<Point>()
  for link in first_link..first_link + link_count {
    Link { giver: drop, start, end, .. } = @links[link]
    if drop == air or drop == fan.hub or fan.onward.has(drop) { continue }
    if end - start > max_drop_contacts or @nodes[drop].link_count > max_drop_contacts { continue }

    // A thicker drop has a pace of its own, and a lane mustn't cross into another body of its
    // liquid.
    if pace.thicker(viscosity, @viscosities[drop]) != viscosity { continue }
    if @neighbors(drop).count(body => @bodies.contents[body] == :material(fan.liquid)) > 1 {
      continue
    }

    for opening in @openings(board, link, :source, max_drop_contacts) {
      if @contacts[opening.contact].raft == 0 { cells.push(opening.cell) }
    }
  }

  cells
}

// The energy that's added if each drop in a lane changes places with the unit ahead of it.
fn Network.cost_to_carry(self, lane: Lane) -> Int {
  claim never panics except [energy.add]

  var total = 0
  for (from, to) in lane.drop_moves() {
    if from.y == to.y { continue }
    (lifted, lowered) = if to.y < from.y {
      (from, lane.source.cell)
    } else {
      (lane.source.cell, from)
    }

    total = energy.add(total, @weight_at(lifted) - @weight_at(lowered))
  }

  total
}

// A turn has moved a unit from end to end of the lane, so each drop only has to swap with one.
fn Network.carry_drops(self, edit board: Board, lane: Lane) {
  proved require is_pressed_by(board, @bodies)
  claim never panics
  claim is_pushed_on(board, old board, @bodies)

  for (from, to) in lane.drop_moves() {
    invariant is_pushed_on(board, old board, @bodies)

    drop = @bodies.body_of(from) else continue
    if drop == air or board.grid.get(from) != @bodies.contents[drop] { continue }
    if board.grid.get(to) is not :material(_)
        or (from.x - to.x).abs() + (from.y - to.y).abs() != 1 {
      continue
    }

    proof regions.by_side(@bodies.runs.grid, from, from)
    board.transfer(from, to, :pressure)
  }
}
