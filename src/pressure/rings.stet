// Turns a ring, by a transfer for the next cell of each of its links.
part of pressure

fn Network.turn_while_lower(edit self, edit board: Board, ring: [Size]) {
  proved require is_ring(@links, ring), is_pressed_by(board, @bodies)
  claim never panics except [energy.add]
  claim terminates
  claim @has_shape_of(old self) and is_pushed_on(board, old board, @bodies)

  while @lowers_energy(board, ring) {
    decreases (@contacts_left(ring[0]), @cells_left(ring[0]), Int(@can_take(board, ring[0])))

    @turn(edit board, ring)
  }
}

// `load` is any energy that a turn would add besides that of its links.
fn Network.lowers_energy(edit self, board: Board, ring: [Size], load: Int = 0) -> Bool {
  proved require is_ring(@links, ring), is_pressed_by(board, @bodies)
  claim never panics except [energy.add]
  claim @has_shape_of(old self) and @has_no_more_than(old self, ring[0])
  claim if result {
    every link in ring { @can_take(board, link) }
  }

  var total = load
  for at, link in ring {
    invariant @has_shape_of(old self) and every done in 0..at { @can_take(board, ring[done]) }
    invariant @has_no_more_than(old self, ring[0])

    total = energy.add(total, @cheapest(board, link) else return false)
  }

  total < 0
}

fn Network.turn(self, edit board: Board, ring: [Size]) {
  proved require is_ring(@links, ring), every link in ring { @can_take(board, link) }
  proved require is_pressed_by(board, @bodies)
  claim never panics
  claim is_pushed_on(board, old board, @bodies)
  claim not @can_take(board, ring[0])

  proof ready_to_turn(self, board, ring)
  @send_units(edit board, ring)
  @shift_rafts(edit board, ring)
}

// Each body in turn sends a unit from the cell that it gives up to the one that it takes.
fn Network.send_units(self, edit board: Board, ring: [Size]) {
  proved require is_ring(@links, ring), @has_cells(ring), is_pressed_by(board, @bodies)
  proved require every link in ring {
    board.grid.get(@cell_of(link)) == @bodies.runs.grid.get(@cell_of(link))
  }

  claim never panics
  claim is_pushed_on(board, old board, @bodies) and @has_filled(board, ring, ring.size - 1)
  claim has_grains_of(board, old board, @bodies)

  for at in 1..ring.size {
    invariant is_pushed_on(board, old board, @bodies) and @has_filled(board, ring, at - 1)
    invariant has_grains_of(board, old board, @bodies)
    invariant every i in at..ring.size {
      board.grid.get(@cell_of(ring[i])) == @bodies.runs.grid.get(@cell_of(ring[i]))
    }

    (from, to) = (@next_cell(ring[at]), @next_cell(ring[at - 1]))
    proof through_body(@bodies, @links[ring[at]].giver, from, to, board.grid)
    board.transfer(from, to, :pressure)
  }
}

// Only the last link's cell can be empty by now, so every raft is still whole when its turn comes.
fn Network.shift_rafts(self, edit board: Board, ring: [Size]) {
  proved require @has_cells(ring),
    is_pressed_by(board, @bodies),
    @has_filled(board, ring, ring.size - 1)
  proved require every link in ring { has_units_on(board, @cell_of(link), @raft_of(link)) }
  claim never panics
  claim is_pushed_on(board, old board, @bodies) and @has_filled(board, ring, ring.size - 1)

  for at, link in ring {
    invariant is_pushed_on(board, old board, @bodies) and @has_filled(board, ring, ring.size - 1)
    invariant at == ring.size or has_no_new_gap(board, old board)

    shift_raft(edit board, @next_cell(link), @contact(link).raft, @bodies)
  }
}

// Moves each grain of a raft by one cell, toward `start`.
fn shift_raft(edit board: Board, start: Point, raft: Int, bodies: Bodies) {
  proved require is_pressed_by(board, bodies), bodies.body_at(start) is not none
  proved require bodies.has_raft(start, raft), has_units_on(board, start, raft)
  claim never panics
  claim is_pushed_on(board, old board, bodies)
  claim if (old board).grid.get(start) is :material(_) { has_no_new_gap(board, old board) }
  claim every at: Point {
    at == start or bodies.is_grain(at.x, at.y) or board.grid.get(at) == (old board).grid.get(at)
  }

  var gap = start
  for shifted in 0..raft.abs() {
    invariant gap.x == start.x
      and gap.y == if raft > 0 { start.y + shifted } else { start.y - shifted }
    invariant is_shifted(board, old board, start, gap)
    invariant only_pushes(bodies.runs.grid, bodies.table, old board.transfers, board.transfers)

    grain = gap.plus(0, if raft > 0 { 1 } else { -1 })
    prove (old board).grid.get(grain) is :material(_) and bodies.is_grain(grain.x, grain.y)
    board.transfer(grain, gap, :pressure)
    proof regions.by_side(bodies.runs.grid, grain, grain)
    gap = grain
  }

  proof shifted_whole(board, old board, bodies, start, gap)
}
