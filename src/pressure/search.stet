// Finds the rings that lower the energy. One of thin fluids is turned at once, and one with a thick
// body is put off for beat.stet.
part of pressure

// `viscosity` is that of its thickest body, and `cost` is the energy that its first turn would add.
data ThickRing { links: List<Size>, viscosity: Viscosity, cost: i128 }

// Bellman-Ford from the air. A link that would shorten the path to one of its own ancestors closes
// a ring, which is turned instead, so the paths always form a tree. Turning leaves some distances
// out of date, and any ring that's missed for that reason waits for the next step.
fn Network.turn_rings(edit self, edit board: Board) {
  proved require is_pressed_by(board, @bodies)
  claim never panics except [energy.add]
  claim terminates
  claim identical(@bodies, old @bodies) and is_pushed_on(board, old board, @bodies)

  var queue = Deque<Size>()
  @nodes[air].distance = 0
  queue.push_back(air)
  while queue.pop_front() is some(body) {
    invariant identical(@bodies, old @bodies) and is_pushed_on(board, old board, @bodies)
    invariant is_reached(@nodes, air) and every queued in queue { queued < @nodes.size }
    decreases (room_to_shorten(@nodes), queue.size)

    spec before = (room_to_shorten(@nodes), queue.size)
    @nodes[body].is_queued = false
    if body != air and @nodes[body].reached_by is none { continue }

    Node { first_link, link_count, .. } = @nodes[body]
    start = @nodes[body].distance else panic("a body with a path has a distance")
    for link in first_link..first_link + link_count {
      invariant identical(@bodies, old @bodies) and is_pushed_on(board, old board, @bodies)
      invariant is_reached(@nodes, body) and is_reached(@nodes, air)
      invariant room_to_shorten(@nodes) < before.0
        or (room_to_shorten(@nodes), queue.size) == before

      giver = @links[link].giver
      if not @follow(edit board, link, start) { continue }
      if not replace(edit @nodes[giver].is_queued, true) { queue.push_back(giver) }
    }
  }
}

// Leaves out the bodies whose viscosity is over `limit`.
fn Network.search_again(edit self, edit board: Board, limit: Int) {
  proved require is_pressed_by(board, @bodies)
  claim never panics except [energy.add]
  claim terminates
  claim identical(@bodies, old @bodies) and is_pushed_on(board, old board, @bodies)

  for link in 0..@links.size {
    if @viscosities[@links[link].giver] is some(viscosity) and viscosity > limit { @use_up(link) }
  }

  @nodes = @nodes.map(node => Node { first_link: node.first_link, link_count: node.link_count })
  @turn_rings(edit board)
}

// Follows a link from a taker at the distance `start`, and turns any ring that it closes. Returns
// whether it has shortened the path to its giver.
fn Network.follow(edit self, edit board: Board, link: Size, start: Int) -> Bool {
  proved require link < @links.size, is_reached(@nodes, @links[link].taker)
  proved require @nodes[@links[link].taker].takes_by(link), is_pressed_by(board, @bodies)
  claim never panics except [energy.add]
  claim terminates
  claim @has_grown_from(old self) and is_pushed_on(board, old board, @bodies)
  claim is_reached(@nodes, (old @links)[link].taker)
  claim if result {
    room_to_shorten(@nodes) < room_to_shorten(old @nodes)
  } else {
    identical(@nodes, old @nodes)
  }

  distance = energy.add(start, @cheapest(board, link) else return false)
  if @nodes[@links[link].giver].distance is some(known) {
    if known <= distance or @passes_over(link) { return false }
    if @ring_closed_by(link) is some(ring) {
      if not @put_off(ring, i128(distance) - known) { @turn_while_lower(edit board, ring) }
      return false
    }
  }

  @forget_paths_through(@links[link].giver)
  @reach_by(link, distance)
  true
}

// Keeps a ring for when the search is over, if it has a thick body. Returns whether it has.
fn Network.put_off(edit self, ring: [Size], cost: i128) -> Bool {
  proved require is_ring(@links, ring)
  claim never panics
  claim @has_shape_of(old self)

  @is_unsettled[@links[ring[0]].taker] = true
  viscosity = @thickest_in(ring) else return false

  @thick_rings.push(ThickRing { links: ring, viscosity, cost })
  @allowance = @allowance.saturating_sub(u64(ring.size))
  true
}

// Rings that aren't turned make the search long. So once it has found plenty, it stops looking for
// more among thick bodies that it knows to be unsettled.
fn Network.passes_over(edit self, link: Size) -> Bool {
  proved require link < @links.size
  claim never panics
  claim @has_shape_of(old self)

  Link { taker, giver, .. } = @links[link]
  if @allowance > 0 or giver == air or taker == air { return false }
  if @viscosities[taker] is none and @viscosities[giver] is none { return false }
  if not @is_unsettled[taker] and not @is_unsettled[giver] { return false }

  for body in [taker, giver] { @is_unsettled[body] = true }
  true
}

// A body that's about to get a shorter path will pass it on to those beyond it. Until then they're
// left out of the search, or a long pipe would be searched again for each body in it. (This is
// Tarjan's subtree disassembly.)
fn Network.forget_paths_through(edit self, root: Size) {
  proved require root < @nodes.size
  claim never panics
  claim terminates
  claim has_distances_of(@nodes, old @nodes) and not @nodes[root].leads_on
  claim every body in 0..@nodes.size {
    @nodes[body].reached_by == (old @nodes)[body].reached_by or (old self).descends(body, root)
  }

  if not @nodes[root].leads_on { return }

  var cut_off: List<Size> = [root]
  while cut_off.pop() is some(body) {
    invariant (old self).is_forgetting(root, @nodes, cut_off)
    decreases paths_left(@nodes) + cut_off.size

    Node { first_link, link_count, leads_on, .. } = @nodes[body]
    if not leads_on { continue }
    spec before = paths_left(@nodes) + cut_off.size
    for link in first_link..first_link + link_count {
      invariant (old self).is_forgetting(root, @nodes, cut_off + [body])
      invariant every done in first_link..link { @nodes[@links[done].giver].reached_by != done }
      invariant paths_left(@nodes) + cut_off.size == before

      giver = @links[link].giver
      if @nodes[giver].reached_by == link {
        @nodes[giver].reached_by = none
        cut_off.push(giver)
      }
    }

    @nodes[body].leads_on = false
  }
}

// Makes a link the last of the path to its giver.
fn Network.reach_by(edit self, link: Size, distance: Int) {
  proved require link < @links.size, is_reached(@nodes, @links[link].taker)
  proved require @nodes[@links[link].taker].takes_by(link)
  proved require @links[link].giver != air and not @nodes[@links[link].giver].leads_on
  proved require if @nodes[@links[link].giver].distance is some(known) { distance < known }
  claim @has_grown_from(old self) and room_to_shorten(@nodes) < room_to_shorten(old @nodes)

  @ranks = proof_only(@ranks_through(@links[link]))
  @nodes[@links[link].taker].leads_on = true
  edit node = @nodes[@links[link].giver]
  node.distance = distance
  node.reached_by = link
}

// If the path to a link's taker passes through its giver, returns the link and then that part of
// the path, backward.
fn Network.ring_closed_by(self, closing: Size) -> List<Size>? {
  proved require closing < @links.size
  claim never panics
  claim if result is some(ring) {
    is_ring(@links, ring)
  } else {
    not @descends(@links[closing].taker, @links[closing].giver)
  }

  if not @nodes[@links[closing].giver].leads_on { return none }

  var ring: List<Size> = [closing], body = @links[closing].taker
  while body != @links[closing].giver {
    invariant ring.size > 0
      and ring[0] == closing
      and is_chain(@links, ring)
      and body == @links[ring[ring.size - 1]].taker
    invariant every at in 1..ring.size { @ranks.of[body] < @ranks.of[@links[ring[at]].giver] }

    // The giver is on the whole path just when it's on the part that's left.
    invariant @descends(body, @links[closing].giver)
      == @descends(@links[closing].taker, @links[closing].giver)
    decreases @ranks.of[body]

    link = try @nodes[body].reached_by
    ring.push(link)
    body = @links[link].taker
  }

  ring
}
