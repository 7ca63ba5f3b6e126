// Finds what isn't at rest because pressure is waiting for a thick liquid.
part of pressure

// The cells that may be waiting for a thick liquid to give way. One ring can hide another from the
// search, so these are all the bodies that are linked both to a thick one and to a ring.
fn Network.waiting_spans(self) -> List<Span> {
  claim never panics
  claim terminates
  claim every span in result { span.is_inside(@bodies.runs.grid) }

  is_unsettled = @spread(@is_unsettled)
  is_waiting = @spread(
    List.filled_by(@nodes.size, body => is_unsettled[body] and @viscosities[body] is not none)
  )

  var spans = @bodies.spans_of(is_waiting)
  proof in_grid(@bodies, @contacts)
  for contact in @contacts {
    if not is_waiting[contact.taker] and not is_waiting[contact.giver] { continue }
    for grain in 1..=contact.raft.abs() {
      spans.push(Span { ..contact.span, y: contact.span.y + grain * contact.raft.sign() })
    }
  }

  spans
}

// Adds to some bodies all that are linked to them, other than through the air.
fn Network.spread(self, take is_chosen: List<Bool>) -> List<Bool> {
  proved require is_chosen.size == @nodes.size
  claim never panics
  claim terminates
  claim result.size == @nodes.size

  var unvisited = List<Size>()
  for body in 0..@nodes.size {
    if is_chosen[body] { unvisited.push(body) }
  }

  while unvisited.pop() is some(body) {
    invariant is_chosen.size == @nodes.size and every next in unvisited { next < @nodes.size }
    decreases is_chosen.count(chosen => not chosen) + unvisited.size

    Node { first_link, link_count, .. } = @nodes[body]
    spec before = is_chosen.count(chosen => not chosen) + unvisited.size
    for link in first_link..first_link + link_count {
      invariant is_chosen.size == @nodes.size and every next in unvisited { next < @nodes.size }
      invariant is_chosen.count(chosen => not chosen) + unvisited.size == before

      giver = @links[link].giver
      if giver != air and not replace(edit is_chosen[giver], true) { unvisited.push(giver) }
    }
  }

  is_chosen
}
