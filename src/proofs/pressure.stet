part of pressure

// Whether each link has only contacts between its own two bodies.
spec fn are_links_of(links: [Link], contacts: [Contact], body_count: Int) -> Bool {
  every link in links {
    link.taker != link.giver
      and max(link.taker, link.giver) < body_count
      and link.next <= link.end <= contacts.size
      and every at in link.next..link.end {
        contacts[at].taker == link.taker and contacts[at].giver == link.giver
      }
  }
}

// Whether each body is the taker of the links that it lists.
spec fn are_nodes_of(nodes: [Node], links: [Link]) -> Bool {
  every body, node in nodes {
    node.first_link + node.link_count <= links.size
      and every link in node.first_link..node.first_link + node.link_count {
        links[link].taker == body
      }
  }
}

// A number for each body, which gets smaller along its path back to the air.
spec data Ranks { of: List<Int> }

// Whether each body that has been reached has a path back to the air.
spec fn is_tree(nodes: [Node], links: [Link], ranks: [Int]) -> Bool {
  ranks.size == nodes.size and every body, node in nodes {
    ranks[body] >= 0
      and if node.reached_by is some(link) {
        body != air
          and node.distance is not none
          and link < links.size
          and links[link].giver == body
          and is_reached(nodes, links[link].taker)
          and ranks[links[link].taker] < ranks[body]
      } else {
        body == air or node.distance is none
      }
  }
}

spec fn is_reached(nodes: [Node], body: Size) -> Bool {
  body < nodes.size and nodes[body].distance is not none
}

// Whether `ancestor` is on a body's path back to the air.
spec fn Network.descends(self, body: Size, ancestor: Size) -> Bool {
  require body < @nodes.size
  claim if result and body != ancestor { is_reached(@nodes, ancestor) }
  claim if is_reached(@nodes, body) and ancestor == air { result }
  decreases @ranks.of[body]

  body == ancestor
    or (@nodes[body].reached_by is some(link) and @descends(@links[link].taker, ancestor))
}

// The ranks once a link's giver, and all that descends from it, is hung under the link's taker.
spec fn Network.ranks_through(self, link: Link) -> Ranks {
  require link.taker < @nodes.size
  claim result.of.size == @nodes.size
  claim every body in 0..@nodes.size { result.of[body] == @rank_through(link, body) }

  Ranks { of: range_list(0, @nodes.size).map(body => @rank_through(link, body)) }
}

spec fn Network.rank_through(self, link: Link, body: Int) -> Int {
  if not (0 <= body < @nodes.size and link.taker < @nodes.size) { return 0 }
  @ranks.of[body] + if @descends(body, link.giver) { @ranks.of[link.taker] + 1 } else { 0 }
}

// Whether each link's giver is the taker of the one before it. No body gives twice, and only the
// first giver can be the air.
spec fn is_ring(links: [Link], ring: [Size]) -> Bool { ring.size >= 2 and is_chain(links, ring) }

spec fn is_chain(links: [Link], chain: [Size]) -> Bool {
  (every link in chain { link < links.size }) and every b in 1..chain.size {
    links[chain[b]].giver != air
      and links[chain[b]].giver == links[chain[b - 1]].taker
      and every a in 0..b { links[chain[a]].giver != links[chain[b]].giver }
  }
}

// Whether all that has changed is that some contacts have been used up.
spec fn Network.has_shape_of(self, other: Network) -> Bool {
  identical(@bodies, other.bodies)
    and identical(@nodes, other.nodes)
    and @links.size == other.links.size
    and every at, link in @links {
      link.taker == other.links[at].taker and link.giver == other.links[at].giver
    }
}
