// Finding the earliest way down. The search spreads out a beat at a time, and keeps one way of
// reaching each node, so the first station that it touches is the earliest that there is.
import ./fleet { Node, node_count }
import ./network { Network, lookahead }
import ./orbits { Beat }
import ./tiles { Tile }
import ./usage { Usage }

// Whether a tile can go from one node to another in this beat, or wait if they're the same. It
// needs no new room in a memory or on a link where it already has a place.
pub spec fn can_step(network: Network, tile: Tile, from: Node, to: Node, beat: Beat) -> Bool {
  not fleet.is_station(from)
    and (from == to or network.can_send(tile, from, to, beat))
    and (tile.occupies(to, beat) or network.has_room(to, beat))
    and (tile.occupies(from, beat) or network.has_room(from, beat))
}

// `stops` begins where the tile is in the next beat, and has room for each of its steps.
pub spec fn is_path(network: Network, tile: Tile, stops: [Node]) -> Bool {
  1 <= stops.size <= lookahead + 1
    and stops[0] == tile.holder(network.now + 1)
    and every k in 1..stops.size {
      can_step(network, tile, stops[k - 1], stops[k], network.now + k)
    }
}

pub spec fn is_route(network: Network, tile: Tile, stops: [Node]) -> Bool {
  is_path(network, tile, stops) and fleet.is_station(stops[stops.size - 1])
}

// A path that the search is still extending.
data Draft { stops: List<Node>, hops: Size } where stops.size > 0

fn Draft.end(self) -> Node { @stops[@stops.size - 1] }

fn Draft.hops_to(self, node: Node) -> Int { @hops + Int(@end() != node) }

pub fn earliest_route(network: Network, tile: Tile) -> List<Node>? {
  claim if result is some(stops) { is_route(network, tile, stops) }
  claim every other: List<Node> {
    if is_route(network, tile, other) { result is some(stops) and stops.size <= other.size }
  }

  var drafts: List<Draft> = [Draft { stops: [tile.holder(network.now + 1)], hops: 0 }]
  for steps in 0..lookahead + 1 {
    // Every draft is a real path, a draft has reached each node that any path could by now, and no
    // route has ended sooner.
    invariant every draft in drafts {
      draft.stops.size == steps + 1 and (steps > lookahead or is_path(network, tile, draft.stops))
    }

    invariant every other: List<Node> {
      if is_path(network, tile, other) and other.size > steps { reaches(drafts, other[steps]) }
    }

    invariant every other: List<Node> {
      if is_route(network, tile, other) { other.size > steps }
    }

    landed = drafts.filter(draft => fleet.is_station(draft.end()))
    if landed.min_by(draft => draft.hops) is some(best) { return best.stops }
    drafts = spread(network, tile, drafts, network.now + 1 + steps)
  }

  none
}

spec fn reaches(drafts: [Draft], node: Node) -> Bool {
  any draft in drafts { draft.end() == node }
}

// One draft for each node that the tile could be at when this beat ends.
fn spread(network: Network, tile: Tile, drafts: [Draft], beat: Beat) -> List<Draft> {
  claim every longer in result { extends_one(network, tile, drafts, longer, beat) }
  claim every draft in drafts {
    every to in 0..node_count {
      if can_step(network, tile, draft.end(), to, beat) { reaches(result, to) }
    }
  }

  usage = Usage(network.tiles, beat)
  var extended = List<Draft>()
  for to in 0..node_count {
    if best_way(network, usage, tile, drafts, to, beat) is some(index) {
      draft = drafts[index]
      extended.push(Draft { stops: draft.stops + [to], hops: draft.hops_to(to) })
    }
  }

  extended
}

spec fn extends_one(
  network: Network,
  tile: Tile,
  drafts: [Draft],
  longer: Draft,
  beat: Beat,
) -> Bool {
  any draft in drafts {
    longer.stops == draft.stops + [longer.end()]
      and can_step(network, tile, draft.end(), longer.end(), beat)
  }
}

// Which draft can go on to `to` with the fewest hops, so that a tile doesn't wander while it waits.
fn best_way(
  network: Network,
  usage: Usage,
  tile: Tile,
  drafts: [Draft],
  to: Node,
  beat: Beat,
) -> Int? {
  proved require usage.describes(network.tiles, beat)
  claim if result is some(index) {
    0 <= index < drafts.size and can_step(network, tile, drafts[index].end(), to, beat)
  } else {
    every draft in drafts { not can_step(network, tile, draft.end(), to, beat) }
  }

  if not usage.has_room(to) and not tile.occupies(to, beat) { return none }

  // Waiting is usually best, so starting with that leaves few links to work out.
  var best: Int? = drafts.find_where(draft => draft.end() == to and not fleet.is_station(to))
  if not network.sky.has(to) or network.sky.is_retiring(to) { return best }
  for index, draft in drafts {
    invariant best is not none or fleet.is_station(to) or not reaches(drafts, to)
    invariant best is not none
      or every tried in drafts[..index] { not can_step(network, tile, tried.end(), to, beat) }

    if best is some(chosen) and not draft.is_better(drafts[chosen], to) { continue }
    from = draft.end()
    if fleet.is_station(from) or (not usage.has_room(from) and not tile.occupies(from, beat)) {
      continue
    }

    if not usage.is_free(from, to) and not tile.crosses(from, to, beat) { continue }
    if network.sky.is_open(from, to, beat) { best = index }
  }

  best
}

// In a tie, the draft that's already there wins. So a tile hops as early as it can, which frees its
// camera for the next picture.
fn Draft.is_better(self, other: Draft, to: Node) -> Bool {
  (@hops_to(to), @end() != to) < (other.hops_to(to), other.end() != to)
}
