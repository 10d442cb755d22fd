// Why a Network keeps its rules.
part of network

proof fn lands_or_stays(tiles: [Tile], next: Beat) {
  claim tiles.filter(tile => fleet.is_station(tile.holder(next))).size
      + tiles.filter(tile => not fleet.is_station(tile.holder(next))).size
    == tiles.size

  if tiles.size > 0 { lands_or_stays(tiles[..tiles.size - 1], next) }
}

// Tiles that land only free what they had booked.
proof fn landing_frees(tiles: [Tile], next: Beat) {
  spec left = tiles.filter(tile => not fleet.is_station(tile.holder(next)))
  claim every a: Node, b: Node, beat: Beat {
    traffic(left, a, b, beat) <= traffic(tiles, a, b, beat)
  }

  claim every node: Node, beat: Beat { load(left, node, beat) <= load(tiles, node, beat) }
}

proof fn counts_fewer(after: [Tile], before: [Tile], f: fn(Tile) -> Bool, g: fn(Tile) -> Bool) {
  require after.size == before.size
  require every i in 0..after.size { not f(after[i]) or g(before[i]) }
  claim after.count(f) <= before.count(g)

  if after.size > 0 {
    counts_fewer(after[..after.size - 1], before[..before.size - 1], f, g)
  }
}

// Once its bookings are canceled, a tile never needs more than it's using in the present beat.
proof fn canceling_frees(after: [Tile], before: [Tile], sky: Sky, now: Beat) {
  require after == before.map(tile => canceled(tile, sky, now))
  claim every a: Node, b: Node {
    every beat in now..last_beat { traffic(after, a, b, beat) <= traffic(before, a, b, now) }
  }

  claim every node: Node {
    every beat in now..last_beat { load(after, node, beat) <= load(before, node, now) }
  }

  prove every a: Node, b: Node, beat: Beat {
    if beat >= now { traffic(after, a, b, beat) <= traffic(before, a, b, now) }
  }

  prove every node: Node, beat: Beat {
    if beat >= now { load(after, node, beat) <= load(before, node, now) }
  } by {
    counts_fewer(after, before, tile => tile.occupies(node, beat), tile => tile.occupies(node, now))
  }
}

// Nothing moves after the last route has ended, so from then on a satellite's load stays the same.
proof fn load_settles(tiles: [Tile], node: Node, settled: Beat) {
  require every tile in tiles { tile.ends() <= settled }
  claim every beat in settled..last_beat { load(tiles, node, beat) == load(tiles, node, settled) }
}

// A route that was found with room overbooks nothing.
proof fn booking_fits(network: Network, index: Size, route: [Node], booked: Tile) {
  require index < network.tiles.size and routing.is_route(network, network.tiles[index], route)
  require booked.starts == network.now
  require booked.stops == [network.tiles[index].holder(network.now)] + route

  spec tiles = network.tiles.with_item_at(index, booked)
  claim every beat in network.now..last_beat { keeps_to_timetable(booked, network.sky, beat) }

  claim every a: Node, b: Node, beat: Beat {
    if network.now <= beat < last_beat { traffic(tiles, a, b, beat) <= 1 }
  } by {
    // A link is the same one from either end.
    count_same(network.tiles, tile => tile.crosses(a, b, beat), tile => tile.crosses(b, a, beat))
    step_fits(network, network.tiles[index], route, booked, beat)
  }

  claim every node: Node, beat: Beat {
    if network.now <= beat < last_beat and not fleet.is_station(node) {
      load(tiles, node, beat) <= fleet.memory(node)
    }
  } by {
    // Only this tile has changed, and it only takes a place that was free or its own.
    step_fits(network, network.tiles[index], route, booked, beat)
  }
}

// In each beat, the booked tile does as it would have done, takes a step that has room, or has
// already landed.
proof fn step_fits(network: Network, tile: Tile, route: [Node], booked: Tile, beat: Beat) {
  require network.now <= beat and routing.is_route(network, tile, route)
  require booked.starts == network.now and booked.stops == [tile.holder(network.now)] + route

  spec from = booked.holder(beat)
  spec to = booked.holder(beat + 1)
  claim if beat == network.now {
    from == tile.holder(beat) and to == tile.holder(beat + 1)
  } else {
    routing.can_step(network, tile, from, to, beat) or (from == to and fleet.is_station(to))
  }
}

// Each way down that the rules would allow is one that the search counts as a route.
proof fn search_misses_nothing(network: Network, index: Size) {
  require index < network.tiles.size

  spec tile = network.tiles[index]
  claim every other: Tile {
    if network.would_allow(index, other) { routing.is_route(network, tile, other.stops[1..]) }
  } by {
    prove every beat in network.now + 1..other.ends() {
      routing.can_step(network, tile, other.holder(beat), other.holder(beat + 1), beat)
    } by {
      step_has_room(network, index, other, beat)
    }
  }
}

proof fn step_has_room(network: Network, index: Size, other: Tile, beat: Beat) {
  require index < network.tiles.size
  require network.would_allow(index, other) and network.now < beat < other.ends()

  spec from = other.holder(beat)
  spec to = other.holder(beat + 1)
  claim routing.can_step(network, network.tiles[index], from, to, beat)

  spec tiles = network.tiles.with_item_at(index, other)
  prove overbooks_nothing(tiles, beat)
  count_with(network.tiles, index, other, tile => tile.occupies(from, beat))
  prove load(tiles, from, beat) <= fleet.memory(from)
  count_with(network.tiles, index, other, tile => tile.occupies(to, beat))
  prove fleet.is_station(to) or load(tiles, to, beat) <= fleet.memory(to)
  count_with(network.tiles, index, other, tile => tile.crosses(from, to, beat))
  prove traffic(tiles, from, to, beat) <= 1
  prove from == to or network.can_send(network.tiles[index], from, to, beat)
}

// The search would find nothing for a tile that's waiting at this node.
pub spec fn Network.is_cut_off(self, node: Node) -> Bool {
  every stops: List<Node> {
    not routing.is_route(self, Tile.parked(0, node, @now), stops)
  }
}

pub proof fn booked_up_if_cut_off(network: Network) {
  require every tile in network.tiles {
    tile.has_route() or network.is_cut_off(tile.holder(network.now + 1))
  }

  claim network.is_booked_up()

  prove every index, tile in network.tiles {
    if not tile.has_route() {
      every other: Tile { not network.would_allow(index, other) }
    }
  } by {
    search_misses_nothing(network, index)
  }
}

pub proof fn booked_up_if_no_station(network: Network) {
  claim network.sky.has_station() or network.is_booked_up()

  prove every index, tile in network.tiles {
    every other: Tile {
      if not tile.has_route() and network.would_allow(index, other) { network.sky.has_station() }
    }
  } by {
    prove keeps_to_timetable(other, network.sky, other.ends() - 1)
  }
}
