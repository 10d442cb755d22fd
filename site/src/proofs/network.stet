// Why a Network keeps its rules.
part of network

proof fn lands_or_stays(tiles: [Tile], next: Beat) {
  claim tiles.filter(tile => fleet.is_station(tile.holder(next))).size
      + tiles.filter(tile => not fleet.is_station(tile.holder(next))).size
    == tiles.size

  if tiles.size > 0 { lands_or_stays(tiles[..tiles.size - 1], next) }
}

// Tiles that land only free what they had booked.
proof fn landing_frees(tiles: [Tile], next: Beat) {
  spec left = tiles.filter(tile => not fleet.is_station(tile.holder(next)))
  claim every a: Node, b: Node, beat: Beat {
    traffic(left, a, b, beat) <= traffic(tiles, a, b, beat)
  }

  claim every node: Node, beat: Beat { load(left, node, beat) <= load(tiles, node, beat) }
}

proof fn counts_fewer(after: [Tile], before: [Tile], f: fn(Tile) -> Bool, g: fn(Tile) -> Bool) {
  require after.size == before.size
  require every i in 0..after.size { not f(after[i]) or g(before[i]) }
  claim after.count(f) <= before.count(g)

  if after.size > 0 {
    counts_fewer(after[..after.size - 1], before[..before.size - 1], f, g)
  }
}

// Once its bookings are canceled, a tile never needs more than it's using in the present beat.
proof fn canceling_frees(after: [Tile], before: [Tile], sky: Sky, now: Beat) {
  require after == before.map(tile => canceled(tile, sky, now))
  claim every a: Node, b: Node {
    every beat in now..last_beat { traffic(after, a, b, beat) <= traffic(before, a, b, now) }
  }

  claim every node: Node {
    every beat in now..last_beat { load(after, node, beat) <= load(before, node, now) }
  }

  prove every a: Node, b: Node, beat: Beat {
    if beat >= now { traffic(after, a, b, beat) <= traffic(before, a, b, now) }
  }

  prove every node: Node, beat: Beat {
    if beat >= now { load(after, node, beat) <= load(before, node, now) }
  } by {
    counts_fewer(after, before, tile => tile.occupies(node, beat), tile => tile.occupies(node, now))
  }
}

// Nothing moves after the last route has ended, so from then on a satellite's load stays the same.
proof fn load_settles(tiles: [Tile], node: Node, settled: Beat) {
  require every tile in tiles { tile.ends() <= settled }
  claim every beat in settled..last_beat { load(tiles, node, beat) == load(tiles, node, settled) }
}

// A route that was found with room overbooks nothing.
proof fn booking_fits(network: Network, index: Size, route: [Node], booked: Tile) {
  require index < network.tiles.size and routing.is_route(network, network.tiles[index], route)
  require booked.starts == network.now
  require booked.stops == [network.tiles[index].holder(network.now)] + route

  spec tiles = network.tiles.with_item_at(index, booked)
  claim every beat in network.now..last_beat { keeps_to_timetable(booked, network.sky, beat) }

  claim every a: Node, b: Node, beat: Beat {
    if network.now <= beat < last_beat { traffic(tiles, a, b, beat) <= 1 }
  } by {
    // A link is the same one from either end.
    count_same(network.tiles, tile => tile.crosses(a, b, beat), tile => tile.crosses(b, a, beat))
  }

  claim every node: Node, beat: Beat {
    if network.now <= beat < last_beat and not fleet.is_station(node) {
      load(tiles, node, beat) <= fleet.memory(node)
    }
  } by {
    // Only this tile has changed, and it only takes a place that was free or its own.
    step_fits(network, network.tiles[index], route, booked, beat)
  }
}

// In each beat, the booked tile does as it would have done, takes a step that has room, or has
// already landed.
proof fn step_fits(network: Network, tile: Tile, route: [Node], booked: Tile, beat: Beat) {
  require network.now <= beat and routing.is_route(network, tile, route)
  require booked.starts == network.now and booked.stops == [tile.holder(network.now)] + route

  spec from = booked.holder(beat)
  spec to = booked.holder(beat + 1)
  claim if beat == network.now {
    from == tile.holder(beat) and to == tile.holder(beat + 1)
  } else {
    routing.can_step(network, tile, from, to, beat) or (from == to and fleet.is_station(to))
  }
}

// Each way down that the rules would allow is one that the search counts as a route.
proof fn search_misses_nothing(network: Network, index: Size) {
  require index < network.tiles.size

  spec tile = network.tiles[index]
  claim every other: Tile {
    if network.would_allow(index, other) { routing.is_route(network, tile, other.stops[1..]) }
  } by {
    prove every beat in network.now + 1..other.ends() {
      routing.can_step(network, tile, other.holder(beat), other.holder(beat + 1), beat)
    } by {
      step_has_room(network, index, other, beat)
    }
  }
}

proof fn step_has_room(network: Network, index: Size, other: Tile, beat: Beat) {
  require index < network.tiles.size
  require network.would_allow(index, other) and network.now < beat < other.ends()

  spec from = other.holder(beat)
  spec to = other.holder(beat + 1)
  claim routing.can_step(network, network.tiles[index], from, to, beat)

  spec tiles = network.tiles.with_item_at(index, other)
  prove overbooks_nothing(tiles, beat)
  count_with(network.tiles, index, other, tile => tile.occupies(from, beat))
  prove load(tiles, from, beat) <= fleet.memory(from)
  count_with(network.tiles, index, other, tile => tile.occupies(to, beat))
  prove fleet.is_station(to) or load(tiles, to, beat) <= fleet.memory(to)
  count_with(network.tiles, index, other, tile => tile.crosses(from, to, beat))
  prove traffic(tiles, from, to, beat) <= 1
  prove from == to or network.can_send(network.tiles[index], from, to, beat)
}

// The search would find nothing for a tile that's waiting at this node.
pub spec fn Network.is_cut_off(self, node: Node) -> Bool {
  every stops: List<Node> {
    not routing.is_route(self, Tile.parked(0, node, @now), stops)
  }
}

pub proof fn booked_up_if_cut_off(network: Network) {
  require every tile in network.tiles {
    tile.has_route() or network.is_cut_off(tile.holder(network.now + 1))
  }

  claim network.is_booked_up()

  prove every index, tile in network.tiles {
    if not tile.has_route() {
      every other: Tile { not network.would_allow(index, other) }
    }
  } by {
    search_misses_nothing(network, index)
  }
}

pub proof fn booked_up_if_no_station(network: Network) {
  claim network.sky.has_station() or network.is_booked_up()

  prove every index, tile in network.tiles {
    every other: Tile {
      if not tile.has_route() and network.would_allow(index, other) { network.sky.has_station() }
    }
  } by {
    prove keeps_to_timetable(other, network.sky, other.ends() - 1)
  }
}

// ## Which tiles can't gain

// Each route that the search would count is a way down that the rules allow.
proof fn route_is_allowed(network: Network, index: Size, route: List<Node>) {
  require index < network.tiles.size and routing.is_route(network, network.tiles[index], route)
  claim any other: Tile {
    network.would_allow(index, other) and other.ends() == network.now + route.size
  }

  spec tile = network.tiles[index]
  spec booked = Tile { id: tile.id, starts: network.now, stops: [tile.holder(network.now)] + route }
  booking_fits(network, index, route, booked)
  prove network.would_allow(index, booked)
}

// A route that's free once a beat has ended was free before, with that beat's step in front.
proof fn was_a_route(before: Network, after: Network, tile: Tile, route: [Node]) {
  require has_advanced(before, after) and after.tiles.has(tile)
  require routing.is_route(after, tile, route) and route.size <= lookahead
  claim routing.is_route(before, tile, [tile.holder(after.now)] + route)

  prove before.tiles.has(tile)

  landed_tiles_take_no_room(before.tiles, after.now)
  spec longer = [tile.holder(after.now)] + route
  prove routing.can_step(before, tile, longer[0], longer[1], after.now)
  prove every k in 1..route.size {
    routing.can_step(before, tile, route[k - 1], route[k], after.now + k)
  }
}

// A tile that has landed is on no link, and in no satellite's memory.
proof fn landed_tiles_take_no_room(tiles: [Tile], next: Beat) {
  require every tile in tiles {
    not fleet.is_station(tile.holder(next)) or tile.ends() <= next
  }

  spec left = tiles.filter(tile => not fleet.is_station(tile.holder(next)))
  claim every a: Node, b: Node, beat: Beat {
    if beat >= next { traffic(left, a, b, beat) == traffic(tiles, a, b, beat) }
  }

  claim every node: Node, beat: Beat {
    if beat >= next and not fleet.is_station(node) {
      load(left, node, beat) == load(tiles, node, beat)
    }
  }
}

spec fn has_advanced(before: Network, after: Network) -> Bool {
  after.now == before.now + 1
    and identical(after.sky, before.sky)
    and after.tiles == before.tiles.filter(tile => not fleet.is_station(tile.holder(after.now)))
}

// So a tile that had no faster route before the beat ended has none after it.
proof fn stays_fastest(before: Network, after: Network, tile: Tile, route: List<Node>) {
  require has_advanced(before, after) and before.has_no_faster_route()
  require after.tiles.has(tile) and tile.has_route() and routing.is_route(after, tile, route)
  claim tile.ends() <= after.now + route.size

  if route.size > lookahead { return }
  was_a_route(before, after, tile, route)
  if before.tiles.find(tile) is some(index) {
    route_is_allowed(before, index, [tile.holder(after.now)] + route)
  }
}

// The end of a beat gives no tile a faster route.
proof fn time_opens_nothing(before: Network, after: Network) {
  require has_advanced(before, after)
  claim if before.has_no_faster_route() { after.has_no_faster_route() }

  if not before.has_no_faster_route() { return }
  prove every index, tile in after.tiles {
    every other: Tile {
      if tile.has_route() and after.would_allow(index, other) { tile.ends() <= other.ends() }
    }
  } by {
    search_misses_nothing(after, index)
    stays_fastest(before, after, tile, other.stops[1..])
  }
}

// Nor do new tiles, whatever is booked for them.
pub proof fn newcomers_open_nothing(before: Network, after: Network) {
  require after.now == before.now and identical(after.sky, before.sky)
  require before.tiles.size <= after.tiles.size and after.tiles[..before.tiles.size] == before.tiles
  claim if before.has_no_faster_route() { after.are_on_fastest_routes(before.tiles.size) }

  prove every index in 0..before.tiles.size {
    every other: Tile {
      if after.would_allow(index, other) { before.would_allow(index, other) }
    }
  } by {
    prove every beat in before.now + 1..other.ends() {
      overbooks_nothing(before.tiles.with_item_at(index, other), beat)
    } by {
      fewer_fit(
        before.tiles.with_item_at(index, other),
        after.tiles.with_item_at(index, other),
        beat,
      )
    }
  }
}

// Leaving out the youngest tiles overbooks nothing.
proof fn fewer_fit(some_tiles: [Tile], tiles: [Tile], beat: Beat) {
  require some_tiles.size <= tiles.size and tiles[..some_tiles.size] == some_tiles
  claim if overbooks_nothing(tiles, beat) { overbooks_nothing(some_tiles, beat) }
}
