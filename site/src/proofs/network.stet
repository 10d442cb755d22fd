// Why a Network keeps its rules.
part of network

proof fn filter_counts_fewer(tiles: [Tile], keep: fn(Tile) -> Bool, test: fn(Tile) -> Bool) {
  claim tiles.filter(keep).count(test) <= tiles.count(test)

  if tiles.size > 0 { filter_counts_fewer(tiles[..tiles.size - 1], keep, test) }
}

proof fn lands_or_stays(tiles: [Tile], next: Beat) {
  claim tiles.filter(tile => fleet.is_station(tile.holder(next))).size
      + tiles.filter(tile => not fleet.is_station(tile.holder(next))).size
    == tiles.size

  if tiles.size > 0 { lands_or_stays(tiles[..tiles.size - 1], next) }
}

// Tiles that land only free what they had booked.
proof fn landing_frees(tiles: [Tile], next: Beat) {
  spec left = tiles.filter(tile => not fleet.is_station(tile.holder(next)))
  claim every a: Node, b: Node, beat: Beat {
    traffic(left, a, b, beat) <= traffic(tiles, a, b, beat)
  } by {
    filter_counts_fewer(
      tiles,
      tile => not fleet.is_station(tile.holder(next)),
      tile => tile.crosses(a, b, beat),
    )
  }

  claim every node: Node, beat: Beat { load(left, node, beat) <= load(tiles, node, beat) } by {
    filter_counts_fewer(
      tiles,
      tile => not fleet.is_station(tile.holder(next)),
      tile => tile.occupies(node, beat),
    )
  }
}

proof fn counts_fewer(after: [Tile], before: [Tile], f: fn(Tile) -> Bool, g: fn(Tile) -> Bool) {
  require after.size == before.size
  require every i in 0..after.size { not f(after[i]) or g(before[i]) }
  claim after.count(f) <= before.count(g)

  if after.size > 0 {
    counts_fewer(after[..after.size - 1], before[..before.size - 1], f, g)
  }
}

// Once its bookings are canceled, a tile never needs more than it's using in the present beat.
proof fn canceling_frees(after: [Tile], before: [Tile], sky: Sky, now: Beat) {
  require after == before.map(tile => canceled(tile, sky, now))
  claim every a: Node, b: Node {
    every beat in now..last_beat { traffic(after, a, b, beat) <= traffic(before, a, b, now) }
  }

  claim every node: Node {
    every beat in now..last_beat { load(after, node, beat) <= load(before, node, now) }
  }

  prove every a: Node, b: Node, beat: Beat {
    if beat >= now { traffic(after, a, b, beat) <= traffic(before, a, b, now) }
  } by {
    counts_fewer(after, before, tile => tile.crosses(a, b, beat), tile => tile.crosses(a, b, now))
  }

  prove every node: Node, beat: Beat {
    if beat >= now { load(after, node, beat) <= load(before, node, now) }
  } by {
    counts_fewer(after, before, tile => tile.occupies(node, beat), tile => tile.occupies(node, now))
  }
}

// Nothing moves after the last route has ended, so from then on a satellite's load stays the same.
proof fn load_settles(tiles: [Tile], node: Node, settled: Beat) {
  require every tile in tiles { tile.ends() <= settled }
  claim every beat in settled..last_beat {
    load(tiles, node, beat) == load(tiles, node, settled)
  } by {
    count_same(tiles, tile => tile.occupies(node, beat), tile => tile.occupies(node, settled))
  }
}
