// What one step of the world may do to its sky and its network. The claims of world, cameras and
// rounds are written in these words. None of this is ever run.
import ./fleet { Node }
import ./network { Network, keeps_holders }
import ./sky { Sky }
import ./tiles { Tile }

// ## Retiring

pub spec fn has_all_of(sky: Sky, other: Sky) -> Bool {
  every node: Node { sky.has(node) or not other.has(node) }
}

// Each node is as it was, or else was retiring and has gone.
pub spec fn only_retires(before: Sky, after: Sky) -> Bool {
  every node: Node {
    after.body(node) == before.body(node) or (before.is_retiring(node) and not after.has(node))
  }
}

pub spec fn has_no_idle_retiree(network: Network) -> Bool {
  every node: Node {
    if network.sky.is_retiring(node) { holds_a_tile(network, node) }
  }
}

pub spec fn holds_a_tile(network: Network, node: Node) -> Bool {
  any tile in network.tiles { tile.holder(network.now) == node }
}

// ## Tiles and their bookings

// The time is the same, and so are the tiles in the sky and their holders.
pub spec fn moves_nothing(before: Network, after: Network) -> Bool {
  after.now == before.now
    and after.landed == before.landed
    and keeps_holders(before.tiles, after.tiles, before.now)
}

// It has done no more than book or take tiles.
pub spec fn only_adds(before: Network, after: Network) -> Bool {
  identical(after.sky, before.sky)
    and moves_nothing(before, after)
    and every i, tile in before.tiles {
      if tile.has_route() { after.tiles[i] == tile }
    }
}

// It has done no more than book or take tiles, or trade their routes for faster ones.
pub spec fn only_hastens(before: Network, after: Network) -> Bool {
  identical(after.sky, before.sky)
    and moves_nothing(before, after)
    and every i, tile in before.tiles { is_no_worse(tile, after.tiles[i]) }
}

// A tile that had a route has the same one, or one that lands sooner.
spec fn is_no_worse(before: Tile, after: Tile) -> Bool {
  not before.has_route() or after == before or (after.has_route() and after.ends() < before.ends())
}

// A new tile can't be mistaken for one that has landed.
pub spec fn has_fresh_ids(before: Network, after: Network) -> Bool {
  every i in before.tiles.size..after.tiles.size { after.tiles[i].id >= before.taken }
}

pub spec fn keeps_bookings(before: Network, after: Network) -> Bool {
  every tile in before.tiles {
    every later in after.tiles { later.id != tile.id or is_no_worse(tile, later) }
  }
}

// A booking that has been kept so far is kept through the start of another beat.
pub proof fn keeps_on(first: Network, second: Network, third: Network) {
  require keeps_bookings(first, second) and first.taken <= second.taken
  require only_hastens(second, third) and has_fresh_ids(second, third)
  claim keeps_bookings(first, third)
}
