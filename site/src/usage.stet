// What's booked in one beat, added up in a single pass over the tiles. A search asks about every
// link and every memory, and counting the tiles for each would stall a drag.
import ./fleet { Node, node_count }
import ./network { load, traffic }
import ./orbits { Beat }
import ./tiles { Tile }

// A node's `sends` has a bit for each node that it's sending a tile to.
pub type Usage { loads: [Int; node_count], sends: [u32; node_count] }

pub fn Usage.new(tiles: [Tile], beat: Beat) -> Usage {
  claim result.describes(tiles, beat)

  var usage = Usage { loads: [0; node_count], sends: [0; node_count] }
  for tile in tiles {
    (from, to) = (tile.holder(beat), tile.holder(beat + 1))
    usage.loads[from] += 1
    if from != to {
      usage.loads[to] += 1
      usage.sends[from] |= bit(to)
    }
  }

  usage
}

pub spec fn Usage.describes(self, tiles: [Tile], beat: Beat) -> Bool {
  every node: Node { @loads[node] == load(tiles, node, beat) }
    and every a: Node, b: Node { @is_free(a, b) == (traffic(tiles, a, b, beat) == 0) }
}

pub fn Usage.has_room(self, node: Node) -> Bool {
  fleet.is_station(node) or @loads[node] < fleet.memory(node)
}

pub fn Usage.is_free(self, a: Node, b: Node) -> Bool {
  not @is_sending(a, b) and not @is_sending(b, a)
}

fn Usage.is_sending(self, from: Node, to: Node) -> Bool { @sends[from] & bit(to) != 0 }

fn bit(node: Node) -> u32 { u32(1) << node }
