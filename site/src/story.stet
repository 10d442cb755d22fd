// The whole of one tile's journey: the hops that it has made, and those that are booked for it.
import ./album { Cell, Hop, Ride }
import ./fleet { Node }
import ./orbits { Beat }
import ./world { World }

// `lands` is the beat in which it reached the ground or is due to, and is none if it has no route.
pub data Story {
  tile: Size,
  cell: Cell,
  camera: Node,
  taken: Beat,
  hops: List<Hop>,
  rides: List<Ride>,
  lands: Int?,
}

// A node that holds the tile on its way, and the number of beats that it waits there.
pub data Stay { node: Node, wait: Int, is_current: Bool }

pub fn of(world: World, id: Size) -> Story? {
  journey = try world.album.journey(id)
  var hops = journey.hops, lands: Int? = journey.landed.map(beat => Int(beat))
  if world.network.tiles.first_where(tile => tile.id == id) is some(tile) {
    for beat in world.network.now..tile.ends() {
      if tile.is_hopping(beat) { hops.push(world.hop(tile, beat)) }
    }

    if tile.has_route() { lands = tile.ends() }
  }

  rides = journey.rides + journey.wait
  Story {
    tile: id,
    cell: journey.cell,
    camera: journey.camera,
    taken: journey.taken,
    hops,
    rides,
    lands,
  }
}

// The beat in which a tile is taken doesn't count as a wait, since no tile can leave in it.
pub fn Story.stays(self, now: Beat) -> List<Stay> {
  var stays = List<Stay>(), node = @camera, arrived: Int = @taken
  for hop in @hops {
    wait = hop.beat - max(arrived, @taken + 1)
    stays.push(Stay { node, wait, is_current: arrived <= now <= hop.beat })
    (node, arrived) = (hop.to, hop.beat + 1)
  }

  stays.push(Stay { node, wait: 0, is_current: arrived <= now })
  stays
}

// This many stays from a route's two ends, and the one that has the tile. A none stands for each
// run of stays that's left out.
pub fn abridged(stays: [Stay], kept: Int) -> List<Stay?> {
  claim every index, stay in stays {
    if stay.is_current or (kept >= 2 and (index == 0 or index == stays.size - 1)) {
      result.has(stay)
    }
  }

  var shown = List<Stay?>()
  for index, stay in stays {
    if stay.is_current or index < kept - kept / 2 or index >= stays.size - kept / 2 {
      shown.push(stay)
    } else if shown.last() is not some(none) {
      shown.push(none)
    }
  }

  shown
}

// The tile in the sky that has the longest way to go, which makes the best story.
pub fn most_eventful(world: World) -> Size? { world.network.tiles.max_by(tile => tile.ends())?.id }
