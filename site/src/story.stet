// The whole of one tile's way down: its journey so far, and the hops that are booked for it.
import ./fleet { Node }
import ./journeys { Hop, Journey }
import ./orbits { Beat }
import ./world { World }

// `booked` begins with any hop that's under way. `lands` is the beat in which the tile reached the
// ground or is due to, and is none if it has no route.
pub data Story { journey: Journey, booked: List<Hop>, lands: Int? }

// A node that holds the tile on its way.
pub data Stay { node: Node, waiting_beats: Int, is_current: Bool }

pub fn of(world: World, id: Size) -> Story? {
  journey = try world.album.journey(id)
  var booked = List<Hop>(), lands: Int? = journey.landed.map(beat => Int(beat))
  if world.network.tiles.first_where(tile => tile.id == id) is some(tile) {
    for beat in world.network.now..tile.ends() {
      if tile.is_hopping(beat) { booked.push(world.hop(tile, beat)) }
    }

    if tile.has_route() { lands = tile.ends() }
  }

  Story { journey, booked, lands }
}

pub fn Story.hops(self) -> List<Hop> { @journey.hops + @booked }

// The beat in which a tile is taken doesn't count as a wait, since no tile can leave in it.
pub fn Story.stays(self, now: Beat) -> List<Stay> {
  var stays = List<Stay>(), node = @journey.camera, arrived: Int = @journey.taken
  for hop in @hops() {
    waiting_beats = hop.beat - max(arrived, @journey.taken + 1)
    stays.push(Stay { node, waiting_beats, is_current: arrived <= now <= hop.beat })
    (node, arrived) = (hop.to, hop.beat + 1)
  }

  stays.push(Stay { node, waiting_beats: 0, is_current: arrived <= now })
  stays
}

// This many stays from a route's two ends, and the one that has the tile. A none stands for each
// run of stays that's left out.
pub fn abridged(stays: [Stay], kept: Int) -> List<Stay?> {
  claim every index, stay in stays {
    if stay.is_current or (kept >= 2 and (index == 0 or index == stays.size - 1)) {
      result.has(stay)
    }
  }

  var shown = List<Stay?>()
  for index, stay in stays {
    if stay.is_current or index < kept - kept / 2 or index >= stays.size - kept / 2 {
      shown.push(stay)
    } else if shown.last() is not some(none) {
      shown.push(none)
    }
  }

  shown
}

// The tile in the sky that has the longest way to go, which makes the best story.
pub fn most_eventful(world: World) -> Size? { world.network.tiles.max_by(tile => tile.ends())?.id }
