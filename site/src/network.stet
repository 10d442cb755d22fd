// The tiles that are in the sky, and what's booked for them. Other modules can only change a
// Network through its methods, so its rules hold whatever they do.
import ./fleet { Node }
import ./orbits { Beat, last_beat }
import ./routing
import ./sky { Sky }
import ./tiles { Tile }

part proofs/network

// A route can take this many beats at most.
pub const lookahead = 150

// A beat that has a whole route's worth of others after it.
pub type Present = Int where 0 <= it <= last_beat - lookahead - 3

pub type Network {
  pub readonly sky: Sky,
  pub readonly now: Present = 0,
  pub readonly tiles: List<Tile> = [],
  pub readonly taken: Size = 0,
  pub readonly landed: Size = 0,
}
  // Every hop that's booked uses a link that's open, so no beam passes through the planet.
  claim every tile in @tiles {
    every beat in @now..last_beat { keeps_to_timetable(tile, @sky, beat) }
  }
  // Nothing more is sent to a satellite that's retiring, once this beat is over.
  claim every tile in @tiles {
    every beat in @now + 1..last_beat { spares_retiring(tile, @sky, beat) }
  }
  // No link carries two tiles at once.
  claim every a: Node, b: Node {
    every beat in @now..last_beat { traffic(@tiles, a, b, beat) <= 1 }
  }
  // No satellite holds more tiles than it has memory for.
  claim every node: Node {
    every beat in @now..last_beat {
      fleet.is_station(node) or load(@tiles, node, beat) <= fleet.memory(node)
    }
  }
  // Every tile that was taken has landed, or is aboard a satellite that's in the sky.
  claim @taken == @landed + @tiles.size
  claim every tile in @tiles {
    @sky.has(tile.holder(@now)) and not fleet.is_station(tile.holder(@now))
  }
  // No tile is in the sky twice, and the oldest come first.
  claim every later in 0..@tiles.size {
    @tiles[later].id < @taken
      and every earlier in 0..later { @tiles[earlier].id < @tiles[later].id }
  }
  // A tile is booked all the way down, or else no farther than the hop that's under way.
  claim every tile in @tiles {
    0 <= tile.starts <= @now
      and tile.ends() <= @now + 1 + if tile.has_route() { lookahead } else { 0 }
  }
  // A route ends at the first station that it reaches.
  claim every tile in @tiles {
    every beat in @now..tile.ends() { not fleet.is_station(tile.holder(beat)) }
  }
  // Only the end of a beat moves a tile or lands one.
  claim every method except [advance] {
    @now == old @now and @landed == old @landed and keeps_holders(old @tiles, @tiles, @now)
  }
  // The sky only changes in the one method that cancels the bookings.
  claim every method except [rearrange] { identical(@sky, old @sky) }

pub fn Network.new(sky: Sky) -> Network { Network { sky } }

spec fn keeps_to_timetable(tile: Tile, sky: Sky, beat: Beat) -> Bool {
  tile.holder(beat) == tile.holder(beat + 1)
    or sky.is_open(tile.holder(beat), tile.holder(beat + 1), beat)
}

spec fn spares_retiring(tile: Tile, sky: Sky, beat: Beat) -> Bool {
  tile.holder(beat) == tile.holder(beat + 1) or not sky.is_retiring(tile.holder(beat + 1))
}

// Each of the tiles is still there, and with the same satellite.
pub spec fn keeps_holders(before: [Tile], after: [Tile], now: Beat) -> Bool {
  before.size <= after.size and every i, tile in before {
    after[i].id == tile.id and after[i].holder(now) == tile.holder(now)
  }
}

// How many tiles take up a node's memory during a beat.
pub fn load(tiles: [Tile], node: Node, beat: Beat) -> Int {
  claim result == tiles.count(tile => tile.holder(beat) == node or tile.holder(beat + 1) == node)

  tiles.count(tile => tile.occupies(node, beat))
}

// How many tiles are on the link between two nodes during a beat.
pub fn traffic(tiles: [Tile], a: Node, b: Node, beat: Beat) -> Int {
  claim if a != b {
    result == tiles.count(tile => goes(tile, a, b, beat) or goes(tile, b, a, beat))
  }

  tiles.count(tile => tile.crosses(a, b, beat))
}

spec fn goes(tile: Tile, from: Node, to: Node, beat: Beat) -> Bool {
  tile.holder(beat) == from and tile.holder(beat + 1) == to
}

pub fn Network.has_room(self, node: Node, beat: Beat) -> Bool {
  fleet.is_station(node) or load(@tiles, node, beat) < fleet.memory(node)
}

pub spec fn Network.can_send(self, tile: Tile, from: Node, to: Node, beat: Beat) -> Bool {
  @sky.is_open(from, to, beat)
    and not @sky.is_retiring(to)
    and (tile.crosses(from, to, beat) or traffic(@tiles, from, to, beat) == 0)
}

// Whatever has been booked, the planet is never between a tile's sender and its receiver.
pub proof fn beams_miss_the_planet(network: Network, beat: Beat) {
  require network.now <= beat < last_beat
  claim every tile in network.tiles {
    tile.holder(beat) == tile.holder(beat + 1)
      or network.sky.beam_misses_planet(tile.holder(beat), tile.holder(beat + 1), beat)
  }
}

// ## Taking a picture

// A new tile may have to wait for any length of time, so it needs room in every beat to come.
fn Network.can_capture(self, camera: Node) -> Bool {
  if not @sky.has(camera) or @sky.is_retiring(camera) or fleet.is_station(camera) { return false }
  for beat in @now..@now + lookahead + 2 {
    if not @has_room(camera, beat) { return false }
  }

  true
}

// Puts a new tile aboard a satellite, unless there's no room for it.
pub fn Network.capture(edit self, camera: Node) -> Bool {
  claim result
    == (@sky.has(camera)
      and not @sky.is_retiring(camera)
      and not fleet.is_station(camera)
      and every beat in @now..last_beat { load(old @tiles, camera, beat) < fleet.memory(camera) })
  claim if result {
    @tiles == old @tiles + [Tile.parked(old @taken, camera, @now)]
  }

  claim if not result { identical(self, old self) }

  if not @can_capture(camera) { return false }
  proof load_settles(@tiles, camera, @now + 1 + lookahead)
  @tiles.push(Tile.parked(@taken, camera, @now))
  @taken += 1
  true
}

// ## Booking

// Whether a tile is left aboard a satellite after this beat, with nothing booked.
pub fn Network.is_waiting(self, tile: Tile) -> Bool {
  tile.ends() <= @now + 1 and not tile.has_route()
}

// Whether `other` is a way down for the tile at `index`: one that takes a minute at most from the
// next beat, and with which all of a Network's rules would still hold. The search and its tests for
// room play no part in this, so they can't be too strict or too short-sighted unnoticed.
pub spec fn Network.would_allow(self, index: Size, other: Tile) -> Bool {
  index < @tiles.size
    and other.starts == @now
    and other.holder(@now) == @tiles[index].holder(@now)
    and other.holder(@now + 1) == @tiles[index].holder(@now + 1)
    and (other.ends() - (@now + 1)) * orbits.beat_milliseconds <= 60_000
    and other.has_route()
    and every beat in @now + 1..other.ends() {
      not fleet.is_station(other.holder(beat))
        and keeps_to_timetable(other, @sky, beat)
        and spares_retiring(other, @sky, beat)
        and overbooks_nothing(@tiles.with_item_at(index, other), beat)
    }
}

spec fn overbooks_nothing(tiles: [Tile], beat: Beat) -> Bool {
  every a: Node, b: Node { traffic(tiles, a, b, beat) <= 1 } and every node: Node {
    fleet.is_station(node) or load(tiles, node, beat) <= fleet.memory(node)
  }
}

// No tile is left waiting that has a way down.
pub spec fn Network.is_booked_up(self) -> Bool {
  every index, tile in @tiles {
    tile.has_route() or every other: Tile { not @would_allow(index, other) }
  }
}

// No tile that's booked has a way down that would land it sooner.
pub spec fn Network.has_no_faster_route(self) -> Bool { @are_on_fastest_routes(@tiles.size) }

// The same for the oldest `count` tiles.
pub spec fn Network.are_on_fastest_routes(self, count: Size) -> Bool {
  every index, tile in @tiles {
    every other: Tile {
      if index < count and tile.has_route() and @would_allow(index, other) {
        tile.ends() <= other.ends()
      }
    }
  }
}

// Books a tile on the earliest route that has room, if that lands it sooner than any that it has.
// The route begins with the next beat, and a hop that's under way in this one goes on.
pub fn Network.book(edit self, index: Size) -> Bool {
  require index < @tiles.size
  spec before = old @tiles[index]
  claim if not before.has_route() { result == @tiles[index].has_route() }
  claim if result {
    (old self).would_allow(index, @tiles[index])
      and (not before.has_route() or @tiles[index].ends() < before.ends())
  } else {
    identical(self, old self)
  }

  claim every other: Tile {
    if (old self).would_allow(index, other) {
      @tiles[index].has_route() and @tiles[index].ends() <= other.ends()
    }
  }

  claim @tiles[index].holder(@now + 1) == before.holder(@now + 1)
  claim @tiles == (old @tiles).with_item_at(index, @tiles[index])

  proof search_misses_nothing(self, index)
  tile = @tiles[index]
  route = routing.earliest_route(self, tile) else return false
  if tile.is_due_by(@now + route.size) { return false }
  spec found = route
  booked = Tile { id: tile.id, starts: @now, stops: [tile.holder(@now)] + route }
  proof booking_fits(self, index, found, booked)
  @tiles[index] = booked
  true
}

// ## Time

// Ends the beat, which completes its hops, and returns the tiles that have reached the ground.
pub fn Network.advance(edit self) -> List<Tile> {
  claim @now == old @now + 1
  claim result == (old @tiles).filter(tile => fleet.is_station(tile.holder(@now)))
  claim @tiles == (old @tiles).filter(tile => not fleet.is_station(tile.holder(@now)))
  claim if (old self).has_no_faster_route() { @has_no_faster_route() }

  next = @now + 1
  proof landing_frees(@tiles, next)
  proof lands_or_stays(@tiles, next)
  arrived = @tiles.filter(tile => fleet.is_station(tile.holder(next)))
  @tiles = @tiles.filter(tile => not fleet.is_station(tile.holder(next)))
  @landed += arrived.size
  @now = next
  proof time_opens_nothing(old self, self)
  arrived
}

// ## Changing the sky

// Moves to another sky, unless that would leave out a satellite that has a tile. The old timetable
// is void, so all bookings are canceled. A hop that's under way goes on if its link is still open,
// and otherwise its tile is still with the sender.
pub fn Network.rearrange(edit self, sky: Sky) -> Bool {
  claim result == every tile in old @tiles { sky.has(tile.holder(@now)) }
  claim if result { identical(@sky, sky) } else { identical(self, old self) }
  claim @tiles.size == old @tiles.size
  claim if result {
    every tile in @tiles { tile.ends() <= @now + 1 }
  }

  claim if result { @has_no_faster_route() }

  // A tile only ever goes on to the node that it was already being sent to.
  claim every i, tile in old @tiles {
    spec sender = tile.holder(@now)
    spec receiver = tile.holder(@now + 1)
    if result {
      @tiles[i].holder(@now + 1)
        == if sky.is_open(sender, receiver, @now) { receiver } else { sender }
    }
  }

  now = @now
  if not @tiles.all(tile => sky.has(tile.holder(now))) { return false }
  kept = @tiles.map(tile => canceled(tile, sky, now))
  proof canceling_frees(kept, @tiles, sky, now)
  @tiles = kept
  @sky = sky
  true
}

fn canceled(tile: Tile, sky: Sky, now: Beat) -> Tile {
  (sender, receiver) = (tile.holder(now), tile.holder(now + 1))
  if not sky.is_open(sender, receiver, now) { return Tile.parked(tile.id, sender, now) }
  Tile { id: tile.id, starts: now, stops: [sender, receiver] }
}
